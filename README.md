# birch
Summarises a stream that's too large to keep as a bounded set of clusters, each with a count, a centre and a radius. You bring any item type, a function that turns an item into a vector, and a budget. Each item joins a nearby cluster on a BIRCH tree or starts its own. When that would exceed the budget, the merging threshold rises and the tree is rebuilt from its own summaries. If you allow a share of strays, the smallest clusters are pooled instead, so that wild values don't push the others together.

Add it to your project with `stet add DIR local/birch`, where DIR is this folder.

```stet
import local/birch { Clusterer }

data Pixel { red: u8, green: u8, blue: u8 }

fn channels(pixel: Pixel) -> List<F64> { [F64(pixel.red), F64(pixel.green), F64(pixel.blue)] }

fn main() {
  var colours = Clusterer<Pixel>.new(channels, dimensions: 3, max_clusters: 2)
  colours.add(Pixel { red: 250, green: 0, blue: 0 })
  colours.add(Pixel { red: 0, green: 0, blue: 200 })
  colours.add(Pixel { red: 240, green: 0, blue: 0 })

  // This prints "2 near [245, 0, 0], radius 5" and "1 near [0, 0, 200], radius 0".
  for cluster in colours.clusters() {
    Console.print("{cluster.count} near {cluster.centre}, radius {cluster.radius}")
  }
}
```

| Call | What it does |
|-|-|
| `Clusterer<Item>.new(to_vector, dimensions, max_clusters, threshold = 0.0, stray_share = 0.0)` | Starts with no clusters. Give a `threshold` if you know of a radius that's too small to matter, such as a sensor's noise. Give a `stray_share` of up to 0.5 if some values may be wild. |
| `add(item)` | Adds the item to one cluster. If its vector has the wrong length, a NaN or an infinity, it fails with a `BadVector` and changes nothing. |
| `clusters()` | Returns the clusters so far. If there's a cluster of strays, it comes last and has `is_strays` set. You can go on adding afterward. |
| `nearest(item)` | Returns the `index` in `clusters()` of the nearest ordinary centre and its `distance`, or none before the first item. It looks at every cluster but the strays, and refuses what `add` would. |
| `count`, `cluster_count()`, `threshold` | The number of items accepted, the number of clusters with the strays as one, and the largest radius that an ordinary one may have for now. |

demo/palette.stet reduces a picture to 16 colours, and demo/monitor.stet discovers a pump's operating states among wild readings, and reports its strays. To try one, build it with `stet build demo/palette.stet -o tmp/palette`, and run tmp/palette.

## What to expect
- A centre is the mean of its cluster's vectors. A radius is the root mean square of their distances from it, so some items lie farther out.
- Distances are Euclidean, so scale your vector's values to be comparable.
- The clusters depend on the order of the items, and an item's nearest centre may not be the one that absorbed it.
- The budget is a limit and not a goal. Once it has been reached, you have between three quarters of it and all of it. One natural group may be spread over several clusters.
- Give a budget of at least twice the number of groups that you expect. Coarsening always frees a quarter of it, so it has to merge far-apart groups if they take more than three quarters, and it may if they take more than about two thirds.
- A far outlier gets a cluster of its own, and clusters never split again. So give a `stray_share` or filter out wild readings, or in time they will push your ordinary clusters together.

## Strays
With a `stray_share`, an item that overfills the budget first tries pooling the smallest ordinary clusters into one cluster of strays, until three quarters of the budget is in use. Among equal counts, the farthest from the largest cluster's centre goes first. The threshold stays as it is. But if the strays would then be more than that share of the items so far, nothing is pooled, and the ordinary clusters coarsen as usual.

The strays take one place in the budget, and have their items' count, centre and radius, which may be far above the threshold. No item joins them directly, no rebuild merges them, and `nearest` never returns them.

Give a share well above that of your wild values. With one wild reading in 1,000, a share of 0.01 keeps five states apart in a budget of 16. Nothing can tell a wild reading from a rare state, so there are limits:
- A real group that's rarer than the share may be pooled for good.
- The fringes of ordinary groups use up the share too, as do items whose cluster the search missed. So the number of strays isn't the number of wild readings, and is often close to all that the share allows.
- Wild readings that outrun the share, as in a burst or at the very start, still merge ordinary clusters.

## Memory and speed
Memory depends on the budget and the dimensions, and not on the length of the stream. A rebuild moves the summaries and doesn't copy them, so it only adds a list of them, room to sort it and a list of distances. With that included, a cluster measured about 240 bytes in 3 dimensions, and 2.5 KB in 128. The order of the items can raise that, so allow 350 bytes for each cluster and 22 more for each of its dimensions, for the budget and 10 clusters more. That covers pooling and `nearest` too. The list that `clusters()` returns is extra, so allow it 64 bytes for each cluster and 10 more for each of its dimensions.

bench/main.stet measured these times on one core, with no stray share:

| Dimensions | Budget | Time for an item |
|-:|-:|-:|
| 3 | 16 | 0.17 µs |
| 3 | 256 | 0.3 µs |
| 8 | 100,000 | 6 µs |
| 128 | 1,000 | 6 µs |

Those are averages. The `add` that overfills the tree waits for it to be rebuilt, usually one to three times. Values that keep growing exponentially took five. Pooling refills the tree once. It keeps the threshold lower, so the tree fills more often: with a share of 0.5, those streams took up to four times as long.

## What's proved
`add`, `clusters` and `nearest` always end, if your `to_vector` does. Inside the package, no index can be out of range, no two lengths can differ and no cluster's count can overflow. What can still panic is under "What's checked at run time". The rest of these hold for every call that returns.
- `new` keeps the arguments that you give it, and no call changes `to_vector`, `dimensions`, the budget or the share.
- `add` accepts an item exactly when its vector has the right length and finite values. A refusal changes nothing.
- The clusters' counts, strays included, add up to the number of items accepted, however often the tree pools or coarsens. No cluster is empty, and each centre has `dimensions` values.
- There are never more clusters than the budget between calls, counting the strays as one, nor more than 4/3 as many nodes in the tree.
- Merging two groups gives the mean of their centres, weighted by count. On each axis, that's to 14 digits of the largest value that any centre has had there, if that's between 1e-30 and 1e30. This covers one merge, and not how errors add up over many.
- No ordinary cluster's reported radius is above the threshold. The threshold never falls, and only rises when the budget is full, the search finds no cluster for the item to join, and pooling the smallest clusters would exceed the share.
- There's at most one cluster of strays, and it's last. Its count is at most the share times the items accepted, as floats work that out. It changes only by pooling, when an item overfills the budget.
- Pooling and coarsening both leave three quarters of the budget in use, rounded up. Coarsening takes at most 18 rebuilds. Each of the first 17 raises the threshold either by a step, or to just what some cluster needs to merge with its neighbour, and an 18th makes it infinite. The step is at most 1% at first, and that factor is squared each time. That the step is needed is only tested.
- A cluster's neighbour is the nearest of the 16 before it in the rebuild's order, apart from the distances that the next point leaves out. The estimate of the new threshold never picks a costlier pair of neighbours when there are enough cheaper ones. That the order puts close clusters together, and what a merge needs, are only tested.
- `nearest` refuses what `add` would, and otherwise finds a cluster once you've added an item, and never the strays. Its `index` is that of the first of the nearest ordinary centres in `clusters()`, and its `distance` is that centre's Euclidean distance. This leaves out a centre that's more than about 1e154 away, or less than 1e-140 and not at the item itself.

The proofs are checked for the item types in this folder's programs, and trust Stet's standard library.

## What's checked at run time
Each of these panics if it fails, as does running out of memory or stack.
- `new` needs `dimensions` and `max_clusters` of at least 1, a `threshold` that isn't negative or NaN, and a `stray_share` from 0 to 0.5.
- `add` can't accept more than 2^63 - 1 items, or hold more than 2^56 clusters.
- Every merge checks that the new centre is finite, so you never get one that isn't. No input is known to fail that, and the tests try the largest floats.
- The standard library's `hypot` has to return a length, and not NaN.

## What's only tested
- Each item goes into exactly one cluster, strays included, whose centre and radius are those of its items up to rounding. So the weighted centres average to the data's mean. The tests follow each of 4,096 items through trees of three levels or more, and include data far from the origin, and the largest and smallest floats.
- With a budget below 16, an item joins its nearest ordinary cluster whenever the threshold allows. In a larger tree the search may miss it.
- Pooling takes the farthest of equally small clusters first, and leaves the other clusters as they were. The tests compare it with a slow model.
- With a share of 0.01, five states stay apart through 400,000 readings of which one in 1,000 is wild, at budgets of 16, 64 and 256.
- A dimension that never varies doesn't affect the clusters, however large its value.
- The threshold doesn't creep up when only duplicates have to merge.
- The clusters stay tight. On the tests' streams, the threshold never rises to more than 1.6 times the old one or what a search of every pair would need, whichever is larger. On average, the clusters of a square have a typical radius within 25% of a grid's with the same budget.
- `nearest` finds the nearest centre at the distances that its proof leaves out, even if they're too large for a float.
- Memory stays within the bytes given above, with budgets from 1 to 20,000, on values that rise or fall steeply, and on streams of up to 1,000 times the budget. The tree stays balanced, so it needs little stack.
- Well separated groups are found, even if they're rare or come late. They stay apart while they take at most two thirds of the budget, even among wild values, huge "no data" values or values of very different sizes, and on a stream of 1,000 times the budget.
