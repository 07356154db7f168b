# birch
Summarises a stream that's too large to keep as a bounded set of clusters, each with a count, a centre and a radius. You bring any item type, a function that turns an item into a vector, and a budget. Each item joins a nearby cluster on a BIRCH tree or starts its own. When that would exceed the budget, the merging threshold rises and the tree is rebuilt from its own summaries.

Add it to your project with `stet add DIR local/birch`, where DIR is this folder.

```stet
import local/birch { Clusterer }

data Pixel { red: u8, green: u8, blue: u8 }

fn channels(pixel: Pixel) -> List<F64> { [F64(pixel.red), F64(pixel.green), F64(pixel.blue)] }

fn main() {
  var colours = Clusterer<Pixel>.new(channels, dimensions: 3, max_clusters: 2)
  colours.add(Pixel { red: 250, green: 0, blue: 0 })
  colours.add(Pixel { red: 0, green: 0, blue: 200 })
  colours.add(Pixel { red: 240, green: 0, blue: 0 })

  // This prints "2 near [245, 0, 0], radius 5" and "1 near [0, 0, 200], radius 0".
  for cluster in colours.clusters() {
    Console.print("{cluster.count} near {cluster.centre}, radius {cluster.radius}")
  }
}
```

| Call | What it does |
|-|-|
| `Clusterer<Item>.new(to_vector, dimensions, max_clusters, threshold = 0.0)` | Starts with no clusters. Give a `threshold` if you know of a radius that's too small to matter, such as a sensor's noise. |
| `add(item)` | Adds the item to one cluster. If its vector has the wrong length, a NaN or an infinity, it fails with a `BadVector` and changes nothing. |
| `clusters()` | Returns the clusters so far. You can go on adding afterward. |
| `nearest(item)` | Returns the `index` in `clusters()` of the nearest centre and its `distance`, or none if there are no clusters. It looks at every cluster, and refuses what `add` would. |
| `count`, `cluster_count()`, `threshold` | The number of items accepted, the number of clusters, and the largest radius that one may have for now. |

demo/palette.stet reduces a picture to 16 colours, and demo/monitor.stet discovers a pump's operating states. To try one, build it with `stet build demo/palette.stet -o tmp/palette`, and run tmp/palette.

## What to expect
- A centre is the mean of its cluster's vectors. A radius is the root mean square of their distances from it, so some items lie farther out.
- Distances are Euclidean, so scale your vector's values to be comparable.
- The clusters depend on the order of the items, and an item's nearest centre may not be the one that absorbed it.
- The budget is a limit and not a goal. Once it has been reached, you have between three quarters of it and all of it. One natural group may be spread over several clusters.
- A far outlier gets a cluster of its own, and clusters never split again. So filter out wild readings, or leave room for them in the budget, or they will push your ordinary clusters together.

## Memory and speed
Memory depends on the budget and the dimensions, and not on the length of the stream. A rebuild moves the summaries and doesn't copy them, so it only adds a list of them and a list of distances. With that included, a cluster measured about 240 bytes in 3 dimensions, and 2.5 KB in 128.

bench/main.stet measured these times on one core:

| Dimensions | Budget | Time for an item |
|-:|-:|-:|
| 3 | 16 | 0.15 µs |
| 3 | 256 | 0.3 µs |
| 8 | 100,000 | 4 µs |
| 128 | 1,000 | 6 µs |

Those are averages. The `add` that overfills the tree waits for it to be rebuilt, usually one to three times.

## What's proved
These hold for every call that returns.
- `add` accepts an item exactly when its vector has the right length and finite values. A refusal changes nothing.
- The clusters' counts add up to the number of items accepted, however often the tree coarsens.
- There are never more clusters than the budget between calls, nor more than 4/3 as many nodes in the tree.
- No cluster's reported radius is above the threshold. The threshold never falls, and only rises when the tree is full.
- Coarsening leaves at least three quarters of the budget in use.
- `nearest` gives the index of a cluster whenever there is one and the vector is accepted.

The proofs are checked for the item types in this folder's programs.

## What's only tested
- Each item goes into exactly one cluster, whose centre and radius are those of its items up to rounding. So the weighted centres average to the data's mean. The tests include data far from the origin, and the largest and smallest floats.
- `nearest` finds the nearest centre.
- Memory in bytes stays bounded, the tree stays balanced, and coarsening always ends.
- Well separated groups are found, even if they're rare or come late.

The arguments of `new` are checked at run time: it panics if `dimensions` or `max_clusters` is below 1, or `threshold` is negative or NaN.
