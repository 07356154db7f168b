# birch
Summarises a stream that's too large to keep as a bounded set of clusters, each with a count, a centre and a radius. You bring any item type, a function that turns an item into a vector, and a budget. Each item joins a nearby cluster on a BIRCH tree or starts its own. When that would exceed the budget, the merging threshold rises and the tree is rebuilt from its own summaries. If you allow a share of strays, the smallest clusters are pooled instead, so that wild values don't push the others together. At any time, you can ask for a few final groups of those clusters, such as 16 colours or a machine's states, or change the budget.

Add it to your project with `stet add DIR local/birch`, where DIR is this folder. Stet checks the package's proofs then, and again in your first release, which can take a few minutes.

```stet
import local/birch { Clusterer }

data Pixel { red: u8, green: u8, blue: u8 }

fn channels(pixel: Pixel) -> List<F64> { [F64(pixel.red), F64(pixel.green), F64(pixel.blue)] }

fn main() {
  var colours = Clusterer<Pixel>.new(channels, dimensions: 3, max_clusters: 2)
  colours.add(Pixel { red: 250, green: 0, blue: 0 })
  colours.add(Pixel { red: 0, green: 0, blue: 200 })
  colours.add(Pixel { red: 240, green: 0, blue: 0 })

  // This prints "2 near [245, 0, 0], radius 5" and "1 near [0, 0, 200], radius 0".
  for cluster in colours.clusters() {
    Console.print("{cluster.count} near {cluster.centre}, radius {cluster.radius}")
  }
}
```

| Call | What it does |
|-|-|
| `Clusterer<Item>.new(to_vector, dimensions, max_clusters, threshold = 0.0, stray_share = 0.0)` | Starts with no clusters. Give a `threshold` if you know of a radius that's too small to matter, such as a sensor's noise. Give a `stray_share` of up to 0.5 if some values may be wild. |
| `add(item)` | Adds the item to one cluster. If its vector has the wrong length, a NaN or an infinity, it fails with a `BadVector` and changes nothing. |
| `set_max_clusters(max_clusters)` | Changes the budget, and makes room at once if the clusters don't fit. If the budget can't be used, it fails with a `BadBudget` and changes nothing. See "Changing the budget". |
| `clusters()` | Returns the clusters so far. If there's a cluster of strays, it comes last and has `is_strays` set. You can go on adding afterward. |
| `nearest(item)` | Returns the `index` in `clusters()` of the nearest ordinary centre and its `distance`, or none before the first item. It looks at every cluster but the strays, and refuses what `add` would. |
| `grouping(max_groups, least_count = 1, reach = 0.0)` | Gathers whole clusters into at most `max_groups` groups, and changes nothing. See "Groups". |
| `count`, `cluster_count()`, `max_clusters`, `threshold` | The number of items accepted, the number of clusters with the strays as one, the budget that's in force, and the largest radius that an ordinary one may have for now. |

demo/palette.stet reduces a picture to 16 colours, and demo/monitor.stet discovers a pump's operating states among wild readings. Both use groups. To try one, build it with `stet build demo/palette.stet -o tmp/palette`, and run tmp/palette.

## What to expect
- A centre is the mean of its cluster's vectors. A radius is the root mean square of their distances from it, so some items lie farther out.
- Distances are Euclidean, so scale your vector's values to be comparable.
- The clusters depend on the order of the items, and an item's nearest centre may not be the one that absorbed it.
- The budget is a limit and not a goal. Once it has been reached, you have between three quarters of it and all of it, until you raise it. One natural group may be spread over several clusters.
- Give a budget of at least twice the number of groups that you expect. Coarsening always frees a quarter of it, so it has to merge far-apart groups if they take more than three quarters, and it may if they take more than about two thirds. With wild readings, the limit is just under half: see "Strays".
- Within two thirds of the budget, and with no wild readings, well separated groups stay apart, in few dimensions or many. That means that any two centres are at least four times the widest group's radius apart, and that the groups' items don't mingle, which takes a wider gap in few dimensions. It holds for up to 100,000 groups. The search for close pairs is by sampling, and its effort is limited, so with many more than that, groups may merge with no warning.
- A far outlier gets a cluster of its own, and clusters never split again. So give a `stray_share` or filter out wild readings, or in time they will push your ordinary clusters together.

## Strays
With a `stray_share`, an item that overfills the budget first tries pooling the smallest ordinary clusters into one cluster of strays, until three quarters of the budget is in use. Among equal counts, the farthest from the largest cluster's centre goes first. The threshold stays as it is. But if the strays would then be more than that share of the items so far, nothing is pooled, and the ordinary clusters coarsen as usual.

The strays take one place in the budget, and have their items' count, centre and radius, which may be far above the threshold. No item joins them directly, no rebuild merges them, and `nearest` never returns them.

**With wild readings, give a budget of at least twice your states and two more,** so 12 for five states. Three times the states leaves a margin, which you should have if there are hundreds of them. Two thirds of the budget is too much, because an item pools all or nothing. Up to a quarter of the budget can hold wild readings that are still too few to pool, and each counts as a group. The strays take one place, and coarsening frees another quarter. With one wild reading in 1,000 and a share of 0.01, five states merged in more than half of the draws at a budget of 8 or 9, and in none at 10 or more. Eight states mostly merged at 16, and never at 17 or more.

Give a share well above that of your wild values. With one wild reading in 1,000, a share of 0.01 keeps five states apart in a budget of 16. Nothing can tell a wild reading from a rare state, so there are limits:
- A real group that's rarer than the share may be pooled for good.
- The fringes of ordinary groups use up the share too, as do items whose cluster the search missed. So the number of strays isn't the number of wild readings, and is often close to all that the share allows.
- Wild readings that outrun the share, as in a burst or at the very start, still merge ordinary clusters.

## Changing the budget
You can give a summary a new budget at any time. It keeps its items and its share, and any grouping that you already have stays as it is.

```stet
readings.set_max_clusters(settings.budget) catch e { Log.line("kept the old budget: {e}") }
```

- If the clusters fit, even exactly, only the budget changes.
- If they don't, room is made at once, and three quarters of the new budget is left in use, rounded up. Clusters are pooled in the order given under "Strays", until that's met or the share can't take the next one. Then, if need be, the threshold rises and clusters merge. An item pools all or nothing, so it may differ from a cut by one. A cut to 1 pools nothing. However deep the cut, well separated groups stay apart while they take at most two thirds of the new budget, with the strays and each wild reading that isn't pooled counted as groups.
- **Raising the budget doesn't bring back lost detail.** No cluster splits, no stray comes back and the threshold doesn't fall. The new room only goes to later items that join no cluster at that threshold.
- A budget below 1 is refused with `:below_one`. Once there are strays, a budget of 1 is refused with `:no_room_for_strays`, since they keep a place of their own.

**A cut may pool a state that's rarer than the share, for good.** A deep cut usually takes all that the share allows, smallest clusters first. That's how it gets rid of wild readings, but it also takes the fringes of your states, and any rare state that's in small pieces.

## Groups
A summary's clusters are pieces, and one natural group is often many of them. So give the summary a budget of ten or more times the groups that you want, and then ask for a grouping.

```stet
states = readings.grouping(12, least_count: 5, reach: 3.0)
for state in states.groups { Console.print("{state.count} near {state.centre}") }
is_typical = states.label(reading) is some(found) and found.distance <= 3.0
```

| In a `Grouping` | What it is |
|-|-|
| `groups` | Each is one or more whole clusters, with its items' `count`, `centre` and `radius`. The threshold doesn't limit it. The largest count comes first, and among equal counts the lower centre, axis by axis. |
| `set_aside` | The count, centre and radius of the strays and of every cluster with fewer items than `least_count`, together, or none. They have no influence on the groups, and take none of the places. |
| `group_of` | For each position in `clusters()` when you asked, a position in `groups`, or none if that cluster is set aside. |
| `is_settled` | Whether no kept cluster's centre is nearer, beyond rounding, to another group's centre than to its own. |
| `label(item)` | Returns the `index` in `groups` of the nearest centre and its `distance`, whatever the reach, or none if there are no groups. A tie goes to the first. It refuses what `add` would. |

It uses as few groups as it readily can that bring every kept cluster's centre within `reach` of its group's. If it finds no way to do that with `max_groups`, you get exactly that many, with a low sum of squared distances, as from k-means. The same summary and request always give the same grouping, and later adds and budgets don't change one.

To choose the three numbers:
- **`max_groups`** is the number that you want, as for a palette. If you don't know how many states there are, give well above what you expect. If you get that many back, the reach may not have been met.
- **`reach`** should stay at 0 if you want all of `max_groups`. To find states, give about the width of one state, fringes included, and under half the gap between the nearest two. If the kept centres fall into at most `max_groups` sets, each no wider than the reach and more than twice the reach from the others, those sets are the groups, however unequal their counts. The reach applies to clusters' centres, so some items lie beyond it.
- **`least_count`** should be above the count of a wild reading's cluster, and below that of your rarest state's pieces. 5 is a fair start. At 1, each wild reading that isn't pooled yet may take a group.

The least count is for each cluster, and not for a group, and the stray share doesn't limit what it sets aside. So **a real state that's in small pieces may be set aside,** however many items it has in all. That's likeliest if it's new, rare or widely spread, or if the budget is large for the stream so far. If `set_aside` has many more items than you expect, lower the least count or the budget.

Refining stops after 300 rounds, and never takes a group beyond the reach once that's met. Either can leave a grouping unsettled. That's common when the reach cuts one natural group into several, and it means that `label` and `group_of` differ on some cluster's centre.

## Memory and speed
Memory depends on the budget and the dimensions, and not on the length of the stream. A rebuild moves the summaries and doesn't copy them, so it only adds a list of them, room to sort it and a list of distances. With that included, a cluster measured about 240 bytes in 3 dimensions, and 2.5 KB in 128. The order of the items can raise that, so allow 350 bytes for each cluster and 22 more for each of its dimensions, for the budget and 10 clusters more. That covers pooling and `nearest` too. A cut works within the old budget's allowance, and the new budget's applies once it returns. A larger budget reserves nothing. The list that `clusters()` returns is extra, so allow it 64 bytes for each cluster and 10 more for each of its dimensions.

bench/main.stet measured these times on one core, with no stray share:

| Dimensions | Budget | Time for an item |
|-:|-:|-:|
| 3 | 16 | 0.17 µs |
| 3 | 256 | 0.3 µs |
| 8 | 100,000 | 6 µs |
| 128 | 1,000 | 6 µs |

Those are averages. The `add` that overfills the tree waits for it to be rebuilt, usually one to three times. Values that keep growing exponentially took five. Pooling refills the tree once. It keeps the threshold lower, so the tree fills more often: with a share of 0.5, those streams took up to four times as long.

Many groups in many dimensions take longer. The quick search overlooks many of the pieces that belong together there, so before the threshold rises by more than a quarter, 128 clusters are compared with the rest. If that shows close pairs that were overlooked, the clusters are swept for them, up to 32 times but usually a few. Each sweep takes about as long as a rebuild, so such a stream can take two or three times as long as it would without them. bench/sites.stet measured these, with 7 to 15 items for each group:

| Dimensions | Groups | Budget | Time for an item |
|-:|-:|-:|-:|
| 64 | 1,000 | 1,500 | 20 µs |
| 128 | 4,000 | 6,000 | 80 µs |
| 128 | 10,000 | 20,000 | 220 µs |
| 64 | 20,000 | 40,000 | 110 µs |
| 64 | 100,000 | 150,000 | 270 µs |

A deep cut coarsens in stages, each of which merges about a quarter of the clusters. Cutting to a budget of 8 took 2 ms from 200 clusters in 3 dimensions, and 1.6 s from 82,000 in 8.

A grouping's memory is extra. With the result included, it measured up to about 830 bytes for each cluster in 3 dimensions, and 11 KB in 128, when there were nearly as many groups as clusters. Allow 900 bytes for each cluster and 100 more for each of its dimensions, for the clusters that you have and 2 more. A larger `max_groups` adds nothing to that.

Its time grows with the clusters times the groups times the dimensions, and a label's with just the groups times the dimensions. bench/grouping.stet measured these on one core, with evenly spread clusters:

| Dimensions | Clusters | `max_groups` | Reach | Groups | Time to group | Time for a label |
|-:|-:|-:|-:|-:|-:|-:|
| 3 | 256 | 16 | 0 | 16 | 5 ms | 0.3 µs |
| 3 | 4,096 | 16 | 0 | 16 | 0.06 s | 0.3 µs |
| 3 | 4,096 | 256 | 0 | 256 | 0.2 s | 2 µs |
| 3 | 4,096 | 256 | Just too small | 256 | 0.9 s | 2 µs |
| 3 | 4,096 | 1,000,000 | Small | 2,102 | 1.3 s | 12 µs |
| 128 | 4,096 | 256 | 0 | 256 | 2.5 s | 27 µs |
| 8 | 100,000 | 16 | 0 | 16 | 4 s | 1 µs |
| 8 | 100,000 | 16 | Too small | 16 | 7 s | 1 µs |

Values near 1e300 or 1e-300 took about four times as long to group. Making 1,000 groups from those 100,000 clusters took about 100 s. But with a reach of 0 and room for every cluster, it only has to sort them.

Uneven counts add little: 500 one-hot codes took 0.3 s to make 100 groups, with or without 5,000 all-zero items. But **some requests take far longer than the table suggests.**
- With a reach, the search may be repeated for a dozen or more numbers of groups, even if it ends with few. On 100,000 clusters in a line, with a `max_groups` of 1,000, that took up to ten times as long as with no reach, and so several minutes. On one-hot codes it took up to seven times as long.
- Each search first cuts the clusters into 256 pieces and four more for each group, so asking for very few groups saves less than you'd expect. Then it refines for up to 300 rounds, each of which compares every cluster with every group.

## What's proved
`add`, `set_max_clusters`, `clusters`, `nearest`, `grouping` and `label` always end, if your `to_vector` does. Inside the package, no index can be out of range, no two lengths can differ and no cluster's count can overflow. What can still panic is under "What's checked at run time". The rest of these hold for every call that returns.

**The proofs don't say that the clusters are good ones.** These are only tested: that an item finds a cluster it could join, that far-apart groups stay apart, that the threshold rises little more than it has to, and that each centre and radius is that of its items.

Your items and settings:
- `new` keeps the arguments that you give it, and no call changes `to_vector`, `dimensions` or the share. Only `set_max_clusters` changes the budget.
- `add` accepts an item exactly when its vector has the right length and finite values. A refusal changes nothing.
- `set_max_clusters` accepts a budget exactly when it's at least 1, or at least 2 if there are strays, and that's then the budget. A refusal changes nothing. The count never changes, and if the clusters fit, neither they nor the threshold do.

The clusters:
- Their counts, strays included, add up to the number of items accepted, however often the tree pools or coarsens or the budget changes. No cluster is empty, and each centre has `dimensions` finite values.
- Between calls, there are never more clusters than the budget that's in force, counting the strays as one. The tree has at most 4/3 as many nodes as that budget. The bytes that they take are only tested.
- No ordinary cluster's reported radius is above the threshold.
- There's at most one cluster of strays, and it's last. Its count is at most the share times the items accepted, up to rounding. It changes only by pooling.
- One merge gives the mean of the two centres, weighted by count. On each axis, that's to 14 digits of the largest value that any centre has had there, if that's between 1e-30 and 1e30. How errors add up over many merges is only tested.

Making room:
- Room is only made when the budget is full and the search finds no cluster for the item to join, or when the clusters don't fit a new budget. It leaves three quarters of the budget in use, rounded up.
- The threshold never falls. It only rises when room has to be made and pooling enough of the smallest clusters would exceed the share.
- A cut that the share can't wholly take adds the counts of the smallest clusters to the strays, up to the first that it can't. A cut to 1 pools nothing.
- Coarsening for an item takes at most 18 rebuilds. So does each stage of a cut, but the number of stages isn't proved.
- Each of the first 17 rebuilds, with the sweeps before it, raises the threshold by at most a step, or to at most what some cluster needs to merge with its neighbour, and an 18th makes it infinite. The step is at most 1% at first, and that factor is squared each time. A neighbour is the nearest of the 16 clusters before it in the rebuild's order. That needn't be a close one, so this still allows a rise that merges far-apart groups.

Asking:
- `nearest` refuses what `add` would, and otherwise finds a cluster once you've added an item, and never the strays. It gives the first of the nearest ordinary centres in `clusters()`, and its Euclidean distance.
- `label` refuses what `add` would, and otherwise finds a group if there is one. It gives the first of the nearest groups, and its distance.
- A grouping has at most `max_groups` groups, and none is empty. The strays and the clusters below the least count are set aside, and each other cluster is in exactly one group. Each group's count is that of the clusters that `group_of` puts in it, and with what's set aside, the counts add up to the number accepted. Which clusters go together, and that the reach is met, are only tested.
- Joining pieces into groups makes at most four searches of them for each piece, whatever their counts. The rest of a grouping's time is only measured.
- `grouping` only reads the summary, and its result shares nothing with it. The compiler checks that.

Wherever these say "nearest", the proof leaves out a centre that's more than about 1e154 away, or less than 1e-140 away without being at the very same point. The proofs are checked for the item types in this folder's programs, and trust Stet's standard library.

## What's checked at run time
Each of these panics if it fails, as does running out of memory or stack.
- `new` needs `dimensions` and `max_clusters` of at least 1, a `threshold` that isn't negative or NaN, and a `stray_share` from 0 to 0.5.
- `grouping` needs a `max_groups` and a `least_count` of at least 1, and a `reach` that isn't negative or NaN.
- The search for groups checks at each step that none is left without a cluster. No input is known to fail that.
- `add` can't accept more than 2^63 - 1 items, or hold more than 2^56 clusters.
- Every merge checks that the new centre is finite, so you never get one that isn't. No input is known to fail that, and the tests try the largest floats.
- The standard library's `hypot` has to return a length, and not NaN.

## What's only tested
- A program that adds the package can be released. slow/release.sh tries the first example above, both demos and a program that makes every call. It takes minutes, so the gate only checks for one known cause of failure, in test/guards.sh.
- Each item goes into exactly one cluster, strays included, whose centre and radius are those of its items up to rounding. So the weighted centres average to the data's mean. The tests follow each of 4,096 items through trees of three levels or more, and include data far from the origin, and the largest and smallest floats. They also follow the items through budgets that go down and up.
- With a budget below 16, an item joins its nearest ordinary cluster whenever the threshold allows. In a larger tree the search may miss it.
- Pooling takes the farthest of equally small clusters first, and leaves the other clusters as they were. The tests compare it with a slow model, for items and for cuts.
- A cut by one makes room just as an item that overfills that budget does, unless the share can take just part of it. A budget that's changed before the first item gives the same answers as one that was given at the start.
- After a deep cut, well separated groups stay apart while they take at most two thirds of the new budget. Five states do so from 4,096 to 16 or 8, with a threshold below 4. With a share of 0.01 and up to one wild reading in 1,000, they do so in one cut to 16 or 64, and in 20 cuts to 16 and back.
- With a share of 0.01, five states stay apart through 400,000 readings of which one in 1,000 is wild, at budgets of 10, 16, 64 and 256. So do 2 to 20 states through 300,000, at a budget of twice their number and two more.
- A dimension that never varies doesn't affect the clusters, however large its value.
- The threshold doesn't creep up when only duplicates have to merge.
- The clusters stay tight. On the tests' streams, the threshold never rises to more than 1.6 times the old one or what a search of every pair would need, whichever is larger. On average, the clusters of a square have a typical radius within 25% of a grid's with the same budget.
- `nearest` finds the nearest centre at the distances that its proof leaves out, even if they're too large for a float.
- Memory stays within the bytes given above, with budgets from 1 to 20,000, on values that rise or fall steeply, and on streams of up to 1,000 times the budget. After a cut, it's within those for the new budget. The tree stays balanced, so it needs little stack.
- Well separated groups are found, even if they're rare or come late. They stay apart while they take at most two thirds of the budget, even if some groups are far outliers, or have huge "no data" values or values of very different sizes, and on a stream of 1,000 times the budget. Each wild reading that isn't pooled counts as one of those groups.
- In 48 to 160 dimensions, up to 1,200 groups that are four radii apart keep the threshold within 1.25 times their radius, in four layouts and four orders of arrival. The streams in the table of many groups stay apart too, within the memory given above. slow/sites.sh runs the last three, and the gate doesn't.
- A group's centre and radius are those of its clusters' items up to rounding, as are those of what's set aside, so the weighted centres give the data's mean. The groups are in order, `is_settled` is right, and there are fewer than `max_groups` only if the reach is met. The tests check all that with plain arithmetic, on streams of several shapes, and on grids of ties with huge and tiny values.
- Narrow sets that are far apart become the groups, and what's set aside has no influence on them.
- The groups are few and tight. On 100 evenly spaced clusters, a reach gives at most a fifth more groups than it must. On the tests' values in one dimension, the sum of squares is within 25% of the least, though a handful of clusters can do worse. A speckled picture's 16 colours have an error below 12.5, and five states and a rare sixth are found among wild readings.
- A grouping's memory stays within the bytes given above, with 1 to 100,000 clusters.
