# birch
This package summarises a stream that's too large to keep. It reads each item once, and keeps a bounded set of clusters, each with a count, a centre and a radius. At any time, you can gather those into a few groups, such as a picture's 16 colours or a machine's operating states, and label any item with its nearest group.

You bring any item type, a function that turns an item into a vector, and a budget, which is the most clusters to keep. Each item joins a nearby cluster on a BIRCH tree or starts its own. When that would exceed the budget, the tree coarsens: its threshold for "nearby" rises, and close clusters merge.

## Getting started
Add the package to your project with `stet add DIR local/birch`, where DIR is this folder. Stet checks its proofs then, and again in your first release, which can take a few minutes.

This program summarises a stream of pixels, asks for two groups and labels a new pixel. Put it in src/main.stet, run `stet release`, and then run out/main.

```stet
import local/birch { Clusterer }

data Pixel { red: u8, green: u8, blue: u8 }

fn channels(pixel: Pixel) -> List<F64> { [F64(pixel.red), F64(pixel.green), F64(pixel.blue)] }

fn main() {
  // Summarise the stream, which has 41 shades each of red and blue.
  var colours = Clusterer<Pixel>.new(channels, dimensions: 3, max_clusters: 32)
  for at in 0..12_300 {
    shade = u8(200 + at % 41)
    red = Pixel { red: shade, green: 0, blue: 0 }
    blue = Pixel { red: 0, green: 0, blue: shade }
    colours.add(if at % 3 == 0 { blue } else { red })
  }

  Console.print("{colours.count} pixels are in {colours.cluster_count()} clusters.")

  // Ask for groups.
  palette = colours.grouping(2)
  for index, group in palette.groups {
    centre = group.centre.map(value => value.round())
    Console.print("Group {index} has {group.count} pixels near {centre}.")
  }

  // Label an item.
  if palette.label(Pixel { red: 30, green: 40, blue: 220 }) is some(found) {
    Console.print("The new pixel is {found.distance.round()} from group {found.index}.")
  }
}
```

It prints this:

```text
12300 pixels are in 26 clusters.
Group 0 has 8200 pixels near [220, 0, 0].
Group 1 has 4100 pixels near [0, 0, 220].
The new pixel is 50 from group 1.
```

There are two longer examples. demo/palette.stet reduces a picture to 16 colours, and demo/monitor.stet discovers a pump's states among wild readings. To try one, run `stet build demo/palette.stet -o tmp/palette`, and then tmp/palette.

| Call | What it does |
|-|-|
| `Clusterer<Item>.new(to_vector, dimensions, max_clusters, threshold = 0.0, stray_share = 0.0)` | Starts an empty summary. Give a `threshold` if you know of a radius that's too small to matter, such as a sensor's noise. Give a `stray_share` if some values may be wild. |
| `add(item)` | Adds the item to one cluster. If its vector has the wrong length, a NaN or an infinity, it fails with a `BadVector` and changes nothing. |
| `grouping(max_groups, least_count = 1, reach = 0.0)` | Gathers whole clusters into at most `max_groups` groups, and changes nothing. |
| `clusters()` | Returns the clusters so far. If there's a cluster of strays, it comes last and has `is_strays` set. |
| `nearest(item)` | Returns the `index` in `clusters()` of the nearest centre and its `distance`, or none before the first item. It looks at every cluster but the strays, and refuses what `add` would. |
| `set_max_clusters(max_clusters)` | Changes the budget, or fails with a `BadBudget` and changes nothing. |
| `count`, `cluster_count()`, `max_clusters`, `threshold` | These give the number of items accepted, the number of clusters, the budget, and the largest radius that an ordinary cluster may have for now. |

## What to expect
- A centre is the mean of its items' vectors. A radius is the root mean square of their distances from it, so some items lie farther out.
- Distances are Euclidean, so scale your vector's values to be comparable.
- The clusters depend on the order of the items, and an item's nearest centre may not be the one that absorbed it.
- A *site* is a place where your data really gathers, such as one state of a machine. One site may be spread over several clusters, which a grouping can put back together.
- Clusters never split, and a far outlier gets one of its own. So give a `stray_share` or filter out wild readings, or in time they will push your other clusters together.

## Choosing the budget
The budget is a limit and not a goal. Making room always frees a quarter of it, so once it has been reached, you have between three quarters of it and all of it, until you raise it. Choose the largest of these that applies:

| If you want | Give a budget of at least |
|-|-|
| To keep sites apart | Twice the number of sites |
| To keep them apart among wild readings | Twice the sites and two more, so 12 for five. Three times the sites leaves a margin, which you should have if there are hundreds. |
| To ask for groups | Ten times the number of groups |

With no wild readings, well separated sites stay apart while they take at most two thirds of the budget, in few dimensions or many. They may merge beyond that, and they have to beyond three quarters. "Well separated" means that any two centres are at least four times the widest site's radius apart, and that the sites' items don't mingle, which takes a wider gap in few dimensions. This holds for up to 100,000 sites. The search for close pairs has limited effort, so with many more than that, sites may merge with no warning.

With wild readings, two thirds is too much. The strays take one place, and up to a quarter of the budget can hold wild readings that are still too few to pool, each of which counts as a site.

A larger budget takes more memory and time, and makes each cluster smaller, so a grouping's `least_count` sets more aside.

## Strays
With a `stray_share`, an item that overfills the budget first tries pooling the smallest clusters into one cluster of strays, which leaves the threshold as it is. Among equal counts, the farthest from the largest ordinary cluster's centre goes first. An item pools all or nothing: if making room that way would put more than that share of the items in the strays, the ordinary clusters coarsen as usual.

The strays take one place in the budget, and their radius may be far above the threshold. No item joins them directly, no rebuild merges them, and `nearest` never returns them.

Give a share well above that of your wild values, such as 0.01 for one wild reading in 1,000. Nothing can tell a wild reading from a rare site, so there are limits:
- **Too large a share has a cost,** since a site that's rarer than the share may be pooled for good. After a long run, a share of 0.05 pooled all 5,000 readings of a new state, where 0.01 kept nearly all of them.
- The fringes of sites use up the share too, as do items whose cluster the search missed. So the number of strays isn't the number of wild readings, and is often close to all that the share allows.
- Wild readings that outrun the share, as in a burst or at the very start, still merge ordinary clusters.

## Changing the budget
You can call `set_max_clusters` at any time. The summary keeps its items and its share, and any grouping that you already have stays as it is.
- If the clusters fit, even exactly, only the budget changes.
- If they don't, the change is a *cut*, which at once leaves three quarters of the new budget in use, rounded up. Unlike an item, a cut pools as many of the smallest clusters as the share can take, and merges others for the rest. A cut to 1 pools nothing.
- However deep the cut, well separated sites stay apart while they take at most two thirds of the new budget. The strays and each wild reading that isn't pooled count as sites.
- **A cut may pool a site that's rarer than the share, for good.** A deep cut usually takes all that the share allows, which includes the fringes of your sites and any rare site whose clusters are small.
- **Raising the budget doesn't bring back lost detail.** No cluster splits, no stray comes back and the threshold doesn't fall. The new room only goes to later items that join no cluster.
- A budget below 1 is refused with `:below_one`. Once there are strays, a budget of 1 is refused with `:no_room_for_strays`.

## Groups
`grouping` uses as few groups as it readily can that bring every kept cluster's centre within `reach` of its group's. If it finds no way to do that with `max_groups`, you get exactly that many, with a low sum of squared distances, as from k-means. The same summary and request always give the same grouping, and later adds and budgets don't change one.

| In a `Grouping` | What it is |
|-|-|
| `groups` | Each is one or more whole clusters, with its items' `count`, `centre` and `radius`. The threshold doesn't limit it. The largest count comes first, and among equal counts the lower centre, axis by axis. |
| `label(item)` | Returns the `index` in `groups` of the nearest centre and its `distance`, whatever the reach, or none if there are no groups. A tie goes to the first. It refuses what `add` would. |
| `set_aside` | This summarises the strays and every cluster with fewer items than `least_count`, or is none. They have no influence on the groups, and take none of the places. |
| `group_of` | For each position in `clusters()` when you asked, this has a position in `groups`, or none if that cluster is set aside. |
| `is_settled` | This says whether no kept cluster's centre is nearer, beyond rounding, to another group's centre than to its own. |

To choose the three numbers:
- **`max_groups`** is the number that you want, as for a palette. If you don't know how many sites there are, give well above what you expect. If you get that many back, the reach may not have been met.
- **`reach`** should stay at 0 if you want all of `max_groups`. To find sites, give about the width of one, fringes included, and under half the gap between the nearest two. If the kept centres fall into at most `max_groups` sets, each no wider than the reach and more than twice the reach from the others, those sets are the groups, however unequal their counts. The reach applies to clusters' centres, so some items lie beyond it.
- **`least_count`** should be above the count of a wild reading's cluster, and below that of your rarest site's clusters. 5 is a fair start. At 1, each wild reading that isn't pooled yet may take a group.

The least count is for each cluster, and the stray share doesn't limit what it sets aside. So **a site whose clusters are small may be set aside,** however many items it has in all. That's likeliest if it's new, rare or widely spread, or if the budget is large for the stream so far. If `set_aside` has many more items than you expect, lower the least count or the budget.

Refining the groups stops after 300 rounds, and never takes a group beyond the reach once that's met. Either can leave a grouping unsettled, so that `label` and `group_of` differ on some cluster's centre. That's common when the reach divides one site among several groups.

## Memory and speed
Memory depends on the budget and the dimensions, and not on the length of the stream.

| For | Allow this many bytes |
|-|-|
| The summary, including rebuilds, pooling and `nearest` | (budget + 10) × (350 + 22 × dimensions) |
| The list that `clusters()` returns | clusters × (64 + 10 × dimensions) |
| A grouping, whatever its `max_groups` | (clusters + 2) × (900 + 100 × dimensions) |

Raising the budget reserves nothing. A cut works within the old budget's allowance, and the new one's applies once it returns. **The bytes are the summary's, and the process may keep memory after a cut.**

On one core, an item takes well under a microsecond in 3 dimensions with a budget of 256, and several microseconds in 128 dimensions or with a budget of 100,000. Some calls take much longer:
- The `add` that overfills the budget waits for the tree to be rebuilt, usually one to three times. A deep cut rebuilds it in stages, which takes about two seconds for 80,000 clusters.
- Pooling keeps the threshold lower, so the tree fills more often. A share of 0.5 can make a stream four times as slow.
- Thousands of sites in many dimensions take tens to hundreds of microseconds an item. The quick search overlooks close pairs there, and sweeping for those can make the stream two or three times as slow.

A label's time grows with the groups times the dimensions, and a grouping's with that times the clusters. Making 256 groups from 4,096 clusters in 3 dimensions takes under a second, and making 1,000 from 100,000 in 8 takes about 100 seconds. With a reach of 0 and room for every cluster, it only has to sort them. But **some groupings take far longer than that suggests.**
- A reach can make one ten times as slow, even if it ends with few groups, since the search may be repeated for a dozen or more numbers of groups. On 100,000 clusters, that can be several minutes.
- Asking for very few groups saves less than you'd expect, since each search starts from 256 parts and four more for each group.
- Values near 1e300 or 1e-300 take about four times as long.

## What's proved
`add`, `set_max_clusters`, `clusters`, `nearest`, `grouping` and `label` always end, if your `to_vector` does. Only the checks in the next section can panic. The rest of these hold for every call that returns. **The proofs don't say that the clusters or groups are good ones,** which is only tested.
- An item is accepted exactly when its vector has the right length and finite values. A budget is accepted exactly when it's at least 1, or 2 if there are strays. A refusal changes nothing, and your settings stay as you gave them.
- The clusters' counts add up to the number of items accepted. No cluster is empty, each centre has `dimensions` finite values, and no ordinary cluster's reported radius is above the threshold.
- Between calls, there are never more clusters than the budget, and the tree has at most 4/3 as many nodes as that.
- There's at most one cluster of strays. It's last, changes only by pooling, and holds at most your share of the items, up to rounding.
- Room is only made when the budget is full and the search finds no cluster for the item, or when the clusters don't fit a new budget. That leaves three quarters of the budget in use, rounded up.
- The threshold never falls, and only rises if pooling can't make that room within the share. A cut adds the counts of the smallest clusters to the strays, up to the first that the share can't take. A cut to 1 pools nothing.
- Coarsening for an item, or for one stage of a cut, takes at most 18 rebuilds. The number of stages isn't proved.
- Each of the first 17 rebuilds raises the threshold by at most a step, which starts at 1% and whose factor is squared each time, or to at most what some cluster needs to merge with the nearest of the 16 before it. An 18th makes it infinite. So the proof still allows a rise that merges far-apart sites.
- One merge gives the mean of the two centres, weighted by count. On each axis, that's to 14 digits of the largest value that any centre has had there, if that's between 1e-30 and 1e30. How errors add up over many merges is only tested.
- `nearest` and `label` refuse what `add` would. Otherwise they give the first of the nearest ordinary clusters or groups, if there are any, and its distance. This leaves out a centre that's more than about 1e154 away, or less than 1e-140 away without being at the very same point.
- A grouping has at most `max_groups` groups, none is empty, and each has the count of the clusters that `group_of` puts in it. The strays and the clusters below the least count are set aside, and each other cluster is in exactly one group, so the counts add up. Asking doesn't change the summary.
- Joining parts into groups makes at most four searches for each part. The rest of a grouping's time is only measured.

The proofs are checked for the item types in this folder's programs, and trust Stet's standard library.

## What's checked at run time
Each of these panics if it fails, as does running out of memory or stack.
- `new` needs `dimensions` and `max_clusters` of at least 1, a `threshold` that isn't negative or NaN, and a `stray_share` from 0 to 0.5.
- `grouping` needs a `max_groups` and a `least_count` of at least 1, and a `reach` that isn't negative or NaN.
- The search for groups checks at each step that none is left without a cluster. No input is known to fail that.
- `add` can't accept more than 2^63 - 1 items, or hold more than 2^56 clusters.
- Every merge checks that the new centre is finite, so you never get one that isn't. No input is known to fail that, and the tests try the largest floats.
- The standard library's `hypot` has to return a length, and not NaN.

## What's only tested
- Each item goes into exactly one cluster, whose centre and radius are those of its items up to rounding, however the budget changes. So the weighted centres average to the data's mean. That includes data far from the origin, and the largest and smallest floats.
- With a budget below 16, an item joins its nearest ordinary cluster whenever the threshold allows. In a larger tree the search may miss it.
- Well separated sites are found even if they're rare or come late, and stay apart within the limits given above. That includes deep cuts, wild readings, far outliers, huge "no data" values and many dimensions.
- The clusters stay tight. The threshold rises little more than a search of every pair would need, and doesn't creep up when only duplicates have to merge.
- A dimension that never varies doesn't affect the clusters, however large its value.
- Pooling takes the farthest of equally small clusters first, and leaves the other clusters as they were.
- A cut by one makes room just as an item that overfills that budget does, unless the share can take just part of it. A budget that's changed before the first item gives the same answers as one that was given at the start.
- `nearest` and `label` find the nearest centre at distances that their proofs leave out, even if those are too large for a float.
- The centre and radius of a group, or of what's set aside, are those of its items up to rounding. The groups are in order, `is_settled` is right, and there are fewer than `max_groups` only if the reach is met.
- Narrow sets that are far apart become the groups, and what's set aside has no influence on them. The groups are nearly as few and as tight as they could be, though a handful of clusters can do worse.
- Memory stays within the bytes given above, and the tree stays balanced, so it needs little stack.
- A program that adds the package can be released, and the example above prints what's shown.

## Working on the package
The public calls are in birch.stet, and each other module says at its top what it's for. NOTES.md has the rules. The gate is `stet prove --thorough`, and then `stet test --thorough --scripts`.

| Where | What's there | Does the gate run it? |
|-|-|-|
| x.tests, beside x.stet | These test one module, and can see its private names. plain.tests has their textbook arithmetic, and samples.tests builds their summaries and trees. | Yes |
| tests/ | These test what a caller sees. streams.tests makes their input, and rows.tests reads the clusters back. | Yes |
| test/ | These shell scripts run the programs in bench/, and guards.sh looks for one known reason why an importer's release fails. | Yes |
| bench/ | These programs need an optimised build. Each is also a check: grouping.stet, memory.stet and sites.stet fail if a limit is broken, and test/streams.sh checks what main.stet prints. allowance.stet has the memory limits. | Yes, through test/ |
| slow/ | These scripts take minutes. release.sh releases programs that import the package, and sites.sh runs the largest streams. | No, so run them after a change to the code or its proofs |
| proofs/ | These are lemmas and terms for the claims. Stet keeps the proofs that took a long search in proofs/found/, and removes those that it no longer uses. | Yes |
