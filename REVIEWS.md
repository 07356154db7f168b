# Reviews

## 2027-01-07, at aa92a3f
### Bugs
**1. Well separated groups are merged when there are many of them in many dimensions.**

```stet
var rng = random.new(1), summary = Clusterer<[F64]>.new(as_is, 128, 6000)
sites: List<List<F64>> = List.filled_by(4000, _ => List.filled_by(128, _ => rng.float()))
for _ in 0..24_000 { summary.add(sites[rng.below(4000)].map(x => x + 0.05 * rng.normal())) }
```

Two items of one site are at most 1.01 apart, and two of different sites at least 3.31. The 4,000 groups take two thirds of the budget, and README.md says that they then stay apart. So no cluster should hold two sites, and no radius should be above 1.01.

At item 23,729, the threshold jumps from 0.54 to 1.92. In the end 244 clusters have a radius above 1.2, with no warning. With 40,000 items, groups were merged on all of seeds 1 to 10. The same program also merges them with these numbers:

| Dimensions | Sites | Noise | Budget | Items | Seeds | Clusters that hold several sites |
|-:|-:|-:|-|-:|-|-|
| 64 | 1,000 | 0.06 | 1,500 | 10,000 | 1 to 10 | 15 to 136, on all but seed 6 |
| 128 | 20,000 | 0.035 | 30,000 | 200,000 | 1, 2 | 2,909 and 3,224 |
| 128 | 10,000 | 0.08 | 20,000, as README.md advises | 100,000 | 1, 2 | 5,895 and 6,074 |
| 64 | 20,000 | 0.055 | 40,000, then cut to 30,000 | 300,000 | 1, 2 | None before the cut, and 175 and 783 after |

The last row also breaks the ticket's rule that groups stay apart after a cut. In every row, the nearest two sites are at least three and a half times a group's radius apart, and in the second, eight times. I saw no merging with up to 200 groups.

**2. README.md's loop for a deep cut panics on a very large budget.** This is minor. Call `set_max_clusters(Int.max_value())`, as someone might for "no limit", and then run the loop. It should end at a budget of 16, since the first budget was accepted. The program stops with an overflow in `readings.max_clusters * 3 / 4`.

### For the owner to decide
The first three use the ticket's five states (case 7), a share of 0.01, and wild readings spread evenly from -500 to 500 on each axis.
- **A few wild readings make one deep cut merge states for good.** NOTES.md asks about this. Just 10 in 100,000 readings did so on all 20 seeds, going from 4,096 to 16. With one in 1,000, so did going to 64.
- **Cutting a quarter at a time, as README.md advises, doesn't always prevent that.** Add 100,000 readings at 4,096, of which one in 1,000 is wild. Then, every 5,000 readings, either cut to 16 by README.md's loop or go back to 4,096, in turn. Within 20 such cuts, states were merged on 2 of 20 seeds. On seed 0, the fourth cut took the threshold from 2 to 20, and left three states in one cluster while eight single wild readings kept their own. A budget that stayed at 16 never merged them, nor did a single cut by the loop.
- **With wild readings, two thirds of the budget is too much.** Five states fit in two thirds of 8. But with one wild reading in 1,000, they didn't stay apart at that budget on 10 of 20 seeds, or on 19 after a cut to it by the loop and 200,000 more readings.
- **A cut gives the machine less memory back than README.md suggests.** After 200,000 clusters in 8 dimensions were cut to 1,000, the process went from 65 MB to 15 MB, where README.md allows 0.5 MB. Dropping the summary freed no more, so the runtime seems to keep it. README.md doesn't say that its bytes are the summary's and not the process's.

### Also tried, with nothing found
- 6,000 random runs of adds, changes of budget and groupings, on ties, the largest and smallest floats, and values one digit apart. Counts, the mean, the total spread and the reach were checked with exact fractions, and nothing panicked.
- 3,000 groupings of narrow, far-apart sets, whose answer was known.
- Streams and deep cuts with 16 to 200 groups, on grids, on axes and at random, in 2 to 63 dimensions. Raising and cutting the budget again and again, with no wild readings.
- The times of cuts and groupings of up to 4,096 clusters, on lines, grids, circles, one-hot vectors and timestamps, as `max_groups` and the reach varied. The slowest took 24 s, for 1,850 groups in 64 dimensions.
- Adding the package to another project with `stet add`.
