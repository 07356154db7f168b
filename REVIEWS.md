# Reviews

## 2027-01-07, at aa92a3f
### Bugs
**1. Well separated groups are merged when there are many of them in many dimensions.**

```stet
var rng = random.new(1), summary = Clusterer<[F64]>.new(as_is, 128, 6000)
sites: List<List<F64>> = List.filled_by(4000, _ => List.filled_by(128, _ => rng.float()))
for _ in 0..24_000 { summary.add(sites[rng.below(4000)].map(x => x + 0.05 * rng.normal())) }
```

Two items of one site are at most 1.01 apart, and two of different sites at least 3.31. The 4,000 groups take two thirds of the budget, and README.md says that they then stay apart. So no cluster should hold two sites, and no radius should be above 1.01.

At item 23,729, the threshold jumps from 0.54 to 1.92. In the end 244 clusters have a radius above 1.2, with no warning. With 40,000 items, groups were merged on all of seeds 1 to 10. The same program also merges them with these numbers:

| Dimensions | Sites | Noise | Budget | Items | Seeds | Clusters that hold several sites |
|-:|-:|-:|-|-:|-|-|
| 64 | 1,000 | 0.06 | 1,500 | 10,000 | 1 to 10 | 15 to 136, on all but seed 6 |
| 128 | 20,000 | 0.035 | 30,000 | 200,000 | 1, 2 | 2,909 and 3,224 |
| 128 | 10,000 | 0.08 | 20,000, as README.md advises | 100,000 | 1, 2 | 5,895 and 6,074 |
| 64 | 20,000 | 0.055 | 40,000, then cut to 30,000 | 300,000 | 1, 2 | None before the cut, and 175 and 783 after |

The last row also breaks the ticket's rule that groups stay apart after a cut. In every row, the nearest two sites are at least three and a half times a group's radius apart, and in the second, eight times. I saw no merging with up to 200 groups.

**2. README.md's loop for a deep cut panics on a very large budget.** This is minor. Call `set_max_clusters(Int.max_value())`, as someone might for "no limit", and then run the loop. It should end at a budget of 16, since the first budget was accepted. The program stops with an overflow in `readings.max_clusters * 3 / 4`.

### For the owner to decide
The first three use the ticket's five states (case 7), a share of 0.01, and wild readings spread evenly from -500 to 500 on each axis.
- **A few wild readings make one deep cut merge states for good.** NOTES.md asks about this. Just 10 in 100,000 readings did so on all 20 seeds, going from 4,096 to 16. With one in 1,000, so did going to 64.
- **Cutting a quarter at a time, as README.md advises, doesn't always prevent that.** Add 100,000 readings at 4,096, of which one in 1,000 is wild. Then, every 5,000 readings, either cut to 16 by README.md's loop or go back to 4,096, in turn. Within 20 such cuts, states were merged on 2 of 20 seeds. On seed 0, the fourth cut took the threshold from 2 to 20, and left three states in one cluster while eight single wild readings kept their own. A budget that stayed at 16 never merged them, nor did a single cut by the loop.
- **With wild readings, two thirds of the budget is too much.** Five states fit in two thirds of 8. But with one wild reading in 1,000, they didn't stay apart at that budget on 10 of 20 seeds, or on 19 after a cut to it by the loop and 200,000 more readings.
- **A cut gives the machine less memory back than README.md suggests.** After 200,000 clusters in 8 dimensions were cut to 1,000, the process went from 65 MB to 15 MB, where README.md allows 0.5 MB. Dropping the summary freed no more, so the runtime seems to keep it. README.md doesn't say that its bytes are the summary's and not the process's.

### Also tried, with nothing found
- 6,000 random runs of adds, changes of budget and groupings, on ties, the largest and smallest floats, and values one digit apart. Counts, the mean, the total spread and the reach were checked with exact fractions, and nothing panicked.
- 3,000 groupings of narrow, far-apart sets, whose answer was known.
- Streams and deep cuts with 16 to 200 groups, on grids, on axes and at random, in 2 to 63 dimensions. Raising and cutting the budget again and again, with no wild readings.
- The times of cuts and groupings of up to 4,096 clusters, on lines, grids, circles, one-hot vectors and timestamps, as `max_groups` and the reach varied. The slowest took 24 s, for 1,850 groups in 64 dimensions.
- Adding the package to another project with `stet add`.

## 2027-01-07, at 160f6c1
This looked where the review above didn't. The code hasn't changed since, so its bugs are still open.

### Bugs
**1. A program that imports the package can't be released.** With a clone of this repository in birch/:

```sh
stet new user tool && cd user
rm src/main.tests src/rules.stet test/run.sh
stet add ../birch local/birch
# Put README.md's first example in src/main.stet.
stet check --fix && stet release
```

It should write out/main, since SPEC.md asks for a package that other programs import. But nothing is built, and the errors are in the package's files:

| The user's src/main.stet | What `stet release` says |
|-|-|
| README.md's first example | `birch.stet:199:50: error: unproved: This value may not satisfy its where clause … Its author needs to fix it. Also at 246:48.` |
| demo/monitor.stet or demo/palette.stet, importing `local/birch` | `4 claims aren't proved`, at grouping.stet:41, 45, 50 and 58. The monitor's `stet prove` fails on those too. |

All six programs that I tried failed: the four that call `grouping` in the second way, and the other two in the first. Copying the package's proofs/found/ into the user's project didn't help. `stet build` works and the programs run, and `stet release` passes in the package's own folder, so nothing here shows the failure.

**2. Grouping about 1,000 clusters takes minutes if they're one-hot codes and most items have none.**

```stet
fn one_hot(code: Int) -> List<F64> { List.filled_by(1000, at => F64(Int(at == code))) }

var summary = Clusterer<Int>.new(one_hot, 1000, 4096)
for at in 0..100_000 { summary.add(if at < 1000 { at } else { -1 }) }
groups = summary.grouping(200)
```

README.md says that the time grows with the clusters times the groups times the dimensions, and by its row for 128 dimensions this should take about 4 s. It took 245 s, and 268 s on another run. With `summary.add(at % 1000)`, which gives the same centres but for the one at the origin, it takes 2 s. Half the size, with 500 codes and 100 groups, takes 15 s.

A less tidy stream is slow too. With 2,000 codes, of which one item in ten has a random one, `grouping(400)` of 2,123 clusters took 586 s, where that row suggests about 30 s. If every item has a random code, it took 198 s.

### For the owner to decide
The first two are limits that README.md names. They use the ticket's five states (case 7), and seeds 0 to 9.
- **A short burst of wild readings at the start ruins the summary for good.** With a budget of 64 and a share of 0.01, add 68 readings spread evenly from -500 to 500 on each axis, and then 1,000,000 good ones. On every seed the threshold ended above 110, and `grouping(12, 5, 10.0)` found one state. Budgets of 16 and 256, with 20 and 260 wild readings, gave one or two.
- **A long run lets the strays take all of a new state.** With a budget of 64 and a share of 0.05, add 2,000,000 readings, then 5,000 of a sixth state at 30 on every axis, and then 200,000 more of the five. On 9 seeds no ordinary cluster was left at the sixth state. A share of 0.01 kept over 4,900 of its readings on every seed. README.md advises a share "well above" that of the wild values.
- **A wider reach can make a grouping much slower, though it gives fewer groups.** With a cluster at each of 0 to 99,999, `grouping(1000)` took 22 s. A reach of 100 took 23 s for 513 groups, one of 300 took 160 s for 178, and one of 60 took 227 s for 991.

### Also tried, with nothing found
- 12,000 streams of 2 to 1,000 groups in 1 to 32 dimensions, taking two thirds of the budget, with gaps of 10, 30 and 1,000 times their radius. They had ten layouts, four orders of arrival, even and very uneven counts, shares up to 0.01, and a cut to a tenth in half of them. The threshold never reached half the gap.
- 300 streams of exact repeats that take up to three quarters of the budget. None was blurred.
- 300 groupings at a reach of 0, with duplicate clusters and both signs of zero. The number and order of the groups were right.
- The times of groupings of up to 30,000 clusters, on normal, heavy-tailed and sparse data and on timestamps. The slowest took 33 s.
- Items that are unique, borrowed, optional or tuples, a `to_vector` with a bound argument, a copy of a summary, and labelling from several cores.
