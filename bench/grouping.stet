// Times groupings of large summaries, under the memory limit that README.md gives, and then times
// labelling with them. With the argument "one-hot", it checks instead that one-hot codes take
// little longer with a crowd among them.
import birch { Clusterer, Group }
import random
import tasks
import ./allowance

// The values are drawn evenly from 0 to `scale`, which takes k-means longest to settle.
data Workload {
  dimensions: Int,
  clusters: Int,
  max_groups: Int,
  reach: F64 = 0.0,
  scale: F64 = 1.0,
}

const palette = Workload { dimensions: 3, clusters: 4096, max_groups: 256 }

const workloads = [
  Workload { dimensions: 3, clusters: 256, max_groups: 16 },
  Workload { dimensions: 3, clusters: 4096, max_groups: 16 },
  palette,
  Workload { dimensions: 3, clusters: 4096, max_groups: 256, reach: 0.1 },
  Workload { dimensions: 3, clusters: 4096, max_groups: 256, reach: 0.12 },
  Workload { dimensions: 3, clusters: 4096, max_groups: 256, reach: 0.15 },
  Workload { dimensions: 3, clusters: 4096, max_groups: 256, scale: 1e300 },
  Workload { dimensions: 3, clusters: 4096, max_groups: 256, scale: 1e-300 },
  Workload { dimensions: 3, clusters: 4096, max_groups: 1_000_000, reach: 0.03 },
  Workload { dimensions: 128, clusters: 1000, max_groups: 16 },
  Workload { dimensions: 128, clusters: 4096, max_groups: 256 },
  Workload { dimensions: 8, clusters: 100_000, max_groups: 16 },
  Workload { dimensions: 8, clusters: 100_000, max_groups: 16, reach: 0.7 },
  Workload { dimensions: 8, clusters: 100_000, max_groups: 1_000_000 },
]

const labels = 1000

fn as_is(vector: [F64]) -> List<F64> { vector }

fn run(workload: Workload) {
  Workload { dimensions, clusters, max_groups, reach, scale } = workload
  var rng = random.new(1), clusterer = Clusterer<[F64]>.new(as_is, dimensions, clusters)
  vectors =
    List.filled_by(max(clusters, labels), _ => List.filled_by(dimensions, _ => scale * rng.float()))
  for vector in vectors[..clusters] { clusterer.add(vector) }

  start = Clock.monotonic()
  limits = tasks.Limits { memory: allowance.for_grouping(clusters, dimensions) }
  grouping = tasks.isolated(limits, () => clusterer.grouping(max_groups, reach: reach))
  grouped = Clock.monotonic()
  if workload == palette and grouped - start > 5s { panic("a palette takes a few seconds at most") }

  var total = 0.0
  for vector in vectors[..labels] { total += grouping.label(vector)?.distance else 0.0 }
  microseconds = (Clock.monotonic() - grouped).float_seconds() * 1e6 / F64(labels)

  Console.print("{workload}:")
  Console.print(
    "  {grouping.groups.size} groups in {(grouped - start).ms()} ms, settled: {grouping.is_settled}"
  )
  Console.print(
    "  {microseconds.to_fixed(2)} µs a label, at a mean distance of {(total / scale / F64(labels)).to_fixed(4)}"
  )
}

const codes = 500

// An item that has no code is all zeros.
fn one_hot(code: Int?) -> List<F64> { List.filled_by(codes, at => F64(Int(at == code))) }

// Returns 100 groups of the items, and the least time that finding them took in three tries.
fn timed_groups(items: [Int?], reach: F64 = 0.0) -> (List<Group>, Duration) {
  var clusterer = Clusterer<[F64]>.new(as_is, codes, 4096)
  for item in items { clusterer.add(one_hot(item)) }

  var groups = List<Group>(), least = 24h
  for _ in 0..3 {
    start = Clock.monotonic()
    groups = clusterer.grouping(100, reach: reach).groups
    least = min(least, Clock.monotonic() - start)
  }

  (groups, least)
}

fn run_one_hot() {
  once = List<Int?>.filled_by(codes, code => code)
  (_, usual) = timed_groups(once)
  (groups, crowded) = timed_groups(once + List<Int?>.filled(5000, none))
  Console.print("One-hot codes: {usual.ms()} ms, or {crowded.ms()} ms with 5,000 all-zero items")

  squares = groups.sum(group => F64(group.count) * group.radius * group.radius)
  if groups.size != 100 or squares > 401.001 { panic("the groups are tight") }
  if crowded > usual * 5 { panic("a crowd makes grouping at most five times as slow") }
}

// With uneven counts, the rarest code is every other's best partner, as a crowd is.
fn run_uneven_codes() {
  once = List<Int?>.filled_by(codes, code => code)
  for reach in [0.0, 0.9] {
    (_, usual) = timed_groups(once, reach)
    for seed in 0..3 {
      var rng = random.new(seed)
      drawn = List<Int?>.filled_by(20_000, at => match seed {
        _ if at < codes => at
        0 => rng.below(codes)
        1 => rng.below(rng.below(codes) + 1)
        else => if rng.chance(0.1) { rng.below(codes) } else { none }
      })

      (_, uneven) = timed_groups(drawn, reach)
      Console.print(
        "One-hot codes, a reach of {reach}: {usual.ms()} ms, or {uneven.ms()} ms if uneven"
      )
      if uneven > usual * 5 {
        panic("uneven counts make grouping at most five times as slow")
      }
    }
  }
}

fn main() {
  if Env.args().is_empty() {
    for workload in workloads { run(workload) }
  } else {
    run_one_hot()
    run_uneven_codes()
  }
}
