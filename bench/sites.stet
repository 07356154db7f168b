// Times streams of many groups in many dimensions, and checks that the groups stay apart. With the
// argument "large", it runs those that take too long for the gate.
import birch { Clusterer }
import random

// The sites are spread evenly in a unit cube, and `noise` is the deviation on each axis. At the end,
// the budget is cut to one and a half times the sites, and the threshold has to be below `limit`.
data Workload { dimensions: Int, sites: Int, noise: F64, budget: Int, items: Int, limit: F64 }

const small = [
  Workload { dimensions: 64, sites: 1000, noise: 0.06, budget: 1500, items: 10_000, limit: 0.8 },
  Workload { dimensions: 128, sites: 4000, noise: 0.05, budget: 6000, items: 40_000, limit: 1.0 },
]

const large = [
  Workload { dimensions: 128, sites: 10_000, noise: 0.08, budget: 20_000, items: 100_000, limit: 1.3 },
  Workload { dimensions: 64, sites: 20_000, noise: 0.055, budget: 40_000, items: 300_000, limit: 0.8 },
  Workload { dimensions: 64, sites: 100_000, noise: 0.06, budget: 150_000, items: 700_000, limit: 0.8 },
]

fn as_is(vector: [F64]) -> List<F64> { vector }

fn run(workload: Workload) {
  Workload { dimensions, noise, budget, items, limit, .. } = workload
  var rng = random.new(1), clusterer = Clusterer<[F64]>.new(as_is, dimensions, budget)
  sites = List.filled_by(workload.sites, _ => List.filled_by(dimensions, _ => rng.float()))

  start = Clock.monotonic()
  for _ in 0..items {
    clusterer.add(sites[rng.below(sites.size)].map(value => value + noise * rng.normal()))
  }

  filled = Clock.monotonic()
  clusterer.set_max_clusters(sites.size * 3 / 2)

  microseconds = (filled - start).float_seconds() * 1e6 / F64(items)
  Console.print("{workload}:")
  Console.print("  {microseconds.round()} µs an item, {(Clock.monotonic() - filled).ms()} ms to cut")
  Console.print("  a threshold of {clusterer.threshold.to_fixed(3)}")
  if clusterer.threshold >= limit { panic("far-apart groups stay apart") }
}

fn main() {
  workloads: [Workload] = if Env.args().is_empty() { small } else { large }
  for workload in workloads { run(workload) }
}
