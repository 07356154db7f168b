// Times streams of many sites in many dimensions, and checks that they stay apart within the
// memory that README.md gives. With the argument "large", it runs those that the gate doesn't.
import birch { Clusterer }
import random
import tasks
import ./allowance

// The sites are spread evenly in a unit cube, and `noise` is the deviation on each axis. The budget
// is cut to 1.5 times the sites at the end, and then the threshold has to be below `limit`.
table Workload | dimensions: Int | sites: Int | noise: F64 | budget: Int | items: Int | limit: F64 {
  few          | 64              | 1000       | 0.06       | 1500        | 10_000     | 0.8
  more         | 128             | 4000       | 0.05       | 6000        | 40_000     | 1.0
  noisy        | 128             | 10_000     | 0.08       | 20_000      | 100_000    | 1.3
  cut          | 64              | 20_000     | 0.055      | 40_000      | 300_000    | 0.8
  most         | 64              | 100_000    | 0.06       | 150_000     | 700_000    | 0.8
}

fn as_is(vector: [F64]) -> List<F64> { vector }

fn run(workload: Workload) {
  (dimensions, budget, items) = (workload.dimensions, workload.budget, workload.items)
  var rng = random.new(1)
  sites = List.filled_by(workload.sites, _ => List.filled_by(dimensions, _ => rng.float()))

  start = Clock.monotonic()
  threshold = tasks.isolated(
    tasks.Limits { memory: allowance.for_summary(budget, dimensions) },
    () => {
      var draws = copy rng, clusterer = Clusterer<[F64]>.new(as_is, dimensions, budget)
      for _ in 0..items {
        clusterer.add(
          sites[draws.below(sites.size)].map(value => value + workload.noise * draws.normal())
        )
      }

      clusterer.set_max_clusters(sites.size * 3 / 2)
      clusterer.threshold
    },
  )

  microseconds = (Clock.monotonic() - start).float_seconds() * 1e6 / F64(items)
  Console.print("{items} items, {sites.size} sites, {dimensions} dimensions, a budget of {budget}:")
  Console.print("  {microseconds.round()} µs an item, and a threshold of {threshold.to_fixed(3)}")
  if threshold >= workload.limit { panic("far-apart sites stay apart") }
}

fn main() {
  is_large_wanted = not Env.args().is_empty()
  for workload in Workload.all {
    if (workload.sites >= 10_000) == is_large_wanted { run(workload) }
  }
}
