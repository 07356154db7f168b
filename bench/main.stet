// Times the package on made-up streams, and shows how tight their clusters are.
import birch { Clusterer }
import random { Rng }

type Shape = blobs | uniform | drifting | repeats

data Workload { shape: Shape, dimensions: Int, max_clusters: Int, items: Int }

const workloads = [
  Workload { shape: :blobs, dimensions: 3, max_clusters: 16, items: 10_000_000 },
  Workload { shape: :blobs, dimensions: 3, max_clusters: 256, items: 10_000_000 },
  Workload { shape: :repeats, dimensions: 3, max_clusters: 256, items: 10_000_000 },
  Workload { shape: :drifting, dimensions: 3, max_clusters: 1000, items: 2_000_000 },
  Workload { shape: :uniform, dimensions: 8, max_clusters: 100_000, items: 2_000_000 },
  Workload { shape: :blobs, dimensions: 128, max_clusters: 1000, items: 200_000 },
]

fn as_is(vector: [F64]) -> List<F64> { vector }

fn next_vector(shape: Shape, at: Int, sites: [List<F64>], edit rng: Rng) -> List<F64> {
  match shape {
    :blobs => sites[rng.below(10)].map(value => value + rng.float() * 0.05)
    :uniform => sites[0].map(_ => rng.float())
    :drifting => sites[0].map(value => value * F64(at) * 1e-4 + rng.float())
    :repeats => sites[rng.below(sites.size)]
  }
}

fn run(workload: Workload) {
  Workload { shape, dimensions, max_clusters, items } = workload
  var rng = random.new(1)
  sites = List.filled_by(200, _ => List.filled_by(dimensions, _ => rng.float()))

  start = Clock.monotonic()
  var clusterer = Clusterer<[F64]>.new(as_is, dimensions, max_clusters)
  for at in 0..items { clusterer.add(next_vector(shape, at, sites, edit rng)) }
  nanoseconds = (Clock.monotonic() - start).float_seconds() * 1e9 / F64(items)

  clusters = clusterer.clusters()
  var squares = 0.0
  for cluster in clusters {
    squares += F64(cluster.count) * cluster.radius * cluster.radius
  }

  error = (squares / F64(items)).sqrt()

  Console.print("{items} items, {shape}, {dimensions} dimensions, a budget of {max_clusters}:")
  Console.print(
    "  {nanoseconds.round()} ns an item, {clusters.size} clusters, error {error.to_fixed(4)}"
  )

  before_cut = Clock.monotonic()
  clusterer.set_max_clusters(8)
  Console.print("  {(Clock.monotonic() - before_cut).micros()} µs to cut the budget to 8")
}

fn main() {
  for workload in workloads { run(workload) }
}
