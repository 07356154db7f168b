// Runs long streams through a build of the package, and then cuts their budgets, under the memory
// limit that README.md gives.
import birch { Clusterer }
import cores
import random { Rng }
import tasks
import ./allowance

// These keep filling the tree. The last leaves branches with few children, which takes most memory.
type Shape = rising | widening | heavy_tailed | exponential

data Stream { shape: Shape, dimensions: Int, budget: Int, items: Int, share: F64 }

fn as_is(vector: [F64]) -> List<F64> { vector }

fn Stream.vector_at(self, at: Int, edit rng: Rng) -> List<F64> {
  List.filled_by(@dimensions, _ => match @shape {
    :rising => F64(at)
    :widening => F64(at) * rng.float()
    :heavy_tailed => rng.normal() / rng.normal()
    :exponential => (600.0 * F64(at) / F64(@items) - 300.0).exp()
  })
}

fn Stream.fits_in(self, memory: Int) -> Bool {
  tasks.isolated(tasks.Limits { memory }, () => {
    var rng = random.new(1)
    var clusterer = Clusterer<[F64]>.new(as_is, @dimensions, @budget, stray_share: @share)
    for at in 0..@items { clusterer.add(@vector_at(at, edit rng)) }
    clusterer.set_max_clusters(16)
  }) catch tasks.StopReport { reason: :memory, .. } {
    return false
  }

  true
}

// Returns what's wrong with the stream's use of memory, if anything is.
fn Stream.problem(self) -> Text? {
  // A coordinate takes 16 bytes, and there are at most 4/3 as many nodes as clusters. So in many
  // dimensions, this has no room for a rebuild that copies the clusters.
  if not @fits_in(allowance.for_clusters(@budget, @dimensions)) {
    return "{self} took too much memory"
  }

  if @fits_in(@budget * (64 + 16 * @dimensions)) {
    return "{self} fitted in less than its clusters take, so the limit isn't enforced"
  }

  none
}

fn main() -> u8 {
  var streams = List<Stream>()
  for shape in Shape.all {
    for (dimensions, budget, items, share) in [
      (1, 1000, 1_000_000, 0.0),
      (3, 1000, 1_000_000, 0.0),
      (3, 20_000, 400_000, 0.0),
      (128, 300, 30_000, 0.0),
      (1, 1000, 100_000, 0.5),
      (3, 20_000, 60_000, 0.5),
      (128, 300, 3000, 0.5),
    ] {
      streams.push(Stream { shape, dimensions, budget, items, share })
    }
  }

  problems = cores.map(streams, stream => stream.problem()).filter_map(problem => problem)
  for problem in problems { Console.print(problem) }
  if problems.is_empty() { 0 } else { 1 }
}
