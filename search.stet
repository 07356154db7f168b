// Chooses which clusters go together in a grouping.
import random
import ./joining { join_down }
import ./partition { Partition }
import ./seeds { Seeds }
import ./summary { Count, Summary }

// The most rounds of refining that one attempt gets.
const max_rounds = 300

// Returns `size` parts with a low sum of squared distances, or fewer if there aren't that many
// different centres.
pub fn tightest(clusters: [Summary], size: Count) -> Partition {
  var rng = random.new(1)  // With a fixed seed, the same clusters always give the same parts.
  var seeds = Seeds.new(clusters)
  while seeds.size < piece_limit(size, clusters.size) { seeds.add(seeds.draw(edit rng) else break) }

  var partition = join_down(seeds.partition(), size)
  for _ in 0..max_rounds {
    if not partition.refine() { break }
  }

  partition
}

// Joining many small pieces avoids most of the bad starts that k-means can't recover from. Joining
// every cluster would too, but takes time in proportion to the square of their number.
fn piece_limit(parts: Count, clusters: Size) -> Size {
  min(4 * min(parts, clusters) + 256, clusters)
}
