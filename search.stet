// Chooses which clusters go together in a grouping.
import random
import ./joining { join_down, join_within }
import ./partition { Partition, can_pool }
import ./seeds { Seeds }
import ./summary { Count, Summary }

// The most rounds of refining that one attempt gets.
const max_rounds = 300

// Returns as few parts as it readily can that are within the reach, or if that takes more than
// `max_parts`, that many tight ones. The clusters have to be sorted by their centres.
pub fn choose_parts(clusters: [Summary], max_parts: Count, reach: F64) -> Partition {
  proved require can_pool(clusters)

  claim terminates
  claim identical(result.clusters, clusters) and result.parts.size <= max_parts

  // The search below would give the same parts, but slowly if they're many.
  if reach == 0.0 {
    exact = by_centre(clusters)
    return if exact.parts.size <= max_parts { exact } else { tightest(clusters, max_parts) }
  }

  // Seeds that are more than twice the reach apart can't share a part. If the clusters fall into
  // narrow sets that far apart, this puts one seed in each, and their parts are the answer.
  var seeds = Seeds.new(clusters)
  while seeds.farthest_beyond(2.0 * reach) is some(at) {
    decreases clusters.size - min(seeds.size, clusters.size)

    if seeds.size >= min(max_parts, clusters.size) { return tightest(clusters, max_parts) }
    seeds.add(at)
  }

  least = seeds.size
  if cover(seeds, max_parts, reach) is some(found) {
    fewest = with_fewer(found, least, reach)
    if fewest.parts.size <= max_parts { return fewest }
  }

  tight = tightest(clusters, max_parts)
  if tight.is_within(reach) { with_fewer(thinned(tight, reach), least, reach) } else { tight }
}

// Gives each run of clusters with the same centre a part.
fn by_centre(clusters: [Summary]) -> Partition {
  proved require can_pool(clusters)

  claim identical(result.clusters, clusters)

  var owners: List<Size> = [0], size = 1
  for at in 1..clusters.size {
    if clusters[at].distance(clusters[at - 1]) > 0.0 { size += 1 }
    owners.push(size - 1)
  }

  Partition.new(clusters, owners, size)
}

// Adds seeds until every part is within the reach, and then joins what it can. Unlike `tightest`,
// this serves a small cluster as well as a large one. Returns none if it needs far too many parts.
fn cover(take seeds: Seeds, max_parts: Count, reach: F64) -> Partition? {
  claim terminates
  claim if result is some(found) { identical(found.clusters, old seeds.clusters) }

  while seeds.farthest_unreached(reach) is some(at) {
    if seeds.size >= seed_limit(max_parts, seeds.clusters.size) { return none }
    seeds.add(at)
  }

  // Refining is the slow part, and is unlikely to halve their number.
  joined = join_within(seeds.partition(), reach)
  if joined.parts.size / 2 <= max_parts { thinned(joined, reach) } else { none }
}

// Joins and refines parts that are within the reach, for as long as that leaves fewer.
fn thinned(take partition: Partition, reach: F64) -> Partition {
  claim terminates
  claim identical(result.clusters, old partition.clusters)
    and result.parts.size <= old partition.parts.size

  partition = join_within(partition, reach)
  loop {
    decreases partition.parts.size

    size = partition.parts.size
    settle(edit partition, reach)
    partition = join_within(partition, reach)
    if partition.parts.size == size { return partition }
  }
}

fn settle(edit partition: Partition, reach: F64 = F64.infinity()) {
  claim identical(partition.clusters, old partition.clusters)
    and partition.parts.size == old partition.parts.size

  for _ in 0..max_rounds {
    if not partition.refine(reach) { break }
  }
}

// Where clusters are evenly spread, fewer tight parts may be within the reach too. This tries one
// fewer, and if that works, bisects down toward `least`.
fn with_fewer(take best: Partition, least: Count, reach: F64) -> Partition {
  claim terminates
  claim identical(result.clusters, old best.clusters) and result.parts.size <= old best.parts.size

  var low = least, size = best.parts.size - 1
  while low < best.parts.size {
    invariant low >= 1 and if low < best.parts.size { low <= size < best.parts.size }
    decreases best.parts.size - low

    tight = tightest(best.clusters, size)
    if tight.is_within(reach) { best = thinned(tight, reach) } else { low = size + 1 }
    size = (low + best.parts.size) / 2
  }

  best
}

// Returns `size` parts with a low sum of squared distances, or fewer if there aren't that many
// different centres.
fn tightest(clusters: [Summary], size: Count) -> Partition {
  proved require can_pool(clusters)

  claim terminates
  claim identical(result.clusters, clusters) and result.parts.size <= size

  var rng = random.new(1)  // With a fixed seed, the same clusters always give the same parts.
  var seeds = Seeds.new(clusters)
  while seeds.size < seed_limit(size, clusters.size) { seeds.add(seeds.draw(edit rng) else break) }

  var partition = join_down(seeds.partition(), size)
  settle(edit partition)
  partition
}

// Joining many small parts avoids most of the bad starts that k-means can't recover from. Joining
// every cluster would too, but takes time in proportion to the square of their number.
fn seed_limit(parts: Count, clusters: Size) -> Size {
  min(4 * min(parts, clusters) + 256, clusters)
}
