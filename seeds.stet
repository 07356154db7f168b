// Cuts the clusters into parts, by choosing some as seeds and giving each its nearest seed.
import random { Rng }
import ./partition { Partition, can_pool }
import ./summary { Summary }

// `gaps` has each cluster's remoteness from its seed, and `size` is the number of seeds.
pub type Seeds {
  pub readonly clusters: [Summary],
  owners: List<Size>,
  gaps: List<(F64, F64)>,
  pub readonly size: Size,
}
  claim can_pool(@clusters) and @gaps.size == @clusters.size and @size >= 1
  claim @owners.size == @clusters.size and every owner in @owners { owner < @size }

// Starts with the first cluster as the only seed.
pub fn Seeds.new(clusters: [Summary]) -> Seeds {
  proved require can_pool(clusters)

  claim identical(result.clusters, clusters) and result.size == 1

  gaps = clusters.map(cluster => cluster.remoteness(clusters[0]))
  Seeds { clusters, owners: List.filled(clusters.size, 0), gaps, size: 1 }
}

// Makes a seed of a cluster that isn't at one already.
pub fn Seeds.add(edit self, seed: Size) {
  proved require seed < @clusters.size and @size < @clusters.size

  claim identical(@clusters, old @clusters) and @size == old @size + 1

  for at, cluster in @clusters {
    gap = cluster.remoteness(@clusters[seed])
    if gap < @gaps[at] { (@owners[at], @gaps[at]) = (@size, gap) }
  }

  @size += 1
}

// Finds the cluster that's farthest from its seed, unless they're all within the limit.
pub fn Seeds.farthest_beyond(self, limit: F64) -> Size? {
  claim if result is some(found) { found < @clusters.size }

  at = try @gaps.find_max_by(gap => gap)
  if @gaps[at].0 > limit { at } else { none }
}

// Finds the cluster that's farthest from its seed, among the parts that aren't within the reach.
pub fn Seeds.farthest_unreached(self, reach: F64) -> Size? {
  claim if result is some(found) { found < @clusters.size }

  var farthest: Size? = none
  for part in @partition().parts {
    if part.is_within(@clusters, reach) { continue }
    for at in part.members {
      if farthest is not some(other) or @gaps[at] > @gaps[other] { farthest = at }
    }
  }

  farthest
}

// Draws a cluster in proportion to its items' squared distance from its seed, as k-means++ does.
// Returns none if every cluster is at a seed.
pub fn Seeds.draw(self, edit rng: Rng) -> Size? {
  claim if result is some(found) { found < @clusters.size }

  widest = try @gaps.max_by(gap => gap)
  if widest.0 == 0.0 { return none }

  rng.weighted(List.filled_by(@gaps.size, at => {
    ratio = if widest.0.is_finite() { @gaps[at].0 / widest.0 } else { @gaps[at].1 / widest.1 }
    F64(@clusters[at].count) * ratio * ratio
  }))
}

pub fn Seeds.partition(take self) -> Partition {
  claim identical(result.clusters, old @clusters)

  Partition.new(@clusters, @owners, @size)
}
