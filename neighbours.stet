// Finds out which clusters are close together, ahead of a rebuild.
//
// The tree can't be asked. Its branches' centres move as items arrive, so one group often ends up
// as several clusters in different branches, and those are just the ones that ought to merge.
import random { Rng }
import ./summary { Count, Summary }
import ./tree { merge_cost, radii_within, summaries_sized }

// How many of the clusters before it in the list each one is compared with.
const window = 16

// Reorders the clusters so that close ones are usually within a `window` of each other. It sorts
// them along a random direction, cuts the list at a wide gap, and does the same with each part.
pub fn arrange(edit clusters: [Summary], dimensions: Size, edit rng: Rng) {
  proved require summaries_sized(clusters, dimensions)

  claim terminates
  claim summaries_sized(clusters, dimensions)
  claim clusters.sum(cluster => cluster.count) == (old clusters).sum(cluster => cluster.count)
  claim every limit: F64 {
    if radii_within(old clusters, limit) { radii_within(clusters, limit) }
  }

  decreases clusters.size

  if clusters.size <= window { return }
  cut = sort_and_cut(edit clusters, dimensions, edit rng)

  // allow(deep-input): each part has at most about three quarters of the clusters.
  arrange(edit clusters[..cut], dimensions, edit rng)
  arrange(edit clusters[cut..], dimensions, edit rng)
}

// Estimates the lowest threshold at which inserting the clusters in order would merge that many.
pub fn threshold_for(clusters: [Summary], merges: Count) -> F64 {
  proved require merges < clusters.size and summaries_sized(clusters, clusters[0].dimensions())

  claim has_pair_costing(clusters, result)

  var costs = List.filled_by(clusters.size - 1, at => cost_to_join(clusters, at + 1))
  costs.sort_by(cost => cost)
  costs[merges - 1]
}

// Says whether this is the lowest threshold at which some two of the clusters may merge.
pub spec fn has_pair_costing(clusters: [Summary], cost: F64) -> Bool {
  any at, cluster in clusters {
    any earlier in clusters[..at] {
      earlier.dimensions() == cluster.dimensions()
        and merge_cost(earlier, cluster) returns _
        and identical(merge_cost(earlier, cluster), cost)
    }
  }
}

// Sorts the clusters along a random direction, and returns where to cut them.
fn sort_and_cut(edit clusters: [Summary], dimensions: Size, edit rng: Rng) -> Size {
  proved require clusters.size > window and summaries_sized(clusters, dimensions)

  claim 0 < result < clusters.size
  claim summaries_sized(clusters, dimensions)
  claim clusters.sum(cluster => cluster.count) == (old clusters).sum(cluster => cluster.count)
  claim every limit: F64 {
    if radii_within(old clusters, limit) { radii_within(clusters, limit) }
  }

  // The direction is short enough that no position along it overflows.
  direction = List.filled_by(dimensions, _ => (rng.float() - 0.5) / (2.0 * F64(dimensions)))

  // Far from the origin, one huge value rounds away the differences on every other axis. So a first
  // sort finds the median, and the positions that decide the cut are measured from there.
  guess = clusters[clusters.size / 2].centre()
  clusters.sort_by(cluster => cluster.position_along(direction, origin: guess))
  median = clusters[clusters.size / 2].centre()
  clusters.sort_by(cluster => cluster.position_along(direction, origin: median))
  widest_gap(clusters.map(cluster => cluster.position_along(direction, origin: median)))
}

// Returns the index just after the widest gap, where a cut is least likely to divide a group. It
// only looks in the middle half, which limits the depth of `arrange`.
fn widest_gap(positions: [F64]) -> Size {
  proved require positions.size > window

  claim 0 < result < positions.size

  quarter = positions.size / 4
  var widest = positions.size / 2
  for at in quarter..positions.size - quarter {
    if positions[at] - positions[at - 1] > positions[widest] - positions[widest - 1] { widest = at }
  }

  widest
}

// Returns what it would cost this cluster to join the nearest one in the window before it.
fn cost_to_join(clusters: [Summary], at: Size) -> F64 {
  proved require 0 < at < clusters.size and summaries_sized(clusters, clusters[0].dimensions())

  claim has_pair_costing(clusters, result)

  first = max(at - window, 0)
  var nearest = first, least = clusters[first].remoteness(clusters[at])
  for earlier in first + 1..at {
    remoteness = clusters[earlier].remoteness(clusters[at])
    if remoteness < least { (nearest, least) = (earlier, remoteness) }
  }

  merge_cost(clusters[nearest], clusters[at])
}
