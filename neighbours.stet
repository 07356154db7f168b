// Finds out which clusters are close together, ahead of a rebuild.
//
// The tree can't be asked. Its branches' centres move as items arrive, so one site often ends up
// as several clusters in different branches, and those are just the ones that ought to merge.
import random { Rng }
import ./scan { nearest_among }
import ./summary { Count, Summary, merge_cost, plain_distance, radii_within, summaries_sized }

// How many of the clusters before it in the list each one is compared with.
pub const window = 16

// Reorders the clusters so that close ones are usually within a `window` of each other. It sorts
// them along a random direction, cuts the list at a wide gap, and does the same with each part.
pub fn arrange(edit clusters: [Summary], edit rng: Rng) {
  proved require clusters.size > 0 and summaries_sized(clusters, clusters[0].dimensions())

  claim terminates
  claim summaries_sized(clusters, (old clusters)[0].dimensions())
  claim clusters.sum(cluster => cluster.count) == (old clusters).sum(cluster => cluster.count)
  claim every limit: F64 {
    if radii_within(old clusters, limit) { radii_within(clusters, limit) }
  }

  decreases clusters.size

  if clusters.size <= window { return }
  cut = sort_and_cut(edit clusters, edit rng)

  // allow(deep-input): each part has at most about three quarters of the clusters.
  arrange(edit clusters[..cut], edit rng)
  arrange(edit clusters[cut..], edit rng)
}

// Estimates the lowest threshold at which inserting the clusters in order would merge that many.
pub fn threshold_for(clusters: [Summary], merges: Count) -> F64 {
  proved require merges < clusters.size and summaries_sized(clusters, clusters[0].dimensions())

  claim has_neighbours_costing(clusters, result)

  // Even a far outlier has a neighbour, so it also matters that cheaper pairs aren't passed over.
  claim costs_to_join(clusters).count(cost => cost < result) < merges

  var costs = costs_to_join(clusters)
  costs.sort_by(cost => cost)
  spec chosen = costs[merges - 1]
  prove every cost in costs[merges - 1..] { not (cost < chosen) }
  proof count_join(costs[..merges - 1], costs[merges - 1..], cost => cost < chosen)
  costs[merges - 1]
}

// Says whether this is the lowest threshold at which some cluster may merge with its neighbour.
pub spec fn has_neighbours_costing(clusters: [Summary], cost: F64) -> Bool {
  any at, cluster in clusters {
    any earlier in 0..at {
      is_neighbour(clusters, earlier, at)
        and clusters[earlier].dimensions() == cluster.dimensions()
        and merge_cost(clusters[earlier], cluster) returns _
        and identical(merge_cost(clusters[earlier], cluster), cost)
    }
  }
}

// A cluster's neighbour is the nearest of the 16 before it. That's README.md's number and not
// `window`, so that a slip in the constant is caught.
spec fn is_neighbour(clusters: [Summary], earlier: Int, at: Int) -> Bool {
  first = max(at - 16, 0)
  first <= earlier < at < clusters.size and every other in first..at {
    not is_nearer(clusters[other], clusters[earlier], to: clusters[at])
  }
}

spec fn is_nearer(a: Summary, b: Summary, to: Summary) -> Bool {
  plain_distance(a.values(), to.values()) is some(from_a)
    and plain_distance(b.values(), to.values()) is some(from_b)
    and from_a < from_b
}

// Sorts the clusters along a random direction, and returns where to cut them.
fn sort_and_cut(edit clusters: [Summary], edit rng: Rng) -> Size {
  proved require clusters.size > window and summaries_sized(clusters, clusters[0].dimensions())

  claim 0 < result < clusters.size
  claim summaries_sized(clusters, (old clusters)[0].dimensions())
  claim clusters.sum(cluster => cluster.count) == (old clusters).sum(cluster => cluster.count)
  claim every limit: F64 {
    if radii_within(old clusters, limit) { radii_within(clusters, limit) }
  }

  guess = clusters[clusters.size / 2].centre()

  // The direction is short enough that no position along it overflows.
  direction = List.filled_by(guess.size, _ => (rng.float() - 0.5) / (2.0 * F64(guess.size)))

  // Far from the origin, one huge value rounds away the differences on every other axis. So a first
  // sort finds the median, and the positions that decide the cut are measured from there.
  clusters.sort_by(cluster => cluster.position_along(direction, origin: guess))
  median = clusters[clusters.size / 2].centre()
  clusters.sort_by(cluster => cluster.position_along(direction, origin: median))
  widest_gap(clusters.map(cluster => cluster.position_along(direction, origin: median)))
}

// Returns the index just after the widest gap, where a cut is least likely to divide a site. It
// only looks in the middle half, which limits the depth of `arrange`.
fn widest_gap(positions: [F64]) -> Size {
  proved require positions.size > window

  claim 0 < result < positions.size

  quarter = positions.size / 4
  var widest = positions.size / 2
  for at in quarter..positions.size - quarter {
    if positions[at] - positions[at - 1] > positions[widest] - positions[widest - 1] { widest = at }
  }

  widest
}

fn costs_to_join(clusters: [Summary]) -> List<F64> {
  proved require clusters.size > 0 and summaries_sized(clusters, clusters[0].dimensions())

  claim result.size == clusters.size - 1
  claim every cost in result { has_neighbours_costing(clusters, cost) }

  List.filled_by(clusters.size - 1, at => cost_to_join(clusters, at + 1, window))
}

// Returns what it would cost this cluster to join the nearest of the `span` clusters before it.
pub fn cost_to_join(clusters: [Summary], at: Size, span: Count) -> F64 {
  proved require at < clusters.size and summaries_sized(clusters, clusters[0].dimensions())

  claim if at > 0 and span == 16 { has_neighbours_costing(clusters, result) }

  nearest = nearest_of_last(clusters[..at], clusters[at], span) else return F64.infinity()
  merge_cost(clusters[nearest], clusters[at])
}

// Finds the position in `earlier` of the nearest to the cluster, among the last `span` of them.
pub fn nearest_of_last(earlier: [Summary], cluster: Summary, span: Count) -> Size? {
  proved require summaries_sized(earlier, cluster.dimensions())

  claim if result is some(nearest) {
    max(earlier.size - span, 0) <= nearest < earlier.size
      and every other in max(earlier.size - span, 0)..earlier.size {
        not is_nearer(earlier[other], earlier[nearest], to: cluster)
      }
  } else {
    earlier.size == 0
  }

  first = max(earlier.size - span, 0)
  found = try nearest_among(earlier[first..], cluster)
  first + found.index
}
