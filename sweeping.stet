// Finds and merges the close pairs that an arrangement's windows overlook.
//
// In many dimensions, every cut in `arrange` separates some clusters of one site. With thousands of
// sites, too few of those are left together, and the estimated threshold reaches across sites.
import random { Rng }
import ./neighbours { arrange, cost_to_join, nearest_of_last, window }
import ./rise { Rise, propose_rise }
import ./summary { Count, Summary, merge_cost, radii_within, summaries_sized }

// The threshold may rise by this factor unchecked, so a steady stream doesn't pay for a sample.
const modest_rise = 1.25

// How many clusters are compared with all those before them. If sites take two thirds of the
// budget, a twelfth of the clusters can merge beyond those that must, and this many will show it.
const sample_size = 128

// An estimate is only doubted if it's this far above what the sample shows. Those for evenly spread
// clusters are a little high too, but sweeping them gains almost nothing.
const overshoot = 1.5

// How many of the clusters before it each one is compared with in a sweep. That takes about as long
// as arranging and sampling them does.
const sweep_window = 128

// The most sweeps before one rebuild. Even 100,000 crowded sites only need a few.
const max_sweeps = 32

// Returns the threshold to rebuild at. That's the proposed one, unless it's too high because the
// arrangement hid close pairs. Then this merges those and arranges the rest afresh, until a lower
// one will do. It always leaves a merge for the rebuild.
pub fn temper(
  edit clusters: List<Summary>,
  proposed: Rise,
  growth: F64,
  target: Count,
  edit rng: Rng,
) -> F64 {
  proved require target < clusters.size and summaries_sized(clusters, clusters[0].dimensions())
  proved require clusters.sum(cluster => cluster.count) <= Int.max_value()
  proved require 0.0 <= proposed.from <= proposed.to and radii_within(clusters, proposed.from)

  claim proposed.from <= result <= proposed.to and radii_within(clusters, result)
  claim target < clusters.size <= old clusters.size
  claim clusters.sum(cluster => cluster.count) == (old clusters).sum(cluster => cluster.count)
  claim summaries_sized(clusters, (old clusters)[0].dimensions())

  var rise = proposed
  for _ in 0..max_sweeps {
    invariant proposed.from <= rise.from <= rise.to <= proposed.to

    lower = threshold_to_sweep(clusters, rise, clusters.size - target) else break
    clusters = swept(clusters, lower, fewest: target + 1)
    arrange(edit clusters, edit rng)
    rise = propose_rise(clusters, lower, growth, clusters.size - target)
    rise.to = min(proposed.to, rise.to)
  }

  rise.to
}

// Checks a rise against a sample of the arranged clusters. If it's far too high because close pairs
// were overlooked, this returns a lower threshold to merge those at.
fn threshold_to_sweep(clusters: [Summary], rise: Rise, merges: Count) -> F64? {
  proved require merges < clusters.size and summaries_sized(clusters, clusters[0].dimensions())

  claim if result is some(lower) { rise.from <= lower <= rise.to }

  if rise.to <= modest_rise * rise.from { return none }

  last = clusters.size - 1
  size = min(sample_size, last)
  var costs = List<F64>(), is_any_overlooked = false
  for at in List.filled_by(size, index => (index + 1) * last / size) {
    cost = cost_to_join(clusters, at, span: clusters.size)
    seen = cost_to_join(clusters, at, span: window)
    if overshoot * cost < min(seen, rise.to) { is_any_overlooked = true }
    costs.push(cost)
  }

  // Aiming for half of the merges leaves room for the sample's error.
  costs.sort_by(cost => cost)
  enough = costs[merges * size / clusters.size / 2]
  lower = max(rise.from, enough)
  if is_any_overlooked and overshoot * enough < rise.to and rise.from <= lower <= rise.to {
    lower
  } else {
    none
  }
}

// Merges each cluster into the nearest of those just before it, if the threshold allows, but leaves
// at least `fewest`.
fn swept(take clusters: List<Summary>, threshold: F64, fewest: Count) -> List<Summary> {
  proved require fewest <= clusters.size and summaries_sized(clusters, clusters[0].dimensions())
  proved require clusters.sum(cluster => cluster.count) <= Int.max_value()
  proved require radii_within(clusters, threshold)

  claim fewest <= result.size <= old clusters.size
  claim result.sum(cluster => cluster.count) == (old clusters).sum(cluster => cluster.count)
  claim summaries_sized(result, (old clusters)[0].dimensions()) and radii_within(result, threshold)

  total = clusters.size
  var kept = List<Summary>()
  kept.reserve(total)
  for at, cluster in take clusters {
    invariant fewest <= kept.size + (total - at) <= total
    invariant kept.sum(each => each.count) == (old clusters)[..at].sum(each => each.count)
    invariant summaries_sized(kept, (old clusters)[0].dimensions())
      and radii_within(kept, threshold)

    waiting = total - at
    if kept.size + waiting > fewest and partner_in(kept, cluster, threshold) is some(partner) {
      kept[partner].absorb(cluster)
    } else {
      kept.push(cluster)
    }
  }

  kept
}

fn partner_in(kept: [Summary], cluster: Summary, threshold: F64) -> Size? {
  proved require summaries_sized(kept, cluster.dimensions())

  claim if result is some(at) {
    at < kept.size and kept[at].merged_radius(cluster) <= threshold
  }

  nearest = try nearest_of_last(kept, cluster, span: sweep_window)
  if merge_cost(kept[nearest], cluster) <= threshold { nearest } else { none }
}
