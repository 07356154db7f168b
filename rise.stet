// Proposes how far the threshold should rise for a rebuild.
import ./neighbours { has_neighbours_costing, threshold_for }
import ./summary { Count, Summary, summaries_sized }

// An ample threshold only rises in its last digit. Duplicates can fill the tree again and again, so
// any more would compound until it merged sites that are far apart.
const least_growth = 1.0 + F64.epsilon()

// Adding this lifts a threshold that's too close to zero to grow by multiplying.
const smallest_step = 5e-324

// The clusters are within the threshold `from`, and would be rebuilt at `to`.
pub data Rise { from: F64, to: F64 }

// A threshold can only rise by more than its growth to just what two neighbours need to merge.
pub spec fn may_follow(raised: F64, previous: F64, growth: F64, clusters: [Summary]) -> Bool {
  raised == previous
    or raised == previous * (1.0 + F64.epsilon()) + 5e-324
    or raised == previous * growth + 5e-324
    or has_neighbours_costing(clusters, raised)
}

// Proposes a rise at which that many of the arranged clusters should merge. It's by at least the
// factor `growth`, unless the threshold is ample already.
pub fn propose_rise(clusters: [Summary], threshold: F64, growth: F64, merges: Count) -> Rise {
  proved require merges < clusters.size and summaries_sized(clusters, clusters[0].dimensions())

  claim identical(result.from, threshold)
  claim if threshold >= 0.0 {
    result.to >= threshold and may_follow(result.to, threshold, growth, clusters)
  }

  needed = threshold_for(clusters, merges)
  is_ample = needed * growth < threshold
  least = threshold * (if is_ample { least_growth } else { growth }) + smallest_step
  to = threshold.max_ignoring_nan(least).max_ignoring_nan(needed)
  prove if threshold >= 0.0 { may_follow(to, threshold, growth, clusters) }
  Rise { from: threshold, to }
}
