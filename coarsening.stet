// Makes room in a full tree, by raising the threshold and rebuilding it from its own clusters.
import random
import ./neighbours { arrange }
import ./rise { may_follow, propose_rise }
import ./summary { Count, Summary, radii_within, summaries_sized }
import ./sweeping { temper }
import ./tree { Tree }

// The least that the first rebuild multiplies the threshold by, unless that's ample already. Each
// further one squares that, so the threshold soon overtakes any distance even if the estimates are
// poor.
const first_growth = 1.01

// After this many rebuilds, that factor has overflowed, and the threshold can only be infinite.
const finite_rounds = 17

// Coarsens the tree however far it's above `target`, about a quarter of its clusters at a time.
//
// A threshold is estimated from one neighbour for each cluster, and a few of those are in other
// sites. One estimate for nearly every merge would reach those pairs, and join far-apart sites.
pub fn coarsen_in_stages(edit tree: Tree, threshold: F64, target: Count) -> F64 {
  proved require threshold >= 0.0 and tree.is_within(threshold)

  claim terminates
  claim result >= threshold and tree.is_within(result)
  claim tree.size == min(old tree.size, target) and tree.items() == (old tree).items()
  claim if old tree.size <= target { result == threshold }

  var raised = threshold
  while tree.size > target {
    decreases tree.size

    // An item that overfills a budget also merges one more than a quarter.
    raised = coarsen(edit tree, raised, max(target, tree.size - tree.size / 4 - 1))
  }

  raised
}

// Merges clusters until exactly `target` are left, and returns the new threshold.
pub fn coarsen(edit tree: Tree, threshold: F64, target: Count) -> F64 {
  proved require threshold >= 0.0 and tree.is_within(threshold)

  claim terminates
  claim result >= threshold and tree.is_within(result)
  claim tree.size == min(old tree.size, target) and tree.items() == (old tree).items()

  // There's only a rebuild while the tree is too large, and each one's rise is limited. These are
  // README.md's numbers and not the constants above, so that a slip in one of those is caught.
  claim rebuild.calls.size <= 18
  claim before temper(full, proposed, _, _, _) {
    may_follow(proposed.to, proposed.from, growth_after(rebuild.calls.size), full)
      and if last rebuild(_, _, raised, _) returned _ {
        proposed.from == raised
      } else {
        proposed.from == threshold
      }
  }

  claim before rebuild(_, full, raised, _) {
    full.size > target
      and if rebuild.calls.size < 17 {
        last temper(_, proposed, _, _, _) returned _ and raised <= proposed.to
      } else {
        raised == F64.infinity()
      }
  }

  claim if last rebuild(_, _, raised, _) returned _ {
    result == raised
  } else {
    result == threshold
  }

  var raised = threshold, growth = first_growth
  var rng = random.new(1)  // With a fixed seed, the same stream always gives the same clusters.
  for round in 0..finite_rounds {
    invariant rebuild.calls.size == round and identical(growth, growth_after(round))
    invariant if last rebuild(_, _, previous, _) returned _ {
      identical(raised, previous)
    } else {
      identical(raised, threshold) and round == 0
    }

    if tree.size <= target { break }
    var clusters = tree.remove_all()
    arrange(edit clusters, edit rng)
    prove radii_within(clusters, raised)
    proposed = propose_rise(clusters, raised, growth, clusters.size - target)
    raised = temper(edit clusters, proposed, growth, target, edit rng)
    rebuild(edit tree, clusters, raised, target)
    growth *= growth
  }

  if tree.size > target {
    raised = F64.infinity()
    clusters = tree.remove_all()
    rebuild(edit tree, clusters, raised, target)
  }

  raised
}

spec fn growth_after(rounds: Int) -> F64 {
  if rounds <= 0 { return 1.01 }
  growth = growth_after(rounds - 1)
  growth * growth
}

// Fills the emptied tree again, but stops merging once only `target` would be left. Where many
// pairs are about equally close, as in a grid or in many dimensions, the tree could otherwise
// collapse.
fn rebuild(edit tree: Tree, take clusters: List<Summary>, threshold: F64, target: Count) {
  proved require tree.size == 0 and tree.items() == 0 and summaries_sized(clusters, tree.dimensions)
  proved require clusters.sum(cluster => cluster.count) <= Int.max_value()
  proved require tree.is_within(threshold) and radii_within(clusters, threshold)

  claim min(old clusters.size, target) <= tree.size <= old clusters.size
  claim if threshold == F64.infinity() { tree.size <= target }
  claim tree.items() == (old clusters).sum(cluster => cluster.count)
  claim tree.is_within(threshold)

  total = clusters.size
  for at, cluster in take clusters {
    // The clusters that are in the tree or still waiting never number fewer than the target.
    invariant min(total, target) <= tree.size + (total - at) <= total
    invariant if threshold == F64.infinity() {
      tree.size <= 1 or tree.size + (total - at) <= target
    }

    waiting = total - at
    is_merged = tree.size + waiting > target and tree.try_merge(cluster, threshold)
    if not is_merged { tree.push(cluster) }
  }
}
