// Makes room in a full tree, by raising the threshold and rebuilding it from its own clusters.
import ./summary { Count }
import ./tree { Tree }

// The least that the first rebuild raises the threshold by, as a fraction of it. Each further one
// doubles that, so the threshold soon overtakes any distance even if the estimates are poor.
const first_growth = 1.0 / 128.0

// Merges clusters until exactly `target` are left, and returns the new threshold.
pub fn coarsen(edit tree: Tree, threshold: F64, target: Count) -> F64 {
  claim tree.size == min(old tree.size, target) and tree.items() == (old tree).items()

  var raised = threshold, growth = first_growth
  while tree.size > target {
    least = (raised + raised * growth).nextafter(F64.infinity())
    raised = max(least, tree.threshold_for(tree.size - target))
    rebuild(edit tree, raised, target)
    growth *= 2.0
  }

  raised
}

// Inserts every cluster again, but stops merging once only `target` would be left. Where many pairs
// are about equally close, as in a grid or in many dimensions, the tree could otherwise collapse.
fn rebuild(edit tree: Tree, threshold: F64, target: Count) {
  claim min(old tree.size, target) <= tree.size <= old tree.size
  claim tree.items() == (old tree).items()

  clusters = tree.remove_all()
  spec all = clusters
  total = clusters.size
  for at, cluster in take clusters {
    invariant min(total, target) <= tree.size + (total - at) <= total
    invariant tree.items() == all[..at].sum(each => each.count)

    waiting = total - at
    is_merged = tree.size + waiting > target and tree.try_merge(cluster, threshold)
    if not is_merged { tree.push(cluster) }
  }
}
