// Makes room in a full tree without raising the threshold, by pooling its smallest clusters.
//
// The pool is kept outside the tree, so no search finds it and no rebuild merges it.
import ./summary { Summary }
import ./tree { Tree, summaries_sized }

// `cluster` is none until something has been pooled.
pub type Strays { pub readonly cluster: Summary? }

pub fn Strays.new() -> Strays { Strays { cluster: none } }

// Returns how many places the strays take in the budget.
pub fn Strays.places(self) -> Size {
  if @cluster is none { 0 } else { 1 }
}

pub fn Strays.items(self) -> Int { @cluster?.count else 0 }

// Pools the tree's smallest clusters until only `kept` are left in it. If the strays would then
// hold more than `limit` items, it returns false and changes nothing.
pub fn Strays.try_pool(edit self, edit tree: Tree, kept: Size, limit: F64) -> Bool {
  proved require kept < tree.size

  // The first test saves a sort for those who allow no strays.
  if limit == 0.0 or F64(@items() + items_beyond(tree, kept)) > limit { return false }

  var clusters = tree.remove_all()
  rank(edit clusters)
  for cluster in take clusters.split_off(kept) { @absorb(cluster) }
  for cluster in take clusters { tree.push(cluster) }
  true
}

fn Strays.absorb(edit self, take group: Summary) {
  if edit @cluster is some(cluster) { cluster.absorb(group) } else { @cluster = group }
}

// Returns how many items aren't in the `kept` largest clusters, which is the same however ties go.
fn items_beyond(tree: Tree, kept: Size) -> Int {
  proved require kept < tree.size

  var counts = tree.clusters().map(cluster => cluster.count)
  counts.sort_by(count => -count)
  counts[kept..].sum()
}

// Puts the largest clusters first, and among equal counts the nearest to the largest of all.
fn rank(edit clusters: [Summary]) {
  proved require clusters.size > 0 and summaries_sized(clusters, clusters[0].dimensions())

  largest = copy clusters.max_by(cluster => cluster.count) else panic("there are clusters")
  clusters.sort_by(cluster => (-cluster.count, cluster.remoteness(largest)))
}
