// Makes room in a full tree without raising the threshold, by pooling its smallest clusters.
//
// The pool is kept outside the tree, so no search finds it and no rebuild merges it.
part proofs/strays

import ./summary { Count, Summary, radii_within, summaries_sized }
import ./tree { Tree }

// What making room aims for: how many `places` in the budget stay in use, counting any strays as
// one, and the `limit` on the strays' items.
pub data Goal { places: Count, limit: F64 }

// Freeing a quarter of the budget spreads a rebuild's cost over the items that fill it again.
pub fn Goal.new(budget: Count, stray_share: F64, items: Int) -> Goal {
  Goal { places: budget - budget / 4, limit: stray_share * F64(items) }
}

// What to pool if the limit can't take all that the goal needs. An item pools nothing then, and
// a cut pools as much as it can.
pub type Extent = all_or_nothing | up_to_limit

// `cluster` is none until something has been pooled.
pub type Strays { pub readonly cluster: Summary? }

pub fn Strays.new() -> Strays { Strays { cluster: none } }

// Returns how many places the strays take in the budget.
pub fn Strays.places(self) -> Size {
  if @cluster is none { 0 } else { 1 }
}

// Returns how many places the strays and the tree's clusters take together.
//
// This sum and the difference in `places_left` belong to `Clusterer`, but their guards need its
// claims. An importer's release can't use those in a generic method, as test/guards.sh explains.
pub fn Strays.places_with(self, tree: Tree) -> Size {
  proved require tree.size + @places() <= Size.largest()

  tree.size + @places()
}

// Returns how many of the goal's places are left for the tree's clusters.
pub fn Strays.places_left(self, goal: Goal) -> Count {
  proved require @places() < goal.places

  goal.places - @places()
}

pub fn Strays.items(self) -> Int { @cluster?.count else 0 }

pub spec fn Strays.is_sized(self, dimensions: Int) -> Bool {
  if @cluster is some(pool) { pool.dimensions() == dimensions }
}

// Pools the tree's smallest clusters, and returns whether that met the goal. A goal of one place
// has none to spare for strays.
pub fn Strays.pool(edit self, edit tree: Tree, goal: Goal, extent: Extent) -> Bool {
  proved require goal.places <= tree.size and F64(@items()) <= goal.limit
  proved require @is_sized(tree.dimensions) and @items() + tree.items() <= Int.max_value()

  claim if descending_counts(old tree) returns sizes {
    needed = (old self).items() + sizes[goal.places - 1..].sum()
    result == (goal.places > 1 and F64(needed) <= goal.limit)
      and @items() == (old self).items() + sizes[tree.size..].sum()
  }

  claim if result {
    tree.size == goal.places - 1 and @places() == 1
  } else if extent == :all_or_nothing or goal.places == 1 {
    identical(self, old self) and identical(tree, old tree)
  } else {
    goal.places <= tree.size <= old tree.size
      and if descending_counts(old tree) returns sizes {
        F64(@items() + sizes[tree.size - 1]) > goal.limit
      }
  }

  claim F64(@items()) <= goal.limit
  claim if @items() == (old self).items() { identical(self, old self) }
  claim @items() + tree.items() == (old self).items() + (old tree).items()
  claim @is_sized(tree.dimensions)
  claim every threshold: F64 {
    if (old tree).is_within(threshold) { tree.is_within(threshold) }
  }

  if goal.places == 1 { return false }

  // This saves a sort for those who allow no strays.
  if goal.limit == 0.0 { return false }

  // Ties don't affect how many items would be pooled, so the counts alone decide.
  counts = descending_counts(tree)
  kept = @fewest_kept(counts, goal.places - 1, goal.limit)
  is_met = kept < goal.places
  if kept == tree.size or (extent == :all_or_nothing and not is_met) { return false }

  var clusters = tree.remove_all()
  rank(edit clusters)
  proof same_counts(counts, clusters, (old tree).leaves(), kept)
  @absorb_all(clusters.split_off(kept))
  refill(edit tree, clusters)
  is_met
}

// Takes counts from the end, down to `fewest`, until `limit` can't take the next. Returns how many
// are left.
fn Strays.fewest_kept(self, counts: [Int], fewest: Size, limit: F64) -> Size {
  proved require fewest <= counts.size and every count in counts { count >= 1 }
  proved require F64(@items()) <= limit and @items() + counts.sum() <= Int.max_value()

  claim fewest <= result <= counts.size and F64(@items() + counts[result..].sum()) <= limit
  claim if F64(@items() + counts[fewest..].sum()) <= limit {
    result == fewest
  } else {
    result > fewest and F64(@items() + counts[result..].sum() + counts[result - 1]) > limit
  }

  var items = @items()
  for at in reverse fewest..counts.size {
    invariant items == @items() + counts[at..].sum() and F64(items) <= limit

    proof tail_is_part(counts, at)
    prove items + counts[at] == @items() + counts[at..].sum()
    items += counts[at]
    if F64(items) > limit {
      proof longer_tail(counts, fewest, at)
      return at + 1
    }
  }

  fewest
}

fn Strays.absorb_all(edit self, take clusters: List<Summary>) {
  proved require clusters.size > 0 and summaries_sized(clusters, clusters[0].dimensions())
  proved require @is_sized(clusters[0].dimensions())
  proved require @items() + clusters.sum(cluster => cluster.count) <= Int.max_value()

  claim @items() == (old self).items() + (old clusters).sum(cluster => cluster.count)
  claim @places() == 1 and @is_sized((old clusters)[0].dimensions())

  for at, cluster in take clusters {
    invariant @items() == (old self).items() + (old clusters)[..at].sum(each => each.count)

    if edit @cluster is some(pool) { pool.absorb(cluster) } else { @cluster = cluster }
  }
}

fn refill(edit tree: Tree, take clusters: List<Summary>) {
  proved require tree.size == 0 and tree.items() == 0 and summaries_sized(clusters, tree.dimensions)
  proved require clusters.sum(cluster => cluster.count) <= Int.max_value()

  claim tree.size == old clusters.size
  claim tree.items() == (old clusters).sum(cluster => cluster.count)
  claim every limit: F64 {
    if (old tree).is_within(limit) and radii_within(old clusters, limit) { tree.is_within(limit) }
  }

  for cluster in take clusters { tree.push(cluster) }
}

// Returns the clusters' counts, from the largest to the smallest.
pub fn descending_counts(tree: Tree) -> List<Int> {
  claim is_descending(result) and is_permutation(result, counts_of(tree.leaves()))
  claim result.size == tree.size and result.sum() == tree.items()
  claim every at, count in result { count >= 1 and 1 <= result[at..].sum() <= tree.items() }

  var counts: List<Int> = tree.clusters().map(cluster => cluster.count)
  prove counts == counts_of(tree.leaves())
  prove counts.sum() == tree.items()
  counts.sort_by(count => -count)
  prove every at in 0..counts.size { 1 <= counts[at..].sum() <= counts.sum() } by {
    tail_is_part(counts, at)
  }

  counts
}

// Puts the largest clusters first, and among equal counts the nearest to the largest of all.
fn rank(edit clusters: [Summary]) {
  proved require clusters.size > 0 and summaries_sized(clusters, clusters[0].dimensions())

  claim summaries_sized(clusters, (old clusters)[0].dimensions())
  claim clusters.sum(cluster => cluster.count) == (old clusters).sum(cluster => cluster.count)
  claim is_descending(counts_of(clusters)) and is_permutation(clusters, old clusters)
  claim every limit: F64 {
    if radii_within(old clusters, limit) { radii_within(clusters, limit) }
  }

  largest = copy clusters.max_by(cluster => cluster.count) else panic("there are clusters")
  clusters.sort_by(cluster => (-cluster.count, cluster.remoteness(largest)))
}
