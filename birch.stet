// Clusters a stream of items in one pass, within a fixed budget, on a BIRCH tree.
//
// The items aren't kept. Each one joins a nearby cluster or starts its own, and when there are too
// many clusters, the threshold for "nearby" rises and the closest ones merge. A caller may allow a
// share of the items to be pooled as strays instead, so that wild values don't raise the threshold.
// At any time, the clusters can be gathered into a few final groups. A site is a place where the
// data itself gathers, such as a machine's state, which the clusters and groups only estimate.
//
// An importer's release can't use claims to prove a guard in a generic method. So arithmetic that
// needs one is in the other modules, as test/guards.sh checks.

pub module

must only panic explicitly

part proofs/birch

import ./coarsening { coarsen, coarsen_in_stages }
import ./grouping { group_clusters, items_below, items_in_group }
import ./scan { nearest_among }
import ./strays { Goal, Strays, descending_counts }
import ./summary { Summary }
import ./tree { Tree }

pub type Dimensions = Int where it >= 1
pub type Budget = Int where it >= 1
pub type Threshold = F64 where it >= 0.0
pub type StrayShare = F64 where 0.0 <= it <= 0.5
pub type MaxGroups = Int where it >= 1
pub type LeastCount = Int where it >= 1
pub type Reach = F64 where it >= 0.0

// `centre` is the mean of the cluster's vectors, and `radius` is the root mean square of their
// distances from it. So the radius is a typical distance, and some items lie farther out.
// `is_strays` marks the one cluster of strays, whose items needn't be near each other.
pub data Cluster { count: Int, centre: List<F64>, radius: F64, is_strays: Bool = false }

// The count, centre and radius of the items in one or more whole clusters.
pub data Group { count: Int, centre: List<F64>, radius: F64 }

// This has an `index` and a `distance`. From `nearest`, the index is a position in the list that
// `clusters` returns, and is good until the next `add` or `set_max_clusters`. From `label`, it's a
// position in the grouping's `groups`.
pub type Nearest = scan.Nearest

// Why an item's vector was refused. `at` is the position of the first value that's NaN or infinite.
pub type BadVector = wrong_length(expected: Int, found: Int) | not_finite(at: Int)

BadVector is Shown {
  fn text(self) -> Text {
    match self {
      :wrong_length(expected, found) => "the vector's length is {found}, and should be {expected}"
      :not_finite(at) => "the vector's value at index {at} isn't finite"
    }
  }
}

// Why a new budget was refused. The strays never merge with other clusters, so once there are any,
// a budget needs a place for them and another for the rest.
pub type BadBudget = below_one(found: Int) | no_room_for_strays

BadBudget is Shown {
  fn text(self) -> Text {
    match self {
      :below_one(found) => "the budget is {found}, and should be at least 1"
      :no_room_for_strays =>
        "the budget is 1, and should be at least 2 since the strays take a place"
    }
  }
}

pub type Clusterer<Item> {
  to_vector: fn(Item) -> List<F64>,
  pub readonly dimensions: Dimensions,
  pub readonly max_clusters: Budget,
  pub readonly stray_share: StrayShare,

  // The largest radius that an ordinary cluster may have for now.
  pub readonly threshold: F64,

  // How many items have been accepted.
  pub readonly count: Int,

  // The tree has only the ordinary clusters.
  tree: Tree,
  strays: Strays,
}
  claim @tree.items() + @strays.items() == @count
  claim @tree.size + @strays.places() <= min(@max_clusters, Size.largest())
  claim 3 * @tree.nodes() <= 4 * @max_clusters
  claim @tree.dimensions == @dimensions and @strays.is_sized(@dimensions)
  claim F64(@strays.items()) <= @stray_share * F64(@count)
  claim if @count > 0 { @tree.size > 0 }
  claim @threshold >= 0.0 and @tree.is_within(@threshold)
  claim every method {
    identical(@to_vector, old @to_vector)
      and @dimensions == old @dimensions
      and @stray_share == old @stray_share
  }
  claim every method except [set_max_clusters] { @max_clusters == old @max_clusters }

// A few groups of a clusterer's clusters, as they were when it was asked for.
pub type Grouping<Item> {
  to_vector: fn(Item) -> List<F64>,
  dimensions: Dimensions,

  // The same groups again, for `label`. Callers need plain records, but distances are measured
  // between summaries, and making those afresh would cost each label a list for each group.
  summaries: List<Summary>,

  // The largest count comes first. Among equal counts, the lower centre does, axis by axis.
  pub readonly groups: List<Group>,

  // The strays and the clusters that have too few items, together.
  pub readonly set_aside: Group?,

  // For each position in `clusters()`, a position in `groups`, or none if it's set aside.
  pub readonly group_of: List<Size?>,

  // Whether no kept cluster is nearer, beyond rounding, to another group's centre than to its own.
  pub readonly is_settled: Bool,
}
  claim @summaries.size == @groups.size and every at, summary in @summaries {
    summary.dimensions() == @dimensions and identical(summary.values(), @groups[at].centre)
  }

// `to_vector` has to return `dimensions` finite numbers for each item. Distances are Euclidean, so
// it should scale them to be comparable. Give a starting `threshold` if you know of a radius that's
// too small to matter, such as a sensor's noise. Give a `stray_share` to let up to that share of
// the items be pooled as strays, where they would otherwise push the ordinary clusters together.
pub fn Clusterer.new(
  take to_vector: fn(Item) -> List<F64>,
  dimensions: Dimensions,
  max_clusters: Budget,
  threshold: Threshold = 0.0,
  stray_share: StrayShare = 0.0,
) -> Clusterer<Item> {
  claim result.count == 0 and result.cluster_count() == 0
  claim result.dimensions == dimensions and result.max_clusters == max_clusters
  claim result.threshold == threshold and identical(result.to_vector, to_vector)
  claim result.stray_share == stray_share

  Clusterer {
    to_vector,
    dimensions,
    max_clusters,
    stray_share,
    threshold,
    count: 0,
    tree: Tree.new(dimensions),
    strays: Strays.new(),
  }
}

// Adds an item to exactly one cluster, or refuses it and changes nothing.
pub fn Clusterer.add(edit self, item: Item) fails BadVector {
  claim terminates
  claim succeeds == is_acceptable((old self).to_vector(item), @dimensions)
  claim if succeeds { @count == old @count + 1 } else { identical(self, old self) }

  // The threshold only rises when the tree is full, and that leaves three quarters of the budget.
  claim @threshold >= old @threshold
  claim if (old self).cluster_count() < @max_clusters { @threshold == old @threshold }
  claim @cluster_count() >= (old self).cluster_count() or 4 * @cluster_count() >= 3 * @max_clusters

  // An item that joins a cluster leaves the threshold alone. Any other starts a cluster, and only
  // pools strays or coarsens the tree if that's one too many.
  claim if succeeds {
    if (old self).would_join(item) {
      @threshold == old @threshold and @cluster_count() == (old self).cluster_count()
    } else if (old self).cluster_count() < @max_clusters {
      @cluster_count() == (old self).cluster_count() + 1
    } else {
      @cluster_count() == (3 * @max_clusters + 3) / 4
        and if last coarsen returned raised {
          raised == @threshold
        } else {
          @threshold == old @threshold
        }
    }
  }

  claim before coarsen(_, from, _) { from == old @threshold }

  // It pools whenever the share allows, which spares the threshold. Nothing else changes the
  // strays.
  claim if succeeds {
    if not (old self).would_join(item) and (old self).could_pool(item) {
      @threshold == old @threshold and @strays.places() == 1
    } else {
      identical(@strays, old @strays)
    }
  }

  point = @summary_of(item)

  // No cluster's count is above this one, so it's the only one that could overflow.
  @count = @count.checked_add(1) else too_many_items()
  proof limit_grows(@stray_share, old @count)
  if not @tree.try_merge(point, @threshold) { @tree.push(point) }
  size = Size.of(@tree.size + @strays.places()) else panic("the clusters fit in memory")
  if size <= @max_clusters { return }

  goal = Goal.new(@max_clusters, @stray_share, @count)
  if not @strays.pool(edit @tree, goal, :all_or_nothing) {
    @threshold = coarsen(edit @tree, @threshold, @strays.places_left(goal))
  }
}

// Changes the budget, or refuses the new one and changes nothing. If the clusters don't fit it,
// the smallest are pooled as far as the share allows, and others merge for the rest. A larger
// budget never splits a cluster.
pub fn Clusterer.set_max_clusters(edit self, max_clusters: Int) fails BadBudget {
  claim terminates
  claim succeeds == (max_clusters >= 2 or max_clusters == 1 and (old @strays).places() == 0)
  claim if succeeds { @max_clusters == max_clusters } else { identical(self, old self) }
  claim @count == old @count and @threshold >= old @threshold

  // Clusters that fit are left just as they were. Otherwise three quarters of the budget is left.
  spec fits = (old self).cluster_count() <= max_clusters
  spec left = (3 * max_clusters + 3) / 4
  claim if fits {
    identical(@tree, old @tree) and identical(@strays, old @strays) and @threshold == old @threshold
  } else if succeeds {
    @cluster_count() == left
  }

  // It pools the whole cut if the share allows, which spares the threshold. Otherwise it pools as
  // many of the smallest clusters as it can. A budget of 1 has no place for strays.
  claim if max_clusters == 1 or @strays.items() == (old @strays).items() {
    identical(@strays, old @strays)
  }

  claim if max_clusters > 1 and not fits and descending_counts(old @tree) returns counts {
    limit = @stray_share * F64(@count)
    earlier = (old @strays).items()
    if F64(earlier + counts[left - 1..].sum()) <= limit {
      @strays.items() == earlier + counts[left - 1..].sum() and @threshold == old @threshold
    } else {
      any kept in left..=counts.size {
        @strays.items() == earlier + counts[kept..].sum()
          and F64(@strays.items() + counts[kept - 1]) > limit
      }
    }
  }

  if max_clusters < 1 { fail :below_one(max_clusters) }
  if max_clusters <= @strays.places() { fail :no_room_for_strays }

  is_overfull = @cluster_count() > max_clusters
  @max_clusters = max_clusters
  if not is_overfull { return }

  goal = Goal.new(@max_clusters, @stray_share, @count)
  if not @strays.pool(edit @tree, goal, :up_to_limit) {
    @threshold = coarsen_in_stages(edit @tree, @threshold, @strays.places_left(goal))
  }
}

// Returns how many clusters there are, counting any strays as one, without copying them.
pub fn Clusterer.cluster_count(self) -> Size { @strays.places_with(@tree) }

// Returns the clusters so far, with any strays last. The order of the others means nothing, and any
// `add` or `set_max_clusters` may change it.
pub fn Clusterer.clusters(self) -> List<Cluster> {
  claim terminates
  claim result.sum(cluster => cluster.count) == @count
  claim result.size == @cluster_count() and result.size <= @max_clusters
  claim every cluster in result { cluster.count >= 1 and cluster.radius >= 0.0 }
  claim every cluster in result { cluster.is_strays or cluster.radius <= @threshold }
  claim every cluster in result { is_acceptable(cluster.centre, @dimensions) }

  // There's at most one cluster of strays, which is last, and is within the caller's share.
  claim every at, cluster in result {
    if cluster.is_strays {
      at == result.size - 1 and F64(cluster.count) <= @stray_share * F64(@count)
    }
  }

  claim every at, cluster in result { cluster.is_strays == (at >= @tree.size) }
  claim every at, leaf in @tree.leaves() {
    at < result.size
      and identical(result[at].centre, leaf.values())
      and result[at].count == leaf.count
  }

  var clusters = List<Cluster>()
  clusters.reserve(@cluster_count())
  for cluster in @tree.clusters() { clusters.push(cluster_of(cluster, is_strays: false)) }
  if @strays.cluster is some(pool) { clusters.push(cluster_of(pool, is_strays: true)) }
  clusters
}

// Finds the cluster whose centre is nearest to the item, or none if there are no clusters yet. It
// looks at every cluster but the strays, and a tie goes to the first. If the item was added
// earlier, this may not be the cluster that absorbed it.
pub fn Clusterer.nearest(self, item: Item) -> Nearest? fails BadVector {
  claim terminates
  claim succeeds == is_acceptable(@to_vector(item), @dimensions)
  claim if succeeds {
    if result is some(found) {
      found.index < @cluster_count()
    } else {
      @count == 0 and @cluster_count() == 0
    }
  }

  claim if succeeds and result is some(found) {
    every at, cluster in @clusters() {
      if cluster.is_strays {
        at != found.index
      } else {
        found.agrees_with(at, cluster.centre, @to_vector(item))
      }
    }
  }

  point = @summary_of(item)
  @tree.nearest(point)
}

// Gathers whole clusters into as few groups as it readily can that bring each one's centre within
// `reach` of its group's. If `max_groups` aren't enough for that, it makes that many, and aims for
// the least sum of squared distances. The strays, and clusters with fewer items than `least_count`,
// are set aside.
pub fn Clusterer.grouping(
  self,
  max_groups: MaxGroups,
  least_count: LeastCount = 1,
  reach: Reach = 0.0,
) -> Grouping<Item> {
  claim terminates
  claim identical(result.to_vector, @to_vector) and result.dimensions == @dimensions
  claim result.groups.size <= max_groups and every group in result.groups { group.count >= 1 }

  // No item is lost or counted twice.
  spec aside = result.set_aside?.count else 0
  claim result.groups.sum(group => group.count) + aside == @count

  // Just the strays and the small clusters are set aside, and each other cluster is in one group.
  claim aside == @strays.items() + items_below(@tree.leaves(), least_count)
  claim (result.set_aside is none) == (aside == 0)
  claim result.group_of.size == @cluster_count()
  claim every at, group in result.group_of {
    if at < @tree.size and @tree.leaves()[at].count >= least_count {
      group is some(own) and own < result.groups.size
    } else {
      group is none
    }
  }

  claim every at, group in result.groups {
    group.count == items_in_group(@tree.leaves(), result.group_of, at, @tree.size)
  }

  grouped = group_clusters(@tree.clusters(), @strays.cluster, max_groups, least_count, reach)
  Grouping {
    to_vector: @to_vector,
    dimensions: @dimensions,
    groups: grouped.groups.map(as_group),
    summaries: grouped.groups,
    set_aside: grouped.set_aside.map(as_group),
    group_of: grouped.group_of,
    is_settled: grouped.is_settled,
  }
}

// Finds the group whose centre is nearest to the item, whatever the reach, or none if there are no
// groups. A tie goes to the first.
pub fn Grouping.label(self, item: Item) -> Nearest? fails BadVector {
  claim terminates
  claim succeeds == is_acceptable(@to_vector(item), @dimensions)
  claim if succeeds {
    if result is some(found) {
      found.index < @groups.size
        and every at, group in @groups { found.agrees_with(at, group.centre, @to_vector(item)) }
    } else {
      @groups.size == 0
    }
  }

  point = summary_of_vector(@to_vector(item), @dimensions)
  nearest_among(@summaries, point)
}

spec fn is_acceptable(vector: [F64], dimensions: Int) -> Bool {
  vector.size == dimensions and every value in vector { value.is_finite() }
}

fn Clusterer.summary_of(self, item: Item) -> Summary fails BadVector {
  summary_of_vector(@to_vector(item), @dimensions)
}

fn summary_of_vector(vector: [F64], dimensions: Int) -> Summary fails BadVector {
  if vector.size != dimensions { fail :wrong_length(dimensions, vector.size) }
  if vector.find_where(value => not value.is_finite()) is some(at) { fail :not_finite(at) }
  Summary.of(vector)
}

fn cluster_of(summary: Summary, is_strays: Bool) -> Cluster {
  Cluster { count: summary.count, centre: summary.centre(), radius: summary.radius, is_strays }
}

fn as_group(summary: Summary) -> Group {
  Group { count: summary.count, centre: summary.centre(), radius: summary.radius }
}

// Only claims use this, since it copies the tree.
fn Clusterer.would_join(self, item: Item) -> Bool fails BadVector {
  var tree = copy @tree
  @count < Int.max_value() and tree.try_merge(@summary_of(item), @threshold)
}

// Says whether the share would allow pooling, once the item had a cluster of its own in a full
// budget. Only claims use this, since it copies the tree.
fn Clusterer.could_pool(self, item: Item) -> Bool fails BadVector {
  if @cluster_count() < @max_clusters or @count == Int.max_value() { return false }
  var tree = copy @tree, strays = copy @strays
  tree.push(@summary_of(item))

  // This is written out, so that a slip in `Goal.new` is caught.
  goal = Goal { places: @max_clusters - @max_clusters / 4, limit: @stray_share * F64(@count + 1) }
  proof limit_grows(@stray_share, @count)
  strays.pool(edit tree, goal, :all_or_nothing)
}

fn too_many_items() -> never { panic("the count of items has to fit in an Int") }
