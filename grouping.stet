// Turns a clusterer's clusters into a few groups, and sets aside the strays and the small ones.
part proofs/grouping

import ./partition { Partition, can_pool, items_owned }
import ./search { choose_parts }
import ./summary { Count, Summary, summaries_sized }

// `group_of` has a position in `groups` for each cluster, or none if that one is set aside.
pub data Grouped {
  groups: List<Summary>,
  set_aside: Summary?,
  group_of: List<Size?>,
  is_settled: Bool,
}

// How many items are in those of the first `end` clusters that `group_of` puts in this group.
pub spec fn items_in_group(clusters: [Summary], group_of: [Size?], group: Int, end: Int) -> Int {
  if not (0 < end <= min(clusters.size, group_of.size)) { return 0 }
  is_in = group_of[end - 1] is some(own) and own == group
  items_in_group(clusters, group_of, group, end - 1)
    + if is_in { clusters[end - 1].count } else { 0 }
}

// How many items are in the clusters that are too small to keep.
pub spec fn items_below(clusters: [Summary], least_count: Int) -> Int {
  clusters.sum(cluster => if cluster.count < least_count { cluster.count } else { 0 })
}

pub fn group_clusters(
  clusters: [read Summary],
  strays: Summary?,
  max_groups: Count,
  least_count: Count,
  reach: F64,
) -> Grouped {
  proved require can_pool_with(clusters, strays)

  claim terminates
  claim result.groups.size <= max_groups
  claim every group in result.groups {
    clusters.size > 0 and group.dimensions() == clusters[0].dimensions()
  }

  claim result.groups.sum(group => group.count) + items_below(clusters, least_count)
    == clusters.sum(cluster => cluster.count)
  claim (result.set_aside?.count else 0)
    == items_below(clusters, least_count) + (strays?.count else 0)
  claim result.group_of.size == clusters.size + Int(strays is not none)
  claim every at, group in result.group_of {
    if at < clusters.size and clusters[at].count >= least_count {
      group is some(own) and own < result.groups.size
    } else {
      group is none
    }
  }

  claim every at, group in result.groups {
    group.count == items_in_group(clusters, result.group_of, at, clusters.size)
  }

  set_aside = together(not_kept(clusters, strays, least_count))
  var group_of = List<Size?>.filled(clusters.size + Int(strays is not none), none)
  positions = kept_positions(clusters, least_count)
  if positions.is_empty() {
    return Grouped { groups: [], set_aside, group_of, is_settled: true }
  }

  kept: List<Summary> = positions.map(at => copy clusters[at])
  prove kept.sum(cluster => cluster.count) == positions.sum(at => count_at(clusters, at))
  var partition = choose_parts(kept, max_groups, reach)
  partition.rank()
  for index, at in positions {
    // This spares an importer's release a search for it.
    invariant group_of.size == clusters.size + Int(strays is not none)
    invariant every other, group in group_of {
      if positions[..index].has(other) {
        group is some(own) and own < partition.parts.size
      } else {
        group is none
      }
    }

    invariant every group: Int {
      items_in_group(clusters, group_of, group, clusters.size)
        == items_owned(kept, partition.owners, group, index)
    }

    spec before = group_of
    group_of[at] = partition.owners[index]
    proof one_more_placed(clusters, before, group_of, at, partition.owners[index], clusters.size)
  }

  groups = partition.parts.map(part => part.final_summary(kept))

  // An importer's release has no proofs/found/, and its search gets stuck without this step.
  prove every group in groups { group.dimensions() == clusters[0].dimensions() }

  Grouped { groups, set_aside, group_of, is_settled: partition.is_settled() }
}

// The tree's order depends on the clusters that are set aside, so these are sorted by their
// centres.
fn kept_positions(clusters: [read Summary], least_count: Count) -> List<Size> {
  claim result.all_distinct(at => at)
  claim every at in result { at < clusters.size and clusters[at].count >= least_count }
  claim every at, cluster in clusters {
    if cluster.count >= least_count { result.has(at) }
  }

  claim result.sum(at => count_at(clusters, at)) + items_below(clusters, least_count)
    == clusters.sum(cluster => cluster.count)

  var positions = List<Size>()
  for at, cluster in clusters {
    invariant every each in positions { each < at and clusters[each].count >= least_count }
    invariant positions.sum(each => count_at(clusters, each))
        + items_below(clusters[..at], least_count)
      == clusters[..at].sum(each => each.count)

    if cluster.count >= least_count { positions.push(at) }
  }

  positions.sort_by(at => (clusters[at].centre(), clusters[at].count, clusters[at].radius))
  positions
}

fn not_kept(clusters: [read Summary], strays: Summary?, least_count: Count) -> List<Summary> {
  proved require can_pool_with(clusters, strays)

  claim result.size == 0 or can_pool(result)
  claim result.sum(cluster => cluster.count)
    == items_below(clusters, least_count) + (strays?.count else 0)

  var aside = List<Summary>()
  for at, cluster in clusters {
    invariant aside.sum(each => each.count) == items_below(clusters[..at], least_count)
    invariant aside.sum(each => each.count) <= clusters[..at].sum(each => each.count)

    if cluster.count < least_count { aside.push(cluster) }
  }

  if strays is some(pool) { aside.push(pool) }
  aside
}

fn together(clusters: [Summary]) -> Summary? {
  proved require clusters.size == 0 or can_pool(clusters)

  claim (result?.count else 0) == clusters.sum(cluster => cluster.count)

  if clusters.is_empty() { return none }
  whole = Partition.new(clusters, List.filled(clusters.size, 0), 1)
  whole.parts[0].final_summary(clusters)
}
