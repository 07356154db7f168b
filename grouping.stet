// Turns a summary's clusters into a few groups, and sets aside the strays and the small ones.
import ./partition { Part }
import ./search { choose_parts }
import ./summary { Count, Summary }

// `group_of` has a position in `groups` for each cluster, or none if that one is set aside.
pub data Grouped {
  groups: List<Summary>,
  set_aside: Summary?,
  group_of: List<Size?>,
  is_settled: Bool,
}

pub fn group_clusters(
  clusters: [read Summary],
  strays: Summary?,
  max_groups: Count,
  least_count: Count,
  reach: F64,
) -> Grouped {
  var positions = List<Size>(), aside = List<Summary>()
  for at, cluster in clusters {
    if cluster.count >= least_count { positions.push(at) } else { aside.push(cluster) }
  }

  var group_of = List<Size?>.filled(clusters.size, none)
  if strays is some(pool) {
    aside.push(pool)
    group_of.push(none)
  }

  set_aside = together(aside)
  if positions.is_empty() {
    return Grouped { groups: [], set_aside, group_of, is_settled: true }
  }

  // The tree's order depends on the clusters that are set aside, so it mustn't affect the search.
  positions.sort_by(at => (clusters[at].centre(), clusters[at].count, clusters[at].radius))
  kept: List<Summary> = positions.map(at => copy clusters[at])

  var partition = choose_parts(kept, max_groups, reach)
  partition.rank()
  for index, at in positions { group_of[at] = partition.owners[index] }
  groups = partition.parts.map(part => summary_of(part, kept))
  Grouped { groups, set_aside, group_of, is_settled: partition.is_settled() }
}

fn summary_of(part: Part, clusters: [Summary]) -> Summary {
  var all = part.summary
  if not all.radius.is_finite() { all.remeasure(part.members.map(at => copy clusters[at])) }
  all
}

fn together(clusters: [Summary]) -> Summary? {
  var all = copy try clusters.first()
  for cluster in clusters[1..] { all.absorb(cluster) }
  if not all.radius.is_finite() { all.remeasure(clusters) }
  all
}
