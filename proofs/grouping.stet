// Why each group has just the items of the clusters that are said to be in it.
part of grouping

spec fn count_at(clusters: [Summary], at: Int) -> Int {
  if 0 <= at < clusters.size { clusters[at].count } else { 0 }
}

spec fn can_pool_with(clusters: [Summary], strays: Summary?) -> Bool {
  (clusters.size == 0 or can_pool(clusters))
    and if strays is some(pool) {
      summaries_sized(clusters, pool.dimensions())
        and clusters.sum(cluster => cluster.count) + pool.count <= Int.max_value()
    }
}

// Placing a cluster adds its items to that group, and to no other.
proof fn one_more_placed(
  clusters: [Summary],
  before: [Size?],
  after: [Size?],
  at: Int,
  own: Size,
  end: Int,
) {
  require 0 <= at < clusters.size <= before.size,
    before.size == after.size,
    0 <= end <= clusters.size
  require before[at] is none, after[at] == own
  require every other in 0..before.size { other == at or before[other] == after[other] }

  claim every group: Int {
    items_in_group(clusters, after, group, end)
      == items_in_group(clusters, before, group, end)
        + if at < end and group == own { clusters[at].count } else { 0 }
  }

  if end > 0 { one_more_placed(clusters, before, after, at, own, end - 1) }
}
