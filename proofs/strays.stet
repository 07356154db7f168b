// Why the counts that are checked against the limit are those of the clusters that get pooled.
part of strays

spec fn counts_of(clusters: [Summary]) -> [Int] { clusters.map(cluster => cluster.count) }

spec fn is_descending(counts: [Int]) -> Bool {
  every at in 1..counts.size { counts[at - 1] >= counts[at] }
}

// Counts have only one descending order, however the ties between their clusters are settled.
proof fn same_counts(counts: [Int], ranked: [Summary], leaves: [Summary], kept: Int) {
  require is_descending(counts), is_permutation(counts, counts_of(leaves))
  require is_descending(counts_of(ranked)), is_permutation(ranked, leaves)
  require 0 <= kept <= counts.size, counts.size == ranked.size

  claim counts[kept..].sum() == ranked[kept..].sum(cluster => cluster.count)

  permutation_sorted(counts, counts_of(ranked), (a, b) => a > b)
}

proof fn tail_is_part(counts: [Int], at: Int) {
  require 0 <= at < counts.size, every count in counts { count >= 1 }

  claim 1 <= counts[at..].sum() <= counts.sum()
}

proof fn longer_tail(counts: [Int], from: Int, at: Int) {
  require 0 <= from <= at < counts.size, every count in counts { count >= 1 }

  claim counts[at..].sum() <= counts[from..].sum() <= counts.sum()
}
