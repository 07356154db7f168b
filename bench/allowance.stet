// The bytes that README.md says to allow. Every test and benchmark of memory takes them from here.

pub fn for_summary(budget: Int, dimensions: Int) -> Int { for_clusters(budget + 10, dimensions) }

// This leaves out the summary's ten spare clusters, which only a small budget needs.
pub fn for_clusters(clusters: Int, dimensions: Int) -> Int { clusters * (350 + 22 * dimensions) }

// This is for the list that `clusters()` returns.
pub fn for_list(clusters: Int, dimensions: Int) -> Int { clusters * (64 + 10 * dimensions) }

pub fn for_grouping(clusters: Int, dimensions: Int) -> Int {
  (clusters + 2) * (900 + 100 * dimensions)
}
