// Builds summaries and trees for the tests of the private modules.
import ./summary { Count, Summary }
import ./tree { Tree }

// Summarises that many copies of a vector. It doubles them, so any count is quick.
pub fn copies(vector: [F64], count: Count) -> Summary {
  if count == 1 { return Summary.of(vector) }
  var summary = copies(vector, count / 2)
  summary.absorb(summary)
  if count % 2 == 1 { summary.absorb(Summary.of(vector)) }
  summary
}

// Makes a cluster of one item at each value, in one dimension.
pub fn singles(values: [F64]) -> List<Summary> { values.map(value => Summary.of([value])) }

// Puts the clusters in a tree, and merges none of them.
pub fn tree_of(clusters: [Summary]) -> Tree {
  var tree = Tree.new(clusters[0].centre().size)
  for cluster in clusters { tree.push(cluster) }
  tree
}

// Returns the sum of the items' squared distances from their centre.
pub fn squares(summary: Summary) -> F64 { F64(summary.count) * summary.radius * summary.radius }
