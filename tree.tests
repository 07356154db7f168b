import random
import ./plain

// Lets each vector join a cluster or start one, as `add` does.
fn grown_from(vectors: [List<F64>], threshold: F64) -> Tree {
  var tree = Tree.new(vectors.first()?.size else 1)
  for vector in vectors {
    if not tree.try_merge(Summary.of(vector), threshold) { tree.push(Summary.of(vector)) }
  }

  tree
}

fn scattered(seed: Int, count: Size) -> List<List<F64>> {
  var rng = random.new(seed)
  List.filled_by(count, _ => List.filled_by(2, _ => rng.float()))
}

// Checks the shape of the nodes and each branch's summary, and returns how many levels they have.
fn checked_height(nodes: [Node]) -> Int {
  if nodes.is_empty() { return 0 }
  expect nodes.size <= max_children

  for node in nodes {
    if node.is_cluster() { continue }
    expect node.children.size >= min_children

    var total = node.children[0].summary
    for child in node.children[1..] { total.absorb(child.summary) }
    expect node.summary.count == total.count
    expect plain.distance(node.summary.centre(), total.centre()) <= 1e-12
    expect node.summary.radius.is_near(total.radius, 1e-10)
  }

  heights = nodes.map(node => checked_height(node.children))
  expect heights.all(height => height == heights[0])
  heights[0] + 1
}

test "an item joins the nearest cluster if the threshold allows" {
  clusters = grown_from([[0.0], [10.0], [8.0], [2.5]], 1.0).clusters()
  expect clusters.map(cluster => (cluster.count, cluster.centre()[0]))
    == [(1, 0.0), (2, 9.0), (1, 2.5)]
}

test "an item that would spread a cluster past the threshold starts its own" {
  expect grown_from([[-1.0], [1.0], [1.0]], 1.0).size == 1
  expect grown_from([[-1.0], [1.0], [1.5]], 1.0).size == 2
}

test "a large cluster doesn't swallow a far item" {
  expect grown_from(List.filled(1000, List.filled(1, 0.0)) + [[20.0]], 1.0).size == 2
}

test "a split keeps neighbours together" {
  tree =
    grown_from(List.filled_by(max_children + 1, i => List.filled(1, F64(i + i % 2 * 100))), 0.0)
  expect tree.top.map(branch => (branch.summary.count, branch.summary.centre()[0].round()))
    == [(9, 8.0), (8, 108.0)]
}

test "the tree stays balanced, and each branch summarises its children" (seed: u16, size: u8) {
  vectors = scattered(seed, Int(size) * 2)
  tree = grown_from(vectors, 0.01)
  _ = checked_height(tree.top)
  expect tree.clusters().size == tree.size
  expect tree.clusters().sum(cluster => cluster.count) == vectors.size
}

test "values that keep halving don't make the tree deep" {
  tree = grown_from(List.filled_by(1000, i => List.filled(1, 0.5.powi(i))), 0.0)
  expect tree.size == 1000 and checked_height(tree.top) <= 5
}
