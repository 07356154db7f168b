// A BIRCH tree. Its leaves are the clusters, and each branch summarises all that's below it, so a
// newcomer finds a nearby cluster by following the nearest child at each level. A newcomer is the
// summary of one item, or of a cluster that a rebuild puts back.
part proofs/tree

import ./scan { Nearest, Scan, Visited, is_nearest }
import ./summary { Count, Summary, merge_cost, radii_within, summaries_sized }

// The most children that a branch, or the top of the tree, may have.
const max_children = 16

// The fewest that a split leaves in each half. This limits the tree's depth and its memory.
const min_children = 4

// The nearest cluster isn't always below the nearest branch. A search that stopped there would fill
// the budget with near duplicates, so at each level it may try this many more branches.
const max_detours = 2

// A node with no children is a cluster.
type Node { summary: Summary, children: List<Node> = [] }
  claim all_sized(@children, @summary.dimensions())
  claim @children.size == 0 or @summary.count == items_in(@children)

// `size` is the number of clusters.
pub type Tree { top: List<Node>, pub readonly size: Size, pub readonly dimensions: Int }
  claim @size == clusters_in(@top)
  claim all_filled(@top)
  claim all_sized(@top, @dimensions) and items_in(@top) <= Int.max_value()

// The clusters, from left to right.
pub spec fn Tree.leaves(self) -> [Summary] { leaves_in(@top) }

// How many items the clusters hold.
pub spec fn Tree.items(self) -> Int { items_in(@top) }

// How many clusters and branches there are, which decides the tree's memory.
pub spec fn Tree.nodes(self) -> Int {
  claim 3 * result <= 4 * @size by { few_branches(@top) }

  nodes_in(@top)
}

// Says whether every cluster's radius is at most the limit.
pub spec fn Tree.is_within(self, limit: F64) -> Bool { all_within(@top, limit) }

// Says whether the newcomer has the tree's dimensions, and adding it would overflow no count.
pub spec fn Tree.can_take(self, newcomer: Summary) -> Bool {
  newcomer.dimensions() == @dimensions and @items() + newcomer.count <= Int.max_value()
}

pub fn Tree.new(dimensions: Int) -> Tree {
  claim result.size == 0 and result.items() == 0 and result.dimensions == dimensions

  Tree { top: [], size: 0, dimensions }
}

// Merges the newcomer into a nearby cluster, and returns false if it finds none that the threshold
// allows.
pub fn Tree.try_merge(edit self, newcomer: Summary, threshold: F64) -> Bool {
  proved require @can_take(newcomer)

  claim if result {
    @items() == (old self).items() + newcomer.count
  } else {
    identical(self, old self)
  }

  claim @size == old @size
  claim if threshold == F64.infinity() and @size > 0 { result }
  claim if (old self).is_within(threshold) { @is_within(threshold) }

  merge_among(edit @top, newcomer, threshold, max_detours)
}

// Adds the newcomer as a new cluster.
pub fn Tree.push(edit self, take newcomer: Summary) {
  proved require @can_take(newcomer)

  claim @items() == (old self).items() + (old newcomer).count and @size == old @size + 1
  claim every limit: F64 {
    if (old self).is_within(limit) and (old newcomer).radius <= limit { @is_within(limit) }
  }

  push_among(edit @top, newcomer)
  @size += 1
  if @top.size > max_children {
    (first, second) = split(replace(edit @top, []))
    @top = [first, second]
  }
}

// Lends the clusters, from left to right. Copies would take as much memory again as the tree.
pub fn Tree.clusters(self) -> List<read Summary> {
  claim identical(result, @leaves())
  claim result.size == @size and result.sum(cluster => cluster.count) == @items()
  claim every cluster in result { cluster.dimensions() == @dimensions }
  claim every limit: F64 {
    if @is_within(limit) {
      every cluster in result { cluster.radius <= limit }
    }
  }

  var clusters = List<read Summary>()
  clusters.reserve(@size)
  list_clusters(@top, edit clusters)
  clusters
}

// Looks at every cluster, from left to right, and finds the first of the nearest to the point.
pub fn Tree.nearest(self, point: Summary) -> Nearest? {
  proved require point.dimensions() == @dimensions

  claim is_nearest(result, @leaves(), point) and (result is none) == (@size == 0)
  claim if result is some(found) { found.index < @size }

  var scan = Scan.new()
  prove scan.covers(Visited { summaries: [] }.summaries, point)
  scan_clusters(@top, point, edit scan)
  scan.nearest()
}

// Empties the tree, and returns its clusters from left to right without copying them.
pub fn Tree.remove_all(edit self) -> List<Summary> {
  claim identical(result, (old self).leaves())
  claim result.size == old @size and result.sum(cluster => cluster.count) == (old self).items()
  claim @size == 0 and @items() == 0
  claim every cluster in result { cluster.dimensions() == @dimensions }
  claim every limit: F64 { @is_within(limit) }
  claim every limit: F64 {
    if (old self).is_within(limit) {
      every cluster in result { cluster.radius <= limit }
    }
  }

  var clusters = List<Summary>()
  clusters.reserve(@size)
  move_clusters(replace(edit @top, []), edit clusters)
  @size = 0
  clusters
}

fn list_clusters(nodes: [Node], edit clusters: List<read Summary>) {
  from nodes

  claim identical(clusters, old clusters + leaves_in(nodes))
  claim clusters.size == old clusters.size + clusters_in(nodes)
  claim every dimensions: Int {
    if all_sized(nodes, dimensions) and summaries_sized(old clusters, dimensions) {
      summaries_sized(clusters, dimensions)
    }
  }

  claim every limit: F64 {
    if all_within(nodes, limit) and radii_within(old clusters, limit) {
      radii_within(clusters, limit)
    }
  }

  claim clusters.sum(each => each.count) == (old clusters).sum(each => each.count) + items_in(nodes)

  for node in nodes {
    if node.is_cluster() {
      clusters.push(node.summary)
    } else {
      list_clusters(node.children, edit clusters)
    }
  }
}

fn scan_clusters(nodes: [Node], point: Summary, edit scan: Scan) {
  proved require all_sized(nodes, point.dimensions())
  proved require scan.visited + clusters_in(nodes) <= Size.largest()

  claim scan.visited == old scan.visited + clusters_in(nodes)
  claim every earlier: Visited {
    if (old scan).covers(earlier.summaries, point) {
      scan.covers(earlier.summaries + leaves_in(nodes), point)
    }
  }

  for at, node in nodes {
    invariant every earlier: Visited {
      if (old scan).covers(earlier.summaries, point) {
        scan.covers(earlier.summaries + leaves_in(nodes[..at]), point)
      }
    }

    if node.is_cluster() {
      scan.visit(node.summary, point)
    } else {
      scan_clusters(node.children, point, edit scan)
    }
  }
}

fn move_clusters(take nodes: List<Node>, edit clusters: List<Summary>) {
  claim terminates
  claim identical(clusters, old clusters + leaves_in(old nodes))
  claim clusters.size == old clusters.size + clusters_in(old nodes)
  claim every dimensions: Int {
    if all_sized(old nodes, dimensions) and summaries_sized(old clusters, dimensions) {
      summaries_sized(clusters, dimensions)
    }
  }

  claim every limit: F64 {
    if all_within(old nodes, limit) and radii_within(old clusters, limit) {
      radii_within(clusters, limit)
    }
  }

  claim clusters.sum(each => each.count)
    == (old clusters).sum(each => each.count) + items_in(old nodes)

  for node in take nodes {
    Node { summary, children } = take node
    if children.is_empty() {
      clusters.push(summary)
    } else {
      // allow(deep-input): the tree is balanced, so its depth is the logarithm of its size.
      move_clusters(children, edit clusters)
    }
  }
}

fn nearest_node(nodes: [Node], newcomer: Summary) -> Size? {
  proved require all_sized(nodes, newcomer.dimensions())

  claim if result is some(at) { at < nodes.size } else { nodes.size == 0 }

  nodes.find_min_by(node => node.summary.remoteness(newcomer))
}

fn Node.is_cluster(self) -> Bool { @children.is_empty() }

// Follows the nearest node. If that leads to no merge, it tries the next nearest, `detours` times.
fn merge_among(edit nodes: [Node], newcomer: Summary, threshold: F64, detours: Size) -> Bool {
  proved require can_join(nodes, newcomer)

  claim if result {
    items_in(nodes) == items_in(old nodes) + newcomer.count
  } else {
    identical(nodes, old nodes)
  }

  claim clusters_in(nodes) == clusters_in(old nodes)
  claim all_sized(nodes, newcomer.dimensions())
  claim if all_filled(old nodes) { all_filled(nodes) }
  claim if all_within(old nodes, threshold) { all_within(nodes, threshold) }
  claim if threshold == F64.infinity() and nodes.size > 0 { result }
  claim terminates

  nearest = nearest_node(nodes, newcomer) else return false

  // allow(deep-input): the tree is balanced, so its depth is the logarithm of its size.
  if nodes[nearest].merge(newcomer, threshold, detours) { return true }
  if detours == 0 or nodes[nearest].is_cluster() { return false }

  // A detour takes no further ones, or the search would grow exponentially with the depth.
  for at in by_distance(nodes, newcomer).first_items(detours + 1) {
    if at != nearest and nodes[at].merge(newcomer, threshold, 0) { return true }
  }

  false
}

// Merges the newcomer into this cluster, or into one below this branch, if the threshold allows.
fn Node.merge(edit self, newcomer: Summary, threshold: F64, detours: Size) -> Bool {
  proved require @summary.dimensions() == newcomer.dimensions()
    and @items() + newcomer.count <= Int.max_value()

  claim if result {
    @items() == (old self).items() + newcomer.count
  } else {
    identical(self, old self)
  }

  claim @clusters() == (old self).clusters() and @summary.dimensions() == newcomer.dimensions()
  claim if (old self).is_filled() { @is_filled() }
  claim if threshold == F64.infinity() { result }
  claim if (old self).is_within(threshold) { @is_within(threshold) }

  is_merged = if @is_cluster() {
    merge_cost(@summary, newcomer) <= threshold
  } else {
    merge_among(edit @children, newcomer, threshold, detours)
  }

  if is_merged { @summary.absorb(newcomer) }
  is_merged
}

// Returns the nodes' positions, from the nearest to the farthest.
fn by_distance(nodes: [Node], newcomer: Summary) -> List<Size> {
  proved require all_sized(nodes, newcomer.dimensions())

  claim every at in result { at < nodes.size }

  distances = nodes.map(node => node.summary.remoteness(newcomer))
  var positions: List<Size> = List.filled_by(nodes.size, at => at)
  positions.sort_by(at => distances[at])
  positions
}

// Adds a cluster below the nearest branch, and splits that branch if it overflows. So `nodes` may
// be left with one too many, which the caller has to split in turn.
fn push_among(edit nodes: List<Node>, take newcomer: Summary) {
  proved require can_join(nodes, newcomer)

  claim items_in(nodes) == items_in(old nodes) + (old newcomer).count
  claim clusters_in(nodes) == clusters_in(old nodes) + 1
  claim nodes.size >= max(old nodes.size, 1)
  claim all_sized(nodes, newcomer.dimensions())
  claim if all_filled(old nodes) { all_filled(nodes) }
  claim every limit: F64 {
    if all_within(old nodes, limit) and (old newcomer).radius <= limit { all_within(nodes, limit) }
  }

  if nearest_node(nodes, newcomer) is some(at) and not nodes[at].is_cluster() {
    edit branch = nodes[at]
    branch.summary.absorb(newcomer)
    push_among(edit branch.children, newcomer)
    if branch.children.size > max_children {
      (first, second) = split(replace(edit branch.children, []))
      nodes[at] = first
      nodes.push(second)
    }
  } else {
    nodes.push(Node { summary: newcomer })
  }
}

// Shares the nodes between two branches. The pair that's farthest apart start one each, and the
// rest join the nearer of those, as far as `min_children` allows.
fn split(take nodes: List<Node>) -> (Node, Node) {
  require nodes.size > max_children
  proved require can_be_siblings(nodes)

  claim result.0.summary.dimensions() == (old nodes)[0].summary.dimensions()
  claim result.1.summary.dimensions() == (old nodes)[0].summary.dimensions()
  claim result.0.items() + result.1.items() == items_in(old nodes)
  claim result.0.clusters() + result.1.clusters() == clusters_in(old nodes)
  claim if all_filled(old nodes) { result.0.is_filled() and result.1.is_filled() }
  claim every limit: F64 {
    if all_within(old nodes, limit) { result.0.is_within(limit) and result.1.is_within(limit) }
  }

  (left, right) = farthest_pair(nodes)
  nodes.sort_by(node => lean(node.summary, left, right))
  nearer_left = nodes.count(node => lean(node.summary, left, right) < 0.0)
  rest = nodes.split_off(nearer_left.clamp(min_children, nodes.size - min_children))
  (branch_of(nodes), branch_of(rest))
}

// This is negative if the summary is nearer to `left`, and positive if it's nearer to `right`.
fn lean(summary: Summary, left: Summary, right: Summary) -> F64 {
  proved require summary.dimensions() == left.dimensions() == right.dimensions()

  (to_left, to_right) = (summary.distance(left), summary.distance(right))

  // Both may have overflowed, and subtracting those would give NaN.
  if to_left == to_right { 0.0 } else { to_left - to_right }
}

fn farthest_pair(nodes: [Node]) -> (Summary, Summary) {
  require nodes.size >= 2
  proved require can_be_siblings(nodes)

  claim all_sized(nodes, result.0.dimensions()) and all_sized(nodes, result.1.dimensions())

  var pair = (0, 1), farthest = 0.0
  for i in 1..nodes.size {
    for j in 0..i {
      distance = nodes[i].summary.distance(nodes[j].summary)
      if distance > farthest { (pair, farthest) = ((j, i), distance) }
    }
  }

  (nodes[pair.0].summary, nodes[pair.1].summary)
}

fn branch_of(take children: List<Node>) -> Node {
  require not children.is_empty()
  proved require can_be_siblings(children)

  claim identical(result.children, old children)

  var summary = children[0].summary
  for child in children[1..] { summary.absorb(child.summary) }

  // The first half of a split would otherwise keep room for both, and it may never grow again.
  children.shrink_to_fit()
  Node { summary, children }
}
