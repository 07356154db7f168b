// The terms that tree.stet's claims use for its nodes, and the lemma that limits their number.
part of tree

spec fn leaves_in(nodes: [Node]) -> [Summary] { nodes.flat_map(node => node.leaves()) }

spec fn Node.leaves(self) -> [Summary] {
  if @children.size == 0 { [@summary] } else { @children.flat_map(child => child.leaves()) }
}

spec fn items_in(nodes: [Node]) -> Int { nodes.sum(node => node.items()) }

// Node's claim makes this the total of the clusters below a branch.
spec fn Node.items(self) -> Int { @summary.count }

spec fn clusters_in(nodes: [Node]) -> Int { nodes.sum(node => node.clusters()) }

spec fn Node.clusters(self) -> Int {
  claim result >= 0

  if @children.size == 0 { 1 } else { @children.sum(child => child.clusters()) }
}

spec fn nodes_in(nodes: [Node]) -> Int { nodes.sum(node => node.nodes()) }
spec fn Node.nodes(self) -> Int { 1 + @children.sum(child => child.nodes()) }

spec fn all_sized(nodes: [Node], dimensions: Int) -> Bool {
  every node in nodes { node.summary.dimensions() == dimensions }
}

// Says whether one branch could summarise all the nodes.
spec fn can_be_siblings(nodes: [Node]) -> Bool {
  nodes.size == 0
    or (all_sized(nodes, nodes[0].summary.dimensions()) and items_in(nodes) <= Int.max_value())
}

spec fn can_join(nodes: [Node], newcomer: Summary) -> Bool {
  all_sized(nodes, newcomer.dimensions()) and items_in(nodes) + newcomer.count <= Int.max_value()
}

spec fn all_within(nodes: [Node], limit: F64) -> Bool {
  every node in nodes { node.is_within(limit) }
}

spec fn Node.is_within(self, limit: F64) -> Bool {
  if @children.size == 0 {
    @summary.radius <= limit
  } else {
    every child in @children { child.is_within(limit) }
  }
}

// Says whether every branch has at least `min_children` children.
spec fn all_filled(nodes: [Node]) -> Bool {
  every node in nodes { node.is_filled() }
}

spec fn Node.is_filled(self) -> Bool {
  (@children.size == 0 or @children.size >= min_children)
    and every child in @children { child.is_filled() }
}

// With at least four children in each branch, there's at most one branch for every three clusters.
proof fn few_branches(nodes: [Node]) {
  require all_filled(nodes)

  claim 3 * nodes_in(nodes) + nodes.size <= 4 * clusters_in(nodes)
}
