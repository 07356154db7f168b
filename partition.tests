fn singles(values: [F64]) -> List<Summary> { values.map(value => Summary.of([value])) }

fn Partition.centres(self) -> List<F64> { @parts.map(part => part.summary.centre()[0]) }

test "each part summarises the clusters that it owns" {
  clusters = singles([0.0, 10.0, 2.0])
  partition = Partition.new(clusters, [1, 0, 1], 2)
  expect partition.parts.map(part => part.members) == [[1], [0, 2]]
  expect partition.parts.map(part => (part.summary.count, part.summary.radius))
    == [(1, 0.0), (2, 1.0)]
  expect partition.centres() == [10.0, 1.0] and partition.is_settled()
}

test "refining moves a cluster to a nearer part, at any scale" {
  scale = each(1e-300, 1.0, 1e307)
  clusters = singles([-17.0, -16.0, 16.0, 17.0].map(value => value * scale))
  var partition = Partition.new(clusters, [0, 1, 1, 1], 2)
  expect not partition.is_settled()

  expect partition.refine()
  expect partition.owners == [0, 0, 1, 1] and partition.is_settled()
  expect not partition.refine()
}

test "a cluster moves to a nearer part even if both distances overflow" {
  huge = F64.max_value()
  places = [huge, -0.9 * huge, -huge, -huge, -huge, -huge, -huge, -huge, -0.2 * huge]
  clusters = places.map(place => Summary.of([place, place]))
  partition = Partition.new(clusters, [0, 0, 0, 0, 0, 0, 0, 0, 1], 2)
  expect partition.nearer_part(0) == 1
}

test "a cluster that's as near to another part stays" {
  clusters = singles([0.0, 0.2, 0.3])
  var partition = Partition.new(clusters, [0, 0, 1], 2)
  expect not partition.refine()
}

test "a part whose clusters all want to leave keeps one" {
  clusters = singles([0.0, 1.0, 9.0, 10.0])
  var partition = Partition.new(clusters, [0, 1, 1, 2], 3)
  expect partition.refine()
  expect partition.owners == [0, 0, 1, 2] and partition.is_settled()
}
