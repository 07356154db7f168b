import ./samples { singles }

fn Partition.centres(self) -> List<F64> { @parts.map(part => part.summary.centre()[0]) }

test "each part summarises the clusters that it owns" {
  clusters = singles([0.0, 10.0, 2.0])
  partition = Partition.new(clusters, [1, 0, 1], 2)
  expect partition.parts.map(part => part.members) == [[1], [0, 2]]
  expect partition.parts.map(part => (part.summary.count, part.summary.radius))
    == [(1, 0.0), (2, 1.0)]
  expect partition.centres() == [10.0, 1.0] and partition.is_settled()
}

test "refining moves a cluster to a nearer part, at any scale" {
  scale = each(1e-300, 1.0, 1e307)
  clusters = singles([-17.0, -16.0, 16.0, 17.0].map(value => value * scale))
  var partition = Partition.new(clusters, [0, 1, 1, 1], 2)
  expect not partition.is_settled()

  expect partition.refine()
  expect partition.owners == [0, 0, 1, 1] and partition.is_settled()
  expect not partition.refine()
}

test "a cluster moves to a nearer part even if both distances overflow" {
  huge = F64.max_value()
  places = [huge, -0.9 * huge, -huge, -huge, -huge, -huge, -huge, -huge, -0.2 * huge]
  clusters = places.map(place => Summary.of([place, place]))
  partition = Partition.new(clusters, [0, 0, 0, 0, 0, 0, 0, 0, 1], 2)
  expect partition.nearer_part(0) == 1
}

test "a cluster that's as near to another part stays" {
  clusters = singles([0.0, 0.2, 0.3])
  var partition = Partition.new(clusters, [0, 0, 1], 2)
  expect not partition.refine()
}

test "a part whose clusters all want to leave keeps one" {
  clusters = singles([0.0, 1.0, 9.0, 10.0])
  var partition = Partition.new(clusters, [0, 1, 1, 2], 3)
  expect partition.refine()
  expect partition.owners == [0, 0, 1, 2] and partition.is_settled()
}

fn is_one_within(clusters: [Summary], reach: F64) -> Bool {
  Partition.new(clusters, List.filled(clusters.size, 0), 1).is_within(reach)
}

test "the reach is included, however the mean is rounded" {
  half = each(1..60)
  clusters = singles(List.filled_by(2 * half + 1, at => F64(at * 127 % (2 * half + 1))))
  expect is_one_within(clusters, F64(half))
  expect not is_one_within(clusters, F64(half) - 1e-9)
}

test "rounding never excuses two clusters that are more than twice the reach apart" {
  expect is_one_within(singles([0.0, 20.0]), 10.0)
  expect not is_one_within(singles([0.0, (20.0).nextafter(21.0)]), 10.0)
  expect not is_one_within(singles([1.0, (1.0).nextafter(2.0)]), 0.0)
}

test "a part that's no wider than the reach is within it, though its mean is rounded out of it" {
  // Floats are 1 apart here, so the mean is rounded to the corner that's opposite the last.
  corners = [[0, 1, 1, 0, 1], [1, 0, 1, 0, 1], [1, 1, 0, 0, 1], [1, 1, 1, 1, 1], [0, 0, 0, 1, 0]]
  clusters = corners.map(corner => Summary.of(corner.map(value => 6e15 + F64(value))))
  expect Partition.new(clusters, [0, 0, 0, 0, 0], 1).parts[0].summary.distance(clusters[4]) > 2.0
  expect is_one_within(clusters, 2.0)
}

test "a move that would break the reach is taken back, and the others are made" {
  // The 5 is nearer to the second part, but would pull its centre too far from the 13.
  clusters = singles([-3.0, 5.0, 6.0, 6.0, 13.0, 100.0, 103.0, 104.0])
  var partition = Partition.new(clusters, [0, 0, 1, 1, 1, 2, 2, 3], 4)
  expect partition.is_within(5.0)
  expect partition.refine(5.0) and partition.owners == [0, 0, 1, 1, 1, 2, 3, 3]
  expect not partition.refine(5.0) and not partition.is_settled()
  expect partition.refine() and not partition.is_within(5.0)
}
