import ./plain
import ./samples { singles, tree_of }

test "the closest clusters merge, and the threshold rises just enough for that" {
  var tree = tree_of(singles([0.0, 100.0, 2.0, 50.0, 104.0]))
  expect coarsen(edit tree, 0.0, 3) == 2.0
  expect tree.clusters().map(cluster => (cluster.count, cluster.centre()[0]))
    == [(2, 1.0), (2, 102.0), (1, 50.0)]
}

test "clusters that are all equally far apart don't collapse into one" {
  codes = List.filled_by(40, i => Summary.of(List.filled_by(40, j => F64(Int(i == j)))))
  var tree = tree_of(codes)
  _ = coarsen(edit tree, 0.0, 30)
  expect tree.size == 30
}

test "the threshold rises even if the old one would do" {
  threshold = each(0.0, 5e-324, 1.0)
  var tree = tree_of(singles([7.0, 7.0]))
  expect coarsen(edit tree, threshold, 1) > threshold
}

test "the threshold isn't made infinite while its growth is still finite" {
  var growth = first_growth
  for _ in 0..finite_rounds {
    expect growth.is_finite()
    growth *= growth
  }

  expect growth == F64.infinity()
}

test "clusters merge even if their distances overflow" {
  largest = F64.max_value()
  var tree = tree_of(List.filled_by(64, i => {
    Summary.of(List.filled_by(6, bit => if (i >> bit) % 2 == 0 { largest } else { -largest }))
  }))

  expect coarsen(edit tree, 0.0, 1) == F64.infinity()
  expect tree.clusters()[0].count == 64
  expect tree.clusters()[0].centre().all(value => value.abs() <= largest * 1e-15)
}

test "coarsening meets its target, and keeps the count and the mean" (
  points: List<(i8, i8)>,
  kept: u8,
) {
  if points.is_empty() { return }
  vectors: List<List<F64>> = points.map(((x, y)) => [F64(x), F64(y)])
  target = Int(kept) % points.size + 1
  var tree = tree_of(vectors.map(vector => Summary.of(vector)))
  threshold = coarsen(edit tree, 0.0, target)

  clusters = tree.clusters()
  expect clusters.size == target and clusters.all(cluster => cluster.radius <= threshold)

  var total = copy clusters[0]
  for cluster in clusters[1..] { total.absorb(cluster) }
  expect total.count == points.size
  expect plain.distance(total.centre(), plain.mean(vectors)) <= 1e-12
}

// Even a small needless rise would compound, since a stream can fill the tree any number of times.
test "making room among duplicates hardly raises the threshold, however often it's done" (
  points: List<(i8, i8)>,
  power: i8,
) {
  start = 1.0.ldexp(power)
  var tree = tree_of([Summary.of([0.0, 0.0])]), threshold = start
  for (x, y) in points {
    for _ in 0..2 { tree.push(Summary.of([F64(x), F64(y)])) }
    threshold = coarsen(edit tree, threshold, tree.size - 1)
  }

  expect threshold <= start * (1.0 + 1e-9)
}
