import ./samples { copies, tree_of }

// Each pair is a cluster's count and its centre.
fn centres_kept(clusters: [(Int, F64)], kept: Size) -> List<F64> {
  var tree = tree_of(clusters.map(((count, centre)) => copies([centre], count)))
  var strays = Strays.new()
  expect strays.pool(edit tree, Goal { places: kept + 1, limit: 100.0 }, :all_or_nothing)
  tree.clusters().map(cluster => cluster.centre()[0]).sorted_by(centre => centre)
}

test "the smallest clusters are pooled, however near they are" {
  expect centres_kept([(1, 1.0), (3, 900.0), (9, 0.0), (2, 2.0)], 2) == [0.0, 900.0]
}

test "among equal counts, the farthest from the largest cluster is pooled first" {
  expect centres_kept([(1, 0.0), (1, 130.0), (5, 100.0), (1, 90.0)], 2) == [90.0, 100.0]
}

test "the farthest is pooled first even if the distances overflow" {
  expect centres_kept([(1, -1.7e308), (1, -1e308), (2, 1e308)], 2) == [-1e308, 1e308]
}

test "the first of the largest is measured from, and the last of the equally far is pooled" {
  expect centres_kept([(2, 0.0), (2, 10.0), (1, 11.0), (1, -1.0)], 3) == [-1.0, 0.0, 10.0]
  expect centres_kept([(1, 5.0), (2, 0.0), (1, -5.0)], 2) == [0.0, 5.0]
}

test "the limit covers the earlier strays too, and a refusal changes nothing" {
  var tree = tree_of([copies([10.0], 2), copies([0.0], 9), copies([30.0], 2)])
  var strays = Strays.new()
  expect strays.places() == 0 and strays.items() == 0
  fresh = (tree, strays)
  expect not strays.pool(edit tree, Goal { places: 3, limit: 0.0 }, each(Extent.all))
  expect (tree, strays) == fresh
  expect strays.pool(edit tree, Goal { places: 3, limit: 2.0 }, :all_or_nothing)

  before = (tree, strays)
  expect not strays.pool(edit tree, Goal { places: 2, limit: each(2.0, 3.9) }, each(Extent.all))
  expect (tree, strays) == before

  expect strays.pool(edit tree, Goal { places: 2, limit: 4.0 }, :all_or_nothing)
  expect tree.size == 1 and strays.places() == 1 and strays.items() == 4
  expect strays.cluster is some(pool) and pool.centre() == [20.0] and pool.radius == 10.0
}

test "if the limit can't take all that the goal needs, only a cut pools some of it" {
  (extent, pooled) = each((Extent.all_or_nothing, 0), (Extent.up_to_limit, 2))
  var tree = tree_of([copies([10.0], 2), copies([0.0], 9), copies([30.0], 2)])
  var strays = Strays.new()
  expect not strays.pool(edit tree, Goal { places: 2, limit: 3.0 }, extent)
  expect strays.items() == pooled and tree.size == 3 - strays.places()
}
