// Checks what a caller sees of the strays.
import birch { Budget, Clusterer, StrayShare }
import ./streams { new_clusterer }

// A cluster in one dimension: its count, and its centre and radius to two places.
type Row = (Int, F64, F64)

fn clustered(values: [F64], budget: Budget, share: StrayShare) -> Clusterer<List<F64>> {
  var clusterer = new_clusterer(1, budget, share)
  for value in values { clusterer.add([value]) }
  clusterer
}

fn rounded(value: F64) -> F64 { (value * 100.0).round() / 100.0 }

// The ordinary clusters are given from left to right.
fn expect_clusters(clusterer: Clusterer<List<F64>>, ordinary: [Row], strays: Row?) {
  clusters = clusterer.clusters()
  expect clusters.size == ordinary.size + Int(strays is not none)
  expect clusters.size == clusterer.cluster_count()
  for at, cluster in clusters { expect cluster.is_strays == (at == ordinary.size) }

  rows = clusters.map(each => (each.count, rounded(each.centre[0]), rounded(each.radius)))
  expect rows[..ordinary.size].sorted_by(row => row.1) == ordinary
  if strays is some(row) { expect rows[ordinary.size] == row }
}

fn states_then_wild() -> List<F64> {
  List.filled_by(3000, i => F64(i % 3 * 10)) + List.filled_by(6, i => F64(i + 1) * 1000.0)
}

const survivors: List<Row> = [
  (1000, 0.0, 0.0),
  (1000, 10.0, 0.0),
  (1000, 20.0, 0.0),
  (1, 1000.0, 0.0),
  (1, 2000.0, 0.0),
]

test "wild readings are pooled, and the states stay apart" {
  clusterer = clustered(states_then_wild(), 8, 0.01)
  expect_clusters(clusterer, survivors, strays: (4, 4500.0, 1118.03))
  expect clusterer.threshold == 0.0
}

fn as_vector(value: F64) -> List<F64> { [value] }

test "with no share given, wild readings still merge the states" {
  var clusterer = Clusterer<F64>.new(as_vector, dimensions: 1, max_clusters: 8)
  for value in states_then_wild() { clusterer.add(value) }
  expect clusterer.clusters().any(cluster => cluster.count == 3001)
  expect clusterer.clusters().all(cluster => not cluster.is_strays)
}

test "an item at the strays' centre isn't nearest to them, and doesn't join them" {
  var clusterer = clustered(states_then_wild(), 8, 0.01)
  found = clusterer.nearest([4500.0]) else panic("there are clusters")
  expect clusterer.clusters()[found.index].centre == [2000.0] and found.distance == 2500.0

  clusterer.add([4500.0])
  expect_clusters(clusterer, survivors + [(1, 4500.0, 0.0)], strays: (4, 4500.0, 1118.03))
}

test "pooling again adds to the same strays" {
  clusterer = clustered(states_then_wild() + [7000.0, 8000.0, 9000.0], 8, 0.01)
  expect_clusters(clusterer, survivors, strays: (7, 6000.0, 2000.0))
  expect clusterer.threshold == 0.0
}

test "the strays may reach their share, and after that the other clusters coarsen" {
  var clusterer = clustered(List.filled(6, 0.0) + [100.0, 300.0], 2, 0.25)
  expect_clusters(clusterer, [(6, 0.0, 0.0)], strays: (2, 200.0, 100.0))
  expect clusterer.threshold == 0.0

  clusterer.add([210.0])
  expect_clusters(clusterer, [(7, 30.0, 73.48)], strays: (2, 200.0, 100.0))
  expect clusterer.threshold > 0.0
}

test "nothing is pooled if the strays would be too many" {
  clusterer = clustered(List.filled(5, 0.0) + [100.0, 300.0], 2, 0.25)
  expect_clusters(clusterer, [(6, 16.67, 37.27), (1, 300.0, 0.0)], strays: none)
}

test "a budget of 1 has no room for strays" {
  clusterer = clustered(List.filled(9, 0.0) + [100.0], 1, 0.5)
  expect_clusters(clusterer, [(10, 10.0, 30.0)], strays: none)
}
