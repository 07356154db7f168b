// Reads clusters and groups back in a form that a test can compare with its own numbers.
import birch { Cluster, Clusterer, Group }
import ../plain

// A cluster or a group in one dimension: its count, and its centre and radius to four places.
pub type Row = (Int, F64, F64)

pub fn row_of(group: Group) -> Row {
  (group.count, group.centre[0].round_to(4), group.radius.round_to(4))
}

pub fn group_rows(groups: [Group]) -> List<Row> { groups.map(row_of) }

fn cluster_row(cluster: Cluster) -> Row {
  row_of(Group { count: cluster.count, centre: cluster.centre, radius: cluster.radius })
}

// Returns the ordinary clusters, from left to right.
pub fn ordinary_rows(clusterer: Clusterer<List<F64>>) -> List<Row> {
  ordinary_in(clusterer.clusters()).map(cluster_row).sorted_by(row => row.1)
}

pub fn strays_row(clusterer: Clusterer<List<F64>>) -> Row? {
  cluster_row(try clusterer.clusters().first_where(cluster => cluster.is_strays))
}

// The ordinary clusters are given from left to right.
pub fn expect_clusters(clusterer: Clusterer<List<F64>>, ordinary: [Row], strays: Row?) {
  clusters = clusterer.clusters()
  expect clusters.size == ordinary.size + Int(strays is not none)
  expect clusters.size == clusterer.cluster_count()
  for at, cluster in clusters { expect cluster.is_strays == (at == ordinary.size) }
  expect ordinary_rows(clusterer) == ordinary and strays_row(clusterer) == strays
}

pub fn ordinary_in(clusters: [Cluster]) -> List<Cluster> {
  clusters.filter(cluster => not cluster.is_strays)
}

pub fn strays_in(clusters: [Cluster]) -> Int {
  clusters.filter(cluster => cluster.is_strays).sum(cluster => cluster.count)
}

// Returns how many items are in ordinary clusters whose centres are that near to the place.
pub fn items_near(clusterer: Clusterer<List<F64>>, place: [F64], distance: F64) -> Int {
  ordinary = ordinary_in(clusterer.clusters())
  ordinary.filter(each => plain.distance(each.centre, place) <= distance).sum(each => each.count)
}
