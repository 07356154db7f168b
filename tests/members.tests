// Follows each item of a long stream into its cluster, in a tree of three levels or more.
//
// Each item sets one bit of a tag, which is an extra dimension that's too small to affect the
// clustering. A centre's tags times its count then have the bits of the items that went into it.
import birch { Cluster, Clusterer }
import random
import ../plain
import ./streams { Shape, new_clusterer, vector_at }

const tag_unit = 1e-40
const bits_per_tag = 32
const tag_count = 128
const item_count = tag_count * bits_per_tag

fn tags_of(item: Size) -> List<F64> {
  var tags = List.filled(tag_count, 0.0)
  tags[item / bits_per_tag] = tag_unit * F64(1 << (item % bits_per_tag))
  tags
}

fn items_of(cluster: Cluster) -> List<Int> {
  var items = List<Int>()
  for at, tag in cluster.centre.last_items(tag_count) {
    total = tag / tag_unit * F64(cluster.count)
    expect total.is_near(total.round(), 1e-14 * total)

    bits = Int(total.round())
    for bit in 0..bits_per_tag {
      if (bits >> bit) % 2 == 1 { items.push(at * bits_per_tag + bit) }
    }
  }

  items
}

fn expect_each_item_once(clusterer: Clusterer<List<F64>>, points: [List<F64>]) {
  var owners = List.filled(item_count, 0)
  for cluster in clusterer.clusters() {
    items = items_of(cluster)
    for item in items { owners[item] += 1 }
    expect cluster.count == items.size

    members = items.map(item => points[item])
    (mean, radius) = (plain.mean(members), plain.radius(members))
    rounding = 2e-15 * (plain.distance(mean, [0.0, 0.0]) + radius)
    expect plain.distance(cluster.centre[..2], mean) <= rounding

    // Each merge rounds the radius, and those errors add up as a random walk does.
    drift = F64(cluster.count).sqrt() * radius * F64.epsilon() / 2.0
    expect cluster.radius.is_near(radius, max(rounding, drift))
  }

  expect owners.all(count => count == 1)
}

test "in a deep tree, each item is in exactly one cluster, which has its items' mean and radius" {
  shape = each(Shape.all)
  (budget, share) = each((350, 0.0), (1200, 0.0), (350, 0.2))
  var rng = random.new(5)
  points = List.filled_by(item_count, at => vector_at(shape, at, 2, edit rng))

  var clusterer = new_clusterer(2 + tag_count, budget, share), rises = 0
  for item, point in points {
    threshold = clusterer.threshold
    clusterer.add(point + tags_of(item))
    if clusterer.threshold > threshold { rises += 1 }
  }

  // Two levels only have room for 256 clusters.
  expect clusterer.cluster_count() > 256 and rises >= 3
  expect clusterer.clusters().any(cluster => cluster.is_strays) == (share > 0.0)
  expect_each_item_once(clusterer, points)
}

test "each item is still in exactly one cluster after the budget has gone down and up" {
  shape = each(Shape.all)
  share = each(0.0, 0.2)
  var rng = random.new(5)
  points = List.filled_by(item_count, at => vector_at(shape, at, 2, edit rng))

  budgets = [300, 20, 600, 2, 400, 350, 1200, 40]
  stretch = item_count / budgets.size
  var clusterer = new_clusterer(2 + tag_count, 1000, share)
  for item, point in points {
    clusterer.add(point + tags_of(item))
    if (item + 1) % stretch == 0 { clusterer.set_max_clusters(budgets[item / stretch]) }
  }

  expect clusterer.max_clusters == 40 and clusterer.cluster_count() <= 40
  expect_each_item_once(clusterer, points)
}
