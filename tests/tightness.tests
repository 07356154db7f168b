// Checks that coarsening blurs the clusters little more than it has to. A tree of more than 256
// clusters has at least three levels.
import birch { Cluster }
import random
import ../plain
import ./streams { Shape, new_clusterer, vector_at }

// The lowest threshold at which NOTES.md lets two clusters merge.
fn cost(a: Cluster, b: Cluster) -> F64 {
  var squares = 0.0
  for i, value in a.centre { squares += (value - b.centre[i]) * (value - b.centre[i]) }
  (m, n) = (F64(a.count), F64(b.count))
  spread = m * a.radius * a.radius + n * b.radius * b.radius + m * n / (m + n) * squares
  max(spread / (m + n), squares / 4.0).sqrt()
}

// The lowest threshold that links enough pairs for that many merges, by a minimum spanning tree.
fn threshold_needed(clusters: [Cluster], merges: Int) -> F64 {
  var waiting = clusters[1..].map(cluster => (cost(clusters[0], cluster), cluster))
  var links = List<F64>()
  while waiting.find_min_by(entry => entry.0) is some(at) {
    (link, joined) = waiting.swap_remove(at)
    links.push(link)
    for edit entry in waiting { entry.0 = min(entry.0, cost(joined, entry.1)) }
  }

  links.sorted_by(link => link)[merges - 1]
}

test "in a small tree, an item joins its nearest cluster whenever the threshold allows" {
  budget = each(1, 3, 15)
  shape = each(Shape.all)
  var rng = random.new(1), clusterer = new_clusterer(2, budget), joins_when_full = 0
  clusterer.add([0.0, 0.0])
  for at in 0..300 {
    item = Cluster { count: 1, centre: vector_at(shape, at, 2, edit rng), radius: 0.0 }
    (before, threshold) = (clusterer.clusters(), clusterer.threshold)
    nearest = before.find_min_by(cluster => plain.distance(cluster.centre, item.centre))
      else panic("there are clusters")
    clusterer.add(item.centre)
    if cost(before[nearest], item) >= threshold { continue }

    var after = clusterer.clusters()
    expect clusterer.threshold == threshold and after[nearest].count == before[nearest].count + 1
    after[nearest] = before[nearest]
    expect after == before
    if before.size == budget { joins_when_full += 1 }
  }

  expect joins_when_full >= 10
}

test "the threshold rises little more than a search of every pair would need" {
  budget = each(3, 40, 300)
  (shape, dimensions) =
    each((Shape.uniform, 8), (Shape.drifting, 1), (Shape.widening, 2), (Shape.heavy_tailed, 2))
  var rng = random.new(2), clusterer = new_clusterer(dimensions, budget), rises = 0
  for at in 0..3000 {
    item = Cluster { count: 1, centre: vector_at(shape, at, dimensions, edit rng), radius: 0.0 }
    threshold = clusterer.threshold
    before = if clusterer.cluster_count() == budget { clusterer.clusters() } else { [] }
    clusterer.add(item.centre)
    if clusterer.threshold == threshold { continue }

    needed = threshold_needed(before + [item], budget + 1 - clusterer.cluster_count())
    expect clusterer.threshold <= 1.6 * max(threshold, needed)
    rises += 1
  }

  expect rises >= 3
}

// One stream's result varies by about 10% with its seed, so this takes the mean of several.
test "after many rebuilds, a square's clusters are nearly as tight as a grid's cells" {
  set_time_limit(120s)
  side = each(6, 20)
  order = each("shuffled", "left to right", "outward")
  seeds = 8

  var radii = 0.0, thresholds = 0.0
  for seed in 0..seeds {
    var rng = random.new(seed)
    var points: List<List<F64>> = List.filled_by(10_000, _ => [rng.float(), rng.float()])
    match order {
      "left to right" => points.sort_by(point => point[0])
      "outward" => points.sort_by(point => max(point[0], point[1]))
      else => {}
    }

    var clusterer = new_clusterer(2, side * side)
    for point in points { clusterer.add(point) }

    var squares = 0.0
    for cluster in clusterer.clusters() { squares += F64(cluster.count) * cluster.radius.powi(2) }
    radii += (squares / F64(points.size)).sqrt()
    thresholds += clusterer.threshold
  }

  cell_radius = (1.0 / 6.0).sqrt() / F64(side)
  expect radii / F64(seeds) <= 1.25 * cell_radius
  expect thresholds / F64(seeds) <= 1.5 * cell_radius
}

test "well separated sites aren't mixed if the budget is twice their number" {
  dimensions = each(1, 2, 8)
  are_shuffled = each(false, true)
  var rng = random.new(4)
  sites = List.filled_by(200, _ => List.filled_by(dimensions, _ => 1e9 * rng.float()))
  var visits = List.filled_by(sites.size * 20, at => at / 20)
  if are_shuffled { rng.shuffle(edit visits) }

  var clusterer = new_clusterer(dimensions, 2 * sites.size)
  for site in visits { clusterer.add(sites[site].map(value => value + rng.float())) }

  // That's half the diagonal of the cube that each site lies in.
  expect clusterer.clusters().all(cluster => cluster.radius <= F64(dimensions).sqrt() / 2.0)
}
