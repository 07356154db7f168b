import math
import random
import sim
import tasks
import ./plain
import ./samples { copies, tree_of }
import ./tests/streams { clustered, new_clusterer }

fn byte_count(word: Str) -> List<F64> { [F64(word.size)] }

test "a new clusterer has no clusters" {
  clusterer = Clusterer<Str>.new(byte_count, dimensions: 1, max_clusters: 4)
  expect clusterer.clusters().is_empty() and clusterer.count == 0 and clusterer.threshold == 0.0
}

fn new_panics(dimensions: Int, max_clusters: Int, threshold: F64, share: F64 = 0.0) -> Bool {
  sim.allow_panics(1)
  tasks.isolated(() => {
    _ = new_clusterer(dimensions, max_clusters, share, threshold)
  }) catch stop {
    return stop.reason == :panic
  }

  false
}

test "new panics on arguments that are out of range" {
  expect new_panics(each(0, -1, Int.min_value()), 1, 0.0)
  expect new_panics(1, each(0, -1, Int.min_value()), 0.0)
  expect new_panics(1, 1, each(-5e-324, -F64.infinity(), F64.nan()))
}

test "a stray share has to be from 0 to 0.5" {
  expect not new_panics(1, 1, 0.0, each(0.0, -0.0, 0.5))
  expect new_panics(1, 1, 0.0, each(-0.01, 0.51, F64.infinity(), F64.nan()))
}

test "new takes the ends of each range, and reserves nothing for a budget that isn't used" {
  budget = each(1, Int.max_value())
  threshold = each(-0.0, 5e-324, F64.infinity())
  var clusterer = new_clusterer(1, budget, threshold: threshold)
  for _ in 0..2 { clusterer.add([7.0]) }
  expect clusterer.clusters() == [Cluster { count: 2, centre: [7.0], radius: 0.0 }]
  expect clusterer.threshold == threshold
}

test "items stay apart until the budget is exceeded" {
  var clusterer = clustered([[0.0], [10.0], [10.0], [30.0]], 3)
  expect clusterer.clusters().map(cluster => cluster.count) == [1, 2, 1]
  expect clusterer.threshold == 0.0

  clusterer.add([32.0])
  expect clusterer.threshold == 1.0 and clusterer.count == 5
  expect clusterer.clusters() == [
    Cluster { count: 1, centre: [0.0], radius: 0.0 },
    Cluster { count: 2, centre: [10.0], radius: 0.0 },
    Cluster { count: 2, centre: [31.0], radius: 1.0 },
  ]
}

test "the threshold rises to what the neighbours need, and not the farthest pair" {
  clusterer = clustered([[0.0], [100.0], [101.0]], 2)
  expect clusterer.threshold == 0.5
  expect clusterer.clusters() == [
    Cluster { count: 1, centre: [0.0], radius: 0.0 },
    Cluster { count: 2, centre: [100.5], radius: 0.5 },
  ]
}

test "a starting threshold merges items from the start, and items may be borrowed" {
  var clusterer = Clusterer<Str>.new(byte_count, dimensions: 1, max_clusters: 9, threshold: 1.0)
  for word in "a to the unquestionably".words() { clusterer.add(word) }
  expect clusterer.clusters().map(cluster => cluster.count) == [3, 1]
}

test "a bad vector is refused, and changes nothing" {
  var clusterer = clustered([[0.0, 0.0], [5.0, 5.0]], 2)
  before = clusterer

  expect clusterer.add([]) fails :wrong_length(2, 0)
  expect clusterer.add([1.0]) fails :wrong_length(2, 1)
  expect clusterer.add([1.0, 2.0, 3.0]) fails :wrong_length(2, 3)
  expect clusterer.add([F64.nan(), 2.0]) fails :not_finite(0)
  expect clusterer.add([1.0, F64.infinity()]) fails :not_finite(1)
  expect clusterer.add([-F64.infinity(), F64.nan()]) fails :not_finite(0)
  expect clusterer == before
}

test "items are counted up to the largest Int, and one more panics" {
  count = Int.max_value() - 1
  tree = tree_of([copies([1.0], count)])
  var clusterer = Clusterer { ..new_clusterer(1, 1), count, tree }

  clusterer.add([2.0])
  expect clusterer.clusters().map(cluster => cluster.count) == [Int.max_value()]

  sim.allow_panics(1)
  expect tasks.isolated(() => {
    var full = copy clusterer
    full.add([1.0])
  }) fails tasks.StopReport { reason: :panic, .. }
}

expect "{BadVector.wrong_length(3, 2)}" == "the vector's length is 2, and should be 3"
expect "{BadVector.not_finite(1)}" == "the vector's value at index 1 isn't finite"

test "any floats are refused or counted, within the budget" (points: List<(F64, F64)>, room: u8) {
  budget = Int(room) % 20 + 1
  var clusterer = new_clusterer(2, budget)
  var accepted = 0
  for (x, y) in points {
    if not (x.is_finite() and y.is_finite()) {
      expect clusterer.add([x, y]) fails :not_finite(_)
      continue
    }

    clusterer.add([x, y])
    accepted += 1

    clusters = clusterer.clusters()
    expect clusters.size <= budget and clusters.sum(cluster => cluster.count) == accepted
    expect clusters.all(cluster => cluster.centre.all(value => value.is_finite()))
    expect clusters.all(cluster => 0.0 <= cluster.radius <= clusterer.threshold)
  }

  expect clusterer.count == accepted
}

// Each item gets a dimension of its own, where it alone has this value. That's too small to affect
// the clustering, but each centre then shows which items went into it.
const tag = 1e-30

test "each item is in exactly one cluster, which has its items' mean and radius" {
  budget = each(1, 2, 7, 40)
  drift = each(0.0, 0.05)
  size = 160
  var rng = random.new(budget)
  points: List<List<F64>> = List.filled_by(size, i => [rng.normal() + drift * F64(i), rng.normal()])
  tagged = List.filled_by(size, i => points[i] + List.filled_by(size, j => tag * F64(Int(i == j))))

  var owners = List.filled(size, 0)
  for cluster in clustered(tagged, budget).clusters() {
    var members = List<List<F64>>()
    for i, value in cluster.centre[2..] {
      if value == 0.0 { continue }
      expect (value / tag * F64(cluster.count)).is_near(1.0, 1e-13)
      owners[i] += 1
      members.push(points[i])
    }

    expect cluster.count == members.size
    expect plain.distance(cluster.centre[..2], plain.mean(members)) <= 1e-14
    expect cluster.radius.is_near(plain.radius(members), 1e-13)
  }

  expect owners.all(count => count == 1)
}

test "the weighted centres average to the mean, far from the origin and after many rebuilds" {
  var rng = random.new(1)
  vectors: List<List<F64>> = List.filled_by(5000, i => [1e9 + F64(i), rng.normal()])
  clusters = clustered(vectors, 300).clusters()

  centres = clusters.flat_map(cluster => List.filled(cluster.count, cluster.centre))
  expect centres.size == 5000
  expect plain.mean(centres)[0].is_near(plain.mean(vectors)[0], 1e9 * F64.epsilon())
  expect plain.mean(centres)[1].is_near(plain.mean(vectors)[1], 1e-15)
}

test "the mean survives values of every size, up to the largest float" (seed: u16, room: u8) {
  var rng = random.new(seed)
  (lowest, highest) = [(-1074, 1023), (1015, 1023), (-1074, -1000)][seed % 3]
  vectors = List.filled_by(200, _ => {
    List.filled_by(2, _ => {
      size = if rng.chance(0.5) { 2.0 - F64.epsilon() } else { 1.0 + rng.float() }
      (if rng.chance(0.5) { size } else { -size }).ldexp(rng.between(lowest, highest))
    })
  })

  clusters = clustered(vectors, Int(room) % 60 + 1, each(0.0, 0.5)).clusters()
  expect clusters.all(cluster => cluster.radius >= 0.0)

  // Scaling by a power of two keeps the test's own sums from overflowing or underflowing.
  values = vectors.map(vector => vector[0].ldexp(-highest))
  centres = clusters.flat_map(each => List.filled(each.count, each.centre[0].ldexp(-highest)))
  rounding = 1e-15 * math.exact_sum(values.map(value => value.abs()))
  expect math.exact_sum(centres).is_near(math.exact_sum(values), rounding)
}

test "well separated sites are found, however rare or late" {
  var rng = random.new(each(0..5))
  sites = [(0.0, 2000), (100.0, 300), (200.0, 5), (300.0, 1)]
  var vectors = List<List<F64>>()
  for (place, count) in sites {
    for _ in 0..count { vectors.push([place + rng.normal(), rng.normal()]) }
  }

  clusters = clustered(vectors, 8).clusters()
  for (place, count) in sites {
    nearby = clusters.filter(cluster => cluster.centre[0].is_near(place, 5.0))
    expect nearby.sum(cluster => cluster.count) == count
  }
}

test "a few distinct colours are kept exactly, though the tree has several branches" {
  var rng = random.new(each(0..5))
  colours = List.filled_by(100, _ => List.filled_by(3, _ => F64(rng.below(256))))
  pixels = List.filled_by(2000, _ => colours[rng.below(colours.size)])
  expect clustered(pixels, 112).clusters().all(cluster => colours.has(cluster.centre))
}

test "the nearest cluster is found, and a tie goes to the first" {
  clusterer = clustered([[0.0, 0.0], [6.0, 8.0]], 2)
  expect clusterer.nearest([6.0, 6.0]) == Nearest { index: 1, distance: 2.0 }
  expect clusterer.nearest([3.0, 4.0]) == Nearest { index: 0, distance: 5.0 }
}

test "nothing is nearest before the first item, and a bad vector is refused" {
  clusterer = new_clusterer(dimensions: 1, budget: 4)
  expect clusterer.nearest([1.0]) is none
  expect clusterer.nearest([1.0, 2.0]) fails :wrong_length(1, 2)
  expect clusterer.nearest([F64.nan()]) fails :not_finite(0)
}

test "no centre is nearer than the one that's found, in a tree of several levels" {
  var rng = random.new(7)
  vectors = List.filled_by(700, _ => List.filled_by(5, _ => rng.float()))
  clusterer = clustered(vectors[..600], 400)
  clusters = clusterer.clusters()
  for vector in vectors[550..650] {
    found = clusterer.nearest(vector) else panic("there are clusters")
    distances = clusters.map(cluster => plain.distance(cluster.centre, vector))
    expect found.distance.is_near(distances[found.index], 1e-14)
    expect distances.all(distance => distance >= distances[found.index])
  }
}

// The claim on `nearest` leaves these out.
test "the nearest cluster is found where the squares of distances overflow or underflow" {
  power = each(-1000, -600, -465, 512, 1020)
  var rng = random.new(8)
  vectors = List.filled_by(120, _ => List.filled_by(3, _ => rng.normal()))
  scaled = vectors.map(vector => vector.map(value => value.ldexp(power)))
  clusterer = clustered(scaled[..100], 60)
  centres = clusterer.clusters().map(cluster => cluster.centre.map(value => value.ldexp(-power)))
  for i in 80..120 {
    found = clusterer.nearest(scaled[i]) else panic("there are clusters")
    distances = centres.map(centre => plain.distance(centre, vectors[i]))
    expect distances.find_min_by(distance => distance) == found.index
    expect found.distance.ldexp(-power).is_near(distances[found.index], 1e-14)
  }
}

test "the nearest cluster is found even if every distance is beyond the largest float" {
  clusterer = clustered([[-1.7e308], [-1e308]], 2)
  expect clusterer.nearest([1e308]) == Nearest { index: 1, distance: F64.infinity() }
}

// A power of two changes no digits, so the textbook distance can judge the scaled-down vectors.
fn nearest_when_scaled_down(clusters: [Cluster], vector: [F64]) -> Int {
  small = vector.map(value => value.ldexp(-1023))
  clusters.find_min_by(cluster => {
    plain.distance(cluster.centre.map(value => value.ldexp(-1023)), small)
  }) else panic("there are clusters")
}

test "among the largest floats, nearest and add both choose the nearest cluster" {
  dimensions = each(1, 2, 8, 64)
  budget = each(4, 15)
  var rng = random.new(9)
  vectors = List.filled_by(100, _ => {
    List.filled_by(dimensions, _ => (2.0 * rng.float() - 1.0) * F64.max_value())
  })

  var clusterer = clustered(vectors[..1], budget)
  for vector in vectors[1..] {
    (before, threshold) = (clusterer.clusters(), clusterer.threshold)
    nearest = nearest_when_scaled_down(before, vector)
    expect clusterer.nearest(vector)?.index == nearest

    clusterer.add(vector)
    if clusterer.threshold == threshold and clusterer.cluster_count() == before.size {
      expect clusterer.clusters()[nearest].count == before[nearest].count + 1
    }
  }
}

test "200 distinct vectors of very different sizes are kept exactly, with a budget of 400" {
  var rng = random.new(1)
  sites = List.filled_by(200, _ => {
    size = (20.0 * rng.float()).exp()
    List.filled_by(2, _ => size * rng.normal())
  })

  clusterer = clustered(List.filled_by(6000, _ => sites[rng.below(sites.size)]), 400)
  expect clusterer.clusters().filter(cluster => cluster.radius > 0.0).sum(each => each.count) == 0
}

test "a sensor that always reports a huge 'no data' value doesn't blur the others' readings" {
  var rng = random.new(1)
  sites = List.filled_by(200, _ => {
    size = (20.0 * rng.float()).exp()
    List.filled_by(2, _ => size * rng.normal()) + [9.97e36]
  })

  clusterer = clustered(List.filled_by(6000, _ => sites[rng.below(sites.size)]), 400)
  expect clusterer.clusters().filter(cluster => cluster.radius > 0.0).sum(each => each.count) == 0
}
