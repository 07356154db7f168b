// Checks what a caller sees of the strays.
import birch { Cluster, Clusterer }
import random
import ../plain
import ./rows { Row, expect_clusters, items_near, ordinary_in, strays_in }
import ./streams {
  Shape, add_readings, five_states, new_clusterer, on_a_line, reading_at, states_then_wild,
  vector_at,
}

const survivors: List<Row> = [
  (1000, 0.0, 0.0),
  (1000, 10.0, 0.0),
  (1000, 20.0, 0.0),
  (1, 1000.0, 0.0),
  (1, 2000.0, 0.0),
]

test "wild readings are pooled, and the states stay apart" {
  clusterer = on_a_line(states_then_wild(6), 8, 0.01)
  expect_clusters(clusterer, survivors, strays: (4, 4500.0, 1118.034))
  expect clusterer.threshold == 0.0
}

fn as_vector(value: F64) -> List<F64> { [value] }

test "with no share given, wild readings still merge the states" {
  var clusterer = Clusterer<F64>.new(as_vector, dimensions: 1, max_clusters: 8)
  for value in states_then_wild(6) { clusterer.add(value) }
  expect clusterer.clusters().any(cluster => cluster.count == 3001)
  expect clusterer.clusters().all(cluster => not cluster.is_strays)
}

test "an item at the strays' centre isn't nearest to them, and doesn't join them" {
  var clusterer = on_a_line(states_then_wild(6), 8, 0.01)
  found = clusterer.nearest([4500.0]) else panic("there are clusters")
  expect clusterer.clusters()[found.index].centre == [2000.0] and found.distance == 2500.0

  clusterer.add([4500.0])
  expect_clusters(clusterer, survivors + [(1, 4500.0, 0.0)], strays: (4, 4500.0, 1118.034))
}

test "pooling again adds to the same strays" {
  clusterer = on_a_line(states_then_wild(6) + [7000.0, 8000.0, 9000.0], 8, 0.01)
  expect_clusters(clusterer, survivors, strays: (7, 6000.0, 2000.0))
  expect clusterer.threshold == 0.0
}

test "the strays may reach their share, and after that the other clusters coarsen" {
  var clusterer = on_a_line(List.filled(6, 0.0) + [100.0, 300.0], 2, 0.25)
  expect_clusters(clusterer, [(6, 0.0, 0.0)], strays: (2, 200.0, 100.0))
  expect clusterer.threshold == 0.0

  clusterer.add([210.0])
  expect_clusters(clusterer, [(7, 30.0, 73.4847)], strays: (2, 200.0, 100.0))
  expect clusterer.threshold > 0.0
}

test "nothing is pooled if the strays would be too many" {
  clusterer = on_a_line(List.filled(5, 0.0) + [100.0, 300.0], 2, 0.25)
  expect_clusters(clusterer, [(6, 16.6667, 37.2678), (1, 300.0, 0.0)], strays: none)
}

test "a budget of 1 has no room for strays" {
  clusterer = on_a_line(List.filled(9, 0.0) + [100.0], 1, 0.5)
  expect_clusters(clusterer, [(10, 10.0, 30.0)], strays: none)
}

test "five states stay apart though one reading in 1,000 is wild" {
  set_time_limit(120s)
  var rng = random.new(1), clusterer = new_clusterer(4, each(10, 16, 64, 256), 0.01)
  add_readings(edit clusterer, 400_000, 1000, edit rng)
  for state in five_states() { expect items_near(clusterer, state, 3.0) > 0 }
  expect clusterer.threshold < 5.0 and strays_in(clusterer.clusters()) <= 4000
}

// README.md gives this limit. Up to a quarter of the budget can be wild readings that are too few
// to pool, and coarsening frees another quarter.
test "among wild readings, states stay apart in a budget of twice their number and two more" {
  set_time_limit(120s)
  count = each(2, 5, 8, 20)
  var rng = random.new(each(0..5)), clusterer = new_clusterer(4, 2 * count + 2, 0.01)
  states =
    List.filled_by(count, at => List.filled_by(4, axis => 30.0 * F64((at >> (2 * axis)) % 4)))
  for at in 0..300_000 {
    is_wild = rng.chance(0.001)
    clusterer.add(reading_at(states, at, is_wild, edit rng))
  }

  for state in states { expect items_near(clusterer, state, 3.0) > 0 }
  expect clusterer.threshold < 5.0
}

fn pooling_order(cluster: Cluster, largest: Cluster) -> (Int, F64) {
  (cluster.count, -plain.distance(cluster.centre, largest.centre))
}

// A slow model of pooling, which takes one cluster at a time, and returns those that are left.
fn left_by_pooling(take ordinary: List<Cluster>, largest: Cluster, total: Int) -> List<Cluster> {
  while ordinary.size + 1 > total {
    at = ordinary.find_min_by(each => pooling_order(each, largest)) else panic("there are clusters")
    _ = ordinary.remove(at)
  }

  ordinary.sorted_by(cluster => cluster.centre[0])
}

// Any of the largest clusters may be the one that's measured from.
fn expect_pooled(ordinary: [Cluster], after: [Cluster]) {
  most = ordinary.map(each => each.count).max()
  left = after[..after.size - 1].sorted_by(cluster => cluster.centre[0])
  expect ordinary.any(largest => {
    largest.count == most and left == left_by_pooling(ordinary, largest, after.size)
  })
}

test "each item that overfills the budget pools what a slow model does, or else coarsens" {
  set_time_limit(120s)
  budget = each(2, 3, 4, 9, 40, 150)
  total = (3 * budget + 3) / 4
  var poolings = 0, refusals = 0
  for shape in Shape.all {
    for share in [0.0625, 0.5] {
      var rng = random.new(3), clusterer = new_clusterer(2, budget, share)
      for at in 0..1000 {
        item = Cluster { count: 1, centre: vector_at(shape, at, 2, edit rng), radius: 0.0 }
        (before, threshold) = (clusterer.clusters(), clusterer.threshold)
        clusterer.add(item.centre)
        after = clusterer.clusters()

        is_pooled = after.filter(each => each.is_strays) != before.filter(each => each.is_strays)
        is_coarsened = clusterer.threshold > threshold
        if not (is_pooled or is_coarsened) {
          expect before.size <= after.size <= budget
          continue
        }

        expect before.size == budget and after.size == total and is_pooled != is_coarsened

        ordinary = ordinary_in(before) + [item]
        counts = ordinary.map(each => each.count).sorted()
        strays = clusterer.count - counts.last_items(total - 1).sum()
        expect is_pooled == (F64(strays) <= share * F64(clusterer.count))

        if is_pooled {
          expect_pooled(ordinary, after)
          expect strays_in(after) == strays
          poolings += 1
        } else {
          refusals += 1
        }
      }
    }
  }

  expect poolings >= 10 and refusals >= 10
}

// Pools one cluster at a time until the share can't take the next, and returns the strays' count
// and mean. That's for a cut that's too deep to pool wholly, so some cluster always stops it.
fn pooled_in_part(before: [Cluster], largest: Cluster, limit: F64) -> (Int, List<F64>) {
  var pooled = before.filter(each => each.is_strays)
  ordinary = ordinary_in(before)
  for next in ordinary.sorted_by(each => pooling_order(each, largest)) {
    if F64(pooled.sum(each => each.count) + next.count) > limit { break }
    pooled.push(next)
  }

  centres = pooled.flat_map(each => List.filled(each.count, each.centre))
  (centres.size, if centres.is_empty() { [] } else { plain.mean(centres) })
}

fn expect_pooled_in_part(before: [Cluster], after: [Cluster], limit: F64) {
  ordinary = ordinary_in(before)
  most = ordinary.map(each => each.count).max()
  centre = after.first_where(each => each.is_strays)?.centre else []
  expect ordinary.filter(each => each.count == most).any(largest => {
    (count, mean) = pooled_in_part(before, largest, limit)
    count == strays_in(after) and plain.distance(mean, centre) <= 1e-9
  })
}

test "a cut pools what a slow model does, and only coarsens if that isn't enough" {
  shape = each(Shape.all)
  var rng = random.new(3), wholly = 0, partly = 0
  for share in [0.0625, 0.25, 0.5] {
    var full = new_clusterer(2, 150, share)
    for at in 0..1000 { full.add(vector_at(shape, at, 2, edit rng)) }

    // The stream may have used up the share, and a steady spell frees some.
    for _ in 0..500 { full.add([0.0, 0.0]) }
    before = full.clusters()
    ordinary = ordinary_in(before)
    counts = ordinary.map(each => each.count).sorted()
    limit = share * F64(full.count)

    for budget in 2..before.size by 3 {
      var clusterer = copy full
      clusterer.set_max_clusters(budget)
      after = clusterer.clusters()
      total = (3 * budget + 3) / 4
      expect after.size == total

      strays = full.count - counts.last_items(total - 1).sum()
      if F64(strays) <= limit {
        expect_pooled(ordinary, after)
        expect strays_in(after) == strays and clusterer.threshold == full.threshold
        wholly += 1
      } else {
        expect_pooled_in_part(before, after, limit)
        expect clusterer.threshold > full.threshold
        partly += 1
      }
    }
  }

  expect wholly >= 3 and partly >= 3
}

test "any floats keep the strays within their share, and leave a nearest cluster" (
  points: List<(F64, F64)>,
  room: u8,
  sixteenths: u8,
) {
  (budget, share) = (Int(room) % 8 + 1, F64(sixteenths % 9) / 16.0)
  var clusterer = new_clusterer(2, budget, share)
  for (x, y) in points {
    if not (x.is_finite() and y.is_finite()) { continue }
    for vector in [[0.0, 0.0], [0.0, 0.0], [x, y]] {
      clusterer.add(vector)
      clusters = clusterer.clusters()
      expect clusters.size <= budget and clusters.sum(each => each.count) == clusterer.count
      expect F64(strays_in(clusters)) <= share * F64(clusterer.count)
      expect clusterer.nearest(vector) is some(found) and not clusters[found.index].is_strays
    }
  }
}
