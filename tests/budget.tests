// Checks what a caller sees of a change of budget, on examples.
import birch { BadBudget, Clusterer }
import random
import ../plain
import ./rows { Row, expect_clusters, items_near, ordinary_rows, strays_row }
import ./streams {
  Shape, add_readings, five_states, new_clusterer, on_a_line, states_then_wild, vector_at,
}

test "a larger budget makes room for later items, and one that fits changes nothing else" {
  var clusterer = on_a_line([0.0, 10.0, 20.0, 30.0], budget: 4)
  clusterer.set_max_clusters(8)
  for value in [40.0, 50.0, 60.0, 70.0] { clusterer.add([value]) }
  expect ordinary_rows(clusterer) == List.filled_by(8, at => (1, 10.0 * F64(at), 0.0))
  expect clusterer.threshold == 0.0

  before = clusterer.clusters()
  for budget in [each(1_000_000_000_000, Int.max_value()), 8] {
    clusterer.set_max_clusters(budget)
    expect clusterer.max_clusters == budget and clusterer.clusters() == before
  }
}

test "a budget below 1 is refused, and changes nothing" {
  var clusterer = on_a_line(List.filled_by(each(0, 8), at => 10.0 * F64(at)))
  before = clusterer
  budget = each(0, -3, Int.min_value())
  expect clusterer.set_max_clusters(budget) fails :below_one(found) and found == budget
  expect clusterer == before and clusterer.max_clusters == 8
}

expect "{BadBudget.below_one(-3)}" == "the budget is -3, and should be at least 1"

expect "{BadBudget.no_room_for_strays}"
  == "the budget is 1, and should be at least 2 since the strays take a place"

const three_pairs = [0.0, 1.0, 100.0, 101.0, 200.0, 201.0]

test "clusters merge once they don't fit, and a larger budget doesn't split them again" {
  var clusterer = on_a_line(three_pairs)
  (before, grouping) = (clusterer.clusters(), clusterer.grouping(6))
  clusterer.set_max_clusters(6)
  expect clusterer.clusters() == before and before.size == 6 and clusterer.threshold == 0.0

  clusterer.set_max_clusters(4)
  pairs: List<Row> = [(2, 0.5, 0.5), (2, 100.5, 0.5), (2, 200.5, 0.5)]
  threshold = clusterer.threshold
  expect ordinary_rows(clusterer) == pairs and 0.5 <= threshold < 1.0
  expect grouping.groups.map(group => group.centre[0]) == three_pairs[..]

  clusterer.set_max_clusters(100)
  for value in [300.0, 400.0] { clusterer.add([value]) }
  expect ordinary_rows(clusterer) == pairs + [(1, 300.0, 0.0), (1, 400.0, 0.0)]
  expect clusterer.threshold == threshold
}

test "a budget of 1 leaves one cluster, whatever the share" {
  var clusterer = on_a_line(three_pairs, share: each(0.0, 0.5))
  clusterer.set_max_clusters(1)
  expect ordinary_rows(clusterer) == [(6, 100.5, 81.6512)] and strays_row(clusterer) is none
}

test "a cut pools the smallest clusters if the share allows" {
  var clusterer = on_a_line(states_then_wild(5), share: 0.01)
  clusterer.set_max_clusters(5)
  expect ordinary_rows(clusterer) == [(1000, 0.0, 0.0), (1000, 10.0, 0.0), (1000, 20.0, 0.0)]
  expect strays_row(clusterer) == (5, 3000.0, 1414.2136) and clusterer.threshold == 0.0
}

test "if the share can't take the whole cut, it pools what it can and the rest merge" {
  var clusterer = on_a_line(states_then_wild(5), share: 0.001)
  clusterer.set_max_clusters(5)
  expect ordinary_rows(clusterer) == [(3000, 10.0, 8.165), (1, 1000.0, 0.0), (1, 2000.0, 0.0)]
  expect strays_row(clusterer) == (3, 4000.0, 816.4966) and clusterer.threshold > 0.0
}

test "a cut pools a single cluster, though that frees no place" {
  values = List.filled(4, 0.0) + List.filled(4, 2.0) + List.filled(3, 100.0) + [500.0]
  var clusterer = on_a_line(values, share: 0.125)
  clusterer.set_max_clusters(3)
  expect_clusters(clusterer, [(8, 1.0, 1.0), (3, 100.0, 0.0)], strays: (1, 500.0, 0.0))
  expect clusterer.threshold == 1.0

  found = try clusterer.nearest([500.0])
  expect clusterer.clusters()[found.index].centre == [100.0] and found.distance == 400.0
  expect clusterer.set_max_clusters(1) fails :no_room_for_strays
}

test "a cut fills the share that earlier strays have left" {
  states = List.filled_by(3000, at => [0.0, 10.0, 30.0][at % 3])
  var clusterer =
    on_a_line(states + [1000.0, 2000.0, 3000.0, 4000.0, 5000.0, 6000.0], share: 0.0017)
  expect strays_row(clusterer) == (4, 4500.0, 1118.034)

  clusterer.set_max_clusters(5)
  ordinary: List<Row> = [(2000, 5.0, 5.0), (1000, 30.0, 0.0), (1, 1000.0, 0.0)]
  expect_clusters(clusterer, ordinary, strays: (5, 4000.0, 1414.2136))
  expect clusterer.threshold == 5.0
}

test "a cut raises a starting threshold to half the distance between the centres that merge" {
  var clusterer = new_clusterer(1, 4, threshold: 5.0)
  for value in [0.0, 10.0, 100.0, 200.0, 300.0] { clusterer.add([value]) }
  far: List<Row> = [(1, 200.0, 0.0), (1, 300.0, 0.0)]
  expect_clusters(clusterer, [(2, 5.0, 5.0), (1, 100.0, 0.0)] + far, strays: none)
  expect clusterer.threshold == 5.0

  clusterer.set_max_clusters(3)
  expect_clusters(clusterer, [(3, 36.6667, 44.9691)] + far, strays: none)
  expect clusterer.threshold == 47.5
}

fn pairs_then_wild() -> Clusterer<List<F64>> {
  pairs = List.filled_by(3000, at => three_pairs[at % 6])
  on_a_line(pairs + [10_000.0, 20_000.0, 30_000.0], budget: 16, share: 0.01)
}

test "a cut pools three wild readings, and then merges just the pairs" {
  var clusterer = pairs_then_wild()
  clusterer.set_max_clusters(5)
  expect ordinary_rows(clusterer) == [(1000, 0.5, 0.5), (1000, 100.5, 0.5), (1000, 200.5, 0.5)]
  expect strays_row(clusterer) == (3, 20_000.0, 8164.9658) and 0.5 <= clusterer.threshold < 1.0
}

test "a cut to 2 still pools the wild readings, and a cut to 1 pools nothing" {
  var two = pairs_then_wild(), one = pairs_then_wild()
  two.set_max_clusters(2)
  expect ordinary_rows(two) == [(3000, 100.5, 81.6512)]
    and strays_row(two) == (3, 20_000.0, 8164.9658)

  one.set_max_clusters(1)
  expect ordinary_rows(one).map(row => row.0) == [3003] and strays_row(one) is none
}

test "once there are strays, a budget of 1 is refused, and one of 2 leaves them alone" {
  var clusterer = on_a_line(states_then_wild(5), share: 0.01)
  clusterer.set_max_clusters(5)
  before = clusterer
  expect clusterer.set_max_clusters(1) fails :no_room_for_strays
  expect clusterer == before

  clusterer.set_max_clusters(2)
  expect ordinary_rows(clusterer) == [(3000, 10.0, 8.165)]
    and strays_row(clusterer) == strays_row(before)
}

test "a budget that's changed before any item is as good as one given at the start" {
  shape = each(Shape.all)
  share = each(0.0, 0.5)
  var rng = random.new(1), changed = new_clusterer(1, 8, share), fresh = new_clusterer(1, 2, share)
  changed.set_max_clusters(2)
  for at in 0..200 {
    expect changed == fresh
    vector = vector_at(shape, at, 1, edit rng)
    changed.add(vector)
    fresh.add(vector)
  }
}

test "a cut merges the nearest clusters even among the largest floats" {
  var clusterer = on_a_line([-1.7e308, -1.6e308, 1.6e308, 1.7e308])
  clusterer.set_max_clusters(2)
  clusters = clusterer.clusters().sorted_by(cluster => cluster.centre[0])
  expect clusters.map(cluster => cluster.count) == [2, 2]
  for at, centre in [-1.65e308, 1.65e308] {
    expect clusters[at].centre[0].is_near(centre, 1e294)
    expect clusters[at].radius.is_near(5e306, 1e294)
  }
}

test "five states stay apart when a budget of 4,096 is cut to 16 or 8" {
  set_time_limit(120s)
  var rng = random.new(each(0..10)), large = new_clusterer(4, 4096)
  states = five_states()
  add_readings(edit large, 100_000, none, edit rng)

  for (budget, left) in [(16, 12), (8, 6)] {
    var clusterer = copy large, counts = List.filled(5, 0)
    clusterer.set_max_clusters(budget)
    for cluster in clusterer.clusters() {
      nearest = states.find_min_by(state => plain.distance(state, cluster.centre))
        else panic("there are states")
      counts[nearest] += cluster.count
    }

    expect clusterer.cluster_count() == left and clusterer.threshold < 4.0
    expect counts == List.filled(5, 20_000)
  }
}

test "one deep cut pools wild readings, and keeps five states apart" {
  set_time_limit(120s)
  period = each(1000, 10_000)
  var rng = random.new(each(0..10)), large = new_clusterer(4, 4096, 0.01)
  add_readings(edit large, 100_000, period, edit rng)

  for (budget, left) in [(16, 12), (64, 48)] {
    var clusterer = copy large
    clusterer.set_max_clusters(budget)
    expect clusterer.cluster_count() == left and clusterer.threshold < 4.0
    for state in five_states() { expect items_near(clusterer, state, 6.0) >= 19_000 }
  }
}

test "five states stay apart among wild readings while the budget goes down and up" {
  set_time_limit(120s)
  var rng = random.new(each(0..20)), clusterer = new_clusterer(4, 4096, 0.01)
  add_readings(edit clusterer, 100_000, 1000, edit rng)
  for _ in 0..20 {
    for budget in [16, 4096] {
      clusterer.set_max_clusters(budget)
      add_readings(edit clusterer, 5000, 1000, edit rng)
    }
  }

  expect clusterer.threshold < 4.0
  for state in five_states() { expect items_near(clusterer, state, 4.0) > 0 }
}

test "cutting a quarter at a time pools wild readings, and keeps five states apart" {
  set_time_limit(120s)
  var rng = random.new(1), clusterer = new_clusterer(4, 4096, 0.01)
  add_readings(edit clusterer, 100_000, 1000, edit rng)
  while clusterer.max_clusters > 16 {
    clusterer.set_max_clusters(max(16, clusterer.max_clusters * 3 / 4))
  }

  expect clusterer.threshold < 4.0
  for state in five_states() { expect items_near(clusterer, state, 3.0) > 0 }
}

type Step = add(F64, F64) | add_common(i8) | change(i8) | change_to_any(Int)

fn expect_change(edit clusterer: Clusterer<List<F64>>, budget: Int) {
  before = clusterer
  if budget < (if strays_row(before) is none { 1 } else { 2 }) {
    expect clusterer.set_max_clusters(budget) fails _
    expect clusterer == before
    return
  }

  clusterer.set_max_clusters(budget)
  expect clusterer.max_clusters == budget
  expect clusterer.count == before.count and clusterer.stray_share == before.stray_share
  if before.cluster_count() <= budget {
    expect clusterer.clusters() == before.clusters() and clusterer.threshold == before.threshold
  } else {
    expect clusterer.cluster_count() == (3 * budget + 3) / 4
  }

  // Merging is for good, so it never happens while the share has room for another cluster.
  if budget > 1 and clusterer.threshold > before.threshold {
    strays = strays_row(clusterer)?.0 else 0
    expect ordinary_rows(clusterer)
      .all(row => F64(strays + row.0) > before.stray_share * F64(before.count))
  }
}

test "any floats and budgets keep every item, within the budget that's in force" (
  steps: List<Step>,
  sixteenths: u8,
) {
  var clusterer = new_clusterer(2, 40, F64(sixteenths % 9) / 16.0)
  for step in steps {
    match step {
      :add(x, y) => if x.is_finite() and y.is_finite() { clusterer.add([x, y]) }
      :add_common(x) => for at in 0..8 { clusterer.add([F64(x), F64(at / 6)]) }
      :change(budget) => expect_change(edit clusterer, budget % 12)
      :change_to_any(budget) => expect_change(edit clusterer, budget)
    }

    clusters = clusterer.clusters()
    expect clusters.size <= clusterer.max_clusters
    expect clusters.sum(cluster => cluster.count) == clusterer.count
    expect clusters.all(cluster => cluster.is_strays or cluster.radius <= clusterer.threshold)
    expect (clusterer.nearest([0.0, 0.0]) is none) == (clusterer.count == 0)
  }
}

test "a cut by one makes room just as an item does, unless the share can take just part of it" {
  budget = each(1, 2, 7, 40, 300)
  share = each(0.0, 0.5)
  shape = each(Shape.all)
  var rng = random.new(2), cut = new_clusterer(2, budget + 1, share)
  var overfilled = new_clusterer(2, budget, share)
  for at in 0..=budget {
    vector = vector_at(shape, at, 2, edit rng)
    cut.add(vector)
    overfilled.add(vector)
  }

  cut.set_max_clusters(budget)
  if budget == 2 and share == 0.5 {
    expect strays_row(cut)?.0 == 1 and strays_row(overfilled) is none
  } else {
    expect cut == overfilled
  }
}
