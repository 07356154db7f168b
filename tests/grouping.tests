// Checks what a caller sees of a grouping, on examples.
import birch { Cluster, Group, Nearest }
import random
import sim
import tasks
import ../plain
import ./rows { group_rows, row_of }
import ./streams {
  add_readings, clustered, five_states, new_clusterer, on_a_line, states_then_wild,
}

const six_values = [0.0, 2.0, 2.0, 10.0, 12.0, 30.0]

test "five clusters make three groups, with the largest first" {
  clusterer = on_a_line(six_values)
  grouping = clusterer.grouping(3)
  expect group_rows(grouping.groups) == [(3, 1.3333, 0.9428), (2, 11.0, 1.0), (1, 30.0, 0.0)]
  expect clusterer.clusters().map(cluster => cluster.centre[0]) == [0.0, 2.0, 10.0, 12.0, 30.0]
  expect grouping.group_of == [0, 0, 1, 1, 2]
  expect grouping.set_aside is none and grouping.is_settled
}

test "one group has all the items" {
  grouping = on_a_line(six_values).grouping(1)
  expect group_rows(grouping.groups) == [(6, 9.3333, 10.2415)] and grouping.is_settled
}

test "with room to spare, each cluster is a group" {
  grouping = on_a_line(six_values).grouping(each(5, 1_000_000_000_000, Int.max_value()))
  expect grouping.groups.map(group => group.centre[0]) == [2.0, 0.0, 10.0, 12.0, 30.0]
  expect grouping.group_of == [1, 0, 2, 3, 4] and grouping.is_settled
}

test "equal counts are ordered axis by axis, and the two zeros are equal" {
  var clusterer = new_clusterer(2, 8)
  for point in [[1.0, -9.0], [-0.0, 5.0], [0.0, 1.0], [-1.0, 9.0]] { clusterer.add(point) }
  expect clusterer.grouping(4).group_of == [3, 2, 1, 0]
}

test "before any item, there are no groups and nothing is set aside" {
  grouping = on_a_line([]).grouping(3)
  expect grouping.groups.is_empty() and grouping.group_of.is_empty()
  expect grouping.set_aside is none and grouping.is_settled
  expect grouping.label([1.0]) is none
  expect grouping.label([F64.nan()]) fails :not_finite(0)
}

test "a label is the nearest group, and the first of two that tie" {
  grouping = on_a_line(six_values).grouping(3)
  expect grouping.label([20.5]) == Nearest { index: 1, distance: 9.5 }
  expect grouping.label([21.0]) == Nearest { index: 2, distance: 9.0 }
}

test "labelling refuses what adding would" {
  grouping = on_a_line(six_values).grouping(3)
  expect grouping.label([F64.nan()]) fails :not_finite(0)
  expect grouping.label([1.0, 2.0]) fails :wrong_length(1, 2)
}

test "add, nearest and label all refuse a vector for its length before its values" {
  var clusterer = clustered([[1.0, 2.0]], 4)
  grouping = clusterer.grouping(1)
  expect clusterer.add([F64.nan()]) fails :wrong_length(2, 1)
  expect clusterer.nearest([F64.nan()]) fails :wrong_length(2, 1)
  expect grouping.label([F64.nan()]) fails :wrong_length(2, 1)
  expect grouping.label([0.0, F64.infinity()]) fails :not_finite(1)
  expect clusterer.count == 1
}

test "a label is the nearest group even if every distance overflows" {
  grouping = on_a_line([-1.7e308, -1.6e308]).grouping(2)
  expect grouping.label([1.7e308]) == Nearest { index: 1, distance: F64.infinity() }
}

test "later adds don't change a grouping" {
  var clusterer = on_a_line(six_values)
  grouping = clusterer.grouping(3)
  for _ in 0..100 { clusterer.add([20.5]) }
  expect group_rows(grouping.groups) == [(3, 1.3333, 0.9428), (2, 11.0, 1.0), (1, 30.0, 0.0)]
  expect grouping.group_of == [0, 0, 1, 1, 2]
  expect grouping.label([20.5]) == Nearest { index: 1, distance: 9.5 }
}

fn asking_panics(max_groups: Int, least_count: Int, reach: F64 = 0.0) -> Bool {
  sim.allow_panics(1)
  tasks.isolated(() => {
    _ = new_clusterer(1, 8).grouping(max_groups, least_count, reach)
  }) catch stop {
    return stop.reason == :panic
  }

  false
}

test "asking panics on arguments that are out of range" {
  expect not asking_panics(1, 1, each(0.0, -0.0, F64.infinity()))
  expect asking_panics(1, 1, each(-1.0, -5e-324, F64.nan()))
  expect asking_panics(each(0, -1), 1)
  expect asking_panics(1, each(0, -1))
}

fn two_crowds_and_one() -> List<F64> { List.filled(100, 0.0) + List.filled(100, 10.0) + [40.0] }

test "one far item doesn't take a group from two crowds" {
  grouping = on_a_line(two_crowds_and_one()).grouping(2)
  expect group_rows(grouping.groups) == [(101, 10.297, 2.9703), (100, 0.0, 0.0)]
    and grouping.is_settled
}

test "a reach gives the far item its own group, and no more groups than it needs" {
  grouping = on_a_line(two_crowds_and_one()).grouping(each(2, 5), reach: 10.0)
  expect group_rows(grouping.groups) == [(200, 5.0, 5.0), (1, 40.0, 0.0)] and grouping.is_settled
}

test "an infinite reach makes one group" {
  grouping = on_a_line(two_crowds_and_one()).grouping(5, reach: F64.infinity())
  expect group_rows(grouping.groups) == [(201, 5.1741, 5.5624)] and grouping.is_settled
}

test "evenly spread clusters get the fewest groups that the reach allows" {
  var clusterer = new_clusterer(1, 100)
  for value in 0..100 { clusterer.add([F64(value)]) }

  (reach, fewest) =
    each((49.5, 1), (49.0, 2), (20.0, 3), (12.5, 4), (11.0, 5), (3.0, 15), (0.4, 100))
  size = clusterer.grouping(1000, reach: reach).groups.size
  expect fewest <= size <= fewest + fewest / 5
}

test "the strays are set aside, and take none of the places" {
  grouping = on_a_line(states_then_wild(6), share: 0.01).grouping(5)
  expect grouping.groups.map(group => group.centre[0]) == [0.0, 10.0, 20.0, 1000.0, 2000.0]
  expect row_of(try grouping.set_aside) == (4, 4500.0, 1118.034)
  expect grouping.group_of.size == 6 and grouping.group_of[5] is none and grouping.is_settled
}

test "clusters below the least count are set aside with the strays" {
  grouping = on_a_line(states_then_wild(6), share: 0.01).grouping(3, least_count: each(2, 1000))
  expect group_rows(grouping.groups) == [(1000, 0.0, 0.0), (1000, 10.0, 0.0), (1000, 20.0, 0.0)]
  expect row_of(try grouping.set_aside) == (6, 3500.0, 1707.8251) and grouping.is_settled
  expect grouping.label([3500.0]) == Nearest { index: 2, distance: 3480.0 }
}

test "a cut may pool what a grouping set aside, and doesn't change that grouping" {
  var clusterer = new_clusterer(2, 8, 0.25)
  for (count, point) in [(3, [0.0, 0.0]), (3, [6.0, 8.0]), (1, [60.0, 80.0]), (1, [-30.0, -40.0])] {
    for _ in 0..count { clusterer.add(point) }
  }

  earlier = clusterer.grouping(4, least_count: 2)
  clusterer.set_max_clusters(3)
  expect clusterer.clusters().last()
    == Cluster { count: 2, centre: [15.0, 20.0], radius: 75.0, is_strays: true }
  expect clusterer.threshold == 0.0

  expect earlier.groups == [
    Group { count: 3, centre: [0.0, 0.0], radius: 0.0 },
    Group { count: 3, centre: [6.0, 8.0], radius: 0.0 },
  ]
  expect earlier.set_aside == Group { count: 2, centre: [15.0, 20.0], radius: 75.0 }
  expect earlier.label([3.0, 4.0]) == Nearest { index: 0, distance: 5.0 }

  found = try clusterer.nearest([15.0, 20.0])
  expect clusterer.clusters()[found.index].centre == [6.0, 8.0] and found.distance == 15.0

  later = clusterer.grouping(1)
  expect later.groups == [Group { count: 6, centre: [3.0, 4.0], radius: 5.0 }]
  expect later.set_aside == earlier.set_aside
}

test "if no cluster is kept, there are no groups" {
  grouping = on_a_line(states_then_wild(6), share: 0.01).grouping(3, least_count: 1001)
  expect grouping.groups.is_empty() and grouping.is_settled
  expect grouping.label([3500.0]) is none
  expect grouping.group_of.size == 6 and grouping.group_of.all(group => group is none)
  expect row_of(try grouping.set_aside) == (3006, 16.9661, 173.6412)
}

test "the largest and smallest values are grouped like any others" {
  (values, centres, radius) = each(
    ([-1.7e308, -1.6e308, 1.6e308, 1.7e308], [-1.65e308, 1.65e308], 5e306),
    ([1e-300, 2e-300, 1.1e-299, 1.2e-299], [1.5e-300, 1.15e-299], 5e-301),
  )

  grouping = on_a_line(values).grouping(2)
  expect grouping.groups.size == 2 and grouping.is_settled
  for at, group in grouping.groups {
    expect group.count == 2 and (group.centre[0] / centres[at]).is_near(1.0, 1e-14)
    expect (group.radius / radius).is_near(1.0, 1e-14)
  }
}

test "sixteen colours fit a speckled picture closely" {
  var rng = random.new(each(1..=3)), clusterer = new_clusterer(3, 1000)
  picture = List.filled_by(256 * 256, at => {
    (x, y) = (at % 256, at / 256)
    levels: List<Int> = [x / 2, y / 4, if y < 128 { 200 } else { 40 }]
    levels.map(level => F64(if at % 300 == 299 { rng.below(256) } else { level }))
  })

  for pixel in picture { clusterer.add(pixel) }
  grouping = clusterer.grouping(16)
  expect grouping.groups.size == 16 and grouping.is_settled

  var squares = 0.0
  for pixel in picture { squares += (try grouping.label(pixel)).distance.powi(2) }
  expect (squares / F64(picture.size)).sqrt() < 12.5
}

test "five states are found among wild readings, and then a rare sixth" {
  set_time_limit(120s)
  var rng = random.new(1), clusterer = new_clusterer(4, each(64, 256), 0.01)
  add_readings(edit clusterer, 400_000, 1000, edit rng)

  five = clusterer.grouping(12, least_count: 5, reach: 12.0)
  expect five.groups.size == 5 and five.is_settled
  expect five.groups.all(group => group.count >= 78_000 and group.radius < 2.1)
  for state in five_states() {
    expect five.groups.any(group => plain.distance(group.centre, state) <= 0.1)
  }

  for _ in 0..200 { clusterer.add(List.filled_by(4, _ => 30.0 + rng.normal())) }
  six = clusterer.grouping(12, least_count: 5, reach: 12.0)
  expect six.groups.size == 6 and six.is_settled
  expect plain.distance(six.groups[5].centre, [30.0, 30.0, 30.0, 30.0]) <= 1.0
}
