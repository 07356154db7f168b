// Checks every rule of a grouping on many summaries, with plain arithmetic on `clusters()`.
import birch { Cluster, Clusterer, Group }
import math
import random
import ../plain
import ./streams { Shape, new_clusterer, vector_at }

data Request { max_groups: Int, least_count: Int, reach: F64 }

// Everything is divided by `scale` first, so that plain arithmetic works at the ends of the floats.
fn scaled(vector: [F64], scale: F64) -> List<F64> { vector.map(value => value / scale) }

fn expect_made_of(group: Group, members: [Cluster], scale: F64) {
  expect not members.is_empty() and group.count == members.sum(member => member.count)

  mean = List.filled_by(group.centre.size, axis => {
    math.exact_sum(members.map(each => F64(each.count) * (each.centre[axis] / scale)))
      / F64(group.count)
  })

  squares = math.exact_sum(members.map(each => {
    F64(each.count)
      * ((each.radius / scale).powi(2) + plain.distance(scaled(each.centre, scale), mean).powi(2))
  }))

  radius = (squares / F64(group.count)).sqrt()
  rounding = 1e-14 * (radius + mean.sum(value => value.abs()))
  expect plain.distance(scaled(group.centre, scale), mean) <= rounding
  expect (group.radius / scale).is_near(radius, rounding)
}

fn expect_rules(clusterer: Clusterer<List<F64>>, request: Request, scale: F64 = 1.0) {
  Request { max_groups, least_count, reach } = request
  before = clusterer
  grouping = clusterer.grouping(max_groups, least_count, reach * scale)
  expect clusterer == before
    and grouping == clusterer.grouping(max_groups, least_count, reach * scale)

  (clusters, groups) = (clusterer.clusters(), grouping.groups)
  expect groups.size <= max_groups and grouping.group_of.size == clusters.size
  expect groups.is_sorted_by(group => (-group.count, group.centre))

  var members = List.filled(groups.size, List<Cluster>()), aside = List<Cluster>()
  var is_settled = true
  for at, cluster in clusters {
    expect (grouping.group_of[at] is none) == (cluster.is_strays or cluster.count < least_count)
    own = grouping.group_of[at] else {
      aside.push(cluster)
      continue
    }

    members[own].push(cluster)
    distances = groups.map(group => {
      plain.distance(scaled(cluster.centre, scale), scaled(group.centre, scale))
    })

    if groups.size < max_groups { expect distances[own] <= reach * (1.0 + 1e-12) }
    if distances.any(distance => distance < distances[own] * (1.0 - 1e-12)) { is_settled = false }

    label = grouping.label(cluster.centre) else panic("there are groups")
    expect distances.all(distance => distances[label.index] <= distance * (1.0 + 1e-12))
    expect (label.distance / scale).is_near(distances[label.index], 1e-12 * (1.0 + distances[own]))
  }

  expect grouping.is_settled == is_settled and (is_settled or reach > 0.0)
  for at, group in groups { expect_made_of(group, members[at], scale) }
  expect (grouping.set_aside is none) == aside.is_empty()
  if grouping.set_aside is some(group) { expect_made_of(group, aside, scale) }
}

test "the rules hold on streams of every shape" {
  shape = each(Shape.all)
  (dimensions, budget, share) = each((1, 12, 0.0), (2, 40, 0.1), (5, 90, 0.0), (2, 400, 0.02))
  var rng = random.new(budget), clusterer = new_clusterer(dimensions, budget, share)
  for at in 0..1000 { clusterer.add(vector_at(shape, at, dimensions, edit rng)) }

  spread = clusterer.grouping(1).groups[0].radius
  for (max_groups, least_count, reach) in [
    (1, 1, 0.0),
    (7, 1, 0.0),
    (7, 3, 0.1),
    (7, 1, 1.0),
    (30, 2, 0.5),
    (1000, 4, 0.2),
  ] {
    expect_rules(clusterer, Request { max_groups, least_count, reach: reach * spread })
  }
}

test "the rules hold on a small grid, which is full of ties, at any scale" (
  points: List<(u8, u8, u8)>,
  room: u8,
  places: u8,
  halves: u8,
) {
  for scale in [1.0, (2.0).powi(-1000), (2.0).powi(1020)] {
    var clusterer = new_clusterer(2, Int(room) % 24 + 1, 0.25)
    for (x, y, copies) in points.first_items(60) {
      for _ in 0..=copies % 4 { clusterer.add([F64(x % 7) * scale, F64(y % 4) * scale]) }
    }

    reach = F64(halves % 8) / 2.0
    request = Request { max_groups: Int(places) % 9 + 1, least_count: Int(places) % 2 + 1, reach }
    expect_rules(clusterer, request, scale)
  }
}

test "any floats are counted once, in at most k groups" (
  points: List<(F64, F64)>,
  places: u8,
  reach: F64,
) {
  var clusterer = new_clusterer(2, 20, 0.1)
  for (x, y) in points {
    if x.is_finite() and y.is_finite() { clusterer.add([x, y]) }
  }

  max_groups = Int(places) % 8 + 1
  grouping = clusterer.grouping(max_groups, reach: if reach.is_nan() { 0.0 } else { reach.abs() })
  expect grouping.groups.size <= max_groups
  expect grouping.groups.sum(group => group.count) + (grouping.set_aside?.count else 0)
    == clusterer.count
}

test "narrow sets that are far apart are the groups, however unequal their counts" {
  (sets, dimensions) = each((2, 1), (5, 1), (9, 2), (20, 3))
  scale = each(5e-324, 1e-300, 1.0, 5e304)
  var rng = random.new(sets), clusterer = new_clusterer(dimensions + 1, 1000)

  // Each set is up to 30 wide, and the gaps between them are 61. The last axis never varies.
  for set in 0..sets {
    for offset in [0, 30, 1 + rng.below(29), 1 + rng.below(29)] {
      steps = List.filled_by(dimensions, axis => {
        if axis == 0 { 91 * (set / dimensions) + offset } else { 61 * (set % dimensions) }
      })

      for _ in 0..1 << rng.below(9) {
        clusterer.add(steps.map(step => F64(step) * scale) + [1e300])
      }
    }
  }

  grouping = clusterer.grouping(each(sets, sets + 1, 1000), reach: 30.0 * scale)
  expect grouping.groups.size == sets and grouping.is_settled
  for at, cluster in clusterer.clusters() {
    group = grouping.groups[try grouping.group_of[at]]
    expect plain.distance(
      scaled(cluster.centre[..dimensions], scale),
      scaled(group.centre[..dimensions], scale),
    ) <= 30.001
  }
}

test "what's set aside has no influence on the groups" {
  var rng = random.new(1), calm = new_clusterer(2, 2000), wild = new_clusterer(2, 2000)
  points = List.filled_by(400, at => [F64(at % 20), F64(at / 20)].list())
  for point in points {
    for _ in 0..2 {
      calm.add(point)
      wild.add(point)
    }

    wild.add([1e300 * rng.normal(), 20.0 * rng.float()])
  }

  kept = wild.clusters().filter(cluster => cluster.count >= 2)
  expect kept != calm.clusters()
    and kept.sorted_by(each => each.centre) == calm.clusters().sorted_by(each => each.centre)

  (max_groups, reach) = each((7, 0.0), (50, 4.0))
  expect wild.grouping(max_groups, 2, reach).groups == calm.grouping(max_groups, 2, reach).groups
}

test "a radius is finite though that of some of its clusters together wouldn't be" {
  huge = F64.max_value()
  var clusterer = new_clusterer(9, 8)
  for value in [-huge, huge / 4.0, huge] { clusterer.add(List.filled(9, value)) }
  for _ in 0..1000 { clusterer.add(List.filled(9, huge / 2.0)) }

  grouping = clusterer.grouping(1, least_count: each(1, 2000))
  all = grouping.set_aside else grouping.groups[0]
  expect_made_of(all, clusterer.clusters(), scale: huge)
}
