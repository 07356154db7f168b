// Checks that sites which are far apart stay apart, wherever they lie, if the budget has room.
import birch { Budget, Cluster, Clusterer }
import random { Rng }
import ./streams { new_clusterer }

const site_count = 200

// Each site fills a cube with sides of at most 1, and the layouts put the cubes much farther
// apart.
const spacing = 1e6

// What some sensors report when they have no reading.
const no_data = 9.97e36

type Layout = even | heavy_tailed | with_outliers | many_sizes | two_hot | few_blank | most_blank

fn centre_of(layout: Layout, site: Int, dimensions: Size, edit rng: Rng) -> List<F64> {
  size = (15.0 * rng.float()).exp()
  List.filled_by(
    dimensions,
    axis => spacing * match layout {
      :even => rng.float()
      :heavy_tailed => rng.normal() / rng.normal()
      :with_outliers => if site % 20 == 0 { 1e6 * rng.normal() } else { rng.float() }
      :many_sizes => size * rng.normal()
      :two_hot => F64(Int(axis == site % dimensions or axis == site / dimensions % dimensions))
      :few_blank => if rng.chance(0.1) { no_data } else { size * rng.normal() }
      :most_blank => if axis == 0 and site % 5 > 0 { no_data } else { size * rng.normal() }
    },
  )
}

// Visits the sites at random.
fn visited(
  layout: Layout,
  dimensions: Size,
  side: F64,
  budget: Budget,
  items: Int,
  sites: Size = site_count,
) -> Clusterer<List<F64>> {
  var rng = random.new(6), clusterer = new_clusterer(dimensions, budget)
  centres = List.filled_by(sites, site => centre_of(layout, site, dimensions, edit rng))
  for _ in 0..items {
    clusterer.add(centres[rng.below(sites)].map(value => value + side * rng.float()))
  }

  clusterer
}

// Returns how many items are in a cluster that's wider than one site.
fn items_mixed(clusterer: Clusterer<List<F64>>, side: F64) -> Int {
  half_diagonal = side * F64(clusterer.dimensions).sqrt() / 2.0
  clusterer.clusters().filter(cluster => cluster.radius > half_diagonal).sum(each => each.count)
}

test "far-apart sites aren't mixed while they take at most two thirds of the budget" {
  set_time_limit(120s)
  layout = each(Layout.all)
  dimensions = each(2, 24)
  side = each(0.0, 1.0)
  budget = each(300, 400)
  expect items_mixed(visited(layout, dimensions, side, budget, 4000), side) == 0
}

test "a long stream from the same sites doesn't end up mixing them" {
  set_time_limit(120s)
  expect items_mixed(visited(:many_sizes, 16, 10_000.0, 300, 300_000), 10_000.0) == 0
}

test "a deep cut doesn't mix sites that take at most two thirds of the new budget" {
  set_time_limit(120s)
  layout = each(Layout.all)
  dimensions = each(2, 24)
  budget = each(3, 15, 48, 300)
  var clusterer = visited(layout, dimensions, 1.0, 1500, 1500, sites: budget * 2 / 3)
  clusterer.set_max_clusters(budget)
  expect items_mixed(clusterer, 1.0) == 0
}

// These are near enough to overlap along most directions, so many clusters' neighbours are in
// another site. A cut that's made in one stage mixes them.
test "a deep cut doesn't mix unequal sites on a grid" {
  set_time_limit(120s)
  budget = each(24, 48, 96)
  sites = budget * 2 / 3
  var rng = random.new(each(0..3)), clusterer = new_clusterer(24, 3000)
  for _ in 0..3000 {
    site = rng.below(rng.below(sites) + 1)
    clusterer.add(List.filled_by(24, axis => 10.0 * F64((site >> (2 * axis)) % 4) + rng.float()))
  }

  clusterer.set_max_clusters(budget)
  expect items_mixed(clusterer, 1.0) == 0
}

test "a dimension that never varies doesn't affect the clusters, whatever its value" (
  constant: F64,
  seed: u16,
) {
  if not constant.is_finite() { return }
  var rng = random.new(seed), near = new_clusterer(3, 40), far = new_clusterer(3, 40)
  for _ in 0..150 {
    (x, y) = (rng.normal(), rng.normal())
    near.add([x, y, 0.0])
    far.add([x, y, constant])
  }

  expect far.threshold == near.threshold
  expect far.clusters() == near.clusters().map(cluster => {
    Cluster { ..cluster, centre: cluster.centre[..2] + [constant] }
  })
}

// Along any one direction, these sites overlap. So do the branches of the tree.
test "1,000 sites in 64 dimensions stay apart in a budget of 1,500" {
  set_time_limit(120s)
  var rng = random.new(each(1..=10)), clusterer = new_clusterer(64, 1500)
  centres = List.filled_by(1000, _ => List.filled_by(64, _ => rng.float()))
  for _ in 0..10_000 {
    clusterer.add(centres[rng.below(centres.size)].map(value => value + 0.06 * rng.normal()))
  }

  // A site's radius is 0.48. They're over 2 apart, and nothing merges from beyond twice this.
  expect clusterer.threshold < 0.8
}

type Arrival = at_random | in_turn | uneven | before_a_cut

// These leave little room between sites, beside their width, once they're in many dimensions.
type Crowding = cube | corners | sparse | clumps

fn crowded_centre(crowding: Crowding, site: Int, dimensions: Size, edit rng: Rng) -> List<F64> {
  List.filled_by(dimensions, axis => match crowding {
    :cube => rng.float()
    :corners => F64(rng.below(2))
    :sparse => if rng.chance(0.25) { 1.0 + rng.float() } else { 0.0 }
    :clumps => 100.0 * F64(Int(axis == site % 2)) + rng.float()
  })
}

fn least_gap(centres: [List<F64>]) -> F64 {
  var least = F64.infinity()
  for at, centre in centres {
    for other in centres[..at] {
      var squares = 0.0
      for axis, value in centre { squares += (value - other[axis]) * (value - other[axis]) }
      least = min(least, squares)
    }
  }

  least.sqrt()
}

test "in many dimensions, sites that are four radii apart keep the threshold near their radius" {
  set_time_limit(120s)
  crowding = each(Crowding.all)
  arrival = each(Arrival.all)
  (dimensions, sites) = each((48, 40), (48, 1200), (160, 600))
  var rng = random.new(sites)
  centres = List.filled_by(sites, site => crowded_centre(crowding, site, dimensions, edit rng))
  radius = least_gap(centres) / 4.0
  noise = radius / F64(dimensions).sqrt()

  budget = sites * 3 / 2
  var clusterer =
    new_clusterer(dimensions, if arrival == :before_a_cut { 3 * budget } else { budget })
  for at in 0..sites * 8 {
    site = match arrival {
      :at_random | :before_a_cut => rng.below(sites)
      :in_turn => at % sites
      :uneven => rng.below(rng.below(sites) + 1)
    }

    clusterer.add(centres[site].map(value => value + noise * rng.normal()))
  }

  // Two sites would need about twice their radius to merge.
  clusterer.set_max_clusters(budget)
  expect clusterer.threshold <= 1.25 * radius
}
