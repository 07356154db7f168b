// Checks that groups which are far apart stay apart, wherever they lie, if the budget has room.
import birch { Budget }
import random { Rng }
import ./streams { new_clusterer }

const group_count = 200

// Each group fills a cube with sides of at most 1, and the layouts put the cubes much farther
// apart.
const spacing = 1e6

type Layout = even | heavy_tailed | with_outliers | many_sizes | two_hot

fn site_of(layout: Layout, group: Int, dimensions: Size, edit rng: Rng) -> List<F64> {
  size = (15.0 * rng.float()).exp()
  List.filled_by(
    dimensions,
    axis => spacing * match layout {
      :even => rng.float()
      :heavy_tailed => rng.normal() / rng.normal()
      :with_outliers => if group % 20 == 0 { 1e6 * rng.normal() } else { rng.float() }
      :many_sizes => size * rng.normal()
      :two_hot => F64(Int(axis == group % dimensions or axis == group / dimensions % dimensions))
    },
  )
}

// Visits the groups at random, and returns how many items end in a cluster that's wider than one.
fn items_mixed(layout: Layout, dimensions: Size, side: F64, budget: Budget, items: Int) -> Int {
  var rng = random.new(6), clusterer = new_clusterer(dimensions, budget)
  sites = List.filled_by(group_count, group => site_of(layout, group, dimensions, edit rng))
  for _ in 0..items {
    clusterer.add(sites[rng.below(group_count)].map(value => value + side * rng.float()))
  }

  half_diagonal = side * F64(dimensions).sqrt() / 2.0
  clusterer.clusters().filter(cluster => cluster.radius > half_diagonal).sum(each => each.count)
}

test "far-apart groups aren't mixed while they take at most two thirds of the budget" {
  set_time_limit(120s)
  layout = each(Layout.all)
  dimensions = each(2, 24)
  side = each(0.0, 1.0)
  budget = each(300, 400)
  expect items_mixed(layout, dimensions, side, budget, 4000) == 0
}

test "a long stream from the same groups doesn't end up mixing them" {
  set_time_limit(120s)
  expect items_mixed(:many_sizes, 16, 10_000.0, 300, 300_000) == 0
}
