// Checks the memory that README.md gives. bench/memory.stet does that for much longer streams.
import random
import tasks
import ../bench/allowance
import ./streams { new_clusterer }

test "a stream that keeps filling the tree stays within a fixed amount of memory" {
  (budget, dimensions) = each((1000, 1), (1000, 4), (200, 64))
  limits = tasks.Limits { memory: allowance.for_summary(budget, dimensions) }
  accepted = tasks.isolated(limits, () => {
    var rng = random.new(3)
    var clusterer = new_clusterer(dimensions, budget)
    for i in 0..budget * 20 {
      clusterer.add(List.filled_by(dimensions, _ => F64(i) * rng.float()))
    }

    clusterer.count
  })

  expect accepted == budget * 20
}

test "values that keep halving stay within the memory that README.md gives" {
  budget = 1000
  accepted = tasks.isolated(tasks.Limits { memory: allowance.for_clusters(budget, 1) }, () => {
    var clusterer = new_clusterer(1, budget)
    for i in 0..budget { clusterer.add([0.5.powi(i)]) }
    clusterer.count
  })

  expect accepted == budget
}

// How fast a stream spreads or closes in decides how lopsided its splits are, and on which side.
test "memory stays within its bound however fast the values rise or fall" {
  ratio = each(0.5, 0.7, 0.9, 1.0, 1.1, 1.4, 2.0)
  scatter = each(0.0, 1.0)
  share = each(0.0, 0.5)
  (budget, dimensions) = each((600, 1), (600, 3), (300, 17), (16, 129), (1, 4097))
  items = budget * 3 / 2 + 1

  limits = tasks.Limits { memory: allowance.for_summary(budget, dimensions) }
  accepted = tasks.isolated(limits, () => {
    var rng = random.new(1), clusterer = new_clusterer(dimensions, budget, share)
    for at in 0..items {
      clusterer.add(
        List.filled_by(dimensions, _ => ratio.powi(at) * (1.0 + scatter * rng.normal()))
      )
    }

    clusterer.count
  })

  expect accepted == items
}

// The limit only has room for one summary at the old budget, so each cut has to give memory back.
test "after a cut, a summary's memory is within the bound for its new budget" {
  set_time_limit(120s)
  (large, small, dimensions) = each((600, 2, 1), (600, 40, 3), (200, 16, 129))
  share = each(0.0, 0.5)
  summaries = 40

  memory =
    allowance.for_summary(large, dimensions) + summaries * allowance.for_summary(small, dimensions)
  kept = tasks.isolated(tasks.Limits { memory }, () => {
    var rng = random.new(1)
    List.filled_by(summaries, _ => {
      var clusterer = new_clusterer(dimensions, large, share)
      for _ in 0..large { clusterer.add(List.filled(dimensions, 0.0)) }
      for _ in 1..large { clusterer.add(List.filled_by(dimensions, _ => rng.float())) }
      clusterer.set_max_clusters(small)
      clusterer
    }).size
  })

  expect kept == summaries
}

type Question = clusters | nearest | nearest_to_remote

test "reading a full tree only adds the memory of the answer" {
  question = each(Question.all)
  ratio = each(0.5, 1.0, 2.0)
  (budget, dimensions) = each((600, 1), (600, 3), (300, 17), (300, 129), (16, 129), (1, 4097))

  answer_size = if question == :clusters { allowance.for_list(budget, dimensions) } else { 0 }
  limits = tasks.Limits { memory: allowance.for_summary(budget, dimensions) + answer_size }
  is_answered = tasks.isolated(limits, () => {
    var rng = random.new(1), clusterer = new_clusterer(dimensions, budget)
    for at in 0..budget {
      clusterer.add(List.filled_by(dimensions, _ => ratio.powi(at) * (1.0 + rng.float())))
    }

    match question {
      :clusters => clusterer.clusters().size == budget
      :nearest => clusterer.nearest(List.filled(dimensions, 0.0)) is not none
      :nearest_to_remote => clusterer.nearest(List.filled(dimensions, -F64.max_value())) is not none
    }
  })

  expect is_answered
}

test "a very remote item doesn't take nearest past the memory that README.md gives" {
  (budget, dimensions) = (300, 128)
  limits = tasks.Limits { memory: allowance.for_summary(budget, dimensions) }
  found = tasks.isolated(limits, () => {
    var rng = random.new(1), clusterer = new_clusterer(dimensions, budget)
    for _ in 0..budget { clusterer.add(List.filled_by(dimensions, _ => rng.float())) }
    clusterer.nearest(List.filled(dimensions, F64.max_value()))
  })

  expect found?.distance == F64.infinity()
}

test "a grouping's memory stays within its bound, however many groups are allowed" {
  (budget, dimensions) = each((260, 1), (260, 3), (65, 129), (1, 4097))
  var rng = random.new(1), clusterer = new_clusterer(dimensions, budget)
  for _ in 0..budget { clusterer.add(List.filled_by(dimensions, _ => rng.float())) }

  // Nearly as many groups as clusters take most memory.
  spread = clusterer.grouping(1).groups[0].radius
  max_groups = each(1, max(budget - 1, 1), 1_000_000_000_000)
  reach = spread * each(0.0, 0.001, 0.1, 0.66)

  limits = tasks.Limits { memory: allowance.for_grouping(budget, dimensions) }
  size = tasks.isolated(limits, () => clusterer.grouping(max_groups, reach: reach).groups.size)
  expect 1 <= size <= min(max_groups, budget)
}
