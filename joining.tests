import random
import ./samples { copies, squares }

fn apart(clusters: [Summary]) -> Partition {
  Partition.new(clusters, List.filled_by(clusters.size, at => at), clusters.size)
}

fn members_of(partition: Partition) -> List<List<Size>> {
  partition.parts.map(part => part.members).sorted()
}

test "a small far cluster is joined before two large near ones, at any scale" {
  scale = each(5e-324, 1e-300, 1.0, 4e306)
  clusters = [copies([0.0], 100), copies([10.0 * scale], 100), copies([40.0 * scale], 1)]
  expect members_of(join_down(apart(clusters), 2)) == [[0], [1, 2]]
}

// A slow model, which tries every pair and measures the squares before and after.
fn plain_join(clusters: [Summary], target: Size) -> List<List<Size>> {
  var parts = copy apart(clusters).parts
  while parts.size > target {
    var best = (F64.infinity(), 0, 0)
    for j, b in parts {
      for i, a in parts[..j] {
        var both = copy a.summary
        both.absorb(b.summary)
        best = min(best, (squares(both) - squares(a.summary) - squares(b.summary), i, j))
      }
    }

    gone = parts.remove(best.2)
    parts[best.1].summary.absorb(gone.summary)
    parts[best.1].members.extend(gone.members)
  }

  parts.map(part => part.members.sorted()).sorted()
}

test "the joins are those that a search of every pair makes" {
  dimensions = each(1, 2, 20)
  target = each(1, 2, 7, 39, 40)
  var rng = random.new(target)
  clusters = List.filled_by(40, _ => {
    copies(List.filled_by(dimensions, _ => rng.normal()), 1 << rng.below(6))
  })

  expect members_of(join_down(apart(clusters), target)) == plain_join(clusters, target)
}

test "the joins are a full search's even if one cluster is every other's best partner" {
  crowds = each(0, 1, 3)
  target = each(1, 5, 25)
  var rng = random.new(target)
  clusters = List.filled_by(30, at => {
    code = List.filled_by(30, axis => F64(Int(axis == at and at >= crowds)) + 1e-3 * rng.float())
    copies(code, if at < crowds { 500 } else { 1 + rng.below(9) })
  })

  expect members_of(join_down(apart(clusters), target)) == plain_join(clusters, target)
}

test "a cheap join is passed over if it would leave a cluster beyond the reach" {
  clusters = [copies([0.0], 100), copies([10.0], 100), copies([21.0], 1)]
  expect members_of(join_within(apart(clusters), reach: 6.0)) == [[0, 1], [2]]
}

test "joining goes on until no two parts would be within the reach" {
  dimensions = each(1, 2, 5)
  reach = each(0.2, 1.0, 2.0)
  var rng = random.new(1)
  clusters = List.filled_by(80, _ => {
    copies(List.filled_by(dimensions, _ => rng.normal()), 1 << rng.below(6))
  })

  partition = join_within(apart(clusters), reach)
  expect partition.is_within(reach)
  for j, b in partition.parts {
    for a in partition.parts[..j] {
      var both = copy a.summary
      both.absorb(b.summary)
      expect (a.members + b.members).any(member => clusters[member].distance(both) > reach)
    }
  }
}
