// Joins parts two at a time, by Ward's rule: the pair that adds least to the squared distances.
import ./partition { Part, Partition, can_pool }
import ./summary { Count, Summary }

// A union is one or more of the parts, joined. It's known by the position of one of them, its
// `leader`, and `loss` is the greatest of the joins that made it.
type Union { part: Part, leader: Size, loss: (F64, F64) = (0.0, 0.0) }

// The union that `follower` led became part of `leader`'s.
type Join { leader: Size, follower: Size, loss: (F64, F64) }

spec fn are_unions_of(unions: [Union], partition: Partition) -> Bool {
  unions.sum(union => union.part.summary.count) <= Int.max_value() and every union in unions {
    union.part.fits(partition.clusters) and union.leader < partition.parts.size
  }
}

// Joins parts until only `target` are left, or no two would be within the reach together.
pub fn join_down(
  take partition: Partition,
  target: Count,
  reach: F64 = F64.infinity(),
) -> Partition {
  claim terminates
  claim identical(result.clusters, old partition.clusters)
  claim result.parts.size <= old partition.parts.size
  claim if reach == F64.infinity() { result.parts.size <= target }

  if partition.parts.size <= target { return partition }

  // Every join is found first, and then the dearest are undone until there are enough parts.
  var (leaders, joins) = all_joins(partition, reach)
  var owners = List<Size>.filled(partition.parts.size, 0), size = leaders.size
  for owner, leader in leaders { owners[leader] = owner }

  joins.sort_by(join => join.loss)
  for join in reverse joins {
    invariant owners.size == partition.parts.size and every owner in owners { owner < size }

    if size < target {
      owners[join.follower] = size
      size += 1
    } else {
      owners[join.follower] = owners[join.leader]
    }
  }

  Partition.new(partition.clusters, partition.owners.map(part => owners[part]), size)
}

// Joins parts until no two would be within the reach, and returns the last leaders and the joins.
//
// This follows a chain of best partners until two unions choose each other. Ward's rule would join
// those two sooner or later, since no other join can offer either a better partner. Looking for the
// best pair of all each time is far slower where many unions have the same partner.
fn all_joins(partition: Partition, reach: F64) -> (List<Size>, List<Join>) {
  proved require partition.parts.size >= 1

  spec total = partition.parts.size
  claim terminates
  claim result.0.size >= 1 and result.0.size + result.1.size == total
  claim every leader in result.0 { leader < total }
  claim every join in result.1 { join.leader < total and join.follower < total }
  claim if reach == F64.infinity() { result.0.size == 1 }

  // A search looks at every union, so the time grows with the square of their number.
  claim best_partner.calls.size <= 4 * total

  var unions =
    List.filled_by(partition.parts.size, at => Union { part: partition.parts[at], leader: at })
  var joins = List<Join>()

  // The first `alone` unions found no partner within the reach, but a later union may still choose
  // one. The chain runs from there to `tip`.
  var alone = 0, tip = 0
  while tip < unions.size and unions.size >= 2 {
    invariant 0 <= alone <= tip <= unions.size and unions.size >= 1
    invariant unions.size + joins.size == total and are_unions_of(unions, partition)
    invariant best_partner.calls.size <= 4 * joins.size + alone + tip
    decreases 4 * unions.size - alone - tip

    match best_partner(unions, tip, partition, reach) {
      none => {
        unions.swap(alone, tip)
        alone += 1
        tip = max(tip, alone)
      }
      some((partner, _)) if partner > tip => {
        tip += 1
        unions.swap(tip, partner)
      }
      some((partner, loss)) => {
        // The partner is just before the tip, unless rounding or the reach has upset the chain.
        if partner < alone {
          alone -= 1
          unions.swap(partner, alone)
        }

        unions.swap(max(partner, alone), tip - 1)
        joins.push(join_neighbours(edit unions, tip - 1, loss, of: partition))
        tip = max(tip - 2, alone)
      }
    }
  }

  (unions.map(union => union.leader), joins)
}

// Joins the union at `at` and the next one, and puts the result last. Earlier unions stay in place.
fn join_neighbours(edit unions: List<Union>, at: Size, loss: (F64, F64), of: Partition) -> Join {
  proved require at + 1 < unions.size and are_unions_of(unions, of)

  claim unions.size == old unions.size - 1 and are_unions_of(unions, of)
  claim result.leader < of.parts.size and result.follower < of.parts.size

  follower = unions.swap_remove(at + 1)
  var union = unions.swap_remove(at)
  union.part.absorb(follower.part)

  // A join mustn't sort before those that made its unions, though rounding may make it cheaper.
  union.loss = max(loss, max(union.loss, follower.loss))
  join = Join { leader: union.leader, follower: follower.leader, loss: union.loss }
  unions.push(union)
  join
}

fn best_partner(unions: [Union], at: Size, of: Partition, reach: F64) -> (Size, (F64, F64))? {
  proved require at < unions.size and unions.size >= 2 and are_unions_of(unions, of)

  claim if result is some((partner, _)) {
    partner < unions.size and partner != at
  } else {
    reach != F64.infinity()
  }

  var best: (Size, (F64, F64))? = none
  for other, union in unions {
    invariant if best is none and reach == F64.infinity() { other == 0 or (other == 1 and at == 0) }

    if other == at { continue }
    loss = unions[at].part.summary.merging_loss(union.part.summary)
    is_better = best is not some((_, least)) or loss < least
    if is_better and may_join(unions[at].part, union.part, of.clusters, reach) {
      best = (other, loss)
    }
  }

  best
}

fn may_join(a: Part, b: Part, clusters: [Summary], reach: F64) -> Bool {
  proved require can_pool(clusters) and a.fits(clusters) and b.fits(clusters)
  proved require a.summary.count + b.summary.count <= Int.max_value()

  claim if reach == F64.infinity() { result }

  // These two settle most pairs without a look at their members.
  if reach == F64.infinity() { return true }
  if a.summary.distance(b.summary) > 2.0 * reach { return false }

  var both = copy a
  both.absorb(b)
  both.is_within(clusters, reach)
}
