// Joins parts two at a time, by Ward's rule: the pair that adds least to the squared distances.
import ./partition { Part, Partition, can_pool }
import ./summary { Count, Summary }

// A union is one or more of the parts, joined. It's known by the position of one of them, its
// `leader`, and `loss` is the greatest of the joins that made it.
type Union { part: Part, leader: Size, loss: (F64, F64) = (0.0, 0.0) }

// The union that `follower` led became part of `leader`'s.
type Join { leader: Size, follower: Size, loss: (F64, F64) }

// A chain of best partners, from `start` up to `end`, whose last union is its tip. The unions
// before it are retired: they found no partner within the reach, but a later one may still choose
// them. Those after it are waiting. They share a list because a search looks at them all, and that
// list's order settles its ties.
type Chain { unions: List<Union>, start: Size = 0, end: Size = 0 }
  claim @start <= @end <= @unions.size

spec fn are_unions_of(unions: [Union], partition: Partition) -> Bool {
  unions.sum(union => union.part.summary.count) <= Int.max_value() and every union in unions {
    union.part.fits(partition.clusters) and union.leader < partition.parts.size
  }
}

// Joins parts until only `target` are left.
pub fn join_down(take partition: Partition, target: Count) -> Partition {
  claim terminates
  claim identical(result.clusters, old partition.clusters)
  claim result.parts.size <= min(old partition.parts.size, target)

  join_until(partition, target, reach: F64.infinity())
}

// Joins parts until no two would be within the reach together.
pub fn join_within(take partition: Partition, reach: F64) -> Partition {
  claim terminates
  claim identical(result.clusters, old partition.clusters)
  claim result.parts.size <= old partition.parts.size

  join_until(partition, target: 1, reach: reach)
}

// Joins parts until the target or the reach stops it.
fn join_until(take partition: Partition, target: Count, reach: F64) -> Partition {
  claim terminates
  claim identical(result.clusters, old partition.clusters)
  claim result.parts.size <= old partition.parts.size
  claim if reach == F64.infinity() { result.parts.size <= target }

  if partition.parts.size <= target { return partition }

  // Every join is found first, and then the dearest are undone until there are enough parts.
  var (leaders, joins) = all_joins(partition, reach)
  var owners = List<Size>.filled(partition.parts.size, 0), size = leaders.size
  for owner, leader in leaders { owners[leader] = owner }

  joins.sort_by(join => join.loss)
  for join in reverse joins {
    if size < target {
      owners[join.follower] = size
      size += 1
    } else {
      owners[join.follower] = owners[join.leader]
    }
  }

  Partition.new(partition.clusters, partition.owners.map(part => owners[part]), size)
}

// Joins parts until no two would be within the reach, and returns the last leaders and the joins.
//
// This follows a chain of best partners until two unions choose each other. Ward's rule would join
// those two sooner or later, since no other join can offer either a better partner. Looking for the
// best pair of all each time is far slower where many unions have the same partner.
fn all_joins(partition: Partition, reach: F64) -> (List<Size>, List<Join>) {
  proved require partition.parts.size >= 1

  spec total = partition.parts.size
  claim terminates
  claim result.0.size >= 1 and result.0.size + result.1.size == total
  claim every leader in result.0 { leader < total }
  claim every join in result.1 { join.leader < total and join.follower < total }
  claim if reach == F64.infinity() { result.0.size == 1 }

  // A search looks at every union, so the time grows with the square of their number.
  claim best_partner.calls.size <= 4 * total

  var joins = List<Join>()
  var chain = Chain {
    unions: List.filled_by(partition.parts.size, at => Union {
      part: partition.parts[at],
      leader: at,
    }),
  }

  while chain.start < chain.unions.size and chain.unions.size >= 2 {
    invariant chain.unions.size >= 1 and chain.unions.size + joins.size == total
    invariant are_unions_of(chain.unions, partition)
    invariant best_partner.calls.size <= 4 * joins.size + chain.start + chain.end
    decreases 4 * chain.unions.size - chain.start - chain.end

    if chain.is_empty() { chain.extend(chain.end) }
    match best_partner(chain.unions, chain.end - 1, partition, reach) {
      none => chain.retire_tip()
      some((partner, _)) if partner >= chain.end => chain.extend(partner)
      some((partner, loss)) => {
        if not chain.is_before_tip(partner) { chain.mend(partner) }
        joins.push(chain.join_last_two(loss, partition))
      }
    }
  }

  (chain.unions.map(union => union.leader), joins)
}

fn Chain.is_empty(self) -> Bool { @start == @end }

fn Chain.is_before_tip(self, at: Size) -> Bool { at >= @start and at == @end - 2 }

// Makes a waiting union the tip.
fn Chain.extend(edit self, at: Size) {
  proved require @end <= at < @unions.size

  @unions.swap(@end, at)
  @end += 1
}

// Retires the tip. If the chain has more unions, its first takes the tip's place.
fn Chain.retire_tip(edit self) {
  proved require not @is_empty()

  @unions.swap(@start, @end - 1)
  @start += 1
}

// Moves a retired union, or one from earlier in the chain, to just before the tip. The tip only
// chooses one of those if a tie, rounding or the reach has upset the chain.
fn Chain.mend(edit self, partner: Size) {
  proved require not @is_empty() and partner < @end - 1

  var at = partner
  if at < @start {
    @start -= 1
    @unions.swap(at, @start)
    at = @start
  }

  @unions.swap(at, @end - 2)
}

// Takes the tip and the union before it off the chain, and leaves them waiting as one.
fn Chain.join_last_two(edit self, loss: (F64, F64), partition: Partition) -> Join {
  proved require @end - @start >= 2 and are_unions_of(@unions, partition)

  claim @unions.size == old @unions.size - 1 and are_unions_of(@unions, partition)
  claim @start == old @start and @end == old @end - 2
  claim result.leader < partition.parts.size and result.follower < partition.parts.size

  @end -= 2
  follower = @unions.swap_remove(@end + 1)
  var union = @unions.swap_remove(@end)
  union.part.absorb(follower.part)

  // A join mustn't sort before those that made its unions, though rounding may make it cheaper.
  union.loss = max(loss, max(union.loss, follower.loss))
  join = Join { leader: union.leader, follower: follower.leader, loss: union.loss }
  @unions.push(union)
  join
}

// Finds the union that this one would lose least by joining, within the reach, and that loss.
fn best_partner(
  unions: [Union],
  at: Size,
  partition: Partition,
  reach: F64,
) -> (Size, (F64, F64))? {
  proved require at < unions.size and unions.size >= 2 and are_unions_of(unions, partition)

  claim if result is some((partner, _)) {
    partner < unions.size and partner != at
  } else {
    reach != F64.infinity()
  }

  var best: (Size, (F64, F64))? = none
  for other, union in unions {
    invariant if best is none and reach == F64.infinity() { other == 0 or (other == 1 and at == 0) }

    if other == at { continue }
    loss = unions[at].part.summary.merging_loss(union.part.summary)
    is_better = best is not some((_, least)) or loss < least
    if is_better and may_join(unions[at].part, union.part, partition.clusters, reach) {
      best = (other, loss)
    }
  }

  best
}

fn may_join(a: Part, b: Part, clusters: [Summary], reach: F64) -> Bool {
  proved require can_pool(clusters) and a.fits(clusters) and b.fits(clusters)
  proved require a.summary.count + b.summary.count <= Int.max_value()

  claim if reach == F64.infinity() { result }

  // These two settle most pairs without a look at their members.
  if reach == F64.infinity() { return true }
  if a.summary.distance(b.summary) > 2.0 * reach { return false }

  var both = copy a
  both.absorb(b)
  both.is_within(clusters, reach)
}
