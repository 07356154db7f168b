// Joins parts two at a time, by Ward's rule: the pair that adds least to the squared distances.
import ./partition { Part, Partition }
import ./summary { Count, Summary }

// `loss` is that of joining `partner`, which was the best choice when it was last looked for. Other
// joins only make the choices worse, so it stays a lower bound after `partner` has gone stale.
// A piece that `is_alone` found no partner within the reach, but a later piece may still choose it.
type Piece {
  part: Part,
  loss: (F64, F64) = (0.0, 0.0),
  partner: Size? = none,
  is_alone: Bool = false,
}

// Joins parts until only `target` are left, or no two would be within the reach together.
pub fn join_down(
  take partition: Partition,
  target: Count,
  reach: F64 = F64.infinity(),
) -> Partition {
  var pieces = partition.parts.map(part => Piece { part })
  while pieces.size > target {
    (first, second) = best_pair(edit pieces, partition.clusters, reach) else break
    var part = pieces.swap_remove(max(first, second)).part
    part.absorb(pieces.swap_remove(min(first, second)).part)
    pieces.push(Piece { part })
    for edit piece in pieces { piece.partner = none }
  }

  var owners = copy partition.owners
  for owner, piece in pieces {
    for member in piece.part.members { owners[member] = owner }
  }

  Partition.new(partition.clusters, owners, pieces.size)
}

// Only the piece with the lowest bound looks for a partner, which saves most of the search.
fn best_pair(edit pieces: [Piece], clusters: [Summary], reach: F64) -> (Size, Size)? {
  loop {
    at = try pieces.find_min_by(piece => (piece.is_alone, piece.loss))
    if pieces[at].is_alone { return none }
    if pieces[at].partner is some(partner) { return (at, partner) }

    if best_partner(pieces, at, clusters, reach) is some((partner, loss)) {
      pieces[at].partner = partner
      pieces[at].loss = loss
    } else {
      pieces[at].is_alone = true
    }
  }
}

fn best_partner(pieces: [Piece], at: Size, clusters: [Summary], reach: F64) -> (Size, (F64, F64))? {
  var best: (Size, (F64, F64))? = none
  for other, piece in pieces {
    if other == at { continue }
    loss = pieces[at].part.summary.merging_loss(piece.part.summary)
    is_better = best is not some((_, least)) or loss < least
    if is_better and may_join(pieces[at].part, piece.part, clusters, reach) { best = (other, loss) }
  }

  best
}

fn may_join(a: Part, b: Part, clusters: [Summary], reach: F64) -> Bool {
  // These two settle most pairs without a look at their members.
  if reach == F64.infinity() { return true }
  if a.summary.distance(b.summary) > 2.0 * reach { return false }

  var both = copy a
  both.absorb(b)
  both.is_within(clusters, reach)
}
