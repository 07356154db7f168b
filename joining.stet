// Joins parts two at a time, by Ward's rule: the pair that adds least to the squared distances.
import ./partition { Part, Partition }
import ./summary { Count }

// `loss` is that of joining `partner`, which was the best choice when it was last looked for. Other
// joins only make the choices worse, so it stays a lower bound after `partner` has gone stale.
type Piece { part: Part, loss: (F64, F64) = (0.0, 0.0), partner: Size? = none }

// Joins parts until only `target` are left.
pub fn join_down(take partition: Partition, target: Count) -> Partition {
  var pieces = partition.parts.map(part => Piece { part })
  while pieces.size > target {
    (first, second) = best_pair(edit pieces) else break
    var part = pieces.swap_remove(max(first, second)).part
    other = pieces.swap_remove(min(first, second)).part
    part.summary.absorb(other.summary)
    part.members.extend(other.members)
    pieces.push(Piece { part })
    for edit piece in pieces { piece.partner = none }
  }

  var owners = copy partition.owners
  for owner, piece in pieces {
    for member in piece.part.members { owners[member] = owner }
  }

  Partition.new(partition.clusters, owners, pieces.size)
}

// Only the piece with the lowest bound looks for a partner, which saves most of the search.
fn best_pair(edit pieces: [Piece]) -> (Size, Size)? {
  loop {
    at = try pieces.find_min_by(piece => piece.loss)
    if pieces[at].partner is some(partner) { return (at, partner) }

    (partner, loss) = try best_partner(pieces, at)
    pieces[at].partner = partner
    pieces[at].loss = loss
  }
}

fn best_partner(pieces: [Piece], at: Size) -> (Size, (F64, F64))? {
  var best: (Size, (F64, F64))? = none
  for other, piece in pieces {
    if other == at { continue }
    loss = pieces[at].part.summary.merging_loss(piece.part.summary)
    if best is not some((_, least)) or loss < least { best = (other, loss) }
  }

  best
}
