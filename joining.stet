// Joins parts two at a time, by Ward's rule: the pair that adds least to the squared distances.
import ./partition { Part, Partition, can_pool }
import ./summary { Count, Summary }

// `loss` is that of joining `partner`, which was the best choice when it was last looked for. Other
// joins only make the choices worse, so it stays a lower bound after `partner` has gone stale.
// A piece that `is_alone` found no partner within the reach, but a later piece may still choose it.
type Piece {
  part: Part,
  loss: (F64, F64) = (0.0, 0.0),
  partner: Size? = none,
  is_alone: Bool = false,
}

spec fn are_pieces_of(pieces: [Piece], clusters: [Summary]) -> Bool {
  can_pool(clusters)
    and pieces.sum(piece => piece.part.summary.count) <= Int.max_value()
    and every piece in pieces { piece.part.fits(clusters) }
}

spec fn have_valid_partners(pieces: [Piece], reach: F64) -> Bool {
  every at, piece in pieces {
    (if piece.partner is some(partner) { partner < pieces.size and partner != at })
      and if piece.is_alone { reach != F64.infinity() }
  }
}

// Joins parts until only `target` are left, or no two would be within the reach together.
pub fn join_down(
  take partition: Partition,
  target: Count,
  reach: F64 = F64.infinity(),
) -> Partition {
  claim terminates
  claim identical(result.clusters, old partition.clusters)
  claim result.parts.size <= old partition.parts.size
  claim if reach == F64.infinity() { result.parts.size <= target }

  // A search looks at every piece, so the time grows with the square of their number.
  claim best_partner.calls.size <= 4 * old partition.parts.size

  var pieces = partition.parts.map(part => Piece { part })
  while pieces.size > target {
    decreases pieces.size

    (first, second) = best_pair(edit pieces, partition.clusters, reach) else break
    var part = pieces.swap_remove(max(first, second)).part
    part.absorb(pieces.swap_remove(min(first, second)).part)
    pieces.push(Piece { part })
    for edit piece in pieces { piece.partner = none }
  }

  var owners = List<Size>.filled(partition.clusters.size, 0)
  for owner, piece in pieces {
    for member in piece.part.members { owners[member] = owner }
  }

  Partition.new(partition.clusters, owners, pieces.size)
}

// Only the piece with the lowest bound looks for a partner, which saves most of the search.
fn best_pair(edit pieces: [Piece], clusters: [Summary], reach: F64) -> (Size, Size)? {
  proved require pieces.size >= 2
    and are_pieces_of(pieces, clusters)
    and have_valid_partners(pieces, reach)

  claim terminates
  claim are_pieces_of(pieces, clusters) and have_valid_partners(pieces, reach)
  claim if result is some((first, second)) {
    first < pieces.size and second < pieces.size and first != second
  } else {
    reach != F64.infinity()
  }

  loop {
    decreases pieces.count(piece => piece.partner is none and not piece.is_alone)

    at = try pieces.find_min_by(piece => (piece.is_alone, piece.loss))
    if pieces[at].is_alone { return none }
    if pieces[at].partner is some(partner) { return (at, partner) }

    if best_partner(pieces, at, clusters, reach) is some((partner, loss)) {
      pieces[at].partner = partner
      pieces[at].loss = loss
    } else {
      pieces[at].is_alone = true
    }
  }
}

fn best_partner(pieces: [Piece], at: Size, clusters: [Summary], reach: F64) -> (Size, (F64, F64))? {
  proved require at < pieces.size and pieces.size >= 2 and are_pieces_of(pieces, clusters)

  claim if result is some((partner, _)) {
    partner < pieces.size and partner != at
  } else {
    reach != F64.infinity()
  }

  var best: (Size, (F64, F64))? = none
  for other, piece in pieces {
    invariant if best is none and reach == F64.infinity() { other == 0 or (other == 1 and at == 0) }

    if other == at { continue }
    loss = pieces[at].part.summary.merging_loss(piece.part.summary)
    is_better = best is not some((_, least)) or loss < least
    if is_better and may_join(pieces[at].part, piece.part, clusters, reach) { best = (other, loss) }
  }

  best
}

fn may_join(a: Part, b: Part, clusters: [Summary], reach: F64) -> Bool {
  proved require can_pool(clusters) and a.fits(clusters) and b.fits(clusters)
  proved require a.summary.count + b.summary.count <= Int.max_value()

  claim if reach == F64.infinity() { result }

  // These two settle most pairs without a look at their members.
  if reach == F64.infinity() { return true }
  if a.summary.distance(b.summary) > 2.0 * reach { return false }

  var both = copy a
  both.absorb(b)
  both.is_within(clusters, reach)
}
