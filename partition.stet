// A division of clusters into parts, and the refinement that moves each to its nearest part.
import ./summary { Summary, summaries_sized }

// One distance has to be below this share of another to count as nearer beyond rounding.
const beyond_rounding = 1.0 - 1e-13

// `members` are positions in the list of clusters, and `summary` is that of all their items.
pub data Part { summary: Summary, members: List<Size> }

// `owners` has the position in `parts` for each of the clusters.
pub type Partition {
  pub readonly clusters: [Summary],
  pub readonly owners: List<Size>,
  pub readonly parts: List<Part>,
}
  claim can_pool(@clusters)
  claim @owners.size == @clusters.size and every owner in @owners { owner < @parts.size }
  claim every part in @parts { part.fits(@clusters) }
  claim @parts.sum(part => part.summary.count) == @clusters.sum(cluster => cluster.count)
  claim every at, part in @parts {
    part.summary.count == items_owned(@clusters, @owners, at, @clusters.size)
  }

// Says whether one summary could hold all the clusters.
pub spec fn can_pool(clusters: [Summary]) -> Bool {
  clusters.size > 0
    and summaries_sized(clusters, clusters[0].dimensions())
    and clusters.sum(cluster => cluster.count) <= Int.max_value()
}

pub spec fn Part.fits(self, clusters: [Summary]) -> Bool {
  clusters.size > 0
    and @summary.dimensions() == clusters[0].dimensions()
    and every member in @members {
      member < clusters.size and clusters[member].count <= @summary.count
    }
}

// How many items are in those of the first `end` clusters that have this owner.
pub spec fn items_owned(clusters: [Summary], owners: [Size], owner: Int, end: Int) -> Int {
  if not (0 < end <= min(clusters.size, owners.size)) { return 0 }
  items_owned(clusters, owners, owner, end - 1)
    + if owners[end - 1] == owner { clusters[end - 1].count } else { 0 }
}

spec fn items_in(slot: Part?) -> Int { slot?.summary.count else 0 }

// Makes `size` parts, each of which has to own a cluster.
pub fn Partition.new(clusters: [Summary], take owners: List<Size>, size: Size) -> Partition {
  proved require can_pool(clusters)
  proved require owners.size == clusters.size and every owner in owners { owner < size }

  claim identical(result.clusters, clusters) and result.owners == old owners
  claim result.parts.size == size

  var slots = List<Part?>.filled(size, none)
  for at, cluster in clusters {
    invariant slots.size == size
    invariant slots.sum(slot => items_in(slot)) == clusters[..at].sum(each => each.count)
    invariant every owner, slot in slots {
      items_in(slot) == items_owned(clusters, owners, owner, at)
    }

    invariant every slot in slots {
      if slot is some(part) { part.fits(clusters) }
    }

    if edit slots[owners[at]] is some(part) {
      part.summary.absorb(cluster)
      part.members.push(at)
    } else {
      slots[owners[at]] = Part { summary: cluster, members: [at] }
    }
  }

  var parts = List<Part>()
  parts.reserve(size)
  spec filled = slots
  for at, slot in take slots {
    invariant parts.size == at
      and every owner, part in parts { filled[owner] is some(same) and identical(same, part) }
    invariant parts.sum(part => part.summary.count) == filled[..at].sum(each => items_in(each))

    parts.push(slot else panic("every part has a cluster"))
  }

  Partition { clusters, owners, parts }
}

// Says whether every cluster's centre is within the reach of its part's.
pub fn Partition.is_within(self, reach: F64) -> Bool {
  @parts.all(part => part.is_within(@clusters, reach))
}

// Rounding can put a mean just beyond the reach. That's excused if a member is within the reach of
// all the others, but never if it's more than twice as far from one of them.
pub fn Part.is_within(self, clusters: [Summary], reach: F64) -> Bool {
  proved require can_pool(clusters) and @fits(clusters)

  @members.all(member => {
    distance = clusters[member].distance(@summary)
    if distance <= reach { return true }

    limit = if distance * beyond_rounding <= reach { 2.0 * reach } else { reach }
    @members.all(other => clusters[member].distance(clusters[other]) <= limit)
  })
}

// Returns the summary to report. If its radius overflowed on the way, that's worked out afresh.
pub fn Part.final_summary(self, clusters: [Summary]) -> Summary {
  proved require can_pool(clusters) and @fits(clusters)

  claim result.count == @summary.count and result.dimensions() == @summary.dimensions()

  var all = @summary
  if not all.radius.is_finite() { all.remeasure(@members.map(at => copy clusters[at])) }
  all
}

pub fn Part.absorb(edit self, other: Part) {
  proved require @summary.dimensions() == other.summary.dimensions()
  proved require @summary.count + other.summary.count <= Int.max_value()

  claim @summary.count == old @summary.count + other.summary.count
  claim @summary.dimensions() == other.summary.dimensions()
  claim @members == old @members + other.members

  @summary.absorb(other.summary)
  @members.extend(other.members)
}

// Says whether no cluster is nearer, beyond rounding, to another part's centre than to its own.
pub fn Partition.is_settled(self) -> Bool {
  for at in 0..@clusters.size {
    if @nearer_part(at) is not none { return false }
  }

  true
}

// Moves clusters to their nearest parts, and returns false if it moves none. This is a round of
// Lloyd's k-means, except that no part loses all its clusters or is taken beyond the reach.
pub fn Partition.refine(edit self, reach: F64 = F64.infinity()) -> Bool {
  claim identical(@clusters, old @clusters) and @parts.size == old @parts.size

  var owners = copy @owners, staying = @parts.map(part => part.members.size)
  for at, owner in @owners {
    if staying[owner] > 1 and @nearer_part(at) is some(nearer) {
      owners[at] = nearer
      staying[owner] -= 1
    }
  }

  // Taking back one part's moves can spoil another, but each part is only spoiled once.
  for _ in 0..@parts.size {
    if owners == @owners { break }
    next = Partition.new(@clusters, owners, @parts.size)
    is_spoiled = next.parts.map(part => not part.is_within(@clusters, reach))
    if not is_spoiled.has(true) {
      self = next
      return true
    }

    for at, owner in @owners {
      if is_spoiled[owner] or is_spoiled[owners[at]] { owners[at] = owner }
    }
  }

  false
}

// Puts the largest part first, and among equal counts the one with the lowest centre.
pub fn Partition.rank(edit self) {
  claim identical(@clusters, old @clusters) and @parts.size == old @parts.size

  keys = @parts.map(part => (-part.summary.count, part.summary.centre()))
  var ranks = List<Size>.filled(@parts.size, 0)
  for rank, owner in keys.sorted_indexes((a, b) => a < b) { ranks[owner] = rank }
  self = Partition.new(@clusters, @owners.map(owner => ranks[owner]), @parts.size)
}

// Finds the part whose centre is nearest to this cluster, unless its own is as near.
fn Partition.nearer_part(self, at: Size) -> Size? {
  proved require at < @clusters.size

  claim if result is some(nearer) { nearer < @parts.size }

  cluster = @clusters[at]
  own = cluster.remoteness(@parts[@owners[at]].summary)
  if own.0 == 0.0 { return none }

  var nearest: Size? = none, least = (own.0 * beyond_rounding, own.1 * beyond_rounding)
  for index, part in @parts {
    remoteness = cluster.remoteness(part.summary)
    if remoteness < least { (nearest, least) = (index, remoteness) }
  }

  nearest
}
