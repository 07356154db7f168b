// Finds the nearest of some summaries to a point, by visiting each in turn. They needn't be in a
// list, so the tree doesn't have to make one.
import ./summary { Summary, plain_distance, summaries_sized }

pub data Nearest { index: Size, distance: F64 }

// Says whether this is right about the centre at that position: its own has its distance, an
// earlier one is farther, and a later one is no nearer.
pub spec fn Nearest.agrees_with(self, at: Int, centre: [F64], vector: [F64]) -> Bool {
  @distance >= 0.0
    and if plain_distance(centre, vector) is some(distance) {
      if at == @index {
        distance == @distance
      } else if at < @index {
        distance > @distance
      } else {
        distance >= @distance
      }
    }
}

// The summary at `index` is the first with the `least` remoteness, among those that were visited.
pub type Scan { pub readonly visited: Size, index: Size, least: (F64, F64) }
  claim @index < @visited or (@index == 0 and @least.0 == F64.infinity())
  claim @least.0 >= 0.0 and if @least.0.is_finite() { @least.1 == 0.0 }

pub spec data Visited { summaries: List<Summary> }

// Says whether the scan has the right answer for these summaries.
pub spec fn Scan.covers(self, summaries: [Summary], point: Summary) -> Bool {
  @visited == summaries.size and every at, summary in summaries {
    Nearest { index: @index, distance: @least.0 }.agrees_with(at, summary.values(), point.values())
  }
}

pub fn Scan.new() -> Scan {
  Scan { visited: 0, index: 0, least: (F64.infinity(), F64.infinity()) }
}

pub fn Scan.visit(edit self, summary: Summary, point: Summary) {
  proved require summary.dimensions() == point.dimensions() and @visited < Size.largest()

  claim @visited == old @visited + 1
  claim every earlier: Visited {
    if (old self).covers(earlier.summaries, point) { @covers(earlier.summaries + [summary], point) }
  }

  // Remoteness is slower than distance, and only says more if that has overflowed.
  distance = summary.distance(point)
  if distance <= @least.0 {
    remoteness = if distance.is_finite() { (distance, 0.0) } else { summary.remoteness(point) }
    if remoteness < @least { (@index, @least) = (@visited, remoteness) }
  }

  @visited += 1
}

pub fn Scan.nearest(self) -> Nearest? {
  if @visited == 0 { none } else { Nearest { index: @index, distance: @least.0 } }
}

// Says whether this is the first of the nearest summaries, or is none because there aren't any.
pub spec fn is_nearest(found: Nearest?, summaries: [Summary], point: Summary) -> Bool {
  if found is some(nearest) {
    nearest.index < summaries.size and every at, summary in summaries {
      nearest.agrees_with(at, summary.values(), point.values())
    }
  } else {
    summaries.size == 0
  }
}

pub fn nearest_among(summaries: [Summary], point: Summary) -> Nearest? {
  proved require summaries_sized(summaries, point.dimensions())

  claim is_nearest(result, summaries, point)

  var scan = Scan.new()
  for at, summary in summaries {
    invariant scan.covers(summaries[..at], point)

    scan.visit(summary, point)
  }

  scan.nearest()
}
