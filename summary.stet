// What is remembered of some vectors: how many there are, their mean and their spread.
//
// The BIRCH paper keeps a sum and a sum of squares, and subtracts them to get the radius. That
// loses every digit on data that's far from the origin, such as timestamps. This keeps the mean and
// the radius themselves, and works for any finite values.
part proofs/summary

// One coordinate of a mean. `residue` is what rounding left out of `value`. Without it, a mean of
// many items would stop moving once each item's pull was less than the last digit of `value`.
type Coordinate { value: F64, residue: F64 }
  claim @value.is_finite()

// No distance overflows at this scale, in as many dimensions as a list can hold.
const overflow_scale = 1e-10

pub type Count = Int where it >= 1

// `radius` is the root mean square of the vectors' distances from their mean.
pub type Summary { pub readonly count: Count, pub readonly radius: F64, mean: List<Coordinate> }
  claim @radius >= 0.0

pub spec fn Summary.dimensions(self) -> Int { @mean.size }
pub spec fn Summary.values(self) -> [F64] { @mean.map(coordinate => coordinate.value) }

pub spec fn summaries_sized(clusters: [Summary], dimensions: Int) -> Bool {
  every cluster in clusters { cluster.dimensions() == dimensions }
}

pub spec fn radii_within(clusters: [Summary], limit: F64) -> Bool {
  every cluster in clusters { cluster.radius <= limit }
}

// The textbook distance between two vectors, or none if its squares would overflow or underflow.
pub spec fn plain_distance(a: [F64], b: [F64]) -> F64? {
  opaque

  claim if result is some(distance) { distance.is_finite() }

  squares = sum_of_squares(a, b, a.size)
  if 1e-280 <= squares <= F64.max_value() {
    squares.sqrt()
  } else if are_same(a, b) {
    0.0
  } else {
    none
  }
}

// `==` is ordinary code, and an importer's release can't show that a proof's lists are short enough
// for it.
spec fn are_same(a: [F64], b: [F64]) -> Bool {
  a.size == b.size and every i, value in a { value == b[i] }
}

spec fn sum_of_squares(a: [F64], b: [F64], end: Int) -> F64 {
  if not (0 < end <= min(a.size, b.size)) { return 0.0 }
  gap = b[end - 1] - a[end - 1]
  sum_of_squares(a, b, end - 1) + gap * gap
}

// Summarises one vector.
pub fn Summary.of(vector: [F64]) -> Summary {
  proved require vector.all(value => value.is_finite())

  claim result.count == 1 and result.radius == 0.0 and result.dimensions() == vector.size
  claim identical(result.values(), vector)
  claim every i, value in vector {
    identical(result.mean[i], Coordinate { value, residue: 0.0 })
  }

  Summary { count: 1, radius: 0.0, mean: vector.map(value => Coordinate { value, residue: 0.0 }) }
}

pub fn Summary.centre(self) -> List<F64> {
  claim identical(result, @values())
  claim result.size == @dimensions() and every value in result { value.is_finite() }

  @mean.map(coordinate => coordinate.value)
}

// Returns the Euclidean distance between the two centres.
pub fn Summary.distance(self, other: Summary) -> F64 {
  proved require @dimensions() == other.dimensions()

  claim result >= 0.0
  claim if plain_distance(@values(), other.values()) is some(plain) { result == plain }

  squared = @squared_distance(other)
  if is_accurate(squared) { squared.sqrt() } else { @scaled_distance(other, 1.0) }
}

// Returns a key that orders summaries by their distance from another, even if the distances
// overflow.
pub fn Summary.remoteness(self, other: Summary) -> (F64, F64) {
  proved require @dimensions() == other.dimensions()

  claim result.0 >= 0.0 and result.1 >= 0.0
  claim if plain_distance(@values(), other.values()) is some(plain) { result.0 == plain }

  distance = @distance(other)
  (distance, if distance.is_finite() { 0.0 } else { @scaled_distance(other, overflow_scale) })
}

// Returns a key that orders pairs of summaries by how much merging them would add to the items'
// squared distances from their centres. It's the root of twice that, so that it can't underflow.
pub fn Summary.merging_loss(self, other: Summary) -> (F64, F64) {
  proved require @dimensions() == other.dimensions()

  weight = (2.0 * F64(@count) * shares(@count, other.count).1).sqrt()
  loss = weight * @distance(other)
  (loss, if loss.is_finite() { 0.0 } else { weight * @scaled_distance(other, overflow_scale) })
}

// Returns the dot product of the direction and the step from the origin to the centre.
pub fn Summary.position_along(self, direction: [F64], origin: [F64]) -> F64 {
  proved require @dimensions() == direction.size == origin.size

  var position = 0.0
  for i, coordinate in @mean {
    position += scaled_gap(origin[i], coordinate.value, direction[i])
  }

  position
}

// Returns the radius that the two summaries would have together.
pub fn Summary.merged_radius(self, other: Summary) -> F64 {
  proved require @dimensions() == other.dimensions()

  claim result >= 0.0

  (ours, theirs) = shares(@count, other.count)
  squared = ours * @radius * @radius
    + theirs * other.radius * other.radius
    + ours * theirs * @squared_distance(other)

  if is_accurate(squared) { return squared.sqrt() }

  within = hypot(ours.sqrt() * @radius, theirs.sqrt() * other.radius)
  hypot(within, @scaled_distance(other, (ours * theirs).sqrt()))
}

// Returns the lowest threshold at which two summaries may merge.
//
// BIRCH's own test is the merged radius. But one item hardly changes the radius of a million, so
// by that test alone a large cluster swallows the first items of a new one, however far they are.
// So the centres also have to be as close as those of two single items would have to be.
pub fn merge_cost(a: Summary, b: Summary) -> F64 {
  proved require a.dimensions() == b.dimensions()

  max(a.merged_radius(b), a.distance(b) / 2.0)
}

// Adds the other summary's vectors to this one.
pub fn Summary.absorb(edit self, other: Summary) {
  require @mean.size == other.mean.size
  proved require @count + other.count <= Int.max_value()

  claim @dimensions() == other.dimensions()
  claim @count == old @count + other.count
  claim identical(@radius, (old self).merged_radius(other))

  spec total = F64(old @count) + F64(other.count)
  claim every i in 0..@dimensions() {
    @mean[i].is_mean_of(
      (old @mean)[i],
      F64(old @count) / total,
      other.mean[i],
      F64(other.count) / total,
    )
  }

  @radius = @merged_radius(other)

  // The step starts from the larger summary, since its rounding error grows with its length.
  (ours, theirs) = shares(@count, other.count)
  for i in 0..@mean.size {
    invariant every j in 0..i {
      @mean[j].is_mean_of((old @mean)[j], ours, other.mean[j], theirs)
    }

    invariant every j in i..@mean.size { identical(@mean[j], (old @mean)[j]) }

    @mean[i] = if ours >= theirs {
      @mean[i].toward(other.mean[i], theirs)
    } else {
      other.mean[i].toward(@mean[i], ours)
    }

    proof either_step_gives_mean(@mean[i], (old @mean)[i], ours, other.mean[i], theirs)
  }

  @count += other.count
}

// Works out the radius afresh from all the summaries that were absorbed. A radius that has
// overflowed stays infinite in `absorb`, even if later summaries would bring it back in range.
pub fn Summary.remeasure(edit self, absorbed: [Summary]) {
  proved require every each in absorbed {
    each.dimensions() == @dimensions() and each.count <= @count
  }

  claim @count == old @count and identical(@mean, old @mean)

  var radius = 0.0
  for each in absorbed {
    scale = root_share(each.count, @count)
    radius = hypot(radius, hypot(scale * each.radius, @scaled_distance(each, scale)))
  }

  @radius = radius
}

// Says whether this is the mean of `a` and `b` with the weights `p` and `q`, to 14 digits of any
// scale that both fit. Its residue has to stay small too, or it would spoil the next merge.
spec fn Coordinate.is_mean_of(self, a: Coordinate, p: F64, b: Coordinate, q: F64) -> Bool {
  mean = a.value * p + b.value * q
  every scale: F64 {
    if a.fits(scale) and b.fits(scale) {
      (@value - mean).abs() <= 1e-14 * scale and @residue.abs() <= 1e-15 * scale
    }
  }
}

// The prover can't follow rounding at every scale, so larger values are only tested.
spec fn Coordinate.fits(self, scale: F64) -> Bool {
  1e-30 <= scale <= 1e30 and @value.abs() <= scale and @residue.abs() <= 1e-15 * scale
}

fn Summary.squared_distance(self, other: Summary) -> F64 {
  require @mean.size == other.mean.size

  claim identical(result, sum_of_squares(@values(), other.values(), @mean.size))

  var total = 0.0
  for i, coordinate in @mean {
    gap = other.mean[i].value - coordinate.value
    total += gap * gap
  }

  total
}

// Returns `scale` times the distance between the centres. It's slower than summing squares, but it
// only overflows if its answer does, and it doesn't take a tiny distance for zero.
fn Summary.scaled_distance(self, other: Summary, scale: F64) -> F64 {
  require @mean.size == other.mean.size
  proved require 0.0 <= scale <= 1.0

  claim result >= 0.0
  claim if are_same(@values(), other.values()) { result == 0.0 }

  var length = 0.0
  for i, coordinate in @mean {
    invariant length >= 0.0 and if are_same(@values(), other.values()) { length == 0.0 }

    length = hypot(length, scaled_gap(coordinate.value, other.mean[i].value, scale))
  }

  length
}

// Moves `share` of the way to the target. The share is at most a half, so the step is finite.
fn Coordinate.toward(self, target: Coordinate, share: F64) -> Coordinate {
  claim if 0.0 <= share <= 0.501 { result.is_between(self, target, share) }

  prove if @value.abs() <= 1e30 and target.value.abs() <= 1e30 {
    (target.value - @value).is_finite()
  }

  step = scaled_gap(@value, target.value, share) + (@residue + (target.residue - @residue) * share)

  // This is Dekker's sum, whose residue is exact if the larger term is subtracted first.
  (larger, smaller) = if @value.abs() >= step.abs() { (@value, step) } else { (step, @value) }
  value = larger + smaller

  // The prover can't follow rounding near the largest float, so this is checked.
  if not value.is_finite() { panic("a mean of finite values is finite") }
  Coordinate { value, residue: smaller - (value - larger) }
}

// Returns `(to - from) * scale`, even if the difference alone would overflow.
fn scaled_gap(from: F64, to: F64, scale: F64) -> F64 {
  claim if from.is_finite() and to.is_finite() and 0.0 <= scale <= 1.0 { not result.is_nan() }
  claim if (to - from).is_finite() { identical(result, (to - from) * scale) }

  gap = to - from
  if gap.is_finite() { gap * scale } else { to * scale - from * scale }
}

// Repeated items, such as an image's pixels, pass only zeros here, so that case is kept quick.
fn hypot(a: F64, b: F64) -> F64 {
  proved require not a.is_nan() and not b.is_nan()

  claim result >= 0.0

  if a == 0.0 { return b.abs() }

  // std claims nothing of its hypot, so this is checked.
  length = a.hypot(b)
  if length >= 0.0 { length } else { panic("the hypot of two numbers is a length") }
}

// Returns each count as a fraction of their total.
fn shares(first: Count, second: Count) -> (F64, F64) {
  claim are_shares(result.0, result.1) and result.0 >= 1e-20 and result.1 >= 1e-20
  claim if result.0 >= result.1 { result.1 <= 0.501 } else { result.0 <= 0.501 }

  total = F64(first) + F64(second)
  (F64(first) / total, F64(second) / total)
}

fn root_share(part: Count, whole: Count) -> F64 {
  proved require part <= whole

  claim 0.0 < result <= 1.0

  share = F64(part) / F64(whole)
  prove 1e-20 <= share <= 1.0  // The search for the claim is slow without this.
  share.sqrt()
}

// Says whether a sum of squares neither overflowed nor lost digits to underflow.
fn is_accurate(squares: F64) -> Bool { 1e-280 <= squares <= F64.max_value() }
