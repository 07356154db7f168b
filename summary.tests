import ./plain
import ./samples { copies }

fn summarise(vectors: [List<F64>]) -> Summary {
  var summary = Summary.of(vectors[0])
  for vector in vectors[1..] { summary.absorb(Summary.of(vector)) }
  summary
}

fn vector_of(point: (i16, i16)) -> List<F64> { [F64(point.0), F64(point.1)] }

test "the corners of a rectangle have its middle as their centre" {
  summary = summarise([[0.0, 0.0], [6.0, 0.0], [0.0, 8.0], [6.0, 8.0]])
  expect summary.count == 4 and summary.centre() == [3.0, 4.0]
  expect summary.radius.is_near(5.0, 1e-14)
  expect summary.distance(Summary.of([0.0, 0.0])) == 5.0
}

test "two summaries merge into that of all their vectors" (
  left: List<(i16, i16)>,
  right: List<(i16, i16)>,
) {
  if left.is_empty() or right.is_empty() { return }
  var summary = summarise(left.map(vector_of))
  summary.absorb(summarise(right.map(vector_of)))

  vectors = (left + right).map(vector_of)
  expect summary.count == vectors.size
  expect plain.distance(summary.centre(), plain.mean(vectors)) <= 1e-10
  expect summary.radius.is_near(plain.radius(vectors), 1e-9)
}

test "copies of one vector have exactly that centre, and no radius" (value: F64, more: u8) {
  if not value.is_finite() { return }
  summary = summarise(List.filled_by(Int(more) + 1, _ => List.filled(2, value)))
  expect summary.centre() == [value, value] and summary.radius == 0.0
}

test "a small spread far from the origin keeps its radius" {
  summary = summarise(List.filled_by(1000, i => List.filled(1, 1e12 + F64(i % 2))))
  expect summary.centre() == [1e12 + 0.5]
  expect summary.radius.is_near(0.5, 1e-4)
}

test "pulls that are too small to move the centre still add up" {
  // Floats near 1e15 are 0.125 apart, and each of the later items pulls by less than 0.001.
  summary = summarise(List.filled_by(2000, i => List.filled(1, 1e15 + F64(i / 1000))))
  expect summary.centre() == [1e15 + 0.5]
}

test "one far item doesn't blur the mean of a large cluster that it absorbs" {
  var summary = Summary.of([1e15])
  summary.absorb(copies([1.0], 1 << 40))
  expect summary.centre()[0].is_near((1e15 + F64(1 << 40)) / F64((1 << 40) + 1), 1e-12)
}

test "huge and tiny values are as accurate as ordinary ones" {
  scale = each(1e-300, 1e-160, 1e160, 1e300)
  summary = summarise([[0.0, 0.0], [6.0 * scale, 8.0 * scale], [3.0 * scale, 4.0 * scale]])
  expect plain.distance(summary.centre().map(value => value / scale), [3.0, 4.0]) <= 1e-14
  expect (summary.radius / scale).is_near((50.0 / 3.0).sqrt(), 1e-14)
  expect (summary.distance(Summary.of([0.0, 0.0])) / scale).is_near(5.0, 1e-14)
}

test "the largest floats merge without overflow" {
  largest = F64.max_value()
  summary = summarise([[largest], [-largest]])
  expect summary.centre() == [0.0] and summary.radius == largest
}

// Each cluster is some steps in from the largest float or its negative, and has 2^doublings items.
test "a mean at the end of the floats stays between its values" (clusters: List<(Bool, u8, u8)>) {
  largest = F64.max_value()
  var summary = Summary.of([largest]), least = largest
  for (is_negative, steps, doublings) in clusters.first_items(100) {
    size = F64.from_bits(largest.bits() - steps % 4)
    value = if is_negative { -size } else { size }
    summary.absorb(copies([value], 1 << (doublings % 56)))
    least = min(least, value)
    expect least <= summary.centre()[0] <= largest and summary.radius >= 0.0
  }
}
