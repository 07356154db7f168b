// The textbook mean and radius, worked out from all the vectors, for tests to compare with.
import math

pub fn mean(vectors: [List<F64>]) -> List<F64> {
  List.filled_by(vectors[0].size, i => math.exact_sum(vectors.map(v => v[i])) / F64(vectors.size))
}

pub fn radius(vectors: [List<F64>]) -> F64 {
  centre = mean(vectors)
  (math.exact_sum(vectors.map(v => distance(v, centre).powi(2))) / F64(vectors.size)).sqrt()
}

pub fn distance(a: [F64], b: [F64]) -> F64 {
  math.exact_sum(List.filled_by(a.size, i => (a[i] - b[i]).powi(2))).sqrt()
}
