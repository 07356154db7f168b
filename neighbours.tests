import random

test "copies of a vector end up within a window of each other, whatever their size" {
  dimensions = each(1, 3, 40)
  scale = each(1e-300, 1.0, F64.max_value())
  var rng = random.new(1)
  vectors = List.filled_by(300, _ => {
    List.filled_by(dimensions, _ => scale * (2.0 * rng.float() - 1.0))
  })

  var clusters = (vectors + vectors).map(vector => Summary.of(vector))
  arrange(edit clusters, edit rng)
  expect threshold_for(clusters, vectors.size) == 0.0
  expect threshold_for(clusters, vectors.size + 1) > 0.0
}

test "clusters that are all the same don't make the recursion deep" {
  var rng = random.new(1), clusters = List.filled(1000, Summary.of([7.0]))
  expect 250 <= sort_and_cut(edit clusters, edit rng) <= 750
}
