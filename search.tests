import ./samples { copies, singles, squares }

// Returns the least sum of squares for values in one dimension, where parts are always intervals.
fn least_squares(clusters: [Summary], size: Count) -> F64 {
  sorted = clusters.sorted_by(cluster => cluster.centre()[0])
  var least = List.filled(sorted.size + 1, F64.infinity())
  least[0] = 0.0
  for _ in 0..size {
    for start in reverse 0..sorted.size {
      var run = copy sorted[start]
      for end in start + 1..=sorted.size {
        least[end] = min(least[end], least[start] + squares(run))
        if end < sorted.size { run.absorb(sorted[end]) }
      }
    }
  }

  least[sorted.size]
}

test "in one dimension, the sum of squares is near the least that there is" {
  (count, size) = each((12, 3), (60, 2), (60, 16), (400, 5), (400, 12))
  var rng = random.new(each(0..4))
  clusters = List.filled_by(count, _ => copies([rng.normal()], 1 << rng.below(6)))

  partition = tightest(clusters, size)
  expect partition.parts.size == size and partition.is_settled()
  expect partition.parts.sum(part => squares(part.summary)) <= 1.25 * least_squares(clusters, size)
}

test "forty blobs of very different counts each get a part, at any scale" {
  scale = each(1e-300, 1.0, 1e306)
  var rng = random.new(1)
  clusters = List.filled_by(800, at => {
    (column, row) = (F64(at % 8), F64(at % 40 / 8))
    centre = [column, row].map(place => scale * (40.0 * place - 140.0 + rng.float()))
    copies(centre, 1 << (at % 40 % 7))
  })

  partition = tightest(clusters, 40)
  for at, owner in partition.owners { expect owner == partition.owners[at % 40] }
  expect partition.parts.size == 40
}

test "clusters with the same centre share a part, even if there's room for more" {
  clusters = singles([1.0, 2.0, 1.0, 2.0])
  expect tightest(clusters, each(2, 3, Int.max_value())).owners == [0, 1, 0, 1]
}
