import ./samples { singles }

// Each of the first values has a partner 2 away, which is `count` places later.
fn parted_pairs(count: Size) -> List<Summary> {
  singles(List.filled_by(2 * count, at => F64(at % count * 100 + at / count * 2)))
}

test "a rise is doubted if close pairs are more than a window apart" {
  expect threshold_to_sweep(parted_pairs(each(17, 1000)), Rise { from: 0.0, to: 50.0 }, merges: 9)
    == 1.0
  expect threshold_to_sweep(parted_pairs(1000), Rise { from: 3.0, to: 50.0 }, merges: 500) == 3.0
}

test "a rise stands if it's modest, if nothing was overlooked, or if it's needed anyway" {
  expect threshold_to_sweep(parted_pairs(1000), Rise { from: 45.0, to: 50.0 }, merges: 500) is none
  expect threshold_to_sweep(parted_pairs(16), Rise { from: 0.0, to: 50.0 }, merges: 9) is none

  few_pairs = parted_pairs(20) + singles(List.filled_by(80, at => F64(2000 + 100 * at)))
  expect threshold_to_sweep(few_pairs, Rise { from: 0.0, to: 50.0 }, merges: 60) is none
}

test "a sweep merges the pairs that the threshold allows, and leaves at least the fewest" {
  expect swept(parted_pairs(100), 1.0, fewest: 1).map(cluster => cluster.centre()[0])
    == List.filled_by(100, at => F64(100 * at + 1))
  expect swept(parted_pairs(100), 1.0, fewest: 170).size == 170
  expect swept(parted_pairs(100), 0.9, fewest: 1).size == 200
}
