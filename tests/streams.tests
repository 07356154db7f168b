// Made-up streams that fill a tree in different ways.
import birch { Budget, Clusterer, StrayShare }
import random { Rng }

pub type Shape = uniform | drifting | widening | heavy_tailed

pub fn vector_at(shape: Shape, at: Int, dimensions: Size, edit rng: Rng) -> List<F64> {
  List.filled_by(dimensions, _ => match shape {
    :uniform => rng.float()
    :drifting => 0.01 * F64(at) + rng.normal()
    :widening => F64(at) * rng.float()
    :heavy_tailed => rng.normal() / rng.normal()
  })
}

fn as_is(vector: List<F64>) -> List<F64> { vector }

pub fn new_clusterer(
  dimensions: Int,
  budget: Budget,
  stray_share: StrayShare = 0.0,
) -> Clusterer<List<F64>> {
  Clusterer<List<F64>>.new(as_is, dimensions, budget, stray_share: stray_share)
}
