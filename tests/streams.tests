// Made-up streams, and clusterers to put them in.
import birch { Budget, Clusterer, StrayShare }
import random { Rng }

fn as_is(vector: List<F64>) -> List<F64> { vector }

pub fn new_clusterer(
  dimensions: Int,
  budget: Budget,
  share: StrayShare = 0.0,
  threshold: F64 = 0.0,
) -> Clusterer<List<F64>> {
  Clusterer<List<F64>>.new(as_is, dimensions, budget, threshold, share)
}

pub fn clustered(
  vectors: [List<F64>],
  budget: Budget,
  share: StrayShare = 0.0,
) -> Clusterer<List<F64>> {
  var clusterer = new_clusterer(vectors.first()?.size else 1, budget, share)
  for vector in vectors { clusterer.add(vector) }
  clusterer
}

// Clusters values in one dimension.
pub fn on_a_line(
  values: [F64],
  budget: Budget = 8,
  share: StrayShare = 0.0,
) -> Clusterer<List<F64>> {
  clustered(values.map(value => List.filled(1, value)), budget, share)
}

// These fill a tree in different ways.
pub type Shape = uniform | drifting | widening | heavy_tailed

pub fn vector_at(shape: Shape, at: Int, dimensions: Size, edit rng: Rng) -> List<F64> {
  List.filled_by(dimensions, _ => match shape {
    :uniform => rng.float()
    :drifting => 0.01 * F64(at) + rng.normal()
    :widening => F64(at) * rng.float()
    :heavy_tailed => rng.normal() / rng.normal()
  })
}

// Returns 0, 10 and 20 in turn, 1,000 times over, and then wild values at 1000, 2000 and so on.
pub fn states_then_wild(wild: Size) -> List<F64> {
  List.filled_by(3000, at => F64(at % 3 * 10)) + List.filled_by(wild, at => F64(at + 1) * 1000.0)
}

pub fn five_states() -> List<List<F64>> {
  List.filled_by(5, state => List.filled_by(4, axis => 30.0 * F64(Int(axis + 1 == state))))
}

// Returns a machine's reading at this time. Its states take turns, for 2,000 readings each.
pub fn reading_at(states: [List<F64>], at: Int, is_wild: Bool, edit rng: Rng) -> List<F64> {
  states[at / 2000 % states.size].map(value => {
    if is_wild { 1000.0 * rng.float() - 500.0 } else { value + rng.normal() }
  })
}

// Adds the next readings of the five states. The last of each `period` is wild, if that's given.
pub fn add_readings(
  edit clusterer: Clusterer<List<F64>>,
  readings: Int,
  period: Int?,
  edit rng: Rng,
) {
  states = five_states()
  first = clusterer.count
  for at in first..first + readings {
    is_wild = period is some(length) and (at + 1) % length == 0
    clusterer.add(reading_at(states, at, is_wild, edit rng))
  }
}
