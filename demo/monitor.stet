// Discovers a pump's typical operating states from a day of readings, and then judges new ones.
import birch { Clusterer, Group }
import random { Rng }

data Reading { rpm: F64, celsius: F64 }

// Each measurement is divided by a change that would matter, so that neither outweighs the other.
const rpm_step = 100.0
const celsius_step = 5.0

// Readings within this many steps of a state's centre belong to that state.
const state_reach = 3.0

fn features(reading: Reading) -> List<F64> {
  [reading.rpm / rpm_step, reading.celsius / celsius_step]
}

// Stands in for a real sensor, which now and then reports no number, or a wild one.
fn read_sensor(second: Int, edit rng: Rng) -> Reading {
  (rpm, celsius) = match second / 3600 {
    0..=5 => (600.0, 30.0)
    6..=19 => (1800.0, 55.0)
    else => (3000.0, 80.0)
  }

  if second % 10_000 == 9999 { return Reading { rpm, celsius: F64.nan() } }
  if second % 1000 == 500 {
    return Reading { rpm: 60_000.0 * rng.float(), celsius: 1000.0 * rng.float() }
  }

  Reading { rpm: rpm + 20.0 * rng.normal(), celsius: celsius + rng.normal() }
}

fn describe(group: Group, relation: Str) -> Text {
  rpm = (group.centre[0] * rpm_step).round()
  celsius = (group.centre[1] * celsius_step).round()
  "{group.count.with_noun("reading", "readings")} {relation} {rpm} rpm and {celsius} C"
}

fn main() {
  // With no stray share, the wild readings would fill the budget and push the states together.
  var summary = Clusterer<Reading>.new(features, dimensions: 2, max_clusters: 64, stray_share: 0.01)
  var rng = random.new(1)
  for second in 0..24 * 3600 {
    summary.add(read_sensor(second, edit rng)) catch e { Log.line("skipped second {second}: {e}") }
  }

  // We don't know how many states there are, so the reach decides. The least count sets aside the
  // wild readings that aren't pooled yet.
  states = summary.grouping(12, least_count: 5, reach: state_reach)
  for state in states.groups { Console.print(describe(state, "near")) }
  if states.set_aside is some(rest) { Console.print(describe(rest, "set aside, averaging")) }

  for reading in [Reading { rpm: 1790.0, celsius: 56.0 }, Reading { rpm: 600.0, celsius: 75.0 }] {
    is_typical = states.label(reading) is some(found) and found.distance <= state_reach
    verdict = if is_typical { "typical" } else { "unusual" }
    Console.print("{reading.rpm} rpm at {reading.celsius} C is {verdict}")
  }
}
