import random
import ./allowance { VariantFlights }
import ./replay { Flight }
import ./trials { any_gap, uncertain_trial }

fn bits(allowance: Allowance) -> List<u64> {
  [allowance.size, allowance.error, allowance.least][..].map(each => {
    if each.is_nan() { 0 } else { each.bits() }
  })
}

// The cases are in any order, leave at any time, and are often not asked about for a while.
fn expect_plain_allowances(seed: u64) {
  trial = uncertain_trial(seed)
  model = trial.model
  var rng = random.stream(seed, 1)
  cases = List.filled_by(rng.between(1, 20), _ => {
    trial.grid.case(model, rng.below(trial.grid.case_count()))
  })

  var time: Seconds = min(trial.grid.onsets[0], any_gap(edit rng))
  var escort = Escort(trial.plan(), cases, time), slots = List.filled_by(cases.size, slot => slot)
  var plain = List.filled(cases.size, (Flight(model), VariantFlights(model)))
  for _ in 0..12 {
    for slot in slots.filter(_ => rng.chance(0.5)) {
      own = plain[slot].0.predict(model, cases[slot], time)
      expect bits(escort.allowance(slot, time, own))
        == bits(plain[slot].1.allowance(model, cases[slot], time, own))
    }

    if not slots.is_empty() and rng.chance(0.5) {
      escort.dismiss(slots.swap_remove(rng.below(slots.size)))
    }

    time += any_gap(edit rng) * rng.between(1, 4)
  }
}

test "an escort gives the plain replay's allowances, to the last bit" (seed: u64) {
  expect_plain_allowances(seed)
}
