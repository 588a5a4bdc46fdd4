import random
import ./trials { any_gap, any_trial }

fn bits(vector: Vector) -> [u64; 3] { [vector.x.bits(), vector.y.bits(), vector.z.bits()] }

fn expect_plain_rates(seed: u64) {
  trial = any_trial(seed)
  var rng = random.stream(seed, 1), queries = List<Query>()
  for _ in 0..rng.below(80) {
    case = trial.grid.case(trial.model, rng.below(trial.grid.case_count()))
    var time = case.onset + any_gap(edit rng) * rng.between(1, 9)
    if rng.chance(0.1) and case.ends < 30 { time = case.ends }
    if time > case.onset { queries.push(Query { case, time }) }
  }

  for i, rate in rates(trial.plan(), queries) {
    var flight = Flight(trial.model)
    expect bits(rate) == bits(flight.predict(trial.model, queries[i].case, queries[i].time).rate)
  }
}

test "a pinpointed rate is the plain replay's, to the last bit" (seed: u64) {
  expect_plain_rates(seed)
}

test "a pinpointed rate is the plain replay's for every kind of fault" {
  for seed in 0..30 { expect_plain_rates(u64(seed)) }
}
