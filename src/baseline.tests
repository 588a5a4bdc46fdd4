import ./trials { any_trial }

test "the baseline has the healthy spacecraft's verdict" (seed: u64) {
  trial = any_trial(seed)
  expect trial.baseline.verdict == replay.replay(trial.model, healthy, trial.record)
}

test "seeking ends where flying all the way does" (seed: u64, waits: [u8; 4]) {
  trial = any_trial(seed)
  var sought = Flight(trial.model), flown = Flight(trial.model), time: Seconds = 0
  for wait in waits {
    time += Seconds.units(Int(wait) * 10_000)
    trial.plan().seek(edit sought, time)
    flown.fly_to(trial.model, healthy, time)
    expect sought == flown
  }
}
