import random
import ./inquiry { Amount, Leak, Onsets, Sizes }
import ./record { Sample, degrees_per_radian }
import ./replay { Flight }
import ./seconds { Interval, Time }

const example: [u8] = embed "../example/inquiry.json"

// The example's spacecraft and noise, with a reading each second except from 119 to 149 s.
fn noisy_record(model: Model, size: Amount, onset: Time, edit rng: random.Rng) -> Record {
  var flight = Flight(model), samples = List<Sample>()
  for second in 0..=300 {
    if 119 <= second <= 149 { continue }

    time = Time.units(second * 1_000_000)
    rate = flight.predict(model, model.case(size, onset), time).rate.scaled(degrees_per_radian)
    (x, y, z) = (rng.normal(), rng.normal(), rng.normal())
    samples.push(Sample(second, time, rate.x + 0.01 * x, rate.y + 0.01 * y, rate.z + 0.01 * z))
  }

  Record { samples, tolerance: inquiry.read(example).tolerance() }
}

// Draws a true fault, and says whether its theory is left with no fit.
fn is_dismissed(fault: Fault, size_step: Amount, onset_step: Interval, seed: u64) -> Bool {
  theory = Theory {
    name: "true",
    fault,
    size: Sizes { from: 0, to: 1, step: size_step },
    onset: Onsets { from: 100, to: 160, step: onset_step },
  }

  tried = candidate(inquiry.read(example), theory)
  var rng = random.new(seed)
  size = Amount.units(rng.between(50_000_000, 950_000_000))
  onset = Time.units(rng.between(102_000_000, 158_000_000))
  record = noisy_record(tried.model, size, onset, edit rng)
  finding = investigate(studies([tried], record, is_plain: false), is_brief: true)[0]
  :fit(fit) = finding.between else return finding.surviving == 0

  expect 0 <= fit.size <= 1 and 100 <= fit.onset <= 160
  expect replay.replay(tried.model, tried.model.case(fit.size, fit.onset), record) == :fits
  false
}

fn expect_few_dismissed(fault: Fault) {
  draws = 150
  dismissed = List.filled_by(draws, seed => is_dismissed(fault, 0.01, 1, u64(seed))).count(it => it)
  coarsely = List.filled_by(draws, seed => is_dismissed(fault, 0.1, 10, u64(seed))).count(it => it)
  expect (dismissed, coarsely) is (0..=1, 0..=1)
}

test "at most 1 in 100 true stuck thrusters is dismissed, with fine steps or coarse" {
  set_time_limit(120s)
  expect_few_dismissed(:stuck_thruster("B1"))
}

test "at most 1 in 100 true leaks is dismissed" {
  set_time_limit(120s)
  expect_few_dismissed(:leak(Leak { axis: [1.0, 0.3, 0.2], decay: 200 }))
}

test "at most 1 in 100 true seized wheels is dismissed" {
  set_time_limit(120s)
  expect_few_dismissed(:seized_wheel("pitch"))
}
