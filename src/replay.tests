import ./fixtures { edited, inquiry_text }
import ./inquiry { Amount, Fault, Leak }
import ./model { healthy }
import ./record { Sample }
import ./reference
import ./seconds { Time }

const tolerance = Vector(0.05, 0.05, 0.1)

// Half of these fall between steps.
fn sample_times() -> List<Seconds> { List.filled_by(60, i => Seconds.units(250_000 * i)) }

fn expect_true_to_reference(fault: Fault?, size: Amount, onset: Time) {
  spacecraft = inquiry.read(inquiry_text)
  model = Model(spacecraft, fault)
  case = if fault is none { healthy } else { model.case(size, onset) }
  times = sample_times()
  var flight = Flight(model)
  for i, truth in reference.true_rates(spacecraft, fault, F64(size.units) / 1e9, onset, times) {
    predicted = flight.predict(model, case, times[i]).rate.scaled(degrees_per_radian)
    expect predicted.minus(inquiry.to_vector(truth)).length() < 1e-6
  }
}

test "a healthy spacecraft follows the reference" { expect_true_to_reference(none, 0, 0) }

test "a stuck thruster follows the reference, open or shut, and ignores later commands" {
  expect_true_to_reference(:stuck_thruster("B"), each(0, 0.7), each(0, 4.43))
}

test "a leak follows the reference, steady or fading" {
  leak = Leak { axis: [1.0, -2.0, 2.0], decay: each(none, some(3)) }
  expect_true_to_reference(:leak(leak), -0.8, each(2, 6.57))
}

test "a seized wheel follows the reference, even if it stops within one step" {
  expect_true_to_reference(:seized_wheel(each("X", "S")), each(0, 0.4, 100), 5.01)
}

// Thruster B stuck at half thrust from 6 s on.
fn stuck_record() -> Record {
  times = sample_times()
  rates = reference.true_rates(inquiry.read(inquiry_text), :stuck_thruster("B"), 0.5, 6, times)
  samples = List.filled_by(times.size, i => {
    Sample { line: i + 2, time: times[i], x: rates[i][0], y: rates[i][1], z: rates[i][2] }
  })

  Record { samples, tolerance }
}

fn stuck_verdict(size: Amount, onset: Time, record: Record) -> Verdict {
  model = Model(inquiry.read(inquiry_text), :stuck_thruster("B"))
  replay(model, model.case(size, onset), record)
}

// The fault adds 0.6 × 0.5 / 100 rad/s², or 0.043 deg/s at each sample, so the second one after 6 s
// is the first to be more than 0.05 from a spacecraft that's still healthy.
test "the true case fits, and a later onset is ruled out by the first sample that shows the fault" {
  record = stuck_record()
  expect stuck_verdict(0.5, 6, record) == :fits
  expect stuck_verdict(0.5, 9, record) is :ruled_out(Citation { sample: 26, axis: :y, .. })
}

test "with that reading gone, the next one is cited" {
  var record = stuck_record()
  record.samples[26].y = none
  expect stuck_verdict(0.5, 9, record) is :ruled_out(Citation { sample: 27, axis: :y, .. })
}

test "the very first and last samples count" {
  var record = stuck_record()
  index = each(0, 59)
  record.samples[index].z = 40.0
  expect stuck_verdict(0.5, 6, record) is :ruled_out(citation) and citation.sample == index
}

test "an empty record rules nothing out" {
  expect stuck_verdict(1, 0, Record { samples: [], tolerance }) == :fits
}

// By the end of this gap, a stuck B has spun the spacecraft up to 262 deg/s, which steps of 2 s can
// still follow roughly. A stuck A gets it to over 1,000 deg/s, and the integration blows up.
test "a case that outruns the integrator during a gap is undecided" {
  spacecraft = inquiry.read(edited(`"noise"`, `"step": 2, "noise"`))
  record = Record { samples: [Sample { line: 2, time: 5000, x: 0.0, y: 0.0, z: 0.0 }], tolerance }
  (a, b) = (Model(spacecraft, :stuck_thruster("A")), Model(spacecraft, :stuck_thruster("B")))
  expect replay(a, a.case(1, 6), record) == :undecided
  expect replay(b, b.case(1, 6), record) is :ruled_out(cited)
    and cited.predicted.is_near(-262.0, 3.0)
}

test "no step is so long that it rules out the true case" {
  fast = edited("[0.5, -0.3, 2]", "[20, -30, 60]")
  times = sample_times()
  rates = reference.true_rates(inquiry.read(fast), :stuck_thruster("B"), 0.5, 6, times)
  samples = List.filled_by(times.size, i => {
    Sample { line: i + 2, time: times[i], x: rates[i][0], y: rates[i][1], z: rates[i][2] }
  })

  step: Time = each(0.1, 0.5, 1, 2, 5, 100)
  model = Model(inquiry.Inquiry { ..inquiry.read(fast), step }, :stuck_thruster("B"))
  verdict = replay(model, model.case(0.5, 6), Record { samples, tolerance })
  expect verdict == if step == 0.1 { :fits } else { :undecided }
}
