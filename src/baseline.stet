// The healthy spacecraft's flight under one theory. Until its onset, every case of the theory flies
// just that way, so this part is worked out once.
import ./model { Model, healthy }
import ./record { Record }
import ./replay { Flight, Verdict }
import ./seconds { Seconds, Time, end_of_time }

pub type Baseline {
  pub readonly verdict: Verdict,
  decided_at: Seconds,        // No sample before this contradicts the healthy spacecraft.
  checkpoints: List<Flight>,  // These are in order, and the first is the start.
}

// `onsets` are in order, and say where flights will be wanted most.
pub fn Baseline.new(model: Model, record: Record, onsets: [Time]) -> Baseline {
  var flight = Flight(model), checkpoints: List<Flight> = [Flight(model)], passed = 0
  for index, sample in record.samples {
    while onsets.get(passed) is some(onset) and onset < sample.time {
      flight.fly_to(model, healthy, onset)
      if checkpoints[checkpoints.size - 1].step != flight.step { checkpoints.push(flight) }
      passed += 1
    }

    motion = flight.predict(model, healthy, sample.time)
    if replay.judge(record, index, motion) is some(verdict) {
      return Baseline { verdict, decided_at: sample.time, checkpoints }
    }
  }

  Baseline { verdict: :fits, decided_at: -end_of_time, checkpoints }  // The record is empty.
}

// A fault that begins after the healthy spacecraft's verdict is in can't change that verdict.
pub fn Baseline.decides(self, onset: Seconds) -> Bool { onset >= @decided_at }

// Brings a healthy flight forward, to the step that `time` falls in.
pub fn Baseline.seek(self, model: Model, edit flight: Flight, time: Seconds) {
  if time < flight.step.to { return }

  nearest = @checkpoints[@checkpoints.partition_point(each => each.step.from <= time) - 1]
  if nearest.step.from > flight.step.from { flight = nearest }
  flight.fly_to(model, healthy, time)
}

// All that a theory's cases share.
pub data Plan { model: read Model, record: read Record, baseline: read Baseline }
