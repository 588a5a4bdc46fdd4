// Finds the readings that are plainly glitches, and takes them out of the record.
import ./inquiry { GlitchRule }
import ./rate_list { RateList }
import ./record { Sample }
import ./seconds { Time }
import ./vector { Axis }

// Where a reading was, before it was set aside.
pub data Glitch { line: Size, time: Time, axis: Axis }

pub data Screened { samples: List<Sample>, glitches: List<Glitch> }

// The samples have to be in order of time. Each glitch becomes a gap, and a sample that has no
// other reading is left out. The glitches come in the samples' order, and then x, y, z.
pub fn set_aside(samples: [Sample], rule: GlitchRule) -> Screened {
  // These keep their glitches, which are still neighbours to others.
  var tracks = [Track(samples, :x), Track(samples, :y), Track(samples, :z)]
  var kept = List<Sample>(), glitches = List<Glitch>()
  for sample in samples {
    var rates: [F64?; 3] = [none; 3]
    for axis in Axis.all {
      rate = sample.reading(axis) else continue
      if tracks[Int(axis)].is_glitch(sample.time, rate, rule) {
        glitches.push(Glitch { line: sample.line, time: sample.time, axis })
      } else {
        rates[Int(axis)] = rate
      }
    }

    left = Sample(sample.line, sample.time, rates[0], rates[1], rates[2])
    if left.reading_count() > 0 { kept.push(left) }
  }

  Screened { samples: kept, glitches }
}

// Returns a whole line for each.
pub fn names(glitches: [Glitch]) -> Text {
  var text = ""
  for Glitch { line, time, axis } in glitches {
    text += "Set aside: {axis.name} on line {line}, at {seconds.show(time)} s.\n"
  }

  text
}

// The readings on one axis, in order of time.
type Track { times: List<Time>, rates: RateList }

fn Track.new(samples: [Sample], axis: Axis) -> Track {
  read = samples.filter(sample => sample.reading(axis) is not none)
  Track {
    times: read.map(sample => sample.time),
    rates: RateList(read.map(sample => sample.readings.along(axis))),
  }
}

fn Track.is_glitch(edit self, time: Time, rate: F64, rule: GlitchRule) -> Bool {
  // The neighbours are those from `first` to `end`, except for those from `now` to `later`.
  first = @times.partition_point(other => other < time - rule.within)
  now = @times.partition_point(other => other < time)
  later = @times.partition_point(other => other <= time)
  end = @times.partition_point(other => other <= time + rule.within)
  if first == now and later == end { return false }

  reach = reach_of(rate, rule.jump)
  (low, high) = (rate - reach, rate + reach)
  not @rates.has_between(later, end, low, high) and not @rates.has_between(first, now, low, high)
}

// In binary, 1.1 is more than 0.5 above 0.6. So this adds to `jump` all that reading it and the two
// rates could have rounded away.
fn reach_of(rate: F64, jump: F64) -> F64 {
  share = 2.0 * F64.epsilon()
  jump + (share * jump + share * rate.abs())
}
