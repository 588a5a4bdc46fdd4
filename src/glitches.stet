// Finds the readings that are plainly glitches, and takes them out of the record.
import ./inquiry { GlitchRule }
import ./model { Case, Model }
import ./rate_list { RateList }
import ./record { Record, Sample }
import ./replay { Citation }
import ./rules { is_due }
import ./seconds { Time }
import ./vector { Axis }

part proofs/glitches

// Where a reading was, before it was set aside.
pub data Glitch { line: Size, time: Time, axis: Axis }

pub data Screened { samples: List<Sample>, glitches: List<Glitch> }

// Each glitch becomes a gap, and a sample that has no other reading is left out.
pub fn set_aside(samples: [Sample], rule: GlitchRule) -> Screened {
  require every i in 1..samples.size { samples[i - 1].time <= samples[i].time }

  claim identical(result.samples, samples.filter_map(sample => what_is_left(samples, sample, rule)))
  claim result.glitches == samples.flat_map(sample => glitches_of(samples, sample, rule))

  on_x = find(samples, :x, rule)
  on_y = find(samples, :y, rule)
  on_z = find(samples, :z, rule)
  var kept = List<Sample>(), glitches = List<Glitch>()
  for i, sample in samples {
    // Both lists are complete for the samples so far.
    invariant identical(kept, samples[..i].filter_map(each => what_is_left(samples, each, rule)))
    invariant glitches == samples[..i].flat_map(each => glitches_of(samples, each, rule))

    x = screen(sample, :x, on_x[i], edit glitches)
    y = screen(sample, :y, on_y[i], edit glitches)
    z = screen(sample, :z, on_z[i], edit glitches)
    if x is not none or y is not none or z is not none {
      kept.push(Sample(sample.line, sample.time, x, y, z))
    }
  }

  Screened { samples: kept, glitches }
}

// Returns the reading, or else names it.
fn screen(sample: Sample, axis: Axis, is_glitch: Bool, edit glitches: List<Glitch>) -> F64? {
  if not is_glitch { return sample.reading(axis) }
  glitches.push(Glitch { line: sample.line, time: sample.time, axis })
  none
}

// Returns a whole line for each.
pub fn names(glitches: [Glitch]) -> Text {
  var text = ""
  for Glitch { line, time, axis } in glitches {
    text += "Set aside: {axis.name} on line {line}, at {seconds.show(time)} s.\n"
  }

  text
}

// Says for each sample whether its reading on this axis is a glitch.
fn find(samples: [Sample], axis: Axis, rule: GlitchRule) -> List<Bool> {
  require every i in 1..samples.size { samples[i - 1].time <= samples[i].time }

  claim result.size == samples.size
    and every i, sample in samples { result[i] == is_glitch(samples, sample, axis, rule) }

  track = samples.filter(sample => sample.reading(axis) is not none)
  var rates = RateList(track.map(sample => sample.readings.along(axis)))
  var found = List<Bool>()
  for i, sample in samples {
    invariant identical(rates.rates, track.map(each => each.readings.along(axis)))
    invariant found.size == i
      and every j in 0..i { found[j] == is_glitch(samples, samples[j], axis, rule) }

    found.push(stands_out(track, edit rates, sample, axis, rule))
  }

  found
}

// `track` has the samples with a reading on this axis, and `rates` has those readings.
fn stands_out(
  track: [Sample],
  edit rates: RateList,
  sample: Sample,
  axis: Axis,
  rule: GlitchRule,
) -> Bool {
  proved require every j in 0..track.size {
    every i in 0..j { track[i].time <= track[j].time }
  }

  proved require rates.rates.size == track.size
    and every i, each in track { identical(rates.rates[i], each.readings.along(axis)) }

  claim result == is_glitch(track, sample, axis, rule)
  claim identical(rates.rates, old rates.rates)

  rate = sample.reading(axis) else return false

  // The neighbours are those from `first` to `end`, except for those from `now` to `later`.
  first = track.partition_point(other => other.time < sample.time - rule.within)
  now = track.partition_point(other => other.time < sample.time)
  later = track.partition_point(other => other.time <= sample.time)
  end = track.partition_point(other => other.time <= sample.time + rule.within)
  if first == now and later == end { return false }

  // In binary, 1.1 is more than 0.5 above 0.6. So `jump` is stretched by all that reading it and
  // the two rates could have rounded away.
  share = 2.0 * F64.epsilon()
  reach = rule.jump + (share * rule.jump + share * rate.abs())
  (low, high) = (rate - reach, rate + reach)
  not rates.has_between(later, end, low, high) and not rates.has_between(first, now, low, high)
}

// The rule, for claims. A glitch is still a neighbour to others.
spec fn is_glitch(samples: [Sample], sample: Sample, axis: Axis, rule: GlitchRule) -> Bool {
  rate = sample.reading(axis) else return false
  (any other in samples { is_neighbour(other, sample, axis, rule) }) and every other in samples {
    if is_neighbour(other, sample, axis, rule) {
      not is_near(other.readings.along(axis), rate, rule.jump)
    }
  }
}

spec fn is_neighbour(other: Sample, sample: Sample, axis: Axis, rule: GlitchRule) -> Bool {
  other.reading(axis) is not none
    and 0 < (other.time.units - sample.time.units).abs() <= rule.within.units
}

spec fn is_near(other: F64, rate: F64, jump: F64) -> Bool {
  reach = jump + (2.0 * F64.epsilon() * jump + 2.0 * F64.epsilon() * rate.abs())
  rate - reach <= other <= rate + reach
}

spec fn what_is_left(samples: [Sample], sample: Sample, rule: GlitchRule) -> Sample? {
  x = if is_glitch(samples, sample, :x, rule) { none } else { sample.reading(:x) }
  y = if is_glitch(samples, sample, :y, rule) { none } else { sample.reading(:y) }
  z = if is_glitch(samples, sample, :z, rule) { none } else { sample.reading(:z) }
  if x is none and y is none and z is none { return none }
  Sample(sample.line, sample.time, x, y, z)
}

spec fn glitches_of(samples: [Sample], sample: Sample, rule: GlitchRule) -> [Glitch] {
  glitch_on(samples, sample, :x, rule)
    + glitch_on(samples, sample, :y, rule)
    + glitch_on(samples, sample, :z, rule)
}

spec fn glitch_on(samples: [Sample], sample: Sample, axis: Axis, rule: GlitchRule) -> [Glitch] {
  if not is_glitch(samples, sample, axis, rule) { return [] }
  [Glitch { line: sample.line, time: sample.time, axis }]
}
