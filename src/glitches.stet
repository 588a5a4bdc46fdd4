// Finds the readings that no neighbour vouches for, and takes them out of the record. One that has
// no neighbours counts as a glitch too, or else a gap could put a glitch back in use.
import ./inquiry { GlitchRule }
import ./model { Case, Model }
import ./rate_list { RateList }
import ./record { Record, Sample }
import ./replay { Citation }
import ./rules { is_due }
import ./seconds { Time }
import ./vector { Axis }

part proofs/glitches

// Where a reading was, before it was set aside.
pub data Glitch { line: Size, time: Time, axis: Axis, has_neighbours: Bool }

// What becomes of one cell. A gap is kept as it is.
type Fate = kept | set_aside(has_neighbours: Bool)

pub data Screened { samples: List<Sample>, glitches: List<Glitch> }

// Each glitch becomes a gap, and a sample that has no other reading is left out.
pub fn set_aside(samples: [Sample], rule: GlitchRule) -> Screened {
  require every i in 1..samples.size { samples[i - 1].time <= samples[i].time }

  claim identical(result.samples, samples.filter_map(sample => what_is_left(samples, sample, rule)))
  claim result.glitches == samples.flat_map(sample => glitches_of(samples, sample, rule))

  on_x = find(samples, :x, rule)
  on_y = find(samples, :y, rule)
  on_z = find(samples, :z, rule)
  var kept = List<Sample>(), glitches = List<Glitch>()
  for i, sample in samples {
    // What's left is complete for the samples so far.
    invariant identical(kept, samples[..i].filter_map(each => what_is_left(samples, each, rule)))

    // So is the list of glitches.
    invariant glitches == samples[..i].flat_map(each => glitches_of(samples, each, rule))

    x = screen(sample, :x, on_x[i], edit glitches)
    y = screen(sample, :y, on_y[i], edit glitches)
    z = screen(sample, :z, on_z[i], edit glitches)
    if x is not none or y is not none or z is not none {
      kept.push(Sample(sample.line, sample.time, x, y, z))
    }
  }

  Screened { samples: kept, glitches }
}

// Returns the reading, or else names it.
fn screen(sample: Sample, axis: Axis, fate: Fate, edit glitches: List<Glitch>) -> F64? {
  :set_aside(has_neighbours) = fate else return sample.reading(axis)
  glitches.push(Glitch { line: sample.line, time: sample.time, axis, has_neighbours })
  none
}

// Returns a whole line for each.
pub fn names(glitches: [Glitch]) -> Text {
  var text = ""
  for Glitch { line, time, axis, has_neighbours } in glitches {
    why = if has_neighbours { "" } else { ", which has no neighbours" }
    text += "Set aside: {axis.name} on line {line}, at {seconds.show(time)} s{why}.\n"
  }

  text
}

// Says for each sample what becomes of its cell on this axis.
fn find(samples: [Sample], axis: Axis, rule: GlitchRule) -> List<Fate> {
  require every i in 1..samples.size { samples[i - 1].time <= samples[i].time }

  claim result.size == samples.size
    and every i, sample in samples { result[i] == fate_of(samples, sample, axis, rule) }

  track = samples.filter(sample => sample.reading(axis) is not none)
  var rates = RateList(track.map(sample => sample.readings.along(axis)))
  var found = List<Fate>()
  for i, sample in samples {
    invariant found.size == i
      and every j in 0..i { found[j] == fate_of(samples, samples[j], axis, rule) }

    found.push(compare_with_neighbours(track, edit rates, sample, axis, rule))
  }

  found
}

// `track` has the samples with a reading on this axis, and `rates` has those readings.
fn compare_with_neighbours(
  track: [Sample],
  edit rates: RateList,
  sample: Sample,
  axis: Axis,
  rule: GlitchRule,
) -> Fate {
  proved require every j in 0..track.size {
    every i in 0..j { track[i].time <= track[j].time }
  }

  proved require rates.rates.size == track.size
    and every i, each in track { identical(rates.rates[i], each.readings.along(axis)) }

  claim result == fate_of(track, sample, axis, rule)
  claim identical(rates.rates, old rates.rates)

  rate = sample.reading(axis) else return :kept

  // The neighbours are those from `first` to `end`, except for those from `now` to `later`.
  first = track.partition_point(other => other.time < sample.time - rule.within)
  now = track.partition_point(other => other.time < sample.time)
  later = track.partition_point(other => other.time <= sample.time)
  end = track.partition_point(other => other.time <= sample.time + rule.within)
  if first == now and later == end { return :set_aside(has_neighbours: false) }

  // In binary, 1.1 is more than 0.5 above 0.6. So `jump` is stretched by all that reading it and
  // the two rates could have rounded away.
  share = 2.0 * F64.epsilon()
  reach = rule.jump + (share * rule.jump + share * rate.abs())
  (low, high) = (rate - reach, rate + reach)
  is_vouched_for =
    rates.has_between(later, end, low, high) or rates.has_between(first, now, low, high)
  if is_vouched_for { :kept } else { :set_aside(has_neighbours: true) }
}

// The rule, for claims. A glitch is still a neighbour to others.
spec fn is_glitch(samples: [Sample], sample: Sample, axis: Axis, rule: GlitchRule) -> Bool {
  rate = sample.reading(axis) else return false
  every other in samples {
    if is_neighbour(other, sample, axis, rule) {
      not is_near(other.readings.along(axis), rate, rule.jump)
    }
  }
}

spec fn fate_of(samples: [Sample], sample: Sample, axis: Axis, rule: GlitchRule) -> Fate {
  if not is_glitch(samples, sample, axis, rule) { return :kept }
  :set_aside(any other in samples { is_neighbour(other, sample, axis, rule) })
}

spec fn is_neighbour(other: Sample, sample: Sample, axis: Axis, rule: GlitchRule) -> Bool {
  other.reading(axis) is not none
    and 0 < (other.time.units - sample.time.units).abs() <= rule.within.units
}

spec fn is_near(other: F64, rate: F64, jump: F64) -> Bool {
  reach = jump + (2.0 * F64.epsilon() * jump + 2.0 * F64.epsilon() * rate.abs())
  rate - reach <= other <= rate + reach
}

spec fn what_is_left(samples: [Sample], sample: Sample, rule: GlitchRule) -> Sample? {
  x = if is_glitch(samples, sample, :x, rule) { none } else { sample.reading(:x) }
  y = if is_glitch(samples, sample, :y, rule) { none } else { sample.reading(:y) }
  z = if is_glitch(samples, sample, :z, rule) { none } else { sample.reading(:z) }
  if x is none and y is none and z is none { return none }
  Sample(sample.line, sample.time, x, y, z)
}

spec fn glitches_of(samples: [Sample], sample: Sample, rule: GlitchRule) -> [Glitch] {
  glitch_on(samples, sample, :x, rule)
    + glitch_on(samples, sample, :y, rule)
    + glitch_on(samples, sample, :z, rule)
}

spec fn glitch_on(samples: [Sample], sample: Sample, axis: Axis, rule: GlitchRule) -> [Glitch] {
  :set_aside(has_neighbours) = fate_of(samples, sample, axis, rule) else return []
  [Glitch { line: sample.line, time: sample.time, axis, has_neighbours }]
}
