// The harm that setting glitches aside can never do.
part of glitches

// The reading is still in the record, with its own line and time.
spec fn Screened.keeps(self, sample: Sample, axis: Axis) -> Bool {
  any left in @samples {
    left.line == sample.line
      and left.time == sample.time
      and identical(left.reading(axis), sample.reading(axis))
  }
}

// No reading goes missing without being named.
pub proof fn is_kept_or_named(samples: [Sample], rule: GlitchRule, index: Size, axis: Axis) {
  require is_in_order(samples), index < samples.size, samples[index].reading(axis) is not none

  claim set_aside(samples, rule).keeps(samples[index], axis)
    or set_aside(samples, rule).glitches.has(Glitch {
      line: samples[index].line,
      time: samples[index].time,
      axis,
      has_neighbours: any other in samples { is_neighbour(other, samples[index], axis, rule) },
    })
}

// A reading that's within `jump` of a neighbour is never set aside.
pub proof fn near_one_is_kept(
  samples: [Sample],
  rule: GlitchRule,
  index: Size,
  other: Size,
  axis: Axis,
) {
  require is_in_order(samples), index < samples.size, other < samples.size
  require is_neighbour(samples[other], samples[index], axis, rule)
  require samples[index].reading(axis) is some(rate)
    and rate.is_finite()
    and rate - rule.jump <= samples[other].readings.along(axis) <= rate + rule.jump

  claim set_aside(samples, rule).keeps(samples[index], axis)

  prove not is_glitch(samples, samples[index], axis, rule)

  only_glitches_go(samples, rule, index, axis)
}

proof fn only_glitches_go(samples: [Sample], rule: GlitchRule, index: Size, axis: Axis) {
  require is_in_order(samples), index < samples.size, samples[index].reading(axis) is not none
  require not is_glitch(samples, samples[index], axis, rule)

  claim set_aside(samples, rule).keeps(samples[index], axis)
}

// What's named is a gap, and so is never cited.
pub proof fn named_one_is_a_gap(samples: [Sample], rule: GlitchRule) {
  require is_in_order(samples)
  require every i, a in samples {
    every j, b in samples {
      if a.line == b.line { i == j }
    }
  }

  claim every glitch in set_aside(samples, rule).glitches {
    every left in set_aside(samples, rule).samples {
      if left.line == glitch.line { left.reading(glitch.axis) is none }
    }
  }
}

// Setting glitches aside never rules out a case that had survived.
pub proof fn rules_nothing_out(
  model: Model,
  case: Case,
  full: Record,
  left: Record,
  rule: GlitchRule,
) {
  require identical(left.tolerance, full.tolerance)
  require identical(left.samples, set_aside(full.samples, rule).samples)
  require is_due(:fits, model, case, full)

  claim every cited: Citation { not is_due(:ruled_out(cited), model, case, left) }

  rules.gaps_rule_nothing_out(model, case, full, left)
}

// Taking readings out of the file never rules out a case that had survived. `full` and `patchy` are
// the two files' samples, and the records are what's left in use of each.
pub proof fn gaps_in_the_file_rule_nothing_out(
  model: Model,
  case: Case,
  rule: GlitchRule,
  full: [Sample],
  patchy: [Sample],
  before: Record,
  after: Record,
) {
  require is_in_order(full), is_in_order(patchy)
  require every sample in patchy {
    any whole in full { rules.is_part_of(sample, whole) }
  }

  require identical(before.samples, set_aside(full, rule).samples)
  require identical(after.samples, set_aside(patchy, rule).samples)
  require identical(after.tolerance, before.tolerance)
  require is_due(:fits, model, case, before)

  claim every cited: Citation { not is_due(:ruled_out(cited), model, case, after) }

  rules.gaps_rule_nothing_out(model, case, before, after)
}

spec fn is_in_order(samples: [Sample]) -> Bool {
  every i in 1..samples.size { samples[i - 1].time <= samples[i].time }
}
