// Finds nearly every case's verdict for a twentieth of the work, by leaps of Taylor series in place
// of the plain replay's steps. The verdicts are the plain replay's: a margin says how far apart the
// two can be, and a case that comes that close to the tolerance is left for the sweep. So is one
// that may need an allowance.
import ./baseline { Plan }
import ./clearance { Clearance }
import ./course { prediction }
import ./margin { Leap, Margin }
import ./model { Case, healthy }
import ./principal { Frame }
import ./record { Sample, degrees_per_radian }
import ./replay { Citation, Flight, Verdict }
import ./seconds { Seconds, end_of_time }
import ./series { Extent, Field, SeriesLanes, State, Watch }
import ./vector { Axis, Matrix, Vector }
import ./rules

// A leap is at most this long, as a multiple of the time in which the motion changes. A longer one
// needs more terms than it's worth.
const reach = 0.2

// These are shares of the tightest tolerance. A leap aims to add no more error than the first, and
// at the second, the margin is too wide to be of use.
const goal_share = 3e-9
const useless_share = 0.5

// The plain replay's verdict, except that its prediction can be out by `error`.
pub type Estimate {
  pub readonly verdict: Verdict,
  pub readonly error: F64,
  pub readonly margin_held: ProofOnly<Bool>,  // `Scout.margin_holds` was true of each leap so far.
}

pub spec fn Estimate.is_right(self, plan: Plan, case: Case) -> Bool {
  (model, record) = (plan.model, plan.record)
  (not @margin_held or rules.is_due(@verdict, model, case, record))
    and if @verdict is :ruled_out(cited) {
      predicted = rules.in_degrees(rules.motion_at(record, cited.sample, model, case), cited.axis)
      cited.is_a_reading(record)
        and (not @margin_held or ((cited.predicted - predicted).abs() <= @error <= 1e8))
    } else {
      @verdict is :fits
    }
}

// The cases are in order of onset, and the baseline decides none of them. A case's estimate is none
// if it's too close to call. `spare` only lends its memory.
pub fn estimates(
  plan: Plan,
  frame: Frame,
  cases: [Case],
  edit spare: SeriesLanes,
) -> List<Estimate?> {
  proved require plan.leaves_open(cases)

  // A gap is never cited. If the margin held, each case has its own verdict from the plain replay.
  claim result.size == cases.size
  claim every i, entry in result {
    if entry is some(estimate) { estimate.is_right(plan, cases[i]) }
  }

  var scout = Scout(plan, frame, cases)
  spare.clear()
  swap(edit spare, edit scout.lanes)
  while scout.gather() and scout.leap() {
    // The estimates so far are right, and the cases in the lanes have met each sample up to now.
    invariant scout.is_sound() and (scout.members.is_empty() or scout.is_at(scout.now))
  }

  swap(edit spare, edit scout.lanes)
  take scout.estimates
}

type Scout {
  plan: Plan,
  frame: Frame,
  cases: [Case],
  estimates: List<Estimate?>,
  joined: Size = 0,   // The rest are waiting for their onsets.
  departure: Flight,  // The healthy flight, at the latest of those onsets.
  now: Seconds = 0,
  span: Size = 0,
  next_sample: Size = 0,  // The first that's after `now`.
  lanes: SeriesLanes = SeriesLanes(),
  members: List<Size> = [],         // The case in each lane.
  next_end: Seconds = end_of_time,  // No member's fault ends before this, unless it's over.
  extent: Extent? = none,           // It holds the lanes, if it's known.
  margin: Margin,
  margin_held: ProofOnly<Bool> = proof_only(true),
  credit: F64 = 0.0,       // Roughly, how many more leaps would still be less work than the sweep.
  watch: Watch = Watch(),  // These three are scratch space.
  strays: List<(Size, Vector)> = [],
  leaving: List<Size> = [],
}

fn Scout.new(plan: Plan, frame: Frame, cases: [Case]) -> Scout {
  (departure, margin) = (Flight(plan.model), Margin(plan.model))
  Scout { plan, frame, cases, estimates: List.filled(cases.size, none), departure, margin }
}

// Begins the faults that are due. Returns false if there's no more that can be done.
fn Scout.gather(edit self) -> Bool {
  proved require @is_sound(), @members.is_empty() or @is_at(@now)
  claim @is_sound() and (not result or @is_at(@now))

  proof @plan.record.is_in_order()
  model = @plan.model
  if @members.is_empty() {
    @now = (@cases.get(@joined) else return false).onset
    @span = model.spans.partition_point(span => span.to <= @now)
    @next_sample = @plan.record.samples.partition_point(sample => sample.time <= @now)
    (@margin, @next_end, @credit) = (Margin(model), end_of_time, 64.0)
  }

  if @cases.get(@joined)?.onset != @now { return true }

  @plan.seek(edit @departure, @now)
  motion = model.carry(healthy, @departure.step, @departure.motion, @now)
  momentum = @frame.from_body.times(motion.momentum)
  if not momentum.norm().is_finite() { return false }

  @margin.inherit(motion)
  while @cases.get(@joined) is some(case) and case.onset == @now {
    proof baseline.settles(@plan, case)
    if not (case.level.is_finite() and case.slope.is_finite()) { return false }

    @lanes.push(State { momentum, level: case.level, slope: case.slope })
    @members.push(@joined)
    @margin.admit(case.level)
    @next_end = min(@next_end, case.ends)
    @joined += 1
    @credit += 2.0
  }

  @extent = none
  true
}

fn Scout.end_faults(edit self) {
  claim @lanes.size == old @lanes.size

  (@next_end, @extent) = (end_of_time, none)
  for lane, member in @members {
    ends = @cases[member].ends
    if ends <= @now {
      @lanes.set(lane, State { ..@lanes.get(lane), level: 0.0, slope: 0.0 })
    }

    if ends > @now { @next_end = min(@next_end, ends) }
  }
}

// Takes one leap, and checks the samples in it. Returns false if there's no more that can be done.
fn Scout.leap(edit self) -> Bool {
  proved require @is_sound(), @is_at(@now)
  claim @has_right_estimates() and identical(@cases, old @cases) and identical(@plan, old @plan)
  claim if result { @is_sound() and (@members.is_empty() or @is_at(@now)) }

  samples = @plan.record.samples
  (leap, to) = match @fly() {
    :leapt(leap, to) => (leap, to)
    :ended_faults => return true
    :gave_up => return false
  }

  if samples[@next_sample].time <= to { @check_samples(leap, to) }

  @now = to
  if to == @plan.model.spans[@span].to { @span += 1 }
  if @next_sample < samples.size { return true }

  if replay.is_trustworthy(@margin.doubt, @plan.record.tolerance) { @let_survive() }
  false
}

type Progress = leapt(Leap, to: Seconds) | ended_faults | gave_up

// Takes the lanes and the margin through a leap, unless some faults have to end first.
fn Scout.fly(edit self) -> Progress {
  claim @lanes.size == old @lanes.size
  claim if result is :leapt(_, to) { @is_before_next_onset(to) }

  (model, samples) = (@plan.model, @plan.record.samples)
  tightest = @plan.record.tolerance.smallest() / degrees_per_radian
  field = @field()
  before = @extent else @lanes.extent()
  majorant = margin.majorant_of(field, before)

  // The lanes stop their own wheels, unless their rates will be needed along the way.
  var to = @landing(reach / majorant.pace())
  is_wheel = field.momentum_per_level != vector.zero
  if not is_wheel or samples[@next_sample].time <= to {
    if @next_end <= @now {
      @end_faults()
      return :ended_faults
    }

    to = min(to, @next_end)
  }

  has_samples = samples[@next_sample].time <= to
  may_stop = not has_samples and before.low.slope != before.high.slope
  goal = goal_share * tightest / @frame.inverse_moments.largest()
  leap = @margin.begin(field, before, majorant, seconds.between(@now, to), goal, may_stop)
    else return :gave_up
  @credit += 0.5 * F64((to - @now).units) / F64(model.step.units) - 1.0
  if not (leap.rate_error <= useless_share * tightest and @credit >= 0.0) { return :gave_up }

  @lanes.leap(field, leap.seconds, leap.order, keeps_terms: has_samples)
  after = @lanes.extent()
  @margin.finish(field, leap, before, after, model.input_error(model.spans[@span], to))
  @extent = after
  :leapt(leap, to)
}

// The members have met the last sample.
fn Scout.let_survive(edit self) {
  proved require @has_right_estimates(),
    @members_stand(),
    @next_sample >= @plan.record.samples.size > 0
  proved require replay.is_trustworthy(@margin.doubt, @plan.record.tolerance)
  claim @has_right_estimates()

  for member in @members {
    proof if @margin_held {
      record = @plan.record
      small_errors(
        rules.motion_at(record, record.samples.size - 1, @plan.model, @cases[member]).doubt,
        @margin.doubt,
      )
    }

    @estimates[member] = Estimate { verdict: :fits, error: 0.0, margin_held: @margin_held }
  }
}

proof fn small_errors(doubt: F64, most: F64) {
  require 0.0 <= doubt <= most <= 1e8

  claim doubt * degrees_per_radian <= most * degrees_per_radian
}

fn Scout.field(self) -> Field {
  (model, turn) = (@plan.model, @frame.from_body)
  span = model.spans[@span]
  Field {
    frame: @frame,
    torque: turn.times(span.torque),
    wheels: turn.times(span.wheels_at(seconds.between(span.from, @now))),
    wheel_torque: turn.times(span.wheel_torque),
    torque_per_level: turn.times(model.body.torque_per_level),
    momentum_per_level: turn.times(model.body.momentum_per_level),
    fade_rate: if model.decay is some(decay) { 1.0 / seconds.between(0, decay) } else { 0.0 },
  }
}

// No command or onset comes during a leap. The time until the next is divided evenly.
fn Scout.landing(self, longest: F64) -> Seconds {
  claim @is_before_next_onset(result)

  samples = @plan.record.samples
  onset = @cases.get(@joined)?.onset else end_of_time
  change = min(min(@plan.model.spans[@span].to, samples[samples.size - 1].time), onset)
  wait = seconds.between(@now, change)
  if wait <= longest { return change }

  units = (change - @now).units
  @now + Seconds.units((wait / (wait / longest).ceil() * 1e6).to_int_clamped(1, units))
}

// How the lanes' series are read during one leap.
data View { clearance: Clearance, to_rate: Matrix, from: Seconds, to: Seconds, share_per_unit: F64 }

fn Scout.view(self, leap: Leap, to: Seconds) -> View {
  (error, slack) = (leap.rate_error * degrees_per_radian, leap.past_cubic * degrees_per_radian)
  View {
    clearance: Clearance { tolerance: @plan.record.tolerance, error, slack, doubt: @margin.doubt },
    to_rate: @frame.to_body.after(@frame.to_rate()).scaled(degrees_per_radian),
    from: @now,
    to,
    share_per_unit: 1.0 / F64((to - @now).units),
  }
}

inline fn View.share(self, time: Seconds) -> F64 { F64((time - @from).units) * @share_per_unit }

// This is all that the scout's verdicts take on trust. At each sample in the leap, each lane's
// series is as near to the plain replay as the margin says, and the numbers are of an ordinary
// size.
spec fn Scout.margin_holds(self, view: View) -> Bool {
  @lanes.has_ordinary_terms(view.to_rate) and every sample in @plan.record.samples {
    if view.from < sample.time <= view.to { @margin_holds_at(view, sample) }
  }
}

spec fn Scout.margin_holds_at(self, view: View, sample: Sample) -> Bool {
  share = view.share(sample.time)
  view.clearance.is_ordinary(sample) and every lane, member in @members {
    @cases.get(member) is some(case)
      and view.clearance.holds(
        @lanes.rate_at(lane, view.to_rate, share),
        @lanes.cubic_at(lane, view.to_rate, share),
        prediction(@plan.model, case, sample.time),
      )
  }
}

// Few samples come near any lane's tolerance, and the batch's envelope clears the rest at once.
fn Scout.check_samples(edit self, leap: Leap, to: Seconds) {
  proved require @has_right_estimates(),
    @members_stand(),
    @members.size == @lanes.size,
    @is_at(@now)
  proved require @next_sample < @plan.record.samples.size
  claim @has_right_estimates() and @members_stand() and @members.size == @lanes.size
  claim @members.is_empty()
    or every i, sample in @plan.record.samples { i < @next_sample or sample.time > to }
  claim every i, sample in @plan.record.samples {
    i < old @next_sample or i >= @next_sample or sample.time <= to
  }

  // The other claims excuse a verdict once this is false, so nothing else may make it false.
  claim @margin_held == (old @margin_held and (old self).margin_holds((old self).view(leap, to)))

  (samples, view) = (@plan.record.samples, @view(leap, to))
  @margin_held = proof_only(@margin_held and @margin_holds(view))
  envelope = @lanes.envelope(view.to_rate)

  @watch.reset(@lanes.size)
  @leaving.clear()
  while samples.get(@next_sample) is some(sample) and sample.time <= to {
    invariant @has_right_estimates() and @watched_stand() and @next_sample >= old @next_sample

    share = view.share(sample.time)
    (low, high) = envelope.at(share)
    if view.clearance.clears_all(sample, low, high) {
      proof shares(sample.time.units - @now.units, to.units - @now.units)
      prove every lane, member in @members {
        if @margin_held { @misses_nothing(member, sample) }
      } by {
        envelope.holds_cubic(@lanes, view.to_rate, lane, share)
        view.clearance.clears_envelope(
          sample,
          low,
          high,
          @lanes.rate_at(lane, view.to_rate, share),
          @lanes.cubic_at(lane, view.to_rate, share),
          prediction(@plan.model, @cases[member], sample.time),
        )
      }

      @next_sample += 1
      continue
    }

    @judge_strays(view)
    if @leaving.size == @members.size { break }
  }

  @remove_leaving()
}

proof fn shares(part: Int, whole: Int) {
  require 0 < part <= whole <= Int.max_value()

  claim 0.0 <= F64(part) * (1.0 / F64(whole)) <= 1.01
}

// Checks each watched lane against the next sample.
fn Scout.judge_strays(edit self, view: View) {
  proved require @has_right_estimates(), @watched_stand(), @next_sample < @plan.record.samples.size
  proved require identical(view.clearance.tolerance, @plan.record.tolerance),
    identical(view.clearance.doubt, @margin.doubt)
  proved require if @margin_held { @margin_holds_at(view, @plan.record.samples[@next_sample]) }
  claim @has_right_estimates() and @watched_stand() and @next_sample == old @next_sample + 1

  (sample, clearance) = (@plan.record.samples[@next_sample], view.clearance)
  share = view.share(sample.time)
  @strays.clear()
  @lanes.find_strays(
    view.to_rate,
    share,
    sample.readings,
    clearance.limit(),
    edit @watch,
    edit @strays,
  )
  prove every lane, member in @members {
    if @margin_held and @watch.has(lane) { @misses_nothing(member, sample) }
  } by {
    clearance.clears_lane(
      sample,
      @lanes.rate_at(lane, view.to_rate, share),
      prediction(@plan.model, @cases[member], sample.time),
    )
  }

  for (lane, rate) in @strays {
    invariant @has_right_estimates()

    @leaving.push(lane)
    if @plan.model.is_uncertain() { continue }

    axis = clearance.cited_axis(sample, rate) else continue
    member = @members[lane]
    cited = Citation { sample: @next_sample, axis, predicted: rate.along(axis) }
    prove if @margin_held {
      clearance.is_near(rate, prediction(@plan.model, @cases[member], sample.time))
    }

    @estimates[member] = Estimate {
      verdict: :ruled_out(cited),
      error: clearance.error,
      margin_held: @margin_held,
    }
  }

  @next_sample += 1
}

fn Scout.remove_leaving(edit self) {
  proved require @watched_stand(), @members.size == @lanes.size
  claim @members_stand() and @members.size == @lanes.size
  claim if (old @leaving).size == (old @members).size { @members.is_empty() }

  if @leaving.size == @members.size {
    @lanes.clear()
    @members.clear()
    return
  }

  @leaving.sort()
  for at, lane in reverse @leaving {
    invariant every i, member in @members { @leaving[..at].has(i) or @stands(member) }

    @lanes.swap_remove(lane)
    _ = @members.swap_remove(lane)
  }
}

// What the proofs keep track of.

spec fn Scout.is_sound(self) -> Bool {
  @plan.leaves_open(@cases)
    and @has_right_estimates()
    and @members_stand()
    and @members.size == @lanes.size
}

spec fn Scout.has_right_estimates(self) -> Bool {
  @estimates.size == @cases.size and every i, entry in @estimates {
    if entry is some(estimate) { estimate.is_right(@plan, @cases[i]) }
  }
}

// The samples that are still to come are after `time`, and none that has been passed is after the
// next onset.
spec fn Scout.is_at(self, time: Seconds) -> Bool {
  every i, sample in @plan.record.samples {
    if i < @next_sample { @is_before_next_onset(sample.time) } else { sample.time > time }
  }
}

spec fn Scout.is_before_next_onset(self, time: Seconds) -> Bool {
  case = @cases.get(@joined) else return true
  time <= case.onset
}

spec fn Scout.members_stand(self) -> Bool {
  every member in @members { @stands(member) }
}

// Each lane is either leaving, or is watched and stands.
spec fn Scout.watched_stand(self) -> Bool {
  every lane, member in @members {
    if @watch.has(lane) { @stands(member) } else { @leaving.has(lane) }
  }
}

// If the margin has held, the case has met the samples that have been passed.
spec fn Scout.stands(self, member: Int) -> Bool {
  case = @cases.get(member) else return false
  (model, record) = (@plan.model, @plan.record)
  not @margin_held
    or (rules.agrees_before(record, @next_sample, model, case)
      and (@next_sample < record.samples.size
        or 0.0
          <= rules.motion_at(record, record.samples.size - 1, model, case).doubt
          <= @margin.doubt
          <= 1e8))
}

spec fn Scout.misses_nothing(self, member: Int, sample: Sample) -> Bool {
  case = @cases.get(member) else return false
  motion = prediction(@plan.model, case, sample.time)
  rules.misses_nothing(sample, motion, @plan.record.tolerance)
    and 0.0 <= motion.doubt <= @margin.doubt <= 1e8
}
