// Finds nearly every case's verdict for a twentieth of the work, by leaps of Taylor series in place
// of the plain replay's steps. The verdicts are the plain replay's: a margin says how far apart the
// two can be, and a case that comes that close to the tolerance is left for the sweep.
import ./baseline { Plan }
import ./clearance { Clearance }
import ./margin { Leap, Margin }
import ./model { Case, healthy }
import ./principal { Frame }
import ./record { Sample, degrees_per_radian }
import ./replay { Citation, Flight, Verdict }
import ./seconds { Seconds, end_of_time }
import ./series { Extent, Field, SeriesLanes, State, Watch }
import ./vector { Axis, Matrix, Vector }

// A leap is at most this long, as a multiple of the time in which the motion changes. A longer one
// needs more terms than it's worth.
const reach = 0.2

// These are shares of the tightest tolerance. A leap aims to add no more error than the first, and
// at the second, the margin is too wide to be of use.
const goal_share = 3e-9
const useless_share = 0.5

// The plain replay's verdict, except that its prediction can be out by `error`.
pub data Estimate { verdict: Verdict, error: F64 }

// The cases are in order of onset, and the baseline decides none of them. A case's estimate is none
// if it's too close to call. `spare` only lends its memory.
pub fn estimates(
  plan: Plan,
  frame: Frame,
  cases: [Case],
  edit spare: SeriesLanes,
) -> List<Estimate?> {
  var scout = Scout(plan, frame, cases)
  spare.clear()
  swap(edit spare, edit scout.lanes)
  while scout.gather() and scout.leap() {}
  swap(edit spare, edit scout.lanes)
  take scout.estimates
}

type Scout {
  plan: Plan,
  frame: Frame,
  cases: [Case],
  estimates: List<Estimate?>,
  joined: Size = 0,   // The rest are waiting for their onsets.
  departure: Flight,  // The healthy flight, at the latest of those onsets.
  now: Seconds = 0,
  span: Size = 0,
  next_sample: Size = 0,  // The first that's after `now`.
  lanes: SeriesLanes = SeriesLanes(),
  members: List<Size> = [],         // The case in each lane.
  next_end: Seconds = end_of_time,  // No member's fault ends before this, unless it's over.
  extent: Extent? = none,           // It holds the lanes, if it's known.
  margin: Margin,
  credit: F64 = 0.0,       // Roughly, how many more leaps would still be less work than the sweep.
  watch: Watch = Watch(),  // These three are scratch space.
  strays: List<(Size, Vector)> = [],
  leaving: List<Size> = [],
}

fn Scout.new(plan: Plan, frame: Frame, cases: [Case]) -> Scout {
  (departure, margin) = (Flight(plan.model), Margin(plan.model))
  Scout { plan, frame, cases, estimates: List.filled(cases.size, none), departure, margin }
}

// Begins the faults that are due. Returns false if there's no more that can be done.
fn Scout.gather(edit self) -> Bool {
  model = @plan.model
  if @members.is_empty() {
    @now = (@cases.get(@joined) else return false).onset
    @span = model.spans.partition_point(span => span.to <= @now)
    @next_sample = @plan.record.samples.partition_point(sample => sample.time <= @now)
    (@margin, @next_end, @credit) = (Margin(model), end_of_time, 64.0)
  }

  if @cases.get(@joined)?.onset != @now { return true }

  @plan.seek(edit @departure, @now)
  motion = model.carry(healthy, @departure.step, @departure.motion, @now)
  momentum = @frame.from_body.times(motion.momentum)
  if not momentum.norm().is_finite() { return false }

  while @cases.get(@joined) is some(case) and case.onset == @now {
    if not (case.level.is_finite() and case.slope.is_finite()) { return false }

    @lanes.push(State { momentum, level: case.level, slope: case.slope })
    @members.push(@joined)
    @margin.admit(case.level, motion.doubt)
    @next_end = min(@next_end, case.ends)
    @joined += 1
    @credit += 2.0
  }

  @extent = none
  true
}

fn Scout.end_faults(edit self) {
  (@next_end, @extent) = (end_of_time, none)
  for lane, member in @members {
    ends = @cases[member].ends
    if ends <= @now {
      @lanes.set(lane, State { ..@lanes.get(lane), level: 0.0, slope: 0.0 })
    }

    if ends > @now { @next_end = min(@next_end, ends) }
  }
}

// Takes one leap, and checks the samples in it. Returns false if there's no more that can be done.
fn Scout.leap(edit self) -> Bool {
  (model, samples) = (@plan.model, @plan.record.samples)
  tightest = @plan.record.tolerance.smallest() / degrees_per_radian
  field = @field()
  before = @extent else @lanes.extent()
  majorant = margin.majorant_of(field, before)

  // The lanes stop their own wheels, unless their rates will be needed along the way.
  var to = @landing(reach / majorant.pace())
  is_wheel = field.momentum_per_level != vector.zero
  if not is_wheel or samples[@next_sample].time <= to {
    if @next_end <= @now {
      @end_faults()
      return true
    }

    to = min(to, @next_end)
  }

  has_samples = samples[@next_sample].time <= to
  may_stop = not has_samples and before.low.slope != before.high.slope
  goal = goal_share * tightest / @frame.inverse_moments.largest()
  leap = @margin.begin(field, majorant, seconds.between(@now, to), goal, may_stop) else return false
  @credit += 0.5 * F64((to - @now).units) / F64(model.step.units) - 1.0
  if not (leap.rate_error <= useless_share * tightest and @credit >= 0.0) { return false }

  @lanes.leap(field, leap.seconds, leap.order, keeps_terms: has_samples)
  after = @lanes.extent()
  @margin.finish(field, leap, before, after)
  @extent = after
  if has_samples { @check_samples(leap, to) }

  @now = to
  if to == model.spans[@span].to { @span += 1 }
  if @next_sample < samples.size { return true }

  if replay.is_trustworthy(@margin.doubt, @plan.record.tolerance) {
    for member in @members { @estimates[member] = Estimate { verdict: :fits, error: 0.0 } }
  }

  false
}

fn Scout.field(self) -> Field {
  (model, turn) = (@plan.model, @frame.from_body)
  span = model.spans[@span]
  Field {
    frame: @frame,
    torque: turn.times(span.torque),
    wheels: turn.times(span.wheels_at(seconds.between(span.from, @now))),
    wheel_torque: turn.times(span.wheel_torque),
    torque_per_level: turn.times(model.body.torque_per_level),
    momentum_per_level: turn.times(model.body.momentum_per_level),
    fade_rate: if model.decay is some(decay) { 1.0 / seconds.between(0, decay) } else { 0.0 },
  }
}

// No command or onset comes during a leap. The time until the next is divided evenly.
fn Scout.landing(self, longest: F64) -> Seconds {
  samples = @plan.record.samples
  onset = @cases.get(@joined)?.onset else end_of_time
  change = min(min(@plan.model.spans[@span].to, samples[samples.size - 1].time), onset)
  wait = seconds.between(@now, change)
  if wait <= longest { return change }

  units = (change - @now).units
  @now + Seconds.units((wait / (wait / longest).ceil() * 1e6).to_int_clamped(1, units))
}

// Few samples come near any lane's tolerance, and the batch's envelope clears the rest at once.
fn Scout.check_samples(edit self, leap: Leap, to: Seconds) {
  (samples, tolerance) = (@plan.record.samples, @plan.record.tolerance)
  to_rate = @frame.to_body.after(@frame.to_rate()).scaled(degrees_per_radian)
  (error, slack) = (leap.rate_error * degrees_per_radian, leap.past_cubic * degrees_per_radian)
  clearance = Clearance { tolerance, error, slack, doubt: @margin.doubt }
  envelope = @lanes.envelope(to_rate)
  share_per_unit = 1.0 / F64((to - @now).units)

  @watch.reset(@lanes.size)
  @leaving.clear()
  while samples.get(@next_sample) is some(sample) and sample.time <= to {
    @next_sample += 1
    share = F64((sample.time - @now).units) * share_per_unit
    (low, high) = envelope.at(share)
    if clearance.clears_all(sample, low, high) { continue }

    @strays.clear()
    @lanes.find_strays(
      to_rate,
      share,
      sample.readings,
      clearance.limit(),
      edit @watch,
      edit @strays,
    )
    for (lane, rate) in @strays {
      @leaving.push(lane)
      axis = clearance.sure_miss(sample, rate) else continue
      cited = Citation { sample: @next_sample - 1, axis, predicted: rate.along(axis) }
      @estimates[@members[lane]] = Estimate { verdict: :ruled_out(cited), error }
    }

    if @leaving.size == @members.size { break }
  }

  if @leaving.size == @members.size {
    @lanes.clear()
    @members.clear()
    return
  }

  @leaving.sort()
  for lane in reverse @leaving {
    @lanes.swap_remove(lane)
    _ = @members.swap_remove(lane)
  }
}
