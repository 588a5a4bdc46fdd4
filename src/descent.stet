// Looks for a fit between a theory's cases, by moving several guesses so that their worst misses
// shrink.
//
// The guesses only have to meet the *clues*, which are the samples that one has missed so far.
// Each is where a guess had only just strayed, so the misses stay nearly linear in the size and the
// onset, however wild the tumble becomes later. And a false theory is given up after a few clues.
//
// If that finds no fit, but meets undecided cases, the integrator's error could be why. But a false
// theory has those too, wherever its misses pass through the tolerance. So a second, *lenient*
// search then looks for a point that no reading plainly contradicts.
import arrays
import parallel
import ./allowance { Allowance }
import ./baseline { Plan }
import ./convoy { Convoy }
import ./escort { Escort }
import ./grid { Grid, Point }
import ./inquiry { Amount }
import ./model { Case }
import ./motion { Motion }
import ./outcomes { fits_key, undecided_key }
import ./pinpoint { Query }
import ./record { Sample, degrees_per_radian }
import ./refine { Found }
import ./replay { Flight }
import ./seconds { Seconds, Time }
import ./vector { Axis, Vector }

// A batch is one block of lanes. With the lead there are ten guesses, which at first just fill it.
const queries_per_batch = 32
const starts_to_a_side = 3

const max_rounds = 40
const max_moves = 16  // In one round.

// These are shares of a range's step. Slopes are taken over the first, and two guesses that are
// within the second count as one.
const nudge_share = 1.0 / 4096.0
const alike_share = 1.0 / 64.0

// The longest move over which a guess's slopes are trusted: at first as a share of the ranges, and
// after a move that made things worse, as a share of that move.
const first_reach = 0.5
const reach_after_overshoot = 0.7

// A move has to gain this share of how far the guess is from just fitting, and a little more.
const least_gain_share = 0.03
const least_gain = 0.0001

// What a move across a whole range costs, beside the worst miss that it leaves.
const cost_of_length = 0.01

// These narrow a span to a ten-millionth.
const golden_sections = 34

const microsecond: Seconds = 0.000001

// The sizes or the onsets that may be tried, in their smallest units.
data Range { low: Int, high: Int, step: Int } where low <= high

// A change of the size and the onset, as shares of their ranges.
data Move { size: F64, onset: F64 }

// How far a prediction is above a reading, as a share of the tolerance and the slack together, and
// how that changes across each range.
data Miss { by: F64, per_size: F64, per_onset: F64 }

data Guess { at: Point, misses: List<Miss>, reach: F64 = first_reach }

// A point's prediction for a clue, and how far beyond the tolerance that may be from a reading.
// Both are in degrees a second.
data Probe { rate: Vector, slack: F64 }

type Search {
  plan: Plan,
  sizes: Range,
  onsets: Range,
  clues: List<Sample>,
  is_lenient: Bool,
  unsettled: List<Point> = [],  // The points that it gave up, or found undecided.
}

// `lead` is the case that lasted longest, and `undecided` has some that an earlier search met.
pub fn search(plan: Plan, grid: Grid, lead: Point, undecided: [Point] = []) -> Found {
  if grid.case_count() == 1 { return :nothing }

  samples = plan.record.samples
  deciding = samples[plan.baseline.verdict.samples_used(plan.record) - 1]
  var strict = Search(plan, grid, deciding, is_lenient: false) else return :nothing
  if strict.run([lead]) is some(fit) { return :fit(fit) }

  // The corners have the wildest motions and the latest onsets, which no guess may have come near.
  others = strict.unsettled + grid.corners()
  leads = undecided + others.filter(point => key_of(plan, point) == undecided_key)
  if leads.is_empty() { return :nothing }

  plainly_deciding = first_against(plan, model.healthy, deciding.time, is_lenient: true)
    else samples[samples.size - 1]
  var lenient = Search(plan, grid, plainly_deciding, is_lenient: true) else return :nothing
  point = lenient.run(leads + [lead]) else return :nothing
  if key_of(plan, point) == fits_key { :fit(point) } else { :unclear }
}

// `deciding` is the sample that settles the healthy spacecraft, and with it any later onset.
fn Search.new(plan: Plan, grid: Grid, deciding: Sample, is_lenient: Bool) -> Search? {
  Search {
    plan,
    sizes: try range_of(grid.sizes.map(size => size.units), Int.max_value()),
    onsets: try range_of(grid.onsets.map(onset => onset.units), deciding.time.units - 1),
    clues: [deciding],
    is_lenient,
  }
}

// Returns a point that no sample speaks against.
fn Search.run(edit self, leads: [Point]) -> Point? {
  var points = @starts(leads)
  for _ in 0..max_rounds {
    points = @descend(points)
    best = try points.first()
    clue = @clue_against(best) else return best
    if @clues.any(known => known.line == clue.line) {
      _ = points.remove(0)
    } else {
      @clues.push(clue)
    }
  }

  none
}

fn key_of(plan: Plan, point: Point) -> Int {
  outcomes.fast(plan, Grid { sizes: [point.size], onsets: [point.onset] }, 0, 1).keys[0]
}

fn Search.clue_against(edit self, point: Point) -> Sample? {
  if not @is_lenient {
    key = key_of(@plan, point)
    if key == fits_key { return none }
    if key != undecided_key { return @plan.record.samples[outcomes.sample_of(key)] }
    @unsettled.push(point)
  }

  first_against(@plan, @plan.model.case(point.size, point.onset), point.onset, @is_lenient)
}

// Returns the first sample that speaks against the case, from a time that isn't after its onset.
// Near a fit the misses are small, so they're often undecided, but they still show the way.
fn first_against(plan: Plan, case: Case, from: Seconds, is_lenient: Bool) -> Sample? {
  (model, record, cases) = (plan.model, plan.record, [case])
  var flight = Flight(model), escort = Escort(plan, cases, from)
  plan.seek(edit flight, from)
  for index in record.samples.partition_point(each => each.time < from)..record.samples.size {
    sample = record.samples[index]
    motion = flight.predict(model, case, sample.time)
    allowance = escort.allowance(0, sample.time, motion)
    if is_lenient {
      extra = leniency(plan, motion, allowance)
      if Axis.all.any(
        axis => sample.misses(axis, motion.rate, record.tolerance.along(axis) + extra)
      ) {
        return sample
      }
    } else if replay.judge(record, index, motion, allowance) is some(verdict)
        and verdict is not :fits {
      return sample
    }
  }

  none
}

// How far beyond its tolerance a reading has to be, to contradict a prediction plainly. That's more
// than the errors could explain, since a search that they've misled may not get any nearer.
fn leniency(plan: Plan, own: Motion, allowance: Allowance) -> F64 {
  errors = replay.possible_error(own.doubt) + allowance.error
  allowance.size + errors + plan.record.tolerance.smallest()
}

// The values are evenly spaced, but for the last. This is none if they're all above the limit.
fn range_of(values: [Int], limit: Int) -> Range? {
  (low, high) = (values[0], min(values[values.size - 1], limit))
  if low > high { return none }
  Range { low, high, step: (values.get(1) else low) - low }
}

fn Range.width(self) -> F64 { F64(@high - @low) }

// Returns the value that's this share of the range further on, or the nearest that's in it.
fn Range.moved(self, value: Int, share: F64) -> Int {
  (value + (share * @width()).round().to_int_clamped(@low - @high, @high - @low)).clamp(@low, @high)
}

// The shares by which the value can move down and up, within the range and the reach.
fn Range.room(self, value: Int, reach: F64) -> (F64, F64) {
  if @low == @high { return (0.0, 0.0) }
  (max(F64(@low - value) / @width(), -reach), min(F64(@high - value) / @width(), reach))
}

// A nearby value to take a slope to. It's the same one if the range has no other.
fn Range.beside(self, value: Int) -> Int {
  nudge = (F64(@step) * nudge_share).to_int_clamped(1, max(@step, 1))
  if @high - value >= value - @low { min(value + nudge, @high) } else { max(value - nudge, @low) }
}

// `change` is from the value to the one beside it.
fn Range.slope(self, value: Int, change: F64) -> F64 {
  if @low == @high { 0.0 } else { change * @width() / F64(@beside(value) - value) }
}

fn Range.are_alike(self, a: Int, b: Int) -> Bool { F64(a - b).abs() <= F64(@step) * alike_share }

fn Search.moved(self, from: Point, move: Move) -> Point {
  Point {
    size: Amount.units(@sizes.moved(from.size.units, move.size)),
    onset: Time.units(@onsets.moved(from.onset.units, move.onset)),
  }
}

fn Search.are_alike(self, a: Point, b: Point) -> Bool {
  @sizes.are_alike(a.size.units, b.size.units) and @onsets.are_alike(a.onset.units, b.onset.units)
}

fn Search.starts(self, leads: [Point]) -> List<Point> {
  corner = Point { size: Amount.units(@sizes.low), onset: Time.units(@onsets.low) }
  shares = List.filled_by(starts_to_a_side, i => (F64(i) + 0.5) / F64(starts_to_a_side))
  var points = leads.map(lead => Point { ..lead, onset: min(lead.onset, Time.units(@onsets.high)) })
  for size in shares {
    for onset in shares { points.push_unique(@moved(corner, Move { size, onset })) }
  }

  points
}

// Moves each point until it has little more to gain. Returns those that then meet all the clues,
// with the best first.
fn Search.descend(edit self, points: [Point]) -> List<Point> {
  var guesses = @measure(points), moving = List.filled_by(points.size, i => i)
  for _ in 0..max_moves {
    moves = moving.filter_map(i => (i, try @useful_move(guesses[i])))
    moving = moves.map(((i, _)) => i)
    for at, trial in @measure(moves.map(((i, move)) => @moved(guesses[i].at, move))) {
      (i, move) = moves[at]

      // The good points lie along a narrow curve, which a long move overshoots. The next move comes
      // back to it, so going on is far quicker than starting again with a shorter one.
      reach = if trial.worst() < guesses[i].worst() {
        guesses[i].reach
      } else {
        reach_after_overshoot * move.length()
      }

      guesses[i] = Guess { ..trial, reach }
    }
  }

  @unsettled += guesses.filter(each => not (each.worst() <= 1.0)).map(each => each.at)
  var kept = List<Point>()
  for guess in guesses.filter(each => each.worst() <= 1.0).sorted_by(each => each.worst()) {
    if not kept.any(point => @are_alike(point, guess.at)) { kept.push(guess.at) }
  }

  kept
}

fn Move.length(self) -> F64 { max(@size.abs(), @onset.abs()) }

fn Guess.worst(self) -> F64 { @worst_after(Move { size: 0.0, onset: 0.0 }) }

// The largest miss that the move would leave, if the misses were linear.
fn Guess.worst_after(self, move: Move) -> F64 {
  var worst = 0.0
  for miss in @misses {
    worst = max(worst, (miss.by + miss.per_size * move.size + miss.per_onset * move.onset).abs())
  }

  worst
}

// Returns the best move, unless it gains little beside how far the guess is from just fitting.
fn Search.useful_move(self, guess: Guess) -> Move? {
  sizes = @sizes.room(guess.at.size.units, guess.reach)
  onsets = @onsets.room(guess.at.onset.units, guess.reach)
  size = lowest_point(sizes, each => guess.cost(guess.best_move_with(each, onsets)))
  move = guess.best_move_with(size, onsets)
  gain = guess.worst() - guess.worst_after(move)
  if gain > least_gain + least_gain_share * (guess.worst() - 1.0).abs() { move } else { none }
}

fn Guess.best_move_with(self, size: F64, onsets: (F64, F64)) -> Move {
  Move { size, onset: lowest_point(onsets, onset => @cost(Move { size, onset })) }
}

// Where the clues leave a choice, the shorter move is the safer one.
fn Guess.cost(self, move: Move) -> F64 { @worst_after(move) + cost_of_length * move.length() }

// Finds where a convex function is least.
fn lowest_point(span: (F64, F64), f: fn(F64) -> F64) -> F64 {
  share = (3.0 - 5.0.sqrt()) / 2.0
  var near = span.0, far = span.1
  var best = near + share * (far - near)
  var least = f(best)
  for _ in 0..golden_sections {
    next = best + share * (far - best)
    value = f(next)
    if value < least {
      (near, best, least) = (best, next, value)
    } else {
      (near, far) = (next, near)
    }
  }

  best
}

fn Search.measure(self, points: [Point]) -> List<Guess> {
  if points.is_empty() { return [] }

  var guesses = points.map(at => Guess { at, misses: [] })
  for clue, probes in @probes(points.flat_map(point => @trio(point))) {
    for i, trio in probes.chunks(3).list() {
      guesses[i].misses += @misses(points[i], @clues[clue], trio)
    }
  }

  guesses
}

// The point itself, and those beside it in size and in onset.
fn Search.trio(self, point: Point) -> List<Point> {
  [
    point,
    Point { ..point, size: Amount.units(@sizes.beside(point.size.units)) },
    Point { ..point, onset: Time.units(@onsets.beside(point.onset.units)) },
  ]
}

// Returns a row for each clue, with a probe for each point.
fn Search.probes(self, points: [Point]) -> List<List<Probe>> {
  queries = @clues.flat_map(clue => points.map(point => @query(point, clue)))
  batches =
    parallel.map(queries.chunks(queries_per_batch).list(), batch => pinpoint.rates(@plan, batch))
  in_degrees = batches.flat_map(batch => batch.map(rate => rate.scaled(degrees_per_radian)))
  (rates, slacks) = (in_degrees.chunks(points.size).list(), @slacks(points))
  List.filled_by(@clues.size, clue => {
    List.filled_by(points.size, i => Probe { rate: rates[clue][i], slack: slacks[clue][i] })
  })
}

// Returns a row for each clue, with a slack for each point.
fn Search.slacks(self, points: [Point]) -> List<List<F64>> {
  model = @plan.model
  var rows = List.filled(@clues.size, List.filled(points.size, 0.0))
  if not (model.is_uncertain() or @is_lenient) { return rows }

  cases = points.map(point => model.case(point.size, point.onset))
  in_order = List.filled_by(@clues.size, i => i).sorted_by(i => @clues[i].time)
  start = min(cases.map(case => case.onset).min() else return rows, @clues[in_order[0]].time)
  var departure = Flight(model)
  @plan.seek(edit departure, start)
  var convoy = Convoy(model, cases, departure, start), escort = Escort(@plan, cases, start)
  for clue in in_order {
    time = @clues[clue].time
    for slot in 0..cases.size {
      own = convoy.predict(slot, time)
      allowance = escort.allowance(slot, time, own)
      rows[clue][slot] = if @is_lenient { leniency(@plan, own, allowance) } else { allowance.size }
    }
  }

  rows
}

// To a clue that's before the onset, the fault may as well have only just begun.
fn Search.query(self, point: Point, clue: Sample) -> Query {
  Query {
    case: @plan.model.case(point.size, min(point.onset, clue.time - microsecond)),
    time: clue.time,
  }
}

// Returns the point's miss of each of the clue's readings, from the probes of its trio.
fn Search.misses(self, point: Point, clue: Sample, trio: [Probe]) -> List<Miss> {
  [own, beside_in_size, beside_in_onset] = trio else panic("a trio has three points")
  var misses = List<Miss>()
  for axis in Axis.all {
    measured = clue.reading(axis) else continue
    (rate, tolerance) = (own.rate.along(axis), @plan.record.tolerance.along(axis))
    share = (rate - measured) / (tolerance + own.slack)
    [with_size, with_onset] = arrays.map([beside_in_size, beside_in_onset], beside => {
      widening = beside.slack - own.slack
      (beside.rate.along(axis) - rate - share * widening) / (tolerance + beside.slack)
    })

    // An integration that has blown up could be out by anything.
    if @is_lenient and not (share + (with_size + with_onset)).is_finite() { continue }

    misses.push(Miss {
      by: share,
      per_size: @sizes.slope(point.size.units, with_size),
      per_onset: @onsets.slope(point.onset.units, with_onset),
    })
  }

  misses
}
