// Looks between a theory's cases for a point that passes a criterion, by moving several guesses so
// that their worst misses shrink.
//
// The guesses only have to meet the *clues*, which are the samples that one has missed so far.
// Each is where a guess had only just strayed, so the misses stay nearly linear in the size and the
// onset, however wild the tumble becomes later. And a false theory is given up after a few clues.
import parallel
import ./baseline { Plan }
import ./criteria { Criterion }
import ./grid { Grid, Point }
import ./inquiry { Amount }
import ./pinpoint { Query }
import ./record { Sample, degrees_per_radian }
import ./seconds { Seconds, Time }
import ./vector { Axis, Vector }

// A batch is one block of lanes. With the lead there are ten guesses, which at first just fill it.
const queries_per_batch = 32
const starts_to_a_side = 3

const max_rounds = 40
const max_moves = 16  // In one round.

// These are shares of a range's step. Slopes are taken over the first, and two guesses that are
// within the second count as one.
const nudge_share = 1.0 / 4096.0
const alike_share = 1.0 / 64.0

// The longest move over which a guess's slopes are trusted: at first as a share of the ranges, and
// after a move that made things worse, as a share of that move.
const first_reach = 0.5
const reach_after_overshoot = 0.7

// A move has to gain this share of how far the guess is from just fitting, and a little more.
const least_gain_share = 0.03
const least_gain = 0.0001

// What a move across a whole range costs, beside the worst miss that it leaves.
const cost_of_length = 0.01

// These narrow a span to a ten-millionth.
const golden_sections = 34

const microsecond: Seconds = 0.000001

// The sizes or the onsets that may be tried, in their smallest units.
data Range { low: Int, high: Int, step: Int } where low <= high

// A change of the size and the onset, as shares of their ranges.
data Move { size: F64, onset: F64 }

// How far a prediction is above a reading, as a share of the tolerance and the slack together, and
// how that changes across each range.
data Miss { by: F64, per_size: F64, per_onset: F64 }

data Guess { at: Point, misses: List<Miss>, reach: F64 = first_reach }

// A point's prediction for a clue, and how far beyond the tolerance that may be from a reading.
// Both are in degrees a second.
data Probe { rate: Vector, slack: F64 }

// A search that gives up returns the points that it couldn't settle: the guesses that ran out of
// useful moves, and those that turned out to be undecided.
pub type Ending = passed(Point) | gave_up(unsettled: List<Point>)

type Search<C: Criterion> {
  plan: Plan,
  criterion: C,
  sizes: Range,
  onsets: Range,
  clues: List<Sample>,
}

// It starts from the `leads`, and from points that are spread over the grid's ranges.
pub fn search<C: Criterion>(plan: Plan, grid: Grid, take criterion: C, leads: [Point]) -> Ending {
  var begun = Search(plan, grid, criterion) else return :gave_up([])
  begun.run(leads)
}

// This is none if the first clue settles every onset.
fn Search.new(plan: Plan, grid: Grid, take criterion: C) -> Search<C>? {
  clue = criterion.first_clue(plan)
  Search {
    plan,
    criterion,
    sizes: try range_of(grid.sizes.map(size => size.units), Int.max_value()),
    onsets: try range_of(grid.onsets.map(onset => onset.units), clue.time.units - 1),
    clues: [clue],
  }
}

fn Search.run(edit self, leads: [Point]) -> Ending {
  var points = @starts(leads), unsettled = List<Point>()
  for _ in 0..max_rounds {
    guesses = @descend(points)
    unsettled += guesses.filter(each => not each.meets_clues()).map(each => each.at)
    points = @best_first(guesses.filter(each => each.meets_clues()))

    best = points.first() else break
    objection = @criterion.objection(@plan, best) else return :passed(best)
    if objection.is_undecided { unsettled.push(best) }
    if @clues.any(known => known.line == objection.sample.line) {
      _ = points.remove(0)
    } else {
      @clues.push(objection.sample)
    }
  }

  :gave_up(unsettled)
}

// The values are evenly spaced, but for the last. This is none if they're all above the limit.
fn range_of(values: [Int], limit: Int) -> Range? {
  (low, high) = (values[0], min(values[values.size - 1], limit))
  if low > high { return none }
  Range { low, high, step: (values.get(1) else low) - low }
}

fn Range.width(self) -> F64 { F64(@high - @low) }

// Returns the value that's this share of the range further on, or the nearest that's in it.
fn Range.moved(self, value: Int, share: F64) -> Int {
  (value + (share * @width()).round().to_int_clamped(@low - @high, @high - @low)).clamp(@low, @high)
}

// The shares by which the value can move down and up, within the range and the reach.
fn Range.room(self, value: Int, reach: F64) -> (F64, F64) {
  if @low == @high { return (0.0, 0.0) }
  (max(F64(@low - value) / @width(), -reach), min(F64(@high - value) / @width(), reach))
}

// A nearby value to take a slope to. It's the same one if the range has no other.
fn Range.beside(self, value: Int) -> Int {
  nudge = (F64(@step) * nudge_share).to_int_clamped(1, max(@step, 1))
  if @high - value >= value - @low { min(value + nudge, @high) } else { max(value - nudge, @low) }
}

// `change` is from the value to the one beside it.
fn Range.slope(self, value: Int, change: F64) -> F64 {
  if @low == @high { 0.0 } else { change * @width() / F64(@beside(value) - value) }
}

fn Range.are_alike(self, a: Int, b: Int) -> Bool { F64(a - b).abs() <= F64(@step) * alike_share }

fn Search.moved(self, from: Point, move: Move) -> Point {
  Point {
    size: Amount.units(@sizes.moved(from.size.units, move.size)),
    onset: Time.units(@onsets.moved(from.onset.units, move.onset)),
  }
}

fn Search.are_alike(self, a: Point, b: Point) -> Bool {
  @sizes.are_alike(a.size.units, b.size.units) and @onsets.are_alike(a.onset.units, b.onset.units)
}

fn Search.starts(self, leads: [Point]) -> List<Point> {
  corner = Point { size: Amount.units(@sizes.low), onset: Time.units(@onsets.low) }
  shares = List.filled_by(starts_to_a_side, i => (F64(i) + 0.5) / F64(starts_to_a_side))
  var points = leads.map(lead => Point { ..lead, onset: min(lead.onset, Time.units(@onsets.high)) })
  for size in shares {
    for onset in shares { points.push_unique(@moved(corner, Move { size, onset })) }
  }

  points
}

// Moves each point until it has little more to gain.
fn Search.descend(self, points: [Point]) -> List<Guess> {
  var guesses = @measure(points), moving = List.filled_by(points.size, i => i)
  for _ in 0..max_moves {
    moves = moving.filter_map(i => (i, try @useful_move(guesses[i])))
    moving = moves.map(((i, _)) => i)
    for at, trial in @measure(moves.map(((i, move)) => @moved(guesses[i].at, move))) {
      (i, move) = moves[at]

      // The good points lie along a narrow curve, which a long move overshoots. The next move comes
      // back to it, so going on is far quicker than starting again with a shorter one.
      reach = if trial.worst() < guesses[i].worst() {
        guesses[i].reach
      } else {
        reach_after_overshoot * move.length()
      }

      guesses[i] = Guess { ..trial, reach }
    }
  }

  guesses
}

// Of those that are alike, this keeps only the best.
fn Search.best_first(self, guesses: [Guess]) -> List<Point> {
  var kept = List<Point>()
  for guess in guesses.sorted_by(each => each.worst()) {
    if not kept.any(point => @are_alike(point, guess.at)) { kept.push(guess.at) }
  }

  kept
}

fn Move.length(self) -> F64 { max(@size.abs(), @onset.abs()) }

fn Guess.meets_clues(self) -> Bool { @worst() <= 1.0 }

fn Guess.worst(self) -> F64 { @worst_after(Move { size: 0.0, onset: 0.0 }) }

// The largest miss that the move would leave, if the misses were linear.
fn Guess.worst_after(self, move: Move) -> F64 {
  var worst = 0.0
  for miss in @misses {
    worst = max(worst, (miss.by + miss.per_size * move.size + miss.per_onset * move.onset).abs())
  }

  worst
}

// Returns the best move, unless it gains little beside how far the guess is from just fitting.
fn Search.useful_move(self, guess: Guess) -> Move? {
  sizes = @sizes.room(guess.at.size.units, guess.reach)
  onsets = @onsets.room(guess.at.onset.units, guess.reach)
  size = lowest_point(sizes, each => guess.cost(guess.best_move_with(each, onsets)))
  move = guess.best_move_with(size, onsets)
  gain = guess.worst() - guess.worst_after(move)
  if gain > least_gain + least_gain_share * (guess.worst() - 1.0).abs() { move } else { none }
}

fn Guess.best_move_with(self, size: F64, onsets: (F64, F64)) -> Move {
  Move { size, onset: lowest_point(onsets, onset => @cost(Move { size, onset })) }
}

// Where the clues leave a choice, the shorter move is the safer one.
fn Guess.cost(self, move: Move) -> F64 { @worst_after(move) + cost_of_length * move.length() }

// Finds where a convex function is least.
fn lowest_point(span: (F64, F64), f: fn(F64) -> F64) -> F64 {
  share = (3.0 - 5.0.sqrt()) / 2.0
  var near = span.0, far = span.1
  var best = near + share * (far - near)
  var least = f(best)
  for _ in 0..golden_sections {
    next = best + share * (far - best)
    value = f(next)
    if value < least {
      (near, best, least) = (best, next, value)
    } else {
      (near, far) = (next, near)
    }
  }

  best
}

fn Search.measure(self, points: [Point]) -> List<Guess> {
  if points.is_empty() { return [] }

  var guesses = points.map(at => Guess { at, misses: [] })
  for clue, probes in @probes(points.flat_map(point => @trio(point))) {
    for i, trio in probes.chunks(3).list() {
      guesses[i].misses += @misses(points[i], @clues[clue], trio)
    }
  }

  guesses
}

// The point itself, and those beside it in size and in onset.
fn Search.trio(self, point: Point) -> List<Point> {
  [
    point,
    Point { ..point, size: Amount.units(@sizes.beside(point.size.units)) },
    Point { ..point, onset: Time.units(@onsets.beside(point.onset.units)) },
  ]
}

// Returns a row for each clue, with a probe for each point.
fn Search.probes(self, points: [Point]) -> List<List<Probe>> {
  queries = @clues.flat_map(clue => points.map(point => @query(point, clue)))
  batches =
    parallel.map(queries.chunks(queries_per_batch).list(), batch => pinpoint.rates(@plan, batch))
  in_degrees = batches.flat_map(batch => batch.map(rate => rate.scaled(degrees_per_radian)))
  rates = in_degrees.chunks(points.size).list()
  slacks = @criterion.slacks(@plan, points, @clues)
  List.filled_by(@clues.size, clue => {
    List.filled_by(points.size, i => Probe { rate: rates[clue][i], slack: slacks[clue][i] })
  })
}

// To a clue that's before the onset, the fault may as well have only just begun.
fn Search.query(self, point: Point, clue: Sample) -> Query {
  Query {
    case: @plan.model.case(point.size, min(point.onset, clue.time - microsecond)),
    time: clue.time,
  }
}

// Returns the point's miss of each of the clue's readings, from the probes of its trio.
fn Search.misses(self, point: Point, clue: Sample, trio: [Probe]) -> List<Miss> {
  [own, beside_in_size, beside_in_onset] = trio else panic("a trio has three points")
  var misses = List<Miss>()
  for axis in Axis.all {
    measured = clue.reading(axis) else continue
    tolerance = @plan.record.tolerance.along(axis)
    share = (own.rate.along(axis) - measured) / (tolerance + own.slack)
    with_size = own.change_to(beside_in_size, axis, share, tolerance)
    with_onset = own.change_to(beside_in_onset, axis, share, tolerance)
    if not @criterion.counts(share + (with_size + with_onset)) { continue }

    misses.push(Miss {
      by: share,
      per_size: @sizes.slope(point.size.units, with_size),
      per_onset: @onsets.slope(point.onset.units, with_onset),
    })
  }

  misses
}

// How much a miss of this share changes, from this probe to one beside it.
fn Probe.change_to(self, beside: Probe, axis: Axis, share: F64, tolerance: F64) -> F64 {
  widening = beside.slack - @slack
  (beside.rate.along(axis) - @rate.along(axis) - share * widening) / (tolerance + beside.slack)
}
