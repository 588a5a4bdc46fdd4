// The plain replay's verdicts on a run of a grid's cases, each found in the cheapest way that's
// certain: by the baseline, by the scout, or else by the sweep. A prediction from the scout is only
// known to within an error, until something asks for it to be sharpened.
import parallel
import ./baseline { Plan }
import ./grid { Grid, Point }
import ./pinpoint { Query }
import ./model { Case }
import ./principal { Frame }
import ./record { Record, Sample, degrees_per_radian }
import ./replay { Citation, Verdict }
import ./rules { is_due, is_verdict }
import ./scout
import ./series { SeriesLanes }
import ./sweep
import ./vector { Axis }

// A core takes a band of onsets, and scouts it in strips of sizes. The cases of a batch share the
// work on their margin, which is as wide as the fastest of them needs, so they should be alike.
const cases_per_band = 4096
const cases_per_strip = 512
const largest_batch = 768  // With few sizes, a strip is longer than it's meant to be.

// A report only pinpoints a few cases, and small batches spread those over the cores.
const queries_per_batch = 128

// A *key* is a verdict without its prediction. A citation's is 0 or more, and rises with the sample
// and then with the axis, so the case with the greater one lasted longer.
pub const fits_key = -1
pub const undecided_key = -2
const unknown_key = -3

// These are in the order of their keys, so sorting by key brings each kind's together.
pub type VerdictKind = undecided | fits | ruled_out

pub inline fn is_ruled_out(key: Int) -> Bool { key >= 0 }

pub inline fn kind_of(key: Int) -> VerdictKind {
  if is_ruled_out(key) { :ruled_out } else if key == fits_key { :fits } else { :undecided }
}

pub fn sample_of(key: Int) -> Size { key / Axis.all.size }

pub fn axis_of(key: Int) -> Axis { Axis.all[key % Axis.all.size] }

pub fn measured(key: Int, record: Record) -> F64 {
  record.samples[sample_of(key)].reading(axis_of(key)) else panic("a gap is never cited")
}

// What a key says, for claims, which share nothing with the code above. Each key has just one kind.
pub spec fn has_kind(key: Int, kind: VerdictKind) -> Bool {
  match kind {
    :undecided => key <= undecided_key
    :fits => key == fits_key
    :ruled_out => key >= 0
  }
}

pub spec fn is_known(key: Int) -> Bool { key >= undecided_key }

pub spec fn cited_sample(key: Int, record: Record) -> Sample? { record.samples.get(key / 3) }

pub spec fn cited_axis(key: Int) -> Axis { Axis.all[key.floor_mod(3)] }

// Each list has an item for each case, from the grid's case `first` on.
pub type Outcomes {
  pub readonly first: Size,
  pub readonly keys: List<Int>,
  pub readonly predictions: List<F64>,  // In degrees a second, for the cases that are ruled out.
  errors: List<F32>,
  pub readonly allowances: List<F64>,  // This is empty if nothing is uncertain, to save the memory.
  // This is only ever false for a case that the scout decided, if its margin was too narrow.
  pub readonly margin_held: List<ProofOnly<Bool>>,
}
  claim @predictions.size == @keys.size
    and @errors.size == @keys.size
    and @margin_held.size == @keys.size

// The key stands for the verdict that the record gives the case.
pub spec fn is_key(key: Int, plan: Plan, case: Case) -> Bool {
  (model, record) = (plan.model, plan.record)
  if key == fits_key { return is_due(:fits, model, case, record) }
  if key == undecided_key {
    return any sample: Size { is_due(:undecided(sample), model, case, record) }
  }

  0 <= key < 3 * record.samples.size
    and key / 3 <= 1 << 56
    and is_due(
      :ruled_out(Citation { sample: key / 3, axis: Axis.all[key % 3], predicted: 0.0 }),
      model,
      case,
      record,
    )
}

// The key stands for some verdict, and doesn't cite a gap.
pub spec fn is_valid_key(key: Int, record: Record) -> Bool {
  key == fits_key
    or key == undecided_key
    or (key >= 0
      and record.samples.get(key / 3) is some(sample)
      and not sample.readings.along(Axis.all[key % 3]).is_nan())
}

// If the key is a citation's, the prediction is the plain replay's, or is within the error of it.
spec fn is_near(key: Int, predicted: F64, error: F32, plan: Plan, case: Case) -> Bool {
  if key < 0 { return true }
  exact =
    rules.in_degrees(rules.motion_at(plan.record, key / 3, plan.model, case), Axis.all[key % 3])
  identical(predicted, exact) or (predicted - exact).abs() <= F64(error)
}

spec fn is_entry(
  plan: Plan,
  case: Case,
  key: Int,
  predicted: F64,
  error: F32,
  margin_held: Bool,
) -> Bool {
  is_valid_key(key, plan.record)
    and (not margin_held
      or (is_key(key, plan, case) and is_near(key, predicted, error, plan, case)))
}

// The item at this index is that of its own case.
pub spec fn Outcomes.has_entry(self, plan: Plan, grid: Grid, i: Int) -> Bool {
  0 <= i < @keys.size
    and is_entry(
      plan,
      grid.case_at(plan.model, @first + i),
      @keys[i],
      @predictions[i],
      @errors[i],
      @margin_held[i],
    )
}

spec fn Outcomes.is_same_at(self, other: Outcomes, i: Int) -> Bool {
  0 <= i < @keys.size
    and i < other.keys.size
    and @keys[i] == other.keys[i]
    and identical(@predictions[i], other.predictions[i])
    and identical(@errors[i], other.errors[i])
    and @margin_held[i] == other.margin_held[i]
}

fn unknown(plan: Plan, first: Size, count: Size) -> Outcomes {
  Outcomes {
    first,
    keys: List.filled(count, unknown_key),
    predictions: List.filled(count, 0.0),
    errors: List.filled(count, F32(0)),
    allowances: List.filled(if plan.model.is_uncertain() { count } else { 0 }, 0.0),
    margin_held: List.filled(count, proof_only(true)),
  }
}

// Returns what goes in each list. The error is rounded up.
inline fn entry(verdict: Verdict, error: F64 = 0.0) -> (Int, F64, F32) {
  claim match verdict {
    :fits => result.0 == fits_key
    :undecided(_) => result.0 == undecided_key
    :ruled_out(cited) => result.0 >= 0
      and result.0 / 3 == cited.sample
      and Axis.all[result.0 % 3] == cited.axis
      and identical(result.1, cited.predicted)
      and if 0.0 <= error <= 1e8 { error <= F64(result.2) }
  }

  match verdict {
    :fits => (fits_key, 0.0, F32(0))
    :undecided(_) => (undecided_key, 0.0, F32(0))
    :ruled_out(cited) => {
      bound = if error == 0.0 { F32(0) } else { F32(error * 1.000001) + F32.smallest_normal() }
      (cited.sample * Axis.all.size + Int(cited.axis), cited.predicted, bound)
    }
  }
}

fn Outcomes.set(edit self, index: Size, verdict: Verdict) {
  claim every i in 0..@keys.size { i == index or @is_same_at(old self, i) }
  claim @margin_held[index]
  claim every plan: Plan, case: Case {
    if is_verdict(verdict, plan.model, case, plan.record) {
      is_entry(plan, case, @keys[index], @predictions[index], @errors[index], true)
    }
  }

  (@keys[index], @predictions[index], @errors[index]) = entry(verdict)
  @margin_held[index] = proof_only(true)
  if verdict is :ruled_out(cited) and not @allowances.is_empty() {
    @allowances[index] = cited.allowance
  }
}

// Replays each case by itself.
pub fn plain(plan: Plan, grid: Grid, first: Size, count: Size) -> Outcomes {
  claim result.first == first and result.keys.size == count
  claim every i in 0..count { result.has_entry(plan, grid, i) and result.margin_held[i] }

  var outcomes = unknown(plan, first, count)
  verdicts = parallel.filled_by(count, i => {
    replay.replay(plan.model, grid.case(plan.model, first + i), plan.record)
  })

  for i, verdict in verdicts { outcomes.set(i, verdict) }

  outcomes
}

pub fn fast(plan: Plan, grid: Grid, first: Size, count: Size) -> Outcomes {
  require first + count <= grid.case_count()

  // Each case gets one verdict, which never cites a gap. It's the one that the rules give that very
  // case, unless the scout decided it and its margin was too narrow.
  claim result.first == first and result.keys.size == count
  claim every i in 0..count { result.has_entry(plan, grid, i) }

  var outcomes = unknown(plan, first, count)
  open = (plan.open_count(grid) - first).clamp(0, count)
  for i in open..count {
    invariant every j in open..i { outcomes.has_entry(plan, grid, j) }

    proof baseline.settles(plan, grid.case_at(plan.model, first + i))
    outcomes.set(i, plan.baseline.verdict)
  }

  outcomes.scout(plan, grid, open)

  var left = List<Size>()
  for i, key in outcomes.keys[..open] {
    invariant every number in left { first <= number < first + i }
    invariant every j in 0..i { outcomes.has_entry(plan, grid, j) or left.has(first + j) }

    if key == unknown_key { left.push(first + i) }
  }

  verdicts = sweep.sweep(plan, grid, left)
  for i, verdict in verdicts {
    invariant every j in 0..count {
      outcomes.has_entry(plan, grid, j) or left[i..].has(first + j)
    }

    outcomes.set(left[i] - first, verdict)
  }

  outcomes
}

pub fn key_at(plan: Plan, point: Point) -> Int {
  fast(plan, Grid { sizes: [point.size], onsets: [point.onset] }, 0, 1).keys[0]
}

// Fills in what the scout can tell of the first `count` cases.
fn Outcomes.scout(edit self, plan: Plan, grid: Grid, count: Size) {
  proved require every i in 0..count {
    plan.is_open(grid, @first + i) and @keys.get(i) == unknown_key
  }

  claim every i in 0..count { @keys[i] == unknown_key or @has_entry(plan, grid, i) }
  claim every i in count..@keys.size { @is_same_at(old self, i) }

  frame = principal.frame(plan.model.body.inverse_inertia) else return
  first = @first
  edit keys = @keys[..count]
  edit predictions = @predictions[..count]
  edit errors = @errors[..count]
  edit margin_held = @margin_held[..count]
  parallel.each_index(count.ceil_div(cases_per_band), band => {
    edit key = keys.chunk_up_to(band, cases_per_band)
    edit prediction = predictions.chunk_up_to(band, cases_per_band)
    edit error = errors.chunk_up_to(band, cases_per_band)
    edit held = margin_held.chunk_up_to(band, cases_per_band)
    start = first + band * cases_per_band
    scout_band(plan, frame, grid, start, edit key, edit prediction, edit error, edit held)
  })
}

// The lists have an item for each case from the grid's case `start` on.
fn scout_band(
  plan: Plan,
  frame: Frame,
  grid: Grid,
  start: Size,
  edit keys: [Int],
  edit predictions: [F64],
  edit errors: [F32],
  edit margin_held: [ProofOnly<Bool>],
) {
  proved require every i in 0..keys.size { plan.is_open(grid, start + i) }
  proved require predictions.size == keys.size,
    errors.size == keys.size,
    margin_held.size == keys.size
  claim if every key in old keys { key == unknown_key } {
    are_entries(plan, grid, start, keys, predictions, errors, margin_held)
  }

  spec was_blank = every key in keys { key == unknown_key }
  strips = min(keys.size.ceil_div(cases_per_strip), grid.sizes.size)
  var lanes = SeriesLanes()
  for strip in 0..strips {
    invariant if was_blank {
      are_entries(plan, grid, start, keys, predictions, errors, margin_held)
    }

    cells = grid.strip(start, start + keys.size, strip, strips)
    for from in 0..cells.size by largest_batch {
      batch = cells[from..min(from + largest_batch, cells.size)]
      cases = plan.cases_at(grid, batch)
      for at, found in scout.estimates(plan, frame, cases, edit lanes) {
        invariant if was_blank {
          are_entries(plan, grid, start, keys, predictions, errors, margin_held)
        }

        estimate = found else continue
        i = batch[at].row * grid.sizes.size + batch[at].column - start
        (keys[i], predictions[i], errors[i]) = entry(estimate.verdict, estimate.error)
        margin_held[i] = estimate.margin_held
        prove identical(cases[at], grid.case_at(plan.model, start + i))
        prove is_entry(plan, cases[at], keys[i], predictions[i], errors[i], margin_held[i])
      }
    }
  }
}

spec fn are_entries(
  plan: Plan,
  grid: Grid,
  start: Size,
  keys: [Int],
  predictions: [F64],
  errors: [F32],
  margin_held: [ProofOnly<Bool>],
) -> Bool {
  predictions.size == keys.size
    and errors.size == keys.size
    and margin_held.size == keys.size
    and every i, key in keys {
      key == unknown_key
        or is_entry(
          plan,
          grid.case_at(plan.model, start + i),
          key,
          predictions[i],
          errors[i],
          margin_held[i],
        )
    }
}

// The key of the cases that lasted longest, of those that are ruled out.
pub fn Outcomes.last_citation(self) -> Int? {
  key = try @keys.max()
  if is_ruled_out(key) { key } else { none }
}

// The plain replay's prediction is at most this far from the one in `predictions`.
pub inline fn Outcomes.error(self, index: Size) -> F64 { F64(@errors[index]) }

// That of a case that's ruled out, at the sample that it cites. It's always the plain replay's.
pub inline fn Outcomes.allowance(self, index: Size) -> F64 {
  if @allowances.is_empty() { 0.0 } else { @allowances[index] }
}

// Gives these cases the plain replay's predictions, to the last bit.
pub fn Outcomes.sharpen(
  edit self,
  plan: Plan,
  grid: Grid,
  indexes: [Size],
  batch_size: Size = queries_per_batch,
) {
  blurred = indexes.filter(i => @errors[i] > F32(0))
  batches = blurred.chunks(batch_size).list()
  rates = parallel.map(batches, batch => {
    pinpoint.rates(plan, batch.map(i => {
      case = grid.case(plan.model, @first + i)
      Query { case, time: plan.record.samples[sample_of(@keys[i])].time }
    }))
  })

  for number, batch in batches {
    for at, i in batch {
      @predictions[i] = rates[number][at].along(axis_of(@keys[i])) * degrees_per_radian
      @errors[i] = F32(0)
    }
  }
}
