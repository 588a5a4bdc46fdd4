// The plain replay's verdicts on a run of a grid's cases, each found in the cheapest way that's
// certain: by the baseline, by the scout, or else by the sweep. A prediction from the scout is only
// known to within an error, until something asks for it to be sharpened.
import parallel
import ./baseline { Plan }
import ./grid { Grid }
import ./pinpoint { Query }
import ./principal
import ./record { Record, degrees_per_radian }
import ./replay { Citation, Verdict }
import ./scout { Estimate }
import ./series { SeriesLanes }
import ./sweep
import ./vector { Axis }

// A core takes a band of onsets, and scouts it in strips of sizes. The cases of a batch share the
// work on their margin, which is as wide as the fastest of them needs, so they should be alike.
const cases_per_band = 4096
const cases_per_strip = 512
const largest_batch = 768  // With few sizes, a strip is longer than it's meant to be.

// A report only pinpoints a few cases, and small batches spread those over the cores.
const queries_per_batch = 128

// A verdict without its prediction. A citation's key is 0 or more, and rises with the sample and
// then with the axis.
pub const fits_key = -1
pub const undecided_key = -2
const unknown_key = -3

pub fn sample_of(key: Int) -> Size { key / Axis.all.size }

pub fn axis_of(key: Int) -> Axis { Axis.all[key % Axis.all.size] }

pub fn measured(key: Int, record: Record) -> F64 {
  record.samples[sample_of(key)].reading(axis_of(key)) else panic("a gap is never cited")
}

// Each list has an item for each case, from the grid's case `first` on.
pub type Outcomes {
  pub readonly first: Size,
  pub readonly keys: List<Int>,
  pub readonly predictions: List<F64>,  // In degrees a second, for the cases that are ruled out.
  errors: List<F32>,
}

fn unknown(first: Size, count: Size) -> Outcomes {
  Outcomes {
    first,
    keys: List.filled(count, unknown_key),
    predictions: List.filled(count, 0.0),
    errors: List.filled(count, F32(0)),
  }
}

// Returns what goes in each list. The error is rounded up.
inline fn entry(verdict: Verdict, error: F64 = 0.0) -> (Int, F64, F32) {
  match verdict {
    :fits => (fits_key, 0.0, F32(0))
    :undecided(_) => (undecided_key, 0.0, F32(0))
    :ruled_out(cited) => {
      bound = if error == 0.0 { F32(0) } else { F32(error * 1.000001) + F32.smallest_normal() }
      (cited.sample * Axis.all.size + Int(cited.axis), cited.predicted, bound)
    }
  }
}

fn Outcomes.set(edit self, index: Size, verdict: Verdict) {
  (@keys[index], @predictions[index], @errors[index]) = entry(verdict)
}

// Replays each case by itself.
pub fn plain(plan: Plan, grid: Grid, first: Size, count: Size) -> Outcomes {
  var outcomes = unknown(first, count)
  verdicts = parallel.filled_by(count, i => {
    replay.replay(plan.model, grid.case(plan.model, first + i), plan.record)
  })

  for i, verdict in verdicts { outcomes.set(i, verdict) }
  outcomes
}

pub fn fast(plan: Plan, grid: Grid, first: Size, count: Size) -> Outcomes {
  var outcomes = unknown(first, count)
  open = (plan.open_count(grid) - first).clamp(0, count)
  for i in open..count { outcomes.set(i, plan.baseline.verdict) }
  outcomes.scout(plan, grid, open)

  var left = List<Size>()
  for i, key in outcomes.keys[..open] {
    invariant every b in 0..left.size {
      every a in 0..b { left[a] <= left[b] }
    }

    invariant every number in left { first <= number < first + i }

    if key == unknown_key { left.push(first + i) }
  }

  verdicts = sweep.sweep(plan, grid, left)
  for i, verdict in verdicts { outcomes.set(left[i] - first, verdict) }
  outcomes
}

// Fills in what the scout can tell of the first `count` cases.
fn Outcomes.scout(edit self, plan: Plan, grid: Grid, count: Size) {
  frame = principal.frame(plan.model.body.inverse_inertia) else return
  first = @first
  edit keys = @keys[..count]
  edit predictions = @predictions[..count]
  edit errors = @errors[..count]
  parallel.each_index(count.ceil_div(cases_per_band), band => {
    edit key = keys.chunk_up_to(band, cases_per_band)
    edit prediction = predictions.chunk_up_to(band, cases_per_band)
    edit error = errors.chunk_up_to(band, cases_per_band)
    start = first + band * cases_per_band
    strips = min(key.size.ceil_div(cases_per_strip), grid.sizes.size)
    var lanes = SeriesLanes()
    for strip in 0..strips {
      for batch in grid.strip(start, start + key.size, strip, strips).chunks(largest_batch) {
        cases = batch.map(cell => plan.model.case(grid.sizes[cell.column], grid.onsets[cell.row]))
        for at, estimate in scout.estimates(plan, frame, cases, edit lanes) {
          Estimate { verdict, error: bound } = estimate else continue
          i = batch[at].row * grid.sizes.size + batch[at].column - start
          (key[i], prediction[i], error[i]) = entry(verdict, bound)
        }
      }
    }
  })
}

// The plain replay's prediction is at most this far from the one in `predictions`.
pub inline fn Outcomes.error(self, index: Size) -> F64 { F64(@errors[index]) }

// Gives these cases the plain replay's predictions, to the last bit.
pub fn Outcomes.sharpen(
  edit self,
  plan: Plan,
  grid: Grid,
  indexes: [Size],
  batch_size: Size = queries_per_batch,
) {
  blurred = indexes.filter(i => @errors[i] > F32(0))
  batches = blurred.chunks(batch_size).list()
  rates = parallel.map(batches, batch => {
    pinpoint.rates(plan, batch.map(i => {
      case = grid.case(plan.model, @first + i)
      Query { case, time: plan.record.samples[sample_of(@keys[i])].time }
    }))
  })

  for number, batch in batches {
    for at, i in batch {
      @predictions[i] = rates[number][at].along(axis_of(@keys[i])) * degrees_per_radian
      @errors[i] = F32(0)
    }
  }
}
