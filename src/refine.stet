// A theory can be true and still lose all of its cases, if the real size or onset lies between
// them. This looks there, by zooming in on the case that lasted longest. It can miss a fit, but one
// that it finds is real.
import ./inquiry { Amount }
import ./record { Record }
import ./replay { Verdict }
import ./seconds { Time }
import ./sweep { Grid, Plan }

// A larger size can make up for a later onset, so the best case isn't always right beside the
// truth. The window therefore starts wide, and only halves in each round, which lets it drift.
const rounds = 12
const first_reach_in_cases = 4
const points_to_each_side = 8

pub data Fit { size: Amount, onset: Time }

// The fit is always within the grid's ranges.
pub fn fit_between(plan: Plan, grid: Grid, verdicts: [Verdict]) -> Fit? {
  sizes = grid.sizes.map(size => size.units)
  onsets = grid.onsets.map(onset => onset.units)
  var best = case_of(grid, try longest_lasting(verdicts, plan.record))
  for round in 0..rounds {
    finer = Grid {
      sizes: window(sizes, best.size.units, round).map(units => Amount.units(units)),
      onsets: window(onsets, best.onset.units, round).map(units => Time.units(units)),
    }

    results = sweep.sweep_grid(plan, finer)
    if results.find(:fits) is some(number) { return case_of(finer, number) }
    best = case_of(finer, try longest_lasting(results, plan.record))
  }

  none
}

fn case_of(grid: Grid, number: Size) -> Fit {
  Fit { size: grid.size_of(number), onset: grid.onset_of(number) }
}

// Of the cases that the same sample ruled out, this prefers one that met it on more axes, and then
// the nearest miss.
fn longest_lasting(verdicts: [Verdict], record: Record) -> Size? {
  best = try verdicts.find_max_by(verdict => {
    :ruled_out(cited) = verdict else return (-1, 0, 0.0)
    (Int(cited.sample), Int(cited.axis), -(cited.predicted - cited.measured(record)).abs())
  })

  if verdicts[best] is :ruled_out(_) { best } else { none }
}

// Returns evenly spaced values around `center`, within the span of `range`, which is evenly spaced
// too.
fn window(range: [Int], center: Int, round: Int) -> List<Int> {
  [first, second, ..] = range else return [center]
  reach = (i128(second - first) * first_reach_in_cases) >> round
  var values = List<Int>()
  for point in -points_to_each_side..=points_to_each_side {
    value = center + reach * point / points_to_each_side
    if first <= value <= range[range.size - 1] { values.push_unique(Int(value)) }
  }

  values
}

expect window([0, 160, 320], 320, 2) == List.filled_by(9, i => 160 + 20 * i)
expect window([7], 7, 0) == [7] and window([1, 3], 1, 0) == [1, 2, 3]
