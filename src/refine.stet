// A theory can be true and still lose all of its cases, if the real size or onset lies between
// them. This looks there, by zooming in on the case that lasted longest, and if that fails, by
// a strict descent and then a lenient one. It can miss a fit, but one that it finds is real.
import ./baseline { Baseline, Plan }
import ./criteria { Lenient, Strict }
import ./descent
import ./grid { Grid, Point, known_case }
import ./inquiry { Amount }
import ./outcomes { Outcomes, fits_key, undecided_key }
import ./replay
import ./rules
import ./seconds { Time }

// A larger size can make up for a later onset, so the best case isn't always right beside the
// truth. The window therefore starts wide, and only halves in each round, which lets it drift.
const rounds = 12
const first_reach_in_cases = 4
const points_to_each_side = 8

// `--csv` mustn't hold all of a theory's outcomes at once.
const cases_per_piece = 16_384

// What a search found. It's unclear if it found no fit, and the integrator's error could be why.
pub type Found = fit(Point) | unclear | nothing

// The case that lasted longest, of those that were ruled out. Its miss is less its allowance.
pub data Lead { number: Size, key: Int, miss: F64 }

// A fit is a point between the grid's first case and its last that survives a plain replay.
pub spec fn is_fit(point: Point, plan: Plan, grid: Grid) -> Bool {
  Point { size, onset } = point
  (grid.sizes.any(each => each <= size) and grid.sizes.any(each => each >= size))
    and (grid.onsets.any(each => each <= onset) and grid.onsets.any(each => each >= onset))
    and known_case(plan.model, size, onset) is some(case)
    and rules.is_due(:fits, plan.model, case, plan.record)
}

// It's for a grid with no case that fits. `start` is its lead, if it has one.
pub fn fit_between(plan: Plan, grid: Grid, start: Lead?) -> Found {
  claim if result is :fit(fit) { is_fit(fit, plan, grid) }

  found = search(plan, grid, start)
  if found is :fit(_) or not plan.model.is_uncertain() { return found }

  // An allowance changes where the search goes, and mustn't lose a theory that's kept without one.
  match search_as_exact(plan, grid) {
    :fit(fit) if is_confirmed(fit, plan, grid) => :fit(fit)
    :unclear => :unclear
    else => found
  }
}

// Finds just what would be found if the inquiry had no uncertainty.
fn search_as_exact(uncertain: Plan, grid: Grid) -> Found {
  model = uncertain.model.taken_as_exact()
  baseline = Baseline(model, uncertain.record, grid.onsets)
  plan = Plan(model, uncertain.record, baseline)
  var best: Lead? = none
  for first in 0..grid.case_count() by cases_per_piece {
    count = min(cases_per_piece, grid.case_count() - first)
    var found = outcomes.fast(plan, grid, first, count)
    found.sharpen(plan, grid, List.filled_by(count, i => i))
    best = better(best, lead(plan, grid, edit found))
  }

  search(plan, grid, best)
}

fn search(plan: Plan, grid: Grid, start: Lead?) -> Found {
  claim if result is :fit(fit) { is_fit(fit, plan, grid) }

  // With no case that's ruled out to start from, they're all undecided.
  case = start else return if grid.case_count() > 1 { :unclear } else { :nothing }
  var undecided = List<Point>()
  if zoom(plan, grid, case, edit undecided) is some(fit) and is_confirmed(fit, plan, grid) {
    return :fit(fit)
  }

  found = descend(plan, grid, grid.point(case.number), undecided)
  if found is :fit(fit) and not is_confirmed(fit, plan, grid) { :nothing } else { found }
}

// `longest` is the case that lasted longest, and `undecided` has some points from the zoom.
pub fn descend(plan: Plan, grid: Grid, longest: Point, undecided: [Point] = []) -> Found {
  if grid.case_count() == 1 { return :nothing }

  unsettled = match descent.search(plan, grid, Strict {}, [longest]) {
    :passed(point) => return :fit(point)
    :gave_up(points) => points
  }

  // The corners have the wildest motions and the latest onsets, which no guess may have come near.
  others = unsettled + grid.corners()
  leads = undecided + others.filter(point => outcomes.key_at(plan, point) == undecided_key)
  if leads.is_empty() { return :nothing }

  :passed(point) = descent.search(plan, grid, Lenient {}, leads + [longest]) else return :nothing
  if outcomes.key_at(plan, point) == fits_key { :fit(point) } else { :unclear }
}

// The searches only propose a fit. This takes nothing on trust from them, or from the scout.
fn is_confirmed(point: Point, plan: Plan, grid: Grid) -> Bool {
  claim if result { is_fit(point, plan, grid) }

  Point { size, onset } = point
  grid.sizes[0] <= size <= grid.sizes[grid.sizes.size - 1]
    and grid.onsets[0] <= onset <= grid.onsets[grid.onsets.size - 1]
    and replay.replay(plan.model, plan.model.case(size, onset), plan.record) is :fits
}

// Each round that has undecided cases adds one of them to `undecided`.
fn zoom(plan: Plan, grid: Grid, start: Lead, edit undecided: List<Point>) -> Point? {
  sizes = grid.sizes.map(size => size.units)
  onsets = grid.onsets.map(onset => onset.units)
  var best = grid.point(start.number), last: Grid? = none
  for round in 0..rounds {
    finer = Grid {
      sizes: window(sizes, best.size.units, round).map(units => Amount.units(units)),
      onsets: window(onsets, best.onset.units, round).map(units => Time.units(units)),
    }

    if finer == (last else grid) { continue }  // It would only find the same lead again.

    var found = outcomes.fast(plan, finer, 0, finer.case_count())
    if first_fit(plan, finer, found) is some(fit) { return fit }
    if found.keys.find(undecided_key) is some(number) { undecided.push_unique(finer.point(number)) }

    best = finer.point((try lead(plan, finer, edit found)).number)
    last = finer
  }

  none
}

fn first_fit(plan: Plan, finer: Grid, found: Outcomes) -> Point? {
  proved require found.first == 0, every i in 0..found.keys.size { found.has_entry(plan, finer, i) }

  // If the scout's margin held, a plain replay of this size and onset survives.
  claim if result is some(fit) and every i in 0..found.keys.size { found.margin_held[i] } {
    if known_case(plan.model, fit.size, fit.onset) is some(case) {
      rules.is_due(:fits, plan.model, case, plan.record)
    }
  }

  claim (result is not none) == found.keys.has(fits_key)

  finer.point(try found.keys.find(fits_key))
}

// Of the cases that the same sample ruled out, this prefers one that met it on more axes, then the
// nearest miss, and then the first. It sharpens those that it can't tell apart.
pub fn lead(plan: Plan, grid: Grid, edit found: Outcomes) -> Lead? {
  key = try found.last_citation()
  measured = outcomes.measured(key, plan.record)
  var rivals = List<Size>(), nearest = F64.infinity()
  for i, each_key in found.keys {
    if each_key != key { continue }

    miss = miss_of(found, i, measured)
    nearest = min(nearest, miss + found.error(i))
    if could_be_within(miss, found.error(i), nearest) { rivals.push(i) }
  }

  rivals.retain(i => could_be_within(miss_of(found, i, measured), found.error(i), nearest))
  if rivals.size > 1 { found.sharpen(plan, grid, rivals) }
  leads = rivals.map(i => Lead { number: found.first + i, key, miss: miss_of(found, i, measured) })
  leads.min_by(each => each.miss)
}

inline fn miss_of(found: Outcomes, index: Size, measured: F64) -> F64 {
  (found.predictions[index] - measured).abs() - found.allowance(index)
}

// Two misses can round to the same number, so a near thing counts.
fn could_be_within(miss: F64, error: F64, limit: F64) -> Bool {
  miss <= (limit + error) * (1.0 + 8.0 * F64.epsilon())
}

// Joins the leads of two runs of cases. Both have to have been sharpened. As in `lead`, the later
// citation wins, and then the nearer miss.
pub fn better(earlier: Lead?, later: Lead?) -> Lead? {
  (some(a), some(b)) = (earlier, later) else return earlier else later
  if (b.key, -b.miss) > (a.key, -a.miss) { b } else { a }
}

// Returns evenly spaced values around `center`, within the span of `range`, which is evenly spaced
// too, but for its last step.
fn window(range: [Int], center: Int, round: Int) -> List<Int> {
  [first, second, ..] = range else return [center]
  reach = (i128(second - first) * first_reach_in_cases) >> round
  var values = List<Int>()
  for point in -points_to_each_side..=points_to_each_side {
    value = center + reach * point / points_to_each_side
    if first <= value <= range[range.size - 1] { values.push_unique(Int(value)) }
  }

  values
}

expect window([0, 160, 320], 320, 2) == List.filled_by(9, i => 160 + 20 * i)
expect window([7], 7, 0) == [7] and window([1, 3], 1, 0) == [1, 2, 3]
