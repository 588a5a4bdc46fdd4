import ./baseline { Plan }
import ./trials { long_trial }
import ./vector { Axis }

// Returns whether any prediction had to be sharpened.
fn expect_plain_ends(seed: u64) -> Bool {
  trial = long_trial(seed)
  (plan, grid) = (trial.plan(), trial.grid)
  var found = outcomes.fast(plan, grid, 0, grid.case_count())
  var exact = outcomes.plain(plan, grid, 0, grid.case_count())
  before = copy found.predictions
  expect written(of(plan, grid, edit found, true), plan)
    == written(of(plan, grid, edit exact, true), plan)
  found.predictions != before
}

fn written(groups: [Group], plan: Plan) -> List<(Patch, Text, Text)> {
  groups.map(group => {
    key = group.patch.key
    axis: Axis = if is_ruled_out(key) { outcomes.axis_of(key) } else { :x }
    tolerance = plan.record.tolerance.along(axis)
    (group.patch, figures.rate(group.lowest, tolerance), figures.rate(group.highest, tolerance))
  })
}

test "a group's range is written as the plain replay's is" (seed: u64) {
  _ = expect_plain_ends(seed)
}

test "a group's range is the plain replay's when the scout's error could change a digit" {
  expect expect_plain_ends(each(2, 5, 7, 10, 14, 17))
}
