// The cases that a report lists together, with the ranges of their predictions and allowances.
import ./baseline { Plan }
import ./figures { Precision }
import ./grid { Grid }
import ./outcomes { Outcomes, has_kind, is_ruled_out }
import ./patches { Patch }
import ./vector

// If the patch's cases are ruled out, the two ends are written just as a plain replay's would be.
pub data Group {
  patch: Patch,
  lowest: F64 = 0.0,
  highest: F64 = 0.0,
  least_allowance: F64 = 0.0,
  most_allowance: F64 = 0.0,
}

// `keys` has a grid's cases, row by row. Each is in exactly one group, which has its key. Without
// `with_ruled_out`, those that are ruled out are in none.
pub spec fn account_for(groups: [Group], keys: [Int], width: Int, with_ruled_out: Bool) -> Bool {
  (every group in groups { group.patch.is_true_to(keys, width) }) and every row: Int, column: Int {
    groups.count(group => group.patch.holds(row, column))
      == if is_listed(keys, width, row, column, with_ruled_out) { 1 } else { 0 }
  }
}

spec fn is_listed(keys: [Int], width: Int, row: Int, column: Int, with_ruled_out: Bool) -> Bool {
  row >= 0
    and 0 <= column < width
    and keys.get(row * width + column) is some(key)
    and (with_ruled_out or not has_kind(key, :ruled_out))
}

pub spec fn are_in_order(groups: [Group]) -> Bool {
  every j in 0..groups.size {
    every i in 0..j { groups[i].patch.key <= groups[j].patch.key }
  }
}

// `found` has all of the grid's cases. The groups are in order of key, and then of their first
// case.
pub fn of(plan: Plan, grid: Grid, edit found: Outcomes, with_ruled_out: Bool) -> List<Group> {
  claim account_for(result, old found.keys, grid.sizes.size, with_ruled_out)
    and are_in_order(result)

  width = grid.sizes.size
  all = listed_patches(found.keys, width, with_ruled_out)

  // An end is only sharpened if its error could change a digit, and that's rare.
  precisions = figures.precisions(plan.record.tolerance)
  var groups = List<Group>(), unclear = List<Size>(), blurred = List<Size>()
  groups.reserve_exact(all.size)
  for at, patch in all {
    invariant groups.size == at and every i in 0..at { groups[i].patch == all[i] }

    if not is_ruled_out(patch.key) {
      groups.push(Group { patch })
      continue
    }

    (group, error) = measure(patch, found, width)
    precision = precisions[Int(outcomes.axis_of(patch.key))]
    count = blurred.size
    for end in [group.lowest, group.highest] {
      if error > 0.0 and not precision.are_alike(end - error, end + error) {
        add_near(edit blurred, patch, found, width, end, 2.0 * error)
      }
    }

    if blurred.size > count { unclear.push(groups.size) }
    groups.push(group)
  }

  blurred.sort()
  blurred.dedup()
  found.sharpen(plan, grid, blurred)
  for at in unclear { groups[at] = measure(groups[at].patch, found, width).0 }

  groups
}

fn listed_patches(keys: [Int], width: Size, with_ruled_out: Bool) -> List<Patch> {
  claim every patch in result { patch.is_true_to(keys, width) }
  claim every row: Int, column: Int {
    result.count(patch => patch.holds(row, column))
      == if is_listed(keys, width, row, column, with_ruled_out) { 1 } else { 0 }
  }

  claim every j in 0..result.size {
    every i in 0..j { result[i].key <= result[j].key }
  }

  var all = patches.cover(keys, width)
  if not with_ruled_out { all.retain(patch => not is_ruled_out(patch.key)) }
  all.sort_by_int(patch => patch.key)
  all
}

// Also returns the largest error of the patch's predictions.
fn measure(patch: Patch, found: Outcomes, width: Size) -> (Group, F64) {
  claim result.0.patch == patch

  var lowest = F64.infinity(), highest = -F64.infinity(), error = 0.0
  var least_allowance = F64.infinity(), most_allowance = 0.0
  for row in patch.first_row..=patch.last_row {
    for i in row * width + patch.first_column..=row * width + patch.last_column {
      lowest = vector.lesser(found.predictions[i], lowest)
      highest = vector.greater(found.predictions[i], highest)
      error = vector.greater(found.error(i), error)
      least_allowance = vector.lesser(found.allowance(i), least_allowance)
      most_allowance = vector.greater(found.allowance(i), most_allowance)
    }
  }

  (Group { patch, lowest, highest, least_allowance, most_allowance }, error)
}

fn add_near(
  edit cases: List<Size>,
  patch: Patch,
  found: Outcomes,
  width: Size,
  end: F64,
  reach: F64,
) {
  for row in patch.first_row..=patch.last_row {
    for i in row * width + patch.first_column..=row * width + patch.last_column {
      if (found.predictions[i] - end).abs() <= reach { cases.push(i) }
    }
  }
}
