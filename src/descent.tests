import ./baseline { Baseline }
import ./fixtures
import ./model { Model }
import ./record { Record }
import ./refine
import ./replay { Flight }
import ./trials { any_trial, long_trial, odd_trial, poised_trial, uncertain_trial }

// The record is of a leak of -0.37 N m from 5.3 s on, with its readings off by `offset` each way.
fn search_for_leak(
  sizes: List<Amount>,
  onsets: List<Time>,
  offset: F64 = 0.0,
  uncertainty: Str = "",
) -> Point? {
  spacecraft = inquiry.read(fixtures.with_uncertainty(uncertainty))
  model = Model(spacecraft, spacecraft.theories[1].fault)
  var flight = Flight(model), samples = List<Sample>()
  for second in 8..30 {
    time = Time.units(second * 1_000_000)
    rate = flight.predict(model, model.case(-0.37, 5.3), time).rate.scaled(degrees_per_radian)
    samples.push(
      Sample(second, time, rate.x, rate.y + if second % 7 == 0 { offset } else { -offset }, none)
    )
  }

  record = Record { samples, tolerance: spacecraft.tolerance() }
  baseline = Baseline(model, record, onsets)
  :fit(fit) = refine.descend(
    Plan(model, record, baseline),
    Grid { sizes, onsets },
    Point { size: sizes[0], onset: onsets[0] },
  ) else return none
  expect replay.replay(model, model.case(fit.size, fit.onset), record) == :fits
  fit
}

test "a fit is found from the corners of the ranges alone" {
  expect search_for_leak([-2, 2], [0, 40]) is some(fit) and -0.38 < fit.size < -0.36
}

test "a range with a single value keeps it" {
  expect search_for_leak([-0.37], [0, 40])?.size == -0.37
  expect search_for_leak([-2, 2], [5.3])?.onset == 5.3
}

// The mean of these readings is far from the truth, so least squares would miss it.
test "a fit is found even if it only just meets the readings" {
  expect search_for_leak([-2, 2], [0, 40], offset: 0.0495) is not none
  expect search_for_leak([-2, 2], [0, 40], offset: 0.0505) is none
}

// The starting rate's share stays near 0.1 deg/s, which triples what a reading may miss by.
test "a fit is found even if it needs most of its allowance" {
  uncertainty = `"initial_rate": [0, 0.1, 0]`
  expect search_for_leak([-2, 2], [0, 40], 0.13, uncertainty) is not none
  expect search_for_leak([-2, 2], [0, 40], 0.17, uncertainty) is none
}

test "a truth that's outside the ranges isn't named" {
  expect search_for_leak([-0.3, 2], [0, 40]) is none
  expect search_for_leak([-2, 2], each([6, 40], [0, 4], [20, 40])) is none
}

test "the widest ranges don't overflow" {
  _ = search_for_leak([-1_000_000_000, 1_000_000_000], [0, 1_000_000_000_000])
}

test "for any spacecraft, what's found is within the ranges and survives" (seed: u64, kind: u8) {
  trial = match kind % 5 {
    0 => any_trial(seed)
    1 => long_trial(seed)
    2 => odd_trial(seed)
    3 => uncertain_trial(seed)
    else => poised_trial(seed)
  }

  if trial.record.samples.is_empty() { return }

  grid = Grid { sizes: trial.grid.sizes.sorted(), onsets: trial.grid.onsets }
  :fit(fit) = refine.descend(trial.plan(), grid, Point {
    size: grid.sizes[0],
    onset: grid.onsets[0],
  }) else return

  expect grid.sizes[0] <= fit.size <= grid.sizes[grid.sizes.size - 1]
  expect grid.onsets[0] <= fit.onset <= grid.onsets[grid.onsets.size - 1]
  expect replay.replay(trial.model, trial.model.case(fit.size, fit.onset), trial.record) == :fits
}

expect lowest_point((-1.0, 3.0), x => (x - 0.7).abs()).is_near(0.7, 1e-6)
expect lowest_point((0.0, 1.0), x => x).is_near(0.0, 1e-6)
