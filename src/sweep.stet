// Gives cases the verdicts that a plain replay would, by taking its very steps and checking every
// sample. It's for the cases that the scout can't decide.
// - After their onsets, cases run side by side in SIMD lanes, and each gives up its lane when it's
//   ruled out.
// - Batches of cases run on all cores.
import ./baseline { Baseline, Plan }
import ./lanes { Lanes }
import ./model { Case, Model, Step }
import ./motion { Motion }
import ./replay { Flight, Verdict }
import ./seconds { Seconds, Time, end_of_time }

// A batch this large fits in the first-level cache, and still fills its lanes when most have left.
const cases_per_batch = 256

// `case_at` gives the cases, in order of onset. The baseline decides none of them.
pub fn sweep(
  plan: Plan,
  count: Size,
  case_at: pure fn(Size) -> Case,
  batch_size: Size = cases_per_batch,
) -> List<Verdict> {
  var verdicts = List<Verdict>.filled(count, :fits)
  verdicts.parallel_chunks(batch_size, (first, edit part) => {
    run_batch(plan, List.filled_by(part.size, i => case_at(first + i)), edit part)
  })

  verdicts
}

// `slot` is where the case's verdict goes.
data Member { slot: Size, case: Case }

// The cases of a batch that are still running, all at the beginning of the same step.
type Batch {
  step: Step,
  cases: [Case],
  joined: Size = 0,   // The rest are waiting for their onsets.
  departure: Flight,  // The healthy flight, at the latest of those onsets.
  lanes: Lanes = Lanes(),
  members: List<Member> = [],       // These are in the same order as `lanes`.
  next_end: Seconds = end_of_time,  // No member's fault ends before this, from this step on.
  // A case whose fault begins or ends in this step needs the step split, and takes it by itself.
  singles: List<(Member, Motion)> = [],
  side_trip: Lanes = Lanes(),  // These two are scratch space.
  leaving: List<Size> = [],
}

fn run_batch(plan: Plan, cases: [Case], edit verdicts: [Verdict]) {
  var departure = Flight(plan.model)
  plan.seek(edit departure, cases[0].onset)
  var batch = Batch { step: departure.step, cases, departure }
  batch.begin_step(plan)

  samples = plan.record.samples
  for index in samples.partition_point(sample => sample.time < batch.step.from)..samples.size {
    while batch.step.to <= samples[index].time {
      batch.finish_step(plan.model)
      batch.begin_step(plan)
    }

    batch.judge_singles(plan, index, edit verdicts)
    batch.judge_lanes(plan, index, edit verdicts)
    if batch.joined == cases.size and batch.members.is_empty() and batch.singles.is_empty() {
      return
    }
  }

  panic("the last sample gives every case a verdict")
}

fn Batch.begin_step(edit self, plan: Plan) {
  while @cases.get(@joined) is some(case) and case.onset < @step.to {
    plan.seek(edit @departure, case.onset)
    @singles.push((Member { slot: @joined, case }, @departure.motion))
    @joined += 1
  }

  if @next_end >= @step.to { return }

  @next_end = end_of_time
  for lane in reverse 0..@members.size {
    ends = @members[lane].case.ends
    if ends >= @step.to {
      @next_end = min(@next_end, ends)
    } else if ends >= @step.from {
      @singles.push((@members.swap_remove(lane), @lanes.get(lane)))
      @lanes.swap_remove(lane)
    }
  }
}

fn Batch.finish_step(edit self, model: Model) {
  @lanes.advance(model.body, model.stride(@step, @step.from, @step.to))
  for (member, motion) in @singles {
    @lanes.push(model.carry(member.case, @step, motion, @step.to))
    @members.push(member)
    if member.case.ends >= @step.to { @next_end = min(@next_end, member.case.ends) }
  }

  @singles.clear()
  @step = model.step_after(@step)
}

fn Batch.judge_singles(edit self, plan: Plan, index: Size, edit verdicts: [Verdict]) {
  for at in reverse 0..@singles.size {
    (member, motion) = @singles[at]
    prediction = plan.model.carry(member.case, @step, motion, plan.record.samples[index].time)
    verdicts[member.slot] = replay.judge(plan.record, index, prediction) else continue
    _ = @singles.swap_remove(at)
  }
}

fn Batch.judge_lanes(edit self, plan: Plan, index: Size, edit verdicts: [Verdict]) {
  sample = plan.record.samples[index]
  is_between_steps = sample.time > @step.from
  if is_between_steps {
    @side_trip.copy_from(@lanes)
    @side_trip.advance(plan.model.body, plan.model.stride(@step, @step.from, sample.time))
  }

  predictions = if is_between_steps { @side_trip } else { @lanes }
  @leaving.clear()
  if index + 1 == plan.record.samples.size {
    for lane in 0..predictions.size { @leaving.push(lane) }
  } else {
    predictions.find_contradicted(sample, plan.record.tolerance, edit @leaving)
  }

  for lane in @leaving {
    verdicts[@members[lane].slot] = replay.judge(plan.record, index, predictions.get(lane))
      else panic("a lane leaves only if it's contradicted, or at the last sample")
  }

  for lane in reverse @leaving {
    @lanes.swap_remove(lane)
    _ = @members.swap_remove(lane)
  }
}
