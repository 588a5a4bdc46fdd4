// Gives cases the verdicts that a plain replay would, by taking its very steps and checking every
// sample. It's for the cases that the scout can't decide.
// - After their onsets, cases run side by side in SIMD lanes, and each gives up its lane when it's
//   ruled out.
// - A case that misses a reading asks the escort for its allowance.
// - Batches of cases run on all cores.
import ./baseline { Baseline, Plan }
import ./course { is_on_course, is_on_way, prediction }
import ./escort { Escort }
import ./grid { Grid }
import ./lanes { Lanes }
import ./model { Case, Model, Step, healthy }
import ./motion { Motion }
import ./replay { Flight, Verdict }
import ./rules { agrees_before, is_verdict }
import ./seconds { Seconds, Time, end_of_time }

// A batch this large fits in the first-level cache, and still fills its lanes when most have left.
const cases_per_batch = 256

// `numbers` are cases of the grid, in rising order. The baseline decides none of them.
pub fn sweep(
  plan: Plan,
  grid: Grid,
  numbers: [Size],
  batch_size: Size = cases_per_batch,
) -> List<Verdict> {
  proved require every j in 0..numbers.size {
    every i in 0..j { numbers[i] <= numbers[j] }
  }

  proved require every number in numbers { plan.is_open(grid, number) }

  // Each case gets its own verdict, with the plain replay's prediction to the last bit.
  claim result.size == numbers.size
  claim every i, number in numbers {
    is_verdict(result[i], plan.model, grid.case_at(plan.model, number), plan.record)
  }

  var verdicts = List<Verdict>.filled(numbers.size, :fits)
  verdicts.parallel_chunks(batch_size, (first, edit part) => {
    run_batch(plan, plan.cases(grid, numbers[first..first + part.size]), edit part)
  })

  verdicts
}

// `slot` is where the case's verdict goes.
data Member { slot: Size, case: Case }

// The cases of a batch that are still running, all at the beginning of the same step.
type Batch {
  step: Step,
  cases: [Case],
  joined: Size = 0,   // The rest are waiting for their onsets.
  departure: Flight,  // The healthy flight, at the latest of those onsets.
  lanes: Lanes = Lanes(),
  members: List<Member> = [],       // These are in the same order as `lanes`.
  next_end: Seconds = end_of_time,  // No member's fault ends before this, from this step on.
  // A case whose fault begins or ends in this step needs the step split, and takes it by itself.
  singles: List<(Member, Motion)> = [],
  side_trip: Lanes = Lanes(),  // These three are scratch space.
  suspects: List<Size> = [],
  leaving: List<Size> = [],
}

// The member is one of the cases, has this motion at this step, and has met the samples so far.
spec fn Member.is_running(
  self,
  plan: Plan,
  cases: [Case],
  step: Step,
  motion: Motion,
  met: Int,
) -> Bool {
  @slot < cases.size
    and identical(@case, cases[@slot])
    and is_on_course(plan.model, @case, Flight { step, motion })
    and agrees_before(plan.record, met, plan.model, @case)
}

spec fn Batch.lanes_have_met(self, plan: Plan, met: Int) -> Bool {
  @members.size == @lanes.size and every lane, member in @members {
    member.is_running(plan, @cases, @step, @lanes.at(lane), met) and member.case.onset < @step.from
  }
}

spec fn Batch.singles_have_met(self, plan: Plan, met: Int) -> Bool {
  every single in @singles {
    single.0.is_running(plan, @cases, @step, single.1, met) and single.0.case.onset < @step.to
  }
}

// No member's fault ends from this step on, until `time`.
spec fn Batch.has_no_end_before(self, time: Seconds) -> Bool {
  every member in @members { member.case.ends < @step.from or member.case.ends >= time }
}

// The step is one of the model's, and the cases that haven't joined have onsets from `time` on.
spec fn Batch.awaits(self, plan: Plan, time: Seconds) -> Bool {
  plan.leaves_open(@cases)
    and @joined <= @cases.size
    and course.flight_at(plan.model, healthy, @step.from).step == @step
    and every i in @joined..@cases.size {
      @cases[i].onset >= time and is_on_way(plan.model, healthy, @departure, @cases[i].onset)
    }
}

spec fn Batch.is_running(self, slot: Int) -> Bool {
  (any member in @members { member.slot == slot })
    or any single in @singles { single.0.slot == slot }
}

// Each case that has joined and isn't running has its verdict.
spec fn Batch.accounts_for(self, plan: Plan, verdicts: [Verdict]) -> Bool {
  verdicts.size == @cases.size and @joined <= @cases.size and every slot in 0..@joined {
    @is_running(slot) or is_verdict(verdicts[slot], plan.model, @cases[slot], plan.record)
  }
}

// The batch is ready for a sample in its step, having met those before `met`.
spec fn Batch.is_ready(self, plan: Plan, met: Int) -> Bool {
  @lanes_have_met(plan, met)
    and @singles_have_met(plan, met)
    and @awaits(plan, @step.to)
    and @has_no_end_before(@next_end)
    and @has_no_end_before(@step.to)
}

fn run_batch(plan: Plan, cases: [Case], edit verdicts: [Verdict]) {
  proved require plan.leaves_open(cases), verdicts.size == cases.size
  claim every i, case in cases { is_verdict(verdicts[i], plan.model, case, plan.record) }

  var departure = Flight(plan.model)
  plan.seek(edit departure, cases[0].onset)
  var batch = Batch { step: departure.step, cases, departure }
  var escort = Escort(plan, cases, batch.step.from)
  samples = plan.record.samples
  first = samples.partition_point(sample => sample.time < batch.step.from)
  batch.begin_step(plan, proof_only(first))
  for index in first..samples.size {
    invariant batch.is_ready(plan, index) and batch.accounts_for(plan, verdicts)

    // The batch's step is never behind a sample that's been judged.
    invariant every i in 0..index { samples[i].time < batch.step.to }

    // Nor is it past one that hasn't.
    invariant every i in index..samples.size { batch.step.from <= samples[i].time }

    while batch.step.to <= samples[index].time {
      batch.finish_step(plan, proof_only(index))
      batch.begin_step(plan, proof_only(index))
    }

    batch.judge_singles(plan, index, edit escort, edit verdicts)
    batch.judge_lanes(plan, index, edit escort, edit verdicts)
    if batch.joined == cases.size and batch.members.is_empty() and batch.singles.is_empty() {
      return
    }
  }

  panic("the last sample gives every case a verdict")
}

// `met` is the number of samples that have been judged.
fn Batch.begin_step(edit self, plan: Plan, met: ProofOnly<Size>) {
  proved require @lanes_have_met(plan, met),
    @singles.is_empty(),
    @awaits(plan, @step.from),
    @has_no_end_before(@next_end)
  proved require every i, sample in plan.record.samples { i >= met or sample.time < @step.from }
  claim @is_ready(plan, met) and @keeps(old self) and @step == old @step

  @admit(plan, met)
  if @next_end < @step.to { @single_out_ends(plan, met) }
}

// No case has been dropped since `before`.
spec fn Batch.keeps(self, before: Batch) -> Bool {
  identical(@cases, before.cases) and every slot in 0..@joined {
    @is_running(slot) or (slot < before.joined and not before.is_running(slot))
  }
}

fn Batch.admit(edit self, plan: Plan, met: ProofOnly<Size>) {
  proved require @singles.is_empty(), @awaits(plan, @step.from)
  proved require every i, sample in plan.record.samples { i >= met or sample.time < @step.from }
  claim @singles_have_met(plan, met) and @awaits(plan, @step.to) and @keeps(old self)

  while @cases.get(@joined) is some(case) and case.onset < @step.to {
    invariant @singles_have_met(plan, met) and @awaits(plan, @step.from) and @keeps(old self)

    proof baseline.settles(plan, case)
    proof course.is_healthy_until_onset(plan.model, case, @step.from)
    proof course.predicts(
      plan.model,
      healthy,
      course.flight_at(plan.model, healthy, @step.from),
      case.onset,
    )
    plan.seek(edit @departure, case.onset)
    @singles.push((Member { slot: @joined, case }, @departure.motion))
    @joined += 1
  }
}

fn Batch.single_out_ends(edit self, plan: Plan, met: ProofOnly<Size>) {
  proved require @lanes_have_met(plan, met), @singles_have_met(plan, met)
  claim @lanes_have_met(plan, met) and @singles_have_met(plan, met) and @keeps(old self)
  claim @has_no_end_before(@next_end) and @has_no_end_before(@step.to)

  @next_end = end_of_time
  for lane in reverse 0..@members.size {
    // Of the lanes that have been kept, none has a fault that ends during this step.
    invariant every i in lane..@members.size {
      ends = @members[i].case.ends
      ends < @step.from or (ends >= @step.to and ends >= @next_end)
    }

    ends = @members[lane].case.ends
    if ends >= @step.to {
      @next_end = min(@next_end, ends)
    } else if ends >= @step.from {
      @singles.push((@members.swap_remove(lane), @lanes.get(lane)))
      @lanes.swap_remove(lane)
    }
  }
}

fn Batch.finish_step(edit self, plan: Plan, met: ProofOnly<Size>) {
  proved require @is_ready(plan, met)
  claim @lanes_have_met(plan, met)
    and @singles.is_empty()
    and @awaits(plan, @step.from)
    and @has_no_end_before(@next_end)
  claim @keeps(old self) and @step.from == old @step.to

  model = plan.model
  next = model.step_after(@step)
  @lanes.advance(model.body, model.stride(@step, @step.from, @step.to))
  prove every lane, member in @members {
    member.is_running(plan, @cases, next, @lanes.at(lane), met)
  } by {
    course.takes_one_stride(model, member.case, @step, (old @lanes).at(lane), @step.to)
    course.moves_on(model, member.case, Flight { step: @step, motion: (old @lanes).at(lane) }, next)
  }

  for (member, motion) in @singles {
    proof course.moves_on(model, member.case, Flight { step: @step, motion }, next)
    @lanes.push(model.carry(member.case, @step, motion, @step.to))
    @members.push(member)
    if member.case.ends >= @step.to { @next_end = min(@next_end, member.case.ends) }
  }

  @singles.clear()
  proof course.moves_on(model, healthy, course.flight_at(model, healthy, @step.from), next)
  @step = next
}

fn Batch.judge_singles(
  edit self,
  plan: Plan,
  index: Size,
  edit escort: Escort,
  edit verdicts: [Verdict],
) {
  proved require index < plan.record.samples.size,
    @step.from <= plan.record.samples[index].time < @step.to
  proved require escort.is_for(plan.model, @cases)
  proved require @singles_have_met(plan, index), @accounts_for(plan, verdicts)
  claim @singles_have_met(plan, index + 1) and @accounts_for(plan, verdicts)

  for at in reverse 0..@singles.size {
    invariant @singles_have_met(plan, index) and @accounts_for(plan, verdicts)

    (member, motion) = @singles[at]
    proof course.predicts(
      plan.model,
      member.case,
      Flight { step: @step, motion },
      plan.record.samples[index].time,
    )
    predicted = plan.model.carry(member.case, @step, motion, plan.record.samples[index].time)
    verdicts[member.slot] = escort.judge(plan.record, index, member.slot, predicted) else continue
    _ = @singles.swap_remove(at)
  }
}

fn Batch.judge_lanes(
  edit self,
  plan: Plan,
  index: Size,
  edit escort: Escort,
  edit verdicts: [Verdict],
) {
  proved require index < plan.record.samples.size,
    @step.from <= plan.record.samples[index].time < @step.to
  proved require escort.is_for(plan.model, @cases)
  proved require @lanes_have_met(plan, index), @accounts_for(plan, verdicts)
  proved require @has_no_end_before(@next_end), @has_no_end_before(@step.to)
  claim @lanes_have_met(plan, index + 1) and @accounts_for(plan, verdicts)
  claim @has_no_end_before(@next_end) and @has_no_end_before(@step.to)

  sample = plan.record.samples[index]
  is_between_steps = sample.time > @step.from
  if is_between_steps {
    @side_trip.copy_from(@lanes)
    @side_trip.advance(plan.model.body, plan.model.stride(@step, @step.from, sample.time))
  }

  predictions = if is_between_steps { @side_trip } else { @lanes }
  prove every lane, member in @members {
    identical(predictions.at(lane), prediction(plan.model, member.case, sample.time))
  } by {
    course.predicts(
      plan.model,
      member.case,
      Flight { step: @step, motion: @lanes.at(lane) },
      sample.time,
    )
    if is_between_steps {
      course.takes_one_stride(plan.model, member.case, @step, @lanes.at(lane), sample.time)
    }
  }

  @suspects.clear()
  if index + 1 == plan.record.samples.size {
    for lane in 0..predictions.size {
      invariant @suspects.size == lane and every i, each in @suspects { each == i }

      @suspects.push(lane)
    }
  } else {
    predictions.find_misses(sample, plan.record.tolerance, edit @suspects)
  }

  @leaving.clear()
  for at, lane in @suspects {
    invariant @accounts_for(plan, verdicts)
    invariant every j, each in @leaving {
      each < @members.size
        and is_verdict(verdicts[@members[each].slot], plan.model, @members[each].case, plan.record)
        and (every i in 0..j { @leaving[i] < each })
        and every i in at..@suspects.size { each < @suspects[i] }
    }

    invariant every i, member in @members {
      @suspects[at..].has(i)
        or @leaving.has(i)
        or rules.agrees(plan.record, index, plan.model, member.case)
    }

    slot = @members[lane].slot
    verdicts[slot] = escort.judge(plan.record, index, slot, predictions.get(lane)) else continue
    @leaving.push(lane)
  }

  for at, lane in reverse @leaving {
    invariant @lanes_have_met(plan, index) and @accounts_for(plan, verdicts)
    invariant every i in 0..at {
      @leaving[i] < @members.size and identical(@members[@leaving[i]], (old @members)[@leaving[i]])
    }

    invariant every i, member in @members {
      @leaving[..at].has(i) or rules.agrees(plan.record, index, plan.model, member.case)
    }

    @lanes.swap_remove(lane)
    _ = @members.swap_remove(lane)
  }
}
