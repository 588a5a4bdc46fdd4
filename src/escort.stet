// Finds the allowances of many cases at once, with a convoy of them in each variant. The convoys
// only fly as far as an allowance is asked for.
import ./allowance { Allowance, no_allowance }
import ./baseline { Plan }
import ./convoy { Convoy }
import ./course
import ./model { Case, Model }
import ./motion { Motion }
import ./record { Record }
import ./replay { Verdict }
import ./rules
import ./seconds { Seconds }

// A case's slot is its position in `cases`. It has the same lane in each convoy.
pub type Escort {
  pub readonly model: read Model,
  pub readonly cases: [Case],
  convoys: List<Convoy>,
  slot_in: List<Size>,   // For each lane.
  lane_of: List<Size?>,  // For each slot, until it's dismissed.
}
  claim @convoys.size == @model.variants.size
    and every i, convoy in @convoys { is_convoy_of(convoy, @model.variants[i], @cases, @slot_in) }

  claim every slot, entry in @lane_of {
    if entry is some(lane) { @slot_in.get(lane) == slot }
  }

spec fn is_convoy_of(convoy: Convoy, variant: Model, cases: [Case], slot_in: [Size]) -> Bool {
  identical(convoy.model, variant)
    and convoy.cases.size == slot_in.size
    and every lane, slot in slot_in {
      cases.get(slot) is some(case) and identical(convoy.cases[lane], course.case_in(variant, case))
    }
}

pub spec fn Escort.is_for(self, model: Model, cases: [Case]) -> Bool {
  identical(@model, model) and identical(@cases, cases)
}

// No case's fault may begin before `time`, and no allowance may be asked for before it.
pub fn Escort.new(plan: Plan, cases: [Case], time: Seconds) -> Escort {
  claim result.is_for(plan.model, cases)

  model = plan.model
  slot_in = List<Size>.filled_by(cases.size, lane => lane)
  var convoys = List<Convoy>()
  for count, variant in model.variants {
    adopted = cases.map(case => variant.adopt(case))
    convoys.push(Convoy(variant, adopted, plan.departure_in(count, time), time))
  }

  lane_of = List<Size?>.filled_by(cases.size, slot => slot)
  Escort { model, cases, convoys, slot_in, lane_of }
}

// Times have to be asked for in order. `own` is the case's prediction.
pub fn Escort.allowance(edit self, slot: Size, time: Seconds, own: Motion) -> Allowance {
  require slot < @cases.size

  claim identical(result, rules.shares(@model, @cases[slot], time, own, @model.uncertain_count()))

  lane = @lane(slot)
  var total = no_allowance
  for value in 0..@model.uncertain_count() {
    invariant identical(total, rules.shares(@model, @cases[slot], time, own, value))

    raised = @convoys[2 * value].predict(lane, time)
    lowered = @convoys[2 * value + 1].predict(lane, time)
    total = total.plus_share(own, raised, lowered)
  }

  total
}

// As `replay.judge`, with the case's allowance. A case that gets a verdict is dismissed.
pub fn Escort.judge(edit self, record: Record, index: Size, slot: Size, own: Motion) -> Verdict? {
  require index < record.samples.size

  proved require slot < @cases.size,
    rules.agrees_before(record, index, @model, @cases[slot]),
    identical(own, rules.motion_at(record, index, @model, @cases[slot]))
  claim match result {
    some(verdict) => rules.is_verdict(verdict, @model, @cases[slot], record)
    none => index + 1 < record.samples.size and rules.agrees(record, index, @model, @cases[slot])
  }

  allowance = @allowance(slot, record.samples[index].time, own)
  verdict = try replay.judge(record, index, own, allowance)
  @dismiss(slot)
  verdict
}

// Frees the lanes of a case that needs no more allowances.
fn Escort.dismiss(edit self, slot: Size) {
  lane = @lane(slot)
  @lane_of[@slot_in[@slot_in.size - 1]] = lane
  @lane_of[slot] = none
  _ = @slot_in.swap_remove(lane)
  for edit convoy in @convoys { convoy.swap_remove(lane) }
}

fn Escort.lane(self, slot: Size) -> Size { @lane_of[slot] else panic("the case was dismissed") }
