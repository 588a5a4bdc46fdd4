// Tries each of the board's theories against the record.
import parallel
import ./baseline { Baseline, Plan }
import ./grid { Grid }
import ./groups { Group }
import ./inquiry { Fault, Inquiry, Theory }
import ./model { BadTheory, Model }
import ./outcomes { Outcomes, fits_key, undecided_key }
import ./record { Record }
import ./refine { Found, Lead }

// A theory that makes sense for this spacecraft, with all of its cases.
pub data Candidate { name: Text, fault: Fault?, model: Model, grid: Grid }

pub type Finding {
  pub readonly candidate: read Candidate,
  pub readonly surviving: Int,  // These two count cases.
  pub readonly undecided: Int,
  pub readonly groups: List<Group>,
  pub readonly between: Found,  // The search between cases only runs if none of them fits.
  lead: Lead?,                  // Where that begins.
  study: ProofOnly<Study>,      // These three are what the rest was made from.
  outcomes: ProofOnly<Outcomes>,
  is_brief: ProofOnly<Bool>,
}
  // Each of the study's cases is counted by its own verdict, and is in just one group, which has
  // it.
  claim identical(@candidate, @study.candidate)
  claim @study.has_outcomes(@outcomes, 0, @candidate.grid.sizes.size * @candidate.grid.onsets.size)
  claim @surviving == @outcomes.keys.count(key => key == fits_key)
  claim @undecided == @outcomes.keys.count(key => key == undecided_key)
  claim groups.account_for(@groups, @outcomes.keys, @candidate.grid.sizes.size, not @is_brief)
  claim groups.are_in_order(@groups)
  claim if @between is :fit(fit) { refine.is_fit(fit, @study.plan(), @candidate.grid) }

pub spec fn Finding.is_of(self, study: Study, is_brief: Bool) -> Bool {
  identical(@study, study) and @is_brief == is_brief
}

pub data RefusedTheory { name: Text, problem: Text }

// The first candidate is always that nothing failed, with a single case.
pub fn candidates(inquiry: Inquiry) -> List<Candidate> {
  // Every theory is tried, with all of its sizes and onsets.
  claim if succeeds {
    result.size == inquiry.theories.size + 1
      and result[0].fault is none
      and every i, theory in inquiry.theories {
        tried = result[i + 1]
        tried.name == theory.name
          and identical(tried.fault, some(theory.fault))
          and tried.grid.sizes == theory.size.values()
          and tried.grid.onsets == theory.onset.values()
      }
  }

  // Whatever the steps, both ends of every range are among them.
  claim if succeeds {
    every i, theory in inquiry.theories {
      Grid { sizes, onsets } = result[i + 1].grid
      (sizes.first() == theory.size.from and sizes.last() == theory.size.to)
        and (onsets.first() == theory.onset.from and onsets.last() == theory.onset.to)
    }
  }

  var all: List<Candidate> = [
    Candidate {
      name: "no fault",
      fault: none,
      model: Model(inquiry, none) catch _ { panic("only a fault can be refused") },
      grid: Grid { sizes: [0], onsets: [inquiry.start] },
    },
  ]

  for theory in inquiry.theories {
    if theory.name == all[0].name {
      fail RefusedTheory {
        name: theory.name,
        problem: "that name is taken, since it's always tried",
      }
    }

    all.push(candidate(inquiry, theory) catch e {
      fail RefusedTheory { name: theory.name, problem: e.problem }
    })
  }

  all
}

fn candidate(inquiry: Inquiry, theory: Theory) -> Candidate {
  model = Model(inquiry, theory.fault)
  model.check(theory.size.from, theory.onset.from)
  model.check(theory.size.to, theory.onset.to)

  // This only keeps the size of the list of verdicts from overflowing. Memory runs out far sooner.
  if i128(theory.size.count()) * theory.onset.count() > 1 << 48 {
    fail BadTheory { problem: "it has too many cases to hold in memory" }
  }

  grid = Grid { sizes: theory.size.values(), onsets: theory.onset.values() }
  Candidate { name: theory.name, fault: theory.fault, model, grid }
}

// A candidate that's ready to be tried against the record.
pub type Study {
  pub readonly candidate: read Candidate,
  pub readonly record: read Record,
  baseline: Baseline,
  is_plain: Bool,
}
  claim @baseline.is_for(@candidate.model, @record)

// If `is_plain`, each case will be replayed by itself.
pub fn studies(candidates: [Candidate], record: Record, is_plain: Bool) -> List<Study> {
  claim result.size == candidates.size
  claim every i, study in result {
    identical(study.candidate, candidates[i]) and identical(study.record, record)
  }

  var baselines = parallel.map(candidates, each => Baseline(each.model, record, each.grid.onsets))
  var all = List<Study>()
  for i, baseline in take baselines {
    all.push(Study { candidate: candidates[i], record, baseline, is_plain })
  }

  all
}

pub fn Study.plan(self) -> Plan { Plan(@candidate.model, @record, @baseline) }

pub spec fn Study.has_outcomes(self, found: Outcomes, first: Int, count: Int) -> Bool {
  found.first == first and found.keys.size == count and every i in 0..count {
    found.has_entry(@plan(), @candidate.grid, i) and (found.margin_held[i] or not @is_plain)
  }
}

pub fn Study.outcomes(self, first: Size, count: Size) -> Outcomes {
  claim @has_outcomes(result, first, count)

  if @is_plain {
    return outcomes.plain(@plan(), @candidate.grid, first, count)
  }

  outcomes.fast(@plan(), @candidate.grid, first, count)
}

pub fn Study.fit_between(self, lead: Lead?) -> Found {
  claim if result is :fit(fit) { refine.is_fit(fit, @plan(), @candidate.grid) }

  refine.fit_between(@plan(), @candidate.grid, lead)
}

// A theory uses all the cores that are free, and holds all of its outcomes meanwhile. A second one
// keeps the cores busy while the first is summed up, and more would only take memory.
const at_once = 2

// If `is_brief`, the cases that are ruled out get no groups.
pub fn investigate(studies: [Study], is_brief: Bool) -> List<Finding> {
  // No theory is left out, whatever the others' verdicts.
  claim result.size == studies.size
    and every i, finding in result { finding.is_of(studies[i], is_brief) }

  var queues = parallel.filled_by(at_once, queue => { queue_of(studies, queue, is_brief) })

  var all = List<Finding>()
  for i in 0..studies.size {
    invariant all.size == i and every j, finding in all { finding.is_of(studies[j], is_brief) }
    invariant queues.size == at_once and every queue, left in queues {
      is_queue(left, studies, queue, (i - queue + at_once - 1) / at_once, is_brief)
    }

    all.push(queues[i % at_once].pop() else panic("each study was in a queue"))
  }

  // A search mostly keeps to one core and takes little memory, so they all run together.
  searches = parallel.filled_by(all.size, i => {
    if all[i].surviving > 0 { Found.nothing } else { studies[i].fit_between(all[i].lead) }
  })

  for i, edit finding in all { finding.between = searches[i] }

  all
}

// Returns the findings of every other study, with the first one last.
fn queue_of(studies: [Study], queue: Size, is_brief: Bool) -> List<Finding> {
  claim is_queue(result, studies, queue, 0, is_brief)

  var found = List<Finding>()
  for i in queue..studies.size by at_once {
    invariant i == queue + at_once * found.size
    invariant every j, finding in found { finding.is_of(studies[queue + at_once * j], is_brief) }

    found.push(studies[i].finding(is_brief))
  }

  found.reverse()
  found
}

spec fn is_queue(
  left: [Finding],
  studies: [Study],
  queue: Int,
  taken: Int,
  is_brief: Bool,
) -> Bool {
  every j, finding in left {
    studies.get(queue + at_once * (taken + left.size - 1 - j)) is some(study)
      and finding.is_of(study, is_brief)
  }
}

fn Study.finding(self, is_brief: Bool) -> Finding {
  claim result.is_of(self, is_brief)

  (plan, grid) = (@plan(), @candidate.grid)
  var found = @outcomes(0, grid.case_count())
  spec original = found
  surviving = found.keys.count(key => key == fits_key)
  undecided = found.keys.count(key => key == undecided_key)
  all = groups.of(plan, grid, edit found, with_ruled_out: not is_brief)
  lead: Lead? = if surviving == 0 { refine.lead(plan, grid, edit found) } else { none }
  Finding {
    candidate: @candidate,
    surviving,
    undecided,
    groups: all,
    between: :nothing,
    lead,
    study: proof_only(self),
    outcomes: proof_only(original),
    is_brief: proof_only(is_brief),
  }
}
