// Tries each of the board's theories against the record.
import parallel
import ./baseline { Baseline, Plan }
import ./grid { Grid }
import ./groups { Group }
import ./inquiry { Fault, Inquiry, Theory }
import ./model { BadTheory, Model }
import ./outcomes { Outcomes, fits_key, undecided_key }
import ./record { Record }
import ./refine { Fit, Lead }

// A theory that makes sense for this spacecraft, with all of its cases.
pub data Candidate { name: Text, fault: Fault?, model: Model, grid: Grid }

pub data Finding {
  candidate: read Candidate,
  surviving: Int,  // These two count cases.
  undecided: Int,
  groups: List<Group>,  // In order of key.
  fit_between: Fit?,    // This is only looked for if no case fits.
}

pub data RefusedTheory { name: Text, problem: Text }

// The first candidate is always that nothing failed, with a single case.
pub fn candidates(inquiry: Inquiry) -> List<Candidate> {
  var all: List<Candidate> = [
    Candidate {
      name: "no fault",
      fault: none,
      model: Model(inquiry, none) catch _ { panic("only a fault can be refused") },
      grid: Grid { sizes: [0], onsets: [inquiry.start] },
    },
  ]

  for theory in inquiry.theories {
    if theory.name == all[0].name {
      fail RefusedTheory {
        name: theory.name,
        problem: "that name is taken, since it's always tried",
      }
    }

    all.push(candidate(inquiry, theory) catch e {
      fail RefusedTheory { name: theory.name, problem: e.problem }
    })
  }

  all
}

fn candidate(inquiry: Inquiry, theory: Theory) -> Candidate {
  model = Model(inquiry, theory.fault)
  model.check(theory.size.from, theory.onset.from)
  model.check(theory.size.to, theory.onset.to)

  // This only keeps the size of the list of verdicts from overflowing. Memory runs out far sooner.
  if i128(theory.size.count()) * theory.onset.count() > 1 << 48 {
    fail BadTheory { problem: "it has too many cases to hold in memory" }
  }

  grid = Grid { sizes: theory.size.values(), onsets: theory.onset.values() }
  Candidate { name: theory.name, fault: theory.fault, model, grid }
}

// A candidate that's ready to be tried against the record.
pub type Study {
  pub readonly candidate: read Candidate,
  pub readonly record: read Record,
  baseline: Baseline,
  is_plain: Bool,
}
  claim @baseline.is_for(@candidate.model, @record)

// If `is_plain`, each case will be replayed by itself.
pub fn studies(candidates: [Candidate], record: Record, is_plain: Bool) -> List<Study> {
  var baselines = parallel.map(candidates, each => Baseline(each.model, record, each.grid.onsets))
  var all = List<Study>()
  for i, baseline in take baselines {
    all.push(Study { candidate: candidates[i], record, baseline, is_plain })
  }

  all
}

pub fn Study.plan(self) -> Plan { Plan(@candidate.model, @record, @baseline) }

pub fn Study.outcomes(self, first: Size, count: Size) -> Outcomes {
  if @is_plain {
    return outcomes.plain(@plan(), @candidate.grid, first, count)
  }

  outcomes.fast(@plan(), @candidate.grid, first, count)
}

// A theory uses all the cores that are free, and holds all of its outcomes meanwhile. A second one
// keeps the cores busy while the first is summed up, and more would only take memory.
const at_once = 2

// If `is_brief`, the cases that are ruled out get no groups.
pub fn investigate(studies: [Study], is_brief: Bool) -> List<Finding> {
  var queues = parallel.filled_by(at_once, queue => {
    var found = List<Finding>()
    for i in queue..studies.size by at_once { found.push(studies[i].finding(is_brief)) }
    found.reverse()
    found
  })

  List.filled_by(
    studies.size,
    i => queues[i % at_once].pop() else panic("each study was in a queue"),
  )
}

fn Study.finding(self, is_brief: Bool) -> Finding {
  (plan, grid) = (@plan(), @candidate.grid)
  var found = @outcomes(0, grid.case_count())
  all = groups.of(plan, grid, edit found, with_ruled_out: not is_brief)
  (surviving, undecided) = (count(all, fits_key), count(all, undecided_key))
  lead: Lead? = if surviving == 0 { refine.lead(plan, grid, edit found) } else { none }
  _ = take found
  fit_between: Fit? = if lead is some(start) { refine.fit_between(plan, grid, start) } else { none }
  Finding { candidate: @candidate, surviving, undecided, groups: all, fit_between }
}

fn count(groups: [Group], key: Int) -> Int {
  groups.sum(group => if group.patch.key == key { group.patch.cell_count() } else { 0 })
}
