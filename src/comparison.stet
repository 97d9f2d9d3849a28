// Compares the decisions on record with those that another plan would have made.
import json { Json }
import ./production { Decision, Unit }
import ./sampling { Mode, Plan, Reason, Run }

// What a rerun does with one unit.
pub data Outcome { mode: Mode, is_selected: Bool, switch: Reason? }

// Returns the run to begin with at a unit that has this decision. It's as if the plan had been set
// just then: the line's own settings carry on where it stood, and others begin with full
// inspection.
pub fn first_run(decision: Decision, plan: Plan) -> Run {
  recorded = decision.run
  if recorded.plan == plan { recorded } else { Run(plan, recorded.seed, recorded.next) }
}

// Moves the run past this unit. A rerun can select a unit that nobody inspected, and has no result
// to wait for, so it takes that unit to conform.
pub fn rerun_unit(edit run: Run, unit: Unit) -> Outcome {
  later = run.after(unit.inspection?.conforms else true)
  outcome = Outcome {
    mode: run.mode,
    is_selected: run.selects(run.next),
    switch: run.switch_to(later),
  }

  run = later
  outcome
}

// A defect is missed if its unit wasn't selected. Only defects that a station reported are known.
pub data Tally {
  selected: Int = 0,
  defects_found: Int = 0,
  defects_missed: Int = 0,
  switches_to_fractional: Int = 0,
  switches_to_full: Int = 0,
}

fn Tally.add_unit(edit self, unit: Unit, is_selected: Bool) {
  if is_selected { @selected += 1 }
  if unit.inspection?.conforms == some(false) {
    if is_selected { @defects_found += 1 } else { @defects_missed += 1 }
  }
}

fn Tally.add_switch(edit self, reason: Reason) {
  match reason {
    :cleared => @switches_to_fractional += 1
    :second_defect | :plan_changed => @switches_to_full += 1
  }
}

pub data Comparison {
  units: Int = 0,
  recorded: Tally = Tally {},
  rerun: Tally = Tally {},
  different_decisions: Int = 0,
  assumed_conforming: Int = 0,
}

pub Comparison is Json

pub fn Comparison.add(edit self, unit: Unit, decision: Decision, outcome: Outcome) {
  @units += 1
  @recorded.add_unit(unit, decision.is_selected)
  for reason in decision.switches { @recorded.add_switch(reason) }
  @rerun.add_unit(unit, outcome.is_selected)
  if outcome.switch is some(reason) { @rerun.add_switch(reason) }
  if outcome.is_selected != decision.is_selected { @different_decisions += 1 }
  if outcome.is_selected and unit.inspection is none { @assumed_conforming += 1 }
}
