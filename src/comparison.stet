// Compares the decisions on record with those that another plan would have made.
import json { Json }
import ./production { Decision, Unit }
import ./sampling { Mode, Plan, Reason, Run }

// What a rerun does with one unit.
pub data Outcome { mode: Mode, is_selected: Bool, switch: Reason? }

// Whether a rerun did with a unit just what's on record. A rerun has no changes of plan.
pub spec fn Outcome.repeats(self, decision: Decision) -> Bool {
  @mode == decision.run.mode
    and @is_selected == decision.is_selected
    and (@switch == :cleared) == decision.switches.has(:cleared)
    and (@switch == :second_defect) == decision.switches.has(:second_defect)
    and @switch != :plan_changed
}

// Returns the run to begin with at a unit that has this decision. It's as if the plan had been set
// just then: the line's own settings carry on where it stood, and others begin with full
// inspection.
pub fn first_run(decision: Decision, plan: Plan) -> Run {
  claim result.plan == plan
    and result.seed == decision.run.seed
    and result.next == decision.run.next
  claim if plan == decision.run.plan {
    result == decision.run
  } else {
    result.mode is :full and result.clean == 0
  }

  recorded = decision.run
  if recorded.plan == plan { recorded } else { Run(plan, recorded.seed, recorded.next) }
}

// Moves the run past this unit. A rerun can select a unit that nobody inspected, and has no result
// to wait for, so it takes that unit to conform.
pub fn rerun_unit(edit run: Run, unit: Unit) -> Outcome {
  claim run == (old run).after(unit.inspection?.conforms != false)
  claim result.mode == old run.mode and result.is_selected == (old run).selects(old run.next)
  claim result.switch == (old run).switch_to(run)

  // From where the line stood, it does what the line did, even if the unit has had a result since.
  claim if unit.is_decided_by_its_run()
      and unit.decision is some(decision)
      and decision.run == old run {
    result.repeats(decision) and unit.run_after() == run
  }

  later = run.after(unit.inspection?.conforms else true)
  outcome = Outcome {
    mode: run.mode,
    is_selected: run.selects(run.next),
    switch: run.switch_to(later),
  }

  run = later
  outcome
}

// A defect is missed if its unit wasn't selected. Only defects that a station reported are known.
pub data Tally {
  selected: Int = 0,
  defects_found: Int = 0,
  defects_missed: Int = 0,
  switches_to_fractional: Int = 0,
  switches_to_full: Int = 0,
}

spec fn one_if(condition: Bool) -> Int {
  if condition { 1 } else { 0 }
}

// Whether this is `earlier` with one more unit. A switch counts the way that switches.csv shows it.
spec fn Tally.counts(
  self,
  earlier: Tally,
  unit: Unit,
  is_selected: Bool,
  switches: [Reason],
) -> Bool {
  is_defect = unit.inspection is some(inspection) and not inspection.conforms
  @selected == earlier.selected + one_if(is_selected)
    and @defects_found == earlier.defects_found + one_if(is_defect and is_selected)
    and @defects_missed == earlier.defects_missed + one_if(is_defect and not is_selected)
    and @switches_to_fractional
      == earlier.switches_to_fractional + switches.count(reason => reason.to == "fractional")
    and @switches_to_full
      == earlier.switches_to_full + switches.count(reason => reason.to == "full")
}

fn Tally.add_unit(edit self, unit: Unit, is_selected: Bool) {
  if is_selected { @selected += 1 }
  if unit.inspection?.conforms == some(false) {
    if is_selected { @defects_found += 1 } else { @defects_missed += 1 }
  }
}

fn Tally.add_switch(edit self, reason: Reason) {
  match reason {
    :cleared => @switches_to_fractional += 1
    :second_defect | :plan_changed => @switches_to_full += 1
  }
}

pub data Comparison {
  units: Int = 0,
  recorded: Tally = Tally {},
  rerun: Tally = Tally {},
  different_decisions: Int = 0,
  assumed_conforming: Int = 0,
}

pub Comparison is Json

pub fn Comparison.add(edit self, unit: Unit, decision: Decision, outcome: Outcome) {
  claim @units == old @units + 1
  claim @recorded.counts(old @recorded, unit, decision.is_selected, decision.switches)
  claim @rerun.counts(
    old @rerun,
    unit,
    outcome.is_selected,
    if outcome.switch is some(reason) { [reason] } else { [] },
  )
  claim @different_decisions
    == old @different_decisions + one_if(outcome.is_selected != decision.is_selected)
  claim @assumed_conforming
    == old @assumed_conforming + one_if(outcome.is_selected and unit.inspection is none)

  @units += 1
  @recorded.add_unit(unit, decision.is_selected)
  for reason in decision.switches { @recorded.add_switch(reason) }
  @rerun.add_unit(unit, outcome.is_selected)
  if outcome.switch is some(reason) { @rerun.add_switch(reason) }
  if outcome.is_selected != decision.is_selected { @different_decisions += 1 }
  if outcome.is_selected and unit.inspection is none { @assumed_conforming += 1 }
}
