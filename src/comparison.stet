// Compares the decisions on record with those that another plan would have made.
import json { Json }
import ./production { Decision, Unit }
import ./sampling { Finding, Mode, Plan, Reason, Run }

// How far a rerun has got. It `has_assumed` once it has selected a unit that the line passed and
// that has no result. From then on, which units it selects may be wrong, even if that unit is
// outside the period.
pub type Rerun { pub readonly run: Run, pub readonly has_assumed: Bool = false }

// What a rerun does with one unit, and whether it has assumed a result for that or an earlier one.
pub data Outcome { mode: Mode, is_selected: Bool, switch: Reason?, has_assumed: Bool }

// Whether a rerun did with a unit just what's on record. A rerun has no changes of plan.
pub spec fn Outcome.repeats(self, decision: Decision) -> Bool {
  @mode == decision.run.mode
    and @is_selected == decision.is_selected
    and (@switch == :cleared) == decision.switches.has(:cleared)
    and (@switch == :second_defect) == decision.switches.has(:second_defect)
    and @switch != :plan_changed
}

// Begins a rerun at a unit that has this decision. It's as if the plan had been set just then: the
// line's own settings carry on where it stood, and others begin with full inspection.
pub fn Rerun.new(decision: Decision, plan: Plan) -> Rerun {
  claim result.run.plan == plan
    and result.run.seed == decision.run.seed
    and result.run.next == decision.run.next
  claim if plan == decision.run.plan {
    result.run == decision.run
  } else {
    result.run.mode is :full and result.run.clean == 0
  }

  claim not result.has_assumed

  recorded = decision.run
  Rerun {
    run: if recorded.plan == plan { recorded } else { Run(plan, recorded.seed, recorded.next) },
  }
}

// Whether a rerun that selects a unit has to assume what it would have found. A loss is a fact if
// the line pulled the unit. If not, pulling it might have got it to the gauge.
table needs_assumption(finding: Finding?, was_pulled: Bool) -> Bool {
  some(:conforming) or some(:defect) | _     => false
  some(:lost)                        | true  => false
  some(:lost)                        | false => true
  none                               | _     => true
}

// Moves past this unit. A rerun can select a unit that has no finding, and can't wait for one, so
// it takes that unit to conform. It takes a lost unit to be lost under any plan.
pub fn Rerun.advance(edit self, unit: Unit) -> Outcome {
  claim @run == (old @run).after(unit.reported?.finding else :conforming)
  claim result.mode == old @run.mode and result.is_selected == (old @run).selects(old @run.next)
  claim result.switch == (old @run).switch_to(@run)
  spec is_unknown = unit.reported is none
    or (unit.reported?.finding == :lost and unit.decision?.is_selected != true)
  claim @has_assumed == (old @has_assumed or (result.is_selected and is_unknown))
  claim result.has_assumed == @has_assumed

  // Unless it says that it has assumed, it would be in the same place had the unit been a defect.
  claim if is_unknown and not result.has_assumed { @run == (old @run).after(:defect) }

  // Under no plan does a lost unit cause a switch or a watch run.
  claim if unit.is_lost() { result.switch is none and @run.mode == result.mode }

  // From where the line stood, it does what the line did, even if the unit has had a result since.
  claim if unit.is_decided_by_its_run()
      and unit.decision is some(decision)
      and decision.run == old @run {
    result.repeats(decision) and unit.run_after() == @run
  }

  is_selected = @run.selects(@run.next)
  finding = unit.reported?.finding
  was_pulled = unit.decision?.is_selected == true
  if is_selected and needs_assumption(finding, was_pulled) { @has_assumed = true }
  later = @run.after(finding else :conforming)
  outcome = Outcome {
    mode: @run.mode,
    is_selected,
    switch: @run.switch_to(later),
    has_assumed: @has_assumed,
  }

  @run = later
  outcome
}

// A defect is missed if its unit wasn't selected. A total of defects is none if it depends on a
// result that's missing.
pub data Tally {
  selected: Int = 0,
  defects_found: Int? = 0,
  defects_missed: Int? = 0,
  switches_to_fractional: Int = 0,
  switches_to_full: Int = 0,
}

spec fn one_if(condition: Bool) -> Int {
  if condition { 1 } else { 0 }
}

spec fn is_uninspected(unit: Unit) -> Bool { unit.reported?.finding is none | some(:lost) }

// Whether a total has gone up by `more`, or else is none because it can't be known or wasn't
// before.
spec fn is_raised(total: Int?, earlier: Int?, more: Int, is_known: Bool) -> Bool {
  if is_known and earlier is some(was) {
    total is some(now) and now == was + more
  } else {
    total is none
  }
}

// Whether this is `earlier` with one more unit. A switch counts the way that switches.csv shows it.
spec fn Tally.counts(
  self,
  earlier: Tally,
  unit: Unit,
  is_selected: Bool,
  has_assumed: Bool,
  switches: [Reason],
) -> Bool {
  is_defect = unit.reported is some(reported) and reported.finding is :defect
  @selected == earlier.selected + one_if(is_selected)
    and is_raised(
      @defects_found,
      earlier.defects_found,
      one_if(is_defect and is_selected),
      not has_assumed,
    )
    and is_raised(
      @defects_missed,
      earlier.defects_missed,
      one_if(is_defect and not is_selected),
      not has_assumed and not is_uninspected(unit),
    )
    and @switches_to_fractional
      == earlier.switches_to_fractional + switches.count(reason => reason.to == "fractional")
    and @switches_to_full
      == earlier.switches_to_full + switches.count(reason => reason.to == "full")
}

fn Tally.add_unit(edit self, unit: Unit, is_selected: Bool, has_assumed: Bool) {
  if is_selected { @selected += 1 }
  if unit.reported?.finding is some(:defect) {
    edit total = if is_selected { @defects_found } else { @defects_missed }
    total = total.map(count => count + 1)
  }

  if has_assumed { @defects_found = none }
  if has_assumed or not unit.has_result() { @defects_missed = none }
}

fn Tally.add_switch(edit self, reason: Reason) {
  match reason {
    :cleared => @switches_to_fractional += 1
    :second_defect | :plan_changed => @switches_to_full += 1
  }
}

pub data Comparison {
  units: Int = 0,
  without_result: Int = 0,
  recorded: Tally = Tally {},
  rerun: Tally = Tally {},
  different_decisions: Int = 0,
  assumed_conforming: Int = 0,
}

pub Comparison is Json { writes_null = true }

pub fn Comparison.add(edit self, unit: Unit, decision: Decision, outcome: Outcome) {
  claim @units == old @units + 1
  claim @without_result == old @without_result + one_if(is_uninspected(unit))
  claim @recorded.counts(
    old @recorded,
    unit,
    decision.is_selected,
    has_assumed: false,
    decision.switches,
  )
  claim @rerun.counts(
    old @rerun,
    unit,
    outcome.is_selected,
    outcome.has_assumed,
    if outcome.switch is some(reason) { [reason] } else { [] },
  )
  claim @different_decisions
    == old @different_decisions + one_if(outcome.is_selected != decision.is_selected)
  claim @assumed_conforming
    == old @assumed_conforming + one_if(outcome.is_selected and unit.reported is none)

  // A lost unit is never counted as a defect, or as a good unit that wasn't missed.
  claim if unit.is_lost() {
    @recorded.defects_found == old @recorded.defects_found
      and (@rerun.defects_found is none or @rerun.defects_found == old @rerun.defects_found)
      and @recorded.defects_missed is none
      and @rerun.defects_missed is none
  }

  @units += 1
  if not unit.has_result() { @without_result += 1 }
  @recorded.add_unit(unit, decision.is_selected, has_assumed: false)
  for reason in decision.switches { @recorded.add_switch(reason) }
  @rerun.add_unit(unit, outcome.is_selected, outcome.has_assumed)
  if outcome.switch is some(reason) { @rerun.add_switch(reason) }
  if outcome.is_selected != decision.is_selected { @different_decisions += 1 }
  if outcome.is_selected and unit.reported is none { @assumed_conforming += 1 }
}
