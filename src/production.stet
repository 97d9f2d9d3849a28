// A production line, its plans and its units. Nothing here reads the store or knows about HTTP.
import server/store
import ./forecast { Limit }
import ./sampling { Finding, Plan, Reason, Run, Seed }

// What people call a factory, a line or a station.
pub type Name = Text where 1 <= it.char_count() <= 100, not it.is_blank()

// A unit's place on its line. The first is 1.
pub type Position = Int where it >= 1

// A line's plans are numbered from 1. Each covers the units from `first` until the next plan's.
pub data PlanVersion { number: Int, settings: Plan, first: Position }

// A line's changes of limit are numbered from 1, so 0 is for a line that has never had one.
pub data LimitVersion { number: Int = 0, ppm: Limit? = none }

pub data Line {
  factory: Text,
  name: Name,
  plan: PlanVersion,            // the one for units that are posted from now on
  next_position: Position = 1,  // of the next unit that's posted
  progress: Progress,
  needs_replay: Bool = false,   // whether the replay may be able to get further
  waiting_for: Serial? = none,  // the selected unit whose missing finding stopped the replay
  limit: LimitVersion = LimitVersion {},
}

pub fn Line.new(factory: Str, name: Name, seed: Seed, settings: Plan) -> Line {
  plan = PlanVersion { number: 1, settings, first: 1 }
  progress = Progress { plan_number: plan.number, run: Run(settings, seed, plan.first) }
  Line { factory, name, plan, progress }
}

pub fn Line.seed(self) -> Seed { @progress.run.seed }

pub fn Line.has_replayed(self, position: Int) -> Bool { position < @progress.run.next }

pub data OverLimit { aoql_ppm: Int, limit_ppm: Limit }

spec fn is_over(settings: Plan, limit: Limit?) -> Bool {
  limit is some(ppm) and forecast.aoql_ppm(settings) returns _ and forecast.aoql_ppm(settings) > ppm
}

fn check_limit(settings: Plan, limit: Limit?) {
  if limit is some(limit_ppm) and not forecast.meets(settings, limit_ppm) {
    fail OverLimit { aoql_ppm: forecast.aoql_ppm(settings), limit_ppm }
  }
}

// Returns false if the line already has these settings, so that a retry doesn't start it again.
pub fn Line.set_plan(edit self, settings: Plan) -> Bool {
  claim fails == (settings != old @plan.settings and is_over(settings, old @limit.ppm))
  claim if fails { self == old self } else { @plan.settings == settings and @limit == old @limit }

  if settings == @plan.settings { return false }
  check_limit(settings, @limit.ppm)
  @plan = PlanVersion { number: @plan.number + 1, settings, first: @next_position }
  true
}

// None lifts the limit. Returns false if the line already has this one.
pub fn Line.set_limit(edit self, ppm: Limit?) -> Bool {
  claim fails == (ppm != old @limit.ppm and is_over(old @plan.settings, ppm))
  claim if fails { self == old self } else { @limit.ppm == ppm }

  // So it changes no decision, and doesn't restart full inspection.
  claim self == Line { ..old self, limit: @limit }

  if ppm == @limit.ppm { return false }
  check_limit(@plan.settings, ppm)
  @limit = LimitVersion { number: @limit.number + 1, ppm }
  true
}

pub type Serial = Text where 1 <= it.size <= 100, not it.is_blank()

// A unit's result or its loss, and when that was first reported.
pub data ReportedFinding { finding: Finding, at: Moment }

pub ReportedFinding is store.Row {
  version = 2
  fn upgrade(take old: ReportedFindingV1) -> ReportedFinding {
    ReportedFinding { finding: if old.conforms { :conforming } else { :defect }, at: old.at }
  }
}

// How a finding was saved before losses could be reported.
data ReportedFindingV1 { conforms: Bool, at: Moment }
pub ReportedFindingV1 is store.Row

pub data Unit {
  serial: Serial,
  posted_at: Moment,
  plan: PlanVersion,                  // the line's plan when the unit was posted
  reported: ReportedFinding? = none,  // none until it has a result or a loss
  decision: Decision? = none,         // none until the replay has passed this unit
}

pub Unit is store.Row { reported as "inspection" }

pub fn Unit.is_lost(self) -> Bool { @reported?.finding is some(:lost) }

// A lost unit has none, since nobody inspected it.
pub fn Unit.has_result(self) -> Bool { @reported?.finding is some(:conforming | :defect) }

// `run` is where the plan stood when it reached the unit, so a rerun can begin at any unit. A
// switch for a new plan comes before the unit, and any other comes after it, so a unit can have
// two.
pub data Decision { run: Run, is_selected: Bool, switches: List<Reason>, at: Moment }

// Where the plan stood after this unit, or none if the unit hasn't been decided.
pub spec fn Unit.run_after(self) -> Run? {
  decision = @decision else return none
  finding = @reported?.finding else :conforming
  if decision.run.after(finding) returns _ { decision.run.after(finding) } else { none }
}

// Whether the unit's decision and switches are those that its saved run gives, and it has a
// finding if it was selected.
pub spec fn Unit.is_decided_by_its_run(self) -> Bool {
  Decision { run, is_selected, switches, .. } = @decision else return false
  later = @run_after() else return false
  run.selects(run.next) returns _
    and is_selected == run.selects(run.next)
    and (not is_selected or @reported is not none)
    and switches.has(:cleared) == (run.switch_to(later) == :cleared)
    and switches.has(:second_defect) == (run.switch_to(later) == :second_defect)
    and every reason: Reason { switches.count_of(reason) <= 1 }
}

// How far a line's replay has got, and which plan it was following.
pub data Progress { plan_number: Int, run: Run }

// Returns the run for this plan's units. A plan that the replay hasn't reached starts afresh.
pub fn Progress.run_under(self, plan: PlanVersion) -> Run {
  if plan.number == @plan_number { @run } else { Run(plan.settings, @run.seed, plan.first) }
}

// Decides the line's next unit, or returns none if that's selected and has no finding yet.
pub fn Progress.replay(edit self, unit: Unit, now: Moment) -> Decision? {
  // A selected unit is never taken to conform for want of a result.
  claim if result is some(decision) and decision.is_selected { unit.reported is not none }
  claim if result is none { self == old self }
  claim @run.seed == old @run.seed
  claim if result is some(decision) and decision.run.mode is :full { decision.is_selected }

  // A lost unit never keeps its line waiting, and causes no switch.
  claim if unit.is_lost() {
    result is some(decision)
      and @run.mode == decision.run.mode
      and not decision.switches.has(:cleared)
      and not decision.switches.has(:second_defect)
  }

  // The decision is the plan's.
  spec start = (old self).run_under(unit.plan)
  claim (result is none) == (start.selects(start.next) and unit.reported is none)
  claim if result is some(decision) {
    decision.run == start and decision.is_selected == start.selects(start.next)
  }

  // The plan goes on from the unit's own finding. A passed unit may have none yet, so the plan has
  // to be in the same place whatever that turns out to be.
  claim if result is not none {
    every possible: Finding { @run == start.after(unit.reported?.finding else possible) }
  }

  claim if result is some(decision) {
    decided = Unit { ..unit, decision }
    decided.is_decided_by_its_run()
      and decided.run_after() == @run
      and @plan_number == unit.plan.number
  }

  // What was foreseen of this unit is its decision, and what was foreseen of later ones stands.
  claim start.foreseen(start.next) == (result?.is_selected else true)
  claim if result is not none {
    every position: Int {
      if position > start.next and start.foreseen(position) is some(is_selected) {
        @run.foreseen(position) == is_selected
      }
    }
  }

  // Every switch is recorded with its reason.
  claim if result is some(decision) {
    decision.switches.has(:cleared) == (decision.run.mode is :full and @run.mode is not :full)
      and decision.switches.has(:second_defect)
        == (decision.run.mode is not :full and @run.mode is :full)
      and decision.switches.has(:plan_changed)
        == (old @run.mode is not :full and decision.run.mode is :full)
  }

  run = @run_under(unit.plan)
  is_selected = run.selects(run.next)
  if is_selected and unit.reported is none { return none }
  finding = unit.reported?.finding else :conforming  // Any would do for a passed unit.
  later = run.after(finding)
  proof sampling.a_step_keeps_what_was_foreseen(run, finding)

  var switches = List<Reason>()
  if unit.plan.number != @plan_number and @run.mode is not :full { switches.push(:plan_changed) }
  if run.switch_to(later) is some(reason) { switches.push(reason) }

  self = Progress { plan_number: unit.plan.number, run: later }
  Decision { run, is_selected, switches, at: now }
}

// What a station should do with a unit. `hold` means that it isn't known yet.
pub type Advice = pull | pass | hold

pub fn advice_for(is_selected: Bool) -> Advice {
  if is_selected { :pull } else { :pass }
}

// Whether a unit is selected, if that's on record or no result can change it.
pub spec fn Line.settled(self, position: Int, unit: Unit?) -> Bool? {
  unit?.decision?.is_selected else @progress.run_under(unit?.plan else @plan).foreseen(position)
}

// `unit` is the one at this position, or none if that's still to be posted.
pub fn Line.advice(self, position: Position, unit: Unit?) -> Advice {
  claim (result is :pull) == (@settled(position, unit) == true)
  claim (result is :pass) == (@settled(position, unit) == false)

  is_selected =
    unit?.decision?.is_selected else @progress.run_under(unit?.plan else @plan).foresee(position)
  if is_selected is some(known) { advice_for(known) } else { :hold }
}
