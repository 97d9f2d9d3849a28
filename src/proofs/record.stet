// What's true of the saved record at all times. A new server starts out valid, and `State.rules`
// shows that every route and job keeps it so.
part of state

pub spec fn State.is_valid(self) -> Bool {
  every id: Text {
    if @lines.row(id) is some(line) {
      @holds_record(id, line) and (line.needs_replay or @is_at_rest(id, line))
    } else {
      every position: Int { @units.row((id, position)) is none }
    }
  }
}

pub proof fn a_new_state_is_valid() { claim State {}.is_valid() }

// Whether the line's units are those that it has counted, and its plans have been run over them.
pub spec fn State.holds_record(self, id: Str, line: Line) -> Bool {
  line.progress.run.next <= line.next_position
    and line.plan.first <= line.next_position
    and (line.progress.run.next != 1 or line.progress.run.mode is :full)
    and is_ahead(line, line.plan)
    and every position: Int {
      (@units.row((id, position)) is not none) == (1 <= position < line.next_position)
    }
    and every position: Int {
      if @units.row((id, position)) is some(unit) { is_in_place(line, position, unit) }
    }
    and every position: Int, later: Int {
      if position < later
          and @units.row((id, position)) is some(unit)
          and @units.row((id, later)) is some(later_unit) {
        comes_before(position, unit, later_unit.plan)
          and (later != position + 1 or follows(unit, later, later_unit))
      }
    }
}

// Whether the replay can't go on: no unit is left, or the next is selected and has no finding.
pub spec fn State.is_at_rest(self, id: Str, line: Line) -> Bool {
  next = line.progress.run.next
  unit = @units.row((id, next)) else return true
  unit.reported is none and line.settled(next, unit) == true
}

// Whether the replay will start this plan afresh at its first unit, or is partway through it.
spec fn is_ahead(line: Line, plan: PlanVersion) -> Bool {
  run = line.progress.run_under(plan)
  plan.number >= line.progress.plan_number
    and if plan.first >= line.progress.run.next {
      run == Run(plan.settings, line.seed(), plan.first)
    } else {
      plan.number == line.progress.plan_number and run.plan == plan.settings
    }
}

// Whether a unit is under `plan` if that had begun, and otherwise under an older one.
spec fn comes_before(position: Int, unit: Unit, plan: PlanVersion) -> Bool {
  if plan.first <= position { unit.plan == plan } else { unit.plan.number < plan.number }
}

spec fn is_in_place(line: Line, position: Int, unit: Unit) -> Bool {
  next = line.progress.run.next
  unit.plan.first <= position
    and comes_before(position, unit, line.plan)
    and if unit.decision is some(decision) {
      position < next
        and decision.run.next == position
        and decision.run.plan == unit.plan.settings
        and (position != unit.plan.first
          or decision.run == Run(unit.plan.settings, line.seed(), unit.plan.first))
        and unit.is_decided_by_its_run()
        and (position != 1 or not decision.switches.has(:plan_changed))
        and (position + 1 != next
          or (unit.run_after() == line.progress.run
            and unit.plan.number == line.progress.plan_number))
    } else {
      position >= next and is_ahead(line, unit.plan)
    }
}

// Whether the next unit's decision, if it has one, goes on from where this unit left the plan, or
// else begins a new plan and records the switch if the line was sampling.
spec fn follows(unit: Unit, position: Int, next_unit: Unit) -> Bool {
  decision = next_unit.decision else return true
  run = unit.run_after() else return false
  is_new_plan = position == next_unit.plan.first
  (is_new_plan or decision.run == run)
    and decision.switches.has(:plan_changed) == (is_new_plan and run.mode is not :full)
}

// Whether a unit is selected, if that's on record or no result can change it. This is what stations
// are told.
pub spec fn State.settled(self, id: Str, position: Int) -> Bool? {
  line = @lines.row(id) else return none
  line.settled(position, @units.row((id, position)))
}

// Whether each `pull` and `pass` that a station could be told in `earlier` still stands. Only a new
// plan may change one, and only for a unit that hasn't been posted.
spec fn State.keeps_word_of(self, earlier: State) -> Bool {
  every id: Text, position: Position {
    if earlier.settled(id, position) is some(is_selected) {
      is_posted = earlier.units.row((id, position)) is not none
      has_new_plan = @lines.row(id)?.plan != earlier.lines.row(id)?.plan
      @settled(id, position) == is_selected or (has_new_plan and not is_posted)
    }
  }
}

// Whether each unit that had been replayed in `earlier` still adds the same to a quality report.
spec fn State.keeps_contributions_of(self, earlier: State) -> Bool {
  every id: Text, position: Int {
    if earlier.units.row((id, position)) is some(was) and was.decision is not none {
      @units.row((id, position)) is some(unit)
        and unit.posted_at == was.posted_at
        and quality.contribution(unit) == quality.contribution(was)
    }
  }
}

// Whether every line has the plan and the limit that it had in `earlier`.
pub spec fn State.has_settings_of(self, earlier: State) -> Bool {
  every id: Text {
    @lines.row(id)?.plan == earlier.lines.row(id)?.plan
      and @lines.row(id)?.limit == earlier.lines.row(id)?.limit
  }
}

// Whether this state only has more units, results and decisions than `earlier`. It holds across any
// number of posts and turns, so a loop of them can keep it.
pub spec fn State.adds_to(self, earlier: State) -> Bool {
  every id: Text {
    if earlier.lines.row(id) is some(was) {
      @lines.row(id) is some(line) and has_moved_on(was, line)
    } else {
      @lines.row(id) is none
    }
  } and @keeps_units_of(earlier)
}

pub spec fn has_moved_on(was: Line, line: Line) -> Bool {
  line.factory == was.factory
    and line.seed() == was.seed()
    and line.plan == was.plan
    and line.limit == was.limit
    and line.next_position >= was.next_position
    and (line.progress.run.next > was.progress.run.next or line.progress == was.progress)
}

pub spec fn State.keeps_units_of(self, earlier: State) -> Bool {
  every id: Text, position: Int {
    if earlier.units.row((id, position)) is some(was) {
      @units.row((id, position)) is some(unit)
        and unit.serial == was.serial
        and unit.posted_at == was.posted_at
        and unit.plan == was.plan
        and (was.reported is none or unit.reported == was.reported)
        and (was.decision is none or unit.decision == was.decision)
    }
  }
}
