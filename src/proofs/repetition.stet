// A rerun with a line's own settings repeats its record, until the line's next change of plan.
part of reruns

// Whether the line decided these units one after another, beginning where this run stands.
spec fn goes_on_from(run: Run, units: [Unit]) -> Bool {
  every index, unit in units {
    unit.is_decided_by_its_run()
      and unit.decision?.run == if index == 0 { some(run) } else { units[index - 1].run_after() }
  }
}

// Whether these are a line's saved units from `first` on, and were all decided under one plan.
spec fn is_stretch(state: State, id: Str, first: Int, units: [Unit]) -> Bool {
  every index, unit in units {
    first + index <= Int.max_value()
      and state.units.row((id, first + index)) == unit
      and unit.decision is not none
      and unit.plan.number == units[0].plan.number
  }
}

// Reruns some units in two batches, with the settings of the first. Nothing calls this, but it's
// proved to be true of any stretch of any line, wherever the batches meet.
pub fn own_settings_repeat_the_record(
  state: State,
  id: Str,
  first: Position,
  units: [Unit],
  split: Int,
  period: Period,
) -> ProofOnly<Bool> {
  claim result

  if not (0 < split <= units.size) { return proof_only(true) }
  var progress = Rerun(units[0].decision else return proof_only(true), units[0].plan.settings)
  spec is_record = state.is_valid() and is_stretch(state, id, first, units)
  prove if is_record { goes_on_from(progress.run, units) }
  early = rerun_batch(edit progress, units[..split], period)
  late = rerun_batch(edit progress, units[split..], period)
  proof_only(
    if is_record {
      every row in early + late { row.outcome.repeats(row.decision) }
    }
  )
}
