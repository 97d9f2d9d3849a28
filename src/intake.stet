// Saves what stations post. Posting the same thing again changes nothing, so a station that got no
// reply can always retry.
import ./production { ReportedFinding, Line, Position, Serial, Unit }
import ./state { State }

// These are the codes that a station gets. It gets `different_result` for any different finding.
pub type Refusal = unknown_serial | different_result

// Adds a unit to the end of the line, unless the line already has one with this serial. Returns the
// unit's position, and whether it's new.
pub fn add_unit(edit state: State, line_id: Str, serial: Serial, now: Moment) -> (Position, Bool) {
  claim if old state.is_valid() { state.is_valid() and state.adds_to(old state) }

  if state.unit(line_id, serial) is some((position, _)) { return (position, false) }

  var line = state.line(line_id)
  position = line.next_position
  state.units.insert((line_id, position), Unit { serial, posted_at: now, plan: line.plan })
  line.next_position += 1
  line.needs_replay = true
  state.lines.put(line_id, line)
  (position, true)
}

// Any unit may have a finding, because a station can inspect or lose one before its decision is
// known.
pub fn add_finding(edit state: State, line_id: Str, serial: Serial, reported: ReportedFinding) {
  claim if old state.is_valid() { state.is_valid() and state.adds_to(old state) }
  claim state.has_settings_of(old state)

  (position, unit) = state.unit(line_id, serial) else fail Refusal.unknown_serial
  if unit.reported is some(earlier) {
    if earlier.finding != reported.finding { fail Refusal.different_result }
    return
  }

  state.units.put((line_id, position), Unit { ..unit, reported: reported })
  state.lines.put(line_id, Line { ..state.line(line_id), needs_replay: true })
}
