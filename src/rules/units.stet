// The rules about a line's record of units, and about who may post to it.
part of state

fn guard_record(before: State, after: State, edit tx: Tx) {
  units_stay = keeps_units(before, after)
  tx.guard_rule("what's on record about a unit never changes", units_stay)
  proved require if needs_proof(before, tx) { units_stay }

  is_forward = goes_forward(before, after)
  tx.guard_rule("a line and its replay only go forward", is_forward)
  proved require if needs_proof(before, tx) { is_forward }

  has_no_gaps = skips_nothing(before, after)
  tx.guard_rule("a line skips no position, and its replay skips no decision", has_no_gaps)
  proved require if needs_proof(before, tx) { has_no_gaps }

  is_at_end = adds_units_at_end(before, after)
  tx.guard_rule("a unit joins the end of its line, under the line's plan", is_at_end)
  proved require if needs_proof(before, tx) { is_at_end }

  is_in_turn = decides_in_turn(before, after)
  tx.guard_rule("a unit is decided as the replay passes its position", is_in_turn)
  proved require if needs_proof(before, tx) { is_in_turn }

  // What stations were told is only proved, since a guard would have to read every undecided unit.
  proved require if needs_proof(before, tx) { after.keeps_word_of(before) }

  // What a unit adds to a report needs no guard, since it follows from `keeps_units`.
  proved require if needs_proof(before, tx) { after.keeps_contributions_of(before) }
}

// The record's rules are proved from a valid state. Only a test of the rules skips their proofs.
spec fn needs_proof(before: State, tx: Tx) -> Bool { not tx.skips_proof and before.is_valid() }

fn keeps_units(before: State, after: State) -> Bool {
  after.units.all_changes(before.units, (_, was, changed) => {
    earlier = was else return true
    unit = changed else return false
    unit == Unit {
      ..earlier,
      reported: earlier.reported else unit.reported,
      decision: earlier.decision else unit.decision,
    }
  })
}

// These are the positions of a line's first unit that's undecided, and its first that's still to be
// posted. Both are 1 for a line that doesn't exist yet.
fn State.undecided(self, id: Str) -> Int { @lines.read(id, line => line.progress.run.next) else 1 }
fn State.unposted(self, id: Str) -> Int { @lines.read(id, line => line.next_position) else 1 }

fn goes_forward(before: State, after: State) -> Bool {
  after.lines.all_changes(before.lines, (id, was, changed) => {
    is_unmoved = was is none or was?.progress == changed?.progress
    before.unposted(id) <= after.unposted(id)
      and (before.undecided(id) < after.undecided(id) or is_unmoved)
  })
}

fn skips_nothing(before: State, after: State) -> Bool {
  after.lines.all_changes(before.lines, (id, _, _) => {
    every position in before.unposted(id)..after.unposted(id) { after.units.has((id, position)) }
      and every position in before.undecided(id)..after.undecided(id) {
        after.units.get((id, position))?.decision is not none
      }
  })
}

fn adds_units_at_end(before: State, after: State) -> Bool {
  after.units.all_changes(before.units, ((id, position), was, changed) => {
    was is not none
      or (before.unposted(id) <= position < after.unposted(id)
        and changed?.plan == after.lines.get(id)?.plan)
  })
}

fn decides_in_turn(before: State, after: State) -> Bool {
  after.units.all_changes(before.units, ((id, position), was, changed) => {
    decision = changed?.decision else return true
    was?.decision is not none
      or (before.undecided(id) <= position < after.undecided(id) and decision.run.next == position)
  })
}

// Which line a key is for is known only to the library, so this can't be proved.
fn guard_posts(before: State, after: State, edit tx: Tx) {
  is_by_station = may_post(before, after, tx.user_id)
  tx.guard_rule("only a factory's own stations post its units and results", is_by_station)
}

fn may_post(before: State, after: State, user: Str) -> Bool {
  factory = before.factory_of_station(user)
  after.units.all_changes(before.units, ((id, _), was, unit) => {
    is_posted = was is none or was?.reported != unit?.reported
    not is_posted or after.lines.read(id, line => some(line.factory) == factory) == some(true)
  })
}
