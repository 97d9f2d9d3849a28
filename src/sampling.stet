// A continuous sampling plan (CSP-2), run over a line's units one at a time. Units are known here
// by their position on the line, and the first is at 1.
part proofs/foresight, proofs/history

import json { Json }
import random
import server/store

pub type Count = Int where 1 <= it <= 1_000_000

// It has at most 15 digits, so that every JSON reader keeps it exactly.
pub type Seed = Int where 0 <= it < seed_count
pub const seed_count = 1_000_000_000_000_000

pub data Plan {
  clearance: Count,  // how many consecutive conforming units end full inspection
  one_in: Count,     // the denominator of the fraction that's inspected after that
  watch_run: Count,  // how many inspected units are watched after a defect
}

pub Plan is Json

// What a station reported about a unit. `conforming` and `defect` are results. A loss is a finding
// but not a result, since nobody knows whether a lost unit conformed.
pub type Finding = conforming | defect | lost

// `watch` is sampling during a watch run, which selects the same units as plain sampling.
pub type Mode = full | sampling | watch

// Why a line switched between full and fractional inspection.
pub table Reason | from: Str    | to: Str {
  cleared        | "full"       | "fractional"
  second_defect  | "fractional" | "full"
  plan_changed   | "fractional" | "full"
}

// How far a plan has got.
pub type Run {
  pub readonly plan: Plan,
  pub readonly seed: Seed,
  pub readonly next: Int,  // the position of the unit that's decided next
  pub readonly mode: Mode,
  pub readonly since: Int,  // the first position after the last switch, where blocks count from

  // Conforming selected units since the last switch, defect, or loss during full inspection.
  pub readonly clean: Int,
}
  claim 1 <= @since <= @next
  claim @clean >= 0
  claim if @mode is :full { @clean < @plan.clearance }

pub Run is store.Row
pub Run is Equal

// Every plan begins with full inspection.
pub fn Run.new(plan: Plan, seed: Seed, first: Int) -> Run {
  require first >= 1
  claim result.mode is :full and result.next == first and result.clean == 0

  Run { plan, seed, next: first, mode: :full, since: first, clean: 0 }
}

// Returns the place of the selected unit within the block that starts at this position. Changing
// how it's drawn would stop reruns from repeating the decisions that are already on record.
fn draw(seed: Seed, block_start: Int, block_size: Count) -> Int {
  claim 0 <= result < block_size

  var generator = random.stream(seed, block_start)
  generator.below(block_size)
}

// Returns the position that sampling selects in a block. The first block after clearing is 0.
fn Run.pick(self, block: Int) -> Int {
  start = @since + block * @plan.one_in
  start + draw(@seed, start, @plan.one_in)
}

fn Run.block_of(self, position: Int) -> Int { (position - @since) / @plan.one_in }

// Returns whether the unit at this position is selected, if the line doesn't switch before it.
pub fn Run.selects(self, position: Int) -> Bool {
  require position >= @since
  claim if @mode is :full { result }

  @mode is :full or position == @pick(@block_of(position))
}

// Returns the first block whose selected unit hasn't been decided yet.
fn Run.coming_block(self) -> Int {
  block = @block_of(@next)
  if @pick(block) < @next { block + 1 } else { block }
}

// Returns the position of the first unit whose result could switch the line.
fn Run.earliest_switch(self) -> Int {
  match @mode {
    :full => @next + (@plan.clearance - @clean) - 1
    :sampling => @pick(@coming_block() + 1)
    :watch => @pick(@coming_block())
  }
}

// Returns whether a coming unit will be selected, or none if that depends on results before it.
pub fn Run.foresee(self, position: Int) -> Bool? {
  require position >= @next
  claim result == @foreseen(position)

  if position <= @earliest_switch() { @selects(position) } else { none }
}

// Returns the run after its next unit. `finding` only counts if that unit is selected.
pub fn Run.after(self, finding: Finding) -> Run {
  claim result.next == @next + 1 and result.plan == @plan and result.seed == @seed
  claim if not @selects(@next) { result.mode == @mode and result.clean == @clean }

  // A lost unit doesn't clear the line, start or end a watch run, or bring back full inspection.
  claim if finding is :lost { result.mode == @mode }

  // Only a switch moves the blocks. The start or the end of a watch run doesn't.
  claim result.since == if @switch_to(result) is none { @since } else { result.next }

  next = @next + 1
  if not @selects(@next) { return Run { ..self, next } }

  clean = match finding {
    :conforming => @clean + 1
    :defect => 0
    // Clearing takes consecutive conforming units, but a watch run just counts inspected ones.
    :lost => if @mode is :full { 0 } else { @clean }
  }

  moved = Run { ..self, next, clean }
  match @mode {
    :full if clean >= @plan.clearance => Run { ..moved, mode: :sampling, since: next, clean: 0 }
    :sampling if finding is :defect => Run { ..moved, mode: :watch }
    :watch if finding is :defect => Run { ..moved, mode: :full, since: next }
    :watch if finding is :conforming and clean >= @plan.watch_run => Run {
      ..moved,
      mode: :sampling,
    }
    :full | :sampling | :watch => moved
  }
}

// Returns the switch that took this run to `later`, which is one unit further on.
pub fn Run.switch_to(self, later: Run) -> Reason? {
  match (@mode, later.mode) {
    (:full, :sampling | :watch) => :cleared
    (:sampling | :watch, :full) => :second_defect
    else => none
  }
}

// While sampling, each block of `one_in` units has exactly one selected.
pub proof fn each_block_has_one_selected(run: Run, block: Int, position: Int) {
  spec start = run.since + block * run.plan.one_in

  require run.mode is not :full, block >= 0
  require start <= position < start + run.plan.one_in

  claim start <= run.pick(block) < start + run.plan.one_in
  claim run.selects(position) == (position == run.pick(block))
}
