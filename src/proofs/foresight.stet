// What's foreseen about a unit comes true, whatever the results of the units before it.
part of sampling

// These are `pick`, `selects` and `foresee` in exact arithmetic. Unlike the code they can't
// overflow, so a proof can follow a unit from one run to the next without showing that each call
// returns.
spec fn Run.exact_pick(self, block: Int) -> Int {
  claim 0 <= result - (@since + block * @plan.one_in) < @plan.one_in

  start = @since + block * @plan.one_in
  is_drawn = 0 <= start <= Int.max_value() and draw(@seed, start, @plan.one_in) returns _
  start + if is_drawn { draw(@seed, start, @plan.one_in) } else { 0 }
}

spec fn Run.exact_selects(self, position: Int) -> Bool {
  @mode is :full or position == @exact_pick((position - @since) / @plan.one_in)
}

pub spec fn Run.foreseen(self, position: Int) -> Bool? {
  block = (@next - @since) / @plan.one_in
  coming = if @exact_pick(block) < @next { block + 1 } else { block }
  last = match @mode {
    :full => @next + (@plan.clearance - @clean) - 1
    :sampling => @exact_pick(coming + 1)
    :watch => @exact_pick(coming)
  }

  if position <= last { @exact_selects(position) } else { none }
}

pub proof fn a_step_keeps_what_was_foreseen(run: Run, finding: Finding) {
  claim run.foreseen(run.next) == run.selects(run.next)
  claim every position: Int {
    if position > run.next and run.foreseen(position) is some(is_selected) {
      run.after(finding).foreseen(position) == is_selected
    }
  }
}

pub proof fn the_next_unit_is_always_foreseen(run: Run) {
  claim run.foresee(run.next) == run.selects(run.next)
}

pub proof fn no_result_changes_what_was_foreseen(run: Run, finding: Finding, position: Int) {
  require position > run.next

  claim if run.foresee(position) is some(is_selected) {
    run.after(finding).foresee(position) == is_selected
  }
}
