// What's foreseen about a unit comes true, whatever the results of the units before it.
part of sampling

// These are `pick`, `selects` and `foresee` in exact arithmetic. Unlike the code they can't
// overflow, so a proof can follow a unit from one run to the next without showing that each call
// returns.
spec fn Run.exact_pick(self, block: Int) -> Int {
  claim 0 <= result - (@since + block * @plan.one_in) < @plan.one_in

  start = @since + block * @plan.one_in
  is_drawn = 0 <= start <= Int.max_value() and draw(@seed, start, @plan.one_in) returns _
  start + if is_drawn { draw(@seed, start, @plan.one_in) } else { 0 }
}

spec fn Run.exact_selects(self, position: Int) -> Bool {
  @mode is :full or position == @exact_pick((position - @since) / @plan.one_in)
}

pub spec fn Run.foreseen(self, position: Int) -> Bool? {
  block = (@next - @since) / @plan.one_in
  coming = if @exact_pick(block) < @next { block + 1 } else { block }
  last = match @mode {
    :full => @next + (@plan.clearance - @clean) - 1
    :sampling => @exact_pick(coming + 1)
    :watch => @exact_pick(coming)
  }

  if position <= last { @exact_selects(position) } else { none }
}

// The next unit is always foreseen, and no finding changes what was foreseen of a later one.
// `Run.foresee` claims to equal `foreseen`, so the same goes for the code. README.md's "No result
// or loss can change a settled decision" rests on this, by way of `Progress.replay`.
pub proof fn a_step_keeps_what_was_foreseen(run: Run, finding: Finding) {
  claim run.foreseen(run.next) == run.selects(run.next)
  claim every position: Int {
    if position > run.next and run.foreseen(position) is some(is_selected) {
      run.after(finding).foreseen(position) == is_selected
    }
  }
}
