// What's foreseen about a unit comes true, whatever the results of the units before it.
part of sampling

pub proof fn the_next_unit_is_always_foreseen(run: Run) {
  claim run.foresee(run.next) == run.selects(run.next)
}

pub proof fn no_result_changes_what_was_foreseen(run: Run, conforms: Bool, position: Int) {
  require position > run.next

  claim if run.foresee(position) is some(is_selected) {
    run.after(conforms).foresee(position) == is_selected
  }
}
