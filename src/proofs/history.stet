// The rules about switches, stated about the inspectors' results and not about a Run's counters.
// Here `results` has the finding of each selected unit since the last switch, even a lost one's.
part of sampling

// Whether there are `count` results, and the last that many are all conforming.
spec fn ends_clean(results: [Finding], count: Int) -> Bool {
  0 <= count <= results.size
    and every i in results.size - count..results.size { results[i] is :conforming }
}

// The results of the units that reached the gauge.
spec fn inspected(results: [Finding]) -> [Finding] {
  results.filter(finding => finding is not :lost)
}

// Whether there's a defect among the last `count` results.
spec fn has_recent_defect(results: [Finding], count: Int) -> Bool {
  any i in 0..results.size { i >= results.size - count and results[i] is :defect }
}

// Whether the run is where these results should have left it.
spec fn fits(run: Run, results: [Finding]) -> Bool {
  counted = if run.mode is :full { results } else { inspected(results) }
  is_broken = run.clean < counted.size
  ends_clean(counted, run.clean)
    and (not is_broken or counted[counted.size - run.clean - 1] is not :conforming)
    and (run.mode is not :full or run.clean < run.plan.clearance)
    and (run.mode is :full
      or (run.mode is :watch) == (is_broken and run.clean < run.plan.watch_run))
}

// This lemma and the next show that every run fits its results, which the others require.
pub proof fn a_new_run_fits(plan: Plan, seed: Seed, first: Int) {
  require first >= 1
  claim fits(Run(plan, seed, first), [])
}

pub proof fn a_run_goes_on_fitting(run: Run, results: [Finding], finding: Finding) {
  require fits(run, results)

  claim if run.switch_to(run.after(finding)) is not none {
    fits(run.after(finding), [])
  } else if run.selects(run.next) {
    fits(run.after(finding), results + [finding])
  } else {
    fits(run.after(finding), results)
  }
}

pub proof fn sampling_begins_after_the_clearance(run: Run, results: [Finding], finding: Finding) {
  require fits(run, results), run.mode is :full

  claim (run.after(finding).mode is :sampling)
    == ends_clean(results + [finding], run.plan.clearance)
  claim run.after(finding).mode is not :watch
}

pub proof fn only_a_second_defect_reverts(run: Run, results: [Finding], finding: Finding) {
  require fits(run, results), run.mode is not :full

  claim (run.after(finding).mode is :full)
    == (run.selects(run.next)
      and finding is :defect
      and has_recent_defect(inspected(results), run.plan.watch_run))
}

pub proof fn a_watch_lasts_its_stated_run(run: Run, results: [Finding]) {
  require fits(run, results), run.mode is not :full

  claim (run.mode is :watch) == has_recent_defect(inspected(results), run.plan.watch_run)
}
