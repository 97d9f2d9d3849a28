# Notes

## Open questions about the spec
- **What does a watch run count?** The spec doesn't say. It counts inspected units, as in the
  standard CSP-2 plan, and not units made. So with a run of 5, a defect in any of the next five
  selected units brings back full inspection.
- **What happens while a selected unit has no result?** Results count in the order that the units
  were made. A later unit is told `hold` for as long as a missing result could change its
  decision. So a selected unit that's lost stops the line's decisions until it's given a result.
- **Does a defect count if its unit wasn't selected?** No. It's stored, exported and used by
  reruns, but the plan only counts the units that it chose.
- **What does a new plan do to a line that's sampling?** It starts again at full inspection, from
  the next unit that's posted, since nothing has cleared the line under the new plan. That's the
  only way back to full inspection apart from a second defect, and its reason is `plan_changed`.
- **What does a rerun do with a unit that it selects and nobody inspected?** It takes the unit as
  conforming, and reports how many it took that way.

## Rules that must always hold
1. During full inspection every unit is selected, and sampling begins only after the plan's count
   of consecutive conforming units.
2. While sampling, each block has exactly one unit selected, and a rerun selects the same one.
3. One defect during sampling never brings back full inspection. A second within the watch run
   always does, and a run that ends cleanly returns the line to plain sampling.
4. Once a station is told to pull or pass a posted unit, that is the decision on record.
5. The record is never lost or rewritten: every unit, result, decision and switch stays as it was
   saved, through crashes and retries.
6. A busy factory's backlog doesn't hold up a small one.
7. Nobody sees or changes another factory's data, and only engineers change plans.
