# Notes

## Open questions about the spec
- **What does a watch run count?** The spec doesn't say. It counts inspected units, as in the
  standard CSP-2 plan, and not units made. So with a run of 5, a defect in any of the next five
  selected units brings back full inspection.
- **What happens while a selected unit has no result?** Results count in the order that the units
  were made. A later unit is told `hold` for as long as a missing result could change its
  decision. So a selected unit that's lost stops the line's decisions until it's given a result.
- **Does a defect count if its unit wasn't selected?** No. It's stored, exported and used by
  reruns, but the plan only counts the units that it chose.
- **What does a new plan do to a line that's sampling?** It starts again at full inspection, from
  the next unit that's posted, since nothing has cleared the line under the new plan. That's the
  only way back to full inspection apart from a second defect, and its reason is `plan_changed`.
- **What does a rerun do with a unit that it selects and nobody inspected?** It takes the unit as
  conforming, and reports how many it took that way.

## Rules that must always hold
1. During full inspection every unit is selected, and sampling begins only after the plan's count
   of consecutive conforming units.
2. While sampling, each block has exactly one unit selected, and a rerun selects the same one.
3. One defect during sampling never brings back full inspection. A second within the watch run
   always does, and a run that ends cleanly returns the line to plain sampling.
4. Once a station is told to pull or pass a posted unit, that is the decision on record.
5. The record is never lost or rewritten: every unit, result, decision and switch stays as it was
   saved, through crashes and retries.
6. A busy factory's backlog doesn't hold up a small one.
7. Nobody sees or changes another factory's data, and only engineers change plans. Only a factory's
   own stations post its units and results.

## Other rules
- A plan's three counts are each from 1 to 1,000,000, so the fraction is always one in some number.
- Blocks count from the first unit after the line clears. A second defect or a new plan ends a block
  early, and a new plan may do so before that block's selected unit.
- Setting the plan that a line already has changes nothing. A different one may change what was
  foreseen for units that haven't been posted, so the reply to a unit's post is what counts.
- A `plan_changed` switch is recorded once the new plan's first unit has its result.
- A line's seed is random unless one is given, and never changes.
- A serial names one unit on its line. Posting it again adds nothing, and the reply lists it under
  `repeated`, so a reworked unit needs a new serial.
- A result is final: a different one gets 409. A batch is saved whole or not at all.
- A unit's time is when the server received it. A period includes `from` but not `to`, and a switch
  is in the period of the unit that it goes with.
- A rerun covers the period's units that had been replayed when it began, as if its plan had been set
  at the first of them. So the line's own settings carry on from where it stood and repeat the record
  until its next change of plan, and other settings begin with full inspection.
- If the clock was set back, units from outside a period may lie between its first and its last. A
  rerun leaves them out of its rows and totals, but their results still count toward its switches.
- A sheet puts a `'` before a serial that has a digit or looks like a formula, so that a spreadsheet
  keeps it as text. Only a plain number of up to 11 digits goes without. Excel shows the mark.
- A sheet or a rerun breaks off at its next batch if its reader is removed.
- A factory may have two reruns going at once, and a third gets 429. A rerun of more than some 30
  million units runs into the server's limits on a request, and has to be asked for in shorter periods.
- A long sheet of decisions is read as it's sent, so its later rows may include newer results. A sheet
  of switches has those of the units that had been replayed when it began.
- A factory's posts take turns with other factories'. One that waits 20 seconds gets 503, and can be
  sent again.
- An engineer may give a role to any account, without asking it. A factory always keeps an engineer.
- A station's key works until it's revoked, even after the engineer who made it has left. Making one
  needs the password, unless the engineer logged in during the last ten minutes.
- Factories, lines, units and accounts can't be deleted.
- Limits: 1,000 units or results in a post, 100 bytes in a serial, 100 characters in a name, 100 keys
  for a line, 1,000 lines and 10,000 people in a factory, and 20 factories created by one account.
