# Notes

## Rules that must always hold
1. During full inspection every unit is selected, and sampling begins only after the plan's count
   of consecutive conforming units.
2. While sampling, each block has exactly one unit selected, and a rerun selects the same one.
3. One defect during sampling never brings back full inspection. A second within the watch run
   always does, and a run that ends cleanly returns the line to plain sampling.
4. A station is told `hold` only when the decision isn't settled, even when it repeats a post. Once
   it's told to pull or pass a posted unit, that is the decision on record.
5. The record is never lost or rewritten: every unit, result, loss, decision and switch stays as it
   was saved, through crashes and retries. Once a unit is replayed, no later result, loss or plan
   changes what it contributes to the quality report.
6. One factory doesn't hold up another, whether by a backlog or by a change of role that's refused.
7. Nobody sees or changes another factory's data, and only engineers change plans and limits. Only a
   factory's own stations post its units, results and losses.
8. An engineer's keys outlast their role only if another engineer chose to keep them.
9. While a line has a limit, its latest plan meets it, even if two engineers make changes at once.
10. A rerun's defect totals never treat a unit that nobody inspected as good.
11. A lost unit is never counted as a defect, and never keeps its line waiting. A quality report always
    shows how many of its selected units were lost.

## Other rules
- Blocks count from the first unit after the line clears. A second defect or a new plan ends a block
  early, and a new plan may do so before that block's selected unit.
- A selected unit stops the line's decisions until it's given a result or reported lost, even if a new
  plan is set.
- Under a plan of 1 in 1, a unit can be told `hold` though it's sure to be pulled.
- Like a result, a loss only settles later units once the replay has reached it.
- A defect in a unit that wasn't selected is stored, exported and used by reruns, but the plan and the
  quality report only count the units that were chosen.
- A new plan starts again at full inspection, from the next unit that's posted. That's the only way
  back to full inspection apart from a second defect, and its reason is `plan_changed`.
- A new plan's switch goes on record once the plan's first unit has its result or its loss. Until then
  stations are told to pull, but the sheet of switches doesn't show why.
- Setting the plan that a line already has changes nothing. A different one may change what was
  foreseen for units that haven't been posted, so the reply to a unit's post is what counts.
- A limit that's left out of the body, or is out of range, gets 400 before any 403 or 404.
- A serial names one unit on its line. Posting it again adds nothing, and the reply lists it under
  `repeated`, so a reworked unit needs a new serial.
- Serials and account names that only look alike are distinct. So `A` is another unit if a space or a
  scanner's carriage return follows it, and `ann` is another account if its first letter is Cyrillic.
- A batch may be empty. It's saved whole or not at all, and a malformed entry gets 400 before any other
  entry's 404 or 409.
- After the clock is set back, decisions.csv and switches.csv go by time, which is then not the line's
  order. rerun.csv goes by position.
- If the clock was set back, units from outside a period may lie between its first and its last. A
  rerun leaves them out of its rows and totals, but their results still count toward its switches.
- A quality report caps `estimated_missed` once, for its whole period. So the reports of two periods
  may add up to less than the report of both.
- Forecasts count whole blocks, as the standard figures do, but a second defect ends its block early.
  So a line that often reverts inspects somewhat more than is forecast, and lets fewer defects through.
- Without `serials=exact`, a sheet puts a `'` before a serial that has a digit or looks like a formula.
  Only a plain number of up to 11 digits goes without. It may put one inside a serial too, where a
  formula could begin after a separator, so `a;=1` is written `'a;'=1`. Excel shows the marks.
- Every sheet is UTF-8 and begins with a byte-order mark, even with `serials=exact`.
- A sheet, a rerun or a quality report breaks off at its next batch if its reader is removed. But a
  rerun first finds its period's ends, and may go on with that before it breaks off.
- A long sheet of decisions is read as it's sent, so its later rows may include newer results. A sheet
  of switches has those of the units that had been replayed when it began.
- A factory's posts take turns with other factories'. One that waits 20 seconds gets 503, and can be
  sent again.
- A factory's last engineer can't give up the role. If they have keys, the choice about those is checked
  first.
- The service knows accounts and not people, so the other engineer who keeps someone's keys may be
  that person's second account.
- Keys that were kept still count as their maker's, so they need a new choice if that person becomes an
  engineer again and then loses the role.
- Older releases let an engineer leave without a choice about their keys, and those keys keep working.
  To find them, compare each key's `creator` in a line's list with the factory's people.
- Other writes wait while a leaver's keys are revoked, which takes about 2 seconds for 100,000. A
  refused change of role only counts them, which takes some 25 ms.
- An engineer may give a role to any account, which doesn't have to accept it. So someone can be made
  a factory's last engineer, and then can't leave without naming another.
- Factories, lines, units and accounts can't be deleted.
- Limits: 1,000 units or results in a post, 100 bytes in a serial, 100 characters in a name, 100 keys
  for a line, 1,000 lines and 10,000 people in a factory, and 20 factories created by one account.
