# Reviews

## 2027-01-07, of commit 3ff5e40
One bug was found. Plans are written (clearance, one_in, watch_run).

### Bug: rerun.csv gets 500 at half of the promised size
- **Input:** a line with plan (1, 1000, 5) and seed 7. Post `SN-000000001` to `SN-028000000` in batches of
  1,000, and each pulled unit as conforming, which takes about half an hour. On the otherwise idle server,
  ask for `GET /lines/:id/rerun.csv?clearance=5&one_in=10&watch_run=5`, with a `to` that takes in 15 million
  units.
- **Right answer:** 200 and the sheet. README.md says that "a rerun can cover some 30 million units", and
  NOTES.md allows a 500 only beyond that.
- **What it did:** it sent nothing for 62 seconds, and then 500 `over_cpu`. It did the same at 18, 20 and 28
  million. At 10, 12 and 14 million it worked, but its first byte took 38, 42 and 68 seconds. This was on four
  cores, and the threshold will vary by machine. On the same machine, `/rerun`, `/quality` and decisions.csv
  each covered all 28 million, in under 150 seconds.

### For the owner to decide
Each of these was tried, and is as the ticket, README.md or NOTES.md has it. The first is the most serious.
1. **Losses make quality look better, without warning.** A line had plan (74, 10, 50), a limit of 20,000 ppm
   and 1,000 units. The first 74 conformed, and all 93 that were pulled after that were reported lost. It
   stayed in `sampling`, and its report said 167 selected and 0 ppm, though none of the last 926 units was
   inspected. Neither the report nor the line shows any losses. Should they, or should many losses stop
   sampling?
2. **A loss can't be corrected.** If a lost unit turns up and is defective, posting that gets 409.
3. **One loss blanks a rerun for good** (open question 2). Of 1,000 units, 999 were inspected and one passed
   unit was lost. At 1 in 1, the rerun's `defects_found` and both `defects_missed` were null.
4. **An engineer can keep his own keys by using a second account.** Bob made a key, and made his account bob2
   an engineer. Then bob2 removed Bob with `keys=keep`, and left. Only Ann was still listed, and Bob's key
   still posted units. Rule 8 holds to the letter.
5. **Known defects in passed units aren't in the quality report.** With all 89 passed units of 100 posted as
   defects, it said 0 ppm outgoing.
6. **A limit doesn't cover units that are already posted.** After 1,000 were posted under (1, 100, 1), the
   line took plan (1, 1, 1) and a limit of 1 ppm. It then passed 989 of them.
7. **A loss restarts the clearance count** (open question 1), so "conforming, lost, conforming" left a line
   with clearance 2 in full inspection.
8. You've already accepted these two: a new plan's switch isn't in switches.csv until its first unit has a
   result, and a stranger can make you a factory's last engineer, so that you can't leave.

NOTES.md is slightly off in two places, and neither did harm:
- A rerun doesn't always break off at its next batch when its reader is removed. On a line of some 4 million
  units it went on for 14 seconds, and then answered 404, with no data.
- A default sheet may also put a `'` inside a serial: `a;=1` is written `'a;'=1`.

### Tried, with nothing found
- 35,000 random units on 40 lines at once, with losses, changes of plan and six kills. Stations' replies, the
  three sheets, reruns and quality reports agreed with a separate model, over random periods.
- 300 forecasts, AOQLs and least clearances, against the formulas in 50-digit arithmetic.
- Upgrading 200,000 units from the release before losses, with kills during the first starts. The line, its
  sheets, a rerun and its quality report had the same bytes.
- 200 races between a loss and two results, repeated posts, malformed entries, odd serials and labels, the
  largest batches, and extreme positions and times.
- Strangers, station keys on people's routes, another factory's key id and cursor, and a demoted engineer's
  repeated request.
- A small factory beside 60 uploading lines, a backlog after a kill, and long downloads. Its units were posted
  and replayed within 0.1 seconds.
- Reruns whose client left, a download during SIGTERM, two servers on one folder, a linked data folder, and
  each data file cut in half. The server gave the whole record, or visibly refused or broke off.

Not tried: setting the clock back, filling the disk, keys from before rule 8, and a real spreadsheet.
