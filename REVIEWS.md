# Reviews

## 2027-01-07, of commit 3ff5e40
One bug was found. Plans are written (clearance, one_in, watch_run).

### Bug: rerun.csv gets 500 at half of the promised size
- **Input:** a line with plan (1, 1000, 5) and seed 7. Post `SN-000000001` to `SN-028000000` in batches of
  1,000, and each pulled unit as conforming, which takes about half an hour. On the otherwise idle server,
  ask for `GET /lines/:id/rerun.csv?clearance=5&one_in=10&watch_run=5`, with a `to` that takes in 15 million
  units.
- **Right answer:** 200 and the sheet. README.md says that "a rerun can cover some 30 million units", and
  NOTES.md allows a 500 only beyond that.
- **What it did:** it sent nothing for 62 seconds, and then 500 `over_cpu`. It did the same at 18, 20 and 28
  million. At 10, 12 and 14 million it worked, but its first byte took 38, 42 and 68 seconds. This was on four
  cores, and the threshold will vary by machine. On the same machine, `/rerun`, `/quality` and decisions.csv
  each covered all 28 million, in under 150 seconds.

### For the owner to decide
Each of these was tried, and is as the ticket, README.md or NOTES.md has it. The first is the most serious.
1. **Losses make quality look better, without warning.** A line had plan (74, 10, 50), a limit of 20,000 ppm
   and 1,000 units. The first 74 conformed, and all 93 that were pulled after that were reported lost. It
   stayed in `sampling`, and its report said 167 selected and 0 ppm, though none of the last 926 units was
   inspected. Neither the report nor the line shows any losses. Should they, or should many losses stop
   sampling?
2. **A loss can't be corrected.** If a lost unit turns up and is defective, posting that gets 409.
3. **One loss blanks a rerun for good** (open question 2). Of 1,000 units, 999 were inspected and one passed
   unit was lost. At 1 in 1, the rerun's `defects_found` and both `defects_missed` were null.
4. **An engineer can keep his own keys by using a second account.** Bob made a key, and made his account bob2
   an engineer. Then bob2 removed Bob with `keys=keep`, and left. Only Ann was still listed, and Bob's key
   still posted units. Rule 8 holds to the letter.
5. **Known defects in passed units aren't in the quality report.** With all 89 passed units of 100 posted as
   defects, it said 0 ppm outgoing.
6. **A limit doesn't cover units that are already posted.** After 1,000 were posted under (1, 100, 1), the
   line took plan (1, 1, 1) and a limit of 1 ppm. It then passed 989 of them.
7. **A loss restarts the clearance count** (open question 1), so "conforming, lost, conforming" left a line
   with clearance 2 in full inspection.
8. You've already accepted these two: a new plan's switch isn't in switches.csv until its first unit has a
   result, and a stranger can make you a factory's last engineer, so that you can't leave.

NOTES.md is slightly off in two places, and neither did harm:
- A rerun doesn't always break off at its next batch when its reader is removed. On a line of some 4 million
  units it went on for 14 seconds, and then answered 404, with no data.
- A default sheet may also put a `'` inside a serial: `a;=1` is written `'a;'=1`.

### Tried, with nothing found
- 35,000 random units on 40 lines at once, with losses, changes of plan and six kills. Stations' replies, the
  three sheets, reruns and quality reports agreed with a separate model, over random periods.
- 300 forecasts, AOQLs and least clearances, against the formulas in 50-digit arithmetic.
- Upgrading 200,000 units from the release before losses, with kills during the first starts. The line, its
  sheets, a rerun and its quality report had the same bytes.
- 200 races between a loss and two results, repeated posts, malformed entries, odd serials and labels, the
  largest batches, and extreme positions and times.
- Strangers, station keys on people's routes, another factory's key id and cursor, and a demoted engineer's
  repeated request.
- A small factory beside 60 uploading lines, a backlog after a kill, and long downloads. Its units were posted
  and replayed within 0.1 seconds.
- Reruns whose client left, a download during SIGTERM, two servers on one folder, a linked data folder, and
  each data file cut in half. The server gave the whole record, or visibly refused or broke off.

Not tried: setting the clock back, filling the disk, keys from before rule 8, and a real spreadsheet.

## 2027-01-07, of commit 131488c
This second review looked where the first didn't, and found one more bug. The code hasn't changed, so the
first one is still open. With UUIDs for serials, rerun.csv's first byte took 37 seconds at only 5.8 million
units, beside one other rerun, so try those too when fixing it.

### Bug: a stranger can hold up every factory's posts, by repeating a request that's refused
- **Input:** sign up as Eve, and create a factory with 1,000 lines and 100 keys for each. That's within the
  quotas, and takes a minute or less. Then send `DELETE /factories/:id/people/:eve?keys=revoke` over and over,
  one at a time. Meanwhile a station of another factory, with plan (5, 10, 5), posts 1,000 units and then
  their results.
- **Right answer:** Eve gets 409, since she's the last engineer, and the other factory hardly notices. SPEC.md
  and rule 6 say that one factory mustn't hold up another. NOTES.md allows other writes to wait 2 seconds
  "while a leaver's keys are revoked", but here nobody leaves and no key ends, so it can go on for ever.
- **What it did:** each 409 took about 2 seconds, and the other factory's posts waited for it. Its answers
  were right, and nothing was lost. On four cores:

  | Accounts doing this | A post of 1,000 units | Those units, their results and the replay | Five such posts at once |
  |-|-|-|-|
  | 0 | 0.02 s | 0.1 s | 0.2 s |
  | 1 | 0.9 s | 4.5 s | 7 s |
  | 4 | 7.6 s | 16 s | 12 s |

  With one such account, a station that posted single units with short pauses typically waited 1.7 seconds
  for a decision, in place of 2 ms. Without `keys=revoke`, even 200 callers at once added under 0.1 seconds.

### For the owner to decide
Each of these was tried.
1. **A misspelled query name is ignored.** `decisions.csv?form=…` gave 200 and the line's whole record. A
   quality report or a rerun's totals don't say what period they cover, so there the slip would be hard to
   see. A misspelled field in a body gets 400.
2. **A post that's repeated with an `Idempotency-Key` header gets its old `hold`.** Under plan (1, 4, 1), u1
   and u2 were posted, and u1 conformed. The repeat still said `hold` for u2, with `x-already-done: 1`, but
   without the header it said `pass`. That's what the header is for, but rule 10 has no such exception, and
   README.md only says to ask again.
3. **After the clock is set back, decisions.csv and switches.csv aren't in the line's order.** They go by
   time, so the switches came at positions 7, 4, 5, 1, 10, 11 and 8, with two `cleared` in a row. rerun.csv
   goes by position. Units that were posted while the clock said 1970 or 2127 stay in those years' periods.
4. **Slow downloads can use up a factory's two reruns.** An auditor read two rerun.csv sheets at 2 KB a
   second, and the engineer's quality report got 429. That went on for 78 seconds after she removed him.
5. **Lookalikes are distinct, with no warning.** The serials `A`, `A ` and `A` with a scanner's carriage
   return are three units. And anyone can sign up as `аnn`, with a Cyrillic а, beside `ann`.

### Tried, with nothing found
- Setting the clock back by 30 seconds, an hour and 57 years, once across a kill, and a century ahead and
  back. The sheets had every unit and switch, and reruns and quality reports had the right ones for their
  periods. This was on a simulated clock.
- A full disk, also simulated, with a kill and a start while it was full. Writes got 507 and left no trace,
  reads worked, and posts worked again once there was room.
- Upgrading from the first release, from the one before rule 8 and from the one before losses, each with a
  waiting line and several plans. The record and the keys were the same, an earlier leaver's key behaved as
  NOTES.md says, and the old releases refused the data afterward without harming it. Upgrading 1.5 million
  units in the middle of a replay took 4 seconds, with 256 MB of memory.
- 5.8 million units with UUIDs for serials, then 200 downloads at once, and 19 factories uploading from 57
  lines. A small factory's unit was posted and replayed within 0.4 seconds throughout.
- Revoking a key while 30 callers were posting with it. No unit was added after the 204.
- Repeated JSON fields, half a surrogate pair, Latin-1, serials such as `null` in a query, times with
  offsets or parts of a millisecond, HEAD, and sheets that break off over HTTP/1.0.

Not tried: a real spreadsheet, and a disk that's really full.
