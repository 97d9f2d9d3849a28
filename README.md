# Continuous inspection

This HTTP service tells a factory which units on a production line to inspect. A line that's making
good units only has a fraction of them inspected, and goes back to having all of them inspected when
defects come close together. The service keeps every decision for auditors. It also estimates how many
defects a line lets through, and can refuse a plan that would let through too many.

SPEC.md is the owner's brief. NOTES.md has the rules that must always hold, and the finer ones that
this page leaves out.

## How a line is inspected

An *engineer* gives each line a *plan*. That's a continuous sampling plan of the standard kind called
CSP-2, and it has three counts: `clearance`, `one_in` and `watch_run`.

1. The line begins with *full inspection*, where every unit is selected for inspection. It *clears* once
   `clearance` units in a row have conformed.
2. Then it's *sampling*. Its units are taken in *blocks* of `one_in`, and one unit of each block is
   selected. The choice comes from the line's *seed*, so it can be repeated.
3. A defect in a selected unit starts a *watch run*, which covers the next `watch_run` units that are
   selected and inspected. A second defect among those brings back full inspection. Otherwise the line
   goes on sampling.

A *station* on the line posts each unit's serial, and is told to `pull` the unit for inspection or to
let it `pass`. It then posts the *result* of each inspection, or reports that the unit was *lost*.

A background job, *the replay*, takes the units in the order that they were made, and puts on record each
decision and each *switch* between full inspection and sampling. A decision is *settled* once it's on
record, or once no result that's still to be replayed could switch the line before that unit. Until
then, the station is told to `hold` the unit.

An *auditor* downloads the record as spreadsheets, and can *rerun* it to see what another plan would
have done.

## Running it

    stet build && tmp/main

It listens on 127.0.0.1:8080 and keeps its data in data/, unless you set `HOST`, `PORT` or `DATA`. Anyone
who can reach it may sign up, and a line may store any number of units, so watch the disk.

Take a backup before you upgrade from a release that couldn't report losses, since that release refuses
the data afterward. The first start takes about 2 seconds for each million units.

## A first line

Start the server with no data, and paste these commands into Bash. They need Python, and curl 7.82 or
later. The lines that begin with `#>` show the replies. Long ones are wrapped, and your times will differ.

Ann signs up and creates a factory. She adds a line that clears after 2 good units, then inspects 1 in 3,
and has a watch run of 2. She makes a key for its station, and makes Bo an auditor.

```sh
api=http://127.0.0.1:8080
field() { python3 -c "import json, sys; print(json.load(sys.stdin)['$1'])"; }
sign_up() { curl -s $api/join --json "{\"name\": \"$1\", \"password\": \"a long password\"}" | field token; }
call() { curl -s -H "Authorization: Bearer $1" "$api$2" "${@:3}"; }

ann=$(sign_up ann)
bo=$(sign_up bo)
factory=$(call $ann /factories --json '{"name": "Acme"}' | field id)
line=$(call $ann /factories/$factory/lines \
  --json '{"name": "Press", "seed": 7, "plan": {"clearance": 2, "one_in": 3, "watch_run": 2}}' | field id)
station=$(call $ann /lines/$line/keys --json '{"label": "Gauge"}' | field key)
call $ann /factories/$factory/people --json '{"name": "bo", "role": "auditor"}' | field role
#> auditor
```

The line begins with full inspection, so the station is told to pull its first two units. Both conform,
and the line clears. `mode` gives the replay a second to catch up, and then asks where the line stands.

```sh
mode() { sleep 1; call $ann /lines/$line | field mode; }

call $station /station/units --json '{"serials": ["A1", "A2"]}'
#> {"units":[{"position":1,"serial":"A1","decision":"pull","conforms":null,"lost":false},
#>           {"position":2,"serial":"A2","decision":"pull","conforms":null,"lost":false}],"repeated":[]}
call $station /station/results \
  --json '{"results": [{"serial": "A1", "conforms": true}, {"serial": "A2", "conforms": true}]}'
mode
#> sampling
```

Now one unit is pulled from each block of three. A8 is held, since defects in both A5 and A7 would bring
back full inspection before it.

```sh
call $station /station/units --json '{"serials": ["A3", "A4", "A5", "A6", "A7", "A8"]}'
#> {"units":[{"position":3,"serial":"A3","decision":"pass","conforms":null,"lost":false},
#>           {"position":4,"serial":"A4","decision":"pass","conforms":null,"lost":false},
#>           {"position":5,"serial":"A5","decision":"pull","conforms":null,"lost":false},
#>           {"position":6,"serial":"A6","decision":"pass","conforms":null,"lost":false},
#>           {"position":7,"serial":"A7","decision":"pull","conforms":null,"lost":false},
#>           {"position":8,"serial":"A8","decision":"hold","conforms":null,"lost":false}],"repeated":[]}
```

A5 is a defect, which starts a watch run. A7 is a second defect within that run, so full inspection
resumes. The station asks about A8 again, and is told to pull it.

```sh
call $station /station/results --json '{"results": [{"serial": "A5", "conforms": false}]}'
mode
#> watch
call $station /station/results --json '{"results": [{"serial": "A7", "conforms": false}]}'
mode
#> full
call $station "/station/units?serial=A8"
#> {"position":8,"serial":"A8","decision":"pull","conforms":null,"lost":false}
```

Bo's sheet has both switches, with their reasons. The `'` before a serial makes a spreadsheet keep it as
text.

```sh
call $bo /lines/$line/switches.csv
#> position,serial,posted_at,plan_number,from,to,reason,applies_from_position,decided_at
#> "2","'A2","2027-01-07T08:00:00.104Z","1","full","fractional","cleared","3","2027-01-07T08:00:00.121Z"
#> "7","'A7","2027-01-07T08:00:01.162Z","1","fractional","full","second_defect","8","2027-01-07T08:00:02.215Z"
```

## Choosing a plan

A plan's *average outgoing quality limit* (AOQL) is the greatest share of defects that it lets through
in the long run, whatever the line's defect rate. Rates are given in parts per million (ppm).

Say that a customer contracts for an AOQL of 2%, which is 20,000 ppm. First estimate the line's defect
rate, which is its quality report's `defect_ppm`.

```sh
call $ann /lines/$line/quality
#> {"units":7,"selected":4,"selected_lost":0,"defects_found":2,"estimated_missed":3,
#>  "defect_ppm":714286,"outgoing_ppm":428571}
```

Seven units are too few to go by, so suppose that a longer record gave 15,000. Forecast some plans at that
rate. Of those whose `aoql_ppm` is at most 20,000, the one with the lowest `inspected_ppm` is the least work.

```sh
call $ann "/lines/$line/forecast?clearance=50&one_in=10&watch_run=50&defect_ppm=15000"
#> {"inspected_ppm":133888,"outgoing_ppm":12992,"aoql_ppm":28593,"least_clearance":null}
call $ann "/lines/$line/forecast?clearance=50&one_in=5&watch_run=50&defect_ppm=15000"
#> {"inspected_ppm":258059,"outgoing_ppm":11129,"aoql_ppm":19714,"least_clearance":null}
```

Set a plan that meets the limit, and then the limit. From now on, a plan that's over it is refused.
Forecasts now give `least_clearance`, which says that 1 in 10 would do with a clearance of 74.

```sh
call $ann /lines/$line/plan -X PUT --json '{"clearance": 50, "one_in": 5, "watch_run": 50}' | field aoql_ppm
#> 19714
call $ann /lines/$line/quality_limit -X PUT --json '{"limit_ppm": 20000}' | field limit_ppm
#> 20000
call $ann "/lines/$line/forecast?clearance=50&one_in=10&watch_run=50&defect_ppm=15000" | field least_clearance
#> 74
call $ann /lines/$line/plan -X PUT --json '{"clearance": 74, "one_in": 10, "watch_run": 50}' | field aoql_ppm
#> 19902
```

**These figures are estimates. Forecasts and the AOQL assume a steady defect rate, with found defects
replaced by good units.** They're long-run averages, so one shipment may be worse. A report that rests
on only a few sampled defects can be far from the truth.

## Routes

Bodies are JSON, and a `?` below marks a field that may be left out. Times look like
`2027-01-07T08:00:00Z`. Lists other than keys and selections come in pages: pass `limit`, and the last
page's `next` as `cursor`.

### Connecting a station

An engineer makes a key for each station. That needs their `password`, unless they logged in during the
last ten minutes.

| Route | Body or query | What it does |
|-|-|-|
| `POST`, `GET /lines/:id/keys` | `{label, password?}` | Creates a station's key, which is shown once, or lists them |
| `DELETE /lines/:id/keys/:key` | | Revokes a key |

The station sends its key as a bearer token, and the key says which line it's on.

| Route | Body or query | What it does |
|-|-|-|
| `GET /station` | | Shows the line, and the position that its next unit will get |
| `POST /station/units` | `{serials}` | Adds units in the order they were made, and returns their decisions |
| `POST /station/results` | `{results: [{serial, conforms}]}` | Records results and losses, in any order |
| `GET /station/units` | `serial` | Shows one unit's decision |
| `GET /station/selections` | `from?`, `limit?` | Lists decisions from a position on, including those of coming units that are already known. By default it starts where the replay has got to |

A decision is `pull`, `pass` or `hold`. `hold` means that it isn't settled, because a result that's
missing or hasn't been replayed yet could switch the line before that unit, so ask again. Both posts
are safe to repeat. `POST /station/units` ignores an `Idempotency-Key` header, so a repeat gets the
decisions as they now stand. A result is final, so a different one gets 409 `different_result`.

### Reporting a lost unit

**If a unit is dropped or scrapped before it's inspected, report it lost,** or the line may wait for its
result. Send `{serial, lost: true}` in place of `{serial, conforms}`, in any batch of results:

```sh
call $station /station/results --json '{"results": [{"serial": "A8", "lost": true}]}'
call $station "/station/units?serial=A8"
#> {"position":8,"serial":"A8","decision":"pull","conforms":null,"lost":true}
```

- Any posted unit without a result may be reported lost, and the line goes on without it.
- An entry with both fields, with neither, or with `lost: false` gets 400. Null counts as left out.
- A loss is final. A result for a lost unit, or a loss for one that has a result, gets 409
  `different_result`.
- Every unit that a station is shown has `lost`, true or false. A lost unit's `conforms` is null.
- A lost unit keeps its position and its decision, and counts in `units`, and in `selected` and
  `selected_lost` if it was selected.
- It isn't a defect. It never starts a watch run or brings back full inspection, and adds nothing to
  `defects_found` or `estimated_missed`.
- Nor is it a conforming unit. It doesn't count toward a watch run, and during full inspection the
  count of consecutive conforming units starts again after it.

### Accounts, factories and roles

People get a bearer token from `POST /join` or `POST /login`, which take `{name, password}`, and end
it with `POST /logout`. That doesn't end the keys that they've made. Whoever creates a factory is its
first engineer. Engineers may use every route for their factory apart from a station's, and auditors
may read.

| Route | Body or query | What it does |
|-|-|-|
| `POST`, `GET /factories` | `{name}` | Creates a factory, or lists yours |
| `POST`, `GET /factories/:id/people` | `{name, role}`, `keys?` | Makes an account an `engineer` or an `auditor`, or lists them |
| `DELETE /factories/:id/people/:member` | `keys?` | Removes someone. Anyone may remove themselves |

To take away an engineer's role, by removal, by leaving or by making them an auditor, the query has to
say what becomes of any working keys that they made for the factory's lines:
- `keys=revoke` ends just those keys, together with the role.
- `keys=keep` leaves them working. Only another engineer may choose that, and for yourself it gets 403.
- With neither, the request gets 409 `has_keys`, whose message gives the number of keys.

A refused request changes no role and no key. Where there's nothing to choose, both values are
ignored. Any other value gets 400, even an empty one.

### Lines and plans

| Route | Body or query | What it does |
|-|-|-|
| `POST`, `GET /factories/:id/lines` | `{name, plan, seed?}` | Creates a line, or lists them |
| `GET /lines/:id` | | Shows its plan, that plan's `aoql_ppm`, its `limit_ppm`, seed, mode, progress and the unit that it's `waiting_for` |
| `PUT /lines/:id/plan` | `{clearance, one_in, watch_run}` | Sets the plan, from the next unit on |
| `GET /lines/:id/plans` | | Lists its plans, and who set each |

A plan's three counts are each from 1 to 1,000,000. A line's seed is from 0 to 999,999,999,999,999, and
is random unless you give one.

### Forecasts and quality limits

| Route | Body or query | What it does |
|-|-|-|
| `GET /lines/:id/forecast` | `clearance`, `one_in`, `watch_run`, `defect_ppm` | What any plan would do at a defect rate from 0 to 1,000,000 |
| `PUT /lines/:id/quality_limit` | `{limit_ppm}` | Sets the limit, from 1 to 1,000,000, or lifts it with null |
| `GET /lines/:id/quality_limits` | | Lists each change of limit, oldest first: `limit_ppm`, `first_position`, `set_at` and `set_by` |

A forecast gives the standard CSP-2 figures:
- `inspected_ppm` is the share of units inspected, and `outgoing_ppm` is the defect rate after that.
- `aoql_ppm` is the greatest outgoing rate at any defect rate.
- `least_clearance` is the smallest clearance that meets the line's limit with this `one_in` and
  `watch_run`. It's null if there's none, or no limit.

`aoql_ppm` is rounded up, and the other rates to the nearest, halves up. Within 0.001 of a rounding
boundary, a forecast or an AOQL may go either way.

A line starts without a limit. A plan meets a limit if its `aoql_ppm` is no greater. Setting a limit
that the latest plan doesn't meet, or a plan that doesn't meet the limit, gets 409 `over_limit`, whose
message gives both numbers, and changes nothing. Setting or lifting a limit changes no decision, and
doesn't restart full inspection. Setting the one that's already there records nothing. A change's
`first_position` is that of the next unit to be posted.

A limit binds only the latest plan. Units that were posted under an earlier one are still decided by
that, even if it doesn't meet the limit.

### Asking for a period

The sheets, reruns and quality reports cover a line's whole record, unless you give `from` or `to`. A
period includes `from` but not `to`. A unit's time is when the server received it, and a switch is in
the period of the unit that it goes with.

On `/quality`, `/rerun` and the three sheets, a query name that isn't listed below for that route gets
400, with a message that names the first such. Case matters, and an empty value doesn't excuse it. Other
routes ignore a name that they don't know.

### Sheets

| Route | Body or query | What it does |
|-|-|-|
| `GET /lines/:id/decisions.csv` | `from?`, `to?`, `serials?` | Each unit's decision and result |
| `GET /lines/:id/switches.csv` | `from?`, `to?`, `serials?` | Each switch, and its reason: `cleared`, `second_defect` or `plan_changed` |

A third sheet, rerun.csv, is described under Reruns.

The three sheets put a `'` before most serials, as in `'SN-000123`, so that a spreadsheet keeps them as
text. With `serials=exact`, each serial is written just as it was posted, with only CSV's own quoting.
**Such a sheet is for programs or for importing as text, since a spreadsheet that opens it may run its
serials as formulas, or convert them to numbers or dates.** Any other value gets 400, even an empty one.

In decisions.csv and rerun.csv, a unit's `result` is `conforming`, `defect`, `lost` or empty. A lost
unit's `inspected_at` is when its loss was first reported.

### Reruns

| Route | Body or query | What it does |
|-|-|-|
| `GET /lines/:id/rerun` | `clearance`, `one_in`, `watch_run`, `from?`, `to?` | Totals for these settings, beside the record's |
| `GET /lines/:id/rerun.csv` | the same, and `serials?` | The same comparison, unit by unit |

A rerun covers the period's units that had been replayed when it began, as if its plan had been set at
the first of them. So the line's own settings carry on from where it stood and repeat the record until
its next change of plan, and other settings begin with full inspection.

A rerun's totals give the number of `units`, and how many of those are `without_result`, which includes
the lost ones. A total of defects that would depend on a missing result is null:
- If `without_result` is above 0, `defects_missed` is null on both the `recorded` and the `rerun` side.
- `assumed_conforming` counts the units that the rerun selected and that have neither a result nor a
  loss. If that's above 0, the rerun's `defects_found` is null too.
- The rerun's `defects_found` is also null if it selects a lost unit that the line passed. One that the
  line pulled just adds nothing to it.
- If the clock was set back, a rerun may select an uninspected unit from outside the period. Both of
  its defect totals are then null, even if those two counts are 0.

To go on past such a unit, the rerun still takes it as conforming, or as lost if it was reported lost.
So its `selected`, `switches_to_fractional` and `switches_to_full`, the `different_decisions`, and
rerun.csv's three `rerun_` columns all assume that, as does `assumed_conforming` itself. The record's
side assumes nothing.

`/rerun` has ten minutes, which is enough for some 30 million units. One that takes longer gets a 5xx,
so ask for it in shorter periods. rerun.csv has no limit on its time, so it covers any period.

A factory may have two reruns or quality reports going at once, and a third of either gets 429. A slow
download of rerun.csv keeps one of the two for as long as it lasts.

### Quality reports

| Route | Body or query | What it does |
|-|-|-|
| `GET /lines/:id/quality` | `from?`, `to?` | Estimates the quality of what the line made and let through |

A quality report covers the units that a rerun would, and also has ten minutes. It ignores the results
of units that weren't selected, since people check the units that they suspect.
- `units`, `selected` and `defects_found` are as on a rerun's `recorded` side.
- `selected_lost` is how many of the `selected` units are lost, in any mode. A lost unit that the line
  passed doesn't count.
- `estimated_missed` adds `one_in` − 1, by the unit's own plan, for each defect that was selected during
  sampling or a watch run. It's capped at the number of passed units.
- `defect_ppm` is the defects found and estimated missed, over `units`, and `outgoing_ppm` is just the
  estimated missed, over `units`. Both are null without units.

**Read the estimates beside `selected_lost`.** They rest on just the `selected` − `selected_lost` units
that were inspected. A lost unit adds no defect, for itself or for the rest of its block, so losses can
make `estimated_missed` and both rates too low. With 167 selected and 93 lost, 0 ppm only says that 74
units conformed, and those may all have come before sampling began. decisions.csv shows which were lost.

## What's proved, and what's only tested

`stet prove --thorough` checks the proofs, and `stet test --thorough --scripts` runs the tests.

### Proved

These are proved of the code that decides a line's next unit, for every plan, seed, result and loss:
- During full inspection every unit is selected, and sampling begins exactly when the last
  `clearance` units of that inspection all conform. A lost unit doesn't conform.
- While sampling, each block has exactly one unit selected, and a watch run doesn't move the blocks.
  A block still goes uninspected if its selected unit is lost, or if a new plan begins before that unit.
- A selected defect during sampling starts a watch run, which covers the next `watch_run` selected units
  that aren't lost. Under one plan, full inspection resumes exactly when one of those is a defect.
- No result or loss can change a settled decision.
- A selected unit is never decided without its result or its loss, and a decision lists each switch
  that goes with it, and the reason.
- A lost unit is always decided when the replay reaches it. It never clears the line, starts or ends a
  watch run, or brings back full inspection.

These are proved of the saved data, for every route and job, including any that's added later:
- A line's units have the positions from 1 on, with no gaps. Its decisions and switches follow the
  rules above, unit by unit, and start afresh at each new plan's first unit.
- Saved units, results, losses, decisions and past plans never change. A line keeps its factory and its seed,
  and its replay never goes backward.
- Once a unit's decision is settled, it stands, and is the one that goes on record. Only a new plan
  can change it, and only for a unit that hasn't been posted.
- A line that the replay could take further, as at a lost unit, is always marked as needing a turn.
- Only an engineer of the factory sets a plan or gives a role, apart from a founder's own. Each plan
  is recorded with who set it.
- No change of role leaves a factory without an engineer.
- Only an engineer sets or lifts a limit. Each change is recorded with who made it, and that record
  never changes.
- While a line has a limit, its latest plan's `aoql_ppm` is no greater. That doesn't bound what's
  really shipped, since the figure assumes that no unit is lost, and units that were posted earlier
  keep their own plan.
- Once a unit is replayed, nothing changes its time or what it adds to a quality report before the cap.

And these are proved of single functions:
- The three replies that give a station decisions say `pull` or `pass` only if that's settled, and
  `hold` only if neither is. They never put another unit's serial beside a decision. A list of
  selections stops short of its limit only at a coming unit that isn't settled.
- A turn of the replay decides no more than its share of units, and fewer only if it can't go on.
- A rerun with the settings that were in force at its first unit repeats each decision, clearing and
  reversion, until the line's next change of plan.
- A rerun leaves out any unit that it reads from outside the period. Each of its rows adds the right
  amounts to its totals, and rows are only read for someone who still has a role.
- A rerun's defect totals are null in just two cases. Any unit without a result, even a lost one, makes
  `defects_missed` null on both sides. Selecting such a unit makes both of the rerun's own totals null,
  unless the line pulled that unit and lost it.
- A lost unit adds no defect to a rerun's totals or to a quality report, and causes no switch in a rerun.
- A quality report adds up its units, counts the selected ones that are lost, caps its estimate and
  rounds its rates just as described above. It never has more defects than units, or any outgoing if
  none was passed. That doesn't make the estimate accurate, least of all when `selected_lost` is high.
- A new plan or limit is refused as over the limit exactly when the plan's `aoql_ppm` would be above
  it, and the line then stays as it was. Setting a limit changes nothing else about the line.
- `least_clearance` meets the limit, and the clearance just below it doesn't. With a limit, it's null
  exactly when a clearance of 1,000,000 doesn't meet that.
- Neither route that changes a role makes a refusal of its own once it has begun to revoke keys.
- The permission check passes an engineer of the factory, an auditor who only reads, and nobody else.
  Its refusal tells a stranger nothing, not even whether the factory or line exists.

### Where the proofs stop

The proofs take the store's word for what it saves and reads, and say nothing of
a call that panics, which saves nothing. Those about saved data start from an empty server, so they
don't cover data that an earlier release saved, or files that were edited by hand. They don't show that
a post is accepted, that what's saved is what was posted, or that a long rerun finishes. They end before
a reply becomes JSON or CSV.

For reruns and quality reports, each step is proved, but joining the steps is only tested. That means
finding the period's units, taking each once and in order, and carrying what a rerun did with each
into its totals.

### Checked on every write

Two rules are checked on every write, but aren't proved: only a factory's own stations post its units,
results and losses, and nobody goes over the quotas of factories, people and lines. The proved rules
about positions, about what never changes, about engineers and about limits are checked on every write too.

### Only tested

The tests check these things, and no proof covers them:
- that posts are saved as they were sent, and survive crashes, power failures and a full disk
- which entries are refused, and the `conforms` and `lost` that a station is shown
- that results from before losses could be reported are read as they were saved, and that a seed
  selects the same units as it did in earlier releases
- that a marked line gets its turn, that turns are short, and that factories take fair turns
- that a decision counts as settled as soon as no result could switch the line before it, and that a
  reply is about the units that were asked for, and leaves out no posted one
- that a repeated post of units gets a fresh reply, even with an `Idempotency-Key`
- that logging in needs the password, and that logging out ends the token
- that the choice within a block is even
- that each route makes its permission check, and that no reply to another factory depends on a
  line's existence, units or plans. Timing isn't tested
- that a station's key reaches only its own line, and outlasts its maker's role only if another
  engineer kept it
- that a refused change of role keeps another factory waiting about as little with `keys=revoke` as
  without
- the three sheets, and which query names are refused
- a forecast's figures and the AOQL, against the standard formulas and a simulated line, and that a
  longer clearance never raises the AOQL, which is what makes `least_clearance` the smallest
- that a download or a quality report has no holes if the replay is under way, and that its memory
  doesn't grow with the period
- that `/rerun` and rerun.csv cover 28 million units. That's slow/long_rerun.stet, which is run by hand

## Speed

On a four-core machine it took in and replayed about 10,000 units a second with their results. With 28
million units, `/rerun` took 14 seconds, rerun.csv up to 35, decisions.csv 71 and a quality report up to 87.
