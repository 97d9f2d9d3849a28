// The routes that rerun a plan over a line's past units. They save nothing.
part proofs/repetition

import error
import format { Flat }
import server/http { Request, SignedIn, Stream }
import server/verbs { Verbs }
import ./comparison { Comparison, Outcome, Rerun }
import ./period { Period, WantedPeriod }
import ./production { Decision, Position, Unit }
import ./query_names { OnlyNamesOf }
import ./reading { long_read_limits, Reading }
import ./sampling { Plan, Run }
import ./state { State }
import ./unit_sheet { UnitSheet, WantedFormat }

pub fn add_routes(edit router: http.Router<Text>) {
  router.any_cpu(group => group.stream("GET /lines/:id/rerun.csv", send_sheet))
  router.with(long_read_limits, group => group.read("GET /lines/:id/rerun", compare))
}

data WantedRerun is http.Query { plan: Flat<Plan>, period: Flat<WantedPeriod> }

data Row { position: Position, unit: Unit, decision: Decision, outcome: Outcome }

// Moves the rerun past these units, and returns the rows of those in the period. The others are
// there if the clock was set back, and still count toward switches.
fn rerun_batch(edit progress: Rerun, units: [Unit], period: Period) -> List<Row> {
  claim result.map(row => row.unit)
    == units.filter(unit => period.from <= unit.posted_at < period.to)
  claim every row in result { row.unit.decision == row.decision }
  claim progress.run.next == old progress.run.next + units.size
  claim if goes_on_from(old progress.run, units) {
    every row in result {
      row.outcome.repeats(row.decision) and row.position == row.decision.run.next
    } and (units.is_empty() or units[units.size - 1].run_after() == progress.run)
  }

  var rows = List<Row>()
  for done, unit in units {
    invariant every row in rows { row.unit.decision == row.decision }
    invariant if goes_on_from(old progress.run, units) {
      every row in rows {
        row.outcome.repeats(row.decision) and row.position == row.decision.run.next
      }
        and if done == 0 {
          progress.run == old progress.run
        } else {
          units[done - 1].run_after() == progress.run
        }
    }

    position = progress.run.next
    outcome = progress.advance(unit)
    decision = unit.decision else panic("units are decided in order")
    if period.has(unit) { rows.push(Row { position, unit, decision, outcome }) }
  }

  rows
}

// Reruns the wanted plan, and passes on the rows that are in the wanted period, in batches.
fn rerun(
  caller: SignedIn<Text>,
  request: Request,
  id: Str,
  wanted: WantedRerun,
  add: fn([Row]) fails error.Error,
) {
  reading = Reading(caller, request, id)
  period = Period(wanted.period.value)
  reading.as_rerun(() => {
    (first, last) = reading.replayed_span(period) else return
    var progress = Rerun(first, wanted.plan.value)
    while progress.run.next <= last {
      units = reading.batch_by_position(progress.run.next, last)
      add(rerun_batch(edit progress, units, period))
    }
  })
}

fn compare(
  caller: SignedIn<Text>,
  request: Request,
  id: Str,
  _: OnlyNamesOf<WantedRerun>,
  wanted: WantedRerun,
) -> Comparison {
  var totals = Comparison {}
  rerun(caller, request, id, wanted, rows => {
    for row in rows { totals.add(row.unit, row.decision, row.outcome) }
  })

  totals
}

fn send_sheet(
  caller: SignedIn<Text>,
  edit out: Stream,
  request: Request,
  id: Str,
  _: OnlyNamesOf<WantedRerun, WantedFormat>,
  wanted: WantedRerun,
  format: WantedFormat,
) {
  unit_sheet.stream(edit out, "rerun.csv", body => {
    var sheet = UnitSheet(format, [
      "result",
      "recorded_mode",
      "recorded_decision",
      "rerun_mode",
      "rerun_decision",
      "rerun_switch",
    ])
    sheet.flush(edit body)
    rerun(caller, request, id, wanted, rows => {
      for row in rows { write_row(edit sheet, row) }
      sheet.flush(edit body)
    })
  })
}

fn write_row(edit sheet: UnitSheet, row: Row) {
  sheet.add_row(row.position, row.unit, [
    unit_sheet.result_word(row.unit),
    row.decision.run.mode.name,
    production.advice_for(row.decision.is_selected).name,
    row.outcome.mode.name,
    production.advice_for(row.outcome.is_selected).name,
    row.outcome.switch?.name else "",
  ])
}
