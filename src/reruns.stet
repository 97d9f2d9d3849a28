// The routes that go over a line's past units, to rerun a plan or to report their quality. They
// save nothing.
part proofs/repetition

import error
import server/http { Request, SignedIn, Stream }
import server/slots
import server/verbs { Verbs }
import ./comparison { Comparison, Outcome, Rerun }
import ./period { Period, WantedPeriod }
import ./plan_query { WantedPlan }
import ./production { Decision, Position, Unit }
import ./quality { Evidence, Report }
import ./query_names { OnlyNamesOf }
import ./reading { Reading }
import ./sampling { Run }
import ./state { State }
import ./unit_sheet { UnitSheet, WantedFormat }

pub fn add_routes(edit router: http.Router<Text>) {
  // A long period has millions of units, which the default limits on a request would cut short.
  router.any_cpu(group => group.stream("GET /lines/:id/rerun.csv", send_sheet))
  router.with(http.Options { cpu: 60s, time_limit: 10m }, group => {
    group.read("GET /lines/:id/rerun", compare)
    group.read("GET /lines/:id/quality", report_quality)
  })
}

const reruns_per_factory = slots.Limit { name: "reruns", max_per_key: 2 }

// Does the work as one of the factory's reruns, or fails if it has no more to spare.
fn as_rerun(factory: Str, work: fn() fails error.Error) {
  if slots.try_run(reruns_per_factory, factory, work) is none {
    fail error.new(429, "The factory already has two reruns going.", code: "too_many_reruns")
  }
}

data Row { position: Position, unit: Unit, decision: Decision, outcome: Outcome }

// Moves the rerun past these units, and returns the rows of those in the period. The others are
// there if the clock was set back, and still count toward switches.
fn rerun_batch(edit progress: Rerun, units: [Unit], period: Period) -> List<Row> {
  claim result.map(row => row.unit)
    == units.filter(unit => period.from <= unit.posted_at < period.to)
  claim every row in result { row.unit.decision == row.decision }
  claim progress.run.next == old progress.run.next + units.size
  claim if goes_on_from(old progress.run, units) {
    every row in result {
      row.outcome.repeats(row.decision) and row.position == row.decision.run.next
    } and (units.is_empty() or units[units.size - 1].run_after() == progress.run)
  }

  var rows = List<Row>()
  for done, unit in units {
    invariant every row in rows { row.unit.decision == row.decision }
    invariant if goes_on_from(old progress.run, units) {
      every row in rows {
        row.outcome.repeats(row.decision) and row.position == row.decision.run.next
      }
        and if done == 0 {
          progress.run == old progress.run
        } else {
          units[done - 1].run_after() == progress.run
        }
    }

    position = progress.run.next
    outcome = progress.advance(unit)
    decision = unit.decision else panic("units are decided in order")
    if period.has(unit) { rows.push(Row { position, unit, decision, outcome }) }
  }

  rows
}

// Reruns the wanted plan, and passes on the rows that are in the wanted period, in batches.
fn rerun(
  caller: SignedIn<Text>,
  request: Request,
  id: Str,
  settings: WantedPlan,
  wanted: WantedPeriod,
  add: fn([Row]) fails error.Error,
) {
  reading = Reading(caller, request, id)
  period = Period(wanted)
  as_rerun(reading.factory(), () => {
    (first, last) = reading.replayed_span(period) else return
    var progress = Rerun(first, settings.plan())
    while progress.run.next <= last {
      units = reading.batch_by_position(progress.run.next, last)
      add(rerun_batch(edit progress, units, period))
    }
  })
}

fn compare(
  caller: SignedIn<Text>,
  request: Request,
  id: Str,
  _: OnlyNamesOf<WantedPlan, WantedPeriod>,
  settings: WantedPlan,
  wanted: WantedPeriod,
) -> Comparison {
  var totals = Comparison {}
  rerun(caller, request, id, settings, wanted, rows => {
    for row in rows { totals.add(row.unit, row.decision, row.outcome) }
  })

  totals
}

fn send_sheet(
  caller: SignedIn<Text>,
  edit out: Stream,
  request: Request,
  id: Str,
  _: OnlyNamesOf<WantedPlan, WantedPeriod, WantedFormat>,
  settings: WantedPlan,
  wanted: WantedPeriod,
  format: WantedFormat,
) {
  unit_sheet.stream(edit out, "rerun.csv", body => {
    var sheet = UnitSheet(format, [
      "result",
      "recorded_mode",
      "recorded_decision",
      "rerun_mode",
      "rerun_decision",
      "rerun_switch",
    ])
    sheet.flush(edit body)
    rerun(caller, request, id, settings, wanted, rows => {
      for row in rows { write_row(edit sheet, row) }
      sheet.flush(edit body)
    })
  })
}

fn write_row(edit sheet: UnitSheet, row: Row) {
  sheet.add_row(row.position, row.unit, [
    unit_sheet.result_word(row.unit),
    row.decision.run.mode.name,
    production.advice_for(row.decision.is_selected).name,
    row.outcome.mode.name,
    production.advice_for(row.outcome.is_selected).name,
    row.outcome.switch?.name else "",
  ])
}

// Like a rerun, this covers the period's units that had been replayed when it began. Their order
// doesn't matter here, so one pass is enough.
fn report_quality(
  caller: SignedIn<Text>,
  request: Request,
  id: Str,
  _: OnlyNamesOf<WantedPeriod>,
  wanted: WantedPeriod,
) -> Report {
  reading = Reading(caller, request, id)
  period = Period(wanted)
  var evidence = Evidence()
  as_rerun(reading.factory(), () => {
    reading.replayed_by_time(
      state => period.units(state, id),
      units => {
        for (_, unit) in units { evidence.add(unit) }
      },
    )
  })

  evidence.report()
}
