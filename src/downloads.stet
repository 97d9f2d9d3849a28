// The spreadsheets of a line's decisions and switches.
import server/http { Request, SignedIn, Stream }
import server/verbs { Verbs }
import ./period { Period, WantedPeriod }
import ./production { Line, Position, Unit }
import ./query_names { OnlyNamesOf }
import ./reading { Reading }
import ./unit_sheet { UnitSheet, WantedFormat }

pub fn add_routes(edit router: http.Router<Text>) {
  router.any_cpu(group => {
    group.stream("GET /lines/:id/decisions.csv", send_decisions)
    group.stream("GET /lines/:id/switches.csv", send_switches)
  })
}

fn send_decisions(
  caller: SignedIn<Text>,
  edit out: Stream,
  request: Request,
  id: Str,
  _: OnlyNamesOf<WantedPeriod, WantedFormat>,
  wanted: WantedPeriod,
  format: WantedFormat,
) {
  period = Period(wanted)
  reading = Reading(caller, request, id)
  unit_sheet.stream(edit out, "decisions.csv", body => {
    var sheet =
      UnitSheet(format, ["plan_number", "mode", "decision", "decided_at", "result", "inspected_at"])
    reading.all_by_time(
      state => period.units(state, id),
      (line, units) => {
        for ((_, position), unit) in units { write_decision(edit sheet, line, position, unit) }
        sheet.flush(edit body)
      },
    )
  })
}

// A unit that the replay hasn't passed has no mode or time yet, but shows what stations are told.
fn write_decision(edit sheet: UnitSheet, line: Line, position: Position, unit: Unit) {
  sheet.add_row(position, unit, [
    "{unit.plan.number}",
    unit.decision?.run.mode.name else "",
    line.advice(position, unit).name,
    unit.decision.map(decision => "{decision.at}") else "",
    unit_sheet.result_word(unit),
    unit.reported.map(reported => "{reported.at}") else "",
  ])
}

fn send_switches(
  caller: SignedIn<Text>,
  edit out: Stream,
  request: Request,
  id: Str,
  _: OnlyNamesOf<WantedPeriod, WantedFormat>,
  wanted: WantedPeriod,
  format: WantedFormat,
) {
  period = Period(wanted)
  reading = Reading(caller, request, id)
  unit_sheet.stream(edit out, "switches.csv", body => {
    var sheet = UnitSheet(format, [
      "plan_number", "from", "to", "reason", "applies_from_position", "decided_at",
    ])
    reading.replayed_by_time(
      state => period.units_with_switches(state, id),
      units => {
        for ((_, position), unit) in units { write_switches(edit sheet, position, unit) }
        sheet.flush(edit body)
      },
    )
  })
}

fn write_switches(edit sheet: UnitSheet, position: Position, unit: Unit) {
  decision = unit.decision else panic("only a decision has switches")
  for reason in decision.switches {
    applies_from = if reason is :plan_changed { position } else { position + 1 }
    sheet.add_row(position, unit, [
      "{unit.plan.number}",
      reason.from,
      reason.to,
      reason.name,
      "{applies_from}",
      "{decision.at}",
    ])
  }
}
