// The spreadsheets of a line's decisions and switches.
import csv
import server/exports
import server/http { SignedIn, Stream }
import server/sheets
import server/verbs { Verbs }
import ./access
import ./period { Period }
import ./production { Line, Position, Unit }
import ./state { database }

// A long period has millions of units, so it gets all the CPU time that a request can have.
pub const long_period = http.Options { ..exports.long, cpu: 60s }

pub fn add_routes(edit router: http.Router<Text>) {
  router.with(long_period, group => {
    group.stream("GET /lines/:id/decisions.csv", send_decisions)
    group.stream("GET /lines/:id/switches.csv", send_switches)
  })
}

data WantedPeriod is http.Query { from: Moment?, to: Moment? }

// Every sheet begins with these columns, which say what unit a row is about.
pub fn new_sheet(more_columns: List<Text>) -> csv.Writer {
  var sheet = csv.Writer.for_people(',', [:general, :words])
  first_columns: List<Text> = ["position", "serial", "posted_at"]
  sheet.write_row(first_columns + more_columns)
  sheet
}

pub fn write_unit(edit sheet: csv.Writer, position: Position, unit: Unit, more_cells: List<Text>) {
  first_cells: List<Text> = ["{position}", unit.serial, "{unit.posted_at}"]
  sheet.write_row(first_cells + more_cells)
}

pub fn result_word(unit: Unit) -> Str {
  match unit.inspection?.conforms {
    some(true) => "conforming"
    some(false) => "defect"
    none => ""
  }
}

fn send_decisions(caller: SignedIn<Text>, edit out: Stream, id: Str, wanted: WantedPeriod) {
  snapshot = database.state()
  line = access.line(snapshot, caller, id, :read)
  period = Period(wanted.from, wanted.to)
  sheets.send(
    database.upload_folder().path,
    caller.id,
    exports.File { name: "decisions.csv" },
    new_sheet(["plan_number", "mode", "decision", "decided_at", "result", "inspected_at"]),
    snapshot,
    (state, rows) => rows.of(period.units(state, id), ((_, position), unit, sheet) => {
      write_decision(edit sheet, line, position, unit)
    }),
    () => access.may_still_read(caller, line),
    edit out,
  )
}

// A unit that the replay hasn't passed has no mode or time yet, but shows what stations are told.
fn write_decision(edit sheet: csv.Writer, line: Line, position: Position, unit: Unit) {
  write_unit(edit sheet, position, unit, [
    "{unit.plan.number}",
    unit.decision?.run.mode.name else "",
    line.advice(position, unit).name,
    unit.decision.map(decision => "{decision.at}") else "",
    result_word(unit),
    unit.inspection.map(inspection => "{inspection.at}") else "",
  ])
}

fn send_switches(caller: SignedIn<Text>, edit out: Stream, id: Str, wanted: WantedPeriod) {
  snapshot = database.state()
  line = access.line(snapshot, caller, id, :read)
  period = Period(wanted.from, wanted.to)
  sheets.send(
    database.upload_folder().path,
    caller.id,
    exports.File { name: "switches.csv" },
    new_sheet(["plan_number", "from", "to", "reason", "applies_from_position", "decided_at"]),
    snapshot,
    (state, rows) => rows.of(
      period.units_with_switches(state, id),
      ((_, position), unit, sheet) => { write_switches(edit sheet, position, unit) },
    ),
    () => access.may_still_read(caller, line),
    edit out,
  )
}

fn write_switches(edit sheet: csv.Writer, position: Position, unit: Unit) {
  decision = unit.decision else panic("only a decision has switches")
  for reason in decision.switches {
    applies_from = if reason is :plan_changed { position } else { position + 1 }
    write_unit(edit sheet, position, unit, [
      "{unit.plan.number}",
      reason.from,
      reason.to,
      reason.name,
      "{applies_from}",
      "{decision.at}",
    ])
  }
}
