// The spreadsheets of a line's decisions and switches.
import csv
import error
import server/http { BodyWriter, Request, SignedIn, Stream }
import server/sheets
import server/verbs { Verbs }
import ./access
import ./period { Period, UnitWalk }
import ./production { Line, Position, Unit }
import ./query_names { OnlyNamesOf }
import ./state { database, State, UnitKey }

pub fn add_routes(edit router: http.Router<Text>) {
  router.any_cpu(group => {
    group.stream("GET /lines/:id/decisions.csv", send_decisions)
    group.stream("GET /lines/:id/switches.csv", send_switches)
  })
}

// Units are read a batch at a time, so memory doesn't grow with the period, and other work gets its
// turns. Each read checks the caller's role again, so that a download ends if they lose it.
pub const batch_size = 1_000

pub data WantedPeriod is http.Query { from: Moment?, to: Moment? }

// By default a serial is marked for spreadsheets. This is apart from the period, where an empty
// value isn't an error.
pub type Serials = | exact
pub data WantedFormat { serials: Serials? }
pub WantedFormat is http.Query { null_is_none = false }

// Sends a sheet that may have millions of rows. `fill` calls `flush` after each batch of them.
pub fn stream_sheet(edit out: Stream, name: Str, fill: fn(edit BodyWriter) fails error.Error) {
  out.send_with(http.bytes(200, sheets.content_type, []).as_attachment(name), body => {
    body.add("\u{feff}")  // Excel needs this mark to read the text as UTF-8.
    fill(edit body)
  })
}

pub fn flush(edit sheet: csv.Writer, edit body: BodyWriter) { body.add(sheet.take_text()) }

// Every sheet begins with these columns, which say what unit a row is about.
pub fn new_sheet(format: WantedFormat, more_columns: List<Text>) -> csv.Writer {
  var sheet = match format.serials {
    some(:exact) => csv.Writer.for_programs(',')
    none => csv.Writer.for_people(',', [:general, :codes])
  }

  first_columns: List<Text> = ["position", "serial", "posted_at"]
  sheet.write_row(first_columns + more_columns)
  sheet
}

pub fn write_unit(edit sheet: csv.Writer, position: Position, unit: Unit, more_cells: List<Text>) {
  first_cells: List<Text> = ["{position}", unit.serial, "{unit.posted_at}"]
  sheet.write_row(first_cells + more_cells)
}

pub fn result_word(unit: Unit) -> Str { unit.inspection?.finding.name else "" }

// Passes on the units that `walk` finds in batches, each with the line as it stood just then.
pub fn read_batches(
  caller: SignedIn<Text>,
  request: Request,
  id: Str,
  walk: pure fn(State) -> UnitWalk,
  add: fn(Line, [(UnitKey, Unit)]) fails error.Error,
) {
  var cursor = ""
  loop {
    (line, page) = database.read(request, state => {
      readable = access.line(state, caller.id, id, :read)
      (readable, walk(state).page(cursor, batch_size, (key, unit) => (key, unit)))
    })

    add(line, page.items)
    cursor = page.next else break
  }
}

fn send_decisions(
  caller: SignedIn<Text>,
  edit out: Stream,
  request: Request,
  id: Str,
  _: OnlyNamesOf<WantedPeriod, WantedFormat>,
  wanted: WantedPeriod,
  format: WantedFormat,
) {
  period = Period(wanted.from, wanted.to)
  stream_sheet(edit out, "decisions.csv", body => {
    var sheet =
      new_sheet(format, ["plan_number", "mode", "decision", "decided_at", "result", "inspected_at"])
    read_batches(
      caller,
      request,
      id,
      state => period.units(state, id),
      (line, units) => {
        for ((_, position), unit) in units { write_decision(edit sheet, line, position, unit) }
        flush(edit sheet, edit body)
      },
    )
  })
}

// A unit that the replay hasn't passed has no mode or time yet, but shows what stations are told.
fn write_decision(edit sheet: csv.Writer, line: Line, position: Position, unit: Unit) {
  write_unit(edit sheet, position, unit, [
    "{unit.plan.number}",
    unit.decision?.run.mode.name else "",
    line.advice(position, unit).name,
    unit.decision.map(decision => "{decision.at}") else "",
    result_word(unit),
    unit.inspection.map(inspection => "{inspection.at}") else "",
  ])
}

// This leaves out what's replayed while the sheet is sent. If the clock was set back, some of those
// switches would be behind the batch that's being read, and the sheet would have a hole.
fn send_switches(
  caller: SignedIn<Text>,
  edit out: Stream,
  request: Request,
  id: Str,
  _: OnlyNamesOf<WantedPeriod, WantedFormat>,
  wanted: WantedPeriod,
  format: WantedFormat,
) {
  period = Period(wanted.from, wanted.to)
  at_start = access.line(database.state(), caller.id, id, :read)
  stream_sheet(edit out, "switches.csv", body => {
    var sheet = new_sheet(format, [
      "plan_number", "from", "to", "reason", "applies_from_position", "decided_at",
    ])
    read_batches(
      caller,
      request,
      id,
      state => period.units_with_switches(state, id),
      (_, units) => {
        for ((_, position), unit) in units {
          if at_start.has_replayed(position) { write_switches(edit sheet, position, unit) }
        }

        flush(edit sheet, edit body)
      },
    )
  })
}

fn write_switches(edit sheet: csv.Writer, position: Position, unit: Unit) {
  decision = unit.decision else panic("only a decision has switches")
  for reason in decision.switches {
    applies_from = if reason is :plan_changed { position } else { position + 1 }
    write_unit(edit sheet, position, unit, [
      "{unit.plan.number}",
      reason.from,
      reason.to,
      reason.name,
      "{applies_from}",
      "{decision.at}",
    ])
  }
}
