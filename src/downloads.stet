// The spreadsheets of a line's decisions and switches.
import error
import server/http { Request, SignedIn, Stream }
import server/verbs { Verbs }
import ./access
import ./period { Period, UnitWalk, WantedPeriod }
import ./production { Line, Position, Unit }
import ./query_names { OnlyNamesOf }
import ./state { database, State, UnitKey }
import ./unit_sheet { UnitSheet, WantedFormat }

pub fn add_routes(edit router: http.Router<Text>) {
  router.any_cpu(group => {
    group.stream("GET /lines/:id/decisions.csv", send_decisions)
    group.stream("GET /lines/:id/switches.csv", send_switches)
  })
}

// Units are read a batch at a time, so memory doesn't grow with the period, and other work gets its
// turns. Each read checks the caller's role again, so that a download ends if they lose it.
pub const batch_size = 1_000

// Passes on the units that `walk` finds in batches, each with the line as it stood just then.
pub fn read_batches(
  caller: SignedIn<Text>,
  request: Request,
  id: Str,
  walk: pure fn(State) -> UnitWalk,
  add: fn(Line, [(UnitKey, Unit)]) fails error.Error,
) {
  var cursor = ""
  loop {
    (line, page) = database.read(request, state => {
      readable = access.line(state, caller.id, id, :read)
      (readable, walk(state).page(cursor, batch_size, (key, unit) => (key, unit)))
    })

    add(line, page.items)
    cursor = page.next else break
  }
}

fn send_decisions(
  caller: SignedIn<Text>,
  edit out: Stream,
  request: Request,
  id: Str,
  _: OnlyNamesOf<WantedPeriod, WantedFormat>,
  wanted: WantedPeriod,
  format: WantedFormat,
) {
  period = Period(wanted)
  unit_sheet.stream(edit out, "decisions.csv", body => {
    var sheet =
      UnitSheet(format, ["plan_number", "mode", "decision", "decided_at", "result", "inspected_at"])
    read_batches(
      caller,
      request,
      id,
      state => period.units(state, id),
      (line, units) => {
        for ((_, position), unit) in units { write_decision(edit sheet, line, position, unit) }
        sheet.flush(edit body)
      },
    )
  })
}

// A unit that the replay hasn't passed has no mode or time yet, but shows what stations are told.
fn write_decision(edit sheet: UnitSheet, line: Line, position: Position, unit: Unit) {
  sheet.add_row(position, unit, [
    "{unit.plan.number}",
    unit.decision?.run.mode.name else "",
    line.advice(position, unit).name,
    unit.decision.map(decision => "{decision.at}") else "",
    unit_sheet.result_word(unit),
    unit.inspection.map(inspection => "{inspection.at}") else "",
  ])
}

// This leaves out what's replayed while the sheet is sent. If the clock was set back, some of those
// switches would be behind the batch that's being read, and the sheet would have a hole.
fn send_switches(
  caller: SignedIn<Text>,
  edit out: Stream,
  request: Request,
  id: Str,
  _: OnlyNamesOf<WantedPeriod, WantedFormat>,
  wanted: WantedPeriod,
  format: WantedFormat,
) {
  period = Period(wanted)
  at_start = access.line(database.state(), caller.id, id, :read)
  unit_sheet.stream(edit out, "switches.csv", body => {
    var sheet = UnitSheet(format, [
      "plan_number", "from", "to", "reason", "applies_from_position", "decided_at",
    ])
    read_batches(
      caller,
      request,
      id,
      state => period.units_with_switches(state, id),
      (_, units) => {
        for ((_, position), unit) in units {
          if at_start.has_replayed(position) { write_switches(edit sheet, position, unit) }
        }

        sheet.flush(edit body)
      },
    )
  })
}

fn write_switches(edit sheet: UnitSheet, position: Position, unit: Unit) {
  decision = unit.decision else panic("only a decision has switches")
  for reason in decision.switches {
    applies_from = if reason is :plan_changed { position } else { position + 1 }
    sheet.add_row(position, unit, [
      "{unit.plan.number}",
      reason.from,
      reason.to,
      reason.name,
      "{applies_from}",
      "{decision.at}",
    ])
  }
}
