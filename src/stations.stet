// The routes that a line's stations call. A station's key says which line it's on.
import error
import json { Json }
import server/http { Request, Response, SignedIn }
import server/slots
import server/verbs { Verbs }
import ./access
import ./intake
import ./paging { PageSize }
import ./production { Advice, Inspection, Line, Position, Serial, Unit }
import ./state { database }

pub fn add_routes(edit router: http.Router<Text>) {
  options = http.Options { caller_kinds: ["team_key"], max_body: 1 << 20 }
  router.with(options, group => {
    group.read("GET /station", show_line)
    group.write("POST /station/units", add_units)
    group.read("GET /station/units", show_unit)
    group.read("GET /station/selections", list_selections)
    group.write("POST /station/results", add_results)
  })
}

data StationView is Json { line: Text, name: Text, next_position: Int }

fn show_line(caller: SignedIn<Text>, request: Request) -> StationView {
  id = access.station_line(caller)
  database.read(request, state => {
    line = state.line(id)
    StationView { line: id, name: line.name, next_position: line.next_position }
  })
}

// A unit that's still to be posted has no serial.
data UnitView { position: Int, serial: Text?, decision: Advice, conforms: Bool? }
UnitView is Json { writes_null = true }

fn view(line: Line, position: Position, unit: Unit?) -> UnitView {
  UnitView {
    position,
    serial: unit?.serial,
    decision: line.advice(position, unit),
    conforms: unit?.inspection?.conforms,
  }
}

// Other writers wait while a batch is saved, so its size is limited.
const max_batch = 1_000

// The store saves changes in the order that they come, so a factory that uploads a backlog from
// many lines would put all of those batches ahead of everyone else's. This lets only a batch's
// worth through for each factory at a time, and gives the factories turns.
fn in_turn(batch_size: Size, save: fn() -> Response fails error.Error) -> Response {
  saved = slots.run_when_free_by_size(
    "station posts",
    batch_size + 1,
    4 * max_batch,
    20s,
    max_per_tenant: max_batch + 1,
    save,
  )
  saved else fail error.with_retry_after(error.unavailable("a post got no turn", code: "busy"), 5s)
}

type Serials = List<Serial> where it.size <= max_batch
data NewUnits is Json { serials: Serials }

// `repeated` has the serials that the line already had.
data PostedUnits is Json { units: List<UnitView>, repeated: List<Text> }

fn add_units(caller: SignedIn<Text>, request: Request, new: NewUnits) -> Response {
  id = access.station_line(caller)
  in_turn(new.serials.size, () => database.write(request, caller, (state, tx) => {
    var posted = PostedUnits { units: [], repeated: [] }
    spec before = state
    for serial in new.serials {
      invariant if before.is_valid() { state.is_valid() and state.adds_to(before) }
      invariant every line: Text { state.lines.row(line)?.plan == before.lines.row(line)?.plan }

      (position, is_new) = intake.add_unit(edit state, id, serial, tx.now)
      unit = state.units.get((id, position)) else panic("the unit was just saved")
      posted.units.push(view(state.line(id), position, unit))
      if not is_new { posted.repeated.push(serial) }
    }

    http.json_of(200, posted)
  }))
}

data WantedUnit is http.Query { serial: Serial }

fn show_unit(caller: SignedIn<Text>, request: Request, wanted: WantedUnit) -> UnitView {
  id = access.station_line(caller)
  database.read(request, state => {
    (position, unit) = error.found(state.unit(id, wanted.serial))
    view(state.line(id), position, unit)
  })
}

data WantedUnits is http.Query { from: Position?, limit: PageSize = 100 }
data Selections is Json { units: List<UnitView> }

// Lists units in order, by default from the first that the replay hasn't passed. The list goes on
// into those that are still to be posted, for as long as their decisions are known.
fn list_selections(caller: SignedIn<Text>, request: Request, wanted: WantedUnits) -> Selections {
  id = access.station_line(caller)
  database.read(request, state => {
    line = state.line(id)
    from = wanted.from else line.progress.run.next
    posted = state.units.all().under(id).from((id, from)).limit(wanted.limit).to_list()
    var units = posted.map((((_, position), unit)) => view(line, position, unit))
    while units.size < wanted.limit {
      coming = view(line, from + units.size, none)
      if coming.decision is :hold { break }
      units.push(coming)
    }

    Selections { units }
  })
}

data NewResult { serial: Serial, conforms: Bool }
type Results = List<NewResult> where it.size <= max_batch
data NewResults is Json { results: Results }

fn add_results(caller: SignedIn<Text>, request: Request, new: NewResults) -> Response {
  id = access.station_line(caller)
  in_turn(new.results.size, () => database.write(request, caller, (state, tx) => {
    spec before = state
    for index, NewResult { serial, conforms } in new.results {
      invariant if before.is_valid() { state.is_valid() and state.adds_to(before) }
      invariant every line: Text { state.lines.row(line)?.plan == before.lines.row(line)?.plan }

      intake.add_result(edit state, id, serial, Inspection { conforms, at: tx.now }) catch refusal {
        fail refused(refusal, index)
      }
    }

    http.empty(204)
  }))
}

fn refused(refusal: intake.Refusal, index: Int) -> error.Error {
  match refusal {
    :unknown_serial => error.new(404, "results[{index}] has no unit.", code: "{refusal}")
    :different_result =>
      error.conflict("results[{index}] contradicts the record.", code: "{refusal}")
  }
}
