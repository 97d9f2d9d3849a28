// The routes that a line's stations call. A station's key says which line it's on.
import error
import json { Json }
import server/http { Request, Response, SignedIn }
import server/rules
import server/slots
import server/verbs { Verbs }
import ./access
import ./intake
import ./paging { PageSize }
import ./production { Advice, ReportedFinding, Line, Position, Serial, Unit }
import ./sampling { Finding }
import ./state { database, State }

pub fn add_routes(edit router: http.Router<Text>) {
  options = http.Options { caller_kinds: ["team_key"], max_body: 1 << 20 }
  router.with(options, group => {
    group.read("GET /station", show_line)
    group.write("POST /station/units", add_units)
    group.read("GET /station/units", show_unit)
    group.read("GET /station/selections", list_selections)
    group.write("POST /station/results", add_findings)
  })
}

data StationView is Json { line: Text, name: Text, next_position: Int }

fn show_line(caller: SignedIn<Text>, request: Request) -> StationView {
  id = access.station_line(caller)
  database.read(request, state => {
    line = state.line(id)
    StationView { line: id, name: line.name, next_position: line.next_position }
  })
}

// A unit that's still to be posted has no serial.
data UnitView { position: Int, serial: Text?, decision: Advice, conforms: Bool?, lost: Bool }
UnitView is Json { writes_null = true }

fn view(line: Line, position: Position, unit: Unit?) -> UnitView {
  finding = unit?.reported?.finding
  UnitView {
    position,
    serial: unit?.serial,
    decision: line.advice(position, unit),
    conforms: match finding {
      some(:conforming) => true
      some(:defect) => false
      some(:lost) | none => none
    },
    lost: finding is some(:lost),
  }
}

// Whether a station is told what's settled about this unit. `State.rules` proves that that stands.
spec fn UnitView.is_true_of(self, state: State, id: Str) -> Bool {
  is_its_serial = @serial is none or @serial == state.units.row((id, @position))?.serial
  @position >= 1 and is_its_serial and match @decision {
    :pull => state.settled(id, @position) == true
    :pass => state.settled(id, @position) == false
    :hold => state.settled(id, @position) is none
  }
}

// Other writers wait while a batch is saved, so its size is limited.
const max_batch = 1_000

// The store saves changes in the order that they come, so a factory that uploads a backlog from
// many lines would put all of those batches ahead of everyone else's. This lets only a batch's
// worth through for each factory at a time, and gives the factories turns.
fn in_turn(batch_size: Size, save: fn() -> Response fails error.Error) -> Response {
  saved = slots.run_when_free_by_size(
    "station posts",
    batch_size + 1,
    4 * max_batch,
    20s,
    max_per_tenant: max_batch + 1,
    save,
  )
  saved else fail error.with_retry_after(error.unavailable("a post got no turn", code: "busy"), 5s)
}

type Serials = List<Serial> where it.size <= max_batch
data NewUnits is Json { serials: Serials }

// `repeated` has the serials that the line already had.
data PostedUnits is Json { units: List<UnitView>, repeated: List<Text> }

fn add_units(caller: SignedIn<Text>, request: Request, new: NewUnits) -> Response {
  id = access.station_line(caller)

  // A stored reply could have a `hold` that's since been settled. Serials make a repeat safe
  // anyway.
  station = rules.caller(caller).ignore_idempotency_key()
  in_turn(new.serials.size, () => database.write(request, station, (state, tx) => {
    http.json_of(200, save_units(edit state, id, new.serials, tx.now))
  }))
}

fn save_units(edit state: State, id: Str, serials: [Serial], now: Moment) -> PostedUnits {
  claim state.has_settings_of(old state)
  claim if old state.is_valid() { state.is_valid() and state.adds_to(old state) }
  claim if old state.is_valid() {
    every told in result.units { told.is_true_of(state, id) }
  }

  var posted = PostedUnits { units: [], repeated: [] }
  for serial in serials {
    invariant if old state.is_valid() { state.is_valid() and state.adds_to(old state) }
    invariant if old state.is_valid() {
      every told in posted.units { told.is_true_of(state, id) }
    }

    invariant state.has_settings_of(old state)

    (position, is_new) = intake.add_unit(edit state, id, serial, now)
    unit = state.units.get((id, position)) else panic("the unit was just saved")
    posted.units.push(view(state.line(id), position, unit))
    if not is_new { posted.repeated.push(serial) }
  }

  posted
}

data WantedUnit is http.Query { serial: Serial }

fn show_unit(caller: SignedIn<Text>, request: Request, wanted: WantedUnit) -> UnitView {
  id = access.station_line(caller)
  database.read(request, state => find_unit(state, id, wanted.serial))
}

fn find_unit(state: State, id: Str, serial: Str) -> UnitView {
  claim if succeeds { result.is_true_of(state, id) }

  (position, unit) = error.found(state.unit(id, serial))
  view(state.line(id), position, unit)
}

data WantedUnits is http.Query { from: Position?, limit: PageSize = 100 }
data Selections is Json { units: List<UnitView> }

fn list_selections(caller: SignedIn<Text>, request: Request, wanted: WantedUnits) -> Selections {
  id = access.station_line(caller)
  database.read(request, state => Selections { units: selections_of(state, id, wanted) })
}

// Lists units in order, by default from the first that the replay hasn't passed. The list goes on
// into those that are still to be posted, for as long as their decisions are known.
fn selections_of(state: State, id: Str, wanted: WantedUnits) -> List<UnitView> {
  claim if state.is_valid() {
    every told in result { told.is_true_of(state, id) }
  }

  // Leaving out a coming unit would hold it too, so the list only ends early at an unsettled one.
  claim if state.is_valid() and result.size < wanted.limit {
    first = max(wanted.from else 1, state.line(id).next_position)
    state.settled(id, first + result.count(told => told.serial is none)) is none
  }

  line = state.line(id)
  from = wanted.from else line.progress.run.next
  posted = state.units.all().under(id).from((id, from)).limit(wanted.limit).to_list()
  prove every ((line_id, position), unit) in posted {
    line_id == id and state.units.row((id, position)) == unit
  }

  var units = posted.map((((_, position), unit)) => view(line, position, unit))
  first_coming = max(from, line.next_position)
  for ahead in 0..wanted.limit - posted.size {
    invariant units.size == posted.size + ahead
      and units.count(told => told.serial is none) == ahead

    coming = view(line, first_coming + ahead, none)
    if coming.decision is :hold { break }
    units.push(coming)
  }

  units
}

data Entry { serial: Serial, conforms: Bool?, lost: Bool? }
type Entries = List<Entry> where it.size <= max_batch
data NewFindings is Json { results: Entries }

// An entry has either `conforms` or `lost: true`. `index` is its place in the batch.
fn Entry.finding(self, index: Int) -> Finding {
  match (@conforms, @lost) {
    (some(true), none) => :conforming
    (some(false), none) => :defect
    (none, some(true)) => :lost
    (none, none) =>
      fail error.with_field(error.bad_request("is needed"), "results[{index}].conforms")
    (_, some(_)) => fail error.with_field(
      error.bad_request("must be true, and sent without conforms"),
      "results[{index}].lost",
    )
  }
}

fn add_findings(caller: SignedIn<Text>, request: Request, new: NewFindings) -> Response {
  findings = List.filled_by(new.results.size, index => new.results[index].finding(index))
  id = access.station_line(caller)
  in_turn(new.results.size, () => database.write(request, caller, (state, tx) => {
    spec before = state
    for index, Entry { serial, .. } in new.results {
      invariant if before.is_valid() { state.is_valid() and state.adds_to(before) }
      invariant state.has_settings_of(before)

      reported = ReportedFinding { finding: findings[index], at: tx.now }
      intake.add_finding(edit state, id, serial, reported) catch refusal {
        fail refused(refusal, index)
      }
    }

    http.empty(204)
  }))
}

fn refused(refusal: intake.Refusal, index: Int) -> error.Error {
  match refusal {
    :unknown_serial => error.new(404, "results[{index}] has no unit.", code: "{refusal}")
    :different_result =>
      error.conflict("results[{index}] contradicts the record.", code: "{refusal}")
  }
}
