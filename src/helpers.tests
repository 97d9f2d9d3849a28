// Steps that the scenario tests share. They run the real server on a simulated network, disk and
// clock.
import csv
import json
import server/scenarios {
  Reply, TestClient, anonymous, as_user, move_clock, wait, write_bytes_until,
}
import ./main
import ./reading { batch_size }
import ./sampling { Finding }

pub fn with_server(scenario: fn()) { scenarios.run(main.main, scenario) }

pub fn server_time() -> Moment { Moment.from_ms(scenarios.checkpoint().at) }

pub fn sign_up(name: Str) -> TestClient {
  as_user(name).with_login(anonymous().post("/join", "name={name}&password={name}+password", :form))
}

pub fn named(name: Str) -> Text { json.object().put("name", name).finish() }

// Returns the new factory's path.
pub fn add_factory(founder: TestClient, name: Str) -> Text {
  "/factories/{founder.post("/factories", named(name)).text_at("id")}"
}

pub fn give_role(by: TestClient, factory: Str, name: Str, role: Str, query: Str = "") -> Reply {
  by.post("{factory}/people{query}", json.object().put("name", name).put("role", role).finish())
}

// This takes any numbers, so that a test can send bad ones.
pub fn plan(clearance: Int, one_in: Int, watch_run: Int) -> Text {
  json.object()
    .put("clearance", clearance)
    .put("one_in", one_in)
    .put("watch_run", watch_run)
    .finish()
}

// None lifts the limit.
pub fn put_limit(engineer: TestClient, line: Str, ppm: Int?) -> Reply {
  engineer.put("{line}/quality_limit", "\{\"limit_ppm\":{json.encode(ppm)}\}")
}

pub fn new_line(name: Str, settings: Str, seed: Int = 7) -> Text {
  "\{\"name\":{json.quote(name)},\"seed\":{seed},\"plan\":{settings}\}"
}

// Returns the new line's path.
pub fn add_line(engineer: TestClient, factory: Str, settings: Str, name: Str = "Press") -> Text {
  "/lines/{engineer.post("{factory}/lines", new_line(name, settings)).text_at("id")}"
}

// Returns a client that signs in with a new key for the line.
pub fn add_station(engineer: TestClient, line: Str, name: Str = "gauge") -> TestClient {
  key = engineer.post("{line}/keys", json.object().put("label", name).finish()).text_at("key")
  as_user(name).with_header("authorization", "Bearer {key}")
}

// A factory that has one engineer, one line and one station.
pub data Plant { engineer: TestClient, factory: Text, line: Text, station: TestClient }

pub fn Plant.new(name: Str, settings: Text = plan(2, 4, 2)) -> Plant {
  engineer = sign_up(name)
  factory = add_factory(engineer, "{name} works")
  line = add_line(engineer, factory, settings, "{name} press")
  station = add_station(engineer, line, "{name}-gauge")
  Plant { engineer, factory, line, station }
}

// Returns serials such as "u1" and "u2", for the positions from `first` through `last`.
pub fn numbered(first: Int, last: Int) -> List<Text> {
  List.filled_by(last - first + 1, i => "u{first + i}")
}

pub fn post_units(station: TestClient, serials: List<Text>) -> Reply {
  station.post("/station/units", json.object().put("serials", serials).finish())
}

// Each entry is JSON, so that a test can send bad ones.
pub fn post_entries(station: TestClient, entries: List<Text>) -> Reply {
  station.post("/station/results", "\{\"results\":[{entries.join(",")}]\}")
}

fn entry(serial: Str, finding: Finding) -> Text {
  unit = json.object().put("serial", serial)
  match finding {
    :conforming => unit.put("conforms", true).finish()
    :defect => unit.put("conforms", false).finish()
    :lost => unit.put("lost", true).finish()
  }
}

// Each result is a serial, and whether that unit conforms.
pub fn post_results(station: TestClient, results: List<(Text, Bool)>) -> Reply {
  post_entries(station, results.map(((serial, conforms)) => {
    entry(serial, if conforms { :conforming } else { :defect })
  }))
}

pub fn post_losses(station: TestClient, serials: List<Text>) -> Reply {
  post_entries(station, serials.map(serial => entry(serial, :lost)))
}

fn Plant.report_findings(self, serials: List<Text>, finding_at: fn(Int) -> Finding) {
  entries: List<Text> = List.filled_by(serials.size, i => entry(serials[i], finding_at(i)))
  expect post_entries(@station, entries).status() == 204
}

// Posts these units and then their findings, and lets the replay catch up.
fn Plant.produce_units(self, serials: List<Text>, finding_at: fn(Int) -> Finding) {
  expect post_units(@station, serials).status() == 200
  @report_findings(serials, finding_at)
  wait(1s)
}

// Tests write a stream of units as marks, where "." conforms, "x" is a defect and "?" is lost.
pub table finding_of(mark: u8) -> Finding {
  '.'  => :conforming
  '?'  => :lost
  else => :defect
}

// Produces a unit for each mark, with serials that are numbered from `first`.
pub fn Plant.produce(self, marks: Str, first: Int = 1) {
  @produce_units(numbered(first, first + marks.size - 1), i => finding_of(marks[i]))
}

pub fn Plant.produce_conforming(self, serials: List<Text>) {
  @produce_units(serials, _ => :conforming)
}

// Makes a sheet's first batch of units. Their long serials overfill a connection, so the server
// stops after that batch until it has been read.
pub fn Plant.produce_batch(self) -> List<Text> {
  serials: List<Text> = List.filled_by(batch_size, i => "{i}".pad_end(100, '-'))
  @produce_conforming(serials)
  serials
}

// Leaves the line waiting for u1. By time, that's in a period's first batch and u2 is in its
// second, so one turn of the replay between those two reads is enough to decide both.
pub fn Plant.hold_across_batches(self) {
  _ = post_units(@station, ["u1"])
  move_clock(48h)
  @produce(".", first: 2)
  move_clock(-24h)
  @produce(".".repeat(batch_size), first: 3)
}

// A unit for a test to draw. A late one is posted while the clock is a day ahead.
pub data Made { finding: Finding, is_reported_if_passed: Bool, is_late: Bool }

// Posts the units one at a time and some of their findings, including all that the line waits for.
// Returns a time that divides the late units from the others.
pub fn Plant.make(self, made: [Made]) -> Moment {
  divide = server_time() + 12h
  for i, serial in numbered(1, made.size) {
    Made { finding, is_reported_if_passed, is_late } = made[i]
    if is_late { move_clock(24h) }
    decision = post_units(@station, [serial]).text_at("units.0.decision")
    if is_reported_if_passed or decision == "pull" { @report_findings([serial], _ => finding) }
    wait(100ms)
    if is_late { move_clock(-24h) }
  }

  expect @status().int_at("replayed") == made.size
  divide
}

// Posts every finding, including those that `make` left out.
pub fn Plant.report_all(self, made: [Made]) {
  @report_findings(numbered(1, made.size), i => made[i].finding)
}

// Asks for a sheet on a connection with this name, and reads none of it.
pub fn start_download(connection: Str, reader: TestClient, path: Str) {
  headers = reader.headers.map(((name, value)) => "{name}: {value}\r\n").join("")
  request = "GET {path} HTTP/1.1\r\nhost: localhost\r\n{headers}\r\n"
  _ = write_bytes_until(connection, request, 0s, _ => true)
  wait(1s)
}

pub fn Plant.status(self) -> Reply { @engineer.get(@line) }

// Lets the replay catch up, and returns the quality report's seven figures.
pub fn report_of(plant: Plant, query: Str = "") -> Text {
  wait(1s)
  reply = plant.engineer.get("{plant.line}/quality?{query}")
  [
    "units", "selected", "selected_lost", "defects_found", "estimated_missed", "defect_ppm",
    "outgoing_ppm",
  ]
    .map(name => reply.json_at(name))
    .join(" ")
}

pub data ParsedSheet { heading: List<Text>, rows: List<List<Text>> }

pub fn parse_sheet(sheet: Reply) -> ParsedSheet {
  expect sheet.status() == 200
  var rows = csv.rows(sheet.body.trim_prefix("\u{feff}"), ',')
  heading = rows.remove(0)
  ParsedSheet { heading, rows }
}

// Returns each row of a downloaded sheet, as its cells in these columns.
pub fn cells(sheet: Reply, names: List<Text>) -> List<List<Text>> {
  ParsedSheet { heading, rows } = parse_sheet(sheet)
  places = names.map(name => heading.find(name) else panic("there's no such column"))
  rows.map(row => places.map(place => row[place]))
}

// The same with spaces between a row's cells, and without the marks that are for spreadsheets.
pub fn columns(sheet: Reply, names: List<Text>) -> List<Text> {
  cells(sheet, names).map(row => row.map(cell => csv.unescape_formula(cell)).join(" "))
}
