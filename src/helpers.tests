// Steps that the scenario tests share. They run the real server on a simulated network, disk and
// clock.
import csv
import json
import server/scenarios { Reply, TestClient, anonymous, as_user, wait, write_bytes_until }
import ./downloads
import ./main

pub fn with_server(scenario: fn()) { scenarios.run(main.main, scenario) }

pub fn sign_up(name: Str) -> TestClient {
  as_user(name).with_login(anonymous().post("/join", "name={name}&password={name}+password", :form))
}

pub fn named(name: Str) -> Text { json.object().put("name", name).finish() }

// Returns the new factory's path.
pub fn add_factory(founder: TestClient, name: Str) -> Text {
  "/factories/{founder.post("/factories", named(name)).text_at("id")}"
}

pub fn give_role(by: TestClient, factory: Str, name: Str, role: Str, query: Str = "") -> Reply {
  by.post("{factory}/people{query}", json.object().put("name", name).put("role", role).finish())
}

// This takes any numbers, so that a test can send bad ones.
pub fn plan(clearance: Int, one_in: Int, watch_run: Int) -> Text {
  json.object()
    .put("clearance", clearance)
    .put("one_in", one_in)
    .put("watch_run", watch_run)
    .finish()
}

// None lifts the limit.
pub fn put_limit(engineer: TestClient, line: Str, ppm: Int?) -> Reply {
  engineer.put("{line}/quality_limit", "\{\"limit_ppm\":{json.encode(ppm)}\}")
}

// Returns the new line's path.
pub fn add_line(engineer: TestClient, factory: Str, settings: Str, name: Str = "Press") -> Text {
  body = "\{\"name\":{json.quote(name)},\"seed\":7,\"plan\":{settings}\}"
  "/lines/{engineer.post("{factory}/lines", body).text_at("id")}"
}

// Returns a client that signs in with a new key for the line.
pub fn add_station(engineer: TestClient, line: Str, name: Str = "gauge") -> TestClient {
  key = engineer.post("{line}/keys", json.object().put("label", name).finish()).text_at("key")
  as_user(name).with_header("authorization", "Bearer {key}")
}

// A factory that has one engineer, one line and one station.
pub data Plant { engineer: TestClient, factory: Text, line: Text, station: TestClient }

pub fn Plant.new(name: Str, settings: Text = plan(2, 4, 2)) -> Plant {
  engineer = sign_up(name)
  factory = add_factory(engineer, "{name} works")
  line = add_line(engineer, factory, settings, "{name} press")
  station = add_station(engineer, line, "{name}-gauge")
  Plant { engineer, factory, line, station }
}

pub fn post_units(station: TestClient, serials: List<Text>) -> Reply {
  station.post("/station/units", json.object().put("serials", serials).finish())
}

data NewResult is json.Json { serial: Text, conforms: Bool? = none, lost: Bool? = none }

fn post_entries(station: TestClient, entries: List<NewResult>) -> Reply {
  station.post("/station/results", json.object().put("results", entries).finish())
}

// Each result is a serial, and whether that unit conforms.
pub fn post_results(station: TestClient, results: List<(Text, Bool)>) -> Reply {
  post_entries(station, results.map(((serial, conforms)) => NewResult { serial, conforms }))
}

pub fn post_losses(station: TestClient, serials: List<Text>) -> Reply {
  post_entries(station, serials.map(serial => NewResult { serial, lost: true }))
}

// Posts a unit and its result for each of `results`, where "." conforms, "x" doesn't and "?" is
// lost, and lets the replay catch up. The serials are "u1", "u2" and so on, from `first`.
pub fn Plant.produce(self, results: Str, first: Int = 1) {
  entries = List.filled_by(results.size, i => match results[i] {
    '?' => NewResult { serial: "u{first + i}", lost: true }
    else => NewResult { serial: "u{first + i}", conforms: results[i] == '.' }
  })

  expect post_units(@station, entries.map(entry => entry.serial)).status() == 200
  expect post_entries(@station, entries).status() == 204
  wait(1s)
}

// Makes a sheet's first batch of units. Their long serials overfill a connection, so the server
// stops after that batch until it has been read.
pub fn Plant.produce_batch(self) -> List<Text> {
  serials: List<Text> = List.filled_by(downloads.batch_size, i => "{i}".pad_end(100, '-'))
  expect post_units(@station, serials).status() == 200
  expect post_results(@station, serials.map(serial => (serial, true))).status() == 204
  wait(1s)
  serials
}

// Asks for a sheet on a connection with this name, and reads none of it.
pub fn start_download(connection: Str, reader: TestClient, path: Str) {
  headers = reader.headers.map(((name, value)) => "{name}: {value}\r\n").join("")
  request = "GET {path} HTTP/1.1\r\nhost: localhost\r\n{headers}\r\n"
  _ = write_bytes_until(connection, request, 0s, _ => true)
  wait(1s)
}

pub fn Plant.status(self) -> Reply { @engineer.get(@line) }

// Lets the replay catch up, and returns the quality report's seven figures.
pub fn report_of(plant: Plant, query: Str = "") -> Text {
  wait(1s)
  reply = plant.engineer.get("{plant.line}/quality?{query}")
  [
    "units", "selected", "selected_lost", "defects_found", "estimated_missed", "defect_ppm",
    "outgoing_ppm",
  ]
    .map(name => reply.json_at(name))
    .join(" ")
}

// Returns each row of a downloaded sheet, as its cells in these columns.
pub fn cells(sheet: Reply, names: List<Text>) -> List<List<Text>> {
  expect sheet.status() == 200
  rows = csv.rows(sheet.body.trim_prefix("\u{feff}"), ',')
  places = names.map(name => rows[0].find(name) else panic("there's no such column"))
  rows[1..].map(row => places.map(place => row[place]))
}

// The same with spaces between a row's cells, and without the marks that are for spreadsheets.
pub fn columns(sheet: Reply, names: List<Text>) -> List<Text> {
  cells(sheet, names).map(row => row.map(cell => csv.unescape_formula(cell)).join(" "))
}
