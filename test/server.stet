// What the scripts share, to start the built server and to use a line on it.
import exec
import json { Json }
import settings
import tasks
import web

pub const batch_size = 1_000

// These are as many as a factory may have.
pub const line_count = 1_000
pub const keys_per_line = 100

data Joined is Json { token: Text }
data Created is Json { id: Text }
data Key is Json { key: Text }
data Status is Json { replayed: Int }
pub data Inspected { serial: Text, conforms: Bool? = none, lost: Bool? = none }
pub Inspected is Json

// Starts the server, and waits until it says that it's ready.
pub fn start(variables: List<exec.EnvVar> = []) -> exec.Child {
  program = settings.program("PROGRAM") else panic("PROGRAM isn't set")
  options = exec.Start {
    output: :pipe,
    error: :inherit,
    settings: variables,
    overrides: exec.any_environment(),
  }

  :started(server) = exec.start(program, options) else panic("the server didn't start")
  if Exec.stream(server, :output)?.next() is none { panic("the server didn't start") }
  server
}

fn server_url() -> Url { settings.url("URL") else panic("URL isn't set") }

fn signed_in(take token: Text) -> web.Client {
  url = server_url()
  web.Client { site: web.site(url), auth: web.bearer_from_secret(token, url), timeout: 2m }
}

pub fn sign_up(name: Str) -> web.Client {
  guest = web.Client { site: web.site(server_url()) }
  account = json.object().put("name", name).put("password", "a long password").finish()
  signed_in(guest.post_json<Joined>("/join", account).token)
}

// Returns the new line's id.
pub fn add_line(
  engineer: web.Client,
  factory: Str,
  clearance: Int,
  one_in: Int,
  watch_run: Int,
) -> Text {
  plan = json.object().put("clearance", clearance).put("one_in", one_in).put("watch_run", watch_run)
  new_line = json.object().put("name", "Press").put("seed", 7).object("plan", plan).finish()
  engineer.post_json<Created>("/factories/{factory}/lines", new_line).id
}

pub fn add_station(engineer: web.Client, line: Str) -> web.Client {
  signed_in(engineer.post_json<Key>("/lines/{line}/keys", `{"label":"Gauge"}`).key)
}

// Returns the station of the last key.
pub fn add_keys(engineer: web.Client, line: Str, count: Int) -> web.Client {
  for _ in 1..count { _ = add_station(engineer, line) }
  add_station(engineer, line)
}

// A factory that has one engineer, one line and one station.
pub data Plant { engineer: web.Client, factory: Text, line: Text, station: web.Client }

pub fn Plant.new(clearance: Int, one_in: Int, watch_run: Int) -> Plant {
  engineer = sign_up("ann")
  factory = engineer.post_json<Created>("/factories", `{"name":"Acme"}`).id
  line = add_line(engineer, factory, clearance, one_in, watch_run)
  Plant { engineer, factory, line, station: add_station(engineer, line) }
}

pub fn Plant.post_units(self, serials: List<Text>) {
  _ = @station.post("/station/units", :json(json.object().put("serials", serials).finish()))
}

pub fn Plant.post_results(self, results: List<Inspected>) {
  _ = @station.post("/station/results", :json(json.object().put("results", results).finish()))
}

pub fn Plant.wait_for_replay(self, unit_count: Int) {
  for _ in 0..1_200 {
    if @engineer.get_json<Status>("/lines/{@line}").replayed == unit_count { return }
    _ = tasks.sleep(100ms)
  }

  panic("the replay didn't finish")
}
