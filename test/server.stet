// What the scripts share, to start the built server and to use a line on it.
import exec
import json { Json }
import settings
import system
import tasks
import unix
import web

pub const batch_size = 1_000

// These are as many as a factory may have.
pub const line_count = 1_000
pub const keys_per_line = 100

data Joined is Json { token: Text }
data Created is Json { id: Text }
data Key is Json { key: Text }
data Status is Json { replayed: Int }
data Posted is Json { units: List<Told> }
pub data Told { serial: Text, decision: Text }
pub data Plan is Json { clearance: Int = 1, one_in: Int = 1, watch_run: Int = 1 }
pub data Entry is Json { serial: Text, conforms: Bool? = none, lost: Bool? = none }
pub data Comparison is Json { units: Int, without_result: Int, different_decisions: Int }

pub data Report is Json {
  units: Int,
  selected: Int,
  selected_lost: Int,
  defects_found: Int,
  estimated_missed: Int,
  defect_ppm: Int,
}

// Starts the server, and waits until it says that it's ready.
pub fn start(variables: List<exec.EnvVar> = []) -> exec.Child {
  program = settings.program("PROGRAM") else panic("PROGRAM isn't set")
  options = exec.Start {
    output: :pipe,
    error: :inherit,
    settings: variables,
    overrides: exec.any_environment(),
  }

  :started(server) = exec.start(program, options) else panic("the server didn't start")
  if Exec.stream(server, :output)?.next() is none { panic("the server didn't start") }
  server
}

pub fn stop(take server: exec.Child) {
  // On Windows, :term is a kill.
  stopped = exec.stop(server, :term, 10s)
  if stopped is not :exited(0) and Process.system() is not :windows {
    panic("the server didn't stop cleanly")
  }
}

pub fn kill_and_restart(take server: exec.Child) -> exec.Child {
  _ = exec.stop(server, :kill, 0s)
  start()
}

fn server_url() -> Url { settings.url("URL") else panic("URL isn't set") }

fn signed_in(take token: Text) -> web.Client {
  url = server_url()
  web.Client { site: web.site(url), auth: web.bearer_from_secret(token, url), timeout: 2m }
}

pub fn sign_up(name: Str) -> web.Client {
  guest = web.Client { site: web.site(server_url()) }
  account = json.object().put("name", name).put("password", "a long password").finish()
  signed_in(guest.post_json<Joined>("/join", account).token)
}

// Returns the new factory's id.
pub fn add_factory(founder: web.Client) -> Text {
  founder.post_json<Created>("/factories", `{"name":"Acme"}`).id
}

// Returns the id of the account that has this name.
pub fn make_engineer(by: web.Client, factory: Str, name: Str) -> Text {
  new_role = json.object().put("name", name).put("role", "engineer").finish()
  by.post_json<Created>("/factories/{factory}/people", new_role).id
}

// Returns the new line's id.
pub fn add_line(engineer: web.Client, factory: Str, plan: Plan = Plan {}) -> Text {
  new_line = json.object().put("name", "Press").put("seed", 7).put("plan", plan).finish()
  engineer.post_json<Created>("/factories/{factory}/lines", new_line).id
}

pub fn add_station(engineer: web.Client, line: Str) -> web.Client {
  signed_in(engineer.post_json<Key>("/lines/{line}/keys", `{"label":"Gauge"}`).key)
}

// Returns the station of the last key.
pub fn add_keys(engineer: web.Client, line: Str, count: Int) -> web.Client {
  for _ in 1..count { _ = add_station(engineer, line) }
  add_station(engineer, line)
}

// A factory that has one engineer, one line and one station.
pub data Plant { engineer: web.Client, factory: Text, line: Text, station: web.Client }

pub fn Plant.new(plan: Plan = Plan {}) -> Plant {
  engineer = sign_up("ann")
  factory = add_factory(engineer)
  line = add_line(engineer, factory, plan)
  Plant { engineer, factory, line, station: add_station(engineer, line) }
}

pub fn Plant.post_units(self, serials: List<Text>) -> ignorable List<Told> {
  @station.post_json<Posted>("/station/units", json.object().put("serials", serials).finish()).units
}

pub fn Plant.post_results(self, results: List<Entry>) {
  _ = @station.post("/station/results", :json(json.object().put("results", results).finish()))
}

pub fn Plant.wait_for_replay(self, unit_count: Int) {
  for _ in 0..1_200 {
    if @engineer.get_json<Status>("/lines/{@line}").replayed == unit_count { return }
    _ = tasks.sleep(100ms)
  }

  panic("the replay didn't finish")
}

pub fn Plant.report(self) -> Report { @engineer.get_json<Report>("/lines/{@line}/quality") }

fn Plan.added_to(self, path: Url) -> Url {
  path
    .add_query_param("clearance", "{@clearance}")
    .add_query_param("one_in", "{@one_in}")
    .add_query_param("watch_run", "{@watch_run}")
}

pub fn Plant.rerun_path(self, plan: Plan) -> Url { plan.added_to("/lines/{@line}/rerun") }

pub fn Plant.rerun(self, plan: Plan) -> Comparison {
  @engineer.get_json<Comparison>(@rerun_path(plan))
}

pub fn Plant.count_decisions(self) -> Int { @count_rows("/lines/{@line}/decisions.csv") }
pub fn Plant.count_switches(self) -> Int { @count_rows("/lines/{@line}/switches.csv") }

pub fn Plant.count_rerun_rows(self, plan: Plan) -> Int {
  @count_rows(plan.added_to("/lines/{@line}/rerun.csv"))
}

// Counts the rows below a sheet's heading as they arrive, since it may be too long to hold.
fn Plant.count_rows(self, path: Url) -> Int {
  var sheet = @engineer.open(path, web.Request { max_body: system.no_limit })
  var piece = List<u8>(), line_ends = 0
  while sheet.next(edit piece) { line_ends += piece.count(byte => byte == '\n') }
  line_ends - 1
}
