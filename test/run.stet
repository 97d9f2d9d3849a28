// Runs the built server with real sockets and files: the largest batches of the longest serials, a
// kill while it has a backlog, and then every download.
import exec
import json { Json }
import settings
import tasks
import unix
import web

const batch_size = 1_000
const unit_count = 50_000

data Joined is Json { token: Text }
data Created is Json { id: Text }
data Key is Json { key: Text }
data Status is Json { replayed: Int }
data Inspected is Json { serial: Text, conforms: Bool }
data Comparison is Json { units: Int, different_decisions: Int }

// Starts the server, and waits until it says that it's ready.
fn start() -> exec.Child {
  program = settings.program("PROGRAM") else panic("PROGRAM isn't set")
  options = exec.Start { output: :pipe, error: :inherit, overrides: exec.any_environment() }
  :started(server) = exec.start(program, options) else panic("the server didn't start")
  if Exec.stream(server, :output)?.next() is none { panic("the server didn't start") }
  server
}

fn signed_in(url: Url, take token: Text) -> web.Client {
  web.Client { site: web.site(url), auth: web.bearer_from_secret(token, url), timeout: 2m }
}

fn serial(position: Int) -> Text { position.zero_pad(100) }

fn post_results(station: web.Client, take positions: List<Int>) {
  results = positions.map(at => Inspected { serial: serial(at), conforms: at % 97 != 0 })
  _ = station.post("/station/results", :json(json.object().put("results", results).finish()))
}

// The first unit's result comes last, so that the whole stream is a backlog when this returns.
fn post_backlog(station: web.Client) {
  for first in 1..=unit_count by batch_size {
    positions: List<Int> = List.filled_by(batch_size, i => first + i)
    serials = positions.map(at => serial(at))
    _ = station.post("/station/units", :json(json.object().put("serials", serials).finish()))
    post_results(station, positions.filter(at => at != 1))
  }

  post_results(station, [1])
}

fn wait_for_replay(engineer: web.Client, line: Str) {
  for _ in 0..1_200 {
    if engineer.get_json<Status>("/lines/{line}").replayed == unit_count { return }
    _ = tasks.sleep(100ms)
  }

  panic("the replay didn't finish")
}

fn row_count(engineer: web.Client, path: Url) -> Int { engineer.get(path).text().count("\n") - 1 }

fn check_downloads(engineer: web.Client, line: Str) {
  if row_count(engineer, "/lines/{line}/decisions.csv") != unit_count {
    panic("decisions are lost")
  }

  if row_count(engineer, "/lines/{line}/switches.csv") < 2 { panic("switches are lost") }

  if row_count(engineer, "/lines/{line}/rerun.csv?clearance=50&one_in=10&watch_run=20")
      != unit_count {
    panic("the rerun is short")
  }
}

// A rerun's totals take no time in a simulation, so only here can those overlap.
fn check_reruns(engineer: web.Client, line: Str) {
  path: Url = "/lines/{line}/rerun?clearance=50&one_in=10&watch_run=20"
  expected = Comparison { units: unit_count, different_decisions: 0 }
  if engineer.get_json<Comparison>(path) != expected { panic("the rerun differs from the record") }

  statuses = tasks.map_index(8, _ => engineer.send(path, web.Request {}).status())
  served = statuses.count(status => status == some(200))
  refused = statuses.count(status => status == some(429))
  if served < 2 or refused == 0 or served + refused != 8 { panic("reruns aren't limited to two") }
}

fn main() {
  url = settings.url("URL") else panic("URL isn't set")
  var server = start()
  guest = web.Client { site: web.site(url) }
  joined = guest.post_json<Joined>("/join", `{"name":"ann","password":"a long password"}`)
  engineer = signed_in(url, joined.token)
  factory = engineer.post_json<Created>("/factories", `{"name":"Acme"}`).id
  new_line = `{"name":"Press","seed":7,"plan":{"clearance":50,"one_in":10,"watch_run":20}}`
  line = engineer.post_json<Created>("/factories/{factory}/lines", new_line).id
  key = engineer.post_json<Key>("/lines/{line}/keys", `{"label":"Gauge"}`).key
  post_backlog(signed_in(url, key))

  _ = exec.stop(server, :kill, 0s)
  server = start()
  wait_for_replay(engineer, line)
  check_downloads(engineer, line)
  check_reruns(engineer, line)

  // On Windows, :term is a kill.
  stopped = exec.stop(server, :term, 10s)
  if stopped is not :exited(0) and Process.system() is not :windows {
    panic("the server didn't stop cleanly")
  }
}
