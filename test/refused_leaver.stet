// A factory's last engineer has as many keys as it can hold, and keeps trying to give up her role,
// while another factory's station posts. A change takes no time in a simulation, so only here can
// one hold up another.
import tasks
import web
import ./server { keys_per_line, line_count, Plant }

shared port Refusal = Attempt { end, has_ended }

type Attempt { is_over: Bool = false }

fn Attempt.end(edit self) { @is_over = true }
fn Attempt.has_ended(self) -> Bool { @is_over }

// Returns the longest that the station waits for a decision while this request is being refused.
fn longest_wait(plant: Plant, eve: web.Client, path: Url, request: web.Request) -> Duration {
  (_, longest) = with Refusal = Attempt {} {
    tasks.all(
      () => {
        if eve.send(path, request).status() != some(409) {
          panic("the last engineer wasn't refused")
        }

        Refusal.end()
      },
      () => {
        var slowest = 0s
        while not Refusal.has_ended() {
          start = Clock.monotonic()
          plant.post_units(["{Random.below(1 << 60)}"])
          slowest = max(slowest, Clock.monotonic() - start)
        }

        slowest
      },
    )
  }

  longest
}

// This compares the best of several tries, since the other scripts share the machine.
fn check_refusal(plant: Plant, eve: web.Client, plain: Url, request: web.Request) {
  revoking = plain.add_query_param("keys", "revoke")
  var usual = 1h, with_revoke = 1h
  for _ in 0..7 {
    usual = min(usual, longest_wait(plant, eve, plain, request))
    with_revoke = min(with_revoke, longest_wait(plant, eve, revoking, request))
  }

  if with_revoke > usual * 3 + 100ms {
    panic("a station waited {with_revoke} with keys=revoke, and {usual} without")
  }
}

fn main() {
  running = server.start()
  (plant, eve) = (Plant(), server.sign_up("eve"))
  factory = server.add_factory(eve)
  tasks.each_index(line_count, max_tasks: 32, _ => {
    _ = server.add_keys(eve, server.add_line(eve, factory), keys_per_line)
  })

  people: Url = "/factories/{factory}/people"
  eve_id = server.make_engineer(eve, factory, "eve")
  check_refusal(plant, eve, "/factories/{factory}/people/{eve_id}", web.Request {
    method: "DELETE",
  })

  demotion = web.Request { method: "POST", body: :json(`{"name":"eve","role":"auditor"}`) }
  check_refusal(plant, eve, people, demotion)
  server.stop(running)
}
