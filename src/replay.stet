// The background job that replays each line's units against its plan.
//
// The queue is only in memory, so what's saved is each line's `needs_replay`, which a station's
// post sets in its own change. A dispatcher queues a short turn for each such line, and a turn
// saves its decisions together with the line's progress. After a crash, the work goes on from
// there.
import runtime
import tasks
import server/rules
import server/store
import server/work_queue
import ./production { Line, Position, Unit }
import ./state { database, has_moved_on, State }

// A turn holds up every other writer, so it's kept to a few milliseconds.
const units_per_turn = 200
const worker_count = 4
const dispatch_interval = 10ms
const retry_delay = 1s

// Decides up to `limit` of the line's units, and stops early at one that's waiting for its result.
pub fn replay_units(edit state: State, id: Str, now: Moment, limit: Int) {
  claim if old state.is_valid() { state.is_valid() and state.adds_to(old state) }

  // A turn keeps to its limit, and falls short of it only if there's nothing more that it can do.
  claim if old state.is_valid() and limit >= 0 {
    (old state).lines.row(id) is some(was)
      and state.lines.row(id) is some(line)
      and line.progress.run.next <= was.progress.run.next + limit
      and (line.progress.run.next == was.progress.run.next + limit or not line.needs_replay)
  }

  var line = state.line(id)
  line.waiting_for = none
  spec start = line
  for done in 0..limit {
    // The line is only saved at the end, so these are about `line` and not the state's copy of it.
    invariant identical(line, Line { ..start, progress: line.progress })
    invariant line.seed() == start.seed()
    invariant every other: Text, position: Int {
      other == id or state.units.row((other, position)) == (old state).units.row((other, position))
    }

    invariant if old state.is_valid() {
      line.progress.run.next == start.progress.run.next + done
        and has_moved_on(start, line)
        and state.holds_record(id, line)
        and state.keeps_units_of(old state)
        and every position: Position {
          if (old state).settled(id, position) is some(is_selected) {
            line.settled(position, state.units.row((id, position))) == is_selected
          }
        }
    }

    key = (id, line.progress.run.next)
    unit = state.units.get(key) else break
    decision = line.progress.replay(unit, now) else {
      line.waiting_for = unit.serial
      break
    }

    state.units.put(key, Unit { ..unit, decision })
  }

  line.needs_replay = line.waiting_for is none and line.progress.run.next < line.next_position
  state.lines.put(id, line)
}

// Each job is a line's id. The queue gives the next free worker to the factory that has fewest.
locked port Turns = work_queue.Queue<Text, ()>

// The lines that have a turn queued or under way, so that a line doesn't pile them up. Two turns at
// once would be harmless, since each is one change.
shared port Dispatched = DispatchedLines { reserve, retry_at, finish }
type DispatchedLines { turns: Map<Text, Turn> = Map() }
type Turn = queued | retry_at(MonotonicTime)

fn DispatchedLines.reserve(edit self, id: Str, now: MonotonicTime) -> Bool {
  match @turns.get(id) {
    some(:queued) => return false
    some(:retry_at(time)) if now < time => return false
    some(:retry_at(_)) | none => @turns[id] = :queued
  }

  true
}

fn DispatchedLines.retry_at(edit self, id: Str, time: MonotonicTime) {
  @turns[id] = :retry_at(time)
}

fn DispatchedLines.finish(edit self, id: Str) { _ = @turns.swap_remove(id) }

fn take_turn(id: Text) {
  // This comes first, so that the line is tried again whether the turn fails or panics.
  Dispatched.retry_at(id, Clock.monotonic() + retry_delay)
  database.change(
    rules.no_caller(),
    (state, tx) => replay_units(edit state, id, tx.now, units_per_turn),
  )
  Dispatched.finish(id)
}

fn has_work() -> Bool {
  database.state().lines.all_by(it => it.needs_replay).count() > 0
}

fn queue_turns() {
  state = database.state()
  now = Clock.monotonic()
  for id in state.lines.all_by(it => it.needs_replay).keys() {
    if not Dispatched.reserve(id, now) { continue }
    runtime.set_tenant(state.factory(state.line(id).factory).number)
    work_queue.add(Turns, id) catch _ {
      Dispatched.retry_at(id, now + retry_delay)  // The queue is full.
    }
  }
}

fn dispatch() {
  while store.on_sync.wait_until(forever, has_work) {
    queue_turns()
    if tasks.sleep(dispatch_interval) is not :woke { return }
  }
}

// Runs until the server stops.
pub fn run() {
  with Turns = work_queue.new(100_000), Dispatched = DispatchedLines {} {
    _ = tasks.all(
      () => tasks.each_index(worker_count, _ => work_queue.worker(Turns, take_turn)),
      () => dispatch(),
    )
  }
}
