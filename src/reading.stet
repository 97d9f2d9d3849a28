// Reads any number of a line's units, for a sheet, a rerun or a quality report. They're read a
// batch at a time, so memory doesn't grow with the period, and other work gets its turns.
//
// That can take minutes, so each batch of units checks that its reader still has a role.
import error
import server/http { Request, SignedIn }
import server/slots
import ./access
import ./period { Period, UnitWalk }
import ./production { Decision, Line, Position, Unit }
import ./state { database, State, UnitKey }

pub const batch_size = 1_000

// For a route that adds up a period. That may have millions of units, which the default limits on a
// request would cut short.
pub const long_read_limits = http.Options { cpu: 60s, time_limit: 10m }

// One request's reading of one line. `at_start` is the line as it stood when that began.
pub type Reading { request: read Request, user: Str, line_id: Str, at_start: Line }

// Fails unless the caller may read the line.
pub fn Reading.new(caller: SignedIn<Text>, request: Request, line_id: Str) -> Reading {
  at_start = access.line(database.state(), caller.id, line_id, :read)
  Reading { request, user: caller.id, line_id, at_start }
}

const reruns_per_factory = slots.Limit { name: "reruns", max_per_key: 2 }

// Does the work as one of the factory's reruns, or fails if it has no more to spare.
pub fn Reading.as_rerun(self, work: fn() fails error.Error) {
  if slots.try_run(reruns_per_factory, @at_start.factory, work) is none {
    fail error.new(429, "The factory already has two reruns going.", code: "too_many_reruns")
  }
}

// Whether the replay had passed this unit when the reading began. The replay goes on between
// batches, and if the clock was set back, it may decide units on both sides of the one that's being
// read. So taking every unit that has a decision could leave a hole.
fn Reading.was_replayed(self, position: Int) -> Bool { @at_start.has_replayed(position) }

// Passes on the units that `walk` finds in batches, each with the line as it stood just then.
pub fn Reading.all_by_time(
  self,
  walk: pure fn(State) -> UnitWalk,
  add: fn(Line, take List<(UnitKey, Unit)>) fails error.Error,
) {
  var cursor = ""
  loop {
    (line, page) = database.read(@request, state => {
      readable = access.line(state, @user, @line_id, :read)
      (readable, walk(state).page(cursor, batch_size, (key, unit) => (key, unit)))
    })

    add(line, take page.items)
    cursor = page.next else break
  }
}

// The same, for just the units that had been replayed when the reading began.
pub fn Reading.replayed_by_time(
  self,
  walk: pure fn(State) -> UnitWalk,
  add: fn([(UnitKey, Unit)]) fails error.Error,
) {
  @all_by_time(walk, (_, units) => {
    units.retain((((_, position), _)) => @was_replayed(position))
    add(units)
  })
}

// Of the period's units that had been replayed when the reading began, returns the decision of the
// first and the position of the last, or none if there are none. This looks at all of their keys,
// since they're out of order if the clock was set back.
pub fn Reading.replayed_span(self, period: Period) -> (Decision, Position)? {
  var span: (Position, Position)? = none, previous: UnitKey? = none
  loop {
    keys =
      database.read(@request, state => period.keys_after(state, @line_id, previous, batch_size))
    for (_, position) in keys {
      if not @was_replayed(position) { continue }
      (first, last) = span else (position, position)
      span = (min(first, position), max(last, position))
    }

    previous = keys.last() else break
  }

  (first, last) = try span
  decision = database.read(@request, state => state.units.get((@line_id, first))?.decision)
  (decision else panic("units are decided in order"), last)
}

// Returns the first batch of the units from `first` through `last`, whenever they were posted.
pub fn Reading.batch_by_position(self, first: Int, last: Int) -> List<Unit> {
  database.read(@request, state => readable_units(state, @user, @line_id, first, last))
}

fn readable_units(state: State, user: Str, id: Str, first: Int, last: Int) -> List<Unit> {
  claim if succeeds {
    state.lines.row(id) is some(line) and state.roles.row((line.factory, user)) is not none
  }

  _ = access.line(state, user, id, :read)
  state.units.all().from((id, first)).through((id, last)).limit(batch_size).values()
}
