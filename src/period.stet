// A span of time that an auditor asks about. A unit is in it if it was posted then.
import error
import server/http
import server/store
import ./production { Unit }
import ./state { State, UnitKey }

// It includes `from` but not `to`, so that consecutive periods share no units.
pub data Period { from: Moment, to: Moment }

// A period as a query gives it. An end that's left out is as far away as a Moment can be.
pub data WantedPeriod is http.Query { from: Moment?, to: Moment? }

const farthest_second = 576_460_752_303

pub fn Period.new(wanted: WantedPeriod) -> Period {
  period = Period {
    from: wanted.from else Moment.from_seconds(-farthest_second),
    to: wanted.to else Moment.from_seconds(farthest_second),
  }

  error.check(period.from <= period.to, "The period ends before it starts.", code: "bad_period")
  period
}

pub fn Period.has(self, unit: Unit) -> Bool { @from <= unit.posted_at < @to }

pub type UnitWalk = store.Iter<UnitKey, Unit, store.OnDisk, store.ByIndex<(Text, Moment)>>

// These two go in order of time, which is the line's own order unless the clock was set back.
pub fn Period.units(self, state: State, line: Str) -> UnitWalk {
  state.units.all_by(it => it.posted).from((line, @from)).before((line, @to))
}

pub fn Period.units_with_switches(self, state: State, line: Str) -> UnitWalk {
  state.units.all_by(it => it.switched).from((line, @from)).before((line, @to))
}

// Returns the keys of the next `count` of `units`, after `previous` or else from the start. It
// reads just the index, which is many times faster than looking up each unit.
pub fn Period.keys_after(
  self,
  state: State,
  line: Str,
  previous: UnitKey?,
  count: Int,
) -> List<UnitKey> {
  key = previous else return @units(state, line).limit(count).keys()
  at = state.units.get(key)?.posted_at else panic("a unit is never removed")

  // A whole post shares one time, so a batch may end among units that are tied. Going on after that
  // time would skip the rest of those, so they're read first.
  tied = state.units.all_with_key(it => it.posted, (line, at)).after(key).limit(count).keys()
  later = @units(state, line).after((line, at)).limit(count - tied.size).keys()
  tied + later
}
