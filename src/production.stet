// A production line, its plans and its units. Nothing here knows about the store or about HTTP.
import ./sampling { Plan, Seed }

// What people call a factory, a line or a station.
pub type Name = Text where 1 <= it.char_count() <= 100, not it.is_blank()

// A unit's place on its line. The first is 1.
pub type Position = Int where it >= 1

// A line's plans are numbered from 1. Each covers the units from `first` until the next plan's.
pub data PlanVersion { number: Int, settings: Plan, first: Position }

pub data Line {
  factory: Text,
  name: Name,
  seed: Seed,
  plan: PlanVersion,            // the one for units that are posted from now on
  next_position: Position = 1,  // of the next unit that's posted
}

pub fn Line.new(factory: Str, name: Name, seed: Seed, settings: Plan) -> Line {
  Line { factory, name, seed, plan: PlanVersion { number: 1, settings, first: 1 } }
}

// Returns false if the line already has these settings, so that a retry doesn't start it again.
pub fn Line.set_plan(edit self, settings: Plan) -> Bool {
  if settings == @plan.settings { return false }
  @plan = PlanVersion { number: @plan.number + 1, settings, first: @next_position }
  true
}

pub type Serial = Text where 1 <= it.size <= 100, not it.is_blank()

pub data Inspection { conforms: Bool, at: Moment }

pub data Unit {
  serial: Serial,
  posted_at: Moment,
  plan: PlanVersion,  // the line's plan when the unit was posted
  inspection: Inspection? = none,
}
