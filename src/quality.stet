// Estimates the quality of what a line made and let through, from the units that it selected.
import json { Json }
import ./forecast { million, Ppm }
import ./production { Unit }

// What some replayed units add up to. `implied_missed` is the estimate before it's capped.
pub type Evidence {
  pub readonly units: Int = 0,
  pub readonly selected: Int = 0,
  pub readonly defects_found: Int = 0,
  pub readonly implied_missed: Int = 0,
}
  claim 0 <= @defects_found <= @selected <= @units
  claim @implied_missed >= 0

pub fn Evidence.new() -> Evidence { Evidence {} }

// A passed unit's result is ignored, since people check the units that they suspect.
pub fn Evidence.add(edit self, unit: Unit) {
  decision = unit.decision else panic("only replayed units are evidence")
  @units += 1
  if not decision.is_selected { return }

  @selected += 1
  inspection = unit.inspection else panic("a selected unit is only decided once it has a result")
  if inspection.conforms { return }

  // A sampled defect stands for the rest of its block.
  @defects_found += 1
  if decision.run.mode is not :full { @implied_missed += unit.plan.settings.one_in - 1 }
}

pub data Report {
  units: Int,
  selected: Int,
  defects_found: Int,
  estimated_missed: Int,
  defect_ppm: Ppm?,
  outgoing_ppm: Ppm?,
}

pub Report is Json { writes_null = true }

pub fn Evidence.report(self) -> Report {
  estimated_missed = min(@implied_missed, @units - @selected)
  Report {
    units: @units,
    selected: @selected,
    defects_found: @defects_found,
    estimated_missed,
    defect_ppm: rate(@defects_found + estimated_missed, @units),
    outgoing_ppm: rate(estimated_missed, @units),
  }
}

// Returns none if there are no units.
fn rate(count: Int, units: Int) -> Ppm? {
  require 0 <= count <= units

  try million.mul_div(count, units, :half_up)
}
