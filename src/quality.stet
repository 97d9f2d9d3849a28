// Estimates the quality of what a line made and let through, from the units that it selected.
import json { Json }
import ./forecast { million, Ppm }
import ./production { Unit }

// What some replayed units add up to. `implied_missed` is the estimate before it's capped.
pub type Evidence {
  pub readonly units: Int = 0,
  pub readonly selected: Int = 0,
  pub readonly selected_lost: Int = 0,
  pub readonly defects_found: Int = 0,
  pub readonly implied_missed: Int = 0,
}
  claim 0 <= @defects_found <= @selected <= @units
  claim 0 <= @selected_lost <= @selected - @defects_found
  claim @implied_missed >= 0

pub fn Evidence.new() -> Evidence { Evidence {} }

// What one replayed unit adds to a report, before the cap.
pub spec data Contribution {
  selected: Int,
  selected_lost: Int,
  defects_found: Int,
  implied_missed: Int,
}

pub spec fn contribution(unit: Unit) -> Contribution {
  is_selected = unit.decision?.is_selected == true
  is_found = is_selected and unit.reported?.finding is some(:defect)
  is_sampled = unit.decision?.run.mode is some(:sampling | :watch)
  Contribution {
    selected: if is_selected { 1 } else { 0 },
    selected_lost: if is_selected and unit.reported?.finding is some(:lost) { 1 } else { 0 },
    defects_found: if is_found { 1 } else { 0 },
    implied_missed: if is_found and is_sampled { unit.plan.settings.one_in - 1 } else { 0 },
  }
}

// A passed unit's result is ignored, since people check the units that they suspect.
pub fn Evidence.add(edit self, unit: Unit) {
  spec added = contribution(unit)
  claim @units == old @units + 1
  claim @selected == old @selected + added.selected
  claim @selected_lost == old @selected_lost + added.selected_lost
  claim @defects_found == old @defects_found + added.defects_found
  claim @implied_missed == old @implied_missed + added.implied_missed

  // A customer is never told of a defect that nobody saw.
  claim if unit.is_lost() {
    @defects_found == old @defects_found and @implied_missed == old @implied_missed
  }

  decision = unit.decision else panic("only replayed units are evidence")
  @units += 1
  if not decision.is_selected { return }

  @selected += 1
  reported = unit.reported else panic("a selected unit is only decided once it's reported")
  if reported.finding is :lost { @selected_lost += 1 }
  if reported.finding is not :defect { return }

  // A sampled defect stands for the rest of its block.
  @defects_found += 1
  if decision.run.mode is not :full { @implied_missed += unit.plan.settings.one_in - 1 }
}

pub data Report {
  units: Int,
  selected: Int,
  selected_lost: Int,
  defects_found: Int,
  estimated_missed: Int,
  defect_ppm: Ppm?,
  outgoing_ppm: Ppm?,
}

pub Report is Json { writes_null = true }

// Whether `ppm` is count / units to the nearest, with halves going up, or is none for want of
// units.
spec fn is_rate(ppm: Ppm?, count: Int, units: Int) -> Bool {
  nearest = ppm else return units == 0
  (2 * nearest - 1) * units <= 2_000_000 * count < (2 * nearest + 1) * units
}

pub fn Evidence.report(self) -> Report {
  claim result.units == @units and result.selected == @selected
  claim result.selected_lost == @selected_lost and result.defects_found == @defects_found
  claim result.estimated_missed == min(@implied_missed, @units - @selected)
  claim is_rate(result.defect_ppm, result.defects_found + result.estimated_missed, result.units)
  claim is_rate(result.outgoing_ppm, result.estimated_missed, result.units)

  // A customer is never told of more defects than units, or of any in a fully inspected lot.
  claim result.defects_found + result.estimated_missed <= result.units
  claim if result.selected == result.units { (result.outgoing_ppm else 0) == 0 }

  estimated_missed = min(@implied_missed, @units - @selected)
  Report {
    units: @units,
    selected: @selected,
    selected_lost: @selected_lost,
    defects_found: @defects_found,
    estimated_missed,
    defect_ppm: rate(@defects_found + estimated_missed, @units),
    outgoing_ppm: rate(estimated_missed, @units),
  }
}

// Returns none if there are no units.
fn rate(count: Int, units: Int) -> Ppm? {
  require 0 <= count <= units

  try million.mul_div(count, units, :half_up)
}
