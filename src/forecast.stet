// What a plan would do in the long run, by the standard CSP-2 figures. They assume a steady defect
// rate, and that each defect that's found is replaced by a good unit.
import ./sampling { Count, Plan }

pub const million = 1_000_000

// A rate, in parts per million.
pub type Ppm = Int where 0 <= it <= million

// The greatest AOQL that a line's plan may have.
pub type Limit = Int where 1 <= it <= million

// Returns the share of units that go uninspected at the defect rate p.
//
// With q = 1 - p, full inspection lasts u = (1 - q^i) / (p q^i) units on average, and sampling
// v = n (2 - q^k) / (p (1 - q^k)). Either can be infinite, so this only works out u / v. That's 0
// at p = 0, and becomes infinite as p nears 1, which both give the right share.
fn passed_share(plan: Plan, p: F64) -> F64 {
  n = F64(plan.one_in)
  ln_q = (-p).log1p()
  odds_against_clearing = (-ln_q * F64(plan.clearance)).expm1()  // (1 - q^i) / q^i
  chance_of_reverting = -(ln_q * F64(plan.watch_run)).expm1()    // 1 - q^k
  u_over_v = odds_against_clearing * chance_of_reverting / (n * (1.0 + chance_of_reverting))
  (1.0 - 1.0 / n) / (1.0 + u_over_v)
}

fn outgoing(plan: Plan, p: F64) -> F64 { p * passed_share(plan, p) }

fn to_ppm(whole: F64) -> Ppm {
  whole.to_int(0, million) else panic("a share is from 0 to 1")
}

fn nearest_ppm(share: F64) -> Ppm { to_ppm((share * F64(million)).round()) }

pub fn inspected_ppm(plan: Plan, defect_ppm: Ppm) -> Ppm {
  nearest_ppm(1.0 - passed_share(plan, F64(defect_ppm) / F64(million)))
}

pub fn outgoing_ppm(plan: Plan, defect_ppm: Ppm) -> Ppm {
  nearest_ppm(outgoing(plan, F64(defect_ppm) / F64(million)))
}

// This many narrow the search to less than a ten-thousandth of a part per million.
const search_rounds = 60

// Returns the plan's average outgoing quality limit: the worst outgoing rate at any defect rate.
// That rate has a single peak, so each round can drop the third of the range on its lower side.
pub fn aoql_ppm(plan: Plan) -> Ppm {
  var low = 0.0, high = 1.0
  for _ in 0..search_rounds {
    third = (high - low) / 3.0

    // A tie has to go left, since far beyond the peak both rates are too small to tell from 0.
    if outgoing(plan, low + third) < outgoing(plan, high - third) {
      low += third
    } else {
      high -= third
    }
  }

  to_ppm((outgoing(plan, (low + high) / 2.0) * F64(million)).ceil())
}

pub fn meets(plan: Plan, limit: Limit) -> Bool { aoql_ppm(plan) <= limit }

const max_count: Count = 1_000_000

// Returns the smallest clearance that meets the limit with these other counts, or none if none
// does. A longer clearance never raises the AOQL, so this can halve the range.
pub fn least_clearance(one_in: Count, watch_run: Count, limit: Limit) -> Count? {
  claim (result is none) == (aoql_ppm(Plan { clearance: 1_000_000, one_in, watch_run }) > limit)
  claim if result is some(clearance) {
    aoql_ppm(Plan { clearance, one_in, watch_run }) <= limit
      and (clearance == 1 or aoql_ppm(Plan { clearance: clearance - 1, one_in, watch_run }) > limit)
  }

  if not meets(Plan { clearance: max_count, one_in, watch_run }, limit) { return none }

  var too_short = 0, enough: Count = max_count
  while enough - too_short > 1 {
    // The answer is above `too_short`, and no higher than `enough`.
    invariant too_short == 0 or not meets(Plan { clearance: too_short, one_in, watch_run }, limit)
    invariant meets(Plan { clearance: enough, one_in, watch_run }, limit)

    clearance = (too_short + enough) / 2
    if meets(Plan { clearance, one_in, watch_run }, limit) {
      enough = clearance
    } else {
      too_short = clearance
    }
  }

  enough
}
