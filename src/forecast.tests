import random
import ./sampling { Run }

fn plan(clearance: Count, one_in: Count, watch_run: Count) -> Plan {
  Plan { clearance, one_in, watch_run }
}

fn figures(of: Plan, defect_ppm: Ppm) -> (Int, Int, Int) {
  (inspected_ppm(of, defect_ppm), outgoing_ppm(of, defect_ppm), aoql_ppm(of))
}

expect figures(plan(50, 10, 50), 20_000) == (157_196, 16_856, 28_593)
expect figures(plan(50, 5, 50), 20_000) == (295_606, 14_088, 19_714)
expect figures(plan(50, 10, 50), 0) == (100_000, 0, 28_593)
expect figures(plan(50, 10, 50), million) == (million, 0, 28_593)
expect figures(plan(9, 1, 9), 20_000) == (million, 0, 0)
expect figures(plan(1, 4, 1), 500_000) == (307_692, 346_154, 426_095)
expect figures(plan(1, million, 1), 500_000) == (1, 499_999, 998_587)
expect figures(plan(million, million, million), 1) == (2, 1, 12)
expect figures(plan(million, million, million), 20_000) == (million, 0, 12)

const counts: List<Count> = [1, 2, 3, 7, 50, 1_000, 31_623, million]

// The standard figures just as they're written, for a rate that's above 0 and below 1.
fn plain_inspected(of: Plan, p: F64) -> F64 {
  (q, n) = (1.0 - p, F64(of.one_in))
  (q_i, q_k) = (q.pow(F64(of.clearance)), q.pow(F64(of.watch_run)))
  u = (1.0 - q_i) / (p * q_i)
  v = n * (2.0 - q_k) / (p * (1.0 - q_k))
  if u.is_finite() { (u + v / n) / (u + v) } else { 1.0 }
}

fn plain_outgoing(of: Plan, p: F64) -> F64 { p * (1.0 - plain_inspected(of, p)) }

// Tries rates all over the range, and then closely around the worst. It assumes no single peak.
fn plain_aoql(of: Plan) -> F64 {
  var worst = 0.0, center = 0.0
  for step in [0.02, 0.000_02] {
    around = center
    for i in -1_000..=1_000 {
      log_odds = around + F64(i) * step
      rate = plain_outgoing(of, 1.0 / (1.0 + (-log_odds).exp()))
      if rate > worst {
        worst = rate
        center = log_odds
      }
    }
  }

  worst
}

// A figure may go either way within 0.001 of a rounding boundary.
fn expect_standard_figures(of: Plan, defect_ppm: Ppm) {
  expect -0.001 <= F64(aoql_ppm(of)) - plain_aoql(of) * 1e6 <= 1.001
  if defect_ppm == 0 or defect_ppm == million {
    inspected = if defect_ppm == 0 { 1e6 / F64(of.one_in) } else { 1e6 }
    expect (F64(inspected_ppm(of, defect_ppm)) - inspected).abs() <= 0.501
    expect outgoing_ppm(of, defect_ppm) == 0
  } else {
    p = F64(defect_ppm) / 1e6
    expect (F64(inspected_ppm(of, defect_ppm)) - plain_inspected(of, p) * 1e6).abs() <= 0.501
    expect (F64(outgoing_ppm(of, defect_ppm)) - plain_outgoing(of, p) * 1e6).abs() <= 0.501
  }

  // What a customer is promised holds at every defect rate.
  expect outgoing_ppm(of, defect_ppm) <= aoql_ppm(of)
}

test "plans of every size get the standard figures" {
  for clearance in counts {
    for one_in in counts {
      for watch_run in counts {
        for defect_ppm in [0, 1, 700, 300_000, million - 1, million] {
          expect_standard_figures(plan(clearance, one_in, watch_run), defect_ppm)
        }
      }
    }
  }
}

test "any plan gets the standard figures" (of: Plan, defect_ppm: Ppm) {
  expect_standard_figures(of, defect_ppm)
}

test "a longer clearance never raises the AOQL" (of: Plan, other: Count) {
  for longer in [min(of.clearance + 1, max_count), max(of.clearance, other)] {
    expect aoql_ppm(Plan { ..of, clearance: longer }) <= aoql_ppm(of)
  }
}

test "the least clearance is the first that a search from 1 finds" {
  (one_in, watch_run) = (each(1, 2, 10, million), each(1, 50, million))
  aoqls: List<Int> = List.filled_by(300, i => aoql_ppm(plan(i + 1, one_in, watch_run)))
  for aoql in aoqls {
    limit = max(aoql, 1)
    first = aoqls.find_where(other => other <= limit) else panic("one is its own limit")
    expect least_clearance(one_in, watch_run, limit) == first + 1
  }
}

// The longest clearance has an AOQL of 12 with these counts.
expect least_clearance(million, million, 11) is none
expect least_clearance(million, million, 12) is some(clearance) and clearance > 900_000

// This checks that the figures describe the plan that lines really run. They count whole blocks,
// but a second defect ends its block early, which saves half of its passed units on average.
test "a line with a steady defect rate does what's forecast, apart from blocks that end early" {
  (of, defect_ppm) = each((plan(1, 4, 1), 500_000), (plan(8, 5, 3), 150_000))
  var run = Run(of, 7, 1), generator = random.new(1), inspected = 0, missed = 0, reversions = 0
  for _ in 0..million {
    conforms = generator.below(million) >= defect_ppm
    if run.selects(run.next) { inspected += 1 } else if not conforms { missed += 1 }
    later = run.after(if conforms { :conforming } else { :defect })
    if run.switch_to(later) == :second_defect { reversions += 1 }
    run = later
  }

  cut_off = reversions * (of.one_in - 1) / 2
  units = million + cut_off
  expect is_within_1_percent(inspected * million / units, inspected_ppm(of, defect_ppm))
  expect is_within_1_percent(
    (missed * million + cut_off * defect_ppm) / units,
    outgoing_ppm(of, defect_ppm),
  )

  // So the forecast errs on the customer's side.
  expect missed <= outgoing_ppm(of, defect_ppm)
}

fn is_within_1_percent(seen: Int, expected: Int) -> Bool {
  (seen - expected).abs() * 100 <= expected
}
