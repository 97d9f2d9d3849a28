// A plan as a query gives it, for a forecast or a rerun. `Plan` itself is read from a body, and the
// library reads each type from only one place.
import server/http
import ./sampling { Count, Plan }

pub data WantedPlan is http.Query { clearance: Count, one_in: Count, watch_run: Count }

pub fn WantedPlan.plan(self) -> Plan {
  Plan { clearance: @clearance, one_in: @one_in, watch_run: @watch_run }
}
