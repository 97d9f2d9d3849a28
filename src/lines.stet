// The routes for a factory's lines, their plans and their quality limits.
import error
import format { Flat }
import json { Json }
import server/http { Created, Reply, Request, Response, SignedIn }
import server/saved_state { Tx }
import server/verbs { Verbs }
import ./access
import ./forecast { Limit, Ppm }
import ./paging { Page }
import ./production { Line, Name, OverLimit }
import ./sampling { Count, Plan, Seed }
import ./state { database, LimitChange, PlanChange, State }

pub fn add_routes(edit router: http.Router<Text>) {
  router.write("POST /factories/:factory/lines", create)
  router.read("GET /factories/:factory/lines", list)
  router.read("GET /lines/:id", show)
  router.write("PUT /lines/:id/plan", set_plan)
  router.read("GET /lines/:id/plans", list_plans)
  router.read("GET /lines/:id/forecast", show_forecast)
  router.write("PUT /lines/:id/quality_limit", set_limit)
  router.read("GET /lines/:id/quality_limits", list_limits)
}

data LineView {
  id: Text,
  name: Text,
  seed: Int,
  plan: Plan,
  plan_number: Int,
  aoql_ppm: Ppm,
  limit_ppm: Limit?,
  mode: Text,
  posted: Int,
  replayed: Int,
  waiting_for: Text?,
}

LineView is Json { writes_null = true }

fn view(id: Str, line: Line) -> LineView {
  LineView {
    id,
    name: line.name,
    seed: line.seed(),
    plan: line.plan.settings,
    plan_number: line.plan.number,
    aoql_ppm: forecast.aoql_ppm(line.plan.settings),
    limit_ppm: line.limit.ppm,
    mode: line.progress.run_under(line.plan).mode.name,
    posted: line.next_position - 1,
    replayed: line.progress.run.next - 1,
    waiting_for: line.waiting_for,
  }
}

// Adds a line's new plan to its history, along with who set it.
fn record_plan(edit state: State, tx: Tx, id: Str, line: Line) {
  state.plans.insert((id, line.plan.number), PlanChange {
    settings: line.plan.settings,
    first: line.plan.first,
    set_at: tx.now,
    set_by: tx.user_id,
  })
}

data NewLine is Json { name: Name, plan: Plan, seed: Seed? }

fn create(caller: SignedIn<Text>, request: Request, factory: Str, new: NewLine) -> Response {
  database.write(request, caller, (state, tx) => {
    access.permit(state, tx.user_id, factory, :manage)
    id = tx.new_id()
    line = Line(factory, new.name, new.seed else Random.below(sampling.seed_count), new.plan)
    state.lines.insert(id, line)
    record_plan(edit state, tx, id, line)
    Created(view(id, line)).respond()
  })
}

fn list(
  caller: SignedIn<Text>,
  request: Request,
  factory: Str,
  wanted: paging.Wanted,
) -> Page<LineView> {
  database.read(request, state => {
    access.permit(state, caller.id, factory, :read)
    lines = state.lines.all_with_key(it => it.factory, factory)
    paging.reply(lines.page(wanted.cursor, wanted.limit, (id, line) => view(id, line)))
  })
}

fn show(caller: SignedIn<Text>, request: Request, id: Str) -> LineView {
  database.read(request, state => view(id, access.line(state, caller.id, id, :read)))
}

fn refused(over: OverLimit) -> error.Error {
  error.conflict(
    "The plan's AOQL is {over.aoql_ppm} ppm, which is over the limit of {over.limit_ppm} ppm.",
    code: "over_limit",
  )
}

fn set_plan(caller: SignedIn<Text>, request: Request, id: Str, settings: Plan) -> Response {
  database.write(request, caller, (state, tx) => {
    var line = access.line(state, tx.user_id, id, :manage)
    is_new = line.set_plan(settings) catch over { fail refused(over) }
    if is_new {
      state.lines.put(id, line)
      record_plan(edit state, tx, id, line)
    }

    http.json_of(200, view(id, line))
  })
}

data PlanView is Json { number: Int, plan: Plan, first_position: Int, set_at: Moment, set_by: Text }

fn list_plans(
  caller: SignedIn<Text>,
  request: Request,
  id: Str,
  wanted: paging.Wanted,
) -> Page<PlanView> {
  database.read(request, state => {
    _ = access.line(state, caller.id, id, :read)
    changes = state.plans.all().under(id)
    paging.reply(changes.page(wanted.cursor, wanted.limit, ((_, number), change) => {
      PlanChange { settings, first, set_at, set_by } = change
      PlanView { number, plan: settings, first_position: first, set_at, set_by }
    }))
  })
}

// The library reads plain fields before flat ones. The rate is flat so that a bad plan is named
// first.
data WantedForecast is http.Query { plan: Flat<Plan>, rate: Flat<DefectRate> }
data DefectRate { defect_ppm: Ppm }

data Forecast { inspected_ppm: Ppm, outgoing_ppm: Ppm, aoql_ppm: Ppm, least_clearance: Count? }
Forecast is Json { writes_null = true }

fn show_forecast(caller: SignedIn<Text>, id: Str, wanted: WantedForecast) -> Forecast {
  line = access.line(database.state(), caller.id, id, :read)
  (plan, defect_ppm) = (wanted.plan.value, wanted.rate.value.defect_ppm)
  Forecast {
    inspected_ppm: forecast.inspected_ppm(plan, defect_ppm),
    outgoing_ppm: forecast.outgoing_ppm(plan, defect_ppm),
    aoql_ppm: forecast.aoql_ppm(plan),
    least_clearance: if line.limit.ppm is some(limit) {
      forecast.least_clearance(plan.one_in, plan.watch_run, limit)
    } else {
      none
    },
  }
}

// The field has to be sent, and null lifts the limit.
data NewLimit is Json { limit_ppm: Limit?? }

fn set_limit(caller: SignedIn<Text>, request: Request, id: Str, new: NewLimit) -> Response {
  ppm = error.check_field("limit_ppm", new.limit_ppm, "is needed")
  database.write(request, caller, (state, tx) => {
    var line = access.line(state, tx.user_id, id, :manage)
    is_new = line.set_limit(ppm) catch over { fail refused(over) }
    if is_new {
      state.lines.put(id, line)
      state.limits.insert((id, line.limit.number), LimitChange {
        ppm,
        first: line.next_position,
        set_at: tx.now,
        set_by: tx.user_id,
      })
    }

    http.json_of(200, view(id, line))
  })
}

data LimitView { limit_ppm: Limit?, first_position: Int, set_at: Moment, set_by: Text }
LimitView is Json { writes_null = true }

fn list_limits(
  caller: SignedIn<Text>,
  request: Request,
  id: Str,
  wanted: paging.Wanted,
) -> Page<LimitView> {
  database.read(request, state => {
    _ = access.line(state, caller.id, id, :read)
    changes = state.limits.all().under(id)
    paging.reply(changes.page(wanted.cursor, wanted.limit, (_, change) => {
      LimitChange { ppm, first, set_at, set_by } = change
      LimitView { limit_ppm: ppm, first_position: first, set_at, set_by }
    }))
  })
}
