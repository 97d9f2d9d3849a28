// The route for a line's quality report. quality.stet works out its figures.
import server/http { Request, SignedIn }
import server/verbs { Verbs }
import ./period { Period, WantedPeriod }
import ./quality { Evidence, Report }
import ./query_names { OnlyNamesOf }
import ./reading { long_read_limits, Reading }

pub fn add_routes(edit router: http.Router<Text>) {
  router.with(long_read_limits, group => group.read("GET /lines/:id/quality", report_quality))
}

// Like a rerun, this covers the period's units that had been replayed when it began. Their order
// doesn't matter here, so one pass is enough.
fn report_quality(
  caller: SignedIn<Text>,
  request: Request,
  id: Str,
  _: OnlyNamesOf<WantedPeriod>,
  wanted: WantedPeriod,
) -> Report {
  reading = Reading(caller, request, id)
  period = Period(wanted)
  var evidence = Evidence()
  reading.as_rerun(() => {
    reading.replayed_by_time(
      state => period.units(state, id),
      units => {
        for (_, unit) in units { evidence.add(unit) }
      },
    )
  })

  evidence.report()
}
