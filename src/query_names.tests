import server/scenarios
import ./helpers { Plant, parse_sheet, plan, with_server }

with scenarios

test "a misspelled query name is refused, and named" {
  with_server(() => {
    plant = Plant("ann", plan(1, 4, 1))
    plant.produce("...?..x..")
    (counts, far) = ("clearance=1&one_in=4&watch_run=1", "2999-01-01T00:00:00Z")
    slips: List<(Text, Text)> = [
      ("quality?form={far}", "form"),
      ("quality?From={far}", "From"),
      ("quality?serials=exact", "serials"),
      ("switches.csv?too=", "too"),
      ("decisions.csv?serial=exact", "serial"),
      ("rerun?{counts}&form={far}", "form"),
      ("rerun.csv?{counts}&form={far}", "form"),
      ("rerun?clearence=1&one_in=4&watch_run=1", "clearence"),
    ]
    for (path, name) in slips {
      refusal = plant.engineer.get("{plant.line}/{path}")
      expect refusal.status() == 400 and refusal.text_at("message").starts_with("{name}: ")
    }

    all_names = "{counts}&from=2000-01-01T00:00:00Z&to={far}&serials=exact"
    expect parse_sheet(plant.engineer.get("{plant.line}/rerun.csv?{all_names}")).rows.size == 9
    expect plant.engineer.get("{plant.line}/quality?&%66rom={far}&").int_at("units") == 0
    expect plant.engineer.get("{plant.line}/plans?limt=1").status() == 200
  })
}

const period_query = "from=2000-01-01T00:00:00Z&to=2999-01-01T00:00:00Z"

// Each route that takes a period, with every name that README.md lists for it.
const full_queries: List<(Text, Text)> = [
  ("quality", period_query),
  ("decisions.csv", "{period_query}&serials=exact"),
  ("switches.csv", "{period_query}&serials=exact"),
  ("rerun", "clearance=1&one_in=1&watch_run=1&{period_query}"),
  ("rerun.csv", "clearance=1&one_in=1&watch_run=1&{period_query}&serials=exact"),
]

test "a route that takes a period accepts just the names that are listed for it" (drawn: Text) {
  with_server(() => {
    plant = Plant("ann")
    names: List<Text> = [drawn, "from{drawn}", "TO", "serials", "clearance", "limit", "from[]"]
    for (route, query) in full_queries {
      path = "{plant.line}/{route}"
      expect plant.engineer.get("{path}?{query}").status() == 200
      for name in names {
        if query.split('&').any(pair => pair.cut('=').0 == name) { continue }
        sent = name.percent_encode()
        var wrong: List<Text> = ["{sent}=1&{query}", "{query}&{sent}=", "{sent}=exact"]
        if not name.is_empty() { wrong.push("{query}&{sent}") }
        for wrong_query in wrong {
          refusal = plant.engineer.get("{path}?{wrong_query}")
          expect refusal.status() == 400 and refusal.text_at("message").contains(name)
        }
      }
    }
  })
}

test "a value that can't be decoded is named before a plan's bad count" {
  with_server(() => {
    plant = Plant("ann")
    for (route, name) in [("rerun", "from"), ("rerun.csv", "to"), ("forecast", "defect_ppm")] {
      path = "{plant.line}/{route}?clearance=0&one_in=1&watch_run=1"
      expect plant.engineer.get("{path}&{name}=%ff").text_at("field") == name
      expect plant.engineer.get("{path}&{name}=x").text_at("field") == "clearance"
    }
  })
}
