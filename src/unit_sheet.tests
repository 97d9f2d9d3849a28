import server/scenarios { Reply, wait }
import ./helpers { Plant, cells, parse_sheet, plan, post_results, post_units, with_server }

with scenarios

fn serial_cells(sheet: Reply) -> List<Text> { cells(sheet, ["serial"]).map(row => row[0]) }

test "a serial can't run as a formula or lose its zeros" {
  with_server(() => {
    plant = Plant("ann")
    _ = post_units(plant.station, ["=1+1", "007", "a,\"b\""])
    expect serial_cells(plant.engineer.get("{plant.line}/decisions.csv"))
      == ["'=1+1", "'007", "a,\"b\""]
  })
}

test "a number is marked from 12 digits on, and so is a formula inside a serial" {
  with_server(() => {
    plant = Plant("ann", plan(1, 4, 1))
    _ = post_units(plant.station, ["12345678901", "123456789012", "a;=1"])
    expect serial_cells(plant.engineer.get("{plant.line}/decisions.csv"))
      == ["12345678901", "'123456789012", "'a;'=1"]
  })
}

test "no sheet lets a spreadsheet take a serial for a date or a time" {
  with_server(() => {
    plant = Plant("ann", plan(1, 1, 1))
    results: List<(Text, Bool)> = [("MAR12", true), ("SEP-2041", false), ("1 PM", false)]
    _ = post_units(plant.station, results.map(result => result.0))
    _ = post_results(plant.station, results)
    wait(1s)

    for (sheet, serials) in [
      ("decisions.csv", "'MAR12 'SEP-2041 '1 PM"),
      ("switches.csv", "'MAR12 '1 PM"),
      ("rerun.csv?clearance=1&one_in=1&watch_run=1", "'MAR12 'SEP-2041 '1 PM"),
    ] {
      expect serial_cells(plant.engineer.get("{plant.line}/{sheet}")).join(" ") == serials
    }
  })
}

// A query can be added to the end of each of these.
const every_sheet: List<Text> = [
  "decisions.csv?", "switches.csv?", "rerun.csv?clearance=1&one_in=1&watch_run=1&",
]

test "a sheet of an empty period is a byte-order mark and its heading" {
  with_server(() => {
    plant = Plant("ann", plan(1, 4, 1))
    plant.produce(each("", "."))
    own_columns = [
      "plan_number,mode,decision,decided_at,result,inspected_at",
      "plan_number,from,to,reason,applies_from_position,decided_at",
      "result,recorded_mode,recorded_decision,rerun_mode,rerun_decision,rerun_switch",
    ]
    for i, sheet in every_sheet {
      for format in ["", "&serials=exact"] {
        reply = plant.engineer.get("{plant.line}/{sheet}from=2999-01-01T00:00:00Z{format}")
        expect reply.bytes().starts_with([0xEF, 0xBB, 0xBF])

        parsed = parse_sheet(reply)
        expect parsed.heading.join(",") == "position,serial,posted_at,{own_columns[i]}"
        expect parsed.rows.is_empty() and reply.body.count("\n") == 1
      }
    }
  })
}

test "a sheet has each serial as it was posted if that's asked for, and otherwise has its marks" {
  with_server(() => {
    plant = Plant("ann", plan(1, 1, 1))
    serials: List<Text> = ["SN-000123", "ABC", "'ABC", "007", "=1+1", "a,\"b\""]
    marked: List<Text> = ["'SN-000123", "ABC", "'ABC", "'007", "'=1+1", "a,\"b\""]
    plant.produce_conforming(serials)
    for sheet in every_sheet {
      count = if sheet.starts_with("switches") { 1 } else { serials.size }
      exact = plant.engineer.get("{plant.line}/{sheet}serials=exact")
      usual = plant.engineer.get("{plant.line}/{sheet}")
      expect serial_cells(exact) == serials[..count]
      expect serial_cells(usual) == marked[..count]

      others = parse_sheet(usual).heading.filter(name => name != "serial")
      expect cells(exact, others) == cells(usual, others)
    }
  })
}

test "any serial comes back exactly" (drawn: List<production.Serial>) {
  with_server(() => {
    plant = Plant("ann", plan(1, 1, 1))
    var serials: List<Text> = ["\u{feff}a", " a ", "a\r\nb", "a\r", "\tb", "-1", "@é", "\"", "''1"]
    for serial in drawn { serials.push_unique(serial) }
    plant.produce_conforming(serials)
    for sheet in every_sheet {
      count = if sheet.starts_with("switches") { 1 } else { serials.size }
      expect serial_cells(plant.engineer.get("{plant.line}/{sheet}serials=exact"))
        == serials[..count]
    }
  })
}

test "any other way to write serials is a bad query, though a period's end may be empty" {
  with_server(() => {
    plant = Plant("ann")
    for sheet in every_sheet {
      for value in ["marked", "EXACT", ""] {
        expect plant.engineer.get("{plant.line}/{sheet}serials={value}").status() == 400
      }

      expect plant.engineer.get("{plant.line}/{sheet}serials=exact&from=&to=").status() == 200
    }
  })
}
