// Writes a spreadsheet whose rows are each about a unit, and sends it a batch at a time.
import csv
import error
import server/http { BodyWriter, Stream }
import server/sheets
import ./production { Position, Unit }

// By default a serial is marked for spreadsheets. This is apart from the period's query, where an
// empty value isn't an error.
pub type Serials = | exact
pub data WantedFormat { serials: Serials? }
pub WantedFormat is http.Query { null_is_none = false }

// Sends a sheet that may have millions of rows. `fill` calls `flush` after each batch of them.
pub fn stream(edit out: Stream, name: Str, fill: fn(edit BodyWriter) fails error.Error) {
  out.send_with(http.bytes(200, sheets.content_type, []).as_attachment(name), body => {
    body.add("\u{feff}")  // Excel needs this mark to read the text as UTF-8.
    fill(edit body)
  })
}

// The rows that are still to be sent.
pub type UnitSheet { writer: csv.Writer }

// Every sheet begins with the same three columns, which say what unit a row is about.
pub fn UnitSheet.new(format: WantedFormat, more_columns: List<Text>) -> UnitSheet {
  var writer = match format.serials {
    some(:exact) => csv.Writer.for_programs(',')
    none => csv.Writer.for_people(',', [:general, :codes])
  }

  first_columns: List<Text> = ["position", "serial", "posted_at"]
  writer.write_row(first_columns + more_columns)
  UnitSheet { writer }
}

pub fn UnitSheet.add_row(edit self, position: Position, unit: Unit, more_cells: List<Text>) {
  first_cells: List<Text> = ["{position}", unit.serial, "{unit.posted_at}"]
  @writer.write_row(first_cells + more_cells)
}

pub fn UnitSheet.flush(edit self, edit body: BodyWriter) { body.add(@writer.take_text()) }

pub fn result_word(unit: Unit) -> Str { unit.reported?.finding.name else "" }
