import bytes

test "a result that an earlier release saved stays what it was" (conforms: Bool, at: Moment) {
  var saved = List<u8>()
  bytes.write_row(ReportedFindingV1 { conforms, at }, edit saved)
  expect bytes.read_row<ReportedFinding>(saved)
    == ReportedFinding { finding: if conforms { :conforming } else { :defect }, at }
}
