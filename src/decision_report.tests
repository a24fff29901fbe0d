import ./model
import ./samples { Sheets, assorted_meetings, meeting_for, vote_from }

test "the whole report is the model's, for assorted meetings" {
  var printed = ""
  for meeting in assorted_meetings(1, 3000) {
    report = describe(meeting)
    expect report == model.decision_report(meeting)
    printed += model.printed(report)
  }

  // The meetings reach every kind of line, and chains of more than one victory.
  kinds = ["Absent:", "Tied:", "Casting vote:", "lack of", "keep", "adopt", "none, a tie", "fails"]
  for kind in kinds { expect printed.count(kind) >= 20 }
  expect printed.lines().count(line => line.count(" beats ") > 1) >= 20
}

test "the whole report is the model's, for any ballots" (sheets: Sheets) {
  meeting = meeting_for(vote_from(sheets), sheets.size + 1, "chair: v1\nneeds: b 2/3")
  expect describe(meeting) == model.decision_report(meeting)
}
