import ./drawn
import ./example
import ./helpers { aug, worked }

fn times(start: Str, end: Str) -> TypedHours { TypedHours { start, end } }

fn problem_with(change: fn(edit DayDraft)) -> Text {
  var sheet = example.sheet()
  var draft = DayDraft.of(sheet, aug(19))
  change(edit draft)
  draft.apply(edit sheet) catch problem { return problem.message }
  "none"
}

test "opening a day and saving it changes nothing" {
  var sheet = example.sheet()
  early = worked(aug(15), "23:55-08:00", breaks: ["04:00-05:00"])
  sheet.timesheet.put(Shift {
    ..early,
    day: aug(16),
    approval: Approval { reference: "Joy", until: early.span.to - 5 },
  })

  before = copy sheet
  for day in before.period.days() { DayDraft.of(before, day).apply(edit sheet) }
  expect sheet == before
}

test "each mistake gets its own sentence" {
  expect problem_with(it => it.worked.end = "") == "Enter the end of the time you worked."
  expect problem_with(it => it.worked = TypedHours {}) == "Enter the start of the time you worked."
  expect problem_with(it => it.worked.end = "10pm")
    == "The start and end of the time you worked can't be the same."
  expect problem_with(it => it.rostered.start = "late")
    == "Write the start of the rostered shift as a time, such as 22:00 or 10pm."
  expect problem_with(it => it.breaks.push(times("06:30", "07:30")))
    == "Break 2 isn't inside the time you worked."
  expect problem_with(it => it.breaks.push(times("21:00", "22:30")))
    == "Break 2 isn't inside the time you worked."
  expect problem_with(it => it.breaks.push(times("03:00", "03:15")))
    == "Break 2 runs into another. Enter the two as one."
  expect problem_with(it => it.approved_until = "08:00") == "Say who gave the approval."
  expect problem_with(it => it.breaks.push(TypedHours {})) == "none"
}

test "the second half of a night can't be entered as a shift of its own" {
  expect problem_with(it => (it.worked, it.breaks) = (times("08:30", "10:00"), []))
    == "This runs into the shift of Tue 18 Aug, 22:00–08:30. Enter unbroken work as one shift."
}

test "clearing a shift keeps the day's roster" {
  var sheet = example.sheet()
  var draft = DayDraft.of(sheet, aug(18))
  draft.clear_shift()
  draft.apply(edit sheet)
  expect not sheet.timesheet.shifts.has(aug(18)) and sheet.roster == example.sheet().roster
}

test "any shift or mark comes back the same from the fields that it's typed in" {
  set_time_limit(120s)
  original = drawn.sheet(each(0..drawn.sheets_tried))
  var retyped = Sheet { ..original, timesheet: shift.Timesheet(), marks: Map() }
  retyped.roster.changes.clear()
  for day in original.period.first - 1..=original.period.last + 2 {
    DayDraft.of(original, day).apply(edit retyped)
    expect retyped.roster.published(day) == original.roster.published(day)
  }

  expect retyped.timesheet == original.timesheet and retyped.marks == original.marks
}

test "an approval ends during its shift, or as near to it as its time allows" {
  for (until, expected) in [
    ("23:00", "Wed 19 Aug"), ("00:00", "Thu 20 Aug"), ("09:00", "Thu 20 Aug"),
    ("22:00", "Wed 19 Aug"), ("14:30", "Thu 20 Aug"), ("14:31", "Wed 19 Aug"),
  ] {
    var sheet = example.sheet()
    DayDraft { ..DayDraft.of(sheet, aug(19)), approved_by: "Joy", approved_until: until }.apply(
      edit sheet
    )
    end = sheet.timesheet.shifts[aug(19)].approval?.until else panic("it has an end")
    expect (words.day(clock.day_of(end)), words.clock_time(end)) == (expected, until)
  }
}
