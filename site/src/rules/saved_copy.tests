import ./drawn
import ./example
import ./helpers { dec }
import ./holidays { Holiday }
import ./sheet { Period }
import ./time_off { Mark }

// As on the page, its swaps are in order.
fn as_saved(seed: Int) -> Sheet {
  var sheet = drawn.sheet(seed)
  sheet.roster.swaps.sort_by(swap => swap.day)
  sheet
}

test "any copy that the page saves opens as it was" {
  set_time_limit(120s)
  sheet = as_saved(each(0..drawn.sheets_tried))
  expect read(json.encode(sheet)) == sheet
}

test "so does one with shifts outside its period, or a usual holiday that was put back" {
  var sheet = example.sheet()
  [ninoy, _] = sheet.holidays() else panic("there are two")
  sheet.remove_holiday(ninoy)
  sheet.add_holiday(Holiday { ..ninoy, kind: :regular })
  sheet.period = Period { first: dec(30), last: dec(30) }
  expect read(json.encode(sheet)) == sheet
}

test "a copy that has any swap, holiday, break, mark or day's shift twice is refused" {
  set_time_limit(120s)
  sheet = as_saved(each(0..100) + each(0, drawn.plain_sheets))
  for swap in sheet.roster.swaps {
    var edited = copy sheet
    edited.roster.swaps.push(roster.Swap { ..swap, colleague: "Another" })
    expect read(json.encode(edited)) fails Problem { .. }
  }

  for holiday in sheet.holidays() {
    var edited = copy sheet
    edited.added_holidays.push(holiday)
    expect read(json.encode(edited)) fails Problem { .. }
  }

  for _, shift in sheet.timesheet.shifts {
    for pause in shift.breaks {
      var edited = copy sheet, changed = copy shift
      changed.breaks.push(pause)
      edited.timesheet.put(changed)
      expect read(json.encode(edited)) fails Problem { .. }
    }
  }

  text = json.encode(sheet)
  for day in sheet.marks.keys() {
    another = json.fill(`[?,{"kind":"unpaid"}]`, day)
    expect read(text.replace(`"marks":[`, `"marks":[` + "{another},")) fails Problem { .. }
  }

  shifts = (text.cut_text(`"timesheet":[`).1 else panic("it has one")).cut_text(`],"payslip"`).0
  if not shifts.is_empty() {
    expect read(text.replace(shifts, "{shifts},{shifts}")) fails Problem { .. }
  }
}

test "an approval that names nobody isn't one" {
  text = json.encode(example.sheet()).replace("Joy Tan, OT-4471", " ").replace("Joy Tan\"", "\"")
  opened = read(text)
  expect opened.timesheet.shifts.count((_, shift) => shift.approval is not none) == 1
  expect not opened.roster.swaps.any(swap => swap.is_approved())
}

test "nor is one on leave, and a holiday has none" {
  var sheet = example.sheet()
  sheet.marks[sheet.period.first] = Mark { kind: :leave, approved_by: " " }
  sheet.marks[sheet.period.last] = Mark { kind: :holiday, approved_by: "Joy" }
  expect read(json.encode(sheet)).marks.values() == [Mark { kind: :leave }, Mark { kind: :holiday }]
}

// The page saved this copy of the example before it had marks or a fixed salary.
pub const before_marks: Str = embed "before_marks.json"

expect read(before_marks) == example.sheet()
