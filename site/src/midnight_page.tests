// "24:00" is midnight, but no shift can start then.
import test_tabs { role }
import ./rules/helpers as sheets { approved, daily, filled, hours, nov, sep, unfilled, worked }
import ./rules/roster { Swap }
import ./rules/sheet { Sheet }
import ./views/helpers { date_shown, enter, open_part, open_with, pay_on, saved, summary }

with test_tabs

const instead = "can't be 24:00. Write 00:00 and check the date."

test "a shift can end at 24:00, but one that starts then has to be given as 00:00 on its date" {
  tab = open_with(daily(filled(first: nov(16), last: nov(30))))
  tab.click("Edit Sun 29 Nov")
  tab.type("Worked from", "24:00")
  tab.type("Worked to", "08:00")
  tab.click("Save day")
  expect tab.texts(role(:alert)) == ["The start of the time you worked {instead}"]
  expect not saved(tab).timesheet.shifts.has(nov(29))

  tab.type("Worked from", "00:00")
  expect date_shown(tab) == "Sun 29 Nov"
  tab.type("Date of clock-in", "Clocked in on Mon 30 Nov")
  tab.click("Save day")
  expect pay_on(tab, "Sun 29 Nov") == "₱3,354.00"

  tab.click("Edit Sat 28 Nov")
  tab.type("Worked from", "16:00")
  tab.type("Worked to", "24:00")
  tab.click("Save day")
  expect summary(tab, "Sat 28 Nov").starts_with("16:00–00:00 8h")
}

test "a swap's hours can't start at 24:00" {
  tab = open_with(daily(filled(first: nov(16), last: nov(30))))
  tab.click("Roster")
  tab.click("Add a swap")
  tab.type("What you swapped", "My hours for a colleague's")
  tab.type("Day", "2026-11-24")
  tab.type("New hours from", "24:00")
  tab.type("New hours to", "09:00")
  tab.click("Save swap")
  expect tab.texts(role(:alert)) == ["The start of the hours that you took {instead}"]
  expect saved(tab).roster.swaps.is_empty()
}

// Every field that takes a time. `steps` are the buttons that lead to it.
data TimeField { steps: List<Text>, label: Text, save: Text = "", starts_shift: Bool = false }

fn in_day(label: Str, starts_shift: Bool = false) -> TimeField {
  TimeField { steps: ["Edit Tue 1 Sep"], label, save: "Save day", starts_shift }
}

fn in_swap(label: Str, starts_shift: Bool = false) -> TimeField {
  steps: List<Text> = ["Roster", "Edit the swap of Thu 3 Sep"]
  TimeField { steps, label, save: "Save swap", starts_shift }
}

const time_fields: List<TimeField> = [
  in_day("Worked from", starts_shift: true),
  in_day("Rostered from", starts_shift: true),
  in_swap("New hours from", starts_shift: true),
  TimeField { steps: ["Roster"], label: "Shift from", starts_shift: true },
  in_day("Worked to"),
  in_day("Rostered to"),
  in_day("Break 1 from"),
  in_day("Break 1 to"),
  in_day("Up to"),
  in_swap("New hours to"),
  TimeField { steps: ["Roster"], label: "Shift until" },
  TimeField { steps: ["Roster"], label: "Meal from" },
  TimeField { steps: ["Roster"], label: "Meal until" },
  TimeField { steps: ["Pay rules"], label: "Night from" },
  TimeField { steps: ["Pay rules"], label: "Night until" },
]

test "however 24:00 is written, it's refused as a shift's start, and is midnight in any other field" {
  set_time_limit(180s)
  field = time_fields[each(0..time_fields.size)]

  // With this break, midnight would fit in any of the day's fields.
  pause = if field.label == "Break 1 to" { "23:00-23:30" } else { "00:30-01:00" }
  breaks: List<Text> = if field.label == "Worked to" { [] } else { [pause] }
  var before = unfilled(shifts: [approved(worked(sep(1), "22:00-07:00", breaks: breaks))])
  before.roster.swaps = [Swap { day: sep(3), trade: :hours(hours("19:00-04:00")) }]

  var outcomes = List<Sheet>()
  for text in ["00:00", "12am", "24:00", "2400", " 24 "] {
    tab = open_with(before)
    for step in field.steps { tab.click(step) }
    tab.type(field.label, text)
    if field.save.is_empty() { tab.press("tab") } else { tab.click(field.save) }
    is_refused = field.starts_shift and text.contains("24")
    expect tab.texts(role(:alert)).count(it => it.ends_with(instead)) == Int(is_refused)
    expect (saved(tab) == before) == is_refused
    if not is_refused { outcomes.push(saved(tab)) }
    tab.close()
  }

  expect outcomes.all(it => it == outcomes[0])
}

test "a start of 24:00 that's left behind is reported with its own advice" {
  tab = open_part("Roster")
  enter(tab, "Shift from", "24:00")
  tab.click("Claim")
  expect tab.screen().contains("“24:00” wasn't saved. The start of a shift can't be 24:00.")
}
