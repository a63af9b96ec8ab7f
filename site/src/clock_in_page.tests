// Which date a shift begins on, from the start that she types to what's saved.
import random
import test_tabs { BrowserTab, css, role }
import ./rules/clerk
import ./rules/drawn
import ./rules/helpers as sheets { approved, aug, daily, filled, hours, nov, sep, unfilled, worked }
import ./rules/roster { Swap }
import ./rules/sheet { Sheet }
import ./rules/shift { Timesheet }
import ./rules/words
import ./views/helpers { open_with, pay_on, saved, summary }

with test_tabs

fn date_shown(tab: BrowserTab) -> Text {
  choice = tab.value("Date of clock-in")
  tab.texts(css("option[value={choice}]")).join("").replace("Clocked in on ", "")
}

fn total_due(tab: BrowserTab) -> Text { tab.texts(css(".total .pay")).join("") }

test "a late start after midnight is on the next morning, and goes back with an earlier one" {
  set_time_limit(120s)
  tab = open_with(daily(filled(first: aug(16), last: aug(31))))
  for (start, date, pay, total) in [
    ("00:30", "Tue 1 Sep", "₱892.50", "₱14,334.00"),
    ("22:30", "Mon 31 Aug", "₱1,470.00", "₱14,911.50"),
    ("00:00", "Tue 1 Sep", "₱975.00", "₱14,416.50"),
  ] {
    tab.click("Edit Mon 31 Aug")
    tab.type("Worked from", start)
    expect date_shown(tab) == date
    tab.click("Save day")
    expect (pay_on(tab, "Mon 31 Aug"), total_due(tab)) == (pay, total)
    expect tab.texts(css(".verdict dd"))[2] == "0"
  }
}

test "a late start after midnight doesn't run into the night before" {
  tab = open_with(daily(filled(first: aug(16), last: aug(31))))
  tab.click("Edit Tue 18 Aug")
  tab.type("Worked from", "00:30")
  tab.click("Save day")
  expect pay_on(tab, "Tue 18 Aug") == "₱892.50"
}

test "an early day shift stays on the date that she picks, even once it's opened again" {
  set_time_limit(120s)
  tab = open_with(daily(filled()))
  tab.click("Edit Tue 1 Sep")
  tab.click("Remove break 1")
  tab.type("Worked to", "15:00")
  for (start, date) in [("07:00", "Tue 1 Sep"), ("06:00", "Wed 2 Sep")] {
    tab.type("Worked from", start)
    expect date_shown(tab) == date
  }

  tab.type("Date of clock-in", "Clocked in on Tue 1 Sep")
  for start in ["06:30", "06:00"] {
    tab.type("Worked from", start)
    expect date_shown(tab) == "Tue 1 Sep"
    tab.click("Save day")
    tab.click("Edit Tue 1 Sep")
    expect tab.texts(css(".preview li b"))[0].starts_with("Tue 1 Sep {start}")
  }
}

test "the date goes by the roster that's typed, and only typing a start moves it" {
  tab = open_with(daily(filled()))
  tab.click("Edit Tue 1 Sep")
  tab.type("Worked from", "00:30")
  tab.click("Save day")
  tab.click("Edit Tue 1 Sep")
  tab.type("Rostered to", "00:15")
  tab.type("Worked to", "08:00")
  expect date_shown(tab) == "Wed 2 Sep"
  tab.type("Worked from", "00:20")
  expect date_shown(tab) == "Tue 1 Sep"

  tab.type("Rostered to", "")
  tab.type("Worked from", "00:25")
  expect date_shown(tab) == "Wed 2 Sep"
}

test "a date that she picked goes with the times, when those are cleared or put as rostered" {
  tab = open_with(daily(filled()))
  tab.click("Edit Tue 1 Sep")
  for button in ["As rostered", "I didn't work"] {
    tab.type("Date of clock-in", "Clocked in on Mon 31 Aug")
    tab.click(button)
    tab.type("Worked from", "00:30")
    expect date_shown(tab) == "Wed 2 Sep"
  }
}

const instead = "can't be 24:00. Write 00:00 and check the date."

test "a shift can end at 24:00, but one that starts then has to be given as 00:00 on its date" {
  tab = open_with(daily(filled(first: nov(16), last: nov(30))))
  tab.click("Edit Sun 29 Nov")
  tab.type("Worked from", "24:00")
  tab.type("Worked to", "08:00")
  tab.click("Save day")
  expect tab.texts(role(:alert)) == ["The start of the time you worked {instead}"]
  expect not saved(tab).timesheet.shifts.has(nov(29))

  tab.type("Worked from", "00:00")
  expect date_shown(tab) == "Sun 29 Nov"
  tab.type("Date of clock-in", "Clocked in on Mon 30 Nov")
  tab.click("Save day")
  expect pay_on(tab, "Sun 29 Nov") == "₱3,354.00"

  tab.click("Edit Sat 28 Nov")
  tab.type("Worked from", "16:00")
  tab.type("Worked to", "24:00")
  tab.click("Save day")
  expect summary(tab, "Sat 28 Nov").starts_with("16:00–00:00 8h")
}

test "a swap's hours can't start at 24:00" {
  tab = open_with(daily(filled(first: nov(16), last: nov(30))))
  tab.click("Roster")
  tab.click("Add a swap")
  tab.type("What you swapped", "My hours for a colleague's")
  tab.type("Day", "2026-11-24")
  tab.type("New hours from", "24:00")
  tab.type("New hours to", "09:00")
  tab.click("Save swap")
  expect tab.texts(role(:alert)) == ["The start of the hours that you took {instead}"]
  expect saved(tab).roster.swaps.is_empty()
}

// Every field that takes a time. `steps` are the buttons that lead to it.
data TimeField { steps: List<Text>, label: Text, save: Text = "", starts_shift: Bool = false }

fn in_day(label: Str, starts_shift: Bool = false) -> TimeField {
  TimeField { steps: ["Edit Tue 1 Sep"], label, save: "Save day", starts_shift }
}

fn in_swap(label: Str, starts_shift: Bool = false) -> TimeField {
  steps: List<Text> = ["Roster", "Edit the swap of Thu 3 Sep"]
  TimeField { steps, label, save: "Save swap", starts_shift }
}

const time_fields: List<TimeField> = [
  in_day("Worked from", starts_shift: true),
  in_day("Rostered from", starts_shift: true),
  in_swap("New hours from", starts_shift: true),
  TimeField { steps: ["Roster"], label: "Shift from", starts_shift: true },
  in_day("Worked to"),
  in_day("Rostered to"),
  in_day("Break 1 from"),
  in_day("Break 1 to"),
  in_day("Up to"),
  in_swap("New hours to"),
  TimeField { steps: ["Roster"], label: "Shift until" },
  TimeField { steps: ["Roster"], label: "Meal from" },
  TimeField { steps: ["Roster"], label: "Meal until" },
  TimeField { steps: ["Pay rules"], label: "Night from" },
  TimeField { steps: ["Pay rules"], label: "Night until" },
]

test "however 24:00 is written, it's refused as a shift's start, and is midnight in any other field" {
  set_time_limit(180s)
  field = time_fields[each(0..time_fields.size)]

  // With this break, midnight would fit in any of the day's fields.
  pause = if field.label == "Break 1 to" { "23:00-23:30" } else { "00:30-01:00" }
  breaks: List<Text> = if field.label == "Worked to" { [] } else { [pause] }
  var before = unfilled(shifts: [approved(worked(sep(1), "22:00-07:00", breaks: breaks))])
  before.roster.swaps = [Swap { day: sep(3), trade: :hours(hours("19:00-04:00")) }]

  var outcomes = List<Sheet>()
  for text in ["00:00", "12am", "24:00", "2400", " 24 "] {
    tab = open_with(before)
    for step in field.steps { tab.click(step) }
    tab.type(field.label, text)
    if field.save.is_empty() { tab.press("tab") } else { tab.click(field.save) }
    is_refused = field.starts_shift and text.contains("24")
    expect tab.texts(role(:alert)).count(it => it.ends_with(instead)) == Int(is_refused)
    expect (saved(tab) == before) == is_refused
    if not is_refused { outcomes.push(saved(tab)) }
    tab.close()
  }

  expect outcomes.all(it => it == outcomes[0])
}

test "on a drawn roster, a start is saved in the rostered shift if it can be, or else on its day" {
  set_time_limit(180s)
  seed = each(0..30)
  var rng = random.stream(seed, 5)
  sheet = Sheet { ..drawn.sheet(seed), timesheet: Timesheet() }
  day = sheet.roster.swaps.first_where(it => sheet.period.has(it.day))?.day else sheet.period.first
  hours = clerk.rostered_hours(sheet)[day]
  from = day * 1440 + (hours?.start else 0)
  rostered = List.filled_by(hours.map(clerk.length_of) else 0, i => from + i)

  // Each is typed over the last, which was saved. Two are on either side of the rostered end.
  tab = open_with(sheet)
  for time in [from + rostered.size - 1, from + rostered.size, rng.below(1440)].map(
    it => it % 1440
  ) {
    expected = rostered.first_where(it => it % 1440 == time) else day * 1440 + time
    tab.click("Edit {words.day(day)}")
    tab.type("Worked from", words.clock_time(time))
    tab.type("Worked to", words.clock_time(time + 60))
    expect date_shown(tab) == words.day(expected / 1440)
    tab.click("Save day")
    expect saved(tab).timesheet.shifts[day].span.from == expected
  }
}
