// Which date a shift begins on, from the start that she types to what's saved.
import random
import test_tabs { BrowserTab, css, open_tab }
import ./rules/clerk
import ./rules/drawn
import ./rules/helpers as sheets { aug, daily, filled }
import ./rules/sheet { Sheet }
import ./rules/shift { Timesheet }
import ./rules/words
import ./views/helpers { date_shown, open_with, pay_on, saved }

with test_tabs

fn total_due(tab: BrowserTab) -> Text { tab.texts(css(".total .pay")).join("") }

test "a late start after midnight is on the next morning, and goes back with an earlier one" {
  set_time_limit(120s)
  tab = open_with(daily(filled(first: aug(16), last: aug(31))))
  for (start, date, pay, total) in [
    ("00:30", "Tue 1 Sep", "₱892.50", "₱14,334.00"),
    ("22:30", "Mon 31 Aug", "₱1,470.00", "₱14,911.50"),
    ("00:00", "Tue 1 Sep", "₱975.00", "₱14,416.50"),
  ] {
    tab.click("Edit Mon 31 Aug")
    tab.type("Worked from", start)
    expect date_shown(tab) == date
    tab.click("Save day")
    expect (pay_on(tab, "Mon 31 Aug"), total_due(tab)) == (pay, total)
    expect tab.texts(css(".verdict dd"))[2] == "0"
  }
}

test "a late start after midnight doesn't run into the night before" {
  tab = open_with(daily(filled(first: aug(16), last: aug(31))))
  tab.click("Edit Tue 18 Aug")
  tab.type("Worked from", "00:30")
  tab.click("Save day")
  expect pay_on(tab, "Tue 18 Aug") == "₱892.50"
}

test "an early day shift stays on the date that she picks, even once it's opened again" {
  set_time_limit(120s)
  tab = open_with(daily(filled()))
  tab.click("Edit Tue 1 Sep")
  tab.click("Remove break 1")
  tab.type("Worked to", "15:00")
  for (start, date) in [("07:00", "Tue 1 Sep"), ("06:00", "Wed 2 Sep")] {
    tab.type("Worked from", start)
    expect date_shown(tab) == date
  }

  tab.type("Date of clock-in", "Clocked in on Tue 1 Sep")
  for start in ["06:30", "06:00"] {
    tab.type("Worked from", start)
    expect date_shown(tab) == "Tue 1 Sep"
    tab.click("Save day")
    tab.click("Edit Tue 1 Sep")
    expect tab.texts(css(".preview li b"))[0].starts_with("Tue 1 Sep {start}")
  }
}

test "the date goes by the roster that's typed, and only typing a start moves it" {
  tab = open_with(daily(filled()))
  tab.click("Edit Tue 1 Sep")
  tab.type("Worked from", "00:30")
  tab.click("Save day")
  tab.click("Edit Tue 1 Sep")
  tab.type("Rostered to", "00:15")
  tab.type("Worked to", "08:00")
  expect date_shown(tab) == "Wed 2 Sep"
  tab.type("Worked from", "00:20")
  expect date_shown(tab) == "Tue 1 Sep"

  tab.type("Rostered to", "")
  tab.type("Worked from", "00:25")
  expect date_shown(tab) == "Wed 2 Sep"
}

test "a date that she picked goes with the times, when those are cleared or put as rostered" {
  tab = open_with(daily(filled()))
  tab.click("Edit Tue 1 Sep")
  for button in ["As rostered", "I didn't work"] {
    tab.type("Date of clock-in", "Clocked in on Mon 31 Aug")
    tab.click(button)
    tab.type("Worked from", "00:30")
    expect date_shown(tab) == "Wed 2 Sep"
  }
}

test "on a drawn roster, a start is saved in the rostered shift if it can be, or else on its day" {
  set_time_limit(180s)
  seed = each(0..30)
  var rng = random.stream(seed, 5)
  sheet = Sheet { ..drawn.sheet(seed), timesheet: Timesheet() }
  day = sheet.roster.swaps.first_where(it => sheet.period.has(it.day))?.day else sheet.period.first
  hours = clerk.rostered_hours(sheet)[day]
  from = day * 1440 + (hours?.start else 0)
  rostered = List.filled_by(hours.map(clerk.length_of) else 0, i => from + i)

  // Each is typed over the last, which was saved. Two are on either side of the rostered end.
  tab = open_with(sheet)
  for time in [from + rostered.size - 1, from + rostered.size, rng.below(1440)].map(
    it => it % 1440
  ) {
    expected = rostered.first_where(it => it % 1440 == time) else day * 1440 + time
    tab.click("Edit {words.day(day)}")
    tab.type("Worked from", words.clock_time(time))
    tab.type("Worked to", words.clock_time(time + 60))
    expect date_shown(tab) == words.day(expected / 1440)
    tab.click("Save day")
    expect saved(tab).timesheet.shifts[day].span.from == expected
  }
}

test "a clock-in on the day before is on the date that's named, and still in this day's shift" {
  tab = open_tab("/")
  tab.click("Edit Mon 17 Aug")
  tab.type("Date of clock-in", "Clocked in on Sun 16 Aug")
  expect tab.texts(css(".preview li b"))[0] == "Sun 16 Aug 22:00–00:00"
  tab.click("Save day")
  expect tab.texts(css("li.day .summary b"))[0] == "8h"
}

test "Escape asks about a date that has changed, but not about one that's back as it was" {
  tab = open_with(daily(filled()))
  for (field, first, second) in [
    ("Worked from", "00:30", "22:00"),
    ("Date of clock-in", "Clocked in on Wed 2 Sep", "Clocked in on Tue 1 Sep"),
  ] {
    tab.click("Edit Tue 1 Sep")
    tab.type(field, first)
    tab.type(field, second)
    tab.press("escape")
    expect not tab.is_visible("Discard your changes?") and not tab.is_visible("Save day")
  }

  tab.click("Edit Tue 1 Sep")
  tab.type("Date of clock-in", "Clocked in on Wed 2 Sep")
  tab.press("escape")
  expect tab.is_visible("Discard your changes?")
}
