// The warning about two shifts that may be one night's work.
import random
import test_tabs { css }
import ./rules/clock { Day, Span }
import ./rules/helpers as sheets { sep, unfilled, worked }
import ./rules/sheet { Sheet }
import ./rules/shift { Shift }
import ./rules/words
import ./views/helpers { in_row, open_with }

with test_tabs

const halves = "The shifts of Tue 1 Sep and Wed 2 Sep are under 4 hours apart. Each has its own overtime count, so one night's work should be entered as one shift."

test "a night that's entered in halves is paid as it is, with a warning on both rows and the claim" {
  tab = open_with(unfilled(shifts: [worked(sep(1), "20:00-23:59"), worked(sep(2), "00:00-07:00")]))
  expect tab.texts(css(".headline")) == ["These shifts should pay ₱1,767.25."]
  expect ["Tue 1 Sep", "Wed 2 Sep", "Thu 3 Sep"].map(
    day => tab.texts(in_row(tab, day, ".too-close"))
  ) == [[halves], [halves], []]

  tab.click("Claim")
  expect tab.texts(css(".checklist li")).has(halves)
  expect not tab.has_text(css(".paper"), "hours apart")
}

test "the warning stops at four hours" {
  (start, warnings) = each(("03:58", 2), ("03:59", 0))
  tab = open_with(unfilled(shifts: [
    worked(sep(1), "20:00-23:59"),
    worked(sep(2), "{start}-07:00"),
  ]))
  expect tab.count(css(".too-close")) == warnings
  tab.click("Claim")
  expect tab.is_visible(halves) == (warnings > 0)
}

test "as one shift, that night has its overtime and no warning" {
  tab = open_with(unfilled(shifts: [worked(sep(1), "20:00-07:00")]))
  expect tab.texts(css(".headline")) == ["These shifts should pay ₱1,890.00."]
  expect tab.count(css(".too-close")) == 0
  tab.click("Claim")
  expect not tab.screen().contains("hours apart")
}

// Three days' shifts all clock in on the middle day, in any order, and some are outside the period.
fn crowded_day(seed: Int) -> Sheet {
  var rng = random.new(seed), days: List<Day> = [sep(1), sep(2), sep(3)]
  rng.shuffle(edit days)
  var shifts = List<Shift>(), from = clock.midnight(sep(2))
  for day in days {
    shifts.push(Shift { day, span: Span { from, to: from + 30 } })
    from += 30 + [1, 208, 209, 239, 240][rng.below(5)]
  }

  first = sep(1 + rng.below(3))
  unfilled(first: first, last: first + rng.below(3), shifts: shifts)
}

// The days of each two shifts that would overlap if the earlier ran on for four more hours.
fn close_days(sheet: Sheet) -> List<(Day, Day)> {
  shifts = sheet.timesheet.shifts.values().sorted_by(shift => shift.span.from)
  var found = List<(Day, Day)>()
  for i, shift in shifts {
    for later in shifts[i + 1..] {
      if shift.span.to + 240 > later.span.from { found.push((shift.day, later.day)) }
    }
  }

  found.filter(pair => sheet.period.has(pair.0) or sheet.period.has(pair.1))
}

fn warnings_in(texts: [Text]) -> List<Text> {
  close = " are under 4 hours"
  texts.filter(text => text.contains(close)).map(text => copy text.cut_text(close).0).sorted()
}

fn warnings_for(pairs: [(Day, Day)]) -> List<Text> {
  pairs.map(pair => "The shifts of {words.day(pair.0)} and {words.day(pair.1)}").sorted()
}

test "any two shifts that are close are warned of once, on their own rows and before she sends" {
  set_time_limit(180s)
  sheet = crowded_day(each(0..30))
  pairs = close_days(sheet)
  tab = open_with(sheet)
  for day in sheet.period.days() {
    expect warnings_in(tab.texts(in_row(tab, words.day(day), ".too-close")))
      == warnings_for(pairs.filter(pair => pair.0 == day or pair.1 == day))
  }

  tab.click("Claim")
  expect warnings_in(tab.texts(css(".checklist li"))) == warnings_for(pairs)
}
