// Opens drawn sheets on the page, and checks what each part shows with the clerk.
import random
import test_tabs { css }
import ./rules/clerk
import ./rules/clock { Day, Span }
import ./rules/drawn
import ./rules/helpers as sheets { letter_of, sep, unfilled }
import ./rules/money { Pesos }
import ./rules/payroll
import ./rules/read_back
import ./rules/roster { Swap }
import ./rules/sheet { Sheet }
import ./rules/shift { Shift }
import ./rules/words
import ./views/helpers { centavos_in, expect_column_adds_up, in_row, open_with, pay_on }

with test_tabs

// There's one for each kind of slip in worked time.
const pages_tried = 11

test "the page shows the clerk's hours and amounts, and all of the claim" {
  set_time_limit(180s)

  // The last four have time off, and two of those have a fixed salary.
  seed = each(0..pages_tried + 4)
  sheet = payroll.run(
    if seed < pages_tried { seed } else { drawn.first_salaried + seed - pages_tried - 2 }
  ).sheet
  (worked, due) = (clerk.minutes(sheet), clerk.due(sheet))
  tab = open_with(sheet)
  expect tab.texts(css(".verdict dd"))[0] == words.duration(worked.size)
  expect tab.texts(css("li.day .summary b"))
    == sheet.period.days()
      .filter(day => sheet.timesheet.shifts.has(day))
      .map(day => words.duration(worked.count(it => it.shift_day == day)))

  pay = Map.of(clerk.day_pay(sheet), it => it)
  expect sheet.period.days().map(day => pay_on(tab, words.day(day)).map(centavos_in))
    == sheet.period.days().map(day => pay.get(day))
  expect_column_adds_up(tab, clerk.total_due(sheet))

  tab.click("Payslip")
  var hours_due = due.map(line => words.duration(line.0))
  if sheet.basic_pay.is_fixed { hours_due[0] = "—" }
  expect tab.texts(css("td:nth-child(4)")) == hours_due
  expect tab.texts(css("td:nth-child(5)")) == due.map(line => words.pesos(Pesos.units(line.1)))

  tab.click("Claim")
  written = letter_of(sheet)
  expect tab.texts(css(".request")) == [written.request]
  expect tab.texts(css(".caveat")).first() == written.caveat
  expect tab.texts(css(".paper li")) == written.sections.flat_map(it => it.items)
  expect tab.texts(css(".difference p")) == written.differences.flat_map(item => {
    var lines: List<Text> = [item.figures]
    for hours in item.hours { lines.push("{hours.when} {hours.what} {hours.amount}") }
    if item.caveat is some(caveat) { lines.push(caveat) }
    lines
  })
}

test "every place that gives the balance warns of just the lines that it leaves out" {
  set_time_limit(180s)
  sheet = read_back.with_blanks(9 * each(0..pages_tried))
  tab = open_with(sheet)
  for (part, place) in [
    ("Shifts", ".verdict .left-out"),
    ("Payslip", ".totals + .left-out"),
    ("Claim", ".request"),
  ] {
    tab.click(part)
    expect read_back.warned_of(tab.texts(css(place)).join(" ")) == read_back.left_out(sheet)
  }
}

// Three days' shifts all clock in on the middle day, in any order, and some are outside the period.
fn crowded_day(seed: Int) -> Sheet {
  var rng = random.new(seed), days: List<Day> = [sep(1), sep(2), sep(3)]
  rng.shuffle(edit days)
  var shifts = List<Shift>(), from = clock.midnight(sep(2))
  for day in days {
    shifts.push(Shift { day, span: Span { from, to: from + 30 } })
    from += 30 + [1, 208, 209, 239, 240][rng.below(5)]
  }

  first = sep(1 + rng.below(3))
  unfilled(first: first, last: first + rng.below(3), shifts: shifts)
}

// The days of each two shifts that would overlap if the earlier ran on for four more hours.
fn close_days(sheet: Sheet) -> List<(Day, Day)> {
  shifts = sheet.timesheet.shifts.values().sorted_by(shift => shift.span.from)
  var found = List<(Day, Day)>()
  for i, shift in shifts {
    for later in shifts[i + 1..] {
      if shift.span.to + 240 > later.span.from { found.push((shift.day, later.day)) }
    }
  }

  found.filter(pair => sheet.period.has(pair.0) or sheet.period.has(pair.1))
}

fn warnings_in(texts: [Text]) -> List<Text> {
  close = " are under 4 hours"
  texts.filter(text => text.contains(close)).map(text => copy text.cut_text(close).0).sorted()
}

fn warnings_for(pairs: [(Day, Day)]) -> List<Text> {
  pairs.map(pair => "The shifts of {words.day(pair.0)} and {words.day(pair.1)}").sorted()
}

test "any two shifts that are close are warned of once, on their own rows and before she sends" {
  set_time_limit(180s)
  sheet = crowded_day(each(0..30))
  pairs = close_days(sheet)
  tab = open_with(sheet)
  for day in sheet.period.days() {
    expect warnings_in(tab.texts(in_row(tab, words.day(day), ".too-close")))
      == warnings_for(pairs.filter(pair => pair.0 == day or pair.1 == day))
  }

  tab.click("Claim")
  expect warnings_in(tab.texts(css(".checklist li"))) == warnings_for(pairs)
}

test "Roster gives each swap's years, and marks just those that the claim doesn't list" {
  set_time_limit(180s)

  // The last swap is on the day after the period, which only rest days by the calendar can reach.
  var sheet = drawn.sheet(each(0..30))
  after = sheet.period.last + 1
  sheet.roster.swaps.retain(swap => not swap.touches(after))
  sheet.roster.swaps.push(Swap { day: after, trade: :days(after + 365) })
  tab = open_with(sheet)
  tab.click("Roster")
  shown = tab.texts(css(".swaps li"))

  tab.click("Claim")
  for i, swap in sheet.roster.swaps {
    expect swap.days().all(day => shown[i].contains("{words.day(day)} {clock.date_of(day).year}"))
    expect shown[i].contains("Not in this claim")
      == not tab.has_text(css(".paper"), "The swap of {words.swap(swap)}")
  }
}

test "each field of the pay rules shows its own rule" {
  set_time_limit(120s)
  sheet = payroll.run(each(0..3)).sheet
  rules = sheet.rules
  tab = open_with(sheet)
  tab.click("Pay rules")
  for (field, number) in [
    ("Extra on an ordinary day", Int(rules.ordinary_overtime)),
    ("Extra on a rest day or holiday", Int(rules.premium_overtime)),
    ("Night differential", Int(rules.night_extra)),
    ("Longest paid break", Int(rules.longest_paid_break)),
    ("Rest day", Int(rules.rest_day)),
    ("Special day", Int(rules.special.workday)),
    ("Special day on a rest day", Int(rules.special.rest_day)),
    ("Regular holiday", Int(rules.regular.workday)),
    ("Regular holiday on a rest day", Int(rules.regular.rest_day)),
    ("Double holiday", Int(rules.double.workday)),
    ("Double holiday on a rest day", Int(rules.double.rest_day)),
  ] {
    expect tab.value(field) == "{number}"
  }
}
