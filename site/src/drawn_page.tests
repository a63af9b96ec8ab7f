// Opens drawn sheets on the page, and checks what each part shows with the clerk.
import test_tabs { css }
import ./rules/clerk
import ./rules/letter { Letter }
import ./rules/money { Pesos }
import ./rules/payroll
import ./rules/read_back
import ./rules/report { Report }
import ./rules/words
import ./views/helpers { open_with }

with test_tabs

// There's one for each kind of slip.
const pages_tried = 11

test "the page shows the clerk's hours and amounts, and all of the claim" {
  set_time_limit(180s)
  sheet = payroll.run(each(0..pages_tried)).sheet
  (worked, due) = (clerk.minutes(sheet), clerk.due(sheet))
  tab = open_with(sheet)
  expect tab.texts(css(".verdict dd"))[0] == words.duration(worked.size)
  expect tab.texts(css("li.day .summary b"))
    == sheet.period.days()
      .filter(day => sheet.timesheet.shifts.has(day))
      .map(day => words.duration(worked.count(it => it.shift_day == day)))

  tab.click("Payslip")
  expect tab.texts(css("td:nth-child(4)")) == due.map(line => words.duration(line.0))
  expect tab.texts(css("td:nth-child(5)")) == due.map(line => words.pesos(Pesos.units(line.1)))

  tab.click("Claim")
  written = Letter.of(sheet, Report(sheet))
  expect tab.texts(css(".request")) == [written.request]
  expect tab.texts(css(".paper li")) == written.sections.flat_map(it => it.items)
  expect tab.texts(css(".difference p")) == written.differences.flat_map(item => {
    var lines: List<Text> = [item.figures]
    for hours in item.hours { lines.push("{hours.when} {hours.what} {hours.amount}") }
    if item.caveat is some(caveat) { lines.push(caveat) }
    lines
  })
}

test "every place that gives the balance warns of just the lines that it leaves out" {
  set_time_limit(180s)
  sheet = read_back.with_blanks(9 * each(0..pages_tried))
  tab = open_with(sheet)
  for (part, place) in [
    ("Shifts", ".verdict .left-out"),
    ("Payslip", ".totals + .left-out"),
    ("Claim", ".request"),
  ] {
    tab.click(part)
    expect read_back.warned_of(tab.texts(css(place)).join(" ")) == read_back.left_out(sheet)
  }
}

test "each field of the pay rules shows its own rule" {
  set_time_limit(120s)
  sheet = payroll.run(each(0..3)).sheet
  rules = sheet.rules
  tab = open_with(sheet)
  tab.click("Pay rules")
  for (field, number) in [
    ("Extra on an ordinary day", Int(rules.ordinary_overtime)),
    ("Extra on a rest day or holiday", Int(rules.premium_overtime)),
    ("Night differential", Int(rules.night_extra)),
    ("Longest paid break", Int(rules.longest_paid_break)),
    ("Rest day", Int(rules.rest_day)),
    ("Special day", Int(rules.special.workday)),
    ("Special day on a rest day", Int(rules.special.rest_day)),
    ("Regular holiday", Int(rules.regular.workday)),
    ("Regular holiday on a rest day", Int(rules.regular.rest_day)),
    ("Double holiday", Int(rules.double.workday)),
    ("Double holiday on a rest day", Int(rules.double.rest_day)),
  ] {
    expect tab.value(field) == "{number}"
  }
}
