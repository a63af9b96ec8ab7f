// Opens drawn sheets on the page, and checks what each part shows with the clerk.
import test_tabs { css }
import ./rules/clerk
import ./rules/drawn
import ./rules/helpers as sheets { letter_of }
import ./rules/lines
import ./rules/money { Pesos }
import ./rules/payroll
import ./rules/words
import ./views/helpers { centavos_in, expect_column_adds_up, open_with, pay_on }

with test_tabs

// There's one for each kind of slip in worked time.
const pages_tried = 11

test "the page shows the clerk's hours and amounts, and all of the claim" {
  set_time_limit(180s)

  // The last four have time off, and two of those have a fixed salary.
  seed = each(0..pages_tried + 4)
  sheet = payroll.run(
    if seed < pages_tried { seed } else { drawn.first_salaried + seed - pages_tried - 2 }
  ).sheet
  (worked, due) = (clerk.minutes(sheet), clerk.due(sheet))
  tab = open_with(sheet)
  expect tab.texts(css(".verdict dd"))[0] == words.duration(worked.size)
  expect tab.texts(css("li.day .summary b"))
    == sheet.period.days()
      .filter(day => sheet.timesheet.shifts.has(day))
      .map(day => words.duration(worked.count(it => it.shift_day == day)))

  pay = Map.of(clerk.day_pay(sheet), it => it)
  expect sheet.period.days().map(day => pay_on(tab, words.day(day)).map(centavos_in))
    == sheet.period.days().map(day => pay.get(day))
  expect_column_adds_up(tab, clerk.total_due(sheet))

  tab.click("Payslip")
  var hours_due = due.map(line => words.duration(line.0))
  if sheet.basic_pay.is_fixed { hours_due[0] = "—" }
  expect tab.texts(css("td:nth-child(4)")) == hours_due
  expect tab.texts(css("td:nth-child(5)")) == due.map(line => words.pesos(Pesos.units(line.1)))

  tab.click("Claim")
  written = letter_of(sheet)
  expect tab.texts(css(".request")) == [written.request]
  expect tab.texts(css(".caveat")).first() == written.caveat
  expect tab.texts(css(".paper li")) == written.sections.flat_map(it => it.items)
  expect tab.texts(css(".difference p")) == written.differences.flat_map(item => {
    var lines: List<Text> = [item.figures]
    for hours in item.details { lines.push("{hours.when} {hours.what} {hours.amount}") }
    if item.caveat is some(caveat) { lines.push(caveat) }
    lines
  })
}
