// A fixed salary: choosing it, and what Basic pay then comes to.
import test_tabs { role }
import ./rules/helpers as sheets {
  approved, aug, dec, filled, nothing, salaried, sep, unfilled, usual_meal, worked,
}
import ./rules/lines { Line }
import ./rules/payslip { Entry }
import ./views/helpers {
  basic_steps, causes, due, mark_day, open_with, pay_on, storage_key, sums, verdict,
}

with test_tabs

const fixed = "It's a fixed salary"

test "once the salary is fixed, its line matches whatever hours were entered, and her next claim keeps it" {
  var sheet = filled(first: dec(16), last: dec(31))
  sheet.payslip[:basic] = Entry { minutes: 88 * 60, amount: 13_050 }
  tab = open_with(sheet)
  expect verdict(tab)[0] == "The payslip appears to be ₱1,350.00 short."

  tab.click("Pay rules")
  tab.click(fixed)
  expect verdict(tab)[0] == "The lines that you entered are right."
  expect due(tab, :basic) == ("—", "₱13,050.00") and not tab.is_visible("Basic pay hours")

  tab.click("New claim")
  expect tab.is_checked(fixed)
  tab.click("Start")
  tab.click("Pay rules")
  expect tab.is_checked(fixed)

  tab.type("Paid for", "a day")
  expect not tab.is_visible(fixed)
}

test "a fixed salary is refused with a week's period, whichever comes first, and nothing changes" {
  why = "A fixed salary is paid for half a month (13 to 16 days) or a whole one (28 to 31), and this period has 7 days."
  tab = open_with(salaried(filled()))
  tab.click("Change details")
  tab.type("Last day", "2026-09-07")
  tab.click("Save details")
  expect tab.texts(role(:alert)) == [why] and tab.is_disabled("Undo")

  tab.click(fixed)
  tab.click("Save details")
  before = tab.stored(:local, storage_key)
  tab.click("Pay rules")
  tab.click(fixed)
  expect tab.texts(role(:alert)) == [why] and not tab.is_checked(fixed)
  expect tab.stored(:local, storage_key) == before
}

test "lateness and an absence come off the salary, whether or not they're marked unpaid" {
  shifts = [
    worked(sep(1), "22:30-07:00", breaks: usual_meal),
    worked(sep(2), "22:30-07:30", breaks: usual_meal),
    approved(worked(sep(3), "22:00-08:00", breaks: usual_meal)),
  ]
  var sheet = salaried(filled(shifts: shifts))
  sheet.timesheet.remove(sep(4))
  tab = open_with(sheet)
  for is_marked in [false, true] {
    if is_marked { mark_day(tab, "Fri 4 Sep", "Unpaid") }
    expect [Line.basic, :night, :overtime].map(line => due(tab, line))
      == [("—", "₱11,775.00"), ("69h", "₱1,035.00"), ("1h", "₱187.50")]
    expect basic_steps(tab) == [
      "Salary: half of ₱26,100.00 a month (₱13,050.0000)",
      "Tue 1 Sep: 30m of unpaid time off (−₱75.0000)",
      "Fri 4 Sep: 8h of unpaid time off (−₱1,200.0000)",
      "Total: rounded once, to ₱11,775.00 (₱11,775.0000)",
    ]
    expect tab.is_visible("You were rostered but have no times for Fri 4 Sep.") == not is_marked
  }
}

test "a rest day's hours on a holiday are on top of the salary, and are traced if they're missed" {
  sunday = approved(worked(aug(30), "22:00-07:00", breaks: usual_meal))
  var sheet = salaried(filled(first: aug(16), last: aug(31), shifts: [sunday]))
  sheet.payslip[:basic] = Entry { amount: 13_050 }
  sheet.payslip[:night] = Entry { minutes: 84 * 60, amount: 1_428 }
  sheet.payslip[:overtime] = nothing
  sheet.payslip[:rest_day] = Entry { minutes: 8 * 60, amount: 1_560 }
  sheet.payslip[:special] = Entry { minutes: 8 * 60, amount: 360 }
  sheet.payslip[:regular] = Entry { minutes: 8 * 60, amount: 1_200 }
  tab = open_with(sheet)
  expect verdict(tab)[0] == "The payslip appears to be ₱292.50 short."
  expect basic_steps(tab)[1..] == [
    "Shift of Sun 30 Aug: 6h of work that the salary doesn't cover (₱900.0000)",
    "Total: rounded once, to ₱13,950.00 (₱13,950.0000)",
  ]
  [cause] = causes(tab) else panic("there's one")
  expect cause.starts_with(
    "It appears that hours after midnight were paid at the rate of the day the shift began."
  )

  tab.click("Pay rules")
  tab.click("The holiday lines include basic pay")
  expect basic_steps(tab)[1..4] == [
    "Shift of Thu 20 Aug: 6h of normal hours listed in full under special day (−₱900.0000)",
    "Shift of Fri 21 Aug: 2h of normal hours listed in full under special day (−₱300.0000)",
    "Shift of Mon 31 Aug: 2h of normal hours listed in full under regular holiday (−₱300.0000)",
  ]
}

test "a whole month pays the whole salary, less a day that has no times" {
  var sheet = salaried(filled(last: sep(30)))
  sheet.timesheet.remove(sep(4))
  tab = open_with(sheet)
  expect sums(tab) == ["Salary ₱26,100.00", "Total due ₱27,105.00"]
  expect pay_on(tab, "Fri 4 Sep") == "−₱1,200.00"
  expect basic_steps(tab) == [
    "Salary: ₱26,100.00 a month (₱26,100.0000)",
    "Fri 4 Sep: 8h of unpaid time off (−₱1,200.0000)",
    "Total: rounded once, to ₱24,900.00 (₱24,900.0000)",
  ]
}

test "normal hours that are listed elsewhere come off the salary, which still stops at zero" {
  shifts = [worked(dec(24), "22:00-07:00", breaks: usual_meal)]
  var sheet = salaried(unfilled(first: dec(16), last: dec(31), shifts: shifts))
  sheet.rules.lists_holidays_in_full = true
  tab = open_with(sheet)
  expect pay_on(tab, "Thu 24 Dec") == "+₱1,179.00"
  expect sums(tab)
    == ["Salary ₱13,050.00", "Basic pay stops at zero +₱1,350.00", "Total due ₱2,379.00"]
  expect basic_steps(tab)[12..] == [
    "Shift of Thu 24 Dec: 8h of normal hours listed in full under special day and regular holiday (−₱1,200.0000)",
    "Added back: Basic pay never goes below zero (₱1,350.0000)",
    "Total: rounded once, to ₱0.00 (₱0.0000)",
  ]
}
