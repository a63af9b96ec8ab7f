// Paid time off that payroll didn't pay, and which days the page names for it.
import test_tabs { BrowserTab, css, open_tab }
import ./rules/clock { Day }
import ./rules/helpers as sheets {
  approved, approved_leave, daily, dec, filled, nothing, salaried, sep, usual_meal,
  with_paid_time_off, worked,
}
import ./rules/money { Amount, Pesos }
import ./rules/payslip { Entry }
import ./rules/sheet { Sheet }
import ./rules/shift { Shift }
import ./rules/time_off { Mark }
import ./views/helpers {
  causes, due, enter, open_file, open_with, short_by, summary, traced, verdict,
}

with test_tabs

test "time off that wasn't paid is named by its day and length, and traced as underpaid" {
  var sheet = with_paid_time_off()
  sheet.payslip[:basic] = Entry { minutes: 80 * 60, amount: 12_000 }
  sheet.payslip[:night] = Entry { minutes: 67 * 60, amount: 1_005 }
  tab = open_with(sheet)
  expect verdict(tab) == ["The payslip appears to be ₱1,200.00 short.", "76h", "8h", "0"]
  expect summary(tab, "Mon 7 Sep") == "Paid holiday · 8h off 8h underpaid"
  tab.click("Claim")
  expect tab.texts(css(".hours"))
    == ["Mon 7 Sep 8h of paid holiday left off this line, due at 100% ₱1,200.0000"]
  expect tab.is_visible("It appears that a day's paid time off wasn't paid (7 Sep). See basic pay.")
  expect tab.count(css(".caveat")) == 1
}

// Payroll took one day's pay off her salary.
fn docked(marks: List<(Day, Mark)>) -> Sheet {
  var sheet = salaried(filled(marks: marks))
  nights = 11 - marks.size
  sheet.payslip[:basic] = Entry { amount: 13_050, deduction: 1_200 }
  sheet.payslip[:night] = Entry { minutes: nights * 7 * 60, amount: Pesos.units(nights * 105_00) }
  sheet
}

fn expect_leave_is_claimed(tab: BrowserTab) {
  expect verdict(tab) == ["The payslip appears to be ₱1,200.00 short.", "80h", "8h", "0"]
  tab.click("Claim")
  expect tab.texts(css(".difference p")) == [
    "Due: ₱13,050.00. On the payslip: ₱13,050.00, less ₱1,200.00 for absences and lateness, which leaves ₱11,850.00.",
    "Thu 3 Sep 8h of paid leave left off this line, due at 100% ₱1,200.0000",
  ]
  expect tab.is_visible("The leave of Thu 3 Sep: Joy")
}

test "a deduction for approved leave is claimed, after a reload and from a saved copy too" {
  var sheet = docked([(sep(3), approved_leave)])
  sheet.payslip[:basic].deduction = none
  tab = open_with(sheet)
  expect verdict(tab)[0] == "The lines that you entered are right."
  tab.click("Payslip")
  enter(tab, "Less absences and lateness", "1,200")
  expect tab.texts(css(".totals dd")) == ["₱14,100.00", "₱12,900.00", "₱1,200.00"]
  expect_leave_is_claimed(tab)
  tab.reload()
  expect_leave_is_claimed(tab)

  tab.click("Save a copy")
  phone = open_tab("/", browser: "phone")
  open_file(phone, tab.downloads()[0].body.utf8_lossy())
  phone.click("Open")
  expect_leave_is_claimed(phone)
}

test "with no approver, that deduction is still claimed" {
  expect verdict(open_with(docked([(sep(3), Mark { kind: :leave })])))
    == ["The payslip appears to be ₱1,200.00 short.", "80h", "8h", "1"]
}

test "when either of two days' leave would fit the deduction, neither is named" {
  tab = open_with(docked([(sep(3), approved_leave), (sep(4), approved_leave)]))
  expect verdict(tab) == ["The payslip appears to be ₱1,200.00 short.", "72h", "0h", "0"]
  tab.click("Claim")
  expect tab.has_text(css(".difference"), "The totals fit more than one set of hours.")
}

// This is its Basic pay, and every other line has just the hours and the amount that are due.
fn with_basic(sheet: Sheet, basic: Entry) -> Sheet {
  var paid = copy sheet
  for row in sheet.compare(sheet.stretches()) {
    paid.payslip[row.line] = Entry { minutes: row.due.minutes, amount: row.due.amount }
  }

  paid.payslip[:basic] = basic
  paid
}

fn on_leave(days: List<Day>, shifts: List<Shift> = []) -> Sheet {
  filled(shifts: shifts, marks: days.map(day => (day, approved_leave)))
}

fn deducting(deduction: Amount, sheet: Sheet) -> Sheet {
  with_basic(salaried(sheet), Entry { amount: 13_050, deduction })
}

const two_days: List<Text> = ["Thu 3 Sep", "Fri 4 Sep"]
const five_days: List<Text> = ["Mon 7 Sep", "Tue 8 Sep", "Wed 9 Sep", "Thu 10 Sep", "Fri 11 Sep"]
const tie = "The totals fit more than one set of hours."

test "two days of docked leave are each named, counted and marked" {
  tab = open_with(deducting(2_400, on_leave([3, 4].map(sep))))
  expect due(tab, :night) == ("63h", "₱945.00")
  expect verdict(tab) == [short_by("2,400.00"), "72h", "16h", "0"]
  for day in two_days {
    expect summary(tab, day) == "Paid leave · 8h off 8h underpaid"
  }

  tab.click("Claim")
  expect tab.texts(css(".hours"))
    == two_days.map(day => "{day} 8h of paid leave left off this line, due at 100% ₱1,200.0000")
  expect causes(tab)
    == ["It appears that a day's paid time off wasn't paid (3 Sep, 4 Sep). See basic pay."]
  expect tab.count(css(".caveat")) == 1

  tab.click("Stretches")
  expect tab.texts(css(".basic-sum td:has(.danger)"))
    == two_days.map(day => "{day}: 8h of paid leave, which the salary covers Appears underpaid")
}

test "a week of docked leave is named day by day" {
  tab = open_with(deducting(6_000, on_leave([7, 8, 9, 10, 11].map(sep))))
  expect traced(tab) == (short_by("6,000.00"), "40h", five_days)
}

test "on daily pay, docked leave is found from Basic pay's amount, its hours or both" {
  (two, five) = (daily(on_leave([3, 4].map(sep))), daily(on_leave([7, 8, 9, 10, 11].map(sep))))
  expect traced(open_with(with_basic(two, Entry { amount: 10_800 })))
    == (short_by("2,400.00"), "16h", two_days)
  expect traced(open_with(with_basic(five, Entry { minutes: 48 * 60, amount: 7_200 })))
    == (short_by("6,000.00"), "40h", five_days)

  (_, time, named) = traced(open_with(with_basic(five, Entry { minutes: 48 * 60 })))
  expect (time, named) == ("40h", five_days)
}

test "when any two of three days' leave would fit the deduction, none is named" {
  tab = open_with(deducting(2_400, on_leave([2, 3, 4].map(sep))))
  expect traced(tab) == (short_by("2,400.00"), "0h", [])
  expect tab.has_text(css(".difference"), tie)
}

test "the lengths of three days' leave can tell whether two were docked, or all" {
  sheet = on_leave([2, 3, 4].map(sep), shifts: [worked(sep(2), "22:00-02:00")])
  expect traced(open_with(deducting(2_400, sheet))) == (short_by("2,400.00"), "16h", two_days)
  expect traced(open_with(deducting(3_000, sheet)))
    == (short_by("3,000.00"), "20h", ["Wed 2 Sep"] + two_days)
}

test "docked leave is found beside a fair deduction for lateness, and missed overtime" {
  shifts = [
    worked(sep(1), "22:30-07:00", breaks: usual_meal),
    approved(worked(sep(8), "22:00-08:00", breaks: usual_meal)),
  ]
  var sheet = deducting(2_475, on_leave([3, 4].map(sep), shifts: shifts))
  sheet.payslip[:overtime] = nothing
  tab = open_with(sheet)
  expect traced(tab) == (short_by("2,587.50"), "17h", two_days + ["Wed 9 Sep 07:00–08:00"])
  expect tab.texts(css(".difference h3"))
    == ["1. Basic pay ₱2,400.00 short", "2. Overtime ₱187.50 short"]
}

test "two docked holidays are named, though payroll rounded each day's pay" {
  marks = [dec(24), dec(25)].map(day => (day, Mark { kind: :holiday }))
  sheet = salaried(filled(first: dec(16), last: dec(31), marks: marks), amount: 28_000)
  tab = open_with(with_basic(sheet, Entry { amount: 14_000, deduction: 2_574.72 }))
  expect traced(tab) == (short_by("2,574.72"), "16h", ["Thu 24 Dec", "Fri 25 Dec"])
}

test "a deduction that no days' leave would fit isn't traced" {
  tab = open_with(deducting(2_000, on_leave([3, 4].map(sep))))
  expect traced(tab) == (short_by("2,000.00"), "0h", [])
  expect tab.has_text(css(".difference"), "This couldn't be traced to particular hours.")
}

test "the period's only day of leave is named once, with one cause" {
  tab = open_with(deducting(1_200, on_leave([sep(3)])))
  expect traced(tab) == (short_by("1,200.00"), "8h", ["Thu 3 Sep"])
  expect causes(tab)
    == ["It appears that a day's paid time off wasn't paid (3 Sep). See basic pay."]
}

test "on daily pay, a deduction for leave is traced, though the payslip prints the leave's hours" {
  var sheet = daily(on_leave([sep(3)]))
  sheet.payslip[:basic] = Entry { minutes: 88 * 60, amount: 13_200, deduction: 1_200 }
  sheet.payslip[:night] = Entry { minutes: 70 * 60, amount: 1_050 }
  expect traced(open_with(sheet)) == (short_by("1,200.00"), "8h", ["Thu 3 Sep"])
}
