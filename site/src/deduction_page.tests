// "Less absences and lateness", which comes off Basic pay. docked_page.tests traces it to leave.
import test_tabs { css }
import ./rules/helpers as sheets { approved_leave, daily, filled, salaried, sep, unfilled, usual_meal, worked }
import ./rules/payslip { Entry }
import ./views/helpers { enter, open_with, short_by, verdict }

with test_tabs

const less = "Less absences and lateness"

test "on daily pay, a deduction for lateness comes off Basic pay, in place of comparing its hours" {
  set_time_limit(120s)
  late = worked(sep(2), "23:00-07:00", breaks: usual_meal)
  tab = open_with(daily(filled(shifts: [late])))
  tab.click("Payslip")
  enter(tab, less, "150")
  enter(tab, "Basic pay hours", "88")
  enter(tab, "Basic pay amount", "13,200")
  enter(tab, "Night differential amount", "1,000")
  expect verdict(tab)[0] == short_by("140.00")
  expect tab.value("Basic pay hours") == "88:00" and tab.is_visible("Not compared")
  tab.click("Claim")
  expect tab.texts(css(".difference h3")) == ["1. Night differential ₱140.00 short"]

  tab.click("Payslip")
  enter(tab, less, "300")
  expect verdict(tab)[0] == short_by("290.00")
  tab.click("Claim")
  expect tab.texts(css(".difference p"))[0]
    == "Due: 87h, ₱13,050.00. On the payslip: ₱13,200.00, less ₱300.00 for absences and lateness, which leaves ₱12,900.00."

  tab.click("Payslip")
  for text in ["0", ""] {
    enter(tab, less, text)
    expect verdict(tab)[0] == "The payslip has ₱10.00 more than expected."
    expect tab.texts(css(".difference"))[0] == "₱150.00 over 1h too many"
    expect not tab.is_visible("Not compared")
  }
}

test "a deduction can take the line below zero, and still counts once the salary isn't fixed" {
  var sheet = salaried(unfilled())
  sheet.marks[sep(3)] = approved_leave
  sheet.payslip[:basic] = Entry { amount: 13_050, deduction: 13_200 }
  tab = open_with(sheet)
  expect verdict(tab) == ["The payslip appears to be ₱1,200.00 short.", "0h", "8h", "0"]

  tab.click("Pay rules")
  tab.click("It's a fixed salary")
  expect verdict(tab)[0] == "The payslip appears to be ₱1,350.00 short."
  tab.click("Payslip")
  expect tab.value("Less absences and lateness") == "13,200.00"
}
