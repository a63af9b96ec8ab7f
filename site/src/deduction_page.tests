// "Less absences and lateness", which comes off Basic pay. docked_page.tests traces it to leave.
import test_tabs { BrowserTab, css }
import ./rules/helpers as sheets {
  approved_leave, daily, filled, nothing, right_night, salaried, sep, unfilled, usual_meal,
  with_payslip, worked,
}
import ./rules/payslip { Entry }
import ./views/helpers { enter, open_with, short_by, traced, verdict }

with test_tabs

const less = "Less absences and lateness"

test "on daily pay, a deduction for lateness comes off Basic pay, in place of comparing its hours" {
  set_time_limit(120s)
  late = worked(sep(2), "23:00-07:00", breaks: usual_meal)
  tab = open_with(daily(filled(shifts: [late])))
  tab.click("Payslip")
  enter(tab, less, "150")
  enter(tab, "Basic pay hours", "88")
  enter(tab, "Basic pay amount", "13,200")
  enter(tab, "Night differential amount", "1,000")
  expect verdict(tab)[0] == short_by("140.00")
  expect tab.value("Basic pay hours") == "88:00" and tab.is_visible("Not compared")
  tab.click("Claim")
  expect tab.texts(css(".difference h3")) == ["1. Night differential ₱140.00 short"]

  tab.click("Payslip")
  enter(tab, less, "300")
  expect verdict(tab)[0] == short_by("290.00")
  tab.click("Claim")
  expect tab.texts(css(".difference p"))[0]
    == "Due: 87h, ₱13,050.00. On the payslip: ₱13,200.00, less ₱300.00 for absences and lateness, which leaves ₱12,900.00."

  tab.click("Payslip")
  for text in ["0", ""] {
    enter(tab, less, text)
    expect verdict(tab)[0] == "The payslip has ₱10.00 more than expected."
    expect tab.texts(css(".difference"))[0] == "₱150.00 over 1h too many"
    expect not tab.is_visible("Not compared")
  }
}

test "a deduction can take the line below zero, and still counts once the salary isn't fixed" {
  var sheet = salaried(unfilled())
  sheet.marks[sep(3)] = approved_leave
  sheet.payslip[:basic] = Entry { amount: 13_050, deduction: 13_200 }
  tab = open_with(sheet)
  expect verdict(tab) == ["The payslip appears to be ₱1,200.00 short.", "0h", "8h", "0"]

  tab.click("Pay rules")
  tab.click("It's a fixed salary")
  expect verdict(tab)[0] == "The payslip appears to be ₱1,350.00 short."
  tab.click("Payslip")
  expect tab.value("Less absences and lateness") == "13,200.00"
}

fn erase_deduction(tab: BrowserTab) {
  tab.click("Payslip")
  enter(tab, less, "")
}

test "a deduction with no amount isn't counted, but still stops the hours being compared" {
  basic = Entry { minutes: 80 * 60, deduction: 150 }
  tab = open_with(with_payslip(daily(filled()), [(:basic, basic), right_night]))
  expect verdict(tab)[0] == "The lines that you entered are right."
  expect tab.has_text(css(".verdict .left-out"), "basic pay, so it isn't counted.")
  tab.click("Claim")
  expect tab.count(css(".difference")) == 0

  erase_deduction(tab)
  expect verdict(tab)[0] == "What you entered balances, but some lines differ."
  tab.click("Claim")
  expect tab.texts(css(".difference h3")) == ["1. Basic pay 8h missing"]
}

test "a line of zeros isn't empty while it has a deduction" {
  basic = Entry { ..nothing, deduction: 150 }
  tab = open_with(with_payslip(daily(filled()), [(:basic, basic), right_night]))
  expect traced(tab) == (short_by("13,350.00"), "0h", [])
  expect tab.has_text(css(".difference"), "leaves −₱150.00")
  expect tab.has_text(css(".difference"), "This couldn't be traced")

  erase_deduction(tab)
  expect verdict(tab)[..3] == [short_by("13,200.00"), "88h", "88h"]
}
