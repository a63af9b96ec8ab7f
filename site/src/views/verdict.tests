import test_tabs { css }
import ../rules/helpers as sheets { approved_leave, salaried, sep, unfilled }
import ../rules/lines { Line }
import ../rules/payslip { Entry }
import ./helpers { enter, open_part, open_with, verdict }

with test_tabs

test "the verdict follows the payslip from blank to right to overpaid" {
  tab = open_part("Payslip")
  for line in Line.all {
    enter(tab, "{line.label} hours", "")
    enter(tab, "{line.label} amount", "")
  }

  expect tab.texts(css(".headline")) == ["These shifts should pay ₱18,728.71."]
  enter(tab, "Special day amount", "289.66")
  expect tab.texts(css(".headline")) == ["The lines that you entered are right."]
  enter(tab, "Rest day amount", "846.78")
  expect tab.texts(css(".headline")) == ["The payslip has ₱10.00 more than expected."]
  enter(tab, "Special day amount", "279.66")
  expect tab.texts(css(".headline")) == ["What you entered balances, but some lines differ."]
  for (line, amount) in [
    ("Basic pay", "13,517.24"), ("Night differential", "1,414.16"), ("Overtime", "1,640.98"),
    ("Regular holiday", "1,029.89"),
  ] {
    enter(tab, "{line} amount", amount)
  }

  expect tab.texts(css(".headline")) == ["The total is right, but some lines differ."]
}

test "one centavo is a difference" {
  tab = open_part("Payslip")
  for line in Line.all { enter(tab, "{line.label} amount", "") }
  enter(tab, "Special day amount", "289.65")
  expect tab.texts(css(".headline")) == ["The payslip appears to be ₱0.01 short."]
  enter(tab, "Special day amount", "289.67")
  expect tab.texts(css(".headline")) == ["The payslip has ₱0.01 more than expected."]
}

test "a period with leave and no shifts still has its headline" {
  var sheet = unfilled()
  sheet.marks[sep(3)] = approved_leave
  expect verdict(open_with(sheet))[0] == "These shifts should pay ₱1,200.00."
}

test "with no shifts and no marks, the headline asks for them unless money is owed" {
  var sheet = salaried(unfilled())
  expect verdict(open_with(sheet))[0] == "Enter your shifts to see what they should pay."
  sheet.payslip[:basic] = Entry { amount: 13_050, deduction: 13_200 }
  expect verdict(open_with(sheet))[0] == "The payslip appears to be ₱150.00 short."
}
