import test_tabs { BrowserTab, css, role }
import ../rules/payroll
import ./helpers { amounts_due, enter, open_part, open_with }

with test_tabs

fn at_100_an_hour() -> BrowserTab {
  tab = open_part("Pay rules")
  tab.type("Paid for", "an hour")
  enter(tab, "Amount", "100")
  tab
}

test "the hourly rate follows the basic pay" {
  tab = open_part("Pay rules")
  enter(tab, "Paid days in a year", "300")
  enter(tab, "Paid hours in a day", "10")
  expect tab.texts(css(".hourly"))
    == ["₱28,000.00 a month × 12 ÷ 300 days ÷ 10 hours = ₱112.0000 an hour"]
}

test "each percent changes the line that it should" {
  tab = at_100_an_hour()
  enter(tab, "Extra on an ordinary day", "40")
  enter(tab, "Extra on a rest day or holiday", "50")
  enter(tab, "Night differential", "20%")
  enter(tab, "Rest day", "140")
  enter(tab, "Special day", "160")
  enter(tab, "Regular holiday on a rest day", "300")

  // The night hours are 65 at 100%, 5 at 160%, 2 at 140%, 4 at 300% and 1 at 450%.
  expect amounts_due(tab)
    == ["₱8,400.00", "₱1,846.00", "₱1,285.00", "₱560.00", "₱360.00", "₱800.00"]
}

test "the rules about time move hours between the lines" {
  tab = at_100_an_hour()
  enter(tab, "Hours of work before overtime", "10")
  enter(tab, "Longest paid break", "60")
  enter(tab, "Night from", "11pm")
  enter(tab, "Night until", "5am")
  tab.click("Payslip")
  expect tab.texts(css("td:nth-child(4)")) == ["98h", "66h", "1h 45m", "4h", "7h", "6h"]
}

test "rest days by the calendar reach Friday's shift, and leave Sunday's at midnight" {
  tab = at_100_an_hour()
  tab.type("Rest day pay covers", "Midnight to midnight on a rest day")
  expect amounts_due(tab)[3..] == ["₱2,080.00", "₱300.00", "₱400.00"]
}

test "the payslip's layout moves basic pay, and a reset moves it back" {
  tab = at_100_an_hour()
  tab.click("The rest day line includes basic pay")
  tab.click("The holiday lines include basic pay")
  expect amounts_due(tab)
    == ["₱7,800.00", "₱878.80", "₱1,019.75", "₱120.00", "₱780.00", "₱1,040.00"]
  tab.click("Pay rules")
  tab.click("Reset the rules")
  expect amounts_due(tab) == ["₱8,400.00", "₱878.80", "₱1,019.75", "₱520.00", "₱180.00", "₱640.00"]
}

test "a rule that makes no sense isn't saved" {
  tab = open_part("Pay rules")
  for (field, text) in [
    ("Special day", "30"),
    ("Night from", "6am"),
    ("Amount", "0"),
    ("Hours of work before overtime", ""),
  ] {
    enter(tab, field, text)
  }

  expect tab.count(role(:alert)) == 4 and tab.is_disabled("Undo")
}

test "changing a day's percent leaves the one beside it alone" {
  tab = open_part("Pay rules")
  enter(tab, "Special day on a rest day", "170")
  enter(tab, "Regular holiday", "210")
  expect ["Special day", "Regular holiday on a rest day"].map(field => tab.value(field))
    == ["130", "260"]
}

test "each field of the pay rules shows its own rule" {
  set_time_limit(120s)
  sheet = payroll.run(each(0..3)).sheet
  tab = open_with(sheet)
  tab.click("Pay rules")
  for (field, number) in [
    ("Extra on an ordinary day", Int(sheet.rules.ordinary_overtime)),
    ("Extra on a rest day or holiday", Int(sheet.rules.premium_overtime)),
    ("Night differential", Int(sheet.rules.night_extra)),
    ("Longest paid break", Int(sheet.rules.longest_paid_break)),
    ("Rest day", Int(sheet.rules.rest_day)),
    ("Special day", Int(sheet.rules.special.workday)),
    ("Special day on a rest day", Int(sheet.rules.special.rest_day)),
    ("Regular holiday", Int(sheet.rules.regular.workday)),
    ("Regular holiday on a rest day", Int(sheet.rules.regular.rest_day)),
    ("Double holiday", Int(sheet.rules.double.workday)),
    ("Double holiday on a rest day", Int(sheet.rules.double.rest_day)),
  ] {
    expect tab.value(field) == "{number}"
  }
}
