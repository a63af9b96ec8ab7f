import test_tabs { css, role }
import ./helpers { enter, open_part }

with test_tabs

test "each line shows what was due, and how the payslip differs" {
  tab = open_part("Payslip")
  expect tab.texts(css("td:nth-child(4)")) == ["84h", "77h", "4h 45m", "4h", "6h", "4h"]
  expect tab.texts(css("td:nth-child(5)"))
    == ["₱13,517.24", "₱1,414.16", "₱1,640.98", "₱836.78", "₱289.66", "₱1,029.89"]
  expect tab.texts(css(".difference")) == [
    "₱643.68 short 4h missing",
    "₱135.01 short",
    "₱795.35 short 1h 15m missing",
    "₱836.78 over 4h too many",
    "₱289.66 short 6h missing",
    "₱1,029.89 short 4h missing",
  ]
  expect tab.texts(css(".totals dd")) == ["₱18,728.71", "₱16,671.90", "₱2,056.81"]
}

test "a blank amount is skipped, and isn't taken for zero" {
  tab = open_part("Payslip")
  enter(tab, "Basic pay amount", "")
  expect tab.texts(css(".difference"))[0] == "Amount not checked 4h missing"
  expect tab.texts(css(".totals dd")) == ["₱5,211.47", "₱3,798.34", "₱1,413.13"]
}

test "a figure that can't be read is kept in sight, and changes nothing" {
  tab = open_part("Payslip")
  enter(tab, "Overtime amount", "845,63")
  expect tab.texts(role(:alert)) == ["Not saved. Write an amount as 1,234.50."]
  expect tab.value("Overtime amount") == "845,63" and tab.is_disabled("Undo")

  enter(tab, "Overtime amount", "1640.98")
  enter(tab, "Overtime hours", "4.75")
  expect tab.count(role(:alert)) == 0 and tab.value("Overtime hours") == "4:45"
  expect tab.texts(css(".difference"))[2] == "Amount matches"
}

test "Undo takes back an entry, and any mistake that was typed over it" {
  tab = open_part("Payslip")
  enter(tab, "Overtime amount", "900")
  enter(tab, "Overtime amount", "lots")
  tab.click("Undo")
  expect tab.value("Overtime amount") == "845.63" and tab.count(role(:alert)) == 0
}

test "each line says whether it has its hours' basic pay" {
  expect open_part("Payslip").texts(css(".line small"))[2..5] == [
    "Full pay, at the rate of its day",
    "Full pay, unless it's a holiday or overtime",
    "The premium alone, unless it's overtime",
  ]
}
