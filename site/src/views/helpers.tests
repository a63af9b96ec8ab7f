import json
import test_tabs { BrowserTab, css, open_tab }
import ../rules/sheet { Sheet }

pub fn open_part(name: Str) -> BrowserTab {
  tab = open_tab("/")
  tab.click(name)
  tab
}

pub fn open_with(sheet: Sheet) -> BrowserTab {
  tab = open_tab("/")
  tab.store(:local, "night-shift-pay-claim", json.encode(sheet))
  tab
}

pub fn saved(tab: BrowserTab) -> Sheet {
  json.try_decode<Sheet>(tab.stored(:local, "night-shift-pay-claim") else "")
    else panic("it was saved")
}

pub fn enter(tab: BrowserTab, field: Str, text: Str) {
  tab.type(field, text)
  tab.press("enter")
}

pub fn mark_day(tab: BrowserTab, day: Str, mark: Str, approver: Str = "") {
  tab.click("Shifts")
  tab.click("Edit {day}")
  tab.type("Mark it as", mark)
  if not approver.is_empty() { tab.type("Leave approved by", approver) }
  tab.click("Save day")
}

// What the row of the period's nth day says at its end.
pub fn summary(tab: BrowserTab, nth: Int) -> Text {
  tab.click("Shifts")
  tab.texts(css("li.day:nth-child({nth}) .summary")).join("")
}

// The payslip's column of amounts due, which leaves the tab on the payslip.
pub fn amounts_due(tab: BrowserTab) -> List<Text> {
  tab.click("Payslip")
  tab.texts(css("td:nth-child(5)"))
}

// The figure on the row of the period's nth day, if it has one.
pub fn pay_on(tab: BrowserTab, nth: Int) -> Text? {
  tab.texts(css("li.day:nth-child({nth}) .pay")).first()
}

// Reads a figure such as "−₱1,200.00".
pub fn centavos_in(figure: Text) -> Int {
  digits = figure.replace("−", "-").replace("₱", "").replace(",", "").replace(".", "")
  digits.to_int() else panic("it isn't a figure")
}

// Goes down the column on Shifts, as she would with a calculator.
pub fn expect_column_adds_up(tab: BrowserTab, total: Int) {
  var figures = tab.texts(css(".pay")).map(centavos_in)
  expect figures.pop() == total
  expect figures.sum() == total
}
