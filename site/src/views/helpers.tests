import json
import test_tabs { BrowserTab, css, open_tab }
import ../rules/sheet { Sheet }

pub const storage_key = "night-shift-pay-claim"

pub fn open_part(name: Str) -> BrowserTab {
  tab = open_tab("/")
  tab.click(name)
  tab
}

pub fn open_with(sheet: Sheet) -> BrowserTab {
  tab = open_tab("/")
  tab.store(:local, storage_key, json.encode(sheet))
  tab
}

pub fn saved(tab: BrowserTab) -> Sheet {
  json.try_decode<Sheet>(tab.stored(:local, storage_key) else "") else panic("it was saved")
}

pub fn open_file(tab: BrowserTab, text: Str) {
  tab.add_file("claim.json", "application/json", text.bytes)
  tab.type(css("input[type=file]"), "claim.json")
}

pub fn enter(tab: BrowserTab, field: Str, text: Str) {
  tab.type(field, text)
  tab.press("enter")
}

pub fn mark_day(tab: BrowserTab, day: Str, mark: Str, approver: Str = "") {
  tab.click("Shifts")
  tab.click("Edit {day}")
  tab.type("Mark it as", mark)
  if not approver.is_empty() { tab.type("Leave approved by", approver) }
  tab.click("Save day")
}

// A part of one day's row on Shifts. `day` is written as it is there, such as "Thu 3 Sep".
pub fn in_row(tab: BrowserTab, day: Str, part: Str) -> Text {
  row = "li.day:has([aria-label='Edit {day}'])"
  expect tab.count(css(row)) == 1
  css("{row} {part}")
}

// What a day's row says at its end.
pub fn summary(tab: BrowserTab, day: Str) -> Text {
  tab.click("Shifts")
  tab.texts(in_row(tab, day, ".summary")).join("")
}

// The payslip's column of amounts due, which leaves the tab on the payslip.
pub fn amounts_due(tab: BrowserTab) -> List<Text> {
  tab.click("Payslip")
  tab.texts(css("td:nth-child(5)"))
}

// The figure on a day's row, if it has one.
pub fn pay_on(tab: BrowserTab, day: Str) -> Text? { tab.texts(in_row(tab, day, ".pay")).first() }

// Reads a figure such as "−₱1,200.00".
pub fn centavos_in(figure: Text) -> Int {
  digits = figure.replace("−", "-").replace("₱", "").replace(",", "").replace(".", "")
  digits.to_int() else panic("it isn't a figure")
}

// Goes down the column on Shifts, as she would with a calculator.
pub fn expect_column_adds_up(tab: BrowserTab, total: Int) {
  var figures = tab.texts(css(".pay")).map(centavos_in)
  expect figures.pop() == total
  expect figures.sum() == total
}
