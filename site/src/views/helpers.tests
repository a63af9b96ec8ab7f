import json
import test_tabs { BrowserTab, css, open_tab }
import ../rules/lines { Line }
import ../rules/sheet { Sheet }

pub const storage_key = "night-shift-pay-claim"

pub fn open_part(name: Str) -> BrowserTab {
  tab = open_tab("/")
  tab.click(name)
  tab
}

pub fn open_with(sheet: Sheet) -> BrowserTab {
  tab = open_tab("/")
  tab.store(:local, storage_key, json.encode(sheet))
  tab
}

pub fn saved(tab: BrowserTab) -> Sheet {
  json.try_decode<Sheet>(tab.stored(:local, storage_key) else "") else panic("it was saved")
}

pub fn open_file(tab: BrowserTab, text: Str) {
  tab.add_file("claim.json", "application/json", text.bytes)
  tab.type(css("input[type=file]"), "claim.json")
}

pub fn enter(tab: BrowserTab, field: Str, text: Str) {
  tab.type(field, text)
  tab.press("enter")
}

pub fn mark_day(tab: BrowserTab, day: Str, mark: Str, approver: Str = "") {
  tab.click("Shifts")
  tab.click("Edit {day}")
  tab.type("Mark it as", mark)
  if not approver.is_empty() { tab.type("Leave approved by", approver) }
  tab.click("Save day")
}

// A part of one day's row on Shifts. `day` is written as it is there, such as "Thu 3 Sep".
pub fn in_row(tab: BrowserTab, day: Str, part: Str) -> Text {
  row = "li.day:has([aria-label='Edit {day}'])"
  expect tab.count(css(row)) == 1
  css("{row} {part}")
}

// What a day's row says at its end.
pub fn summary(tab: BrowserTab, day: Str) -> Text {
  tab.click("Shifts")
  tab.texts(in_row(tab, day, ".summary")).join("")
}

// The payslip's column of amounts due, which leaves the tab on the payslip.
pub fn amounts_due(tab: BrowserTab) -> List<Text> {
  tab.click("Payslip")
  tab.texts(css("td:nth-child(5)"))
}

// The figure on a day's row, if it has one.
pub fn pay_on(tab: BrowserTab, day: Str) -> Text? { tab.texts(in_row(tab, day, ".pay")).first() }

// Reads a figure such as "−₱1,200.00".
pub fn centavos_in(figure: Text) -> Int {
  digits = figure.replace("−", "-").replace("₱", "").replace(",", "").replace(".", "")
  digits.to_int() else panic("it isn't a figure")
}

// Goes down the column on Shifts, as she would with a calculator.
pub fn expect_column_adds_up(tab: BrowserTab, total: Int) {
  var figures = tab.texts(css(".pay")).map(centavos_in)
  expect figures.pop() == total
  expect figures.sum() == total
}

// The headline, the time worked, the time traced as underpaid and the approvals missing.
pub fn verdict(tab: BrowserTab) -> List<Text> { tab.texts(css(".headline, .verdict dd")) }

pub fn short_by(amount: Str) -> Text { "The payslip appears to be ₱{amount} short." }

// The hours and the amount that are due on one of the payslip's lines.
pub fn due(tab: BrowserTab, line: Line) -> (Text, Text) {
  amount = amounts_due(tab)[Int(line)]
  (tab.texts(css("td:nth-child(4)"))[Int(line)], amount)
}

// How Basic pay adds up, which Stretches, the claim and its copy all have to say alike.
pub fn basic_steps(tab: BrowserTab) -> List<Text> {
  tab.click("Stretches")
  (said, amounts) = (tab.texts(css(".step")), tab.texts(css(".basic-sum td:nth-child(2)")))
  steps = List.filled_by(said.size, i => "{said[i]} ({amounts[i]})")
  tab.click("Claim")
  tab.click("Copy as text")
  expect tab.is_visible("How Basic pay adds up") == not steps.is_empty()
  expect steps.all(step => tab.is_visible(step) and tab.copied()?.contains(step) == true)
  steps
}

// The likely causes, once the tab is on Claim.
pub fn causes(tab: BrowserTab) -> List<Text> {
  tab.texts(css(".paper li")).filter(it => it.starts_with("It "))
}

// The headline, the time that's traced as underpaid, and the days or hours that the claim names.
pub fn traced(tab: BrowserTab) -> (Text, Text, List<Text>) {
  said = verdict(tab)
  tab.click("Claim")
  (said[0], said[2], tab.texts(css(".hours b")))
}

pub fn start_claim(tab: BrowserTab, first: Str, last: Str, pay: Str = "800", basis: Str = "a day") {
  tab.click("New claim")
  tab.type("Your name", "Ana Cruz")
  tab.type("First day", first)
  tab.type("Last day", last)
  tab.type("Basic pay in pesos", pay)
  tab.type("That's for", basis)
  tab.click("Start")
}

// The date of the clock-in, in a day's dialog.
pub fn date_shown(tab: BrowserTab) -> Text {
  choice = tab.value("Date of clock-in")
  tab.texts(css("option[value={choice}]")).join("").replace("Clocked in on ", "")
}

// The rows of the column on Shifts that aren't days.
pub fn sums(tab: BrowserTab) -> List<Text> {
  (labels, figures) = (tab.texts(css(".sum b")), tab.texts(css(".sum .pay")))
  List.filled_by(labels.size, i => "{labels[i]} {figures[i]}")
}
