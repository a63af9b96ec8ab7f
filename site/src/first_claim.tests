// Follows "A first claim" in README.md, step by step. If either changes, change the other.
import test_tabs { css, open_tab }
import ./views/helpers { pay_on, short_by, summary, verdict }

with test_tabs

const readme: Str = embed "../../README.md"

test "the README's first claim runs as shown, from New claim to the copied letter" {
  set_time_limit(120s)
  tab = open_tab("/")
  tab.click("New claim")
  tab.type("Your name", "Ana Cruz")
  tab.type("Employer", "Acme")
  tab.type("First day", "2026-09-01")
  tab.type("Last day", "2026-09-15")
  tab.type("Basic pay in pesos", "1,200")
  tab.type("That's for", "a day")
  tab.click("Start")
  expect verdict(tab)[0] == "Enter your shifts to see what they should pay."

  tab.click("Fill 11 empty days from the roster")
  expect tab.texts(css("li.day .pay")) == List<Text>.filled(11, "₱1,305.00")
  expect verdict(tab)[0] == "These shifts should pay ₱14,355.00."

  tab.click("Edit Wed 2 Sep")
  tab.type("Worked to", "08:00")
  tab.click("Save day")
  expect pay_on(tab, "Wed 2 Sep") == "₱1,492.50"
  expect summary(tab, "Wed 2 Sep").ends_with("No approval")

  tab.click("Payslip")
  tab.type("Basic pay amount", "13,200")
  tab.type("Night differential amount", "1,155")
  tab.type("Overtime amount", "0")
  tab.press("tab")
  expect verdict(tab) == [short_by("187.50"), "89h", "1h", "1"]

  tab.click("Claim")
  tab.click("Copy as text")
  shown = (readme.cut_text("```text\n").1 else panic("it shows the letter")).cut_text("```").0
  expect tab.copied()?.starts_with("{shown}\nHOW THIS WAS WORKED OUT\n") == true
}
