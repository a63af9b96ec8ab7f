import json
import test_tabs { css, open_tab, role }
import ../rules/example
import ../rules/helpers as sheets { aug }
import ../rules/roster { Swap }
import ../rules/saved_copy { before_marks }
import ./helpers { enter, open_file, storage_key }

with test_tabs

test "a saved copy opens in another browser, once she agrees" {
  tab = open_tab("/")
  tab.click("Payslip")
  enter(tab, "Special day amount", "100")
  tab.click("Save a copy")
  [file] = tab.downloads() else panic("there's one download")
  expect file.name == "pay-claim-2026-08-16.json"

  phone = open_tab("/", browser: "phone")
  for (answer, shortfall) in [("Cancel", "₱2,056.81"), ("Open", "₱1,956.81")] {
    open_file(phone, file.body.utf8_lossy())
    phone.click(answer)
    expect phone.texts(css(".headline em")) == [shortfall]
  }
}

test "a file that isn't a claim changes nothing" {
  tab = open_tab("/")
  open_file(tab, `{"hello": 1}`)
  expect tab.is_visible("That file isn't a claim that this page saved.") and tab.is_disabled("Undo")
}

test "a copy that has one day in two swaps isn't opened" {
  var edited = example.sheet()
  edited.roster.swaps.push(Swap { day: aug(22), trade: :days(aug(24)), approved_by: "Joy" })
  tab = open_tab("/")
  open_file(tab, json.encode(edited))
  expect tab.is_visible("That copy can't be opened. Sat 22 Aug is already in another swap.")
  expect not tab.is_visible("Open")
}

test "damaged storage is reported, and not passed off as her claim" {
  tab = open_tab("/")
  tab.store(:local, storage_key, "\{")
  tab.reload()
  expect tab.texts(role(:alert)) == ["The claim that this browser had saved couldn't be read."]
}

test "a claim from before marks and salaries comes out the same, from storage or from a file" {
  tab = open_tab("/")
  tab.store(:local, storage_key, before_marks.replace("Marisol", "Old"))
  expect tab.has_text(css(".whose"), "Old Reyes")
  expected: List<Text> = ["₱2,056.81", "92h 45m", "13h 15m", "2"]
  expect tab.texts(css(".headline em, .verdict dd")) == expected

  open_file(tab, before_marks)
  tab.click("Open")
  expect tab.has_text(css(".whose"), "Marisol Reyes")
  expect tab.texts(css(".headline em, .verdict dd")) == expected
}
