import test_tabs { BrowserTab, css, open_tab, role }

with test_tabs

fn time_worked(tab: BrowserTab) -> Text { tab.texts(css(".verdict dd"))[0] }

test "a shift is split while it's typed, and saved only when asked" {
  tab = open_tab("/")
  tab.click("Edit Mon 31 Aug")
  tab.click("As rostered")
  tab.type("Worked to", "7:30am")
  expect tab.texts(css(".preview li")) == [
    "Mon 31 Aug 22:00–00:00 Regular holiday 200% × night 110% ₱708.0459…",
    "Tue 1 Sep 00:00–02:00 Ordinary day 100% × night 110% ₱354.0229…",
    "Tue 1 Sep 03:00–06:00 Ordinary day 100% × night 110% ₱531.0344…",
    "Tue 1 Sep 06:00–07:00 Ordinary day 100% ₱160.9195…",
    "Tue 1 Sep 07:00–07:30 No approval Ordinary day 100% × overtime 125% ₱100.5747…",
  ]
  expect time_worked(tab) == "92h 45m"

  tab.click("Save day")
  tab.reload()
  expect time_worked(tab) == "101h 15m"
}

test "a mistake is explained, and the typing is kept" {
  tab = open_tab("/")
  tab.click("Edit Wed 19 Aug")
  tab.type("Break 1 to", "09:00")
  tab.click("Save day")
  expect tab.texts(role(:alert)) == ["Break 1 isn't inside the time you worked."]
  tab.type("Break 1 to", "03:30")
  tab.click("Save day")
  expect time_worked(tab) == "92h 15m"
}

test "removing the first of two breaks leaves the second" {
  tab = open_tab("/")
  tab.click("Edit Wed 19 Aug")
  tab.click("Add a break")
  tab.type("Break 2 from", "04:00")
  tab.type("Break 2 to", "05:30")
  tab.click("Remove break 1")
  expect tab.value("Break 1 from") == "04:00"
  tab.click("Save day")
  expect time_worked(tab) == "92h 15m"
}

test "Escape asks before it throws typing away" {
  tab = open_tab("/")
  tab.click("Edit Wed 19 Aug")
  tab.type("Worked to", "09:00")
  tab.press("escape")
  tab.click("Keep editing")
  expect tab.value("Worked to") == "09:00"
  tab.press("escape")
  tab.click("Discard")
  expect not tab.is_visible("Save day") and time_worked(tab) == "92h 45m"
}

test "recording an approval takes it off the missing ones" {
  tab = open_tab("/")
  tab.click("Edit Wed 26 Aug")
  tab.type("Approved by", "Joy Tan")
  tab.click("Save day")
  expect tab.texts(css(".verdict dd"))[2] == "1"
}

test "removing a shift can be undone and redone, until another tab changes the sheet" {
  tab = open_tab("/")
  tab.click("Edit Wed 19 Aug")
  tab.click("I didn't work")
  tab.click("Save day")
  expect time_worked(tab) == "84h 45m"
  tab.click("Undo")
  expect time_worked(tab) == "92h 45m" and tab.is_disabled("Undo")
  tab.click("Redo")
  expect time_worked(tab) == "84h 45m" and not tab.is_disabled("Undo")

  other = open_tab("/")
  other.click("Edit Mon 17 Aug")
  other.click("I didn't work")
  other.click("Save day")
  expect time_worked(tab) == "76h 45m" and tab.is_disabled("Undo")
}

test "two tabs that edit different days at once both keep their work" {
  (first, second) = (open_tab("/"), open_tab("/"))
  first.click("Edit Mon 17 Aug")
  second.click("Edit Wed 19 Aug")
  first.type("Worked to", "08:00")
  second.type("Worked to", "09:00")
  first.click("Save day")
  second.click("Save day")
  expect time_worked(first) == "95h 45m" and time_worked(second) == "95h 45m"
}

test "a day that was left open doesn't erase the approval that another tab gave it" {
  (first, second) = (open_tab("/"), open_tab("/"))
  first.click("Edit Wed 26 Aug")
  second.click("Edit Wed 26 Aug")
  second.type("Approved by", "Joy Tan")
  second.click("Save day")
  first.click("Save day")
  expect second.texts(css(".verdict dd"))[2] == "1"
}

test "an approval that ran out is on record, and the time after it is still missing one" {
  tab = open_tab("/")
  tab.click("Edit Wed 26 Aug")
  tab.type("Approved by", "Joy Tan")
  tab.type("Up to", "8am")
  tab.click("Save day")
  tab.click("Claim")
  expect tab.is_visible("The shift of Wed 26 Aug, up to 08:00: Joy Tan")
  expect tab.is_visible(
    "15m of overtime in the shift of Wed 26 Aug (Thu 27 Aug 08:00–08:15). This time was worked, and is counted in what's due."
  )
}

test "the preview follows the roster that's typed, and only an approved swap" {
  tab = open_tab("/")
  tab.click("Edit Mon 31 Aug")
  tab.click("As rostered")
  tab.click(css("dialog input[type=checkbox]"))
  expect tab.texts(css(".preview li small"))[1] == "Rest day 130% × night 110%"
  expect not tab.screen().contains("approved swap")
}

test "an approval that ran out before the clock-in covers none of the shift" {
  tab = open_tab("/")
  tab.click("Edit Wed 26 Aug")
  tab.type("Worked from", "22:05")
  tab.type("Approved by", "Joy Tan")
  tab.type("Up to", "22:00")
  tab.click("Save day")
  tab.click("Claim")
  expect tab.is_visible(
    "1h 10m of overtime and 5m outside the roster in the shift of Wed 26 Aug (Thu 27 Aug 07:00–08:15). This time was worked, and is counted in what's due."
  )
}

test "the browser asks before a reload throws typing away" {
  tab = open_tab("/")
  tab.click("Edit Wed 19 Aug")
  tab.type("Worked to", "09:00")
  tab.reload()
  expect tab.browser_messages() == ["Leave site?"]
}

test "a day's dialog opens with the cursor in what she worked" {
  set_time_limit(120s)
  tab = open_tab("/")
  tab.click("Edit {each("Sun 16 Aug", "Wed 19 Aug", "Mon 31 Aug")}")
  expect tab.is_focused("Worked from")
}
