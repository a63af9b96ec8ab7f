// Whatever she types is saved, or else she's told.
import test_tabs { BrowserTab, css }
import ./helpers { enter, open_part }

with test_tabs

// One field from each part that has fields that save themselves.
const fields: List<(Text, Text)> = [
  ("Roster", "Meal until"), ("Pay rules", "Amount"), ("Payslip", "Overtime hours"),
]

fn asks_before_reload(tab: BrowserTab) -> Bool {
  earlier = tab.browser_messages().size
  tab.reload()
  tab.browser_messages()[earlier..] == ["Leave site?"]
}

test "text that's still refused when its field goes is reported, and no other" {
  set_time_limit(120s)
  (part, field) = fields[each(0..3)]
  for is_corrected in [false, true] {
    tab = open_part(part)
    enter(tab, field, "lots")
    if is_corrected { enter(tab, field, "4") }
    tab.click("Claim")
    expect tab.screen().contains("“lots” wasn't saved.") == not is_corrected
  }
}

test "a reload asks first just when a field has text that isn't saved" {
  set_time_limit(120s)
  (part, field) = fields[each(0..3)]
  for (text, is_entered, is_saved) in [
    ("4", false, false), ("lots", true, false), ("4", true, true),
  ] {
    tab = open_part(part)
    tab.type(field, text)
    if is_entered { tab.press("enter") }
    expect asks_before_reload(tab) == not is_saved
  }
}

test "a reload asks first just when a dialog has been typed in" {
  set_time_limit(120s)
  (part, button, field) = each(
    ("Shifts", "Edit Wed 19 Aug", "Approved by"),
    ("Shifts", "Change details", "Employer"),
    ("Roster", "Add a swap", "Colleague"),
    ("Roster", "Add a holiday", "Name"),
  )
  for is_typed_in in [false, true] {
    tab = open_part(part)
    tab.click(button)
    if is_typed_in { tab.type(field, "Joy") }
    expect asks_before_reload(tab) == is_typed_in
  }
}

test "a figure can be typed a key at a time, and is saved when its field is left" {
  tab = open_part("Payslip")
  tab.type("Overtime hours", "")
  for key in ["4", "5", "left", ".", "7", "tab"] { tab.press(key) }
  expect tab.value("Overtime hours") == "4:45"
}
