// Whatever she types is saved, or else she's told.
import random
import test_tabs { BrowserTab }
import ../rules/helpers as sheets { unfilled }
import ../rules/words
import ./helpers { enter, open_part, open_with, saved }

with test_tabs

// One field from each part that has fields that save themselves.
const fields: List<(Text, Text)> = [
  ("Roster", "Meal until"), ("Pay rules", "Amount"), ("Payslip", "Overtime hours"),
]

fn asks_before_reload(tab: BrowserTab) -> Bool {
  earlier = tab.browser_messages().size
  tab.reload()
  tab.browser_messages()[earlier..] == ["Leave site?"]
}

test "text that's still refused when its field goes is reported, and no other" {
  set_time_limit(120s)
  (part, field) = fields[each(0..3)]
  for is_corrected in [false, true] {
    tab = open_part(part)
    enter(tab, field, "lots")
    if is_corrected { enter(tab, field, "4") }
    tab.click("Claim")
    expect tab.screen().contains("“lots” wasn't saved.") == not is_corrected
  }
}

test "a reload asks first just when a field has text that isn't saved" {
  set_time_limit(120s)
  (part, field) = fields[each(0..3)]
  for (text, is_entered, is_saved) in [
    ("4", false, false), ("lots", true, false), ("4", true, true),
  ] {
    tab = open_part(part)
    tab.type(field, text)
    if is_entered { tab.press("enter") }
    expect asks_before_reload(tab) == not is_saved
  }
}

test "a reload asks first just when a dialog has been typed in" {
  set_time_limit(120s)
  (part, button, field) = each(
    ("Shifts", "Edit Wed 19 Aug", "Approved by"),
    ("Shifts", "Change details", "Employer"),
    ("Roster", "Add a swap", "Colleague"),
    ("Roster", "Add a holiday", "Name"),
  )
  for is_typed_in in [false, true] {
    tab = open_part(part)
    tab.click(button)
    if is_typed_in { tab.type(field, "Joy") }
    expect asks_before_reload(tab) == is_typed_in
  }
}

test "a figure can be typed a key at a time, and is saved when its field is left" {
  tab = open_part("Payslip")
  tab.type("Overtime hours", "")
  for key in ["4", "5", "left", ".", "7", "tab"] { tab.press(key) }
  expect tab.value("Overtime hours") == "4:45"
}

// The two ends of some hours, as the browser has saved them.
fn saved_ends(tab: BrowserTab, what: Str) -> List<Text> {
  sheet = saved(tab)
  hours = match what {
    "Shift" => sheet.roster.week.hours
    "Meal" => sheet.roster.week.meal else panic("there's a meal")
    else => sheet.rules.night
  }

  [hours.start, hours.end].map(it => words.clock_time(it))
}

test "in whatever order two ends are typed, they're saved as they show, or else she's warned" {
  set_time_limit(180s)
  (part, what) = each(("Roster", "Shift"), ("Roster", "Meal"), ("Pay rules", "Night"))
  var rng = random.new(each(0..3))
  tab = open_with(unfilled())
  tab.click(part)
  ends: List<Text> = ["{what} from", "{what} until"]

  // With so few times to choose from, one end often gets what the other has, or had.
  var typed = saved_ends(tab, what)
  choices = copy typed + ["04:00", "late"]
  for _ in 0..15 {
    (end, text, before) = (rng.below(2), choices[rng.below(4)], saved_ends(tab, what))
    typed[end] = text
    tab.type(ends[end], text)
    tab.press("tab")

    after = saved_ends(tab, what)
    expect ends.map(it => tab.value(it)) == typed
    expect after == typed or typed[0] == typed[1] or typed.has("late")
    for i in 0..2 {
      expect after[i] == typed[i] or after[i] == before[i]
      expect tab.attribute(ends[i], "aria-invalid") == "{after[i] != typed[i]}"
    }

    expect tab.screen().contains("Not saved") == (after != typed)
  }
}
