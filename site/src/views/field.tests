// Whatever she types is saved, or else she's told.
import random
import test_tabs { BrowserTab, role }
import ../rules/helpers as sheets { unfilled }
import ./helpers { enter, open_part, open_with, saved }

with test_tabs

// One field from each part that has fields that save themselves.
const fields: List<(Text, Text)> = [
  ("Roster", "Meal until"), ("Pay rules", "Amount"), ("Payslip", "Overtime hours"),
]

fn asks_before_reload(tab: BrowserTab) -> Bool {
  earlier = tab.browser_messages().size
  tab.reload()
  tab.browser_messages()[earlier..] == ["Leave site?"]
}

test "text that's still refused when its field goes is reported, and no other" {
  set_time_limit(120s)
  (part, field) = fields[each(0..3)]
  for is_corrected in [false, true] {
    tab = open_part(part)
    enter(tab, field, "lots")
    if is_corrected { enter(tab, field, "4") }
    tab.click("Claim")
    expect tab.screen().contains("“lots” wasn't saved.") == not is_corrected
  }
}

test "a reload asks first just when a field has text that isn't saved" {
  set_time_limit(120s)
  (part, field) = fields[each(0..3)]
  for (text, is_entered, is_saved) in [
    ("4", false, false), ("lots", true, false), ("4", true, true),
  ] {
    tab = open_part(part)
    tab.type(field, text)
    if is_entered { tab.press("enter") }
    expect asks_before_reload(tab) == not is_saved
  }
}

test "a reload asks first just when a dialog has been typed in" {
  set_time_limit(120s)
  (part, button, field) = each(
    ("Shifts", "Edit Wed 19 Aug", "Approved by"),
    ("Shifts", "Change details", "Employer"),
    ("Roster", "Add a swap", "Colleague"),
    ("Roster", "Add a holiday", "Name"),
  )
  for is_typed_in in [false, true] {
    tab = open_part(part)
    tab.click(button)
    if is_typed_in { tab.type(field, "Joy") }
    expect asks_before_reload(tab) == is_typed_in
  }
}

test "a figure can be typed a key at a time, and is saved when its field is left" {
  tab = open_part("Payslip")
  tab.type("Overtime hours", "")
  for key in ["4", "5", "left", ".", "7", "tab"] { tab.press(key) }
  expect tab.value("Overtime hours") == "4:45"
}

// The two ends of some hours, as the browser has saved them.
fn saved_ends(tab: BrowserTab, what: Str) -> List<Text> {
  sheet = saved(tab)
  hours = match what {
    "Shift" => sheet.roster.week.hours
    "Meal" => sheet.roster.week.meal else panic("there's a meal")
    else => sheet.rules.night
  }

  [hours.start, hours.end].map(it => words.clock_time(it))
}

test "in whatever order two ends are typed, they're saved as they show, or else she's warned" {
  set_time_limit(180s)
  (part, what) = each(("Roster", "Shift"), ("Roster", "Meal"), ("Pay rules", "Night"))
  var rng = random.new(each(0..3))
  tab = open_with(unfilled())
  tab.click(part)
  ends: List<Text> = ["{what} from", "{what} until"]

  // With so few times to choose from, one end often gets what the other has, or had.
  var typed = saved_ends(tab, what)
  choices = copy typed + ["04:00", "late"]
  for _ in 0..15 {
    (end, text, before) = (rng.below(2), choices[rng.below(4)], saved_ends(tab, what))
    typed[end] = text
    tab.type(ends[end], text)
    tab.press("tab")

    after = saved_ends(tab, what)
    expect ends.map(it => tab.value(it)) == typed
    expect after == typed or typed[0] == typed[1] or typed.has("late")
    for i in 0..2 {
      expect after[i] == typed[i] or after[i] == before[i]
      expect tab.attribute(ends[i], "aria-invalid") == "{after[i] != typed[i]}"
    }

    expect tab.screen().contains("Not saved") == (after != typed)
  }
}

test "the usual shift and the night hours can start where they used to end" {
  (part, what, from, until) =
    each(("Roster", "Shift", "07:00", "16:00"), ("Pay rules", "Night", "06:00", "22:00"))
  tab = open_part(part)
  enter(tab, "{what} from", from)
  enter(tab, "{what} until", until)
  expect not tab.screen().contains("Not saved")
  tab.reload()
  tab.click(part)
  expect [tab.value("{what} from"), tab.value("{what} until")] == [from, until]
}

test "a refused start is saved on leaving either field, once another tab has moved the end" {
  (tab, other) = (open_part("Roster"), open_part("Roster"))
  enter(tab, "Meal from", "03:00")
  enter(other, "Meal until", "04:00")
  tab.press("tab")
  expect tab.count(role(:alert)) == 0 and other.value("Meal from") == "03:00"
}

test "going straight to another part saves both ends, and reports nothing" {
  tab = open_part("Roster")
  tab.type("Meal from", "03:00")
  tab.type("Meal until", "04:00")
  tab.click("Shifts")
  expect not tab.screen().contains("wasn't saved")
  tab.click("Roster")
  expect [tab.value("Meal from"), tab.value("Meal until")] == ["03:00", "04:00"]
}

test "one Undo takes back two ends that were saved together" {
  tab = open_part("Roster")
  enter(tab, "Meal from", "03:00")
  enter(tab, "Meal until", "04:00")
  tab.click("Undo")
  expect [tab.value("Meal from"), tab.value("Meal until")] == ["02:00", "03:00"]
  expect tab.is_disabled("Undo")
}

test "a figure that's refused as she leaves for another part isn't dropped in silence" {
  tab = open_part("Pay rules")
  tab.type("Night differential", "12.5")
  tab.click("Payslip")
  expect tab.is_visible("“12.5” wasn't saved. Enter a whole percent from 0 to 300.")
}
