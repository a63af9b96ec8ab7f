import test_tabs { open_tab }

with test_tabs

// Each dialog that saves over something, with a field for each of two tabs to change.
data Editor { opener: Text, save: Text, mine: Text, theirs: Text }

const editors: List<Editor> = [
  Editor { opener: "Edit Tue 18 Aug", save: "Save day", mine: "Up to", theirs: "Approved by" },
  Editor { opener: "Change details", save: "Save details", mine: "Employer", theirs: "Your name" },
]

test "another tab's change is replaced only if she agrees" {
  set_time_limit(120s)
  editor = editors[each(0..2)]
  answer = each("Keep editing", "Replace it")
  (first, second) = (open_tab("/"), open_tab("/"))
  first.click(editor.opener)
  before = first.value(editor.theirs)
  second.click(editor.opener)
  second.type(editor.theirs, "Ana")
  second.click(editor.save)

  first.type(editor.mine, "08:00")
  first.click(editor.save)
  expect first.is_visible("This was changed in another tab.")
  first.click(answer)
  second.click(editor.opener)
  if answer == "Replace it" {
    expect (second.value(editor.mine), second.value(editor.theirs)) == ("08:00", before)
  } else {
    expect (first.value(editor.mine), second.value(editor.theirs)) == ("08:00", "Ana")
  }
}

test "a new claim doesn't replace one that another tab has just begun, unless she agrees" {
  (first, second) = (open_tab("/"), open_tab("/"))
  for tab in [first, second] {
    tab.click("New claim")
    tab.type("Basic pay in pesos", "26,100")
  }

  second.click("Start")
  first.click("Start")
  expect first.is_visible("This was changed in another tab.")
}
