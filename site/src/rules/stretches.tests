import ./helpers { approved, aug, hours, usual_meal, worked }
import ./shift { Approval }

const heroes_day = Holiday { day: aug(31), name: "National Heroes Day", kind: :regular }
const usual = Setting { rules: PayRules {}, roster: Roster {}, holidays: [heroes_day] }

fn clock_text(minute: Int) -> Text {
  "{(clock.time_of(minute) / 60).zero_pad(2)}:{(minute % 60).zero_pad(2)}"
}

fn described(shift: Shift, setting: Setting = usual) -> List<Text> {
  split(shift, setting).map(stretch => {
    premiums = stretch.terms.premiums
    var text =
      "{clock_text(stretch.span.from)}-{clock_text(stretch.span.to)} {premiums.day_type.name}"
    if premiums.is_rest_day { text += " rest" }
    if premiums.is_overtime { text += " overtime" }
    if premiums.is_night { text += " night" }
    if stretch.terms.lacks_approval { text += " unapproved" }
    text
  })
}

test "one shift can have a rest day, a holiday, night work and overtime" {
  shift = approved(worked(aug(30), "20:00-07:00", breaks: ["01:00-02:00"]))

  expect described(shift) == [
    "20:00-22:00 ordinary rest",
    "22:00-00:00 ordinary rest night",
    "00:00-01:00 regular rest night",
    "02:00-05:00 regular rest night",
    "05:00-06:00 regular rest overtime night",
    "06:00-07:00 regular rest overtime",
  ]
}

test "midnight splits a stretch, and a paid break doesn't" {
  expect described(worked(aug(17), "22:00-06:00", breaks: ["03:00-03:15"]))
    == ["22:00-00:00 ordinary night", "00:00-06:00 ordinary night"]
}

test "overtime that began before midnight goes on after it" {
  roster = Roster { changes: Map.of([aug(17)], day => (day, :work(hours("14:00-23:00")))) }
  expect described(worked(aug(17), "14:00-01:00", breaks: ["18:00-19:00"]), setting: Setting {
    ..usual,
    roster,
  })
    == [
      "14:00-18:00 ordinary",
      "19:00-22:00 ordinary",
      "22:00-23:00 ordinary night",
      "23:00-00:00 ordinary overtime night unapproved",
      "00:00-01:00 ordinary overtime night unapproved",
    ]
}

test "a break across midnight leaves a gap on both sides" {
  expect described(worked(aug(17), "22:00-03:00", breaks: ["23:30-00:30"]))
    == ["22:00-23:30 ordinary night", "00:30-03:00 ordinary night"]
}

test "Friday's shift reaches the rest day only if rest days go by the calendar" {
  friday = worked(aug(21), "22:00-02:00")
  by_calendar = Setting { ..usual, rules: PayRules { rest_day_rule: :calendar_day } }
  expect described(friday) == ["22:00-00:00 ordinary night", "00:00-02:00 ordinary night"]
  expect described(friday, setting: by_calendar)
    == ["22:00-00:00 ordinary night", "00:00-02:00 ordinary rest night"]
}

test "an approval can run out partway through the overtime" {
  until = clock.midnight(aug(18)) + 8 * 60
  shift = Shift {
    ..worked(aug(17), "22:00-08:30", breaks: usual_meal),
    approval: Approval { reference: "Joy", until },
  }

  expect described(shift)[4..]
    == ["07:00-08:00 ordinary overtime", "08:00-08:30 ordinary overtime unapproved"]
}
