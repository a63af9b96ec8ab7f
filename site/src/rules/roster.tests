import ./helpers { aug, hours, usual_meal, worked }

const friday_for_saturday = Swap { day: aug(21), trade: :days(aug(22)), approved_by: "Joy" }

fn rest_dates(roster: Roster) -> List<Int> {
  [17, 18, 19, 20, 21, 22, 23].filter(date => roster.is_rest_day(aug(date)))
}

expect weekday_of(aug(17)) == :monday
expect rest_dates(Roster {}) == [22, 23]

test "an approved swap moves the rest day, and one that's waiting doesn't" {
  expect rest_dates(Roster { swaps: [friday_for_saturday] }) == [21, 23]
  expect rest_dates(Roster { swaps: [Swap { ..friday_for_saturday, approved_by: none }] })
    == [22, 23]
}

test "a swap carries a changed day's hours with it" {
  var roster = Roster { swaps: [friday_for_saturday] }
  roster.publish(aug(21), :work(hours("19:00-04:00")))
  expect roster.duty(aug(22)) == :work(hours("19:00-04:00"))
}

test "a day that's changed back follows the usual week again" {
  var roster = Roster {}
  roster.publish(aug(18), :rest)
  expect rest_dates(roster) == [18, 22, 23]
  roster.publish(aug(18), :work(hours("22:00-07:00")))
  expect roster.changes.is_empty()
}

test "the meal moves with swapped hours, and is left out of a short shift" {
  var roster = Roster {
    swaps: [Swap { day: aug(18), trade: :hours(hours("19:00-04:00")), approved_by: "Joy" }],
  }

  roster.publish(aug(19), :work(hours("22:00-02:30")))
  expect roster.as_rostered(aug(17)) == worked(aug(17), "22:00-07:00", breaks: usual_meal)
  expect roster.as_rostered(aug(18)) == worked(aug(18), "19:00-04:00", breaks: ["23:00-00:00"])
  expect roster.as_rostered(aug(19)) == worked(aug(19), "22:00-02:30")
  expect roster.as_rostered(aug(22)) is none
}

test "a meal that would begin or end the shift is left out" {
  for meal in ["22:00-23:00", "06:00-07:00"] {
    expect Roster { week: Week { meal: hours(meal) } }.as_rostered(aug(17))
      == worked(aug(17), "22:00-07:00")
  }
}
