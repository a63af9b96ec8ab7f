import ./helpers { aug, hours }

expect "{date_of(aug(17))}" == "2026-08-17"
expect "{date_of(10_957)} {date_of(47_481)}" == "2000-01-01 2099-12-31"

expect hours("22:00-07:00").on(aug(17)).minutes() == 9 * 60
expect hours("16:00-00:00").on(aug(17)).to == midnight(aug(18))

test "hours can't be made to end as they start" {
  night = hours("22:00-06:00")
  expect night.with_ends(6 * 60, none) == night and night.with_ends(none, 22 * 60) == night
  expect night.with_ends(6 * 60, 22 * 60) == hours("06:00-22:00")
}

test "a time can be typed in the usual ways" {
  for typed in ["22:00", "2200", "22", "10pm", " 10:00 PM "] { expect read_time(typed) == 22 * 60 }
  for typed in ["7:05", "07:05", "705", "7:05am"] { expect read_time(typed) == 7 * 60 + 5 }
  for typed in ["0", "00:00", "24:00", "12am"] { expect read_time(typed) == 0 }
  expect read_time("12:30 pm") == 12 * 60 + 30
}

test "text that isn't a time is refused" {
  for typed in [
    "", "pm", "25", "24:01", "7:60", "7:5", ":30", "13pm", "0am", "-1", "7.30", "123:45",
  ] {
    expect read_time(typed) is none
  }
}

test "no text makes the reader panic" (typed: Text) { _ = read_time(typed) }

test "every minute of the day can be typed on either clock" {
  for minute in 0..1440 {
    (hour, past) = (minute / 60, (minute % 60).zero_pad(2))
    half_day = "{(hour + 11) % 12 + 1}:{past}{if hour < 12 { "am" } else { "pm" }}"
    for typed in ["{hour}:{past}", "{hour.zero_pad(2)}{past}", half_day] {
      expect read_time(typed) == minute
    }
  }
}
