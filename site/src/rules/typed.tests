test "a time can be typed in the usual ways" {
  for text in ["22:00", "2200", "22", "10pm", " 10:00 PM "] { expect read_time(text) == 22 * 60 }
  for text in ["7:05", "07:05", "705", "7:05am"] { expect read_time(text) == 7 * 60 + 5 }
  for text in ["0", "00:00", "24:00", "12am"] { expect read_time(text) == 0 }
  expect read_time("12:30 pm") == 12 * 60 + 30
}

test "text that isn't a time is refused" {
  for text in [
    "", "pm", "25", "24:01", "7:60", "7:5", ":30", "13pm", "0am", "-1", "7.30", "123:45",
  ] {
    expect read_time(text) is none
  }
}

test "no text makes the reader of times panic" (text: Text) { _ = read_time(text) }

test "every minute of the day can be typed on either clock" {
  for minute in 0..1440 {
    (hour, past) = (minute / 60, (minute % 60).zero_pad(2))
    half_day = "{(hour + 11) % 12 + 1}:{past}{if hour < 12 { "am" } else { "pm" }}"
    for text in ["{hour}:{past}", "{hour.zero_pad(2)}{past}", half_day] {
      expect read_time(text) == minute
    }
  }
}

test "hours can be decimal or have a colon" {
  expect ["7.5", "7:30", " 7.50 ", "7.33", "7.3333", "0", "88"].map(read_hours)
    == [450, 450, 450, 440, 440, 0, 5280]
  for text in ["", "-1", "7:60", "7:5", "seven", "9999", "99999999999999"] {
    expect read_hours(text) is none
  }
}

test "hours that were printed to two places give back their minutes" (minutes: PaidMinutes) {
  hundredths = (minutes * 100 + 30) / 60
  expect read_hours("{hundredths / 100}.{(hundredths % 100).zero_pad(2)}") == minutes
}

test "an amount can have a peso sign and thousands, but no third decimal" {
  for text in ["14160.9", "14,160.90", " ₱ 14,160.90"] { expect read_amount(text) == 14_160.90 }
  for text in ["", "160,92", "1.234,50", "1.005", "-5", "lots"] { expect read_amount(text) is none }
}

test "no text makes the readers of hours and amounts panic" (text: Text) {
  _ = read_hours(text)
  _ = read_amount(text)
}
