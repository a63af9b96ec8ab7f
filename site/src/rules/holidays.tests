import ./helpers { august }

fn usual(date: Str) -> List<Holiday> {
  usual_on(clock.day_from(time.Date.parse(date) else panic("a date")) else panic("in range"))
}

test "Easter is found, including in the years that break the pattern" {
  expect [2026, 2027, 2038, 2049, 2076].map(year => "{easter(year)}")
    == ["2026-04-05", "2027-03-28", "2038-04-25", "2049-04-18", "2076-04-19"]
}

test "the holidays that move are on the right days" {
  expect usual("2027-03-26").map(holiday => holiday.name) == ["Good Friday"]
  expect usual("2026-08-31").map(holiday => holiday.name) == ["National Heroes Day"]
  expect usual("2026-08-24").is_empty()
}

test "Maundy Thursday on Araw ng Kagitingan is a double holiday" {
  both = usual("2020-04-09")
  expect day_type(both, both[0].day) == :double
}

test "a regular holiday outranks a special day, and two special days are still one" {
  special = Holiday { day: august(21), name: "Fiesta", kind: :special }
  regular = Holiday { ..special, kind: :regular }
  expect day_type([special, regular], august(21)) == :regular
  expect day_type([special, special], august(21)) == :special
  expect day_type([special, regular], august(22)) == :ordinary
}
