import test_tabs { css, wait }
import ./helpers { open_part }

with test_tabs

test "a search for overtime finds its stretches, with their rates and notes" {
  tab = open_part("Stretches")
  tab.type(css("input[type=search]"), "overtime")
  wait(1s)
  expect tab.texts(css("td:nth-child(1)")) == [
    "Wed 19 Aug 07:00–08:30",
    "Thu 27 Aug 07:00–08:15",
    "Mon 31 Aug 05:00–06:00",
    "Mon 31 Aug 06:00–07:00",
  ]
  expect tab.texts(css("td:nth-child(2)")) == ["1h 30m", "1h 15m", "1h", "1h"]
  expect tab.texts(css("td:nth-child(3)"))[2]
    == "Regular holiday on a rest day 260% × overtime 130% × night 110%"
  expect tab.texts(css("td:nth-child(4)")) == ["125%", "125%", "371.8%", "338%"]
  expect tab.texts(css("td:nth-child(5)"))
    == ["₱301.7241…", "₱251.4367…", "₱598.2988…", "₱543.9080…"]
  expect tab.texts(css("td:nth-child(6)"))
    == ["", "Appears underpaid, No approval", "Appears underpaid", "Appears underpaid"]
}

test "the download has every stretch" {
  tab = open_part("Stretches")
  tab.click("Download all as CSV")
  [file] = tab.downloads() else panic("there's one download")
  lines = file.body.utf8_lossy().lines()
  expect lines.size == 1 + 48
  expect lines[48]
    == "2026-08-30,2026-08-31,06:00,07:00,60,Regular holiday on a rest day 260% × overtime 130%,338%,543.9080,Appears underpaid"
}
