import test_tabs { css, wait }
import ../rules/helpers as sheets { daily, day_on, dec, filled }
import ./helpers { enter, open_part, open_with, sums }

with test_tabs

test "a search for overtime finds its stretches, with their rates and notes" {
  tab = open_part("Stretches")
  tab.type(css("input[type=search]"), "overtime")
  wait(1s)
  expect tab.texts(css("td:nth-child(1)")) == [
    "Wed 19 Aug 07:00–08:30",
    "Thu 27 Aug 07:00–08:15",
    "Mon 31 Aug 05:00–06:00",
    "Mon 31 Aug 06:00–07:00",
  ]
  expect tab.texts(css("td:nth-child(2)")) == ["1h 30m", "1h 15m", "1h", "1h"]
  expect tab.texts(css("td:nth-child(3)"))[2]
    == "Regular holiday on a rest day 260% × overtime 130% × night 110%"
  expect tab.texts(css("td:nth-child(4)")) == ["125%", "125%", "371.8%", "338%"]
  expect tab.texts(css("td:nth-child(5)"))
    == ["₱301.7241…", "₱251.4367…", "₱598.2988…", "₱543.9080…"]
  expect tab.texts(css("td:nth-child(6)"))
    == ["", "Appears underpaid, No approval", "Appears underpaid", "Appears underpaid"]
}

test "the download has every stretch" {
  tab = open_part("Stretches")
  tab.click("Download all as CSV")
  [file] = tab.downloads() else panic("there's one download")
  lines = file.body.utf8_lossy().lines()
  expect lines.size == 1 + 48
  expect lines[48]
    == "2026-08-30,2026-08-31,06:00,07:00,60,Regular holiday on a rest day 260% × overtime 130%,338%,543.9080,Appears underpaid"
}

test "a stretch that was underpaid only in part says which part" {
  // Payroll restarted the count at midnight, so it paid Tuesday's overtime only from 09:00.
  tab = open_part("Edit Tue 18 Aug")
  tab.type("Worked to", "11:00")
  tab.click("Save day")
  tab.click("Change details")
  tab.type("Last day", "2026-08-18")
  tab.click("Save details")
  tab.click("Payslip")
  for line in ["Basic pay", "Night differential", "Overtime", "Rest day"] {
    for figure in ["hours", "amount"] { enter(tab, "{line} {figure}", "") }
  }

  enter(tab, "Overtime hours", "2")
  tab.click("Stretches")
  expect tab.texts(css(".verdict dd"))[1] == "2h"
  expect tab.texts(css("td:nth-child(1)")).last() == "Wed 19 Aug 07:00–11:00"
  expect tab.texts(css("td:nth-child(6)")).last() == "Appears underpaid 07:00–09:00"
}

test "across the new year, the CSV is named for the first day, and the letter has the last year" {
  tab = open_with(daily(filled(first: dec(26), last: day_on("2027-01-10"))))
  expect sums(tab) == ["Total due ₱16,051.50"]
  tab.click("Claim")
  expect tab.texts(css(".paper dd")).last() == "26 Dec to 10 Jan 2027"

  tab.click("Stretches")
  tab.click("Download all as CSV")
  [file] = tab.downloads() else panic("there's one download")
  expect file.name == "stretches-2026-12-26.csv"
  expect file.body.utf8_lossy().replace("\u{feff}", "").lines()[..2] == [
    `Shift,Date,From,To,Minutes,Premiums,Rate,"Pesos, cut at 4 places",Note`,
    "2026-12-28,2026-12-28,22:00,00:00,120,Ordinary day 100% × night 110%,110%,330.0000,",
  ]
}
