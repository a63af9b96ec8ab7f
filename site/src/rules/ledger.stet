// Every stretch as a row, for reading on the page or in a spreadsheet.
import csv
import fields
import ./clock { Span }
import ./money { Unrounded }
import ./report { Report }
import ./sheet { Sheet }
import ./stretches { Stretch, minutes_in }
import ./words

// `start` and the numbers are there to sort by.
pub data Row {
  shift_day: Int,
  start: Text,
  span: Span,
  minutes: Int,
  kind: Text,
  working: Text,
  factor: Int,
  pay: Unrounded,
  note: Text,
}

pub Row is fields.Fields

pub fn rows(sheet: Sheet, report: Report) -> List<Row> {
  underpaid = report.underpaid_work()
  report.work.map(stretch => {
    premiums = stretch.terms.premiums
    factor = sheet.rules.factor(premiums)
    Row {
      shift_day: stretch.shift_day,
      start: "{clock.date_of(stretch.terms.date)} {words.clock_time(stretch.span.from)}",
      span: stretch.span,
      minutes: stretch.span.minutes(),
      kind: words.day_name(premiums.day_type, premiums.is_rest_day),
      working: words.working(premiums, sheet.rules),
      factor,
      pay: sheet.basic_pay.hourly().unrounded(stretch.span.minutes() * factor),
      note: note(stretch, underpaid),
    }
  })
}

fn note(stretch: Stretch, underpaid: [Stretch]) -> Text {
  var notes = List<Text>()
  parts = underpaid.filter(part => stretch.span.has(part.span.from))
  if minutes_in(parts) == stretch.span.minutes() {
    notes.push("Appears underpaid")
  } else {
    for part in parts { notes.push("Appears underpaid {words.span(part.span)}") }
  }

  if stretch.terms.lacks_approval { notes.push("No approval") }
  notes.join(", ")
}

pub fn as_csv(all: [Row]) -> Text {
  var out = csv.Writer.for_people(',')
  out.write_row([
    "Shift",
    "Date",
    "From",
    "To",
    "Minutes",
    "Premiums",
    "Rate",
    "Pesos, cut at 4 places",
    "Note",
  ])
  for row in all {
    out.write_row([
      "{clock.date_of(row.shift_day)}",
      "{clock.date_of(clock.day_of(row.span.from))}",
      words.clock_time(row.span.from),
      words.clock_time(row.span.to),
      "{row.minutes}",
      row.working,
      words.factor(row.factor),
      "{row.pay.ten_thousandths / 10_000}.{(row.pay.ten_thousandths % 10_000).zero_pad(4)}",
      row.note,
    ])
  }

  out.take_text()
}
