import ./helpers { hours, sep }

test "a night's axis has an hour to spare at each end" {
  axis = Axis.around([(sep(1), hours("21:00-05:00").on(sep(1)))])
  expect axis.span == Span { from: 20 * 60, to: 30 * 60 }
  expect axis.ticks().map(tick => tick / 60) == [22, 24, 26, 28]
  expect axis.midnights() == [24 * 60]
  expect axis.nights(PayRules {}) == [Place { left: 20.0, width: 80.0 }]
  expect axis.place(sep(1), whole_day(sep(2))) == Place { left: 40.0, width: 60.0 }
  expect axis.place(sep(1), whole_day(sep(3))) is none
}
