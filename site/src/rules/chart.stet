// Lays out the chart of shifts. Each row has one roster day, and they share an axis of clock time.
import ./clock { Day, Span, midnight }
import ./pay_rules { PayRules }
import ./sheet { Sheet }

// The minutes that a row shows, counted from the midnight that begins its day.
pub data Axis { span: Span }

// Where something goes along a row, in percent of its width.
pub data Place { left: F64, width: F64 }

// An axis that has room for these spans, each of which is given with its row's day.
pub fn Axis.around(spans: [(Day, Span)]) -> Axis {
  from = spans.map(((day, span)) => span.from - midnight(day)).min() else (22 * 60)
  to = spans.map(((day, span)) => span.to - midnight(day)).max() else (31 * 60)
  Axis { span: Span { from: (from - 1).floor_div(60) * 60, to: (to.floor_div(60) + 1) * 60 } }
}

pub fn Axis.of(sheet: Sheet) -> Axis {
  Axis.around(
    sheet.period.days().flat_map(
      day => [sheet.roster.span(day), sheet.timesheet.shifts.get(day)?.span].filter_map(
        span => span.map(it => (day, it))
      )
    )
  )
}

pub fn Axis.percent(self, offset: Int) -> F64 {
  F64(offset - @span.from) * 100.0 / F64(@span.minutes())
}

// The part of `span` that shows on a day's row, if any does.
pub fn Axis.place(self, day: Int, span: Span) -> Place? {
  from = max(span.from - midnight(day), @span.from)
  to = min(span.to - midnight(day), @span.to)
  if from >= to { return none }
  Place { left: @percent(from), width: @percent(to) - @percent(from) }
}

// The days that a row passes through, as offsets from its own.
pub fn Axis.days(self) -> List<Int> {
  first = clock.day_of(@span.from)
  List.filled_by(clock.day_of(@span.to - 1) - first + 1, i => first + i)
}

pub fn Axis.midnights(self) -> List<Int> {
  @days().map(midnight).filter(offset => offset > @span.from)
}

pub fn Axis.nights(self, rules: PayRules) -> List<Place> {
  ([@days()[0] - 1] + @days()).filter_map(day => @place(0, rules.night.on(day)))
}

// The hours to label. They're few enough to fit on a phone, and midnight is always among them.
pub fn Axis.ticks(self) -> List<Int> {
  step = [120, 240, 360].first_where(step => @span.minutes() <= step * 8) else 720
  first = @span.from.floor_div(step) + 1
  List.filled_by((@span.to - 1).floor_div(step) - first + 1, i => (first + i) * step)
}

pub fn whole_day(day: Int) -> Span { Span { from: midnight(day), to: midnight(day + 1) } }
