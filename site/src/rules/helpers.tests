// Short ways to write days, times and shifts. They're all in August 2026, whose 17th is a Monday.
import ./clock { Day, Hours, Span }
import ./shift { Shift }

pub fn august(date: Int) -> Day { 20_665 + date }

// Reads text such as "22:00-07:00".
pub fn hours(text: Str) -> Hours {
  (start, some(end)) = text.cut('-') else panic("hours need a dash")
  Hours {
    start: clock.read_time(start) else panic("not a time"),
    end: clock.read_time(end) else panic("not a time"),
  }
}

pub fn worked(date: Int, times: Str, breaks: List<Text> = []) -> Shift {
  span = hours(times).on(august(date))
  Shift { day: august(date), span, breaks: breaks.map(text => break_in(span, hours(text))) }
}

fn break_in(span: Span, pause: Hours) -> Span {
  from = clock.next_at(pause.start, span.from)
  Span { from, to: clock.next_at(pause.end, from) }
}
