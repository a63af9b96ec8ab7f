// Reads what's typed in a form, and says in a sentence what's wrong with it.
import ./clock { ClockTime, Hours, Span }
import ./words

pub data Problem { message: Text }

// `what` names the field, as in "the clock-in".
pub fn time(text: Str, what: Str) -> ClockTime {
  if text.is_blank() { fail Problem { message: "Enter {what}." } }
  clock.read_time(text)
    else fail Problem { message: "Write {what} as a time, such as 22:00 or 10pm." }
}

pub data TypedHours { start: Text = "", end: Text = "" }

pub fn TypedHours.of(span: Span) -> TypedHours {
  TypedHours { start: words.clock_time(span.from), end: words.clock_time(span.to) }
}

pub fn TypedHours.is_blank(self) -> Bool { @start.is_blank() and @end.is_blank() }

pub fn TypedHours.read(self, what: Str) -> Hours {
  from = time(@start, "the start of {what}")
  to = time(@end, "the end of {what}")
  if from == to {
    fail Problem { message: "The start and end of {what} can't be the same." }
  }

  Hours { start: from, end: to }
}
