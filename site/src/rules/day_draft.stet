// One day's roster, times and mark, as they're being typed.
import ./clock { ClockTime, Day, Span }
import ./roster { Duty, Roster }
import ./sheet { Sheet }
import ./shift { Approval, Shift }
import ./time_off { Mark, MarkKind }
import ./typed { Problem, TypedHours }
import ./words

pub table ClockInDay | offset: Int {
  day_before         | -1
  same_day           | 0
  day_after          | 1
}

// The date that a start is put on, unless she picks another.
fn usual_clock_in(start: ClockTime, day: Day, roster: Roster) -> ClockInDay {
  spec next_day = (day + 1) * 1440 + start
  claim result
    == (if roster.span(day) is some(span) and next_day < span.to { :day_after } else { :same_day })

  // A start that the rostered shift has is never put outside it, a whole day early or late.
  claim if roster.span(day) is some(span) {
    every minute in span.from..span.to {
      if minute.floor_mod(1440) == start { (day + result.offset) * 1440 + start == minute }
    }
  }

  is_past_midnight = roster.span(day)?.has(clock.midnight(day + 1) + start) else false
  if is_past_midnight { :day_after } else { :same_day }
}

// If `is_date_picked`, she chose `clock_in_day` herself, now or when the shift was saved.
pub data DayDraft {
  day: Day,
  is_rest_day: Bool,
  rostered: TypedHours,
  worked: TypedHours = TypedHours {},
  clock_in_day: ClockInDay = :same_day,
  is_date_picked: Bool = false,
  breaks: List<TypedHours> = [],
  approved_by: Text = "",
  approved_until: Text = "",
  mark: MarkKind? = none,
  leave_approved_by: Text = "",
}

pub fn DayDraft.of(sheet: Sheet, day: Day) -> DayDraft {
  // A saved shift opens on its own date, whatever the roster has become.
  claim if sheet.timesheet.shifts.get(day) is some(shift) {
    result.day + result.clock_in_day.offset == clock.day_of(shift.span.from)
  }

  duty = sheet.roster.published(day)
  hours = if duty is :work(own) { own } else { sheet.roster.week.hours }
  var draft = DayDraft { day, is_rest_day: duty == :rest, rostered: TypedHours.of(hours.on(day)) }
  if sheet.marks.get(day) is some(mark) {
    draft.mark = mark.kind
    draft.leave_approved_by = mark.approved_by else ""
  }

  shift = sheet.timesheet.shifts.get(day) else return draft
  draft.set_times(shift)
  draft.is_date_picked =
    draft.clock_in_day != usual_clock_in(clock.time_of(shift.span.from), day, sheet.roster)
  if shift.approval is some(approval) {
    draft.approved_by = approval.reference
    draft.approved_until = approval.until.map(words.clock_time) else ""
  }

  draft
}

pub fn DayDraft.set_times(edit self, shift: Shift) {
  @worked = TypedHours.of(shift.span)
  @breaks = shift.breaks.map(TypedHours.of)
  @clock_in_day = ClockInDay.all[clock.day_of(shift.span.from) - shift.day + 1]
  @is_date_picked = false
}

pub fn DayDraft.pick_date(edit self, choice: ClockInDay) {
  (@clock_in_day, @is_date_picked) = (choice, true)
}

// Moves the clock-in to the date that goes with the start, as that's typed.
pub fn DayDraft.follow_start(edit self, sheet: Sheet) {
  claim if old @is_date_picked { identical(self, old self) }

  if @is_date_picked { return }
  start = typed.read_time(@worked.start) else return

  // The saved roster stands in for hours that are only half typed.
  @clock_in_day = usual_clock_in(start, @day, @roster(sheet) else sheet.roster)
}

// Whether the two have the same in every field of the dialog.
pub fn DayDraft.shows_same(self, other: DayDraft) -> Bool {
  DayDraft { ..self, is_date_picked: other.is_date_picked } == other
}

pub fn DayDraft.clear_shift(edit self) {
  self = DayDraft {
    day: @day,
    is_rest_day: @is_rest_day,
    rostered: copy @rostered,
    mark: @mark,
    leave_approved_by: copy @leave_approved_by,
  }
}

// The shift that the roster asks for, going by the hours that are typed and by any swap.
pub fn DayDraft.as_rostered(self, sheet: Sheet) -> Shift? { (try @roster(sheet)).as_rostered(@day) }

// The roster with the hours that are typed, if they can be read.
fn DayDraft.roster(self, sheet: Sheet) -> Roster? {
  var supposed = copy sheet.roster
  supposed.publish(@day, @duty() catch _ { return none })
  supposed
}

// Whether it's a workday, going by the box that's ticked and by any swap.
pub fn DayDraft.is_workday(self, sheet: Sheet) -> Bool {
  var supposed = copy sheet.roster
  supposed.publish(@day, if @is_rest_day { :rest } else { :work(supposed.week.hours) })
  not supposed.is_rest_day(@day)
}

pub fn DayDraft.apply(self, edit sheet: Sheet) {
  // A mistake anywhere in the draft saves none of it.
  claim if fails { identical(sheet, old sheet) }

  // Saving one day changes nothing but that day's shift, duty and mark.
  claim identical(sheet, Sheet {
    ..old sheet,
    timesheet: sheet.timesheet,
    roster: sheet.roster,
    marks: sheet.marks,
  })

  claim sheet.roster.week == (old sheet).roster.week
    and sheet.roster.swaps == (old sheet).roster.swaps
  claim every other: Int {
    other == @day
      or (sheet.timesheet.shifts.get(other) == (old sheet).timesheet.shifts.get(other)
        and sheet.roster.changes.get(other) == (old sheet).roster.changes.get(other))
  }

  claim every other: Day {
    other == @day or sheet.marks.get(other) == (old sheet).marks.get(other)
  }

  claim if succeeds { sheet.marks.get(@day)?.kind == @mark }

  // A shift is saved on the date that its dialog shows.
  claim if succeeds and sheet.timesheet.shifts.get(@day) is some(shift) {
    clock.day_of(shift.span.from) == @day + @clock_in_day.offset
  }

  duty = @duty()
  if @shift() is some(shift) {
    sheet.timesheet.put(shift) catch clash {
      other = "{words.day(clash.other.day)}, {words.span(clash.other.span)}"
      fail Problem {
        message: "This runs into the shift of {other}. Enter unbroken work as one shift.",
      }
    }
  } else {
    sheet.timesheet.remove(@day)
  }

  sheet.roster.publish(@day, duty)
  if @mark is some(kind) {
    approver = @leave_approved_by.trim()
    is_approved = kind == :leave and not approver.is_empty()
    sheet.marks[@day] = Mark { kind, approved_by: if is_approved { approver } else { none } }
  } else {
    sheet.marks.swap_remove(@day)
  }
}

fn DayDraft.duty(self) -> Duty {
  if @is_rest_day { return :rest }
  :work(@rostered.read_shift("the rostered shift"))
}

fn DayDraft.shift(self) -> Shift? {
  has_details = @breaks.any(pause => not pause.is_blank()) or not @approved_by.is_blank()
  if @worked.is_blank() and not has_details { return none }
  span = @worked.read_shift("the time you worked").on(@day + @clock_in_day.offset)
  Shift { day: @day, span, breaks: @breaks_in(span), approval: @approval(span) }
}

fn DayDraft.breaks_in(self, span: Span) -> List<Span> {
  var found = List<Span>()
  for i, entry in @breaks {
    if entry.is_blank() { continue }
    hours = entry.read("break {i + 1}")
    from = clock.next_at(hours.start, span.from)
    pause = Span { from, to: clock.next_at(hours.end, from + 1) }
    if pause.to > span.to {
      fail Problem { message: "Break {i + 1} isn't inside the time you worked." }
    }

    // Two short breaks back to back would pass for paid ones.
    if found.any(other => not other.is_apart_from(pause)) {
      fail Problem { message: "Break {i + 1} runs into another. Enter the two as one." }
    }

    found.push(pause)
  }

  found.sorted_by(pause => pause.from)
}

fn DayDraft.approval(self, span: Span) -> Approval? {
  // Its end is typed with no date, and no other date would put that time nearer to the shift.
  claim if succeeds and result is some(given) and given.until is some(end) {
    span.distance_to(end) <= min(span.distance_to(end - 1440), span.distance_to(end + 1440))
  }

  reference = @approved_by.trim()
  if @approved_until.is_blank() {
    return if reference.is_empty() { none } else { Approval { reference } }
  }

  if reference.is_empty() { fail Problem { message: "Say who gave the approval." } }
  until = typed.clock_time(@approved_until, "the end of the approval")
  Approval { reference, until: span.nearest_at(until) }
}
