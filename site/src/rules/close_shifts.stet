// Shifts that are so close that they may be one night's work, entered in halves. That would lose
// overtime, so she's warned. They're still paid as they were entered.
import ./clock { Day }
import ./sheet { Period, Sheet }
import ./shift { Shift }
import ./words

const close_hours = 4

// The days of the two shifts, in the order in which they were worked.
pub data CloseShifts { earlier: Day, later: Day }

// A shift needn't begin on its own day, so any two may be close, and not just those of neighbors.
pub fn find(sheet: Sheet) -> List<CloseShifts> {
  claim every pair in result {
    sheet.timesheet.shifts.get(pair.earlier) is some(first)
      and sheet.timesheet.shifts.get(pair.later) is some(second)
      and needs_warning(first, second, sheet.period)
  }

  claim every _, first in sheet.timesheet.shifts {
    every _, second in sheet.timesheet.shifts {
      if needs_warning(first, second, sheet.period) {
        any pair in result { pair.earlier == first.day and pair.later == second.day }
      }
    }
  }

  var found = List<CloseShifts>()
  for _, first in sheet.timesheet.shifts {
    for _, second in sheet.timesheet.shifts {
      is_close = 0 < second.span.from - first.span.to < close_hours * 60
      if is_close and (sheet.period.has(first.day) or sheet.period.has(second.day)) {
        found.push(CloseShifts { earlier: first.day, later: second.day })
      }
    }
  }

  found.sorted_by(pair => (pair.earlier, pair.later))
}

// The second begins under 4 hours after the first ends, and either is in the period.
spec fn needs_warning(first: Shift, second: Shift, period: Period) -> Bool {
  first.span.to < second.span.from < first.span.to + 240
    and (period.first <= first.day <= period.last or period.first <= second.day <= period.last)
}

pub fn CloseShifts.has(self, day: Day) -> Bool { day == @earlier or day == @later }

pub fn CloseShifts.warning(self) -> Text {
  "The shifts of {words.day(@earlier)} and {words.day(@later)} are under {close_hours} hours apart. Each has its own overtime count, so one night's work should be entered as one shift."
}
