// Reads a claim that was saved to a file. The file may have been edited, so what's in it is entered
// again, as if she had typed it.
import json
import ./day_draft { DayDraft }
import ./roster { Roster, are_separate }
import ./salary
import ./sheet { Period, Sheet }
import ./swap_draft { SwapDraft }
import ./typed { Problem }
import ./words

pub fn read(text: Str) -> Sheet {
  // What an approved swap moves is proved only of swaps that share no day.
  claim if succeeds { are_separate(result.roster.swaps) }
  claim if succeeds { salary.is_allowed(result) }

  saved = json.try_decode<Sheet>(text)
    else fail Problem { message: "That file isn't a claim that this page saved." }
  entered_again(saved) catch problem {
    fail Problem { message: "That copy can't be opened. {problem.message}" }
  }
}

fn entered_again(saved: Sheet) -> Sheet {
  check_holidays(saved)
  roster = roster_of(saved)
  var entered = Sheet { ..with_days_entered(saved), roster }
  salary.set_basis(edit entered, saved.basic_pay.basis, saved.basic_pay.is_fixed)
  entered
}

fn roster_of(saved: Sheet) -> Roster {
  var entered = Roster { ..copy saved.roster, swaps: [] }
  for swap in saved.roster.swaps {
    SwapDraft { ..SwapDraft.of(swap), original: none }.apply(edit entered)
  }

  entered
}

fn with_days_entered(saved: Sheet) -> Sheet {
  var entered = copy saved
  for day in saved.timesheet.shifts.map((_, shift) => shift.day) + saved.marks.keys() {
    DayDraft.of(saved, day).apply(edit entered) catch problem {
      fail Problem { message: "{words.day(day)}: {problem.message}" }
    }
  }

  entered
}

fn check_holidays(saved: Sheet) {
  var entered = Sheet { ..copy saved, added_holidays: [] }
  for holiday in saved.added_holidays {
    // It may have been added for an earlier period.
    entered.period = Period { first: holiday.day, last: holiday.day }
    entered.add_holiday(holiday) catch _ {
      fail Problem { message: "{holiday.name} is listed twice on {words.day(holiday.day)}." }
    }
  }
}
