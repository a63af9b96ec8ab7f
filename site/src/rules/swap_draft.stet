// A swap, as it's being typed.
import time
import ./clock { Day }
import ./roster { Roster, Swap, Trade, are_separate }
import ./typed { Problem, TypedHours }
import ./words

pub table SwapKind | label: Str {
  days             | "One of my days for another"
  hours            | "My hours for a colleague's"
}

// `original` is the swap that's being edited, and is none for a new one.
pub data SwapDraft {
  original: Swap? = none,
  kind: SwapKind = :days,
  date: time.Date? = none,
  other_date: time.Date? = none,
  hours: TypedHours = TypedHours {},
  colleague: Text = "",
  approved_by: Text = "",
}

pub fn SwapDraft.of(swap: Swap) -> SwapDraft {
  draft = SwapDraft {
    original: swap,
    date: clock.date_of(swap.day),
    colleague: swap.colleague,
    approved_by: swap.approved_by else "",
  }

  match swap.trade {
    :days(other) => SwapDraft { ..draft, other_date: clock.date_of(other) }
    :hours(hours) => SwapDraft { ..draft, kind: :hours, hours: TypedHours.of(hours.on(swap.day)) }
  }
}

pub fn SwapDraft.apply(self, edit roster: Roster) {
  claim if fails { identical(roster, old roster) }
  claim if are_separate((old roster).swaps) { are_separate(roster.swaps) }

  // No other swap is lost.
  claim every swap in (old roster).swaps { swap == @original or roster.swaps.has(swap) }

  day = typed.day(@date, "the day that you swapped")
  approver = @approved_by.trim()
  swap = Swap {
    day,
    trade: @trade(day),
    colleague: @colleague.trim(),
    approved_by: if approver.is_empty() { none } else { approver },
  }

  // With two swaps on one day, the roster would depend on which came first.
  others = roster.swaps.filter(other => other != @original)
  if swap.days().first_where(own => others.any(other => other.touches(own))) is some(taken) {
    fail Problem { message: "{words.day(taken)} is already in another swap." }
  }

  roster.swaps = (others + [swap]).sorted_by(it => it.day)
}

fn SwapDraft.trade(self, day: Day) -> Trade {
  if @kind == :hours { return :hours(@hours.read_shift("the hours that you took")) }
  other = typed.day(@other_date, "the day that you swapped it for")
  if other == day { fail Problem { message: "Choose two different days." } }
  :days(other)
}
