// The approvals that are still missing. Work counts toward what's due with or without one.
import ./clock { Day }
import ./money { Pesos }
import ./payslip { Comparison, total_due }
import ./roster { Swap }
import ./sheet { Sheet }
import ./stretches { Stretch }

// The stretches of one shift that needed an approval, and don't have one.
pub data UnapprovedWork { key day: Day, stretches: List<Stretch> }

pub fn unapproved_work(work: [Stretch]) -> List<UnapprovedWork> {
  claim every stretch in work {
    if stretch.terms.lacks_approval {
      any listed in result {
        listed.day == stretch.shift_day and listed.stretches.has(stretch)
      }
    }
  }

  claim every listed in result {
    every stretch in listed.stretches { work.has(stretch) and stretch.terms.lacks_approval }
  }

  claim lists_each_shift_once(result, work)

  lacking = work.filter(stretch => stretch.terms.lacks_approval)
  days = Set.of(lacking.map(stretch => stretch.shift_day)).keys()
  prove every day: Day { days.count(other => other == day) == Int(days.has(day)) }
  prove every day: Day {
    days.has(day) == work.any(it => it.terms.lacks_approval and it.shift_day == day)
  }

  days.map(day => UnapprovedWork {
    day,
    stretches: lacking.filter(stretch => stretch.shift_day == day),
  })
}

// A shift is listed once if any of its work lacks an approval, with just that work, and otherwise
// isn't listed.
pub spec fn lists_each_shift_once(listed: [UnapprovedWork], work: [Stretch]) -> Bool {
  (every entry in listed {
    entry.stretches
      == work.filter(it => it.terms.lacks_approval).filter(it => it.shift_day == entry.day)
  })
    and every day: Day {
      listed.count(entry => entry.day == day)
        == Int(work.any(it => it.terms.lacks_approval and it.shift_day == day))
    }
}

// When rest days go by the calendar, a shift at either end of the period can run into a swapped day
// outside it.
pub fn is_in_claim(swap: Swap, sheet: Sheet, work: [Stretch]) -> Bool {
  claim result == could_matter(swap, sheet, work)

  sheet.period.has_swap(swap)
    or work.any(it => swap.touches(sheet.rules.rest_day_date(it.shift_day, it.terms.date)))
}

// `effect` is how much the period's pay would rise if the swap were approved.
pub data WaitingSwap { swap: Swap, effect: Pesos }

// `rows` have what's due as things stand.
pub fn waiting_swaps(sheet: Sheet, work: [Stretch], rows: [Comparison]) -> List<WaitingSwap> {
  claim lists_waiting_swaps(result, sheet, work)

  var found = List<WaitingSwap>()
  for i, swap in sheet.roster.swaps {
    invariant found.map(entry => entry.swap) == sheet.roster.swaps[..i].filter(
      it => it.approved_by is none and could_matter(it, sheet, work)
    )

    if swap.is_approved() or not is_in_claim(swap, sheet, work) { continue }
    var supposed = copy sheet
    supposed.roster.swaps[i].approved_by = "anyone"
    if_approved = supposed.compare(supposed.stretches())
    found.push(WaitingSwap { swap, effect: total_due(if_approved) - total_due(rows) })
  }

  found
}

// The swaps that are listed are those that nobody has approved, and that could matter.
pub spec fn lists_waiting_swaps(listed: [WaitingSwap], sheet: Sheet, work: [Stretch]) -> Bool {
  listed.map(entry => entry.swap) == sheet.roster.swaps.filter(
    swap => swap.approved_by is none and could_matter(swap, sheet, work)
  )
}

spec fn could_matter(swap: Swap, sheet: Sheet, work: [Stretch]) -> Bool {
  is_by_calendar = sheet.rules.rest_day_rule == :calendar_day
  (any day in sheet.period.first..=sheet.period.last { swap.touches(day) }) or any stretch in work {
    swap.touches(if is_by_calendar { stretch.terms.date } else { stretch.shift_day })
  }
}
