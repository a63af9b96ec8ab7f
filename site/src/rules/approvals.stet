// The approvals that are still missing. Work counts toward what's due with or without one.
import ./clock { Day }
import ./money { Pesos }
import ./roster { Swap }
import ./sheet { Sheet }
import ./stretches { Stretch }

// The stretches of one shift that needed an approval, and don't have one.
pub data UnapprovedWork { key day: Day, stretches: List<Stretch> }

pub fn unapproved_work(work: [Stretch]) -> List<UnapprovedWork> {
  claim every stretch in work {
    if stretch.terms.lacks_approval {
      any listed in result {
        listed.day == stretch.shift_day and listed.stretches.has(stretch)
      }
    }
  }

  claim every listed in result {
    every stretch in listed.stretches { work.has(stretch) and stretch.terms.lacks_approval }
  }

  lacking = work.filter(stretch => stretch.terms.lacks_approval)
  Set.of(lacking.map(stretch => stretch.shift_day)).keys().map(day => UnapprovedWork {
    day,
    stretches: lacking.filter(stretch => stretch.shift_day == day),
  })
}

// When rest days go by the calendar, a shift at either end of the period can run into a swapped day
// outside it.
pub fn is_in_claim(swap: Swap, sheet: Sheet, work: [Stretch]) -> Bool {
  sheet.period.has_swap(swap)
    or work.any(it => swap.touches(sheet.rules.rest_day_date(it.shift_day, it.terms.date)))
}

// `effect` is how much the period's pay would rise if the swap were approved.
pub data WaitingSwap { swap: Swap, effect: Pesos }

pub fn waiting_swaps(sheet: Sheet, work: [Stretch]) -> List<WaitingSwap> {
  var found = List<WaitingSwap>()
  for i, swap in sheet.roster.swaps {
    if swap.is_approved() or not is_in_claim(swap, sheet, work) { continue }
    var supposed = copy sheet
    supposed.roster.swaps[i].approved_by = "anyone"
    found.push(WaitingSwap { swap, effect: total_due(supposed) - total_due(sheet) })
  }

  found
}

fn total_due(sheet: Sheet) -> Pesos { sheet.compare(sheet.stretches()).sum(row => row.due.amount) }
