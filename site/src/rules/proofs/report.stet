// `Report.underpaid_work` adds up losses by the stretch. This shows that it's right for each
// minute.
part of report

spec fn lost_in(stretch: Stretch, named: [Change]) -> Int {
  named.sum(it => if it.stretch == stretch { it.exact_missed_weight() } else { 0 })
}

proof fn counts_once(minute: Int, found: [Stretch], named: [Change]) {
  require found.all_distinct(stretch => stretch)
  require every stretch: Stretch { found.has(stretch) == (lost_in(stretch, named) > 0) }
  require every first in named {
    every second in named { first.stretch.is_same_or_clear_of(second.stretch) }
  }

  claim found.count(stretch => stretch.span.has(minute)) == Int(lost_at(minute, named) > 0)

  prove every stretch in found {
    any change in named { change.stretch == stretch }
  }

  if named.first_where(change => change.stretch.span.has(minute)) is some(change) {
    loses_evenly(minute, change.stretch, named)
    prove every stretch in found { stretch.span.has(minute) == (stretch == change.stretch) }
  }
}

// Every minute of a stretch loses the same.
proof fn loses_evenly(minute: Int, stretch: Stretch, named: [Change]) {
  require every change in named {
    change.stretch.span.has(minute) == (change.stretch == stretch)
  }

  claim lost_in(stretch, named) == (stretch.span.to - stretch.span.from) * lost_at(minute, named)

  if named.size > 0 { loses_evenly(minute, stretch, named[..named.size - 1]) }
}
