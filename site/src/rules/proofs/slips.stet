// Shows that pieces don't overlap, given that no minute is in two of them.
part of slips

proof fn pieces_are_clear(all: [Piece]) {
  require every minute: Int { all.count(piece => piece.stretch.span.has(minute)) <= 1 }
  claim every first in all {
    every second in all { first.stretch.is_same_or_clear_of(second.stretch) }
  }

  prove every i, first in all {
    every j, second in all { first.stretch.is_same_or_clear_of(second.stretch) }
  } by {
    minute = max(first.stretch.span.from, second.stretch.span.from)
    only_one(all, i, j, piece => piece.stretch.span.has(minute))
  }
}

proof fn only_one<T: Exact>(items: [T], i: Int, j: Int, passes: fn(T) -> Bool) {
  require 0 <= i < items.size and 0 <= j < items.size
  claim if items.count(passes) <= 1 and passes(items[i]) and passes(items[j]) { i == j }
}
