import ./drawn

test "opening a swap and saving it changes nothing" {
  before = drawn.sheet(each(0..drawn.sheets_tried)).roster
  var after = copy before
  for swap in before.swaps { SwapDraft.of(swap).apply(edit after) }
  expect after.swaps.sorted_by(swap => swap.day) == before.swaps.sorted_by(swap => swap.day)
}
