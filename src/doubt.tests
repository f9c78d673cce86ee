// Of the old log's changes, 3 and 5 are left out, so the new log has 1, 2, 4, 6, 7 and so on.
fn two_unplaced() -> Unplaced {
  var unplaced = Unplaced.new()
  unplaced.add(3, meetings: 1)
  unplaced.add(5, meetings: 2)
  unplaced
}

test "a mark covers the entries before the last unplaced change, and any that it covered before" {
  expect [0, 2, 5, 6, 7].map(old_mark => two_unplaced().new_mark(old_mark)) == [3, 3, 3, 4, 5]
  expect [0, 2].map(old_mark => Unplaced.new().new_mark(old_mark)) == [0, 2]
}

test "only an earlier text of a meeting that there was by then may have been replaced" {
  unplaced = two_unplaced()
  expect unplaced.may_have_replaced(2, 4)
  expect not unplaced.may_have_replaced(2, 6) and not unplaced.may_have_replaced(3, 0)
}
