test "a date is in the future from a nanosecond after now" {
  var tree = Tree(-1)
  _ = tree.add(tree.root(), "now", :folder, 0)
  id = tree.add(tree.root(), "next", :folder, 1)
  expect dated_after(tree, Moment.epoch()) == [FutureDate { id, modified: 1 }]
}
