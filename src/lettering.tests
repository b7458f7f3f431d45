test "a name goes on the lowest line that has room" {
  var names = Names.new(:plain)
  for (words, x) in [("toe", 0), ("heel-drop", 0), ("toe", 26), ("toe", 27), ("toe", 69)] {
    names.add(words, x)
  }

  expect names.placed.map(name => name.line) == [0, 1, 2, 0, 0]
  expect names.lines == 3 and names.right == 96
}
