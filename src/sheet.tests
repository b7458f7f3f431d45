fn complaints(lines: Str) -> List<Text> {
  weight.follow(routine.parse("routine\n{lines}").dance.strikes).filter_map(each => complaint(each))
}

test "each fault is explained in plain words" {
  expect complaints("1 2: ball! R ball!")
    == ["the right foot can't step: it bears all the weight (line 2)"]
  expect complaints("1 2: ball! L heel-drop")
    == ["the left foot can't drop its heel: the weight is on the other foot (line 2)"]
  expect complaints("1 2: hop toe-drop ball!")
    == ["the left foot can't drop its toe: both feet are in the air (line 2)"]
  expect complaints("1 &3: hop toe rest ball!")
    == ["the left foot can't hop: nothing lands it within a count (line 2)"]
}

test "a title can't send control characters to the terminal" {
  read = routine.parse("title a\u{1b}[2J\nroutine\n1: toe")
  expect not text(read, weight.follow(read.dance.strikes)).contains("\u{1b}")
}
