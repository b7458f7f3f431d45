import ./drawn { DrawnRoutine, ticks_per_beat }
import ./read_back { rows_in }

fn complaints(lines: Str) -> List<Text> {
  weight.follow(routine.parse("routine\n{lines}").dance.strikes).filter_map(each => complaint(each))
}

test "each fault is explained in plain words" {
  expect complaints("1 2: ball! R ball!")
    == ["the right foot can't step: it bears all the weight (line 2)"]
  expect complaints("1 2: ball! L heel-drop")
    == ["the left foot can't drop its heel: the weight is on the other foot (line 2)"]
  expect complaints("1 2: hop toe-drop ball!")
    == ["the left foot can't drop its toe: both feet are in the air (line 2)"]
  expect complaints("1 &3: hop toe rest ball!")
    == ["the left foot can't hop: nothing lands it within a count (line 2)"]
}

test "every kind of fault is counted" {
  read = routine.parse("routine\n1 2 3 4&5: ball! R brush L hop! hop toe-drop ball! hop rest")
  dance = weight.follow(read.dance.strikes)
  expect dance.filter_map(each => each.fault) == [:not_free, :no_weight, :airborne, :no_landing]
  expect verdict(dance) == "4 impossible strikes."
}

test "a title can't send control characters to the terminal" {
  read = routine.parse("title a\u{1b}[2J\nroutine\n1: toe")
  expect not text(Track.of(read)).contains("\u{1b}")
}

test "the sheet marks just the impossible strikes" (drawn_routine: DrawnRoutine, size: BarSize) {
  written = drawn_routine.written() else return
  read = routine.parse("counts {size}\n{written.text}")
  dance = weight.follow(read.dance.strikes)
  printed = text(Track.of(read))
  lines = printed.lines()
  rows = rows_in(printed)
  expect lines.size == dance.size + 5 and rows.size == dance.size

  var marks = 0
  for at, note in written.score.notes {
    row = rows[at]
    expect row.line == lines[3 + at] and 1 <= row.number <= size
    expect (row.bar - 1) * size + row.number == note.tick.floor_div(ticks_per_beat)
    expect row.count == "{row.number}{dance[at].strike.count.syllable()}"
    expect row.foot == if note.is_left { "L" } else { "R" }
    expect row.strike == note.word
    expect row.line.contains("IMPOSSIBLE") == (dance[at].fault is not none)
    if dance[at].fault is some(fault) {
      expect row.line.contains(fault.reason)
      marks += 1
    }
  }

  expect lines[lines.size - 1].starts_with(
    if marks == 0 { "Every strike can be danced." } else { "{marks.with_commas()} impossible" }
  )
}
