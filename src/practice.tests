import ./drawn { DrawnRoutine, Note, Score, swung, ticks_per_beat }
import ./picture
import ./plans { Bars, Refusal }
import ./read_back { rows_in, symbols_in }
import ./sheet
import ./strikes { Strike }
import ./tracks { nonstop_at, track_of }

fn bar(number: Int) -> Plan { Plan { bars: Bars { first: number, last: number } } }

// Each strike's count and foot, with its fault if it has one.
fn danced(track: Track) -> Text {
  track.dance
    .map(judged => {
      fault = if judged.fault is some(found) { ":{found.name}" } else { "" }
      "{judged.strike.count.spelling()}{judged.strike.foot.letter}{fault}"
    })
    .join(" ")
}

test "weight carries into the bars" {
  track = track_of("counts 2\nroutine\n1 3: ball! R brush", bar(2))
  expect track.starting_weight == :on(:right) and danced(track) == "3R:not_free"
}

test "a hop can be landed across either edge of the bars" {
  text = "counts 2\nroutine\n1 2&: ball! rest hop spank\n3: ball!"
  expect danced(track_of(text, bar(1))) == "1R 2&R 2&L"
  expect track_of(text, bar(2)).starting_weight == :air
}

test "a strike between a pickup and its count stays in its own bar" {
  text = "counts 2\nphrase up\n&: toe\nroutine\n1 2: stamp! rest\nmirror up\na: heel\n3: ball!"
  expect danced(track_of(text, bar(1))) == "1R 2aL"
  expect danced(track_of(text, bar(2))) == "2&L 3L"
}

test "the whole routine has a last pickup that no bar takes" {
  text = "counts 2\nphrase up\n&: toe\nroutine\n1 2: stamp! rest\nmirror up"
  expect danced(track_of(text)) == "1R 2&L" and danced(track_of(text, bar(1))) == "1R"
}

test "a hop is landed by the next pass, and the last pass's by the rest of the routine" {
  plan = Plan { ..bar(1), passes: 2, alternates: true }
  expect danced(track_of("counts 2\nroutine\n1 2&: ball! rest hop spank\n4: ball!", plan))
    == "1R 2&R 2&L 3L 4&L:no_landing 4&R"
  expect danced(track_of("counts 2\nroutine\n2&: ball! hop spank\n3: ball!", plan))
    == "2R 2&R:no_landing 2&L 4L 4&L 4&R"
}

test "a round can have a million counts, but no more" {
  plan = Plan { passes: 100 }
  expect track_of("routine\n10000: toe", plan).all_passes().beats == 1_000_000
  expect track_of("routine\n10001: toe", plan) fails Refusal {
    message: "--loop 100 makes more than 1,000,000 counts",
  }
}

test "a round can't have more than a million strikes" {
  expect track_of("routine\n1&: toe toe x5001", Plan { passes: 100 }) fails Refusal {
    message: "--loop 100 makes more than 1,000,000 strikes",
  }
}

test "bars can be looped however long the rest of the routine is" {
  text = "counts 2\nroutine\n1 2: ball! hop spank\n999999 1000000: ball! hop spank"
  expect danced(track_of(text, Plan { ..bar(500_000), passes: 2, alternates: true }))
    == "999999L 1000000L 1000000R 1000001R 1000002R:no_landing 1000002L"
  expect track_of(text, Plan { bars: Bars { first: 1, last: 5000 }, passes: 100 }).dance.size == 300
}

test "a nonstop round's last hop has to be landed by the next round" {
  text = "counts 2\nroutine\n1 2&: ball! rest hop spank\n3: ball!"
  expect danced(track_of(text, nonstop_at([80, 100, 120], bar(1)))) == "1R 2&R 2&L"
  expect track_of(
    "counts 2\nroutine\n2&: ball! hop spank\n3: ball!",
    nonstop_at([80, 100], bar(1)),
  ) fails Refusal {
    message: "--nonstop would make the right foot's hop (line 3) impossible in round 1: nothing lands it within a count",
  }

  // Nothing lands the last round's hop, but the first round's is landed.
  expect track_of("routine\n1 2&: ball! rest hop spank", nonstop_at([80, 100])) fails Refusal {
    message: "--nonstop would make the right foot's hop (line 2) possible in round 1, though the sheet marks it",
  }
}

test "only the last nonstop round has the next bar's pickup in it" {
  // The pickup to bar 2 puts the weight on the left foot, which frees the right to brush.
  text =
    "counts 2\nphrase up\n&: ball!\nroutine\n1 2: R toe R stamp!\nmirror up\na: R brush\n3: rest"
  expect danced(track_of(text, bar(1))) == "1R 2R 2aR"
  expect track_of(text, nonstop_at([80, 100], bar(1))) fails Refusal {
    message: "--nonstop would make the right foot's brush (line 7) impossible in round 1: it bears all the weight",
  }
}

test "nonstop rounds can together have more counts than one may" {
  expect track_of("routine\n1 1000000: ball! ball!", nonstop_at(List.filled(20, 100))).dance.size
    == 2
}

// The rest of this file compares generated tracks with a model, which keeps time in ticks.

type Few = Int where 0 <= it <= 2
type SmallBar = Int where 1 <= it <= 4

// `bars` is how many bars are skipped, and how many are taken after the first.
data DrawnPlan { bars: (Few, Few)?, repeats: Few, alternates: Bool }

fn DrawnPlan.plan(self) -> Plan {
  bars = @bars.map(((skipped, more)) => Bars { first: skipped + 1, last: skipped + 1 + more })
  Plan { bars, passes: @repeats + 1, alternates: @alternates }
}

// What both sheets say of a strike. Its beat is the routine's own.
data Row { pass: Int, beat: Int, is_left: Bool, is_marked: Bool }

fn is_in_order(early: Int, late: Int) -> Bool { early < late and swung(early) < swung(late) }

// Returns the rows of a track, or the option that it's refused for.
type Modeled = rows(List<Row>) | refused(Text)

fn modeled(score: Score, written: [Strike], size: Int, plan: Plan, rounds: Int = 1) -> Modeled {
  var from = 1, beats = score.beats
  if plan.bars is some(bars) {
    if bars.last > score.beats.ceil_div(size) { return :refused("--bars") }
    from = bars.first * size - size + 1
    beats = bars.last * size + 1 - from
  }

  // Each strike of the whole routine, by its pass and its place in the text. Nonstop rounds are
  // just more passes.
  passes = plan.passes * rounds
  var order = List<(Int, Int, Bool)>(), chosen = List<Note>()
  for at, note in score.notes {
    if plan.bars is none or from <= note.home < from + beats {
      chosen.push(note)
      for pass in 0..passes { order.push((pass, at, true)) }
    } else {
      order.push((if note.home < from { 0 } else { passes - 1 }, at, false))
    }
  }

  last = chosen.last() else return :refused("--bars")
  if passes > 1 and not is_in_order(last.tick, chosen[0].tick + beats * ticks_per_beat) {
    return :refused(if plan.passes > 1 { "--loop" } else { "--nonstop" })
  }

  order.sort()
  whole = order.map(((pass, at, is_shown)) => {
    var strike = written[at]
    strike.count.beat += pass * beats
    if is_shown and plan.alternates and pass % plan.passes == 1 {
      strike.foot = strike.foot.other()
    }

    strike
  })

  var rows = List<Row>()
  for index, judged in weight.follow(whole) {
    (pass, at, is_shown) = order[index]
    beat = score.notes[at].tick.floor_div(ticks_per_beat)
    is_left = judged.strike.foot == :left
    if is_shown {
      rows.push(Row {
        pass: pass % plan.passes + 1,
        beat,
        is_left,
        is_marked: judged.fault is not none,
      })
    }
  }

  :rows(rows)
}

fn printed_rows(track: Track) -> List<Row> {
  rows_in(sheet.text(track)).map(row => {
    beat = (row.bar - 1) * track.routine.bar_size + row.number
    Row { pass: row.pass, beat, is_left: row.foot == "L", is_marked: row.line.contains("<<") }
  })
}

fn pictured_rows(track: Track) -> List<Row> {
  var bytes = List<u8>()
  picture.write(track, piece => bytes.extend(piece))
  symbols_in(bytes.utf8_lossy()).map(symbol => {
    beat = (symbol.bar - 1) * track.routine.bar_size + 1 + (symbol.x - 70) / 140
    Row { pass: symbol.pass, beat, is_left: symbol.lane == 92, is_marked: symbol.color == "bad" }
  })
}

test "both sheets of a track match a model" (
  drawn_routine: DrawnRoutine,
  size: SmallBar,
  drawn_plan: DrawnPlan,
) {
  written = drawn_routine.written() else return
  read = routine.parse("counts {size}\n{written.text}")
  plan = drawn_plan.plan()
  expected = modeled(written.score, read.dance.strikes, size, plan)
  track = Track.of(read, plan) catch e {
    expect expected == :refused(e.message.cut(' ').0)
    return
  }

  expect expected == :rows(printed_rows(track))
  expect expected == :rows(pictured_rows(track))
}

type Rounds = Int where 2 <= it <= 4

test "a nonstop track is taken just when its sheet is true of every round" (
  drawn_routine: DrawnRoutine,
  size: SmallBar,
  drawn_plan: DrawnPlan,
  rounds: Rounds,
) {
  written = drawn_routine.written() else return
  read = routine.parse("counts {size}\n{written.text}")
  plan = nonstop_at(List.filled(rounds, 100), drawn_plan.plan())
  once = modeled(written.score, read.dance.strikes, size, plan)
  expected: Modeled = match modeled(written.score, read.dance.strikes, size, plan, rounds) {
    :refused(option) => :refused(option)
    :rows(all) if once is :rows(rows) and all.chunks(rows.size).all(round => round == rows) => once
    :rows(_) => :refused("--nonstop")
  }

  track = Track.of(read, plan) catch e {
    expect expected == :refused(e.message.cut(' ').0)
    return
  }

  expect expected == :rows(printed_rows(track))
  expect expected == :rows(pictured_rows(track))
}

test "bar by bar, the sheets add up to the whole one" (
  drawn_routine: DrawnRoutine,
  size: SmallBar,
) {
  written = drawn_routine.written() else return
  read = routine.parse("counts {size}\n{written.text}")
  whole = weight.follow(read.dance.strikes)
  for number in 1..=read.dance.beats.ceil_div(size) {
    own = whole.filter(judged => judged.strike.home().ceil_div(size) == number)
    if own.is_empty() {
      expect Track.of(read, bar(number)) fails Refusal { .. }
    } else {
      expect Track.of(read, bar(number)).dance == own
    }
  }
}
