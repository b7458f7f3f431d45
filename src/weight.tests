import ./strikes { Kind, Phrase, Transfer, can_transfer }

// Reads strikes such as "R ball!, L brush", and puts one on each half count.
fn written(text: Str) -> List<Strike> {
  var routine = List<Strike>()
  for item in text.split_text(", ") {
    word = item[2..].trim_suffix("!").trim_suffix("+")
    kind = Kind.all.first_where(each => each.word == word) else panic("a basic strike")
    transfer: Transfer = if item.has('!') {
      :whole
    } else if item.has('+') {
      :half
    } else {
      :nothing
    }

    foot: Foot = if item.starts_with("L") { :left } else { :right }
    routine.push(Strike { count: half_count(routine.size), foot, move: Move { kind, transfer } })
  }

  routine
}

fn half_count(index: Int) -> Count { Count { beat: index / 2, part: index % 2, parts: 2 } }

fn faults(text: Str) -> Text {
  follow(written(text)).map(judged => judged.fault?.name else "ok").join(" ")
}

test "a standing foot can't brush or step" {
  expect faults("R ball!, R brush, R ball!, L brush") == "ok not_free not_free ok"
}

test "a transfer frees the standing foot, and a touch doesn't" {
  expect faults("R ball!, L toe, R brush, L ball!, R brush") == "ok ok not_free ok ok"
  expect faults("R ball!, L ball+, R brush, L brush") == "ok ok ok not_free"
}

test "a hop frees the standing foot until it lands" {
  expect faults("R ball!, R hop, R spank, R ball!, R spank") == "ok ok ok ok not_free"
  expect faults("R ball!, R hop!, R spank") == "ok ok not_free"
}

test "a hop that doesn't land within a count frees nothing" {
  expect faults("R ball!, R hop, R spank") == "ok no_landing not_free"
  expect faults("R ball!, R hop, R brush, R spank, R ball!")
    == "ok no_landing not_free not_free not_free"
}

test "only a foot with weight on it can hop or drop its heel" {
  expect faults("R ball!, L hop!, L heel-drop, R heel-drop") == "ok no_weight no_weight ok"
  expect faults("R ball!, L ball+, R heel-drop, L heel-drop") == "ok ok ok ok"
  expect faults("R hop, R toe-drop, R ball!") == "ok airborne ok"
}

// The model knows only which feet are holding the dancer up.
fn model_marks(routine: [Strike]) -> List<Bool> {
  var down = Set.of([Foot.left, Foot.right]), marks = List<Bool>()
  for at, strike in routine {
    Strike { foot, move, .. } = strike
    pushes = move.kind is :hop | :heel_drop | :toe_drop
    leaves = move.kind == :hop and move.transfer == :nothing
    lands = routine[at + 1..].first_items(2).any(
      later => later.move.kind is :toe | :ball | :heel | :stamp and later.move.transfer != :nothing
    )
    can = if pushes { down.has(foot) } else { down.keys() != [foot] }
    marks.push(not can or (leaves and not lands))
    if marks[at] { continue }
    if not pushes { down.retain(each => each != foot) }
    if leaves or move.transfer == :whole { down = Set<Foot>() }
    if move.transfer != :nothing { _ = down.add(foot) }
  }

  marks
}

fn on_half_counts(moves: [(Foot, Kind, Transfer)]) -> List<Strike> {
  var routine = List<Strike>()
  for (foot, kind, transfer) in moves {
    if not can_transfer(kind.motion, transfer) { continue }
    routine.push(Strike { count: half_count(routine.size), foot, move: Move { kind, transfer } })
  }

  routine
}

test "the marks match a model of the feet on the floor" (moves: List<(Foot, Kind, Transfer)>) {
  routine = on_half_counts(moves)
  expect follow(routine).map(judged => judged.fault is not none) == model_marks(routine)
}

test "a routine's mirror image has the same faults" (moves: List<(Foot, Kind, Transfer)>) {
  phrase = Phrase { strikes: on_half_counts(moves) }
  expect follow(phrase.strikes).map(judged => judged.fault)
    == follow(phrase.mirrored().strikes).map(judged => judged.fault)
}
