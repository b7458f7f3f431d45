import ./strikes { Kind, Phrase, Transfer }

// Reads strikes such as "R ball!, L brush", and puts one on each half count.
fn written(text: Str) -> List<Strike> {
  var routine = List<Strike>()
  for item in text.split_text(", ") {
    word = item[2..].trim_suffix("!").trim_suffix("+")
    kind = Kind.all.first_where(each => each.word == word) else panic("a basic strike")
    transfer: Transfer = if item.has('!') {
      :whole
    } else if item.has('+') {
      :half
    } else {
      :nothing
    }

    foot: Foot = if item.starts_with("L") { :left } else { :right }
    routine.push(Strike { count: half_count(routine.size), foot, move: Move { kind, transfer } })
  }

  routine
}

fn half_count(index: Int) -> Count { Count { beat: index / 2, part: index % 2, parts: 2 } }

// Halves, thirds, quarters, fifths and sixths of a beat are all whole numbers of ticks.
const ticks_per_beat = 60

fn count_at(tick: Int) -> Count {
  common = (tick % ticks_per_beat).gcd(ticks_per_beat)
  Count {
    beat: tick / ticks_per_beat,
    part: tick % ticks_per_beat / common,
    parts: ticks_per_beat / common,
  }
}

fn tick_of(count: Count) -> Int {
  count.beat * ticks_per_beat + count.part * ticks_per_beat / count.parts
}

fn faults(text: Str) -> Text {
  follow(written(text)).map(judged => judged.fault?.name else "ok").join(" ")
}

test "a standing foot can't brush or step" {
  expect faults("R ball!, R brush, R ball!, L brush") == "ok not_free not_free ok"
}

test "a transfer frees the standing foot, and a touch doesn't" {
  expect faults("R ball!, L toe, R brush, L ball!, R brush") == "ok ok not_free ok ok"
  expect faults("R ball!, L ball+, R brush, L brush") == "ok ok ok not_free"
}

test "a foot also stands alone once the other lifts, or once it lands a hop with a +" {
  expect faults("L toe, R brush, L brush") == "ok not_free ok"
  expect faults("R ball!, R hop, L ball+, L brush, R brush") == "ok ok ok not_free ok"
}

test "a hop frees the standing foot until it lands" {
  expect faults("R ball!, R hop, R spank, R ball!, R spank") == "ok ok ok ok not_free"
  expect faults("R ball!, R hop!, R spank") == "ok ok not_free"
}

test "a hop that doesn't land within a count frees nothing" {
  expect faults("R ball!, R hop, R spank") == "ok no_landing not_free"
  expect faults("R ball!, R hop, R brush, R spank, R ball!")
    == "ok no_landing not_free not_free not_free"
}

test "a hop has to land by the same fraction of the next count" {
  for hop_tick in 0..ticks_per_beat {
    for gap in 0..=2 * ticks_per_beat {
      var routine = written("R ball!, R hop, R spank, R ball!")
      routine[1].count = count_at(hop_tick)
      routine[2].count = count_at(hop_tick)
      routine[3].count = count_at(hop_tick + gap)
      marks = follow(routine).map(judged => judged.fault?.name else "ok").join(" ")
      expect marks
        == if gap <= ticks_per_beat { "ok ok ok ok" } else { "ok no_landing not_free not_free" }
    }
  }
}

test "a hop on the last count of all can land on it" {
  last = each(counts.max_counts, counts.max_danced_beat)
  var routine = written("R hop, R ball!")
  for edit strike in routine { strike.count.beat = last }
  expect follow(routine).all(judged => judged.fault is none)
}

test "only a foot with weight on it can hop or drop its heel" {
  expect faults("R ball!, L hop!, L heel-drop, R heel-drop") == "ok no_weight no_weight ok"
  expect faults("R ball!, L ball+, R heel-drop, L heel-drop") == "ok ok ok ok"
  expect faults("R hop, R toe-drop, R ball!") == "ok airborne ok"
}

// The model knows only which feet are holding the dancer up.
fn model_marks(routine: [Strike]) -> List<Bool> {
  var down = Set.of([Foot.left, Foot.right]), marks = List<Bool>()
  for at, strike in routine {
    Strike { foot, move, .. } = strike
    pushes = move.kind is :hop | :heel_drop | :toe_drop
    leaves = move.kind == :hop and move.transfer == :nothing
    lands = routine[at + 1..].any(later => {
      later.move.kind is :toe | :ball | :heel | :stamp
        and later.move.transfer != :nothing
        and tick_of(later.count) - tick_of(strike.count) <= ticks_per_beat
    })

    can = if pushes { down.has(foot) } else { down.keys() != [foot] }
    marks.push(not can or (leaves and not lands))
    if marks[at] { continue }
    if not pushes { down.retain(each => each != foot) }
    if leaves or move.transfer == :whole { down = Set<Foot>() }
    if move.transfer != :nothing { _ = down.add(foot) }
  }

  marks
}

// The time from one strike to the next.
table Gap  | ticks: Int {
  together | 0
  tick     | 1
  fifth    | 12
  quarter  | 15
  third    | 20
  half     | 30
  count    | 60
  rest     | 120
}

// A move of none is a takeoff, so that they're drawn often.
data Drawn { gap: Gap, foot: Foot, move: Move? }

fn on_counts(drawn: [Drawn]) -> List<Strike> {
  var routine = List<Strike>(), tick = 0
  for next in drawn {
    tick += next.gap.ticks
    move = next.move else Move { kind: :hop }
    routine.push(Strike { count: count_at(tick), foot: next.foot, move })
  }

  routine
}

test "the marks match a model of the feet on the floor" (drawn: List<Drawn>) {
  routine = on_counts(drawn)
  expect follow(routine).map(judged => judged.fault is not none) == model_marks(routine)
}

test "a routine's mirror image has the same faults" (drawn: List<Drawn>) {
  phrase = Phrase { strikes: on_counts(drawn) }
  expect follow(phrase.strikes).map(judged => judged.fault)
    == follow(phrase.mirrored().strikes).map(judged => judged.fault)
}

test "a hop past the routine's last count still has to land in time" {
  var routine = written("R hop, R ball!")
  routine[0].count = Count { beat: counts.max_counts }
  routine[1].count = Count { beat: counts.max_counts + 2 }
  expect follow(routine)[0].fault == :no_landing
}
