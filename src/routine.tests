import ./drawn { DrawnRoutine, Note, ticks_per_beat }
import ./strikes { Move }
import ./weight

const prelude =
  "step flap = brush ball!\nstep shuffle = brush spank\nphrase two\n&1 &2: flap flap\n"

fn danced(lines: Str) -> Text {
  parse(prelude + lines).dance.strikes
    .map(strike => "{strike.count.beat}{strike.count.syllable()}{strike.foot.letter}")
    .join(" ")
}

fn refusal(text: Str) -> Text {
  _ = parse(text) catch e { return "{e.line}: {e.message}" }
  "accepted"
}

test "settings are read, around comments, blank lines and a byte-order mark" {
  read = parse(
    "\u{feff}title No. #2: Waltz\r\n\n# slow\ntempo 90 # bpm\nswing 3:2\ncounts 6\nroutine\n1: toe"
  )
  expect read.title == "No. #2: Waltz" and read.bar_size == 6
  expect read.timing == Timing { tempo: 90, swing: Swing { before: 3, after: 2 } }
}

test "a title can go anywhere, and other settings just above the first phrase or routine" {
  dance = each("routine\n&1: flap", "phrase p\n&1: flap\nphrase q\np\nroutine\nq\n2: toe")
  whole = "# Flaps\nstep flap = brush ball!\n{dance}"
  body = whole.lines()
  setting = each("title Late", "tempo 60", "swing 2:1", "counts 3")
  at = each(0..=body.size)
  text = (body[..at] + [setting] + body[at..]).join("\n")
  if at <= 2 or setting == "title Late" {
    read = parse(text)
    usual = parse("{setting}\n{whole}")
    expect read.title == usual.title and read.timing == usual.timing
    expect read.bar_size == usual.bar_size
  } else {
    expect refusal(text).starts_with("{at + 1}: '{setting.cut(' ').0}' is for the whole routine")
  }
}

test "a title keeps a first word that touches the keyword" {
  expect parse("title#1 Waltz\nroutine\n1: toe").title == "#1 Waltz"
}

table Piece | spelling: Str {
  space     | " "
  tab       | "\t"
  hash      | "#"
  colon     | ":"
  keyword   | "title"
  word      | "Café"
}

test "a title is every word after its keyword, or else it's refused" (pieces: List<Piece>) {
  written = pieces.map(piece => piece.spelling).join("")
  text = "{each("", " \t")}title{written}\nroutine\n1: toe"
  if pieces.first() is some(:colon | :keyword | :word) {
    expect refusal(text).starts_with("1: ")
  } else {
    expect parse(text).title == written.words().list().join(" ")
  }
}

test "a routine mixes phrases, mirrors, repeats and steps" {
  expect danced("routine\ntwo x2") == "0&R 1R 1&L 2L 2&R 3R 3&L 4L"
  expect danced("routine\nmirror two\n&3: shuffle x2") == "0&L 1L 1&R 2R 2&L 3L 3&L 4L"
  expect danced("routine\n&1 &2: L flap L shuffle") == "0&L 1L 1&L 2L"
}

test "two feet can sound together, but one foot can't sound twice" {
  expect danced("step jump = hop ball+ other ball+\nroutine\n1 1: jump") == "1L 1L 1R"
  expect refusal("{prelude}{each("", "routine\n")}5 5: flap\n6: toe\n# the end")
    .ends_with(": the right foot has two sounds on 5")
  expect refusal("phrase a\n1 1: toe toe\n2: toe\nroutine\na")
    == "2: the right foot has two sounds on 1"
}

test "a foot's two sounds are found with the other foot's between them" {
  expect refusal("routine\n  1 1 1: R ball+ L ball+ R heel-drop\n")
    == "2: the right foot has two sounds on 1"
}

test "a foot can't sound twice at once in a phrase that isn't used" {
  expect refusal("phrase spare\n  1 1: brush spank\n{each("", "phrase next\n")}routine\n  1: toe\n")
    == "2: the right foot has two sounds on 1"
}

test "from both feet, inferred drops all go to one foot" {
  expect danced("routine\n1e&a: ball! ball+ heel-drop heel-drop") == "1R 1eL 1&L 1aL"
  expect danced("routine\n1e&a: ball! ball+ R heel-drop L heel-drop") == "1R 1eL 1&R 1aL"
  roll = "step cramp-roll = ball! other ball+ heel-drop other heel-drop"
  expect danced("{roll}\nroutine\n1e&a: cramp-roll") == "1R 1eL 1&R 1aL"
}

test "a lone carriage return doesn't end a line or a comment" {
  expect danced("routine\n1 2: toe\rtoe # a\r3: toe\n4: toe") == "1R 2R 4R"
}

test "a line with no number follows the last count, even of a phrase" {
  expect danced("routine\ntwo\n&a: shuffle\n4: rest\n&: toe") == "0&R 1R 1&L 2L 2&R 2aR 4&R"
}

test "a line can't count back over a repeat's rests, or over strikes" {
  expect refusal("phrase taps\n1 2 3: toe rest rest x2\n5: heel\nroutine\ntaps")
    == "3: this goes back to 5, but the next unused count is 7"
  expect refusal("{prelude}routine\n1 8: stamp! stamp!\n&1: flap")
    == "7: this goes back to 1, but the next unused count is 9"
}

test "a line is refused just if it counts back, whatever used the counts" {
  opening = each("routine", "phrase p")

  // Each of these uses six counts, and has no strike after 4.
  used = each(
    "6: rest",
    "1 4 6: toe toe rest",
    "1 2 3: toe rest rest x2",
    "4: toe\n&: rest x3",
    "wait x2",
    "two\nmirror two\n5&6&: rest rest rest rest",
    "longer",
  )
  number = each(0..=8)
  line = each("{number}: rest", "{number} 9: toe toe x2", "&{number}: flap", "{number}&: shuffle")
  text = "{prelude}phrase wait\n3: rest\nphrase longer\n3: toe\nwait\n{opening}\n{used}\n{line}"
  ending = if opening == "routine" { "\n99: toe" } else { "\nroutine\n1: toe" }
  expect refusal(text + ending)
    == if number < 6 {
      "{text.lines().size}: this goes back to {number}, but the next unused count is 7"
    } else {
      "accepted"
    }
}

test "a line can number the last count used, if it starts after the strike before it" {
  expect danced("routine\n8: rest\n&8: flap") == "7&R 8R"
  expect refusal("{prelude}routine\n1 8: stamp! stamp!\n&8: flap")
    == "7: this starts on 7&, but there's already a strike on 8"
}

test "a space before a line's first number never moves a strike" {
  (above, used) = each(("routine", 0), ("routine\n1 2: toe toe", 2), ("routine\ntwo x2", 4))
  (first, second) = each(("e", "&"), ("(1/5)", "(2/5)"), ("trip", "let"))
  (gap, last_gap) = each((" ", " "), ("", " "), (" ", ""))
  number = used + each(1..=3)
  ending = "{number}: toe toe toe{each("", " x2")}"
  spaced = "{above}\n{first}{gap}{second}{last_gap}{ending}"
  if number == used + 1 {
    expect danced(spaced) == danced("{above}\n{first}{second}{ending}")
  } else {
    expect refusal(prelude + spaced)
      == "{(prelude + spaced).lines().size}: '{first}' could follow {used} or lead into {number}, so join it to its number, or give it its own line"
  }
}

test "after a hop that nothing lands, a step starts on the foot that's really free" {
  // The pullback's `ball` has lost its `!`, so the left foot's spank puts the weight on the right.
  expect danced("step pullback = hop spank ball\nroutine\na1 &2: pullback flap")
    == "0aL 0aL 1L 1&L 2L"
}

// A takeoff has a case of its own, so that they're drawn often.
type Word = strike(Move) | takeoff | rest

test "no strike is marked for a foot that I didn't choose" (words: List<(Foot?, Word)>) {
  var steps_text = "", counts_text = "", halves = 0, is_inferred = List<Bool>()
  for (foot, word) in words + [(none, :strike(Move { kind: :toe }))] {
    spelling = match word {
      :strike(move) => move.spelling()
      :takeoff => "hop"
      :rest => "rest"
    }

    if word != :rest {
      steps_text.add(" {foot?.letter else ""}")
      is_inferred.push(foot is none)
    }

    steps_text.add(" {spelling}")
    if spelling == "hop" { continue }
    counts_text.add(if halves % 2 == 0 { "{halves / 2 + 1}" } else { "&" })
    halves += 1
  }

  for at, judged in weight.follow(parse("routine\n{counts_text}:{steps_text}").dance.strikes) {
    // The other faults would be the same on either foot.
    if is_inferred[at] { expect judged.fault is not some(:not_free | :no_weight) }
  }
}

fn note_of(strike: Strike) -> Note {
  Strike { count, foot, move, source, .. } = strike
  tick = count.beat * ticks_per_beat + count.part * ticks_per_beat / count.parts
  Note {
    tick,
    home: strike.home(),
    is_left: foot == :left,
    word: move.spelling(),
    line: source.line,
  }
}

test "repeats, pickups and phrases within phrases match a model" (routine: DrawnRoutine) {
  written = routine.written() else return
  dance = parse(written.text).dance
  expect dance.beats == written.score.beats
  expect dance.strikes.map(strike => note_of(strike)) == written.score.notes
  for (text, line) in written.refused {
    // The extra line shows that it isn't refused just for ending too soon.
    expect refusal(text + "# the end").starts_with("{line}: ")
  }
}

test "mirroring twice restores a phrase, directly or through another phrase" {
  plain = parse("{prelude}routine\ntwo")
  expect parse("{prelude}routine\nmirror mirror two") == plain
  expect parse("{prelude}phrase back\nmirror two\nroutine\nmirror back") == plain
}

test "a swing that would change the order of strikes is refused" {
  expect refusal("swing 2:1\nroutine\n1&let: toe toe toe")
    == "3: with this swing, 'let' no longer comes after '&'"
  expect refusal("swing 3:2\nroutine\n1&let: toe toe toe") == "accepted"
  expect refusal("swing 2:1\nroutine\n1(3/8): toe toe\n(3/6): toe")
    == "4: with this swing, '(3/6)' no longer comes after '(3/8)'"
}

test "each mistake names its line" {
  cases = [
    ("", "1: expected a 'routine' line, and steps after it"),
    ("phrase a\n1: toe", "2: expected a 'routine' line, and steps after it"),
    ("routine\n1: rest", "2: expected a 'routine' line, and steps after it"),
    ("tempo 0", "1: expected a tempo from 1 to 1000"),
    ("tempo 90\ntempo 90", "2: 'tempo' has been set already"),
    (
      "tempo 90\nroutine\ntempo 60",
      "3: 'tempo' is for the whole routine, so it goes above the first 'phrase' or 'routine' line",
    ),
    ("swing 2", "1: expected two numbers from 1 to 100, as in 'swing 2:1'"),
    ("counts 17", "1: expected a number of counts from 1 to 16"),
    ("step flap brush", "1: expected a step, as in 'step flap = brush ball!'"),
    ("phrase tempo", "1: a phrase can't be called 'tempo'"),
    ("phrase a\nphrase a", "2: there's already a phrase called 'a'"),
    ("phrase a\na", "2: 'a' isn't a phrase that's defined above"),
    ("routine\nphrase a", "2: the 'routine' line has to come once, after the phrases"),
    ("1: toe", "1: counts have to come after a 'phrase' or 'routine' line"),
    ("routine\n1z: toe", "2: can't read the counts '1z'"),
    ("routine\n: toe", "2: expected counts before the ':'"),
    ("routine\n1: flap", "2: 'flap' isn't a basic strike, or a step that's defined above"),
    ("routine\n1: toe R", "2: expected a step after R"),
    ("routine\n1: L rest", "2: expected a step after L"),
    ("routine\n1: toe x0", "2: expected a repeat from x1 to x1000000"),
    ("routine\n1: toe x99999999999999999999", "2: expected a repeat from x1 to x1000000"),
  ]

  for (text, expected) in cases { expect refusal(text) == expected }
  expect refusal("routine\n{each("1 toe", "mirror", "a mirror", "x2")}")
    .starts_with("2: expected counts and steps")
}

test "damaged text is read or refused, and never panics" (edits: List<(u8, Ascii?)>) {
  var text =
    copy "swing 2:1\n{prelude}routine\nmirror two x2\n&5 a6(1/5): L flap hop toe ball+ rest".bytes
  for (position, new_byte) in edits.first_items(4) {
    at = Int(position) % text.size
    if new_byte is some(byte) { text[at] = byte } else { _ = text.remove(at) }
  }

  _ = refusal(text.utf8_lossy())
}

fn homes(text: Str) -> List<Int> {
  parse("step flap = brush ball!\nstep spring = toe hop\n{text}").dance.strikes
    .map(each => each.home())
}

test "only syllables that lead into a number go with it" {
  expect homes("routine\n4 &a5&: toe toe toe toe toe") == [4, 5, 5, 5, 5]
  expect homes("routine\n{each("4&5", "4 & 5")}: toe toe toe") == [4, 4, 5]
  expect homes("routine\n&2: toe rest x2") == [2, 3]
  expect homes("routine\n&5: hop spank ball!") == [5, 5, 5]
}

test "what comes before a phrase's or the routine's count 1 goes with it" {
  expect homes("routine\n&0 2: toe toe toe") == [1, 1, 2]
  expect homes("phrase p\n0 2: toe toe\n4: rest\nphrase q\np x2\nroutine\n4: rest\nmirror q")
    == [5, 6, 9, 10]
}

test "a step goes with its last strike" {
  expect homes("routine\n1 9: flap") == [9, 9]
  expect homes("routine\n4 &5: flap toe") == [5, 5, 5]
  expect homes("routine\n0 2: flap") == [2, 2]
  expect homes("routine\n4 5: spring ball!") == [5, 5, 5]
}

// The rest of this file compares fractions with a model that never reduces them.

// A fraction as it's written.
data Fraction { top: Int, bottom: Int }

fn Fraction.word(self) -> Text { "({@top}/{@bottom})" }

fn Fraction.is_halved(self) -> Bool { [2, 4, 8, 16, 32, 64, 128, 256, 512].has(@bottom) }

// Returns -1, 0 or 1, as it's before, with or after the other.
fn Fraction.against(self, other: Fraction) -> Int {
  (@top * other.bottom - other.top * @bottom).sign()
}

fn Fraction.heard(self, swing: Swing) -> Fraction {
  if not @is_halved() { return self }
  bottom = @bottom * (swing.before + swing.after)
  if 2 * @top <= @bottom { return Fraction { top: 2 * @top * swing.before, bottom } }
  Fraction { top: bottom - 2 * (@bottom - @top) * swing.after, bottom }
}

fn Fraction.spelling(self, swing: Swing) -> Text {
  common = @top.gcd(@bottom)
  lowest = Fraction { top: @top / common, bottom: @bottom / common }
  if swing.before != swing.after and lowest.is_halved() and not @is_halved() { return @word() }
  match (lowest.top, lowest.bottom) {
    (1, 4) => "e"
    (1, 2) => "&"
    (3, 4) => "a"
    (1, 3) => "trip"
    (2, 3) => "let"
    else => lowest.word()
  }
}

fn fractions(bottoms: [Int]) -> List<Fraction> {
  bottoms.flat_map(bottom => List.filled_by(bottom - 1, at => Fraction { top: at + 1, bottom }))
}

fn check_fractions(bottoms: [Int], swing: Swing) {
  for written in fractions(bottoms) {
    read = parse("swing {swing.before}:{swing.after}\nroutine\n{written.word()}1: toe rest")
    count = read.dance.strikes[0].count
    offset = read.timing.swing.offset(count)
    expect Fraction { top: offset.part, bottom: offset.parts }.against(written.heard(swing)) == 0
    expect count.syllable() == written.spelling(swing)
  }
}

test "a fraction swings just if it's written in halves, quarters, eighths and so on" (
  swing: Swing,
) {
  check_fractions(List.filled_by(23, at => at + 2), swing)
}

test "the finest fractions swing by the same rule" {
  check_fractions([512, 768, 1000], Swing { before: each(1, 2), after: 1 })
}

test "two fractions are taken just if they're in order, or together, both as written and as heard" {
  (before, after) = each((1, 1), (2, 2), (2, 1), (3, 2), (3, 1), (1, 2))
  swing = Swing { before, after }
  second_foot = each("L", "R")
  all = fractions([2, 3, 4, 6, 8, 12])
  for first in all {
    for second in all {
      written = first.against(second)
      is_taken = written == first.heard(swing).against(second.heard(swing))
        and (written < 0 or (written == 0 and second_foot == "L"))
      line = "1 {first.word()} {second.word()}: rest R toe {second_foot} toe"
      expect refusal("swing {before}:{after}\nroutine\n{line}").cut(':').0
        == if is_taken { "accepted" } else { "3" }
    }
  }
}
