// Writes out generated routines, and works out from README.md's rules what each should mean. It
// uses none of the program's code, and keeps time in ticks.

// Halves, thirds, quarters, fifths and sixths of a beat are all whole numbers of ticks.
pub const ticks_per_beat = 60

table Offbeats | spelling: Str  | ticks: [Int] {
  plain        | ""             | []
  half         | "&"            | [30]
  late         | "a"            | [45]
  quarters     | "e&a"          | [15, 30, 45]
  thirds       | "triplet"      | [20, 40]
  uneven       | "(2/5)(10/12)" | [24, 50]
}

const definitions = """
  swing 3:2
  step flap = brush ball!
  step change = ball! other ball!
  step pullback = hop spank ball!
  step jump = hop ball+ other ball+
  step hop-flap = other hop! flap

  """

// Returns where a tick is heard, with the swing of 3:2 that `definitions` sets.
pub fn swung(tick: Int) -> Int {
  in_beat = tick.floor_mod(ticks_per_beat)
  tick - in_beat + swung_in_beat(in_beat)
}

table swung_in_beat(tick: Int) -> Int {
  15   => 18
  30   => 36
  45   => 48
  else => tick
}

// A `~` marks a strike by the step's other foot.
table Name | word: Str   | strikes: Str {
  brush    | "brush"     | "brush"
  toe      | "toe"       | "toe"
  step     | "ball!"     | "ball!"
  share    | "stamp+"    | "stamp+"
  drop     | "heel-drop" | "heel-drop"
  takeoff  | "hop"       | "hop"
  flap     | "flap"      | "brush ball!"
  change   | "change"    | "ball! ~ball!"
  pullback | "pullback"  | "hop spank ball!"
  jump     | "jump"      | "hop ball+ ~ball+"
  hop_flap | "hop-flap"  | "~hop! brush ball!"
  rest     | "rest"      | ""
}

type Side = inferred | left | right
type Few = Int where 0 <= it <= 2

// A word of counts. Its number is the next one, the one after that, the last one again, or the one
// before that. An unspoken word is a lone "&".
table Advance | beats: Int {
  next        | 1
  skip        | 2
  again       | 0
  back        | -1
  unspoken    | 0
}

data Word { advance: Advance, offbeats: Offbeats, leads: Bool }
type Words = List<Word> where 1 <= it.size <= 3

type Line =
  | steps(words: Words, names: List<(Name, Side)>, repeats: Few)
  | phrase(back: Few, mirrors: Few, repeats: Few)

type Lines = List<Line> where it.size <= 4

// Each phrase, and then the routine, can use the phrases before it.
pub data DrawnRoutine { inner: Lines, outer: Lines, routine: Lines }

// A strike, whose tick is counted from the beat 0. It goes with the beat `home`.
pub data Note { tick: Int, home: Int, is_left: Bool, word: Text, line: Int }

pub data Score {
  is_phrase: Bool,
  beats: Int = 0,
  notes: List<Note> = [],
  inferred: List<(Int, Int)> = [],  // the first note and the size of each step with no written foot
}

// `text` leaves out each line that can't be added. `refused` has a text that ends with each, and
// the line that should be blamed.
pub data Written { text: Text, score: Score, refused: List<(Text, Int)> }

fn pushes(word: Str) -> Bool { word.starts_with("hop") or word.contains("drop") }

fn Score.is_landed(self, hop: Int) -> Bool {
  deadline = @notes[hop].tick + ticks_per_beat
  if @is_phrase and @notes.all(note => note.tick < deadline) { return true }
  @notes[hop..].any(note => {
    not pushes(note.word) and (note.word.has('!') or note.word.has('+')) and note.tick <= deadline
  })
}

// Whether, before the note `next`, the left foot is the one that stands alone, or else that last
// did or last took weight.
fn Score.stands_on_left(self, next: Int) -> Bool {
  var down = Set.of([true, false]), is_left = true
  for at, note in @notes[..next] {
    can = if pushes(note.word) { down.has(note.is_left) } else { down.keys() != [note.is_left] }
    if not can or (note.word == "hop" and not @is_landed(at)) { continue }
    if not pushes(note.word) { down.retain(foot => foot != note.is_left) }
    if note.word == "hop" or note.word.has('!') { down = Set<Bool>() }
    if note.word.has('!') or note.word.has('+') {
      _ = down.add(note.is_left)
      is_left = note.is_left
    }

    if down.keys() is [only] { is_left = only }
  }

  is_left
}

type Refused { line: Int }

fn Score.start_on(self, tick: Int, line: Int) {
  if @notes.any(note => note.tick >= tick) { fail Refused { line } }
}

// Turns over each inferred step that begins on the wrong foot, given all the notes so far.
fn Score.settle_feet(edit self) {
  for (first, size) in copy @inferred {
    if @notes[first].is_left != (@stands_on_left(first) == pushes(@notes[first].word)) {
      for at in first..first + size { @notes[at].is_left = not @notes[at].is_left }
    }
  }

  sounds = @notes.filter(note => note.word != "hop")
  for at, note in sounds {
    if sounds[..at].any(each => each.tick == note.tick and each.is_left == note.is_left) {
      fail Refused { line: note.line }
    }
  }
}

fn sounds_of(name: Name) -> Int {
  if name == :rest { 1 } else { name.strikes.words().filter(word => word != "hop").size }
}

fn Score.add_step(edit self, name: Name, side: Side, ticks: [Int], homes: [Int], line: Int) {
  words = name.strikes.words().list()
  if side == :inferred and not words.is_empty() { @inferred.push((@notes.size, words.size)) }
  var used = 0
  for word in words {
    home = max(homes[words[..words.size - 1].count(each => each != "hop")], 1)
    is_left = (side == :left) != word.has('~')
    @notes.push(Note { tick: ticks[used], home, is_left, word: word.trim_prefix("~"), line })
    if word != "hop" { used += 1 }
  }
}

// Adds the line to the routine's `text`, even if it's refused.
fn Score.add_steps(edit self, words: [Word], names: [(Name, Side)], times: Int, edit text: Text) {
  line = text.lines().size + 1
  var ticks = List<Int>(), homes = List<Int>(), numbers = List<Int>()
  for word in words {
    number = (numbers.last() else @beats) + word.advance.beats
    if word.advance == :unspoken {
      text.add("& ")
      ticks.push(number * ticks_per_beat + 30)
      homes.push(number)
      continue
    }

    spelling = word.offbeats.spelling
    text.add(if word.leads { "{spelling}{number} " } else { "{number}{spelling} " })
    beat = if word.leads { number - 1 } else { number }
    offbeats = word.offbeats.ticks.map(tick => beat * ticks_per_beat + tick)
    ticks.append((offbeats + [number * ticks_per_beat]).sorted())
    homes.grow_to(ticks.size, number)
    numbers.push(number)
  }

  // The steps are kept, up to twice over, as long as they fit, and rests fill the other counts.
  var kept = List<(Name, Side, Int)>(), used = 0
  text.add(":")
  for (name, side) in names + names + List.filled(ticks.size, (Name.rest, Side.inferred)) {
    if used + max(sounds_of(name), 1) > ticks.size { continue }
    if name != :rest and side != :inferred {
      text.add(if side == :left { " L" } else { " R" })
    }

    text.add(" {name.word}")
    kept.push((name, side, used))
    used += sounds_of(name)
  }

  if numbers.any(number => number < @beats) or not ticks.is_sorted() { fail Refused { line } }
  if words[0].advance == :unspoken and numbers.first() is some(first) and first > @beats + 1 {
    fail Refused { line }
  }

  var last = numbers.last() else @beats
  length = last - (numbers.first() else last) + 1
  for _ in 0..times {
    @start_on(ticks[0], line)
    for (name, side, at) in kept { @add_step(name, side, ticks[at..], homes[at..], line) }
    @beats = last
    last += length
    for edit tick in ticks { tick += length * ticks_per_beat }
    for edit home in homes { home += length }
  }
}

fn Score.add_phrase(edit self, phrase: Score, is_mirrored: Bool, line: Int) {
  for at, note in phrase.notes {
    tick = note.tick + @beats * ticks_per_beat
    if at == 0 { @start_on(tick, line) }
    @notes.push(Note {
      ..note,
      tick,
      home: note.home + @beats,
      is_left: note.is_left != is_mirrored,
    })
  }

  @beats += phrase.beats
}

fn Score.add_line(edit self, line: Line, phrases: [Score], edit text: Text) {
  match line {
    :steps(words, names, repeats) => @add_steps(words, names, repeats + 1, edit text)
    :phrase(back, mirrors, repeats) => {
      index = phrases.size - 1 - back % phrases.size
      text.add("{"mirror ".repeat(mirrors)}p{index}")
      for _ in 0..=repeats { @add_phrase(phrases[index], mirrors == 1, text.lines().size) }
    }
  }

  @settle_feet()
}

// Returns none if the routine has no strikes.
pub fn DrawnRoutine.written(self) -> Written? {
  var text = copy definitions, phrases = List<Score>(), refused = List<(Text, Int)>()
  for index, lines in [@inner, @outer, @routine] {
    text.add(if index == 2 { "routine\n" } else { "phrase p{index}\n" })
    var score = Score { is_phrase: index < 2 }
    for line in lines {
      if line is :phrase(_, _, _) and phrases.is_empty() { continue }
      (:steps(_, _, repeats) | :phrase(_, _, repeats)) = line
      ending = if repeats == 0 { "\n" } else { " x{repeats + 1}\n" }
      var next = copy score, longer = copy text
      next.add_line(line, phrases, edit longer) catch e {
        refused.push((longer + ending, e.line))
        continue
      }

      text = longer + ending
      score = next
    }

    phrases.push(score)
  }

  if phrases[2].notes.is_empty() { return none }
  Written { text, score: phrases[2], refused }
}
