// Reads a routine's text. README.md describes the notation.
import ./arrange { Arrangement, Item, Times }
import ./counts
import ./steps { Mistake, Vocabulary }
import ./strikes { Foot, Phrase, Strike }
import ./timing { Share, Swing, Tempo, Timing }

// How many counts there are before the dancer counts from 1 again.
pub type BarSize = Int where 1 <= it <= 16

pub data Routine {
  title: Text = "",
  timing: Timing = Timing {},
  bar_size: BarSize = 8,
  dance: Phrase = Phrase {},
}

pub data BadRoutine { line: Int, message: Text }

// Every line that begins with none of these has counts, or names a phrase.
type Keyword = title | tempo | swing | counts | step | phrase | routine

type Reader {
  routine: Routine = Routine {},
  settings_given: Set<Keyword> = Set(),
  vocabulary: Vocabulary = Vocabulary.new(),
  phrases: Map<Text, Phrase> = Map(),
  open: Arrangement? = none,
}
  // A phrase is checked even if nothing uses it.
  claim every _, phrase in @phrases { has_one_sound_each(phrase.strikes) }

fn mistake(message: Str) -> Mistake { Mistake { message } }

fn parse_swing(words: [Str]) -> Swing? {
  [ratio] = words else return none
  (before, after) = ratio.cut(':')
  Swing { before: try Share.of(try before.to_int()), after: try Share.of(try after?.to_int()) }
}

fn parse_tempo(words: [Str]) -> Tempo? {
  [word] = words else return none
  Tempo.of(try word.to_int())
}

fn parse_bar_size(words: [Str]) -> BarSize? {
  [word] = words else return none
  BarSize.of(try word.to_int())
}

fn parse_times(digits: Str) -> Times? { Times.of(try digits.to_int()) }

// Splits off a last word such as "x4".
fn split_repeat(words: [Str]) -> ([Str], Times) {
  last = words.last() else return (words, 1)
  digits = steps.repeat_digits(last) else return (words, 1)
  times = parse_times(digits) else fail mistake("expected a repeat from x1 to x1000000")
  (words[..words.size - 1], times)
}

fn parse_items(words: [Str], vocabulary: Vocabulary) -> List<Item> {
  var items = List<Item>(), foot: Foot? = none
  for word in words {
    named = Foot.all.first_where(each => each.letter == word)
    if foot is not none and (named is not none or word == "rest") { break }
    if word == "rest" {
      items.push(:rest)
    } else if named is none {
      items.push(:step(word, vocabulary.find(word), foot))
    }

    foot = named
  }

  if foot is some(unused) { fail mistake("expected a step after {unused.letter}") }
  items
}

fn Reader.read_steps(edit self, counts_text: Str, words: [Str], line: Int) {
  edit open = @open else fail mistake("counts have to come after a 'phrase' or 'routine' line")
  is_swung = not @routine.timing.swing.is_straight()
  counted = counts.parse(counts_text, open.beats, is_swung) catch bad {
    fail mistake("can't read the counts '{bad.word}'")
  }

  (step_words, times) = split_repeat(words)
  open.add_steps(counted, parse_items(step_words, @vocabulary), times, line)
}

fn Reader.read_phrase_use(edit self, words: [Str]) {
  (use, times) = split_repeat(words)
  mirrors = use.count(word => word == "mirror")
  if use.size != mirrors + 1 or use[mirrors] == "mirror" {
    fail mistake(
      "expected counts and steps, as in '&1: flap', or a phrase, as in 'mirror basic x2'"
    )
  }

  name = use[mirrors]
  var phrase = @phrases.get(name) else fail mistake("'{name}' isn't a phrase that's defined above")
  edit open = @open else fail mistake("'{name}' has to come after a 'phrase' or 'routine' line")
  for _ in 0..mirrors { phrase = phrase.mirrored() }
  open.add_phrase(phrase, times)
}

// Only a plain hop makes no sound.
spec fn is_sound(strike: Strike) -> Bool {
  strike.move.kind != :hop or strike.move.transfer != :nothing
}

// Whether, in each run of strikes on one count, no two sounds are by the same foot.
spec fn has_one_sound_each(dance: [Strike]) -> Bool {
  every late in 0..dance.size {
    every early in 0..late {
      if is_sound(dance[early])
          and is_sound(dance[late])
          and dance[early].foot == dance[late].foot {
        any at in early..late { not dance[at].count.is_with(dance[late].count) }
      }
    }
  }
}

// Two feet can sound together, but one foot can't sound twice at once.
fn check_one_sound_each(dance: [Strike]) {
  claim succeeds == has_one_sound_each(dance)

  for at, strike in dance {
    if strike.move.is_takeoff() { continue }
    for earlier in reverse dance[..at] {
      if not earlier.count.is_with(strike.count) { break }
      if earlier.foot == strike.foot and not earlier.move.is_takeoff() {
        fail BadRoutine {
          line: strike.source.line,
          message: "the {strike.foot.name} foot has two sounds on {strike.count.spelling()}",
        }
      }
    }
  }
}

fn finish(open: Arrangement) -> Phrase {
  phrase = open.finish()
  check_one_sound_each(phrase.strikes)
  phrase
}

// Ends the phrase that's open. The routine's own lines have no name, and run to the file's end.
fn Reader.begin(edit self, name: Str) {
  if @open.take() is some(open) {
    if open.name.is_empty() {
      fail mistake("the 'routine' line has to come once, after the phrases")
    }

    @phrases[open.name] = finish(open)
  }

  if @phrases.has(name) { fail mistake("there's already a phrase called '{name}'") }
  @open = Arrangement.new(name)
}

fn Reader.read_keyword(edit self, keyword: Keyword, words: [Str]) {
  if keyword is :tempo | :swing | :counts and @open is not none {
    fail mistake(
      "'{keyword.name}' is for the whole routine, so it goes above the first 'phrase' or 'routine' line"
    )
  }

  if keyword is :title | :tempo | :swing | :counts {
    if @settings_given.has(keyword) { fail mistake("'{keyword.name}' has been set already") }
    @settings_given.add(keyword)
  }

  match keyword {
    :title => @routine.title = words.join(" ")
    :tempo => {
      @routine.timing.tempo =
        parse_tempo(words) else fail mistake("expected a tempo from 1 to 1000")
    }
    :swing => {
      @routine.timing.swing = parse_swing(words)
        else fail mistake("expected two numbers from 1 to 100, as in 'swing 2:1'")
    }
    :counts => {
      @routine.bar_size =
        parse_bar_size(words) else fail mistake("expected a number of counts from 1 to 16")
    }
    :step => {
      [name, "=", ..] = words else fail mistake("expected a step, as in 'step flap = brush ball!'")
      @vocabulary.define(name, words[2..])
    }
    :phrase => {
      [name] = words else fail mistake("expected one word, as in 'phrase basic'")
      steps.check_name(name)
      if Keyword.from_name(name) is not none { fail mistake("a phrase can't be called '{name}'") }
      @begin(name)
    }
    :routine => {
      if not words.is_empty() { fail mistake("expected nothing after 'routine'") }
      @begin("")
    }
  }
}

fn Reader.read_line(edit self, text: Str, line: Int) {
  // Once there can be counts above it, no line changes how they're timed or barred.
  claim if succeeds and (old self).open is not none {
    @open is not none
      and @routine.timing == (old self).routine.timing
      and @routine.bar_size == (old self).routine.bar_size
  }

  code = text.cut('#').0
  words = code.words().list()
  [first, ..] = words else return
  if Keyword.from_name(first) is some(keyword) {
    // A title may have a '#' in it.
    rest = (if keyword == :title { text } else { code }).trim_start().trim_prefix(first)
    @read_keyword(keyword, rest.words().list())
  } else if code.cut(':') is (counts_text, some(step_text)) {
    @read_steps(counts_text, step_text.words().list(), line)
  } else {
    @read_phrase_use(words)
  }
}

pub spec fn is_heard_in_order(dance: [Strike], swing: Swing) -> Bool {
  every at in 1..dance.size { swing.keeps_order(dance[at - 1].count, dance[at].count) }
}

// Whether neighbors that are written on one moment are heard on one.
spec fn stays_together(dance: [Strike], swing: Swing) -> Bool {
  every at in 1..dance.size {
    if dance[at - 1].count.is_with(dance[at].count) {
      swing.is_heard_with(dance[at - 1].count, dance[at].count)
    }
  }
}

// The weight is followed in the written order, so that has to be the order that's heard.
fn check_swing(dance: [Strike], swing: Swing) {
  claim succeeds == (is_heard_in_order(dance, swing) and stays_together(dance, swing))

  for at in 1..dance.size {
    early = dance[at - 1].count
    late = dance[at].count
    problem = if early.is_with(late) {
      if swing.is_heard_with(early, late) { continue }
      "'{early.syllable()}' and '{late.syllable()}' are written together, but heard apart"
    } else {
      if swing.is_heard_before(early, late) { continue }
      "'{late.syllable()}' no longer comes after '{early.syllable()}'"
    }

    fail BadRoutine { line: dance[at].source.line, message: "with this swing, {problem}" }
  }
}

pub fn parse(text: Str) -> Routine {
  claim if succeeds { is_heard_in_order(result.dance.strikes, result.timing.swing) }
  claim if succeeds { stays_together(result.dance.strikes, result.timing.swing) }
  claim if succeeds { has_one_sound_each(result.dance.strikes) }

  var reader = Reader {}
  lines = text.trim_prefix("\u{feff}").lines()
  for index, line in lines {
    reader.read_line(line, index + 1) catch Mistake(e) {
      fail BadRoutine { line: index + 1, message: e.message }
    }
  }

  last_line = max(lines.size, 1)
  open = reader.open.take() else Arrangement.new("")
  dance = finish(open)
  if not open.name.is_empty() or dance.strikes.is_empty() {
    fail BadRoutine { line: last_line, message: "expected a 'routine' line, and steps after it" }
  }

  check_swing(dance.strikes, reader.routine.timing.swing)
  Routine { ..reader.routine, dance }
}
