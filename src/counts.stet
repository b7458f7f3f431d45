// Counts, as teachers write them: "&1 &2", "1e&a", "3 trip let 4".
import scan

// This is more than a WAV file can hold at the fastest tempo.
pub const max_counts = 1_000_000

// A numbered count. Beat 1 begins a phrase, and the two before it hold pickups such as "&0".
pub type Beat = Int where -1 <= it <= max_counts

// A loop's passes, and the rest of the routine after them, can run on past the last numbered count.
pub const max_danced_beat = 2 * max_counts
pub type DancedBeat = Int where -1 <= it <= max_danced_beat

pub type Parts = Int where 1 <= it <= 1000

// The moment that's `part / parts` of the way through a beat. Fractions are never added together,
// only moved by whole beats, so no error can build up. A fraction isn't always in its lowest terms,
// so ask `is_with`, and not `==`, whether two counts are the same moment.
pub data Count { beat: DancedBeat, part: Int = 0, parts: Parts = 1 } where 0 <= part < parts

// The counts of one line, with the first and last beats that it numbers. If it has no number, both
// are the beat that it follows.
pub type Counted {
  pub readonly counts: List<Count>,
  pub readonly leads: List<Bool>,  // whether each count is a syllable that leads into a number
  pub readonly first_number: Beat,
  pub readonly last_number: Beat,
}
  claim @leads.size == @counts.size
  claim @first_number == (@counts.first_where(count => count.part == 0)?.beat else @last_number)
  claim @last_number == (@counts.last_where(count => count.part == 0)?.beat else @first_number)

pub data BadCount { word: Text }

table Syllable | part: Int | parts: Parts | spelling: Str {
  e            | 1         | 4            | "e"
  half         | 1         | 2            | "&"
  a            | 3         | 4            | "a"
  trip         | 1         | 3            | "trip"
  let          | 2         | 3            | "let"
}

const digits = ascii_set("0123456789")

pub fn Count.is_before(self, other: Count) -> Bool {
  claim result
    == ((@beat * @parts + @part) * other.parts < (other.beat * other.parts + other.part) * @parts)

  if @beat != other.beat { return @beat < other.beat }
  @part * other.parts < other.part * @parts
}

pub fn Count.is_with(self, other: Count) -> Bool {
  claim result == (not @is_before(other) and not other.is_before(self))

  @beat == other.beat and @part * other.parts == other.part * @parts
}

// Only counts that come from halving the beat swing. Triplets and the like are already uneven.
pub fn Count.swings(self) -> Bool {
  claim result == is_halved(self)

  512 % @parts == 0
}

pub spec fn is_halved(count: Count) -> Bool {
  count.parts is 1 | 2 | 4 | 8 | 16 | 32 | 64 | 128 | 256 | 512
}

// Puts a fraction in its lowest terms, unless that would make it swing, as it would "(3/6)".
pub fn Count.simplified(self, is_swung: Bool) -> Count {
  claim result.is_with(self)
  claim if is_swung { is_halved(result) == is_halved(self) }

  common = @part.gcd(@parts)
  lowest = Count { ..self, part: @part / common, parts: @parts / common }
  if is_swung and lowest.swings() != @swings() { self } else { lowest }
}

// Returns none if that's past the last beat that can be danced.
pub fn Count.later_by(self, beats: Size) -> Count? {
  claim (result is none) == (@beat + beats > max_danced_beat)
  claim if result is some(moved) {
    moved.beat == @beat + beats and moved.part == @part and moved.parts == @parts
  }

  Count { ..self, beat: try DancedBeat.of(@beat + beats) }
}

// Returns what's said after the beat's number, which is nothing on the beat itself.
pub fn Count.syllable(self) -> Text {
  if @part == 0 { return "" }
  named = Syllable.all.first_where(each => each.part == @part and each.parts == @parts)
  if named is some(syllable) { syllable.spelling } else { "({@part}/{@parts})" }
}

pub fn Count.spelling(self) -> Text { "{@beat}{@syllable()}" }

// Reads a syllable or a fraction such as "(2/5)", as a moment in the given beat.
fn read_offbeat(edit input: scan.Scanner, beat: Beat, is_swung: Bool) -> Count? {
  for syllable in Syllable.all {
    if input.eat(syllable.spelling) {
      return Count { beat, part: syllable.part, parts: syllable.parts }
    }
  }

  if not input.eat("(") { return none }
  part = try input.eat_while(digits).to_int()
  if not input.eat("/") { return none }
  parts = try Parts.of(try input.eat_while(digits).to_int())
  if not input.eat(")") or not (0 < part < parts) { return none }
  Count { beat, part, parts }.simplified(is_swung)
}

// Reads a run of counts with no spaces in it. Syllables lead into the word's first number, and
// follow any other. In a word with no number, they follow the beat `current`.
fn read_word(word: Str, current: Beat, is_swung: Bool) -> List<Count>? {
  var beat = current
  var ahead = scan.new(word), input = scan.new(word), counts = List<Count>()
  while not ahead.is_at_end() {
    if ahead.eat_while(digits).to_int() is some(number) {
      beat = try Beat.of(number - 1)
      break
    }

    _ = try read_offbeat(edit ahead, beat, is_swung)
  }

  while not input.is_at_end() {
    number = input.eat_while(digits)
    if number.is_empty() {
      counts.push(try read_offbeat(edit input, beat, is_swung))
    } else {
      beat = try Beat.of(try number.to_int())
      counts.push(Count { beat })
    }
  }

  counts
}

// Reads the counts of a line that comes after the beat `current`.
pub fn parse(text: Str, current: Beat, is_swung: Bool) -> Counted {
  var counts = List<Count>(), leads = List<Bool>(), first: Beat? = none, last = current
  for word in text.words() {
    spoken = read_word(word, last, is_swung) else fail BadCount { word }
    number_at = spoken.find_where(count => count.part == 0)
    for at, count in spoken {
      counts.push(count)
      leads.push(number_at is some(number) and at < number)
      if count.part == 0 {
        first = first else count.beat
        last = count.beat
      }
    }
  }

  Counted { counts, leads, first_number: first else last, last_number: last }
}
