// The steps that a teacher defines.
import ./strikes { Foot, Kind, Move, Transfer }

// Steps and repeats multiply, so a few lines could otherwise ask for more than memory holds.
pub const max_strikes = 1_000_000

// Something wrong in a routine's text.
pub data Mistake { message: Text }

// One strike of a step. It's made by the step's own foot, or else by the other one.
pub data Part { move: Move, is_other: Bool = false }
pub type Step = List<Part> where it.size > 0

pub type Vocabulary { steps: Map<Text, Step> }

pub fn Vocabulary.new() -> Vocabulary { Vocabulary { steps: Map() } }

// Returns the digits of a word such as "x4".
pub fn repeat_digits(word: Str) -> Str? {
  digits = try word.strip_prefix("x")
  if digits.is_empty() or not digits.bytes.all(byte => byte.is_digit()) { return none }
  digits
}

// Fails unless the word can name a step or a phrase.
pub fn check_name(name: Str) {
  if name is "R" | "L" | "other" | "rest" | "mirror" or repeat_digits(name) is not none {
    fail Mistake { message: "'{name}' has a meaning already, so it can't be a name" }
  }

  if name.bytes.any(byte => byte is ':' | '!' | '+' | '=' | ',') {
    fail Mistake { message: "a name can't have any of : ! + = , in it" }
  }
}

// Reads a word such as "ball!", or returns none if it isn't a basic strike.
fn basic_strike(word: Str) -> Move? {
  for transfer in Transfer.all {
    bare = word.strip_suffix(transfer.mark) else continue
    kind = Kind.all.first_where(each => each.word == bare) else continue
    if not strikes.can_transfer(kind.motion, transfer) {
      verb = if transfer == :half { "share" } else { "take" }
      fail Mistake {
        message: "a {bare} can't {verb} the weight, so it can't have a '{transfer.mark}'",
      }
    }

    return Move { kind, transfer }
  }

  none
}

// A basic strike can stand wherever a step can.
pub fn Vocabulary.find(self, word: Str) -> Step {
  if basic_strike(word) is some(move) { return [Part { move }] }
  @steps.get(word)
    else fail Mistake { message: "'{word}' isn't a basic strike, or a step that's defined above" }
}

// `words` are basic strikes and earlier steps, and "other" puts the next one on the other foot.
pub fn Vocabulary.define(edit self, name: Str, words: [Str]) {
  check_name(name)
  if basic_strike(name) is not none or @steps.has(name) {
    fail Mistake { message: "there's already a strike or a step called '{name}'" }
  }

  var parts = List<Part>(), is_other = false
  for word in words {
    if word == "other" {
      is_other = not is_other
      continue
    }

    for part in @find(word) {
      parts.push(Part { ..part, is_other: part.is_other != is_other })
    }

    is_other = false
    if parts.size > max_strikes { fail too_many_strikes() }
  }

  if parts.is_empty() or is_other { fail Mistake { message: "expected a strike at the end" } }
  @steps[name] = parts
}

pub fn too_many_strikes() -> Mistake {
  Mistake { message: "this makes more than {max_strikes.with_commas()} strikes" }
}

pub fn Part.foot(self, own: Foot) -> Foot {
  if @is_other { own.other() } else { own }
}
