import ./steps { Vocabulary }

fn Arrangement.add(edit self, counted: Str, words: Str, times: Times = 1) {
  var known = Vocabulary.new()
  known.define("flap", ["brush", "ball!"])
  known.define("pullback", ["hop", "spank", "ball!"])
  known.define("jump", ["hop", "ball+", "other", "ball+"])
  items = words.words()
    .map(word => if word == "rest" { Item.rest } else { Item.step(word, known.find(word), none) })
  @add_steps(counts.parse(counted, @beats, is_swung: false), items, times, 1)
}

fn danced(phrase: Phrase) -> Text {
  phrase.strikes.map(strike => "{strike.count.spelling()}{strike.foot.letter}").join(" ")
}

fn arranged(counted: Str, words: Str, times: Times = 1) -> Phrase {
  var arrangement = Arrangement.new("test")
  arrangement.add(counted, words, times)
  arrangement.finish()
}

test "a repeated line moves on by its own length, and infers its feet again" {
  expect danced(arranged("&1", "flap", 3)) == "0&R 1R 1&L 2L 2&R 3R"
  expect danced(arranged("&1 2", "flap rest", 2)) == "0&R 1R 2&L 3L"
  expect arranged("&1 2", "flap rest", 2).beats == 4
}

test "a takeoff shares the count of the sound after it" {
  expect danced(arranged("&1 a2", "flap pullback")) == "0&R 1R 1aR 1aR 2R"
  expect arranged("1", "toe hop") fails Mistake { .. }
}

test "counts have to match the sounds, and go forward" {
  expect arranged("1", "flap") fails Mistake {
    message: "this line has 1 count, but its steps take 2",
  }

  expect arranged("2 1", "flap") fails Mistake { message: "the counts go back from 2 to 1" }
  expect arranged("&1&", "flap toe", 2) fails Mistake {
    message: "this starts on 1&, but there's already a strike on 1&",
  }
}

test "a line with several mistakes is refused for where it starts, and then for its size" {
  // The first three lines go back within themselves too, and have too many counts.
  (counted, words, message) = each(
    ("1 5 4", "toe", "this goes back to 1, but the next unused count is 3"),
    (
      "& 5 4",
      "toe",
      "'&' could follow 2 or lead into 5, so join it to its number, or give it its own line",
    ),
    ("5 4", "toe", "this line has 2 counts, but its steps take 1"),
    ("5 4", "toe toe", "the counts go back from 5 to 4"),
  )
  var routine = Arrangement.new("")
  routine.add("2", "rest")
  refusal = {
    routine.add(counted, words)
    "accepted"
  } catch Mistake(e) {
    e.message
  }

  expect refusal == message
}

test "a phrase keeps its feet, and the steps after it follow its weight" {
  flap = arranged("&1 2", "flap rest")
  var routine = Arrangement.new("")
  routine.add_phrase(flap, 2)
  routine.add_phrase(flap.mirrored(), 1)
  routine.add("7", "toe")
  expect danced(routine.finish()) == "0&R 1R 2&R 3R 4&L 5L 7R"
}

test "a pickup can't overlap the phrase before it" {
  var routine = Arrangement.new("")
  expect routine.add_phrase(arranged("&1a", "flap toe"), 2) fails Mistake { .. }
}

test "repeats can't go past the last count" {
  expect arranged("999999", "toe", 2).beats == 1_000_000
  expect arranged("999999", "toe", 3) fails Mistake { message: "this goes past 1,000,000 counts" }
  var routine = Arrangement.new("")
  expect routine.add_phrase(arranged("600000", "rest"), 2) fails Mistake { .. }
}
