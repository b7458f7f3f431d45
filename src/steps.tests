fn vocabulary() -> Vocabulary {
  var known = Vocabulary.new()
  known.define("flap", ["brush", "ball!"])
  known.define("ball-change", ["ball!", "other", "ball!"])
  known.define("change-back", ["other", "ball-change"])
  known
}

test "other turns a whole step around" {
  expect vocabulary().find("change-back").map(part => part.is_other) == [true, false]
}

test "bad definitions are refused" {
  var known = vocabulary()
  expect known.define(each("flap", "heel", "R", "rest", "x2", "a!"), ["toe"]) fails Mistake { .. }
  expect known.define("new", [each("new", "other", "brush!", "hop+", "flap!")]) fails Mistake { .. }
  expect known.define("new", []) fails Mistake { .. }
}

test "steps can't double without limit" {
  var known = Vocabulary.new()
  known.define("s0", ["toe"])
  for n in 0..19 {
    half = "s{n}"
    known.define("s{n + 1}", [half, half])
  }

  expect known.define("s20", ["s19", "s19"]) fails Mistake { .. }
}
