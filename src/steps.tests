fn vocabulary() -> Vocabulary {
  var known = Vocabulary.new()
  known.define("shuffle", ["brush", "spank"])
  known.define("flap", ["brush", "ball!"])
  known.define("ball-change", ["ball!", "other", "ball!"])
  known.define("hop-shuffle", ["other", "hop!", "shuffle"])
  known.define("change-back", ["other", "ball-change"])
  known
}

// Returns the foot of each strike, with a space between steps.
fn feet(line: Str) -> Text {
  known = vocabulary()
  var footing = Footing {}, letters = ""
  for word in line.words() {
    step = known.find(word)
    own = footing.choose(step)
    for part in step {
      letters.add(part.foot(own).letter)
      footing.advance(part.foot(own), part.move)
    }

    letters.add(" ")
  }

  letters.trim()
}

test "steps that take the weight alternate, and others stay on one foot" {
  expect feet("flap flap flap") == "RR LL RR"
  expect feet("shuffle shuffle ball-change shuffle") == "RR RR RL RR"
}

test "hops and drops go to the standing foot" {
  expect feet("flap heel-drop hop! flap") == "RR R R LL"
  expect feet("flap hop-shuffle ball!") == "RR RLL L"
}

test "from both feet, the one that came down first moves next" {
  expect feet("ball! ball+ shuffle") == "R L RR"
  expect feet("ball! ball! ball+ shuffle") == "R L R LL"
}

test "in the air, the foot that stood alone still counts as the standing one" {
  var footing = Footing {}
  footing.advance(:left, Move { kind: :toe })
  footing.advance(:right, Move { kind: :hop })
  expect footing.choose(vocabulary().find("flap")) == :left
}

test "an impossible strike doesn't change the feet after it" {
  var footing = Footing {}
  footing.advance(:right, Move { kind: :ball, transfer: :whole })
  footing.advance(:left, Move { kind: :hop, transfer: :whole })
  expect footing.choose(vocabulary().find("flap")) == :left
}

test "other turns a whole step around" {
  expect vocabulary().find("change-back").map(part => part.is_other) == [true, false]
}

test "bad definitions are refused" {
  var known = vocabulary()
  expect known.define(each("flap", "heel", "R", "rest", "x2", "a!"), ["toe"]) fails Mistake { .. }
  expect known.define("new", [each("new", "other", "brush!", "hop+", "flap!")]) fails Mistake { .. }
  expect known.define("new", []) fails Mistake { .. }
}

test "steps can't double without limit" {
  var known = Vocabulary.new()
  known.define("s0", ["toe"])
  for n in 0..19 {
    half = "s{n}"
    known.define("s{n + 1}", [half, half])
  }

  expect known.define("s20", ["s19", "s19"]) fails Mistake { .. }
}
