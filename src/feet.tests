import ./routine

const definitions = """
  step shuffle = brush spank
  step flap = brush ball!
  step ball-change = ball! other ball!
  step hop-shuffle = other hop! shuffle

  """

// Returns the foot of each strike, with a space between steps.
fn feet(lines: Str, phrase: Str = "") -> Text {
  var letters = ""
  for strike in routine.parse("{definitions}phrase p\n{phrase}\nroutine\n{lines}").dance.strikes {
    if not strike.source.step.is_empty() { letters.add(" ") }
    letters.add(strike.foot.letter)
  }

  letters.trim()
}

test "steps that take the weight alternate, and others stay on one foot" {
  expect feet("&1 &2 &3: flap flap flap") == "RR LL RR"
  expect feet("&1 &2 &3 &4: shuffle shuffle ball-change shuffle") == "RR RR RL RR"
}

test "hops and drops go to the standing foot" {
  expect feet("&1 2 3 &4: flap heel-drop hop! flap") == "RR R R LL"
  expect feet("&1 2&3 4: flap hop-shuffle ball!") == "RR RLL L"
}

test "from both feet, the one that came down first moves next" {
  expect feet("1 2 &3: ball! ball+ shuffle") == "R L RR"
  expect feet("1 2 3 &4: ball! ball! ball+ shuffle") == "R L R LL"
}

test "in the air, the foot that stood alone still counts as the standing one" {
  expect feet("1 &2: L toe R hop flap") == "L R LL"
}

test "an impossible strike doesn't change the feet after it" {
  expect feet("1 2 &3: R ball! L hop! flap") == "R L LL"
}

test "a hop only frees the feet if it's landed in time, even by a later line" {
  expect feet("1&: hop L spank brush\n2: ball!") == "L L R R"
  expect feet("1&: hop L spank brush\n3: ball!") == "L L L L"
}

test "a phrase's last hop counts as landed, if what follows the phrase could land it" {
  expect feet("p\n2: ball!", phrase: "1&: hop L spank brush") == "L L R R"
  expect feet("p\n3: ball!", phrase: "1 2: hop L spank brush") == "L L L L"
  expect feet("1&: hop L spank brush") == "L L L"
}
