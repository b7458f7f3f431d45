test "a mirrored flap is on the other foot" {
  brush = Strike { count: Count { beat: 1 }, foot: :right, move: Move { kind: :brush } }
  ball = Strike { ..brush, count: Count { beat: 2 }, move: Move { kind: :ball, transfer: :whole } }
  mirrored = Phrase { beats: 2, strikes: [brush, ball] }.mirrored()
  expect mirrored.strikes.map(each => "{each.foot.letter} {each.move.spelling()}").join(", ")
    == "L brush, L ball!"
}

test "a brush can't take weight" {
  expect not can_transfer(each(Kind.brush, :spank, :scuff).motion, each(:half, :whole))
}
