fn frames(text: Str, timing: Timing) -> List<Int> {
  counts.parse(text, 0, is_swung: not timing.swing.is_straight()).counts
    .map(count => timing.frame(count, 1))
}

test "straight counts divide the beat evenly" {
  expect frames("1e&a2triplet3", Timing { tempo: 60 })
    == [0, 11_025, 22_050, 33_075, 44_100, 58_800, 73_500, 88_200]
}

test "swing moves e, & and a, but not the beat or its triplets" {
  expect frames("1e&a2triplet3", Timing { tempo: 60, swing: Swing { before: 2, after: 1 } })
    == [0, 14_700, 29_400, 36_750, 44_100, 58_800, 73_500, 88_200]
}

test "swing moves eighths, but not fifths or sixths" {
  timing = Timing { tempo: 60, swing: Swing { before: 2, after: 1 } }
  expect frames("1(1/8)(5/8)(7/8)", timing) == [0, 7350, 33_075, 40_425]
  expect frames("1(1/6)(1/5)(4/5)(5/6)", timing) == [0, 7350, 8820, 35_280, 36_750]

  // A fraction swings by its bottom number, as it's written.
  expect frames("1(2/8)(2/4)(6/8)", timing) == frames("1e&a", timing)
  expect frames("1(3/12)(3/6)(9/12)", timing) == [0, 11_025, 22_050, 33_075]
}

test "a tempo whose beat isn't a whole number of frames doesn't drift" {
  // 137 beats are exactly a minute, though one is 19,313.87 frames.
  expect frames("2 138 13701", Timing { tempo: 137 }) == [19_314, 2_646_000, 264_600_000]
}

test "the last count at the slowest tempo doesn't overflow" {
  timing = Timing { tempo: 1, swing: Swing { before: 100, after: 100 } }
  expect timing.frame(Count { beat: 1_000_000, part: 511, parts: 512 }, -100) == 2_646_267_240_832
  expect timing.frame(Count { beat: 2_000_000, part: 511, parts: 512 }, -100) == 5_292_267_240_832
}

test "swing keeps halved counts in order" (swing: Swing) {
  for part in 0..15 {
    early = Count { beat: 1, part, parts: 16 }
    expect swing.is_heard_before(early, Count { ..early, part: part + 1 })
  }
}

test "swing can carry an & past a triplet" {
  half = Count { beat: 1, part: 1, parts: 2 }
  two_thirds = Count { beat: 1, part: 2, parts: 3 }
  expect Swing { before: 3, after: 2 }.is_heard_before(half, two_thirds)
  expect not Swing { before: 2, after: 1 }.is_heard_before(half, two_thirds)
}
