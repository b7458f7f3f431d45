fn read_straight(text: Str, current: Beat = 0) -> Counted { parse(text, current, is_swung: false) }

fn spelled(text: Str, current: Beat = 0) -> Text {
  read_straight(text, current).counts.map(count => "{count.beat}{count.syllable()}").join(" ")
}

test "syllables lead into a word's first number, and follow the others" {
  expect spelled("&1 &3") == "0& 1 2& 3"
  expect spelled("1&3") == "1 1& 3"
  expect spelled("&a1e&a2") == "0& 0a 1 1e 1& 1a 2"
  expect spelled("&0&1") == "-1& 0 0& 1"
  expect spelled("12 1triplet") == "12 1 1trip 1let"
}

test "a word with no number follows the latest beat" {
  expect spelled("& 7 trip let", current: 4) == "4& 7 7trip 7let"
}

test "each syllable is its fraction of a beat" {
  fractions = read_straight("e & a trip let").counts.map(count => (count.part, count.parts))
  expect fractions == [(1, 4), (1, 2), (3, 4), (1, 3), (2, 3)]
}

test "any fraction can be written out" {
  expect spelled("1(2/5)(4/8) (999/1000)3") == "1 1(2/5) 1& 2(999/1000) 3"
}

test "a line knows the beats that it numbers" {
  expect read_straight("&3 &4&") is Counted { first_number: 3, last_number: 4, .. }
  expect read_straight("&a", 6) is Counted { first_number: 6, last_number: 6, .. }
}

test "other words are refused" {
  word = each("x", "1+", "-1", "(0/4)", "(4/4)", "(1/0)", "(1/1001)", "(1/2", "1000001", "é")
  expect read_straight(word) fails BadCount { .. }
  expect read_straight("&99999999999999999999") fails BadCount { .. }
}

test "a count reads back as it's spelled" (count: Count) {
  [back] =
    read_straight(if count.part == 0 { "1" } else { count.syllable() }, 1).counts else panic("one")
  expect back.part * count.parts == count.part * back.parts
}
