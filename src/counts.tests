fn spelled(text: Str, current: Beat = 0) -> Text {
  parse(text, current).counts.map(count => "{count.beat}{count.syllable()}").join(" ")
}

test "syllables lead into a word's first number, and follow the others" {
  expect spelled("&1 &3") == "0& 1 2& 3"
  expect spelled("1&3") == "1 1& 3"
  expect spelled("&a1e&a2") == "0& 0a 1 1e 1& 1a 2"
  expect spelled("&0&1") == "-1& 0 0& 1"
  expect spelled("12 1triplet") == "12 1 1trip 1let"
}

test "a word with no number follows the latest beat" {
  expect spelled("& 7 trip let", current: 4) == "4& 7 7trip 7let"
}

test "each syllable is its fraction of a beat" {
  fractions = parse("e & a trip let", 0).counts.map(count => (count.part, count.parts))
  expect fractions == [(1, 4), (1, 2), (3, 4), (1, 3), (2, 3)]
}

test "any fraction can be written out" {
  expect spelled("1(2/5)(4/8) (999/1000)3") == "1 1(2/5) 1& 2(999/1000) 3"
}

test "a line knows the beats that it numbers" {
  expect parse("&3 &4&", 0) is Counted { first: 3, last: 4, .. }
  expect parse("&a", 6) is Counted { first: 6, last: 6, .. }
}

test "other words are refused" {
  word = each("x", "1+", "-1", "(0/4)", "(4/4)", "(1/0)", "(1/1001)", "(1/2", "1000001", "é")
  expect parse(word, 0) fails BadCount { .. }
  expect parse("&99999999999999999999", 0) fails BadCount { .. }
}

test "a count reads back as it's spelled" (count: Count) {
  [back] = parse(if count.part == 0 { "1" } else { count.syllable() }, 1).counts else panic("one")
  expect back.part * count.parts == count.part * back.parts
}
