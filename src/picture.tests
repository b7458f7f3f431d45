import ./routine
import ./weight

fn drawn(text: Str) -> Text {
  read = routine.parse(text)
  var bytes = List<u8>()
  write(read, weight.follow(read.dance.strikes), piece => bytes.extend(piece))
  bytes.into_text() else panic("an SVG is text")
}

test "strikes are in their foot's lane, where they're heard" {
  svg = drawn("swing 3:1\nroutine\n1&2: ball! brush ball!")
  expect svg.contains("class='strike R takes' transform='translate(70 134)'")
  expect svg.contains("class='strike L' transform='translate(175 92)'")
  expect svg.contains("<rect class='R' x='70' y='119' width='140' height='30'/>")
  expect not svg.contains("class='strike bad")
}

test "an impossible strike is marked and explained" {
  svg = drawn("routine\n1 &10: ball! R brush toe")
  expect svg.count("class='strike bad") == 1
  expect svg.contains("Bar 2, count 1&amp;: the right foot")
}

test "every bar is drawn, from a pickup to a closing rest" {
  svg = drawn("counts 2\nroutine\n&1: toe toe\n5: rest")
  expect svg.count(">bar ") == 4 and svg.contains(">bar 0<") and svg.contains(">bar 3<")
  expect svg.count("<circle") == 2
}

test "names can't add markup" {
  svg = drawn("title <script>\nstep <b> = toe\nphrase <i>\n1: <b>\nroutine\n<i>")
  expect not svg.contains(each("<script", "<b>", "<i>"))
}

test "a character that XML forbids doesn't spoil the picture" {
  odd = each("\u{fffe}", "\u{ffff}", "\u{1}")
  svg = drawn("title a{odd}\nstep b{odd} = toe\nphrase c{odd}\n1: b{odd}\nroutine\nc{odd}")
  expect not svg.contains(odd) and svg.count("\u{fffd}") == 3
}
