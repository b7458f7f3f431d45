import ./drawn { DrawnRoutine, swung, ticks_per_beat }
import ./plans { Bars, Plan, Refusal, Tempos }
import ./read_back { number_after, symbols_in }
import ./routine { BarSize }
import ./tracks { track_of }
import ./weight

fn svg_of(text: Str, plan: Plan = Plan {}) -> Text {
  var bytes = List<u8>()
  write(track_of(text, plan), piece => bytes.extend(piece))
  bytes.into_text() else panic("an SVG is text")
}

test "strikes are in their foot's lane, where they're heard" {
  svg = svg_of("swing 3:1\nroutine\n1&2: ball! brush ball!")
  expect svg.contains("class='strike R takes' transform='translate(70 134)'")
  expect svg.contains("class='strike L' transform='translate(175 92)'")
  expect svg.contains("<rect class='R' x='70' y='119' width='140' height='30'/>")
  expect not svg.contains("class='strike bad")
}

test "two feet on one moment have one label, however they're spelled" {
  svg = svg_of("swing 2:1\nroutine\n1 (3/6) (6/12): rest R toe L toe")
  expect svg.count("class='count'") == 1 and svg.contains("x='140' y='62'>(3/6)<")
}

test "an impossible strike is marked and explained" {
  svg = svg_of("routine\n1 &10: ball! R brush toe")
  expect svg.count("class='strike bad") == 1
  expect svg.contains("Bar 2, count 1&amp;: the right foot")
}

test "the picture marks just the impossible strikes" (drawn_routine: DrawnRoutine, size: BarSize) {
  written = drawn_routine.written() else return
  text = "counts {size}\n{written.text}"
  dance = weight.follow(routine.parse(text).dance.strikes)
  svg = svg_of(text)
  symbols = symbols_in(svg)
  expect symbols.size == dance.size
  var notes = List<Text>()
  for at, note in written.score.notes {
    symbol = symbols[at]
    beats = note.tick.floor_div(ticks_per_beat) - 1 - (symbol.bar - 1) * size
    x = 70 + 140 * beats + 140 * swung(note.tick.floor_mod(ticks_per_beat)) / ticks_per_beat
    expect 0 <= beats < size
    expect symbol.x == x and symbol.lane == if note.is_left { 92 } else { 134 }

    is_impossible = dance[at].fault is not none
    expect symbol.color == if is_impossible { "bad" } else if note.is_left { "L" } else { "R" }
    expect symbol.is_crossed == is_impossible
    if is_impossible { notes.push("{symbol.bar}, count {beats + 1}") }
  }

  shown = svg.split_text(">× Bar ").list()
  expect shown.size == notes.size + 1
  for at, note in notes { expect shown[at + 1].starts_with(note) }
}

test "every bar is drawn, from a pickup to a closing rest" {
  svg = svg_of("counts 2\nroutine\n&1: toe toe\n5: rest")
  expect svg.count(">bar ") == 4 and svg.contains(">bar 0<") and svg.contains(">bar 3<")
  expect svg.count("<circle") == 2
}

test "names can't add markup" {
  svg = svg_of("title <script>\nstep <b> = toe\nphrase <i>\n1: <b>\nroutine\n<i>")
  expect not svg.contains(each("<script", "<b>", "<i>"))
}

test "a character that XML forbids doesn't spoil the picture" {
  odd = each("\u{fffe}", "\u{ffff}", "\u{1}")
  svg = svg_of("title a{odd}\nstep b{odd} = toe\nphrase c{odd}\n1: b{odd}\nroutine\nc{odd}")
  expect not svg.contains(odd) and svg.count("\u{fffd}") == 3
}

test "chosen bars are drawn with their pickup, from the weight that they start on" {
  text = "counts 2\nroutine\n1 &5: ball! toe toe\n7: toe"
  svg = svg_of(text, Plan { bars: Bars { first: 3, last: 3 } })
  expect svg.contains(">2 counts at 120 a minute, straight. Every strike can be danced.<")
  expect svg.contains(">bar 3, starting weight R<")
  expect svg.count("<circle") == 2 and svg.count("<rect class='R' x='70'") == 2
  expect svg.count("<rect class='L'") == 0
  expect svg.contains(">bar 2<") and svg.contains(">bar 3<") and not svg.contains(">bar 4<")
}

test "each pass is labeled, and drawn on the routine's own counts, below its pickup" {
  svg = svg_of("counts 4\nroutine\n&1 3: brush ball! rest", Plan { passes: 2 })
  [_, first, second] = svg.split_text(">pass ").list() else panic("there are two passes")
  for (number, pass) in [(1, first), (2, second)] {
    [label, pickup, bar] = pass.split_text(">bar ").list() else panic("there are two bars")
    expect label.starts_with("{number}<") and pickup.starts_with("0<") and bar.starts_with("1<")
    expect pickup.contains(">pickup into pass {number}<") and not bar.contains("pickup")
    expect pickup.contains("translate(560 134)") and bar.contains("translate(70 134)")
  }

  expect first.count("class='strike bad") == 0 and second.count("class='strike bad") == 2
  expect svg.contains("× Pass 2, bar 0, count 4&amp;: the right foot can&#39;t brush")
}

test "a pass's weight is shaded until the next one's pickup takes over" {
  svg = svg_of("counts 4\nroutine\n&1 3: ball! ball! rest", Plan { passes: 2 })
  (first, some(second)) = svg.cut_text(">pass 2<") else panic("there are two passes")
  expect first.contains("<rect class='L' x='70' y='77' width='350'")
  expect second.cut_text(">bar 1<").0.split_text("<rect ").list()[1..].map(rect => rect.cut('/').0)
    == ["class='R' x='560' y='119' width='70' height='30'"]
}

test "a mirrored pass says so" {
  svg = svg_of("routine\n1: ball!", Plan { passes: 3, alternates: true })
  expect svg.contains(">pass 2, mirrored<") and svg.count("mirrored") == 1
}

test "the picture lists the tempos, and is wide enough for them" {
  svg = svg_of("counts 2\nroutine\n1: toe", Plan { tempos: Tempos { list: List.filled(20, 100) } })
  expect svg.contains(">1 count at {"100, ".repeat(19)}100 a minute")
    and svg.contains("width='1099'")
}

const crowded = """
  title Intermediate adults, spring term: time steps and the Shim Sham break
  counts 4
  swing 2:1
  routine
    1&a2: ball! heel-drop toe-drop heel-drop
  """

test "three names that are close together each have a line" {
  names = svg_of(crowded).split_text("<text class='step'").list()[2..]
  expect names.map(name => number_after(name, " x='")) == [153, 176, 200]
  expect Set.of(names.map(name => number_after(name, " y='"))).size == 3
}

test "the picture is wide enough for a long title" {
  // In DejaVu Sans Bold, this title is 964 pixels wide, and it starts 14 in.
  expect number_after(svg_of(crowded), " width='") >= 14 + 964
}

// Letters that generated names are made of, with their real widths in DejaVu Sans, which is among
// the widest fonts that a viewer may choose. These are in hundredths of the font's size.
table Letter | spelling: Str | regular: Int | bold: Int {
  thin       | "i"           | 28           | 35
  round      | "o"           | 62           | 69
  capital    | "O"           | 79           | 86
  wide       | "W"           | 99           | 111
  cyrillic   | "Щ"           | 110          | 133
  emoji      | "👞"          | 125          | 125
}

type Length = Int where 0 <= it <= 60
data Run { letter: Letter, length: Length }

fn Run.text(self) -> Text { @letter.spelling.repeat(@length) }

// A piece of text in the picture, and the box that it covers. `start` is where it's anchored.
data Words { class: Text, text: Text, start: Int, left: Int, right: Int, top: Int, bottom: Int }

fn Words.is_name(self) -> Bool {
  @class == "step"
    or (@class == "phrase" and @text is not "L" | "R" and not @text.starts_with("pass "))
}

fn Words.touches(self, other: Words) -> Bool {
  @left < other.right and other.left < @right and @top < other.bottom and other.top < @bottom
}

// The size and the weight of each class in picture-style.html.
table font_of(class: Str) -> (Int, Bool) {
  "title"  => (24, true)
  "beat"   => (15, true)
  "phrase" => (13, true)
  "count"  => (11, false)
  else     => (12, false)
}

// Reads every label. A letter that isn't in the table is taken to be half as wide as it's high.
fn words_in(svg: Str) -> List<Words> {
  var found = List<Words>()
  for line in svg.lines() {
    shift = if line.starts_with("<g ") { number_after(line, "translate(0 ") } else { 0 }
    for element in line.split_text("<text class='").list()[1..] {
      class = element.cut('\'').0
      escaped = element.cut('>').1 else panic("it has text")
      text = escaped.cut('<').0.replace("&amp;", "&").replace("&#39;", "'")
      (size, is_bold) = font_of(class)
      hundredths = text.char_list().sum(char => {
        letter = Letter.all.first_where(each => each.spelling == "{char}") else return 50
        if is_bold { letter.bold } else { letter.regular }
      })

      width = hundredths * size / 100
      start = number_after(element, " x='")
      left = if class is "beat" | "count" { start - width / 2 } else { start }
      y = shift + number_after(element, " y='")
      found.push(Words {
        class,
        text,
        start,
        left,
        right: left + width,
        top: y - size,
        bottom: y + size / 4,
      })
    }
  }

  found
}

fn Words.is_inside(self, svg: Str) -> Bool {
  0 <= @left
    and @right <= number_after(svg, " width='")
    and 0 <= @top
    and @bottom <= number_after(svg, " height='")
}

test "every name is whole, inside the picture, clear of all else and above its strike" (
  drawn_routine: DrawnRoutine,
  size: BarSize,
  step: Run,
  phrase: Run,
  is_looped: Bool,
) {
  written = drawn_routine.written() else return
  text = "counts {size}\n{written.text}"
    .replace("flap", "flap{step.text()}")
    .replace("p0", "p0{phrase.text()}")
    .replace("p1", "p1{phrase.text()}")
  plan = Plan { passes: if is_looped { 2 } else { 1 }, alternates: true }

  // practice.tests has a model of which loops are refused.
  track = track_of(text, plan) catch Refusal(_) { return }
  svg = svg_of(text, plan)
  all = words_in(svg)
  symbols = symbols_in(svg)
  for class in ["step", "phrase"] {
    var expected = List<(Text, Int, Int)>()
    for at, judged in track.dance {
      name = if class == "step" {
        judged.strike.source.step
      } else {
        sheet.heading(track, at) else ""
      }

      if not name.is_empty() { expected.push((name, symbols[at].x, symbols[at].y)) }
    }

    names = all.filter(words => words.is_name() and words.class == class)
    expect names.size == expected.size
    for at, name in names {
      (whole, x, y) = expected[at]
      expect name.text == whole and name.start == x - 10 and name.is_inside(svg)
      expect all.count(other => other.touches(name)) == 1

      // It's above its own strike, and below every strike of the rows before.
      expect name.bottom < y - 21
      expect symbols.all(other => other.y >= y - 42 or other.y + 22 < name.top)
    }
  }
}

test "all the words are inside the picture, and the title is whole" (
  drawn_routine: DrawnRoutine,
  size: BarSize,
  title: List<Run>,
) {
  written = drawn_routine.written() else return
  whole = "No.{title.map(run => run.text()).join("")}"
  svg = svg_of("title {whole}\ncounts {size}\n{written.text}")
  all = words_in(svg)
  expect all.filter(words => words.class == "title").map(words => words.text) == [whole]
  for words in all { expect words.is_inside(svg) }
}
