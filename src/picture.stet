// The count sheet, as an SVG picture. Each bar is a row, with a lane for each foot.
import markup
import printf
import ./practice { Track, bar_of, number_of }
import ./routine { Routine }
import ./sheet
import ./strikes { Foot, Kind }
import ./weight { Judged, Weight }

const beat_width = 140
const margin = 70
const header_height = 130
const line_height = 20
const bar_height = 180

const style: Html = embed "picture-style.html"

table initials(kind: Kind) -> Str {
  :brush     => "br"
  :spank     => "sp"
  :scuff     => "sc"
  :toe       => "T"
  :ball      => "B"
  :heel      => "H"
  :stamp     => "St"
  :heel_drop => "Hd"
  :toe_drop  => "Td"
  :hop       => "ho"
}

// The distance from the top of a bar to the middle of a foot's lane.
fn lane(foot: Foot) -> Int {
  if foot == :left { 92 } else { 134 }
}

// Strikes are placed where they're heard, so swing shows.
fn position(routine: Routine, judged: Judged) -> Int {
  count = judged.strike.count
  offset = routine.timing.swing.offset(count)
  beats = number_of(count.beat, routine.bar_size) - 1
  margin + beats * beat_width + beat_width * offset.part / offset.parts
}

// XML forbids control characters, and U+FFFE and U+FFFF as well. All of the routine's own words
// come through here, which is quicker than having `Html.xml` search the whole picture.
fn label(class: Str, x: Int, y: Int, words: Str) -> Html {
  var safe = printf.replace_control_chars(words)
  if not safe.is_ascii() {
    safe = safe.replace("\u{fffe}", "\u{fffd}").replace("\u{ffff}", "\u{fffd}")
  }

  "<text class='{class}' x='{x}' y='{y}'>{safe}</text>"
}

// Shades the lane of each foot that has weight on it, half as thickly if they share it.
fn weight_bands(weight: Weight, from: Int, to: Int) -> List<Html> {
  var bands = List<Html>()
  for foot in Foot.all {
    if to == from or (weight != :on(foot) and weight != :both) { continue }
    height = if weight == :both { 14 } else { 30 }
    y = lane(foot) - height / 2
    bands.push(
      "<rect class='{foot.letter}' x='{from}' y='{y}' width='{to - from}' height='{height}'/>"
    )
  }

  bands
}

fn symbol(judged: Judged, x: Int) -> Html {
  claim result.text().starts_with("<g class='strike bad") == (judged.fault is not none)

  move = judged.strike.move
  foot = judged.strike.foot
  color = if judged.fault is none { foot.letter } else { "bad" }
  fill = if move.transfer == :nothing { "" } else { " takes" }
  shape: Html = if move.is_takeoff() {
    "<path d='M-7 -14l7 -7l7 7'/>"
  } else {
    "<circle r='11'/><text y='3.5'>{initials(move.kind)}</text>"
  }

  cross: Html = if judged.fault is none { "" } else { "<path d='M-4 14l8 8m0 -8l-8 8'/>" }
  "<g class='strike {color}{fill}' transform='translate({x} {lane(foot)})'>{shape}{cross}</g>"
}

// Draws the bar that holds `track.dance[from..to]`.
fn draw_bar(track: Track, bar: Int, from: Int, to: Int) -> List<Html> {
  Track { routine, dance, .. } = track
  end = margin + routine.bar_size * beat_width
  var grid = List<Html>(), marks = List<Html>()
  grid.push(label("quiet", 14, 62, "bar {bar}"))
  for foot in Foot.all {
    grid.push(label("phrase", 26, lane(foot) + 4, foot.letter))
    grid.push("<line x1='{margin}' x2='{end}' y1='{lane(foot)}' y2='{lane(foot)}'/>")
  }

  for beat in 0..routine.bar_size {
    x = margin + beat * beat_width
    grid.push(label("beat", x, 62, "{beat + 1}"))
    grid.push("<line x1='{x}' x2='{x}' y1='70' y2='156'/>")
  }

  var weight = if from == 0 { track.starting_weight } else { dance[from - 1].weight_after }
  var band_start = margin, name_end = 0
  for at in from..to {
    judged = dance[at]
    strike = judged.strike
    x = position(routine, judged)
    if judged.weight_after != weight {
      grid.append(weight_bands(weight, band_start, x))
      weight = judged.weight_after
      band_start = x
    }

    if sheet.heading(track, at) is some(name) { marks.push(label("phrase", x - 10, 10, name)) }
    if not strike.source.step.is_empty() {
      // A name that would run into the one before it goes a line higher.
      is_crowded = x < name_end
      marks.push(label("step", x - 10, if is_crowded { 26 } else { 40 }, strike.source.step))
      if not is_crowded { name_end = x + 7 * strike.source.step.char_count() }
    }

    is_new_count = at == from or dance[at - 1].strike.count != strike.count
    if is_new_count and strike.count.part != 0 {
      marks.push(label("count", x, 62, strike.count.syllable()))
    }

    marks.push(symbol(judged, x))
  }

  grid + weight_bands(weight, band_start, end) + marks
}

// The line that names the bars moves everything below it down.
fn bars_line_height(track: Track) -> Int {
  if track.plan.bars is none { 0 } else { line_height }
}

fn draw_header(track: Track) -> List<Html> {
  Track { routine, dance, .. } = track
  key = Kind.all.map(kind => "{initials(kind)} {kind.word}").join(" · ")
  var labels: List<Html> = [
    label("title", 14, 36, if routine.title.is_empty() { "Count sheet" } else { routine.title }),
    label("summary", 14, 58, "{sheet.subtitle(track)}. {sheet.verdict(dance)}"),
  ]

  if sheet.bars_line(track) is some(line) {
    labels.push(label("summary", 14, 58 + line_height, line))
  }

  labels + [
    label("quiet", 14, 82 + bars_line_height(track), key),
    label(
      "quiet",
      14,
      100 + bars_line_height(track),
      "A filled strike takes weight, a shaded foot bears it, ^ leaves the floor, and × can't be danced.",
    ),
  ]
}

pub fn write<E>(track: Track, add: fn([u8]) fails E) {
  Track { routine, dance, .. } = track
  size = routine.bar_size
  first_bar = bar_of(track.first_beat(), size)
  last_bar = bar_of(track.all_passes().end() - 1, size)
  bars_top = header_height + bars_line_height(track)
  notes_top = bars_top + (last_bar - first_bar + 1) * bar_height
  width = max(2 * margin + size * beat_width, 720)
  height = notes_top + sheet.count_faults(dance) * line_height + 10
  add(
    "<svg xmlns='http://www.w3.org/2000/svg' width='{width}' height='{height}' viewBox='0 0 {width} {height}'>\n"
  )
  top: Html = "{style}<rect width='100%' height='100%' fill='#fffdf8'/>{draw_header(track)}\n"
  add(top.text())

  var from = 0
  for bar in first_bar..=last_bar {
    to = dance.partition_point(judged => bar_of(judged.strike.count.beat, size) <= bar)
    y = bars_top + (bar - first_bar) * bar_height
    row: Html = "<g transform='translate(0 {y})'>{draw_bar(track, bar, from, to)}</g>\n"
    add(row.text())
    from = to
  }

  var y = notes_top
  for judged in dance {
    why = sheet.complaint(judged) else continue
    count = judged.strike.count
    place = "Bar {bar_of(count.beat, size)}, count {sheet.spoken(count, size)}"
    add(label("bad", 14, y + 10, "× {place}: {why}").text())
    y += line_height
  }

  add("</svg>\n")
}
