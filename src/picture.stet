// The count sheet, as an SVG picture. Each bar is a row, with a lane for each foot.
import markup
import printf
import ./counts { Count }
import ./lettering { Font, Names }
import ./practice { Track }
import ./routine { Routine }
import ./sections { bar_of }
import ./sheet
import ./strikes { Foot, Kind }
import ./weight { Judged, Weight }

const beat_width = 140
const margin = 70
const header_height = 130
const line_height = 20
const pass_label_height = 40
const bar_height = 180
const name_height = 16
const step_y = 40    // the lowest line of step names
const phrase_y = 10  // the lowest line of phrase names, unless the steps' lines push it up

const style: Html = embed "picture-style.html"

table initials(kind: Kind) -> Str {
  :brush     => "br"
  :spank     => "sp"
  :scuff     => "sc"
  :toe       => "T"
  :ball      => "B"
  :heel      => "H"
  :stamp     => "St"
  :heel_drop => "Hd"
  :toe_drop  => "Td"
  :hop       => "ho"
}

// The distance from the top of a bar to the middle of a foot's lane.
fn lane(foot: Foot) -> Int {
  if foot == :left { 92 } else { 134 }
}

// Strikes are placed where they're heard, so swing shows. A count in another bar is off the row.
fn position(routine: Routine, count: Count, bar: Int) -> Int {
  offset = routine.timing.swing.offset(count)
  beats = count.beat - 1 - (bar - 1) * routine.bar_size
  margin + beats * beat_width + beat_width * offset.part / offset.parts
}

// XML forbids control characters, and U+FFFE and U+FFFF as well. All of the routine's own words
// come through here, which is quicker than having `Html.xml` search the whole picture.
fn label(class: Str, x: Int, y: Int, words: Str) -> Html {
  var safe = printf.replace_control_chars(words)
  if not safe.is_ascii() {
    safe = safe.replace("\u{fffe}", "\u{fffd}").replace("\u{ffff}", "\u{fffd}")
  }

  "<text class='{class}' x='{x}' y='{y}'>{safe}</text>"
}

// Shades the lane of each foot that has weight on it, half as thickly if they share it.
fn weight_bands(weight: Weight, from: Int, to: Int) -> List<Html> {
  var bands = List<Html>()
  for foot in Foot.all {
    if to <= from or (weight != :on(foot) and weight != :both) { continue }
    height = if weight == :both { 14 } else { 30 }
    y = lane(foot) - height / 2
    bands.push(
      "<rect class='{foot.letter}' x='{from}' y='{y}' width='{to - from}' height='{height}'/>"
    )
  }

  bands
}

fn symbol(judged: Judged, x: Int) -> Html {
  claim result.text().starts_with("<g class='strike bad") == (judged.fault is not none)

  move = judged.strike.move
  foot = judged.strike.foot
  color = if judged.fault is none { foot.letter } else { "bad" }
  fill = if move.transfer == :nothing { "" } else { " takes" }
  shape: Html = if move.is_takeoff() {
    "<path d='M-7 -14l7 -7l7 7'/>"
  } else {
    "<circle r='11'/><text y='3.5'>{initials(move.kind)}</text>"
  }

  cross: Html = if judged.fault is none { "" } else { "<path d='M-4 14l8 8m0 -8l-8 8'/>" }
  "<g class='strike {color}{fill}' transform='translate({x} {lane(foot)})'>{shape}{cross}</g>"
}

// Returns where a pass's shading begins and ends in one of its bars. Each pass takes over from the
// one before at its first count or its pickup, so no moment's weight is shown twice.
fn shaded_span(track: Track, pass: Int, bar: Int) -> (Int, Int) {
  Track { routine, section, .. } = track
  end = margin + routine.bar_size * beat_width
  takeover = min(
    position(routine, track.own_count(0), bar),
    position(routine, Count { beat: section.first }, bar),
  )
  (
    if pass == 0 { margin } else { max(margin, takeover) },
    if pass == track.plan.passes - 1 {
      end
    } else {
      min(end, takeover + section.beats * beat_width)
    },
  )
}

// The bar of a pass that holds `track.dance[from..to]`.
data Row { pass: Int, bar: Int, from: Int, to: Int }

fn rows_of(track: Track) -> List<Row> {
  size = track.routine.bar_size
  var rows = List<Row>(), from = 0
  for pass in 0..track.plan.passes {
    pass_end = (pass + 1) * track.strikes_per_pass()
    for bar in bar_of(track.first_beat(), size)..=bar_of(track.section.end() - 1, size) {
      var to = from
      while to < pass_end and bar_of(track.own_count(to).beat, size) <= bar { to += 1 }
      rows.push(Row { pass, bar, from, to })
      from = to
    }
  }

  rows
}

// The names above a row's strikes. Those of the phrases are above those of the steps.
type Captions { steps: Names, phrases: Names }

fn Captions.of(track: Track, row: Row) -> Captions {
  var steps = Names.new(:plain), phrases = Names.new(:bold)
  for at in row.from..row.to {
    x = position(track.routine, track.own_count(at), row.bar) - 10
    step = track.dance[at].strike.source.step
    if not step.is_empty() { steps.add(step, x) }
    if sheet.heading(track, at) is some(name) { phrases.add(name, x) }
  }

  Captions { steps, phrases }
}

fn Captions.phrases_y(self) -> Int { min(phrase_y, step_y - @steps.lines * name_height) }

// Returns how much the row has to grow at its top.
fn Captions.headroom(self) -> Int {
  highest = @phrases_y() - (@phrases.lines - 1) * name_height
  max(phrase_y - highest, 0)
}

fn draw_names(names: Names, class: Str, y: Int) -> List<Html> {
  names.placed.map(name => label(class, name.x, y - name.line * name_height, name.words))
}

fn Captions.draw(self) -> List<Html> {
  draw_names(@phrases, "phrase", @phrases_y()) + draw_names(@steps, "step", step_y)
}

fn draw_bar(track: Track, row: Row) -> List<Html> {
  Track { routine, dance, .. } = track
  Row { pass, bar, from, to } = row
  end = margin + routine.bar_size * beat_width
  var grid = List<Html>(), marks = List<Html>()
  grid.push(label("quiet", 14, 62, "bar {bar}"))
  for foot in Foot.all {
    grid.push(label("phrase", 26, lane(foot) + 4, foot.letter))
    grid.push("<line x1='{margin}' x2='{end}' y1='{lane(foot)}' y2='{lane(foot)}'/>")
  }

  for beat in 0..routine.bar_size {
    x = margin + beat * beat_width
    grid.push(label("beat", x, 62, "{beat + 1}"))
    grid.push("<line x1='{x}' x2='{x}' y1='70' y2='156'/>")
  }

  if track.plan.passes > 1 and bar < bar_of(track.section.first, routine.bar_size) {
    grid.push(label("quiet", margin, 172, "pickup into pass {pass + 1}"))
  }

  (shade_from, shade_to) = shaded_span(track, pass, bar)
  var weight = if from == 0 { track.starting_weight } else { dance[from - 1].weight_after }
  var band_start = shade_from
  for at in from..to {
    judged = dance[at]
    strike = judged.strike
    x = position(routine, track.own_count(at), bar)
    if judged.weight_after != weight {
      grid.append(weight_bands(weight, band_start, x))
      weight = judged.weight_after
      band_start = x
    }

    is_new_count = at == from or not dance[at - 1].strike.count.is_with(strike.count)
    if is_new_count and strike.count.part != 0 {
      marks.push(label("count", x, 62, strike.count.syllable()))
    }

    marks.push(symbol(judged, x))
  }

  grid + weight_bands(weight, band_start, shade_to) + marks
}

fn draw_pass_label(track: Track, pass: Int, y: Int) -> Html {
  end = margin + track.routine.bar_size * beat_width
  name = "pass {pass + 1}{if track.plan.mirrors(pass) { ", mirrored" } else { "" }}"
  "<line x1='14' x2='{end}' y1='{y + 4}' y2='{y + 4}'/>{label("phrase", 14, y + 24, name)}\n"
}

// The line that names the bars moves everything below it down.
fn bars_line_height(track: Track) -> Int {
  if track.plan.bars is none { 0 } else { line_height }
}

fn summary(track: Track) -> Text { "{sheet.subtitle(track)}. {sheet.verdict(track.dance)}" }

fn draw_header(track: Track) -> List<Html> {
  routine = track.routine
  key = Kind.all.map(kind => "{initials(kind)} {kind.word}").join(" · ")
  var labels: List<Html> = [
    label("title", 14, 36, if routine.title.is_empty() { "Count sheet" } else { routine.title }),
    label("summary", 14, 58, summary(track)),
  ]

  if sheet.bars_line(track) is some(line) {
    labels.push(label("summary", 14, 58 + line_height, line))
  }

  labels + [
    label("quiet", 14, 82 + bars_line_height(track), key),
    label(
      "quiet",
      14,
      100 + bars_line_height(track),
      "A filled strike takes weight, a shaded foot bears it, ^ leaves the floor, and × can't be danced.",
    ),
  ]
}

// Explains each impossible strike.
fn notes_of(track: Track) -> List<Text> {
  size = track.routine.bar_size
  var notes = List<Text>()
  for at, judged in track.dance {
    why = sheet.complaint(judged) else continue
    count = track.own_count(at)
    bar_word = if track.plan.passes > 1 { "Pass {track.pass_of(at) + 1}, bar" } else { "Bar" }
    place = "{bar_word} {bar_of(count.beat, size)}, count {sheet.spoken(count, size)}"
    notes.push("× {place}: {why}")
  }

  notes
}

pub fn write<E>(track: Track, add: fn([u8]) fails E) {
  routine = track.routine
  rows = rows_of(track)
  notes = notes_of(track)
  bars_top = header_height + bars_line_height(track)
  has_passes = track.plan.passes > 1
  var height = bars_top + notes.size * line_height + 10
  if has_passes { height += track.plan.passes * pass_label_height }

  // A long list of tempos can be wider than a bar, and so can the title, a note or a name.
  var width = max(max(2 * margin + routine.bar_size * beat_width, 720), 7 * summary(track).size)
  width = max(width, 2 * 14 + Font.title.width(routine.title))
  for note in notes { width = max(width, 14 + Font.plain.width(note)) }
  for row in rows {
    captions = Captions.of(track, row)
    width = max(width, max(captions.steps.right, captions.phrases.right))
    height += captions.headroom() + bar_height
  }

  add(
    "<svg xmlns='http://www.w3.org/2000/svg' width='{width}' height='{height}' viewBox='0 0 {width} {height}'>\n"
  )
  top: Html = "{style}<rect width='100%' height='100%' fill='#fffdf8'/>{draw_header(track)}\n"
  add(top.text())

  var y = bars_top
  for row in rows {
    if has_passes and row.bar == rows[0].bar {
      add(draw_pass_label(track, row.pass, y).text())
      y += pass_label_height
    }

    captions = Captions.of(track, row)
    y += captions.headroom()
    group: Html = "<g transform='translate(0 {y})'>{draw_bar(track, row)}{captions.draw()}</g>\n"
    add(group.text())
    y += bar_height
  }

  for note in notes {
    add(label("bad", 14, y + 10, note).text())
    y += line_height
  }

  add("</svg>\n")
}
