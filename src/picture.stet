// Draws the count sheet, as an SVG picture. Each bar is a row, with a lane for each foot.
import markup
import printf
import ./counts { Count }
import ./layout {
  Captions, Layout, PlacedRow, Row, bars_line_height, beat_width, line_height, margin, name_height,
  position, right_edge, step_y, text_x,
}
import ./lettering { Names }
import ./practice { Track }
import ./routine { Routine }
import ./sections { bar_of }
import ./sheet
import ./strikes { Foot, Kind }
import ./weight { Judged, Weight }

// These place things within the parts that layout.stet measures.

// Down from the top of the picture.
const title_y = 36
const summary_y = 58
const key_y = 82  // This line and the next are lower if one above them names the bars.
const legend_y = 100

// Down from the top of a pass's label, and of a note.
const pass_rule_y = 4
const pass_name_y = 24
const note_y = 10

// Down from the top of a bar.
const counts_y = 62
const grid_top = 70
const left_lane_y = 92
const right_lane_y = 134
const grid_bottom = 156
const pickup_label_y = 172

// In a lane.
const foot_letter_x = 26
const foot_letter_drop = 4  // This centers the letter on the lane's line.
const whole_band_height = 30
const shared_band_height = 14

const style: Html = embed "picture-style.html"

table initials(kind: Kind) -> Str {
  :brush     => "br"
  :spank     => "sp"
  :scuff     => "sc"
  :toe       => "T"
  :ball      => "B"
  :heel      => "H"
  :stamp     => "St"
  :heel_drop => "Hd"
  :toe_drop  => "Td"
  :hop       => "ho"
}

// The distance from the top of a bar to the middle of a foot's lane.
fn lane(foot: Foot) -> Int {
  if foot == :left { left_lane_y } else { right_lane_y }
}

// XML forbids control characters, and U+FFFE and U+FFFF as well. All of the routine's own words
// come through here, which is quicker than having `Html.xml` search the whole picture.
fn label(class: Str, x: Int, y: Int, words: Str) -> Html {
  var safe = printf.replace_control_chars(words)
  if not safe.is_ascii() {
    safe = safe.replace("\u{fffe}", "\u{fffd}").replace("\u{ffff}", "\u{fffd}")
  }

  "<text class='{class}' x='{x}' y='{y}'>{safe}</text>"
}

// Shades the lane of each foot that has weight on it, half as thickly if they share it.
fn weight_bands(weight: Weight, from: Int, to: Int) -> List<Html> {
  var bands = List<Html>()
  for foot in Foot.all {
    if to <= from or (weight != :on(foot) and weight != :both) { continue }
    height = if weight == :both { shared_band_height } else { whole_band_height }
    y = lane(foot) - height / 2
    bands.push(
      "<rect class='{foot.letter}' x='{from}' y='{y}' width='{to - from}' height='{height}'/>"
    )
  }

  bands
}

fn symbol(judged: Judged, x: Int) -> Html {
  claim result.text().starts_with("<g class='strike bad") == (judged.fault is not none)

  move = judged.strike.move
  foot = judged.strike.foot
  color = if judged.fault is none { foot.letter } else { "bad" }
  fill = if move.transfer == :nothing { "" } else { " takes" }
  shape: Html = if move.is_takeoff() {
    "<path d='M-7 -14l7 -7l7 7'/>"
  } else {
    "<circle r='11'/><text y='3.5'>{initials(move.kind)}</text>"
  }

  cross: Html = if judged.fault is none { "" } else { "<path d='M-4 14l8 8m0 -8l-8 8'/>" }
  "<g class='strike {color}{fill}' transform='translate({x} {lane(foot)})'>{shape}{cross}</g>"
}

// Returns where a pass's shading begins and ends in one of its bars. Each pass takes over from the
// one before at its first count or its pickup, so no moment's weight is shown twice.
fn shaded_span(track: Track, pass: Int, bar: Int) -> (Int, Int) {
  Track { routine, section, .. } = track
  end = right_edge(routine)
  takeover = min(
    position(routine, track.own_count(0), bar),
    position(routine, Count { beat: section.first }, bar),
  )
  (
    if pass == 0 { margin } else { max(margin, takeover) },
    if pass == track.plan.passes - 1 {
      end
    } else {
      min(end, takeover + section.beats * beat_width)
    },
  )
}

fn draw_names(names: Names, class: Str, y: Int) -> List<Html> {
  names.placed.map(name => label(class, name.x, y - name.line * name_height, name.words))
}

fn draw_captions(captions: Captions) -> List<Html> {
  draw_names(captions.phrases, "phrase", captions.phrases_y())
    + draw_names(captions.steps, "step", step_y)
}

// Returns the lanes and the numbered counts, which are the same in every row.
fn draw_grid(routine: Routine) -> Html {
  end = right_edge(routine)
  var grid = List<Html>()
  for foot in Foot.all {
    grid.push(label("phrase", foot_letter_x, lane(foot) + foot_letter_drop, foot.letter))
    grid.push("<line x1='{margin}' x2='{end}' y1='{lane(foot)}' y2='{lane(foot)}'/>")
  }

  for beat in 0..routine.bar_size {
    x = margin + beat * beat_width
    grid.push(label("beat", x, counts_y, "{beat + 1}"))
    grid.push("<line x1='{x}' x2='{x}' y1='{grid_top}' y2='{grid_bottom}'/>")
  }

  "{grid}"
}

fn draw_bar(track: Track, row: Row, grid: Html) -> List<Html> {
  Track { routine, dance, .. } = track
  Row { pass, bar, from, to } = row
  var background: List<Html> = [label("quiet", text_x, counts_y, "bar {bar}"), grid]
  var marks = List<Html>()
  if track.plan.passes > 1 and bar < bar_of(track.section.first, routine.bar_size) {
    background.push(label("quiet", margin, pickup_label_y, "pickup into pass {pass + 1}"))
  }

  (shade_from, shade_to) = shaded_span(track, pass, bar)
  var weight = if from == 0 { track.starting_weight } else { dance[from - 1].weight_after }
  var band_start = shade_from
  for at in from..to {
    judged = dance[at]
    strike = judged.strike
    x = position(routine, track.own_count(at), bar)
    if judged.weight_after != weight {
      background.append(weight_bands(weight, band_start, x))
      weight = judged.weight_after
      band_start = x
    }

    is_new_count = at == from or not dance[at - 1].strike.count.is_with(strike.count)
    if is_new_count and strike.count.part != 0 {
      marks.push(label("count", x, counts_y, strike.count.syllable()))
    }

    marks.push(symbol(judged, x))
  }

  background + weight_bands(weight, band_start, shade_to) + marks
}

fn draw_pass_label(track: Track, pass: Int, top: Int) -> Html {
  name = "pass {pass + 1}{if track.plan.mirrors(pass) { ", mirrored" } else { "" }}"
  y = top + pass_rule_y
  rule: Html = "<line x1='{text_x}' x2='{right_edge(track.routine)}' y1='{y}' y2='{y}'/>"
  "{rule}{label("phrase", text_x, top + pass_name_y, name)}\n"
}

fn draw_header(track: Track, summary: Str) -> List<Html> {
  routine = track.routine
  key = Kind.all.map(kind => "{initials(kind)} {kind.word}").join(" · ")
  var labels: List<Html> = [
    label(
      "title",
      text_x,
      title_y,
      if routine.title.is_empty() { "Count sheet" } else { routine.title },
    ),
    label("summary", text_x, summary_y, summary),
  ]

  if sheet.bars_line(track) is some(line) {
    labels.push(label("summary", text_x, summary_y + line_height, line))
  }

  legend = "A filled strike takes weight, a shaded foot bears it, ^ leaves the floor, and × can't be danced."
  labels + [
    label("quiet", text_x, key_y + bars_line_height(track), key),
    label("quiet", text_x, legend_y + bars_line_height(track), legend),
  ]
}

// Explains each impossible strike.
fn notes_of(track: Track) -> List<Text> {
  size = track.routine.bar_size
  var notes = List<Text>()
  for at, judged in track.dance {
    why = sheet.complaint(judged) else continue
    count = track.own_count(at)
    bar_word = if track.plan.passes > 1 { "Pass {track.pass_of(at) + 1}, bar" } else { "Bar" }
    place = "{bar_word} {bar_of(count.beat, size)}, count {sheet.spoken(count, size)}"
    notes.push("× {place}: {why}")
  }

  notes
}

pub fn write<E>(track: Track, add: fn([u8]) fails E) {
  summary = "{sheet.subtitle(track)}. {sheet.verdict(track.dance)}"
  notes = notes_of(track)
  Layout { width, height, rows, notes_top } = Layout.of(track, summary, notes)
  add(
    "<svg xmlns='http://www.w3.org/2000/svg' width='{width}' height='{height}' viewBox='0 0 {width} {height}'>\n"
  )
  header: Html =
    "{style}<rect width='100%' height='100%' fill='#fffdf8'/>{draw_header(track, summary)}\n"
  add(header.text())

  grid = draw_grid(track.routine)
  for placed in rows {
    PlacedRow { row, top, label_top } = placed
    if label_top is some(y) { add(draw_pass_label(track, row.pass, y).text()) }
    captions = draw_captions(Captions.of(track, row))
    group: Html = "<g transform='translate(0 {top})'>{draw_bar(track, row, grid)}{captions}</g>\n"
    add(group.text())
  }

  for at, note in notes {
    add(label("bad", text_x, notes_top + at * line_height + note_y, note).text())
  }

  add("</svg>\n")
}
