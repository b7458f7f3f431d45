// The count sheet, as an SVG picture. Each bar is a row, with a lane for each foot.
import markup
import printf
import ./counts { Count }
import ./practice { Track, bar_of }
import ./routine { Routine }
import ./sheet
import ./strikes { Foot, Kind }
import ./weight { Judged, Weight }

const beat_width = 140
const margin = 70
const header_height = 130
const line_height = 20
const pass_label_height = 40
const bar_height = 180

const style: Html = embed "picture-style.html"

table initials(kind: Kind) -> Str {
  :brush     => "br"
  :spank     => "sp"
  :scuff     => "sc"
  :toe       => "T"
  :ball      => "B"
  :heel      => "H"
  :stamp     => "St"
  :heel_drop => "Hd"
  :toe_drop  => "Td"
  :hop       => "ho"
}

// The distance from the top of a bar to the middle of a foot's lane.
fn lane(foot: Foot) -> Int {
  if foot == :left { 92 } else { 134 }
}

// Strikes are placed where they're heard, so swing shows. A count in another bar is off the row.
fn position(routine: Routine, count: Count, bar: Int) -> Int {
  offset = routine.timing.swing.offset(count)
  beats = count.beat - 1 - (bar - 1) * routine.bar_size
  margin + beats * beat_width + beat_width * offset.part / offset.parts
}

// XML forbids control characters, and U+FFFE and U+FFFF as well. All of the routine's own words
// come through here, which is quicker than having `Html.xml` search the whole picture.
fn label(class: Str, x: Int, y: Int, words: Str) -> Html {
  var safe = printf.replace_control_chars(words)
  if not safe.is_ascii() {
    safe = safe.replace("\u{fffe}", "\u{fffd}").replace("\u{ffff}", "\u{fffd}")
  }

  "<text class='{class}' x='{x}' y='{y}'>{safe}</text>"
}

// Shades the lane of each foot that has weight on it, half as thickly if they share it.
fn weight_bands(weight: Weight, from: Int, to: Int) -> List<Html> {
  var bands = List<Html>()
  for foot in Foot.all {
    if to <= from or (weight != :on(foot) and weight != :both) { continue }
    height = if weight == :both { 14 } else { 30 }
    y = lane(foot) - height / 2
    bands.push(
      "<rect class='{foot.letter}' x='{from}' y='{y}' width='{to - from}' height='{height}'/>"
    )
  }

  bands
}

fn symbol(judged: Judged, x: Int) -> Html {
  claim result.text().starts_with("<g class='strike bad") == (judged.fault is not none)

  move = judged.strike.move
  foot = judged.strike.foot
  color = if judged.fault is none { foot.letter } else { "bad" }
  fill = if move.transfer == :nothing { "" } else { " takes" }
  shape: Html = if move.is_takeoff() {
    "<path d='M-7 -14l7 -7l7 7'/>"
  } else {
    "<circle r='11'/><text y='3.5'>{initials(move.kind)}</text>"
  }

  cross: Html = if judged.fault is none { "" } else { "<path d='M-4 14l8 8m0 -8l-8 8'/>" }
  "<g class='strike {color}{fill}' transform='translate({x} {lane(foot)})'>{shape}{cross}</g>"
}

// Returns where a pass's shading begins and ends in one of its bars. Each pass takes over from the
// one before at its first count or its pickup, so no moment's weight is shown twice.
fn shaded_span(track: Track, pass: Int, bar: Int) -> (Int, Int) {
  Track { routine, section, .. } = track
  end = margin + routine.bar_size * beat_width
  takeover = min(
    position(routine, track.own_count(0), bar),
    position(routine, Count { beat: section.first }, bar),
  )
  (
    if pass == 0 { margin } else { max(margin, takeover) },
    if pass == track.plan.passes - 1 {
      end
    } else {
      min(end, takeover + section.beats * beat_width)
    },
  )
}

// Draws the bar of a pass that holds `track.dance[from..to]`.
fn draw_bar(track: Track, pass: Int, bar: Int, from: Int, to: Int) -> List<Html> {
  Track { routine, dance, .. } = track
  end = margin + routine.bar_size * beat_width
  var grid = List<Html>(), marks = List<Html>()
  grid.push(label("quiet", 14, 62, "bar {bar}"))
  for foot in Foot.all {
    grid.push(label("phrase", 26, lane(foot) + 4, foot.letter))
    grid.push("<line x1='{margin}' x2='{end}' y1='{lane(foot)}' y2='{lane(foot)}'/>")
  }

  for beat in 0..routine.bar_size {
    x = margin + beat * beat_width
    grid.push(label("beat", x, 62, "{beat + 1}"))
    grid.push("<line x1='{x}' x2='{x}' y1='70' y2='156'/>")
  }

  if track.plan.passes > 1 and bar < bar_of(track.section.first, routine.bar_size) {
    grid.push(label("quiet", margin, 172, "pickup into pass {pass + 1}"))
  }

  (shade_from, shade_to) = shaded_span(track, pass, bar)
  var weight = if from == 0 { track.starting_weight } else { dance[from - 1].weight_after }
  var band_start = shade_from, name_end = 0
  for at in from..to {
    judged = dance[at]
    strike = judged.strike
    x = position(routine, track.own_count(at), bar)
    if judged.weight_after != weight {
      grid.append(weight_bands(weight, band_start, x))
      weight = judged.weight_after
      band_start = x
    }

    if sheet.heading(track, at) is some(name) { marks.push(label("phrase", x - 10, 10, name)) }
    if not strike.source.step.is_empty() {
      // A name that would run into the one before it goes a line higher.
      is_crowded = x < name_end
      marks.push(label("step", x - 10, if is_crowded { 26 } else { 40 }, strike.source.step))
      if not is_crowded { name_end = x + 7 * strike.source.step.char_count() }
    }

    is_new_count = at == from or not dance[at - 1].strike.count.is_with(strike.count)
    if is_new_count and strike.count.part != 0 {
      marks.push(label("count", x, 62, strike.count.syllable()))
    }

    marks.push(symbol(judged, x))
  }

  grid + weight_bands(weight, band_start, shade_to) + marks
}

fn draw_pass_label(track: Track, pass: Int, y: Int) -> Html {
  end = margin + track.routine.bar_size * beat_width
  name = "pass {pass + 1}{if track.plan.mirrors(pass) { ", mirrored" } else { "" }}"
  "<line x1='14' x2='{end}' y1='{y + 4}' y2='{y + 4}'/>{label("phrase", 14, y + 24, name)}\n"
}

// The line that names the bars moves everything below it down.
fn bars_line_height(track: Track) -> Int {
  if track.plan.bars is none { 0 } else { line_height }
}

fn summary(track: Track) -> Text { "{sheet.subtitle(track)}. {sheet.verdict(track.dance)}" }

fn draw_header(track: Track) -> List<Html> {
  routine = track.routine
  key = Kind.all.map(kind => "{initials(kind)} {kind.word}").join(" · ")
  var labels: List<Html> = [
    label("title", 14, 36, if routine.title.is_empty() { "Count sheet" } else { routine.title }),
    label("summary", 14, 58, summary(track)),
  ]

  if sheet.bars_line(track) is some(line) {
    labels.push(label("summary", 14, 58 + line_height, line))
  }

  labels + [
    label("quiet", 14, 82 + bars_line_height(track), key),
    label(
      "quiet",
      14,
      100 + bars_line_height(track),
      "A filled strike takes weight, a shaded foot bears it, ^ leaves the floor, and × can't be danced.",
    ),
  ]
}

pub fn write<E>(track: Track, add: fn([u8]) fails E) {
  Track { routine, dance, .. } = track
  size = routine.bar_size
  first_bar = bar_of(track.first_beat(), size)
  last_bar = bar_of(track.section.end() - 1, size)
  bars_top = header_height + bars_line_height(track)
  has_passes = track.plan.passes > 1
  label_height = if has_passes { pass_label_height } else { 0 }
  pass_height = label_height + (last_bar - first_bar + 1) * bar_height
  notes_top = bars_top + track.plan.passes * pass_height

  // A long list of tempos can be wider than a bar.
  width = max(max(2 * margin + size * beat_width, 720), 7 * summary(track).size)
  height = notes_top + sheet.count_faults(dance) * line_height + 10
  add(
    "<svg xmlns='http://www.w3.org/2000/svg' width='{width}' height='{height}' viewBox='0 0 {width} {height}'>\n"
  )
  top: Html = "{style}<rect width='100%' height='100%' fill='#fffdf8'/>{draw_header(track)}\n"
  add(top.text())

  var from = 0
  for pass in 0..track.plan.passes {
    pass_top = bars_top + pass * pass_height
    if has_passes { add(draw_pass_label(track, pass, pass_top).text()) }
    pass_end = (pass + 1) * track.strikes_per_pass()
    for bar in first_bar..=last_bar {
      var to = from
      while to < pass_end and bar_of(track.own_count(to).beat, size) <= bar { to += 1 }
      y = pass_top + label_height + (bar - first_bar) * bar_height
      row: Html = "<g transform='translate(0 {y})'>{draw_bar(track, pass, bar, from, to)}</g>\n"
      add(row.text())
      from = to
    }
  }

  var y = notes_top
  for at, judged in dance {
    why = sheet.complaint(judged) else continue
    count = track.own_count(at)
    bar_word = if has_passes { "Pass {track.pass_of(at) + 1}, bar" } else { "Bar" }
    place = "{bar_word} {bar_of(count.beat, size)}, count {sheet.spoken(count, size)}"
    add(label("bad", 14, y + 10, "× {place}: {why}").text())
    y += line_height
  }

  add("</svg>\n")
}
