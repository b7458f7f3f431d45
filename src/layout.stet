// Measures the picture: how large it is, and where its rows and their strikes go. All of its
// numbers are in pixels, and the `y` of some words is that of their baseline.
import ./counts { Count }
import ./lettering { Font, Names }
import ./practice { Track }
import ./routine { Routine }
import ./sections { bar_of }
import ./sheet

// Across the picture.
const min_width = 720  // room for the header's key and legend
pub const text_x = 14  // where the header's lines, the notes and the rows' labels begin
pub const margin = 70  // on each side of a bar
pub const beat_width = 140
const name_overhang = 10  // A name begins this far before the middle of its strike.

// Down the picture.
const header_height = 130
pub const line_height = 20
const pass_label_height = 40
const bar_height = 180
const bottom_margin = 10

// Down from the top of a bar.
pub const name_height = 16
pub const step_y = 40  // the lowest line of step names
const phrase_y = 10    // the lowest line of phrase names, unless the steps' lines push it up

// Returns where every bar ends.
pub fn right_edge(routine: Routine) -> Int { margin + routine.bar_size * beat_width }

// Strikes are placed where they're heard, so swing shows. A count in another bar is off the row.
pub fn position(routine: Routine, count: Count, bar: Int) -> Int {
  offset = routine.timing.swing.offset(count)
  beats = count.beat - 1 - (bar - 1) * routine.bar_size
  margin + beats * beat_width + beat_width * offset.part / offset.parts
}

// The line that names the bars moves everything below it down.
pub fn bars_line_height(track: Track) -> Int {
  if track.plan.bars is none { 0 } else { line_height }
}

// The bar of a pass that holds `track.dance[from..to]`.
pub data Row { pass: Int, bar: Int, from: Int, to: Int }

fn rows_of(track: Track) -> List<Row> {
  size = track.routine.bar_size
  var rows = List<Row>(), from = 0
  for pass in 0..track.plan.passes {
    pass_end = (pass + 1) * track.strikes_per_pass()
    for bar in bar_of(track.first_beat(), size)..=bar_of(track.section.end() - 1, size) {
      var to = from
      while to < pass_end and bar_of(track.own_count(to).beat, size) <= bar { to += 1 }
      rows.push(Row { pass, bar, from, to })
      from = to
    }
  }

  rows
}

// The names above a row's strikes. Those of the phrases are above those of the steps.
pub data Captions { steps: Names, phrases: Names }

pub fn Captions.of(track: Track, row: Row) -> Captions {
  var steps = Names.new(:plain), phrases = Names.new(:bold)
  for at in row.from..row.to {
    x = position(track.routine, track.own_count(at), row.bar) - name_overhang
    step = track.dance[at].strike.source.step
    if not step.is_empty() { steps.add(step, x) }
    if sheet.heading(track, at) is some(name) { phrases.add(name, x) }
  }

  Captions { steps, phrases }
}

pub fn Captions.phrases_y(self) -> Int { min(phrase_y, step_y - @steps.lines * name_height) }

// Returns how much the row has to grow at its top.
fn Captions.headroom(self) -> Int {
  highest = @phrases_y() - (@phrases.lines - 1) * name_height
  max(phrase_y - highest, 0)
}

// A row, with the top of its bar. If it's the first of a pass that's labeled, it has the top of
// that label too.
pub data PlacedRow { row: Row, top: Int, label_top: Int? }

pub data Layout { width: Int, height: Int, rows: List<PlacedRow>, notes_top: Int }

// Returns a width that the header and the notes fit in.
fn width_for_words(title: Str, summary: Str, notes: [Text]) -> Int {
  var width = max(min_width, lettering.summary_width(summary))
  width = max(width, text_x + Font.title.width(title) + text_x)
  for note in notes { width = max(width, text_x + Font.plain.width(note)) }
  width
}

// `summary` is the line below the title, and each of the `notes` is a line below the last row.
pub fn Layout.of(track: Track, summary: Str, notes: [Text]) -> Layout {
  var width =
    max(right_edge(track.routine) + margin, width_for_words(track.routine.title, summary, notes))
  var y = header_height + bars_line_height(track)
  var placed = List<PlacedRow>()
  rows = rows_of(track)
  placed.reserve(rows.size)
  for row in rows {
    var label_top: Int? = none
    if track.plan.passes > 1 and row.bar == rows[0].bar {
      label_top = y
      y += pass_label_height
    }

    // The captions aren't kept, since a million rows of them would take too much memory.
    captions = Captions.of(track, row)
    width = max(width, max(captions.steps.right, captions.phrases.right))
    y += captions.headroom()
    placed.push(PlacedRow { row, top: y, label_top })
    y += bar_height
  }

  Layout { width, height: y + notes.size * line_height + bottom_margin, rows: placed, notes_top: y }
}
