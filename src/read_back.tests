// Reads both sheets back from their text, for the tests. It uses none of the program's code.

fn number_at(text: Str) -> Int {
  text[..text.skip(0, ascii_set("-0123456789"))].to_int() else panic("it starts with a number")
}

// Returns the whole number that follows a marker.
pub fn number_after(text: Str, marker: Str) -> Int {
  number_at(text.cut_text(marker).1 else panic("it has the marker"))
}

// A row of the printed table. A blank pass or bar is that of the row above.
pub data PrintedRow {
  pass: Int,
  bar: Int,
  number: Int,  // the one that `count` starts with
  count: Text,
  foot: Text,
  strike: Text,
  line: Text,  // the whole row
}

fn column_of(headings: Str, heading: Str) -> Int {
  headings.find_bytes(heading) else panic("it's a heading")
}

// Returns the word of a row that's under a heading.
fn cell(headings: Str, line: Str, heading: Str) -> Text {
  line[column_of(headings, heading)..].cut(' ').0
}

pub fn rows_in(sheet: Str) -> List<PrintedRow> {
  lines = sheet.split_text("\n\n").list()[1].lines()
  headings = lines[0]
  var rows = List<PrintedRow>(), pass = 1, bar = 0
  for line in lines[1..] {
    numbers = line[..column_of(headings, "count")].words().map(word => number_at(word))
    bar = numbers.last() else bar
    if numbers.size == 2 { pass = numbers[0] }
    count = cell(headings, line, "count")
    foot = cell(headings, line, "foot")
    strike = cell(headings, line, "strike")
    rows.push(PrintedRow { pass, bar, number: number_at(count), count, foot, strike, line })
  }

  rows
}

// A strike's symbol in the picture. Its middle is `lane` below the top of its bar, and `y` below
// the top of the picture.
pub data Symbol { pass: Int, bar: Int, x: Int, lane: Int, y: Int, color: Text, is_crossed: Bool }

pub fn symbols_in(svg: Str) -> List<Symbol> {
  var symbols = List<Symbol>(), pass = 1
  for line in svg.lines() {
    if line.contains(">pass ") { pass = number_after(line, ">pass ") }
    for rest in line.split_text("<g class='strike ").list()[1..] {
      element = rest.cut_text("</g>").0
      x = number_after(element, "translate(")
      lane = number_after(element, "translate({x} ")
      expect element.contains("translate({x} {lane})")
      symbols.push(Symbol {
        pass,
        bar: number_after(line, ">bar "),
        x,
        lane,
        y: number_after(line, "translate(0 ") + lane,
        color: element.cut('\'').0.cut(' ').0,
        is_crossed: element.contains("l8 8m0 -8l-8 8"),
      })
    }
  }

  symbols
}
