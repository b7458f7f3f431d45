// Finds room for the picture's words.

// The fonts that picture-style.html gives to ordinary text, to phrases and to the title.
pub type Font = plain | bold | title

// An SVG's viewer chooses the typeface, so these are the most pixels that each kind of character
// takes in DejaVu Sans, which is among the widest, or in Arial.
table Glyph | plain: Int | bold: Int | title: Int {
  narrow    | 5          | 7         | 12
  small     | 8          | 10        | 18
  large     | 11         | 12        | 22
  wide      | 13         | 15        | 27
  alphabet  | 18         | 21        | 38
  other     | 25         | 28        | 50
}

const narrow = ascii_set(" !'(),-./:;I[\\]fijlrt|")

table glyph_of(char: Char) -> Glyph {
  '%' or '@' or 'M' or 'W' or 'm' or 'w' => :wide
  'a'..='z' or '0'..='9'                 => :small
  ' '..='~'                              => :large
  '\u{a0}'..='\u{7ff}'                   => :alphabet
  else                                   => :other
}

// Returns a width that the words will fit in.
pub fn Font.width(self, words: Str) -> Int {
  var width = 0
  for char in words.chars {
    glyph = if u8.of(Int(char)) is some(byte) and narrow.has(byte) {
      Glyph.narrow
    } else {
      glyph_of(char)
    }

    width += match self {
      :plain => glyph.plain
      :bold => glyph.bold
      :title => glyph.title
    }
  }

  width
}

// The summary is mostly digits, commas and small letters, whose widths average out, and a long list
// of tempos is what makes it wide. So it gets an average for each, which is tighter than
// `Font.width` and includes its margins.
const summary_char_width = 7

pub fn summary_width(summary: Str) -> Int { summary_char_width * summary.size }

const gap = 6  // between two names on a line

// Lines are numbered upward from 0.
pub data Name { words: Text, x: Int, line: Int }

// Names on as many lines as keep them apart.
pub type Names {
  font: Font,
  pub readonly placed: List<Name> = [],
  pub readonly lines: Int = 0,
  pub readonly right: Int = 0,  // No name reaches past this.
  // One count can have any number of names, so the lines aren't searched one by one.
  free: Heap<Int> = Heap(),
  taken: Heap<(Int, Int)> = Heap(),  // where each of the other lines is free again, and its number
}

pub fn Names.new(font: Font) -> Names { Names { font } }

// Puts a name on the lowest line that has room. Names have to be added from left to right.
pub fn Names.add(edit self, take words: Text, x: Int) {
  require @placed.last() is none or @placed[@placed.size - 1].x <= x

  while @taken.peek() is some((end, line)) and end <= x {
    @free.push(line, (a, b) => a < b)
    @taken.pop((a, b) => a < b)
  }

  line = @free.pop((a, b) => a < b) else @lines
  end = x + @font.width(words) + gap
  @taken.push((end, line), (a, b) => a < b)
  @placed.push(Name { words, x, line })
  @lines = max(@lines, line + 1)
  @right = max(@right, end)
}
