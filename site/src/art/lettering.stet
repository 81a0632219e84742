// SVG doesn't wrap text, so this sets it in lines that fit. The font depends on the reader's
// device, so the widths here are generous guesses.

pub data Block { lines: List<Text>, font_size: Int }

// Uses one line if that fits at the `largest` size. Otherwise it uses two, as large as they can be.
pub fn set(text: Str, width: Int, largest: Int) -> Block {
  words = text.words().list()
  if words.is_empty() { return Block { lines: [], font_size: largest } }
  var lines = [words.join(" ")].list()
  if widest(lines) * largest > width * 100 {
    for at in 1..words.size {
      halves = [words[..at].join(" "), words[at..].join(" ")].list()
      if widest(halves) < widest(lines) { lines = halves }
    }
  }

  Block { font_size: min(largest, width * 100 / widest(lines)), lines }
}

fn widest(lines: [Text]) -> Int {
  lines.map(line => line.char_list().sum(letter_width)).max() else 0
}

// In hundredths of the font's size.
table letter_width(letter: Char) -> Int {
  ' ' or '.' or ',' or 'i' or 'j' or 'l' => 34
  'f' or 'r' or 't' or '-' or '’'        => 46
  'm' or 'w'                             => 98
  'M' or 'W' or '@' or '%'               => 115
  'A'..='Z' or '&'                       => 85
  '!'..='~'                              => 64
  'À'..='ž'                              => 85
  _                                      => 130
}

expect set("a  hen", 1000, 100) == Block { lines: ["a hen"], font_size: 100 }
expect set("hop on one shoe", 300, 100) == Block { lines: ["hop on", "one shoe"], font_size: 62 }
expect set("", 300, 100) == Block { lines: [], font_size: 100 }
