// Lines a table up, so that every cell is seen in its own column, whatever script it's in.
import unicode

// It's invisible and takes up no column, but counts as a left-to-right letter.
const left_to_right_mark = "\u{200e}"

// The marks have to go in afterward, since `format_table` drops any that a cell has.
pub fn lined_up(rows: [List<Text>], alignments: [unicode.Align]) -> Text {
  plain = unicode.format_table(rows, alignments)
  if not has_right_to_left(plain) { return plain }

  var marked = ""
  for at, line in plain.lines() {
    marked.add(if has_right_to_left(line) { with_marks(line, rows[at]) } else { line })
    marked.add("\n")
  }

  marked
}

// A mark at the start sets the line's direction. One after a right-to-left cell keeps the cells
// that follow from joining it, and running backward too.
fn with_marks(line: Str, cells: [Text]) -> Text {
  var marked: Text = left_to_right_mark, rest = line
  for cell in cells {
    if not has_right_to_left(rest) { break }

    // The line has the cell as `format_table` writes it, with some characters dropped or replaced.
    alone = unicode.format_table([[cell]], [])
    shown = alone.trim()
    (padding, after) = rest.cut_text(shown)
    rest = after else panic("a line has its cells, in order")
    marked.add("{padding}{shown}")
    if has_right_to_left(shown) { marked.add(left_to_right_mark) }
  }

  marked + rest
}

fn has_right_to_left(text: Str) -> Bool { not text.is_ascii() and text.chars.any(is_right_to_left) }

// These are the ranges that Unicode sets aside for right-to-left scripts, less the Persian digits,
// which behave as ours do. Arabic digits count, since two cells of those would change places.
table is_right_to_left(char: Char) -> Bool {
  '\u{6f0}'..='\u{6f9}'     => false
  '\u{590}'..='\u{8ff}'     => true
  '\u{fb1d}'..='\u{fdff}'   => true
  '\u{fe70}'..='\u{fefe}'   => true
  '\u{10800}'..='\u{10fff}' => true
  '\u{1e800}'..='\u{1efff}' => true
  else                      => false
}
