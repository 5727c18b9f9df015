// Splits a diagram or a plan into lines, and takes off their notes. What's in a note is never
// checked, so a file is refused if a note might have swallowed something else.
import ./mistakes { Mistakes, Place }

// `note` is what comes after the #.
pub data Line { typed: Text, note: Text? }

pub fn read_lines(text: Str) -> List<Line> {
  var lines = List<Line>(), mistakes = Mistakes()
  for row, line in text.lines() {
    if line.char_list().find_where(character => might_end_line(character)) is some(column) {
      mistakes.add(
        Place { row, column },
        "this may or may not end the line. Replace it with an ordinary line break",
      )
    }

    (typed, note) = line.cut('#')
    lines.push(Line { typed, note })
  }

  mistakes.refuse_if_any()
  lines
}

// Some editors and printers begin a new line at these, and some don't.
fn might_end_line(character: Char) -> Bool {
  character is '\r' | '\u{b}' | '\u{c}' | '\u{85}' | '\u{2028}' | '\u{2029}'
}
