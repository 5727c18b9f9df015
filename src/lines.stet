// Splits a diagram or a plan into lines, and takes off their notes. What's in a note is never
// checked, so a file is refused if a note might have swallowed something else.
import ./mistakes { Mistakes, Place }

// `note` is what comes after the #.
pub data Line { typed: Text, note: Text? }

pub fn read_lines(text: Str) -> List<Line> {
  var lines = List<Line>(), mistakes = Mistakes()
  for row, line in text.lines() {
    if line.char_list().find_where(character => might_end_line(character)) is some(column) {
      mistakes.add(
        Place { row, column },
        "this may or may not end the line. Replace it with an ordinary line break",
      )
    }

    (typed, note) = line.cut('#')
    if note is some(words) and missing_space(typed, words) is some(side) {
      mistakes.add(
        Place { row, column: typed.char_count() },
        "a tag can't have a # in it. If this begins a note, put a space {side} it",
      )
    }

    lines.push(Line { typed, note })
  }

  mistakes.refuse_if_any()
  lines
}

// Some editors and printers begin a new line at these, and some don't.
fn might_end_line(character: Char) -> Bool {
  character is '\r' | '\u{b}' | '\u{c}' | '\u{85}' | '\u{2028}' | '\u{2029}'
}

// If the # between these might be part of a tag, as in VALVE #2 or V#A, returns the side of it on
// which a space would make it a note.
fn missing_space(typed: Str, note: Str) -> Str? {
  first = try note.get(0)
  if first.is_digit() { return "after" }
  if is_word_character(typed, typed.size - 1) and not first.is_space() { "before" } else { none }
}

// Whether there's a letter, a digit or an underscore at this position, as in a tag or a keyword.
pub fn is_word_character(text: [u8], at: Int) -> Bool {
  text.get(at) is some(byte) and (byte.is_letter() or byte.is_digit() or byte == '_')
}
