// Attaches each label of a drawing to the symbol that it's nearest to.
import ./drawing { Drawing, Label, Symbol }
import ./mistakes { Mistakes, Place }

// How far a tag may be from its symbol. Three columns leaves two spaces between them.
const near_rows = 1
const near_columns = 3

// Tags that differ only in case are the same tag, in a diagram and in a plan.
pub fn tag_key(tag: Str) -> Text { tag.upper_ascii() }

// When this succeeds, only one-way valves may still lack a tag, and no two symbols share one.
pub fn attach_tags(edit drawing: Drawing) {
  var mistakes = Mistakes()
  candidates = untagged_by_place(drawing.symbols)
  for label in drawing.labels {
    match nearest_symbols(label, candidates) {
      [] => mistakes.add(label.place, "{label.text} isn't near a symbol that needs a tag")
      [id] => {
        edit symbol = drawing.symbols[id]
        if symbol.tag is some(other) {
          mistakes.add(label.place, "{label.text} and {other} are both nearest to {locate(symbol)}")
        } else {
          symbol.tag = label.text
        }
      }
      [first, second, ..] => {
        choices = "{locate(drawing.symbols[first])} as to {locate(drawing.symbols[second])}"
        mistakes.add(label.place, "{label.text} is as near to {choices}")
      }
    }
  }

  check_tags(drawing.symbols, edit mistakes)
  mistakes.refuse_if_any()
}

fn locate(symbol: Symbol) -> Text { "the {symbol.kind.noun} at {symbol.place}" }

// Maps each character of a symbol that has no tag yet to that symbol's index.
fn untagged_by_place(symbols: [Symbol]) -> Map<Place, Int> {
  var by_place = Map<Place, Int>()
  for id, symbol in symbols {
    if symbol.tag is not none { continue }
    for offset in 0..symbol.width {
      by_place[Place { ..symbol.place, column: symbol.place.column + offset }] = id
    }
  }

  by_place
}

// Returns more than one symbol if there's a tie.
fn nearest_symbols(label: Label, candidates: Map<Place, Int>) -> List<Int> {
  first = label.place.column
  last = first + label.text.size - 1
  var nearest = Set<Int>(), least = Int.max_value()
  for row in label.place.row - near_rows..=label.place.row + near_rows {
    for column in first - near_columns..=last + near_columns {
      id = candidates.get(Place { row, column }) else continue

      // A character is about twice as tall as it's wide.
      distance = 2 * (row - label.place.row).abs() + max(max(first - column, column - last), 0)
      if distance < least {
        nearest.clear()
        least = distance
      }

      if distance == least { nearest.add(id) }
    }
  }

  nearest.keys()
}

fn check_tags(symbols: [Symbol], edit mistakes: Mistakes) {
  var owners = Map<Text, Int>()
  for id, symbol in symbols {
    if symbol.tag is some(tag) {
      owner = owners.get_or_insert(tag_key(tag), id)
      if owner != id {
        mistakes.add(symbol.place, "{tag} is already the tag of {locate(symbols[owner])}")
      }
    } else if symbol.kind is not :one_way {
      mistakes.add(symbol.place, "this {symbol.kind.noun} has no tag")
    }
  }
}
