// Attaches each label of a drawing to the symbol that it's nearest to.
import ./drawing { Drawing, Label, Symbol }
import ./mistakes { Mistakes, Place }

// How far a tag may be from its symbol. Three columns leaves two spaces between them.
const near_rows = 1
const near_columns = 3

// Tags that differ only in case are the same tag, in a diagram and in a plan.
pub fn tag_key(tag: Str) -> Text { tag.upper_ascii() }

// When this succeeds, only one-way valves may still lack a tag, and no two symbols share one.
pub fn attach_tags(edit drawing: Drawing) {
  claim drawing.tiles == old drawing.tiles

  var mistakes = Mistakes()
  candidates = untagged_by_place(drawing.symbols)
  nearest = drawing.labels.map(label => nearest_symbols(label, candidates))
  choices = choose_symbols(nearest)
  for at, label in drawing.labels {
    if choices[at] is some(id) {
      drawing.symbols[id].tag = label.text
      continue
    }

    places = nearest[at].map(id => locate(drawing.symbols[id]))
    mistakes.add(label.place, match places {
      [] => "{label.text} isn't near a symbol that needs a tag"
      [only] => "{label.text} would be a second tag on {only}"
      else => "{label.text} is as near to {places.join(" as to ")}"
    })
  }

  check_tags(drawing.symbols, edit mistakes)
  mistakes.refuse_if_any()
}

fn locate(symbol: Symbol) -> Text { "the {symbol.kind.noun()} at {symbol.place}" }

// Maps each character of a symbol that has no tag yet to that symbol's index.
fn untagged_by_place(symbols: [Symbol]) -> Map<Place, Int> {
  var by_place = Map<Place, Int>()
  for id, symbol in symbols {
    if symbol.tag is not none { continue }
    for place in symbol.places() { by_place[place] = id }
  }

  by_place
}

// Returns more than one symbol if there's a tie.
fn nearest_symbols(label: Label, candidates: Map<Place, Int>) -> List<Int> {
  first = label.place.column
  last = first + label.text.size - 1
  var nearest = Set<Int>(), least = Int.max_value()
  for row in label.place.row - near_rows..=label.place.row + near_rows {
    for column in first - near_columns..=last + near_columns {
      id = candidates.get(Place { row, column }) else continue

      // A character is about twice as tall as it's wide.
      distance = 2 * (row - label.place.row).abs() + max(max(first - column, column - last), 0)
      if distance < least {
        nearest.clear()
        least = distance
      }

      if distance == least { nearest.add(id) }
    }
  }

  nearest.keys()
}

// Whether `owners` gives each label one of its nearest symbols, and no symbol two labels.
spec fn is_reading(nearest: [List<Int>], owners: [Int]) -> Bool {
  owners.size == nearest.size and every label, owner in owners {
    nearest[label].has(owner)
      and every other in 0..owners.size { other == label or owners[other] != owner }
  }
}

// Whether each choice is one of the label's nearest symbols, is its alone, and is the only one that
// it could have in any reading of all the labels.
spec fn are_beyond_doubt(nearest: [List<Int>], choices: [Int?]) -> Bool {
  choices.size == nearest.size and every label, choice in choices {
    if choice is some(symbol) {
      nearest[label].has(symbol)
        and (every other in 0..choices.size { other == label or choices[other] != symbol })
        and every owners: List<Int> {
          if is_reading(nearest, owners) { owners[label] == symbol }
        }
    }
  }
}

// Given the symbols that are nearest to each label, returns the one that it belongs to, if that's
// clear. A tie is settled when all the symbols but one have taken other labels, as happens down a
// stack of valves that each have their tag above them.
fn choose_symbols(nearest: [List<Int>]) -> List<Int?> {
  claim are_beyond_doubt(nearest, result)

  var pending = Deque<Int>(), tied_at = Map<Int, List<Int>>()
  for label, symbols in nearest {
    if symbols.size == 1 {
      pending.push_back(label)
    } else {
      for symbol in symbols { tied_at.get_or_insert(symbol, []).push(label) }
    }
  }

  var choices = List<Int?>.filled(nearest.size, none), taken = Set<Int>()
  while pending.pop_front() is some(label) {
    invariant are_beyond_doubt(nearest, choices)
    invariant every each: Int {
      taken.has(each) == any choice in choices { choice == each }
    }

    invariant every at, choice in choices {
      choice is none or every each in nearest[at] { taken.has(each) }
    }

    [symbol] = nearest[label].filter(each => not taken.has(each)) else continue
    prove choices[label] is none
    prove every each in nearest[label] { each == symbol or taken.has(each) }
    prove every owners: List<Int> {
      if is_reading(nearest, owners) { owners[label] == symbol }
    }

    choices[label] = symbol
    taken.add(symbol)
    if tied_at.get(symbol) is some(others) {
      for other in others { pending.push_back(other) }
    }
  }

  choices
}

fn check_tags(symbols: [Symbol], edit mistakes: Mistakes) {
  var owners = Map<Text, Int>()
  for id, symbol in symbols {
    if symbol.tag is some(tag) {
      owner = owners.get_or_insert(tag_key(tag), id)
      if owner != id {
        mistakes.add(symbol.place, "{tag} is already the tag of {locate(symbols[owner])}")
      }
    } else if symbol.kind is not :fitting(:one_way) {
      mistakes.add(symbol.place, "this {symbol.kind.noun()} has no tag")
    }
  }
}
