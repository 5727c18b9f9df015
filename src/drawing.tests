import ./diagram_reader { read_drawing }
import ./helpers { refusal_of }

fn symbols_of(text: Str) -> List<Text> {
  read_drawing(text).symbols.map(symbol => "{symbol.kind.noun()} {symbol.place} {symbol.outlet}")
}

fn labels_of(text: Str) -> List<Text> { read_drawing(text).labels.map(label => label.text) }

test "reads each symbol in a horizontal pipe" {
  expect symbols_of("[T1]-X->-<-(>)-(<)") == [
    "tank 1:1 east",
    "valve 1:6 east",
    "one-way valve 1:8 east",
    "one-way valve 1:10 west",
    "pump 1:12 east",
    "pump 1:16 west",
  ]
}

test "reads each symbol in a vertical pipe" {
  expect symbols_of(" |\n X\n v\n ^\n(v)\n(^)") == [
    "valve 2:2 south",
    "one-way valve 3:2 south",
    "one-way valve 4:2 north",
    "pump 5:1 south",
    "pump 6:1 north",
  ]
}

test "a tank may hold its tag, or be empty" {
  expect read_drawing("[ TK-101 ] [  ] [X]").symbols.map(tank => tank.tag) == ["TK-101", none, "X"]
}

test "the letters and hyphens of a tag aren't pipework" {
  text = "XV-101 X-1 v2 MOV-12-A slop_1"
  expect labels_of(text) == ["XV-101", "X-1", "v2", "MOV-12-A", "slop_1"]
  expect read_drawing(text).tiles[0].all(tile => tile is :blank)
}

test "valves that are close together aren't a tag" {
  expect labels_of("-X-X-X-").is_empty() and symbols_of("-X-X-X-").size == 3
}

test "a note may hold anything, and Windows line ends are accepted" {
  expect symbols_of("\u{feff}[T1] # Süd\t-X- [\r\n[T2]\r\n") == ["tank 1:1 east", "tank 2:1 east"]
}

test "valves in neighboring pipes each follow their own" {
  expect symbols_of("-X-\n-X-\n-X-") == ["valve 1:2 east", "valve 2:2 east", "valve 3:2 east"]
}

test "refuses what it can't read, on every line" {
  expect refusal_of(read_drawing, "\t--\n--─\n(>\n(P)\n[T1\n[T1 T2]\n[T1-]") == [
    "1:1 {Unreadable.tab.message}",
    "2:3 {Unreadable.character.message}",
    "3:1 {Unreadable.pump.message}",
    "4:1 {Unreadable.pump.message}",
    "5:1 {Unreadable.tank.message}",
    "6:1 {Unreadable.tank.message}",
    "7:1 {Unreadable.tank.message}",
  ]
}

test "refuses a valve whose direction is unclear" {
  expect refusal_of(read_drawing, "+X+")
    == ["1:2 this valve needs a - or a | next to it, to show which way it lies"]
  expect refusal_of(read_drawing, "-X-\n |")
    == ["1:2 a valve has to be in one straight pipe. Turn or branch at a +"]
}

fn crossings_of(text: Str) -> List<Text> {
  read_drawing(text).places_of(:crossing).map(place => place.text())
}

test "either pipe may be drawn on top at a crossing" {
  expect crossings_of(each(" |\n-|-\n |", " |\n---\n |")) == ["2:2"]
}

test "a pipe may pass under several others at once" {
  expect crossings_of(" |||\n-|||-\n |||") == ["2:2", "2:3", "2:4"]
  expect crossings_of(" |\n---\n---\n |") == ["2:2", "3:2"]
  expect crossings_of("-{"|".repeat(40)}-").size == 40
}

test "a pipe that stops at another doesn't cross it" {
  expect crossings_of(each(" |\n-|\n |", " |\n---", " |\n-+-\n |")).is_empty()
}
