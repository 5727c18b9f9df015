import random
import ./crowded { Author, crowded_draft }
import ./diagram_reader { read_diagram }
import ./helpers { refusal_of }
import ./sheets { Arm, Cell, Sheet, Way }
import ./terminals { random_site }

fn kind_of(link: Link) -> Str {
  if link.kind is :fitting(fitting) { fitting.name } else { "nozzle" }
}

// Shows each link as "inlet kind outlet", with a tank's tag or a section's node for each end.
fn links_of(text: Str) -> List<Text> {
  network = read_diagram(text).network
  network.links.map(link => {
    ends = [link.inlet, link.outlet].map(node => network.tanks.get(node) else "{node}")
    "{ends[0]} {link.tag else kind_of(link)} {ends[1]}"
  })
}

test "fittings divide a pipe into sections" {
  expect links_of("     V1  P1\n[A]--X--(>)<[B]")
    == ["2 V1 3", "3 P1 4", "5 one_way 4", "A nozzle 2", "B nozzle 5"]
}

test "a vertical fitting leads the way that it points" {
  expect links_of("[A]\n v\n(^) P1\n[B]") == ["2 one_way 3", "4 P1 3", "A nozzle 2", "B nozzle 4"]
}

test "a + joins two pipes, and a crossing doesn't" {
  expect links_of("   [A]\n    |\n[B]-+-[C]\n    |\n   [D]")
    == ["A nozzle 4", "B nozzle 4", "C nozzle 4", "D nozzle 4"]
  expect links_of("   [A]\n    |\n[B]-{each("-", "|")}-[C]\n    |\n   [D]")
    == ["A nozzle 4", "B nozzle 5", "C nozzle 5", "D nozzle 4"]
}

test "two pipes that meet the same tank are separate sections" {
  expect links_of("[A]-[B]-[C]") == ["A nozzle 3", "B nozzle 3", "B nozzle 4", "C nozzle 4"]
}

test "a pipe that bypasses a valve puts both its ends in one section" {
  expect links_of("      V1\n[A]-+-X-+\n    +---+") == ["1 V1 1", "A nozzle 1"]
}

test "a diagram with any one character of pipework rubbed out is refused" (seed: u64) {
  var rng = random.new(seed)
  text = random_site(edit rng).sheet(edit rng).text()
  drawing = read_diagram(text).drawing

  // A tank with a letter of its tag rubbed out is still a tank.
  pipework = drawing.places().filter(place => drawing.tile(place) is not :tank)
  for place in rng.sample(pipework, min(pipework.size, 5)) {
    var lines = drawing.lines.map(line => "{line.typed}")
    line = drawing.lines[place.row].typed
    lines[place.row] = "{line[..place.column]} {line[place.column + 1..]}"
    expect not refusal_of(read_diagram, lines.join("\n")).is_empty()
  }
}

fn place_of(cell: Cell) -> Place { Place { row: cell.row, column: cell.column } }

table side_of(way: Way) -> Side {
  :up    => :north
  :right => :east
  :down  => :south
  :left  => :west
}

// The diagram has just the joins, sections, tanks and fittings that the sheet's author meant.
fn expect_read_as_meant(diagram: Diagram, sheet: Sheet) {
  expect 2 * diagram.sections.size == sheet.arms.size

  var nodes = Map<Int, Size>()
  sections = sheet.sections()
  for arm, section in sections {
    node =
      diagram.section_at(place_of(arm.cell), side_of(arm.way)) else panic("{arm} wasn't traced")
    first = nodes.get_or_insert(section, node)
    expect node == first
  }

  expect Set.of(nodes.values()).size == nodes.size
  expect diagram.network.tanks == sheet.all_of([:tank]).filter_map(tank => tank.tag)

  links = diagram.network.links.filter(link => link.kind is not :nozzle)
  fittings = sheet.all_of([:valve, :one_way, :pump])
  expect links.size == fittings.size
  for at, fitting in fittings {
    link = links[at]
    expect kind_of(link) == fitting.part.name and link.place == place_of(fitting.middle())
    expect link.tag == fitting.tag

    ends = [fitting.way.back(), fitting.way].map(
      way => nodes[sections[Arm { cell: fitting.middle(), way }]]
    )
    expect ends == [link.inlet, link.outlet]
      or (link.kind is :fitting(:valve) and ends == [link.outlet, link.inlet])
  }
}

test "a widely spaced diagram is read as it was meant" (seed: u64) {
  var rng = random.new(seed)
  sheet = random_site(edit rng).sheet(edit rng)
  expect_read_as_meant(read_diagram(sheet.text()), sheet)
}

test "a crowded diagram is read as it was meant, or refused if it's ambiguous" (seed: u64) {
  set_time_limit(120s)
  var rng = random.new(seed)
  for author in [Author.careful, :leaves_ambiguity] {
    draft = crowded_draft(edit rng, author)
    if draft.is_ambiguous() {
      expect not refusal_of(read_diagram, draft.sheet.text()).is_empty()
    } else {
      expect_read_as_meant(read_diagram(draft.sheet.text()), draft.sheet)
    }
  }
}

test "a crowded diagram is refused for just its stray tanks, each by name" (seed: u64) {
  set_time_limit(120s)
  var rng = random.new(seed)
  sheet = crowded_draft(edit rng, :leaves_stray_tanks).sheet
  mistakes = refusal_of(read_diagram, sheet.text())
  strays = sheet.stray_tanks()
  expect mistakes.size == strays.size
  for at, tank in strays {
    expect tank.cells.any(cell => mistakes[at].starts_with("{place_of(cell)} "))
    expect mistakes[at].split_in(ascii_set(" .")).has(tank.name())
  }
}

test "a crowded diagram with a + typed over any straight pipe is refused" (seed: u64) {
  set_time_limit(120s)
  var rng = random.new(seed)
  sheet = crowded_draft(edit rng, :careful).sheet
  for cell in Set.of(sheet.arms.map(arm => arm.cell)) {
    ways = sheet.ways_from(cell)
    if sheet.at(cell) is not some('-' | '|') or ways.size != 2 { continue }

    // It would branch to a + that's alongside.
    if Way.all.any(way => not ways.has(way) and sheet.at(cell.next(way)) == '+') { continue }

    var slip = copy sheet
    slip.write(cell, "+")
    expect not refusal_of(read_diagram, slip.text()).is_empty()
  }
}

// Each pipe here is one character long, so losing it leaves no loose end.
test "a diagram that's typed in capitals keeps all its fittings, or is refused" {
  above = each("*-[A ]", "  ++++\n*-++++-*")
  below = each("*-[B ]", "*-++++-*\n  ++++")
  var rows: List<Text> = [""], accepted = 0
  for _ in 0..4 {
    rows = rows.flat_map(row => [" ", "|", "v", "^", "N"].map(key => row + key))
  }

  for row in rows {
    text = "[C]-*\n\n{above}\n  {row}\n{below}"
    meant = read_diagram(text) catch _ { continue }
    accepted += 1
    in_capitals = read_diagram(text.upper_ascii()) catch _ { continue }
    expect in_capitals.network.links.size == meant.network.links.size
  }

  expect accepted > 100
}
