import random
import ./helpers { mistakes_of }
import ./terminals { random_site }

// Shows each link as "inlet kind outlet", with a tank's tag or a section's node for each end.
fn links_of(text: Str) -> List<Text> {
  network = read_diagram(text).network
  network.links.map(link => {
    ends = [link.inlet, link.outlet].map(node => network.tanks.get(node) else "{node}")
    "{ends[0]} {link.tag else link.kind.name} {ends[1]}"
  })
}

test "fittings divide a pipe into sections" {
  expect links_of("     V1  P1\n[A]--X--(>)<[B]")
    == ["2 V1 3", "3 P1 4", "5 one_way 4", "A nozzle 2", "B nozzle 5"]
}

test "a vertical fitting leads the way that it points" {
  expect links_of("[A]\n v\n(^) P1\n[B]") == ["2 one_way 3", "4 P1 3", "A nozzle 2", "B nozzle 4"]
}

test "a + joins two pipes, and a crossing doesn't" {
  expect links_of("   [A]\n    |\n[B]-+-[C]\n    |\n   [D]")
    == ["A nozzle 4", "B nozzle 4", "C nozzle 4", "D nozzle 4"]
  expect links_of("   [A]\n    |\n[B]-{each("-", "|")}-[C]\n    |\n   [D]")
    == ["A nozzle 4", "B nozzle 5", "C nozzle 5", "D nozzle 4"]
}

test "two pipes that meet the same tank are separate sections" {
  expect links_of("[A]-[B]-[C]") == ["A nozzle 3", "B nozzle 3", "B nozzle 4", "C nozzle 4"]
}

test "a pipe that bypasses a valve puts both its ends in one section" {
  expect links_of("      V1\n[A]-+-X-+\n    +---+") == ["1 V1 1", "A nozzle 1"]
}

test "refuses a diagram that has no tanks" {
  expect mistakes_of(() => { _ = read_diagram(each("", "# a note", "*--*")) })
    == ["1:1 the diagram has no tanks"]
}

test "a diagram with any one character of pipework rubbed out is refused" (seed: u64) {
  var rng = random.new(seed)
  text = random_site(edit rng).diagram(edit rng)
  drawing = read_diagram(text).drawing

  // A tank with a letter of its tag rubbed out is still a tank.
  pipework = drawing.places().filter(place => drawing.tile(place) is not :tank)
  for place in rng.sample(pipework, min(pipework.size, 5)) {
    var lines = copy drawing.lines
    line = drawing.lines[place.row]
    lines[place.row] = "{line[..place.column]} {line[place.column + 1..]}"
    expect not mistakes_of(() => { _ = read_diagram(lines.join("\n")) }).is_empty()
  }
}
