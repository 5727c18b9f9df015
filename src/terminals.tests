// Makes up a terminal and types its diagram, for tests. It uses none of the program's code.
import random
import ./sheets { Cell, Item, Part, Sheet, Way, blank_sheet }

// A terminal is a lattice of spots, with runs of pipe between some of the neighbors.
const rows = 3
const columns = 4

type Spot = tank | joint | crossing
type Fitting = plain | valve | one_way | pump

// An arrow on a run points from `from` to `to`.
data Run { tag: Text, fitting: Fitting, from: Int, to: Int, is_down: Bool }
pub type Site { spots: List<Spot>, runs: List<Run> }

fn tank_tag(spot: Int) -> Text { "T{spot}" }

pub fn random_site(edit rng: random.Rng) -> Site {
  var runs = List<Run>()
  for spot in 0..rows * columns {
    if spot % columns < columns - 1 { add_run(edit runs, edit rng, spot, spot + 1) }
    if spot / columns < rows - 1 { add_run(edit runs, edit rng, spot, spot + columns) }
  }

  var spots = List<Spot>()
  for spot in 0..rows * columns {
    spots.push(
      if run_count(runs, spot) == 4 and rng.chance(0.6) {
        :crossing
      } else if spot == 0 or rng.chance(0.35) {
        :tank
      } else {
        :joint
      }
    )
  }

  Site { spots, runs }
}

fn add_run(edit runs: List<Run>, edit rng: random.Rng, first: Int, second: Int) {
  if rng.chance(0.15) { return }
  fittings: List<Fitting> = [:plain, :valve, :valve, :valve, :one_way, :pump]
  fitting = fittings[rng.below(fittings.size)]
  (from, to) = if rng.chance(0.5) { (first, second) } else { (second, first) }
  runs.push(Run { tag: "F-{runs.size}", fitting, from, to, is_down: second != first + 1 })
}

fn run_count(runs: [Run], spot: Int) -> Int {
  runs.count(run => run.from == spot or run.to == spot)
}

fn cell_of(spot: Int) -> Cell {
  Cell { row: 1 + spot / columns * 6, column: 7 + spot % columns * 16 }
}

// The tags go on random sides of their symbols, and either pipe may be on top at a crossing.
pub fn Site.sheet(self, edit rng: random.Rng) -> Sheet {
  var sheet = blank_sheet(rows * 6, columns * 16)
  for run in @runs { type_run(edit sheet, edit rng, run) }
  for spot, kind in @spots {
    symbol: Text = match (kind, sheet.ways_from(cell_of(spot))) {
      (:tank, _) => "[{tank_tag(spot)}]"
      (:crossing, _) => if rng.chance(0.5) { "-" } else { "|" }
      (:joint, []) => " "
      (:joint, [_]) => "*"
      (:joint, [:right, :left]) => "-"
      (:joint, [:up, :down]) => "|"
      (:joint, _) => "+"
    }

    cells = type_centered(edit sheet, cell_of(spot), symbol)
    if kind is :tank {
      sheet.items.push(Item { part: :tank, tag: tank_tag(spot), cells })
      sheet.arms.retain(arm => not (cells.has(arm.cell) and cells.has(arm.cell.next(arm.way))))
      if run_count(@runs, spot) == 0 { type_stub(edit sheet, cells[cells.size - 1]) }
    }
  }

  sheet
}

fn type_run(edit sheet: Sheet, edit rng: random.Rng, run: Run) {
  (from, to) = (cell_of(run.from), cell_of(run.to))
  onward: Way = if run.is_down { :down } else { :right }
  way = if run.from < run.to { onward } else { onward.back() }
  var cell = from
  while cell != to {
    sheet.write(cell, [way.pipe])
    sheet.join(cell, way)
    cell = cell.next(way)
  }

  (part, symbol): (Part, Text) = match run.fitting {
    :plain => return
    :valve => (:valve, "X")
    :one_way => (:one_way, way.arrow)
    :pump => (:pump, "({way.arrow})")
  }

  middle = Cell { row: (from.row + to.row) / 2, column: (from.column + to.column) / 2 }
  cells = type_centered(edit sheet, middle, symbol)
  sheet.items.push(Item { part, tag: run.tag, cells, way })

  side = if rng.chance(0.5) { 1 } else { -1 }
  label = if run.is_down {
    Cell { ..middle, column: middle.column + 4 * side }
  } else {
    Cell { ..middle, row: middle.row + side }
  }

  _ = type_centered(edit sheet, label, run.tag)
}

// A spare tank needs a capped stub, which goes to the right of its last cell.
fn type_stub(edit sheet: Sheet, last: Cell) {
  sheet.write(last.next(:right), "-*")
  for cell in last.span(2) { sheet.join(cell, :right) }
}

// Returns the cells that it typed in.
fn type_centered(edit sheet: Sheet, middle: Cell, text: Str) -> List<Cell> {
  first = Cell { ..middle, column: middle.column - text.size / 2 }
  sheet.write(first, text)
  first.span(text.size)
}
