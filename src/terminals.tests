// Makes up a terminal and types its diagram, for tests. It uses none of the program's code.
import random

// A terminal is a lattice of spots, with runs of pipe between some of the neighbors.
const rows = 3
const columns = 4

pub type Spot = tank | joint | crossing
pub type Fitting = plain | valve | one_way | pump

// An arrow on a run points from `from` to `to`.
pub data Run { tag: Text, fitting: Fitting, from: Int, to: Int, is_down: Bool }
pub data Site { spots: List<Spot>, runs: List<Run> }

pub fn tank_tag(spot: Int) -> Text { "T{spot}" }

pub fn random_site(edit rng: random.Rng) -> Site {
  var runs = List<Run>()
  for spot in 0..rows * columns {
    if spot % columns < columns - 1 { add_run(edit runs, edit rng, spot, spot + 1) }
    if spot / columns < rows - 1 { add_run(edit runs, edit rng, spot, spot + columns) }
  }

  var spots = List<Spot>()
  for spot in 0..rows * columns {
    spots.push(
      if run_count(runs, spot) == 4 and rng.chance(0.6) {
        :crossing
      } else if spot == 0 or rng.chance(0.35) {
        :tank
      } else {
        :joint
      }
    )
  }

  Site { spots, runs }
}

fn add_run(edit runs: List<Run>, edit rng: random.Rng, first: Int, second: Int) {
  if rng.chance(0.15) { return }
  fittings: List<Fitting> = [:plain, :valve, :valve, :valve, :one_way, :pump]
  fitting = fittings[rng.below(fittings.size)]
  (from, to) = if rng.chance(0.5) { (first, second) } else { (second, first) }
  runs.push(Run { tag: "F-{runs.size}", fitting, from, to, is_down: second != first + 1 })
}

fn run_count(runs: [Run], spot: Int) -> Int {
  runs.count(run => run.from == spot or run.to == spot)
}

fn row_of(spot: Int) -> Int { 1 + spot / columns * 6 }
fn column_of(spot: Int) -> Int { 7 + spot % columns * 16 }

// The tags go on random sides of their symbols, and either pipe may be on top at a crossing.
pub fn Site.diagram(self, edit rng: random.Rng) -> Text {
  var paper = List.filled(rows * 6, List.filled(columns * 16, u8(' ')))
  for run in @runs { type_run(edit paper, edit rng, run) }
  for spot, kind in @spots {
    symbol: Text = match (kind, run_count(@runs, spot)) {
      (:tank, _) => "[{tank_tag(spot)}]"
      (:crossing, _) => if rng.chance(0.5) { "-" } else { "|" }
      (:joint, 0) => " "
      (:joint, 1) => "*"
      (:joint, _) => "+"
    }

    type_centered(edit paper, row_of(spot), column_of(spot), symbol)
  }

  paper.map(line => line.trim_end().utf8_lossy()).join("\n")
}

fn type_run(edit paper: List<List<u8>>, edit rng: random.Rng, run: Run) {
  (first, last) = (min(run.from, run.to), max(run.from, run.to))
  for row in row_of(first)..=row_of(last) {
    for column in column_of(first)..=column_of(last) {
      paper[row][column] = if run.is_down { '|' } else { '-' }
    }
  }

  arrows = if run.is_down { ["v", "^"] } else { [">", "<"] }
  arrow = arrows[if run.from == first { 0 } else { 1 }]
  symbol: Text = match run.fitting {
    :plain => return
    :valve => "X"
    :one_way => arrow
    :pump => "({arrow})"
  }

  row = (row_of(first) + row_of(last)) / 2
  column = (column_of(first) + column_of(last)) / 2
  type_centered(edit paper, row, column, symbol)

  side = if rng.chance(0.5) { 1 } else { -1 }
  if run.is_down {
    type_centered(edit paper, row, column + 4 * side, run.tag)
  } else {
    type_centered(edit paper, row + side, column, run.tag)
  }
}

fn type_centered(edit paper: List<List<u8>>, row: Int, column: Int, text: Str) {
  for offset, byte in text.bytes { paper[row][column - text.size / 2 + offset] = byte }
}
