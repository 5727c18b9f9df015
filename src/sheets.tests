// A typed diagram, along with what its author meant by it, for tests. It uses none of the program's
// code, and never works out a join from the characters.

pub table Way | rows: Int | columns: Int | pipe: u8 | arrow: Str {
  up          | -1        | 0            | '|'      | "^"
  right       | 0         | 1            | '-'      | ">"
  down        | 1         | 0            | '|'      | "v"
  left        | 0         | -1           | '-'      | "<"
}

pub fn Way.back(self) -> Way { Way.all[(Int(self) + 2) % 4] }

pub data Cell { row: Int, column: Int }

pub fn Cell.next(self, way: Way) -> Cell {
  Cell { row: @row + way.rows, column: @column + way.columns }
}

// This cell and those to its right.
pub fn Cell.span(self, width: Int) -> List<Cell> {
  List.filled_by(width, offset => Cell { row: @row, column: @column + offset })
}

// A pipe that leaves a cell by one side.
pub data Arm { cell: Cell, way: Way }

pub type Part = tank | valve | one_way | pump

// A fitting lies along `way`, and its arrow points that way.
pub data Item { part: Part, tag: Text?, cells: List<Cell>, way: Way = :right }

pub fn Item.middle(self) -> Cell { @cells[@cells.size / 2] }

pub fn Item.name(self) -> Text {
  @tag else "one-way valve at {@middle().row + 1}:{@middle().column + 1}"
}

pub data Sheet { paper: List<List<u8>>, arms: Set<Arm> = Set(), items: List<Item> = [] }

pub fn blank_sheet(rows: Int, columns: Int) -> Sheet {
  Sheet { paper: List.filled(rows, List.filled(columns, u8(' '))) }
}

pub fn Sheet.text(self) -> Text {
  @paper.map(line => "{line.trim_end().utf8_lossy()}\n").join("")
}

// Returns none beyond the edge of the paper.
pub fn Sheet.at(self, cell: Cell) -> u8? { try (try @paper.get(cell.row)).get(cell.column) }

pub fn Sheet.write(edit self, first: Cell, text: [u8]) {
  for offset, byte in text { @paper[first.row][first.column + offset] = byte }
}

pub fn Sheet.join(edit self, cell: Cell, way: Way) {
  @arms.add(Arm { cell, way })
  @arms.add(Arm { cell: cell.next(way), way: way.back() })
}

pub fn Sheet.ways_from(self, cell: Cell) -> List<Way> {
  Way.all.filter(way => @arms.has(Arm { cell, way }))
}

// In reading order.
pub fn Sheet.all_of(self, parts: [Part]) -> List<Item> {
  @items
    .filter(item => parts.has(item.part))
    .sorted_by(item => (item.middle().row, item.middle().column))
}

// The tanks that nothing runs into, or that touch a pipe or a fitting that they aren't joined to.
pub fn Sheet.stray_tanks(self) -> List<Item> {
  @all_of([:tank]).filter(tank => {
    joined = tank.cells.flat_map(cell => @ways_from(cell).map(way => cell.next(way)))
    touched = tank.cells.flat_map(cell => Way.all.filter_map(way => @pipework_at(cell.next(way))))
    joined.is_empty() or not touched.all(cell => joined.has(cell))
  })
}

// If a pipe or a fitting is typed here, the cell that it's joined by. No pipe runs through the
// brackets of an upright pump, so for those it's the arrow.
fn Sheet.pipework_at(self, cell: Cell) -> Cell? {
  item = @items.first_where(each => each.cells.has(cell))
  if item?.part == :tank or @at(cell) == '*' { return none }
  if @ways_from(cell).is_empty() { (try item).middle() } else { cell }
}

// Gives two arms the same number if pipe joins them, with no tank or fitting in between.
pub fn Sheet.sections(self) -> Map<Arm, Int> {
  stops =
    Set.of(@items.flat_map(item => if item.part is :tank { item.cells } else { [item.middle()] }))
  arms = @arms.keys()
  var numbers = Map<Arm, Int>(), groups = List<List<Arm>>()
  for number, arm in arms {
    numbers[arm] = number
    groups.push([arm])
  }

  for arm in arms {
    var joined: List<Arm> = [Arm { cell: arm.cell.next(arm.way), way: arm.way.back() }]
    for way in @ways_from(arm.cell) {
      if not stops.has(arm.cell) and (@at(arm.cell) == '+' or way == arm.way.back()) {
        joined.push(Arm { cell: arm.cell, way })
      }
    }

    for other in joined {
      (kept, merged) = (numbers[arm], numbers[other])
      if kept == merged { continue }
      for member in replace(edit groups[merged], []) {
        numbers[member] = kept
        groups[kept].push(member)
      }
    }
  }

  numbers
}
