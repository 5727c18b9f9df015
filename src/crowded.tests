// Makes up a terminal that's packed as tightly as README.md allows, for tests. It adds one thing at
// a time, and rubs out any that breaks a rule of drawing. It uses none of the program's code.
import random
import ./sheets { Arm, Cell, Item, Part, Sheet, Way, blank_sheet }

const rows = 10
const columns = 20

data Label { cells: List<Cell>, item: Int }
pub type Draft { pub sheet: Sheet, labels: List<Label> = [] }

// A careful author leaves nothing to be refused. The others may each leave one kind of thing.
pub type Author = careful | leaves_ambiguity | leaves_stray_tanks

pub fn crowded_draft(edit rng: random.Rng, author: Author) -> Draft {
  var draft = Draft { sheet: blank_sheet(rows, columns) }, attempt = 0
  while attempt < 100 {
    var next = copy draft
    fits = match attempt {
      0..=24 => next.sheet.items.size < 4 and next.add_tank(edit rng)
      25..=64 => next.add_pipes(edit rng, rng.below(next.sheet.items.size))
      else => next.add_fitting(edit rng)
    }

    is_kept = fits
      and next.is_well_formed()
      and (author is :leaves_ambiguity or not next.is_ambiguous())
      and (author is :leaves_stray_tanks or next.sheet.stray_tanks().is_empty())
    if is_kept { draft = next }
    if not draft.sheet.items.is_empty() { attempt += 1 }
  }

  draft
}

fn any_cell(edit rng: random.Rng) -> Cell {
  Cell { row: rng.below(rows), column: rng.below(columns) }
}

fn Draft.is_blank(self, cells: [Cell]) -> Bool { cells.all(cell => @sheet.at(cell) == ' ') }

fn Draft.is_letter(self, cell: Cell) -> Bool {
  @sheet.at(cell) is some(typed) and (typed.is_letter() or typed.is_digit())
}

fn Draft.is_label(self, cell: Cell) -> Bool { @labels.any(label => label.cells.has(cell)) }

fn Draft.is_tank(self, cell: Cell) -> Bool {
  @sheet.items.any(item => item.part is :tank and item.cells.has(cell))
}

fn Draft.add_tank(edit self, edit rng: random.Rng) -> Bool {
  tag = "T{@sheet.items.size}"
  cells = any_cell(edit rng).span(4)
  if not @is_blank(cells) { return false }

  is_empty = rng.chance(0.2)
  @sheet.write(cells[0], if is_empty { "[  ]" } else { "[{tag}]" })
  @sheet.items.push(Item { part: :tank, tag, cells })
  (not is_empty or @add_label(edit rng, tag)) and @add_pipes(edit rng, @sheet.items.size - 1)
}

// Lays a pipe with a few bends, or a rack of straight ones side by side, most often from a tank.
fn Draft.add_pipes(edit self, edit rng: random.Rng, item: Int) -> Bool {
  tank = @sheet.items[item]
  var cell = if rng.chance(0.7) { tank.cells[rng.below(4)] } else { any_cell(edit rng) }
  var way = Way.all[rng.below(4)]
  is_rack = rng.chance(0.6)
  for _ in 0..=rng.below(3) {
    end = @lay_pipe(edit rng, cell, way)
    turn = Way.all[(Int(way) + 1) % 4]
    if is_rack {
      cell = cell.next(turn)
    } else {
      (cell, way) = (end, if rng.chance(0.5) { turn } else { turn.back() })
    }
  }

  @retype_pipes()
  @sheet.arms.size <= rows * columns  // The rest of the paper is for tags.
}

// Returns the cell that it ends in.
fn Draft.lay_pipe(edit self, edit rng: random.Rng, start: Cell, way: Way) -> Cell {
  var cell = start
  for _ in 0..=rng.below(8) {
    next = cell.next(way)
    if [cell, next].any(each => @sheet.at(each) is none or @is_label(each)) { break }
    if @is_tank(cell) and (cell != start or @is_tank(next)) { break }
    @sheet.join(cell, way)
    if not @is_tank(next) and rng.chance(0.3) { @sheet.write(next, [way.pipe]) }
    cell = next
  }

  cell
}

fn Draft.retype_pipes(edit self) {
  cells = @pipework()
  for cell in cells {
    match @sheet.ways_from(cell) {
      [_] => @sheet.write(cell, "*")
      [one, other] if one == other.back() => @sheet.write(cell, [one.pipe])
      [_, _, _, _] if @sheet.at(cell) is some('-' | '|') => {}
      else => @sheet.write(cell, "+")
    }
  }

  for cell in cells {
    for way in Way.all {
      if @sheet.at(cell) == '+' and @sheet.at(cell.next(way)) == '+' { @sheet.join(cell, way) }
    }
  }
}

fn Draft.pipework(self) -> List<Cell> {
  Set.of(@sheet.arms.map(arm => arm.cell)).keys().filter(cell => not @is_tank(cell))
}

fn Draft.is_straight_pipe(self, cell: Cell) -> Bool {
  @sheet.at(cell) is some('-' | '|') and @sheet.ways_from(cell).size == 2
}

fn Draft.add_fitting(edit self, edit rng: random.Rng) -> Bool {
  middle = rng.choice(@pipework().filter(cell => @is_straight_pipe(cell))) else return false
  way = @sheet.ways_from(middle)[rng.below(2)]
  (part, symbol, letter): (Part, Text, Str) = match rng.below(4) {
    0 => (:pump, "({way.arrow})", "P")
    1 => (:one_way, way.arrow, "N")
    else => (:valve, "X", "V")
  }

  cells = Cell { ..middle, column: middle.column - symbol.size / 2 }.span(symbol.size)
  brackets = cells.filter(cell => cell != middle)
  has_room = if way.pipe == '-' {
    brackets.all(cell => @is_straight_pipe(cell))
  } else {
    @is_blank(brackets)
  }

  if not has_room { return false }

  tag: Text? = if part is :one_way and rng.chance(0.5) {
    none
  } else {
    "{letter}{@sheet.items.size}"
  }

  @sheet.write(cells[0], symbol)
  @sheet.items.push(Item { part, tag, cells, way })
  @add_label(edit rng, tag else return true)
}

// Types the newest item's tag anywhere that's within its reach.
fn Draft.add_label(edit self, edit rng: random.Rng, tag: Str) -> Bool {
  item = @sheet.items.size - 1
  middle = @sheet.items[item].middle()
  for _ in 0..20 {
    first = Cell { row: middle.row + rng.below(3) - 1, column: middle.column + rng.below(11) - 6 }
    label = Label { cells: first.span(tag.size), item }
    is_apart = not first.next(:left).span(tag.size + 2).any(cell => @is_letter(cell))
    if is_apart and @is_blank(label.cells) and @nearest_items(label).has(item) {
      @sheet.write(first, tag)
      @labels.push(label)
      return true
    }
  }

  false
}

// Measures between every character of the label and every character of each item that could take
// it.
fn Draft.nearest_items(self, label: Label) -> List<Int> {
  var in_reach = List<(Int, Int)>()
  for id, item in @sheet.items {
    if item.part is :tank and @is_letter(item.middle()) { continue }
    for cell in item.cells {
      for letter in label.cells {
        (lines, across) = ((cell.row - letter.row).abs(), (cell.column - letter.column).abs())
        if lines <= 1 and across <= 3 { in_reach.push((2 * lines + across, id)) }
      }
    }
  }

  (least, _) = in_reach.min() else return []
  Set.of(in_reach.filter(each => each.0 == least).map(each => each.1)).keys()
}

// Whether what's meant is one of the ways to read what's typed.
fn Draft.is_well_formed(self) -> Bool {
  @labels.all(label => @nearest_items(label).has(label.item)) and @pipework().all(cell => {
    ways = @sheet.ways_from(cell)
    match @sheet.at(cell) {
      some('+') => not Way.all.any(way => @is_tank(cell.next(way)))
      some('*') =>
        not @is_tank(cell.next(ways[0])) and @sheet.at(cell.next(ways[0])) is not some('+' | '*')
      some('X') => ways.any(way => @sheet.at(cell.next(way)) == way.pipe)
      some('-' | '|') => ways.all(way => @sheet.at(@past_pipes(cell, way)) == way.pipe)
      else => true
    }
  })
}

// The first cell from here on that doesn't show a pipe lying square to `way`.
fn Draft.past_pipes(self, start: Cell, way: Way) -> Cell {
  var cell = start
  while @sheet.at(cell) is some('-' | '|') and @sheet.at(cell) != way.pipe { cell = cell.next(way) }
  cell
}

// Whether there's another way to read it too.
pub fn Draft.is_ambiguous(self) -> Bool {
  count_matchings(@labels.map(label => @nearest_items(label)), []) > 1 or @pipework().any(cell => {
    if @is_letter(cell) {
      return @is_letter(cell.next(:left)) or @is_letter(cell.next(:right))
    }

    @sheet.at(cell) == '+' and Way.all.any(way => {
      beyond = @past_pipes(cell.next(way), way)
      not @sheet.arms.has(Arm { cell, way }) and (@sheet.at(beyond) == '+' or @is_tank(beyond))
    })
  })
}

// The number of ways to give each label an item of its own.
fn count_matchings(choices: [List<Int>], taken: [Int]) -> Int {
  first = choices.first() else return 1
  first.sum(item => if taken.has(item) { 0 } else { count_matchings(choices[1..], taken + [item]) })
}

test "crowded sheets have the tight spots that they're made for" {
  set_time_limit(120s)
  var rng = random.new(1), seen = Set<Text>()
  for _ in 0..20 {
    draft = crowded_draft(edit rng, :careful)
    sheet = draft.sheet
    crossings =
      draft.pipework().filter(cell => sheet.at(cell) != '+' and sheet.ways_from(cell).size == 4)
    if sheet.text().contains("||") { seen.add("pipes side by side") }
    if sheet.text().contains("++") { seen.add("joints that touch") }
    if crossings.any(cell => crossings.has(cell.next(:right))) { seen.add("a row of crossings") }
    if crossings.any(cell => crossings.has(cell.next(:down))) { seen.add("a column of crossings") }
    if draft.labels.any(label => draft.nearest_items(label).size > 1) { seen.add("a tied tag") }
  }

  expect seen.size == 5
}
