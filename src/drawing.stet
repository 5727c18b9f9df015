// Reads the characters of a diagram as tiles, symbols and labels.
import ./equipment { Kind }
import ./lines { Line, is_word_character }
import ./mistakes { Mistakes, Place }
import ./pipework { covers, is_short_of, passes_under, tile_along, tile_at }

pub type Axis = across | down

pub table Side | axis: Axis | rows: Int | columns: Int | direction: Str {
  north        | :down      | -1        | 0            | "above"
  east         | :across    | 0         | 1            | "on the right"
  south        | :down      | 1         | 0            | "below"
  west         | :across    | 0         | -1           | "on the left"
}

pub table opposite(side: Side) -> Side {
  :north => :south
  :east  => :west
  :south => :north
  :west  => :east
}

claim every side: Side { opposite(side) != side and opposite(side).axis == side.axis }

pub fn beside(place: Place, side: Side) -> Place {
  Place { row: place.row + side.rows, column: place.column + side.columns }
}

// What one character stands for, as far as liquid is concerned.
pub type Tile =
  | blank
  | pipe(Axis)
  | crossing  // Two pipes that pass without joining.
  | joint
  | cap
  | tank
  | fitting(Axis)  // A valve, a one-way valve or the arrow of a pump.
  | casing         // A bracket of a pump that's in a horizontal pipe.
  | flank(Side)    // A bracket of a pump that's in a vertical pipe, with the arrow on that side.

pub data Symbol {
  kind: Kind,
  place: Place,  // Its leftmost character.
  width: Int = 1,
  outlet: Side = :east,  // Where its arrow points. A valve's is east or south.
  tag: Text? = none,
}

pub fn Symbol.middle(self) -> Place { Place { ..@place, column: @place.column + @width / 2 } }

pub fn Symbol.has(self, place: Place) -> Bool {
  place.row == @place.row and @place.column <= place.column < @place.column + @width
}

// The place of each of its characters, from left to right.
pub fn Symbol.places(self) -> List<Place> {
  claim every place: Place { result.has(place) == covers(self, place) }

  var places = List<Place>()
  for offset in 0..@width {
    places.push(Place { ..@place, column: @place.column + offset })
  }

  places
}

pub data Edge { place: Place, side: Side }

// All four sides of each of its characters.
pub fn Symbol.edges(self) -> List<Edge> {
  claim every place: Place, side: Side { result.has(Edge { place, side }) == covers(self, place) }

  var edges = List<Edge>()
  places = @places()
  for done, place in places {
    invariant every edge: Edge { edges.has(edge) == places[..done].has(edge.place) }

    for side in Side.all { edges.push(Edge { place, side }) }
  }

  edges
}

// A tag that stands outside any tank, and has yet to be attached to its symbol.
pub data Label { text: Text, place: Place }

pub data Drawing {
  lines: List<Line>,
  tiles: List<List<Tile>>,
  symbols: List<Symbol> = [],
  labels: List<Label> = [],
}

// The paper is blank beyond the edges of what was typed.
pub fn Drawing.tile(self, place: Place) -> Tile {
  row = @tiles.get(place.row) else return :blank
  row.get(place.column) else :blank
}

pub fn Drawing.tanks(self) -> List<Symbol> { @symbols.filter(symbol => symbol.kind is :tank) }

// The places that aren't blank, in reading order.
pub fn Drawing.places(self) -> List<Place> {
  claim every place: Place {
    result.has(place) == (tile_at(self, place.row, place.column) is not :blank)
  }

  var places = List<Place>()
  for row, tiles in @tiles {
    for column, tile in tiles {
      invariant every place: Place {
        is_passed = place.row < row or (place.row == row and place.column < column)
        places.has(place) == (is_passed and tile_at(self, place.row, place.column) is not :blank)
      }

      if tile is not :blank { places.push(Place { row, column }) }
    }
  }

  places
}

// The places that have one kind of tile, in reading order.
pub fn Drawing.places_of(self, wanted: Tile) -> List<Place> {
  var places = List<Place>()
  for row, tiles in @tiles {
    for column, tile in tiles {
      if tile == wanted { places.push(Place { row, column }) }
    }
  }

  places
}

// Every valve lies across until `turn_valves`, and there are no crossings until `mark_crossings`.
pub fn read_characters(lines: [Line]) -> Drawing {
  var drawing = Drawing { lines: [], tiles: [] }, mistakes = Mistakes()
  for row, line in lines {
    drawing.lines.push(line)
    drawing.tiles.push(List.filled(line.typed.size, Tile.blank))

    var column = 0
    while column < line.typed.size {
      place = Place { row, column }
      column += drawing.read_item(place, line.typed.bytes[column..]) catch Unreadable(problem) {
        // Columns can't be trusted after a tab or a wide character, so the line ends here.
        mistakes.add(place, problem.message)
        break
      }
    }
  }

  mistakes.refuse_if_any()
  drawing
}

table Unreadable | message: Str {
  tab            | "a tab has no fixed width, so use spaces"
  character      | "this character isn't part of a diagram. Put notes after a #"
  pump           | "a pump is drawn as (>), (<), (^) or (v)"
  tank           | "a tank is drawn as [T1] on one line, with nothing inside but its tag and spaces"
}

table arrow(character: u8) -> Side? {
  '^'  => :north
  '>'  => :east
  'v'  => :south
  '<'  => :west
  else => none
}

// Reads whatever `rest` begins with, and returns its width.
fn Drawing.read_item(edit self, place: Place, rest: [u8]) -> Int {
  width = tag_width(rest)
  if width > 0 {
    @labels.push(Label { text: rest[..width].utf8_lossy(), place })
    return width
  }

  match rest[0] {
    ' ' => {}
    '-' => @lay(place, :pipe(:across))
    '|' => @lay(place, :pipe(:down))
    '+' => @lay(place, :joint)
    '*' => @lay(place, :cap)
    'X' => @add_fitting(Symbol { kind: :fitting(:valve), place })
    '(' => return @read_pump(place, rest)
    '[' => return @read_tank(place, rest)
    '\t' => fail Unreadable.tab
    else => {
      outlet = arrow(rest[0]) else fail Unreadable.character
      @add_fitting(Symbol { kind: :fitting(:one_way), place, outlet })
    }
  }

  1
}

fn Drawing.read_pump(edit self, place: Place, rest: [u8]) -> Int {
  ['(', middle, ')', ..] = rest else fail Unreadable.pump
  outlet = arrow(middle) else fail Unreadable.pump
  pump = Symbol { kind: :fitting(:pump), place, width: 3, outlet }
  for side in [Side.west, Side.east] {
    bracket: Tile = if outlet.axis is :across { :casing } else { :flank(opposite(side)) }
    @lay(beside(pump.middle(), side), bracket)
  }

  @add_fitting(pump)
  3
}

fn Drawing.read_tank(edit self, place: Place, rest: [u8]) -> Int {
  end = rest.find(']') else fail Unreadable.tank
  inside = rest[1..end].trim_chars(" ")
  if word_width(inside) != inside.size { fail Unreadable.tank }

  tag: Text? = if inside.is_empty() { none } else { inside.utf8_lossy() }
  tank = Symbol { kind: :tank, place, width: end + 1, tag }
  for each in tank.places() { @lay(each, :tank) }
  @symbols.push(tank)
  end + 1
}

fn Drawing.lay(edit self, place: Place, tile: Tile) { @tiles[place.row][place.column] = tile }

fn Drawing.add_fitting(edit self, symbol: Symbol) {
  @lay(symbol.middle(), :fitting(symbol.outlet.axis))
  @symbols.push(symbol)
}

// A word is made of letters, digits and underscores, with single hyphens between them.
fn word_width(text: [u8]) -> Size {
  var width = 0
  while is_word_character(text, width) {
    width += 1
    if text.get(width) == '-' and is_word_character(text, width + 1) { width += 1 }
  }

  width
}

// Returns 0 if `text` doesn't begin with a tag. A lone X or v is a symbol, even in X-X, but X-101
// is a tag.
fn tag_width(text: [u8]) -> Size {
  is_symbol = match text {
    ['X' | 'v', '-', '0'..='9', ..] => false
    ['X' | 'v', ..] => not is_word_character(text, 1)
    else => false
  }

  if is_symbol { 0 } else { word_width(text) }
}

// An X looks the same either way round, so it takes its direction from the pipe that it's in.
pub fn Drawing.turn_valves(edit self) {
  var mistakes = Mistakes()
  for id in 0..@symbols.size {
    if @symbols[id].kind is not :fitting(:valve) { continue }
    place = @symbols[id].place
    piped = Side.all.filter(side => @tile(beside(place, side)) == :pipe(side.axis))
    is_down = piped.any(side => side.axis is :down)
    if piped.is_empty() {
      mistakes.add(place, "this valve needs a - or a | next to it, to show which way it lies")
    } else if is_down and piped.any(side => side.axis is :across) {
      mistakes.add(place, "a valve has to be in one straight pipe. Turn or branch at a +")
    } else if is_down {
      @symbols[id].outlet = :south
      @lay(place, :fitting(:down))
    }
  }

  mistakes.refuse_if_any()
}

pub fn Drawing.mark_crossings(edit self) {
  for place in @find_crossings() { @lay(place, :crossing) }
}

// A pipe passes under any others that lie square in its way, if it goes on at their far side.
fn Drawing.find_crossings(self) -> List<Place> {
  claim every place: Place {
    result.has(place) == any start: Place { passes_under(self, start, place) }
  }

  var crossings = List<Place>()
  starts = @places()
  for done, start in starts {
    invariant every place: Place {
      crossings.has(place) == any at in 0..done { passes_under(self, starts[at], place) }
    }

    if @tile(start) is :pipe(axis) { crossings.append(@crossings_after(start, axis)) }
  }

  crossings
}

fn Drawing.crossings_after(self, start: Place, axis: Axis) -> List<Place> {
  proved require tile_at(self, start.row, start.column) == :pipe(axis)
  claim every each: Place { result.has(each) == passes_under(self, start, each) }

  onward = if axis is :across { Side.east } else { Side.south }
  var passed = List<Place>(), place = beside(start, onward)
  while @tile(place) is :pipe(other) and other != axis {
    invariant place.row == start.row + if axis is :down { passed.size + 1 } else { 0 }
    invariant place.column == start.column + if axis is :across { passed.size + 1 } else { 0 }
    invariant every each: Place {
      passed.has(each) == is_short_of(start, axis, passed.size + 1, each)
    }

    invariant every nearer in 1..=passed.size {
      tile_along(self, start, axis, nearer) is :pipe(square) and square != axis
    }

    passed.push(place)
    place = beside(place, onward)
  }

  if @tile(place) == :pipe(axis) { passed } else { [] }
}
