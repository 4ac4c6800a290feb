// The tiles of one place in the craft room, as they are before anything happens there.
import ./grid { Cell }

// The kinds of clutter only differ in how they look.
pub type Clutter = books | reel | ruler

// A gate opens when all the buttons of its shape are pressed at once.
pub type Shape = round | square

pub type Item = scissors | tape | sequin

pub type Tile =
  | floor
  | clutter(Clutter)
  | button(Shape)
  | gate(Shape)
  | gap
  | puddle
  | sponge
  | item(Item)
  | exit

pub type Room { rows: List<List<Tile>>, pub readonly start: Cell }

pub type BadMap = unknown_symbol(Char) | uneven_rows | no_start

table tile_for(symbol: Char) -> Tile? {
  '.' or '@' => :floor
  '#'        => :clutter(:books)
  'o'        => :clutter(:reel)
  '='        => :clutter(:ruler)
  'a'        => :button(:round)
  'A'        => :gate(:round)
  'b'        => :button(:square)
  'B'        => :gate(:square)
  ':'        => :gap
  '~'        => :puddle
  '*'        => :sponge
  'x'        => :item(:scissors)
  't'        => :item(:tape)
  '$'        => :item(:sequin)
  'E'        => :exit
  else       => none
}

// Reads a map that has a line for each row and a symbol for each tile.
pub fn Room.parse(map: Str) -> Room {
  var rows = List<List<Tile>>(), start: Cell? = none
  for y, line in map.lines() {
    var row = List<Tile>()
    for x, symbol in line.char_list() {
      row.push(tile_for(symbol) else fail BadMap.unknown_symbol(symbol))
      if symbol == '@' { start = Cell { x, y } }
    }

    if y > 0 and row.size != rows[0].size { fail BadMap.uneven_rows }
    rows.push(row)
  }

  Room { rows, start: start else fail BadMap.no_start }
}

pub fn Room.height(self) -> Size { @rows.size }

pub fn Room.width(self) -> Size { @rows[0].size }

pub fn Room.cells_with(self, wanted: Tile) -> List<Cell> {
  // Clutter is left out, since it goes on forever outside the room.
  claim if wanted is not :clutter(_) {
    every cell: Cell { result.has(cell) == (@tile(cell) == wanted) }
  }

  var cells = List<Cell>()
  for y, row in @rows {
    for x, tile in row {
      invariant wanted is :clutter(_) or every cell: Cell {
        cells.has(cell) == ((cell.y < y or (cell.y == y and cell.x < x)) and @tile(cell) == wanted)
      }

      if tile == wanted { cells.push(Cell { x, y }) }
    }
  }

  cells
}

pub fn Room.without_puddles(self) -> Room {
  rows = @rows.map(row => row.map(tile => if tile is :puddle { Tile.floor } else { tile }))
  Room { ..self, rows }
}

// There's clutter all around the edge of a room.
pub fn Room.tile(self, cell: Cell) -> Tile { @rows.get(cell.y)?.get(cell.x) else :clutter(:books) }

test "a map gives the tiles and the start" {
  room = Room.parse(".o\n@E")
  expect room.start == Cell { x: 0, y: 1 } and room.tile(Cell { x: 1, y: 1 }) == :exit
  expect room.tile(Cell { x: each(-1, 2), y: 0 }) is :clutter(_)
}

expect Room.parse("@?") fails :unknown_symbol('?')
expect Room.parse("@.\n.") fails :uneven_rows
expect Room.parse("") fails :no_start
