// A model of the whole game, for other tests to compare with. It gives each panel a position on the
// floor and a direction in space, and uses none of the game's poses, nets or rules.
import random
import ./cube { Panel }
import ./game { Move }
import ./grid { Direction }
import ./hinges

// A small map on which random moves soon meet every rule.
pub const yard = """
  ~..a.~.#
  .*.....~
  ..xt.a.:
  .t@t..::
  ~.t..A.:
  ..*~....
  #.~..:..
  """

// The axes point east, south and up.
pub type Vector = (Int, Int, Int)

pub const down: Vector = (0, 0, -1)

// Turns a vector as tipping the cube over toward (dx, dy) would.
fn tipped(v: Vector, dx: Int, dy: Int) -> Vector {
  if dx != 0 { (v.2 * dx, v.1, -v.0 * dx) } else { (v.0, v.2 * dy, -v.1 * dy) }
}

// A cube on the floor, with the way that each of panels one to six faces.
pub data Die { x: Int, y: Int, facing: List<Vector> }

pub fn Die.number_facing(self, way: Vector) -> Int {
  (@facing.find(way) else panic("no panel")) + 1
}

pub fn Die.tipped(self, dx: Int, dy: Int) -> Die {
  Die { x: @x + dx, y: @y + dy, facing: @facing.map(v => tipped(v, dx, dy)) }
}

pub data Model {
  rows: List<Text>,
  die: Die,
  hinges: List<(Int, Int)> = [(1, 2), (2, 6), (3, 6), (4, 6), (5, 6)],
  is_flat: Bool = false,
  damp: Set<Int> = Set(),
  taken: Set<(Int, Int)> = Set(),
  tape: Int = 0,
  has_scissors: Bool = false,
  has_sequin: Bool = false,
  move_count: Int = 0,
  // The symbols of the gates that are open.
  open_gates: Set<u8> = Set(),
}

pub fn Model.start(map: Str) -> Model {
  rows: List<Text> = map.lines().map(line => "{line}")
  y = rows.find_where(row => row.has('@')) else panic("no start")
  x = rows[y].find('@') else panic("no start")
  facing: List<Vector> = [(0, 0, 1), (0, -1, 0), (1, 0, 0), (-1, 0, 0), (0, 1, 0), down]
  Model { rows, die: Die { x, y, facing } }
}

pub fn Model.symbol_under(self, die: Die) -> u8 { @rows.get(die.y)?.get(die.x) else '#' }

pub fn Model.is_won(self) -> Bool { not @is_flat and @symbol_under(@die) == 'E' }

fn Model.is_hinged(self, a: Int, b: Int) -> Bool { @hinges.has((a, b)) or @hinges.has((b, a)) }

// Each panel that the hinges reach, by its number, as the cube that would stand on it.
pub fn Model.laid_out(self) -> Map<Int, Die> {
  var laid = Map.of_pairs([(@die.number_facing(down), @die)])
  for _ in 0..5 {
    for die in laid.values() {
      for (dx, dy) in [(1, 0), (-1, 0), (0, 1), (0, -1)] {
        side = die.number_facing((dx, dy, 0))
        if @is_hinged(die.number_facing(down), side) { laid[side] = die.tipped(dx, dy) }
      }
    }
  }

  laid
}

pub fn Model.on_floor(self) -> Map<Int, Die> {
  if @is_flat { @laid_out() } else { Map.of_pairs([(@die.number_facing(down), @die)]) }
}

// Returns none if the move should be refused.
pub fn Model.after(self, move: Move) -> Model? {
  var next = copy self
  match move {
    :go(way) if @is_flat => next.die = Die { ..@die, x: @die.x + way.dx, y: @die.y + way.dy }
    :go(way) => next.die = @die.tipped(way.dx, way.dy)
    :unfold if not @is_flat => next.is_flat = true
    :curl_on(panel) if @is_flat => {
      next.die = try @laid_out().get(panel.number)
      next.is_flat = false
    }
    :move_hinge(cut, taped) if @has_scissors and @tape > 0 and not @is_flat => {
      (a, b) = (taped.low.number, taped.high.number)
      if @is_hinged(a, b) or @damp.has(a) or @damp.has(b) { return none }
      next.hinges[try @hinges.find((cut.low.number, cut.high.number))] = (a, b)
      if next.laid_out().size < 6 { return none }
      next.tape -= 1
    }
    else => return none
  }

  next.move_count += 1
  next.settled()
}

// The numbers of the panels that can't lie where they are.
pub fn Model.blocked(self) -> List<Int> {
  panels = @on_floor()
  panels.filter_map((number, die) => {
    is_held =
      panels.any((other, under) => @is_hinged(number, other) and @symbol_under(under) != ':')
    is_blocked = match @symbol_under(die) {
      '#' | 'o' | '=' => true
      'A' | 'B' => not @open_gates.has(@symbol_under(die))
      ':' => @damp.has(number) or not is_held
      '~' => number == 1
      else => false
    }

    if is_blocked { number } else { none }
  })
}

fn Model.settled(self) -> Model? {
  if not @blocked().is_empty() { return none }
  var next = copy self
  panels = @on_floor()
  for number, die in panels {
    is_untouched = not @taken.has((die.x, die.y))
    next.taken.add((die.x, die.y))
    match @symbol_under(die) {
      '~' => next.damp.add(number)
      '*' => _ = next.damp.swap_remove(number)
      't' if is_untouched => next.tape += 1
      'x' => next.has_scissors = true
      '$' => next.has_sequin = true
      else => {}
    }
  }

  for (button, gate) in [(u8('a'), u8('A')), (u8('b'), u8('B'))] {
    pressed = panels.count((_, die) => @symbol_under(die) == button)
    buttons = @rows.sum(row => row.bytes.count(symbol => symbol == button))
    if pressed > 0 and pressed == buttons { next.open_gates.add(gate) }
  }

  next
}

pub fn random_move(edit rng: random.Rng) -> Move {
  match rng.below(10) {
    0 | 1 => :unfold
    2 => :curl_on(Panel.all[rng.below(6)])
    3 => :move_hinge(hinges.all_pairs[rng.below(15)], hinges.all_pairs[rng.below(15)])
    else => :go(Direction.all[rng.below(4)])
  }
}
