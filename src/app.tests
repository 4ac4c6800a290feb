// Plays at random against a model of the whole game. The model gives each panel a position on the
// floor and a direction in space, and uses none of the game's poses, nets or rules.
import random
import ./cube { Panel }
import ./hinges
import ./room { Room }

const yard = """
  ~..a.~.#
  .*.....~
  ..xt.a.:
  .t@t..::
  ~.t..A.:
  ..*~....
  #.~..:..
  """

// The axes point east, south and up.
type Vector = (Int, Int, Int)

const down: Vector = (0, 0, -1)

// Turns a vector as tipping the cube over toward (dx, dy) would.
fn tipped(v: Vector, dx: Int, dy: Int) -> Vector {
  if dx != 0 { (v.2 * dx, v.1, -v.0 * dx) } else { (v.0, v.2 * dy, -v.1 * dy) }
}

// A cube on the floor, with the way that each of panels one to six faces.
data Die { x: Int, y: Int, facing: List<Vector> }

fn Die.number_facing(self, way: Vector) -> Int { (@facing.find(way) else panic("no panel")) + 1 }

fn Die.tipped(self, dx: Int, dy: Int) -> Die {
  Die { x: @x + dx, y: @y + dy, facing: @facing.map(v => tipped(v, dx, dy)) }
}

data Model {
  die: Die = Die {
    x: 2,
    y: 3,
    facing: [(0, 0, 1), (0, -1, 0), (1, 0, 0), (-1, 0, 0), (0, 1, 0), down],
  },
  hinges: List<(Int, Int)> = [(1, 2), (2, 6), (3, 6), (4, 6), (5, 6)],
  is_flat: Bool = false,
  damp: Set<Int> = Set(),
  taken: Set<(Int, Int)> = Set(),
  tape: Int = 0,
  has_scissors: Bool = false,
  is_gate_open: Bool = false,
}

fn symbol_under(die: Die) -> u8 { yard.lines().get(die.y)?.get(die.x) else '#' }

fn Model.is_hinged(self, a: Int, b: Int) -> Bool { @hinges.has((a, b)) or @hinges.has((b, a)) }

// Each panel that the hinges reach, by its number, as the cube that would stand on it.
fn Model.laid_out(self) -> Map<Int, Die> {
  var laid = Map.of_pairs([(@die.number_facing(down), @die)])
  for _ in 0..5 {
    for die in laid.values() {
      for (dx, dy) in [(1, 0), (-1, 0), (0, 1), (0, -1)] {
        side = die.number_facing((dx, dy, 0))
        if @is_hinged(die.number_facing(down), side) { laid[side] = die.tipped(dx, dy) }
      }
    }
  }

  laid
}

fn Model.on_floor(self) -> Map<Int, Die> {
  if @is_flat { @laid_out() } else { Map.of_pairs([(@die.number_facing(down), @die)]) }
}

// Returns none if the move should be refused.
fn Model.after(self, move: Move) -> Model? {
  var next = copy self
  match move {
    :go(way) if @is_flat => next.die = Die { ..@die, x: @die.x + way.dx, y: @die.y + way.dy }
    :go(way) => next.die = @die.tipped(way.dx, way.dy)
    :unfold if not @is_flat => next.is_flat = true
    :curl_on(panel) if @is_flat => {
      next.die = try @laid_out().get(panel.number)
      next.is_flat = false
    }
    :move_hinge(cut, taped) if @has_scissors and @tape > 0 and not @is_flat => {
      (a, b) = (taped.low.number, taped.high.number)
      if @is_hinged(a, b) or @damp.has(a) or @damp.has(b) { return none }
      next.hinges[try @hinges.find((cut.low.number, cut.high.number))] = (a, b)
      if next.laid_out().size < 6 { return none }
      next.tape -= 1
    }
    else => return none
  }

  next.settled()
}

fn Model.settled(self) -> Model? {
  var next = copy self
  panels = @on_floor()
  for number, die in panels {
    is_held = panels.any((other, under) => @is_hinged(number, other) and symbol_under(under) != ':')
    is_untouched = not @taken.has((die.x, die.y))
    next.taken.add((die.x, die.y))
    match symbol_under(die) {
      '#' => return none
      'A' if not @is_gate_open => return none
      ':' if @damp.has(number) or not is_held => return none
      '~' if number == 1 => return none
      '~' => next.damp.add(number)
      '*' => _ = next.damp.swap_remove(number)
      't' if is_untouched => next.tape += 1
      'x' => next.has_scissors = true
      else => {}
    }
  }

  if panels.count((_, die) => symbol_under(die) == 'a') == 2 { next.is_gate_open = true }
  next
}

fn expect_same(played: Game, model: Model) {
  body = played.armadillo
  expect Map.of(body.footprint(), spot => (spot.panel().number, (spot.cell.x, spot.cell.y)))
    == Map.of_pairs(model.on_floor().map((number, die) => (number, (die.x, die.y))))
  expect Set.of(body.damp.map(panel => panel.number)) == model.damp
  expect played.tape_left() == model.tape and played.open_gates.has(:round) == model.is_gate_open
}

fn random_move(edit rng: random.Rng) -> Move {
  match rng.below(10) {
    0 | 1 => :unfold
    2 => :curl_on(Panel.all[rng.below(6)])
    3 => :move_hinge(hinges.all_pairs[rng.below(15)], hinges.all_pairs[rng.below(15)])
    else => :go(Direction.all[rng.below(4)])
  }
}

// Plays one game, and adds the name of each move that's made and each refusal to `outcomes`.
fn play_at_random(edit rng: random.Rng, edit outcomes: Set<Text>) {
  start = Game.start(Room.parse(yard))
  var app = App { game: start }, model = Model {}
  for _ in 0..500 {
    move = random_move(edit rng)
    app.attempt(move)
    expected = model.after(move)
    expect (app.refusal is none) == (expected is not none)
    if expected is some(next) { model = next }
    expect_same(app.game, model)
    outcomes.add(match app.refusal {
      none => move.name
      some(:snagged(_, snag)) => snag.name
      some(refusal) => refusal.name
    })
  }

  if model.is_gate_open { outcomes.add("gate_opened") }
  for _ in 0..app.game.move_count { app.undo() }
  expect app.game == start
}

test "long random games agree with the model, and can be undone to the start" {
  var rng = random.new(1), outcomes = Set<Text>()
  for _ in 0..80 { play_at_random(edit rng, edit outcomes) }

  // The games would show little if they never met some of the rules.
  wanted = "go unfold curl_on move_hinge gate_opened no_room shut_gate would_fall would_droop "
    + "too_soggy paint_would_run is_flat is_curled no_scissors no_tape breaks_body tape_slips"
  for outcome in wanted.words() { expect outcomes.has(outcome) }
}
