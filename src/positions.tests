// Positions from many games, for tests that compare what the screen says with the model.
import random
import ./app
import ./game { Game, Move }
import ./keyboard { Sitting }
import ./model { Model, random_move }
import ./places
import ./room { Room }
import ./screens { Shot }

// One moment of a game, as the real rules and the model each have it.
pub data Position { game: Game, model: Model }

pub fn Position.start(map: Str) -> Position {
  Position { game: Game.start(Room.parse(map)), model: Model.start(map) }
}

fn Position.after(self, move: Move) -> Position? {
  next = try @model.after(move)
  Position { game: @game.after(move) catch e { panic("{move.name} is refused: {e}") }, model: next }
}

// Returns the screen after these keys are typed at this position.
pub fn Position.shot(self, keys: Str = "", size: (Int, Int) = (80, 24)) -> Shot {
  var sitting = Sitting.new(app.playing(@game), size)
  sitting.press(keys)
}

fn positions_along(map: Str, script: Str) -> List<Position> {
  var position = Position.start(map), positions = List<Position>()
  for move in game.moves(script) {
    positions.push(position)
    position = position.after(move) else panic("a walkthrough is refused")
  }

  positions.push(position)
  positions
}

// No walkthrough reaches its exit with tape to spare, or by curling up on it.
const short_cut = """
  ..........
  ..........
  @tx~$...E.
  ..........
  """

// Returns each position along every walkthrough, and along some random games in the model's yard.
pub fn many_positions() -> List<Position> {
  var positions = positions_along(short_cut, "EEEEEEE U6"), rng = random.new(1)
  for index, place in places.all {
    positions.append(positions_along(place.map, places.walkthroughs[index]))
  }

  for _ in 0..10 {
    var position = Position.start(model.yard)
    for _ in 0..100 {
      position = position.after(random_move(edit rng)) else continue
      positions.push(position)
    }
  }

  positions
}

pub fn many_wins() -> List<Position> {
  many_positions().filter(position => position.model.is_won())
}

// The positions at which a cube still has moves to make.
pub fn many_cubes() -> List<Position> {
  many_positions().filter(position => not position.model.is_flat and not position.model.is_won())
}
