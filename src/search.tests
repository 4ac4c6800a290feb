// Searches every way to play a map by the real rules, to show that there's no way around its
// puzzle.
import ./cube { Panel }
import ./game { Game, Move }
import ./grid { Cell, Direction }
import ./hinges { Pair }
import ./net { Spot }
import ./room { Room, Shape }

// All that decides which moves are allowed from now on.
data Situation {
  base: Spot,
  is_flat: Bool,
  hinges: List<Pair>,
  damp: List<Panel>,
  open_gates: List<Shape>,
  has_scissors: Bool,
  tape_left: Int,
  tape_on_floor: List<Cell>,
}

fn Situation.of(played: Game, tape_cells: [Cell]) -> Situation {
  body = played.armadillo
  Situation {
    base: body.base,
    is_flat: body.is_flat,
    hinges: hinges.all_pairs.filter(pair => body.hinges.pairs.has(pair)),
    damp: body.damp,
    open_gates: played.open_gates,
    has_scissors: played.found(:scissors) > 0,
    tape_left: played.tape_left(),
    tape_on_floor: tape_cells.filter(cell => played.tile(cell) is :item(_)),
  }
}

fn moves_to_try(played: Game) -> List<Move> {
  var moves = Direction.all.map(way => Move.go(way)) + [Move.unfold]
  moves.extend(Panel.all.map(panel => Move.curl_on(panel)))
  if played.hinge_work_refusal() is none {
    for cut in played.armadillo.hinges.pairs {
      moves.extend(hinges.all_pairs.map(taped => Move.move_hinge(cut, taped)))
    }
  }

  moves
}

// Returns the fewest moves that reach the exit, or none if nothing does. It only makes the moves
// that `allows` accepts, given the games before and after each.
pub fn fewest_moves(map: Str, allows: fn(Game, Move, Game) -> Bool) -> Size? {
  start = Game.start(Room.parse(map))
  tape_cells = start.room.cells_with(:item(:tape))
  var waiting = Deque<Game>(), seen = Set.of([Situation.of(start, tape_cells)])
  waiting.push_back(start)
  while waiting.pop_front() is some(played) {
    for move in moves_to_try(played) {
      next = played.after(move) catch _ { continue }
      situation = Situation.of(next, tape_cells)
      if seen.has(situation) or not allows(played, move, next) { continue }
      if next.is_won() { return next.move_count }
      seen.add(situation)
      waiting.push_back(next)
    }
  }

  none
}

// Whether every way through a map makes a move that `is_wanted` picks out.
pub fn is_unavoidable(map: Str, is_wanted: fn(Game, Move, Game) -> Bool) -> Bool {
  fewest_moves(map, (before, move, after) => not is_wanted(before, move, after)) is none
}

fn fewest_moves_on(rows: Str) -> Size? { fewest_moves(room.map_from(rows), (_, _, _) => true) }

test "the search finds the shortest way, whichever kinds of move it takes" {
  expect fewest_moves_on("@.E") == 2
  expect fewest_moves_on(".E. ::: .@. ...") == 2
  expect fewest_moves_on("@#E") is none
}
