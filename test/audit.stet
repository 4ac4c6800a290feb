// Checks a room's chart at every position that a player can reach, by the real rules and with none
// of the chart's shortcuts.
//
// Say that the count is 0 just where the goal is reached, and anywhere else is one more than the
// least that any move leads to, or none if no move leads to a count. Then following the counts gets
// out in that many moves, no way is shorter, and there's a count exactly when there's a way.
import ../src/chart { Chart }
import ../src/cube { Panel }
import ../src/game { Game, Move }
import ../src/grid { Cell, Direction }
import ../src/hinges
import ../src/needs { Goal }
import ../src/net { Spot }
import ../src/room { Item, Room, Shape }

// A whole game apart from its count of moves. `facts` has a bit for each thing that may be so.
data Fingerprint { base: Spot, tape_left: Int, facts: u64 }

fn Fingerprint.of(game: Game, item_cells: [Cell]) -> Fingerprint {
  body = game.armadillo
  var facts = u64(body.is_flat)
  for pair in hinges.all_pairs { facts = 2 * facts + u64(body.hinges.pairs.has(pair)) }
  for panel in Panel.all { facts = 2 * facts + u64(body.damp.has(panel)) }
  for shape in Shape.all { facts = 2 * facts + u64(game.open_gates.has(shape)) }
  for cell in item_cells { facts = 2 * facts + u64(game.tile(cell) is :item(_)) }
  Fingerprint { base: body.base, tape_left: game.tape_left(), facts }
}

fn games_after(game: Game) -> List<Game> {
  if game.is_won() { return [] }
  var moves = Direction.all.map(way => Move.go(way)) + [Move.unfold]
  moves.extend(Panel.all.map(panel => Move.curl_on(panel)))
  if game.hinge_work_refusal() is none {
    for cut in game.armadillo.hinges.pairs {
      for taped in hinges.all_pairs { moves.push(:move_hinge(cut, taped)) }
    }
  }

  moves.filter_map(move => game.after(move) catch _ { none })
}

fn true_count(chart: Chart, game: Game, next_games: [Game], goal: Goal) -> Int? {
  if game.is_won() and (goal is :out or game.found(:sequin) > 0) { return 0 }
  (try next_games.filter_map(next => chart.fewest_moves(next, goal)).min()) + 1
}

// Panics at a position whose count is wrong, and otherwise prints how many there are.
pub fn check_every_position(name: Str, room: Room) {
  start = Game.start(room)
  chart = Chart.of(start.room)
  item_cells = Item.all.flat_map(item => room.cells_with(:item(item)))
  var waiting = Deque<Game>(), seen = Set.of([Fingerprint.of(start, item_cells)])
  waiting.push_back(start)
  while waiting.pop_front() is some(game) {
    next_games = games_after(game)
    for goal in Goal.all {
      if chart.fewest_moves(game, goal) != true_count(chart, game, next_games, goal) {
        panic("{name}: the count for {goal} is wrong at {Fingerprint.of(game, item_cells)}")
      }
    }

    for next in take next_games {
      if seen.add(Fingerprint.of(next, item_cells)) { waiting.push_back(next) }
    }
  }

  Console.print("{name}: {seen.size.with_commas()} positions")
}
