// What to tell a player who asks for the way out.
import ./chart { Chart, moves_to_try }
import ./game { Game, Move }
import ./needs { Goal }

pub type Advice = way_out(move_count: Size, first: Move) | dead_end(undo_count: Size)

// An answer that's on the screen. It only gives the count until it's asked for again.
pub data Nudge { goal: Goal, advice: Advice, is_repeated: Bool = false }

pub fn Nudge.named_move(self) -> Move? {
  if @is_repeated and @advice is :way_out(_, first) { first } else { none }
}

// `history` has the game before each move that can be undone, oldest first.
pub fn advice(chart: Chart, game: Game, history: [Frozen<Game>], goal: Goal) -> Advice {
  require not game.is_won()

  // The count is the chart's, and the named move is accepted and takes one off it.
  claim if result is :way_out(move_count, first) {
    chart.fewest_moves(game, goal) == move_count
      and chart.fewest_moves(game.after(first), goal) == move_count - 1
  }

  // At a dead end the chart has no way out, and nor has it until that many moves are undone.
  claim if result is :dead_end(undo_count) {
    chart.fewest_moves(game, goal) is none
      and 1 <= undo_count <= history.size
      and chart.fewest_moves(history[history.size - undo_count], goal) is not none
      and every fewer in 1..undo_count {
        chart.fewest_moves(history[history.size - fewer], goal) is none
      }
  }

  move_count =
    chart.fewest_moves(game, goal) else return :dead_end(undos_to_a_way_out(chart, history, goal))
  :way_out(move_count, first_move(chart, game, goal, move_count))
}

fn first_move(chart: Chart, game: Game, goal: Goal, move_count: Size) -> Move {
  claim chart.fewest_moves(game.after(result), goal) == move_count - 1

  for move in moves_to_try(game) {
    next = game.after(move) catch _ { continue }
    if chart.fewest_moves(next, goal) == move_count - 1 { return move }
  }

  panic("a way out begins with a move")
}

fn undos_to_a_way_out(chart: Chart, history: [Frozen<Game>], goal: Goal) -> Size {
  at = history.find_last_where(earlier => chart.fewest_moves(earlier, goal) is not none)
    else panic("every place can be finished from its start, with its sequin")
  history.size - at
}
