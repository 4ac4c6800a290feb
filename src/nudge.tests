// Compares the advice with a slow search of the model in model.tests.
import random
import ./hinges
import ./model { Model }
import ./places
import ./room { Room }

// Up, right, down, left, unfold, curling up on panels 1 to 6, and hinges by cut and then by tape.
fn moves_in_order() -> List<Move> {
  var moves = game.moves("NESW U 123456")
  for cut in hinges.all_pairs {
    moves.extend(hinges.all_pairs.map(taped => Move.move_hinge(cut, taped)))
  }

  moves
}

// All that decides a model's future.
fn situation(body: Model) -> Text {
  tools = body.taken.filter(((x, y)) => body.rows[y][x] == 't').keys().sorted()
  hinged = body.hinges.sorted()
  damp = body.damp.keys().sorted()
  "{body.die} {body.is_flat} {hinged} {damp} {tools} {body.tape} {body.has_scissors} "
    + "{body.has_sequin} {body.open_gates.has('A')}"
}

// The length and the first move of the earliest of the shortest ways out.
fn way_out_of(start: Model, goal: Goal) -> (Int, Move)? {
  moves = moves_in_order()
  var waiting = Deque<(Model, Move?)>(), seen = Set.of([situation(start)])
  waiting.push_back((start, none))
  while waiting.pop_front() is some((body, opening)) {
    for move in moves {
      if move is :move_hinge(_, _) and body.tape == 0 { break }
      next = body.after(move) else continue
      first = opening else move
      if not next.is_won() {
        if seen.add(situation(next)) { waiting.push_back((next, first)) }
      } else if goal is :out or next.has_sequin {
        return (next.move_count - start.move_count, first)
      }
    }
  }

  none
}

// Rooms that are small enough for that search. In the first a bridge can get damp for good, and in
// the second only some changes of a hinge can open the gate.
const small_rooms = ["#E# ::: .@. #.# #$# #~#", "#.### a.### x@tAE #a~## #$*##"]

test "the advice agrees with a search of the model, along random games" {
  set_time_limit(120s)
  map = room.map_from(each(small_rooms))
  goal = each(Goal.all)
  start = Game.start(Room.parse(map))
  chart = Chart.of(start.room)
  moves = moves_in_order()
  var rng = random.new(1), dead_ends = 0, ways = 0
  for _ in 0..4 {
    var played = copy start, body = Model.start(map), history = List<Frozen<Game>>(), undo_count = 0
    while history.size < 15 and not played.is_won() {
      told = advice(chart, played, history, goal)
      if way_out_of(body, goal) is some((move_count, first)) {
        expect told == :way_out(move_count, first)
        undo_count = 0
        ways += 1
      } else {
        undo_count += 1
        expect told == :dead_end(undo_count)
        dead_ends += 1
      }

      move = rng.choice(moves.filter(move => body.after(move) is not none)) else panic("stuck")
      history.push(Frozen.of(played))
      played = played.after(move)
      body = body.after(move) else panic("it was accepted")
    }
  }

  expect ways > 0 and dead_ends > 0
}

test "following the advice gets out of each place in the moves that were told" {
  set_time_limit(120s)
  start = Game.start(each(places.all).room())
  chart = Chart.of(start.room)
  for goal in Goal.all {
    :way_out(total, _) = advice(chart, start, [], goal) else panic("there's no way")
    var played = copy start
    for left in reverse 1..=total {
      :way_out(move_count, first) = advice(chart, played, [], goal) else panic("it led astray")
      expect move_count == left
      played = played.after(first)
    }

    expect played.is_won() and (goal is :out or played.found(:sequin) == 1)
  }
}
