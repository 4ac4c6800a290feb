// Plays at random against the model in model.tests.
import random
import ./model { Model, random_move, yard }
import ./room { Room }

// An app in the middle of this game.
pub fn playing(take game: Game) -> App { App { progress: Progress { game }, screen: :playing } }

fn expect_same(played: Game, model: Model) {
  body = played.armadillo
  expect Map.of(body.footprint(), spot => (spot.panel().number, (spot.cell.x, spot.cell.y)))
    == Map.of_pairs(model.on_floor().map((number, die) => (number, (die.x, die.y))))
  expect Set.of(body.damp.map(panel => panel.number)) == model.damp
  expect played.tape_left() == model.tape and (played.found(:scissors) > 0) == model.has_scissors
  expect played.open_gates.has(:round) == model.open_gates.has('A')
  expect played.open_gates.has(:square) == model.open_gates.has('B')
  expect played.is_won() == model.is_won() and (played.found(:sequin) > 0) == model.has_sequin
  expect played.move_count == model.move_count
}

fn attempt_in_both(edit app: App, edit model: Model, move: Move) {
  app.attempt(move)
  expected = model.after(move)
  expect (app.refusal is none) == (expected is not none)
  if expected is some(next) { model = next }
  expect_same(app.game(), model)
}

// Plays one game, and adds the name of each move that's made and each refusal to `outcomes`.
fn play_at_random(edit rng: random.Rng, edit outcomes: Set<Text>) {
  start = Game.start(Room.parse(yard))
  var app = playing(start), model = Model.start(yard)
  for _ in 0..500 {
    move = random_move(edit rng)
    attempt_in_both(edit app, edit model, move)
    outcomes.add(match app.refusal {
      none => move.name
      some(:by_the_rules(:snagged(_, snag))) => snag.name
      some(:by_the_rules(refusal)) => refusal.name
      some(other) => panic("a move was refused with {other.name}")
    })
  }

  if model.open_gates.has('A') { outcomes.add("gate_opened") }
  for _ in 0..app.game().move_count { app.undo() }
  expect app.game() == start
}

test "long random games agree with the model, and can be undone to the start" {
  var rng = random.new(1), outcomes = Set<Text>()
  for _ in 0..80 { play_at_random(edit rng, edit outcomes) }

  // The games would show little if they never met some of the rules.
  wanted = "go unfold curl_on move_hinge gate_opened no_room shut_gate would_fall would_droop "
    + "too_soggy paint_would_run is_flat is_curled no_scissors no_tape breaks_body tape_slips"
  for outcome in wanted.words() { expect outcomes.has(outcome) }
}

test "each walkthrough agrees with the model, and so do random detours from it that are undone" {
  index = each(0..places.all.size)
  place = places.all[index]
  var app = playing(Game.start(place.room())), model = Model.start(place.map)
  var rng = random.new(1)
  for move in game.moves(places.walkthroughs[index]) {
    before = app.progress.game
    var detour = copy model
    for _ in 0..40 {
      attempt_in_both(edit app, edit detour, random_move(edit rng))
    }

    for _ in before.move_count..app.game().move_count { app.undo() }
    expect app.game() == before
    attempt_in_both(edit app, edit model, move)
  }

  expect model.is_won() and model.has_sequin
}

test "moves, restarts and undos in any order agree with a stack of models" (seed: u64) {
  var app = playing(Game.start(Room.parse(yard))), model = Model.start(yard)
  var earlier = List<Model>(), rng = random.new(seed)
  for _ in 0..200 {
    before = copy model
    match rng.below(12) {
      0 => {
        app.restart()
        model = Model.start(yard)
        if before.move_count > 0 { earlier.push(before) }
      }
      1 | 2 | 3 => {
        app.undo()
        model = earlier.pop() else before
      }
      else => {
        attempt_in_both(edit app, edit model, random_move(edit rng))
        if app.refusal is none { earlier.push(before) }
      }
    }

    expect_same(app.game(), model)
  }
}

// Each place as a stack of models, with the one that's being played on top.
type CraftRoom {
  stacks: List<List<Model>>,
  here: Size = 0,
  finished: Set<Size> = Set(),
  last_exit: (Size, List<Model>)? = none,
  // What has come of trying to go back.
  outcomes: Set<Text> = Set(),
}

fn CraftRoom.top(self) -> Model { @stacks[@here].last() else panic("a stack is empty") }

fn CraftRoom.go_to(edit self, index: Size) {
  if @top().is_won() {
    @last_exit = (@here, @stacks[@here])
    @stacks[@here].truncate(1)
  }

  @here = index
}

fn CraftRoom.go_back(edit self) -> KeyRefusal? {
  (index, stack) = @last_exit else return :no_exit_to_go_back_to
  presses = @stacks[index].size - 1
  if presses > 0 and index == @here { return :would_lose_this_game(presses) }
  if presses > 0 { return :would_lose_other_game(index, presses) }
  @stacks[index] = stack
  (@here, @last_exit) = (index, none)
  none
}

fn go_back_in_both(edit app: App, edit craft_room: CraftRoom) {
  was_in_its_place = craft_room.last_exit?.0 == craft_room.here
  app.go_back()
  expect app.refusal == craft_room.go_back()
  for at, earlier in app.progress.history {
    expect_same(earlier, craft_room.stacks[craft_room.here][at])
  }

  outcome = app.refusal?.name else "went_back"
  craft_room.outcomes.add(if was_in_its_place { "{outcome}_in_its_place" } else { outcome })
}

fn CraftRoom.attempt(edit self, move: Move) {
  if @top().after(move) is some(next) { @stacks[@here].push(next) }
  if @top().is_won() { @finished.add(@here) }
}

// Does one thing in both. Random moves seldom reach an exit, so that may be a whole walkthrough.
fn wander(edit rng: random.Rng, edit app: App, edit craft_room: CraftRoom) {
  here = craft_room.here
  move_count = craft_room.top().move_count
  match rng.below(11) {
    0 | 1 | 2 => {
      index = rng.below(places.all.size)
      app.open_map()
      app.selected = index
      app.enter_selected()
      craft_room.go_to(index)
    }
    3 => {
      app.restart()
      if move_count > 0 {
        craft_room.stacks[here].push(Model.start(places.all[here].map))
      }
    }
    4 | 5 => {
      app.undo()
      if craft_room.stacks[here].size > 1 { _ = craft_room.stacks[here].pop() }
    }
    6 if move_count == 0 => for move in game.moves(places.walkthroughs[here]) {
      app.attempt(move)
      craft_room.attempt(move)
    }
    _ if app.game().is_won() => {
      app.move_on()
      if here + 1 < places.all.size { craft_room.go_to(here + 1) }
    }
    7 => go_back_in_both(edit app, edit craft_room)
    else => {
      move = random_move(edit rng)
      app.attempt(move)
      craft_room.attempt(move)
    }
  }
}

// Returns what came of trying to go back.
fn play_everywhere(seed: u64) -> Set<Text> {
  var app = App.new(), rng = random.new(seed)
  var craft_room = CraftRoom { stacks: places.all.map(place => [Model.start(place.map)]) }
  for _ in 0..100 {
    was_in = craft_room.here
    wander(edit rng, edit app, edit craft_room)
    expect_same(app.game(), craft_room.top())
    expect app.place_index == craft_room.here and app.finished == craft_room.finished
    expect app.progress.history.size == craft_room.stacks[craft_room.here].size - 1
    expect craft_room.here == was_in or app.refusal is none
    expect app.has_anything_to_lose()
      == (not craft_room.finished.is_empty() or craft_room.stacks.any(stack => stack.size > 1))
  }

  craft_room.outcomes
}

test "play in all the places, in any order, agrees with a stack of models for each" (seed: u64) {
  _ = play_everywhere(seed)
}

test "such play goes back to an exit and is refused, both from its place and from others" {
  var outcomes = Set<Text>()
  for seed in 0..100 { outcomes.add_all(play_everywhere(u64(seed))) }
  wanted = "no_exit_to_go_back_to went_back went_back_in_its_place would_lose_other_game "
    + "would_lose_this_game_in_its_place"
  for outcome in wanted.words() { expect outcomes.has(outcome) }
}
