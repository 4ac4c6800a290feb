// Plays at random against the model in model.tests.
import random
import ./model { Model, random_move, yard }
import ./room { Room }

// An app in the middle of this game, for tests of the screen.
pub fn playing(take game: Game) -> App { App { game, screen: :playing } }

fn expect_same(played: Game, model: Model) {
  body = played.armadillo
  expect Map.of(body.footprint(), spot => (spot.panel().number, (spot.cell.x, spot.cell.y)))
    == Map.of_pairs(model.on_floor().map((number, die) => (number, (die.x, die.y))))
  expect Set.of(body.damp.map(panel => panel.number)) == model.damp
  expect played.tape_left() == model.tape and (played.found(:scissors) > 0) == model.has_scissors
  expect played.open_gates.has(:round) == model.open_gates.has('A')
  expect played.open_gates.has(:square) == model.open_gates.has('B')
  expect played.is_won() == model.is_won() and (played.found(:sequin) > 0) == model.has_sequin
  expect played.move_count == model.move_count
}

fn attempt_in_both(edit app: App, edit model: Model, move: Move) {
  app.attempt(move)
  expected = model.after(move)
  expect (app.refusal is none) == (expected is not none)
  if expected is some(next) { model = next }
  expect_same(app.game, model)
}

// Plays one game, and adds the name of each move that's made and each refusal to `outcomes`.
fn play_at_random(edit rng: random.Rng, edit outcomes: Set<Text>) {
  start = Game.start(Room.parse(yard))
  var app = App { game: start }, model = Model.start(yard)
  for _ in 0..500 {
    move = random_move(edit rng)
    attempt_in_both(edit app, edit model, move)
    outcomes.add(match app.refusal {
      none => move.name
      some(:snagged(_, snag)) => snag.name
      some(refusal) => refusal.name
    })
  }

  if model.open_gates.has('A') { outcomes.add("gate_opened") }
  for _ in 0..app.game.move_count { app.undo() }
  expect app.game == start
}

test "long random games agree with the model, and can be undone to the start" {
  var rng = random.new(1), outcomes = Set<Text>()
  for _ in 0..80 { play_at_random(edit rng, edit outcomes) }

  // The games would show little if they never met some of the rules.
  wanted = "go unfold curl_on move_hinge gate_opened no_room shut_gate would_fall would_droop "
    + "too_soggy paint_would_run is_flat is_curled no_scissors no_tape breaks_body tape_slips"
  for outcome in wanted.words() { expect outcomes.has(outcome) }
}

test "each walkthrough agrees with the model, and so do random detours from it that are undone" {
  index = each(0..places.all.size)
  place = places.all[index]
  var app = App { game: Game.start(place.room()) }, model = Model.start(place.map)
  var rng = random.new(1)
  for move in game.moves(places.walkthroughs[index]) {
    before = app.game
    var detour = copy model
    for _ in 0..40 {
      attempt_in_both(edit app, edit detour, random_move(edit rng))
    }

    for _ in before.move_count..app.game.move_count { app.undo() }
    expect app.game == before
    attempt_in_both(edit app, edit model, move)
  }

  expect model.is_won() and model.has_sequin
}

test "moves, restarts and undos in any order agree with a stack of models" (seed: u64) {
  var app = App { game: Game.start(Room.parse(yard)) }, model = Model.start(yard)
  var earlier = List<Model>(), rng = random.new(seed)
  for _ in 0..200 {
    before = copy model
    match rng.below(12) {
      0 => {
        app.restart()
        model = Model.start(yard)
        if before.move_count > 0 { earlier.push(before) }
      }
      1 | 2 | 3 => {
        app.undo()
        model = earlier.pop() else before
      }
      else => {
        attempt_in_both(edit app, edit model, random_move(edit rng))
        if app.refusal is none { earlier.push(before) }
      }
    }

    expect_same(app.game, model)
  }
}
