// What the player is doing, and what they can do next. This module knows nothing of the screen.
import ./bench { Bench }
import ./game { Game, Move, Refusal }
import ./grid { Direction }
import ./places { Place }

pub type Screen = map | playing | help | moving_hinge(Bench)

// A game, with all that can be undone in it.
data Progress { game: Game, history: List<Frozen<Game>> = [] }

pub type App {
  pub readonly screen: Screen = :map,
  // The position in `places.all` of the place that's being played, and of the map's cursor.
  place_index: Size = 0,
  pub selected: Size = 0,
  // The places that have been finished, and those whose sequin was carried out.
  pub readonly finished: Set<Size> = Set(),
  pub readonly sequins: Set<Size> = Set(),
  pub readonly game: Game,
  // The game as it was before each move that can be undone, oldest first.
  history: List<Frozen<Game>> = [],
  // The unfinished games in the other places. They're frozen, as the app is copied at every key.
  kept: Map<Size, Frozen<Progress>> = Map(),
  // Why the last key did nothing.
  pub readonly refusal: Refusal? = none,
  pub is_confirming_quit: Bool = false,
  // Unfolding is drawn a panel at a time. The rules and the keys don't wait for it.
  pub readonly panels_to_open: Size = 0,
}
  // Whatever changes the game can be undone, apart from entering a place.
  claim every method except [undo, enter_selected, move_on, enter] {
    (@game == old @game and @history == old @history)
      or @history == old @history + [Frozen.of(old @game)]
  }

pub fn App.new() -> App { App { game: Game.start(places.all[0].room()) } }

pub fn App.place(self) -> read Place { places.all[@place_index] }

pub fn App.has_progress(self) -> Bool {
  can_undo = not @history.is_empty() or @kept.any((_, left) => not left.history.is_empty())
  can_undo or not @finished.is_empty()
}

pub fn App.open_map(edit self) { (@screen, @selected) = (:map, @place_index) }

// A look at the map doesn't lose the player's progress in the place that they were in.
pub fn App.enter_selected(edit self) {
  claim if old @selected == old @place_index and not (old @game).is_won() {
    @game == old @game and @history == old @history
  }

  if @selected != @place_index or @game.is_won() { @enter(@selected) }
  @screen = :playing
}

// Goes through the exit to the next place, or to the map after the last one.
pub fn App.move_on(edit self) {
  proved require @game.is_won()

  if @place_index + 1 < places.all.size { @enter(@place_index + 1) } else { @open_map() }
}

// Keeps this game unless it's at the exit, and takes up any that was left in that place.
fn App.enter(edit self, index: Size) {
  if not @game.is_won() {
    @kept[@place_index] = Frozen.of(Progress { game: @game, history: @history })
  }

  next = @kept.swap_remove(index)?.value
    else Progress { game: Game.start(places.all[index].room()) }
  (@place_index, @game, @history) = (index, next.game, next.history)
  (@refusal, @panels_to_open) = (none, 0)
}

// The game as it was before the last move, unless there's been none since the start.
pub fn App.previous_game(self) -> read Game? {
  if @game.move_count == 0 { none } else { @history.last()?.value }
}

pub fn App.attempt(edit self, move: Move) {
  // A refused move costs nothing, and any other is remembered.
  claim if @refusal is none {
    @game == (old @game).after(move) and @history == old @history + [Frozen.of(old @game)]
  } else {
    @game == old @game and @history == old @history
  }

  claim @refusal == (old @game).refusal_of(move)

  next = @game.after(move) catch refusal {
    @refusal = refusal
    return
  }

  @advance_to(next)
  @panels_to_open = if move is :unfold { 5 } else { 0 }
}

pub fn App.open_next_panel(edit self) {
  if @panels_to_open > 0 { @panels_to_open -= 1 }
}

// Goes back to the start of this place. That can be undone too, in case the key was a slip.
pub fn App.restart(edit self) {
  claim if old @game.move_count == 0 {
    @game == old @game and @history == old @history
  } else {
    @game == Game.start(old @game.room) and @history == old @history + [Frozen.of(old @game)]
  }

  if @game.move_count > 0 { @advance_to(Game.start(@game.room)) }
}

fn App.advance_to(edit self, take next: Game) {
  @history.push(Frozen.of(replace(edit @game, next)))
  @refusal = none
  if @game.is_won() {
    @finished.add(@place_index)
    if @game.found(:sequin) > 0 { @sequins.add(@place_index) }
  }
}

pub fn App.undo(edit self) {
  claim if (old @history).is_empty() {
    @game == old @game and @history.is_empty()
  } else {
    @history + [Frozen.of(@game)] == old @history
  }

  if @history.pop() is some(before) { @game = before.value }
  @refusal = none
}

// Unfolds a cube, or curls a flat body up again on the panel that it unfolded from.
pub fn App.fold_or_unfold(edit self) {
  body = @game.armadillo
  @attempt(if body.is_flat { :curl_on(body.base.panel()) } else { :unfold })
}

pub fn App.open_bench(edit self) {
  @refusal = @game.hinge_work_refusal()
  if @refusal is none { @screen = :moving_hinge(Bench.new(@game.armadillo.hinges)) }
}

pub fn App.steer_bench(edit self, direction: Direction) {
  if edit @screen is :moving_hinge(bench) { bench.steer(direction) }
}

// The bench stays open if the change is refused.
pub fn App.confirm_bench(edit self) {
  :moving_hinge(bench) = @screen else return
  @attempt(bench.move())
  if @refusal is none { @resume() }
}

pub fn App.open_help(edit self) { @screen = :help }

// Goes back to the game from the bench or the help.
pub fn App.resume(edit self) { (@screen, @refusal) = (:playing, none) }
