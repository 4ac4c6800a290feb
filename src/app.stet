// What the player is doing, and what they can do next. This module knows nothing of the screen.
import ./bench { Bench }
import ./chart { Chart }
import ./cube { Panel }
import ./game { Game, Move, Refusal }
import ./grid { Direction }
import ./needs { Goal }
import ./nudge { Nudge }
import ./places { Place }

pub type Screen = map | playing | help | moving_hinge(Bench)

// Why a key did nothing. Either the rules refuse its move, or the player can't go back to an exit.
pub type KeyRefusal =
  | by_the_rules(Refusal)
  | no_exit_to_go_back_to
  | would_lose_this_game(undo_count: Size)
  | would_lose_other_game(place_index: Size, undo_count: Size)

// All of a cube's panels open when it unfolds, but for the bottom one, which is down already.
const raised_panel_count = Panel.all.size - 1

// A game, with all that can be undone in it.
data Progress {
  game: Game,
  // The game as it was before each move that can be undone, oldest first.
  history: List<Frozen<Game>> = [],
}

fn Progress.start(place: Place) -> Progress { Progress { game: Game.start(place.room()) } }

// A game as it was left at the exit of its place.
data Exit { place_index: Size, progress: Progress }

pub type App {
  pub readonly screen: Screen = :map,
  // The position in `places.all` of the place that's being played, and of the map's cursor.
  place_index: Size = 0,
  pub selected: Size = 0,
  // The places that have been finished, and those whose sequin was carried out.
  pub readonly finished: Set<Size> = Set(),
  pub readonly sequins: Set<Size> = Set(),
  // The game that's being played.
  progress: Progress,
  // The unfinished games in the other places. They're frozen, as the app is copied at every key.
  kept: Map<Size, Frozen<Progress>> = Map(),
  // The exit that was last left, until the player goes back to it.
  last_exit: Frozen<Exit>? = none,
  pub readonly refusal: KeyRefusal? = none,
  pub readonly nudge: Nudge? = none,
  // The chart of the last place in which a nudge was asked for, since one can take a second to
  // make.
  chart: Frozen<Chart>? = none,
  pub is_confirming_quit: Bool = false,
  // Unfolding is drawn a panel at a time. The rules and the keys don't wait for it.
  pub readonly panels_to_open: Size = 0,
}
  // Whatever is done to the game can be undone, and changes no other place and not the last exit,
  // even if it's a restart at another exit. The exceptions are undo and the ways to change place.
  claim every method except [undo, enter_selected, move_on, go_back, enter] {
    (@progress == old @progress or @progress.is_one_step_after(old @progress))
      and @place_index == old @place_index
      and @kept == old @kept
      and @last_exit == old @last_exit
  }
  // A place has only one game.
  claim not @kept.has(@place_index)
  claim if @last_exit is some(exit) { exit.progress.game.is_won() }
  // For as long as a refusal says where to undo and how often, that's true of the last exit's
  // place.
  claim if @refusal is some(:would_lose_this_game(undo_count)) {
    @last_exit?.place_index == @place_index and undo_count == @progress.history.size
  }
  claim if @refusal is some(:would_lose_other_game(index, undo_count)) {
    @last_exit?.place_index == index and @kept.get(index)?.history.size == undo_count
  }
  // An answer is only shown during play, and a move that it names is never refused.
  claim @nudge is none or (@screen is :playing and not @progress.game.is_won())
  claim if @nudge?.advice is some(:way_out(_, first)) { @progress.game.refusal_of(first) is none }
  // An answer never outlasts the position that it's about.
  claim every method except [ask] {
    @nudge is none
      or (@nudge == old @nudge and @progress == old @progress and @place_index == old @place_index)
  }
  // The chart that's kept is never out of date.
  claim if @chart is some(last) { identical(last.value, Chart.of(last.room)) }
  // No tick is ever lost.
  claim every method {
    @finished.has_all(old @finished) and @sequins.has_all(old @sequins)
  }

// One undo would lead from here to `earlier`.
spec fn Progress.is_one_step_after(self, earlier: Progress) -> Bool {
  @history == earlier.history + [Frozen.of(earlier.game)]
}

// A game whose cube is at the exit doesn't count, and nor does a place that hasn't been entered.
spec fn App.unfinished_in(self, index: Size) -> Progress? {
  if index != @place_index { return @kept.get(index)?.value }
  if @progress.game.is_won() { none } else { @progress }
}

// No other place loses, changes or gains an unfinished game, not even the one that's been left.
spec fn leaves_other_places(before: App, after: App) -> Bool {
  every index: Size {
    index == after.place_index or after.unfinished_in(index) == before.unfinished_in(index)
  }
}

// The place that's been entered has the unfinished game that it had before, or else a new one.
spec fn is_as_left(before: App, after: App) -> Bool {
  match before.unfinished_in(after.place_index) {
    some(left) => after.progress == left
    none => after.progress == Progress { game: Game.start(after.place().room()), history: [] }
  }
}

// An exit that's been left is remembered with its whole history. Leaving any other game keeps the
// one that was remembered before.
spec fn remembers_last_exit(before: App, after: App) -> Bool {
  if not before.progress.game.is_won() { return after.last_exit == before.last_exit }
  after.last_exit is some(exit)
    and exit.place_index == before.place_index
    and exit.progress == before.progress
}

spec fn App.has_begun(self, index: Size) -> Bool {
  @unfinished_in(index) is some(left) and not left.history.is_empty()
}

// Says where a place's unfinished game is, and how many undos leave it with nothing to undo.
spec fn App.new_game_refusal(self, index: Size) -> KeyRefusal? {
  undo_count = (try @unfinished_in(index)).history.size
  if index == @place_index {
    :would_lose_this_game(undo_count)
  } else {
    :would_lose_other_game(index, undo_count)
  }
}

pub fn App.new() -> App { App { progress: Progress.start(places.all[0]) } }

pub fn App.place(self) -> read Place { places.all[@place_index] }

pub fn App.game(self) -> read Game { @progress.game }

pub fn App.has_anything_to_lose(self) -> Bool {
  claim result
    == (not @finished.is_empty()
      or not @progress.history.is_empty()
      or any index: Size { @has_begun(index) })

  can_undo = not @progress.history.is_empty() or @kept.any((_, left) => not left.history.is_empty())
  can_undo or not @finished.is_empty()
}

pub fn App.open_map(edit self) { (@screen, @selected, @nudge) = (:map, @place_index, none) }

pub fn App.enter_selected(edit self) {
  // Even the place that the player was in is as they left it, so a look at the map loses nothing.
  claim @place_index == old @selected and is_as_left(old self, self)
  claim leaves_other_places(old self, self)
  claim @place_index == old @place_index or @refusal is none
  claim remembers_last_exit(old self, self)

  if @selected != @place_index or @progress.game.is_won() {
    @enter(@selected, @waiting_in(@selected))
  }

  @screen = :playing
}

// Goes through the exit to the next place, or to the map after the last one.
pub fn App.move_on(edit self) {
  proved require @progress.game.is_won()

  claim if old @place_index + 1 < places.all.size {
    @place_index == old @place_index + 1 and is_as_left(old self, self) and @refusal is none
  } else {
    @place_index == old @place_index and @progress == old @progress
  }

  claim leaves_other_places(old self, self)

  // The last place's exit stays in play until a place is chosen on the map.
  claim if old @place_index + 1 < places.all.size {
    remembers_last_exit(old self, self)
  } else {
    @last_exit == old @last_exit
  }

  next = @place_index + 1
  if next < places.all.size { @enter(next, @waiting_in(next)) } else { @open_map() }
}

// Goes back to the exit that was last left. A place has only one game, so that's refused if a new
// one there has anything to undo.
pub fn App.go_back(edit self) {
  proved require not @progress.game.is_won()

  claim @refusal == match old @last_exit {
    none => some(:no_exit_to_go_back_to)
    some(exit) if (old self).has_begun(exit.place_index) =>
      (old self).new_game_refusal(exit.place_index)
    some(_) => none
  }

  // The game and its history are as they were left, and the exit is used up. A refusal costs
  // nothing.
  claim if @refusal is none {
    old @last_exit is some(exit)
      and @place_index == exit.place_index
      and @progress == exit.progress
      and @last_exit is none
  } else {
    identical(self, App { ..old self, refusal: @refusal, nudge: none })
  }

  claim @finished == old @finished and @sequins == old @sequins and @nudge is none
  claim leaves_other_places(old self, self)

  // No unfinished game with anything to undo is lost or changed, not even in the exit's own place.
  claim every index: Size {
    if (old self).has_begun(index) { @unfinished_in(index) == (old self).unfinished_in(index) }
  }

  @nudge = none
  exit = @last_exit else {
    @refusal = :no_exit_to_go_back_to
    return
  }

  undo_count = @undo_count_in(exit.place_index)
  if undo_count > 0 {
    @refusal = if exit.place_index == @place_index {
      :would_lose_this_game(undo_count)
    } else {
      :would_lose_other_game(exit.place_index, undo_count)
    }

    return
  }

  @enter(exit.place_index, exit.progress)
  @last_exit = none
}

fn App.undo_count_in(self, index: Size) -> Size {
  if index == @place_index { return @progress.history.size }
  if @kept.get(index) is some(left) { left.history.size } else { 0 }
}

// The game that's kept for a place, or else a new one.
fn App.waiting_in(self, index: Size) -> Progress {
  @kept.get(index)?.value else Progress.start(places.all[index])
}

// Keeps this game, as the last exit if it's won, and makes `next` the only game of that place.
fn App.enter(edit self, index: Size, take next: Progress) {
  left = replace(edit @progress, next)
  if left.game.is_won() {
    @last_exit = Frozen.of(Exit { place_index: @place_index, progress: left })
  } else {
    @kept[@place_index] = Frozen.of(left)
  }

  _ = @kept.swap_remove(index)
  @place_index = index
  (@refusal, @nudge, @panels_to_open) = (none, none, 0)
}

// The game as it was before the last move, unless there's been none since the start.
pub fn App.previous_game(self) -> read Game? {
  if @progress.game.move_count == 0 { none } else { @progress.history.last()?.value }
}

pub fn App.attempt(edit self, move: Move) {
  // A refused move costs nothing, and any other is remembered.
  claim if @refusal is none {
    @progress.game == (old @progress.game).after(move)
      and @progress.is_one_step_after(old @progress)
  } else {
    @progress == old @progress
  }

  claim @refusal == (old @progress.game).refusal_of(move).map(why => KeyRefusal.by_the_rules(why))
  claim @nudge is none

  @nudge = none
  next = @progress.game.after(move) catch refusal {
    @refusal = :by_the_rules(refusal)
    return
  }

  @advance_to(next)
  @panels_to_open = if move is :unfold { raised_panel_count } else { 0 }
}

pub fn App.open_next_panel(edit self) {
  if @panels_to_open > 0 { @panels_to_open -= 1 }
}

// Goes back to the start of this place. That can be undone too, in case the key was a slip.
pub fn App.restart(edit self) {
  claim if old @progress.game.move_count == 0 {
    @progress == old @progress
  } else {
    @progress.game == Game.start(old @progress.game.room)
      and @progress.is_one_step_after(old @progress)
  }

  claim @nudge is none

  @nudge = none
  if @progress.game.move_count > 0 { @advance_to(Game.start(@progress.game.room)) }
}

fn App.advance_to(edit self, take next: Game) {
  proved require @nudge is none

  before = replace(edit @progress.game, next)
  @progress.history.push(Frozen.of(before))
  @refusal = none
  if @progress.game.is_won() {
    @finished.add(@place_index)
    if @progress.game.found(:sequin) > 0 { @sequins.add(@place_index) }
  }
}

pub fn App.undo(edit self) {
  // It takes back one step, if there is one, and changes no other place and not the last exit.
  claim if (old @progress.history).is_empty() {
    @progress == old @progress
  } else {
    (old @progress).is_one_step_after(@progress)
  }

  claim identical(self, App { ..old self, progress: @progress, refusal: none, nudge: none })

  if @progress.history.pop() is some(before) { @progress.game = before.value }
  (@refusal, @nudge) = (none, none)
}

// Gives the count of moves to a goal, or the next move if that count is already on the screen.
pub fn App.ask(edit self, goal: Goal) {
  require @screen is :playing and not @progress.game.is_won()

  // Asking changes no game, undo history or tick.
  claim identical(self, App { ..old self, nudge: @nudge, chart: @chart, refusal: @refusal })

  // The same key again keeps the answer. Otherwise it's a new one, from this room's own chart.
  claim if old @nudge is some(shown) and shown.goal == goal {
    @nudge == Nudge { ..shown, is_repeated: true }
  } else {
    @nudge == Nudge {
      goal,
      advice: nudge.advice(Chart.of(@progress.game.room), @progress.game, @progress.history, goal),
    }
  }

  if edit @nudge is some(shown) and shown.goal == goal {
    shown.is_repeated = true
    return
  }

  chart = if @chart is some(last) and last.room == @progress.game.room {
    last
  } else {
    Frozen.of(Chart.of(@progress.game.room))
  }

  @nudge = Nudge { goal, advice: nudge.advice(chart, @progress.game, @progress.history, goal) }
  (@chart, @refusal) = (chart, none)
}

// If a nudge is naming a hinge change, the bench opens with that one chosen.
pub fn App.open_bench(edit self) {
  claim if (old @nudge)?.named_move() is some(move) and move is :move_hinge(_, _) {
    @screen is :moving_hinge(opened) and opened.move() == move
  }

  named = @nudge?.named_move()

  // A move that's named is never refused, so a named hinge change has its tools.
  prove if named is some(move) { @progress.game.refusal_of(move) is none }
  prove if named is some(:move_hinge(_, _)) { @progress.game.hinge_work_refusal() is none }

  @nudge = none
  if @progress.game.hinge_work_refusal() is some(refusal) {
    @refusal = :by_the_rules(refusal)
    return
  }

  var bench = Bench.new(@progress.game.armadillo.hinges)
  if named is some(:move_hinge(cut, taped)) { bench.choose(cut, taped) }
  (@screen, @refusal) = (:moving_hinge(bench), none)
}

pub fn App.steer_bench(edit self, direction: Direction) {
  if edit @screen is :moving_hinge(bench) { bench.steer(direction) }
}

// The bench stays open if the change is refused.
pub fn App.confirm_bench(edit self) {
  :moving_hinge(bench) = @screen else return
  @attempt(bench.move())
  if @refusal is none { @resume() }
}

pub fn App.open_help(edit self) { (@screen, @nudge) = (:help, none) }

// Goes back to the game from the bench or the help.
pub fn App.resume(edit self) { (@screen, @refusal) = (:playing, none) }
