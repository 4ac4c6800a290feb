// What the game says to the player.
import ./app { KeyRefusal }
import ./game { Game, Move, Refusal, Snag }
import ./grid { Direction }
import ./nudge { Nudge }
import ./places { Place }
import ./room { Item, Shape }

pub fn explain(refusal: Refusal) -> Text {
  match refusal {
    :snagged(spot, snag) => explain_snag(spot.panel().number, snag)
    :is_flat => "Curl up first."
    :is_curled => "You're curled up already. Space unfolds."
    :no_scissors => "You need to find scissors before you can move a hinge."
    :no_tape => "You need a strip of tape to move a hinge."
    :breaks_body(:not_hinged) => "There's no hinge there to cut."
    :breaks_body(:already_hinged) => "Those panels are hinged already."
    :breaks_body(:opposite_panels) => "Those panels are opposite, so you'd never fold into a cube."
    :breaks_body(:falls_apart) => "That would leave you in two pieces."
    :tape_slips(panel) => "Tape won't stick to panel {panel.number} while it's damp."
  }
}

pub fn explain_key(refusal: KeyRefusal) -> Text {
  match refusal {
    :by_the_rules(why) => explain(why)
    :no_exit_to_go_back_to => "There's no exit to go back to."
    :would_lose_this_game(undo_count) =>
      "This place has a new game, which going back would lose. Press u {times(undo_count)} first."
    :would_lose_other_game(index, undo_count) =>
      "{places.all[index].name} has a new game, which going back would lose. "
        + "Go there by the map, and press u {times(undo_count)} first."
  }
}

fn times(count: Size) -> Text {
  if count == 1 { "once" } else { "{count} times" }
}

fn explain_snag(panel: Int, snag: Snag) -> Text {
  match snag {
    :no_room => "There's no room for panel {panel}."
    :shut_gate => "A gate is in panel {panel}'s way. Press all of its buttons at once."
    :would_fall => "A cube would fall down that gap."
    :would_droop =>
      "Panel {panel} would droop into the gap. It needs a hinge to one on firm ground."
    :too_soggy => "Panel {panel} is too damp to hang over a gap. Dry it on a sponge."
    :paint_would_run => "That would put your painted face in a puddle!"
  }
}

// Describes whatever a move changed that's worth a mention. Most moves give no sentences.
pub fn news(before: Game, after: Game) -> List<Text> {
  var sentences = List<Text>()
  for shape in Shape.all {
    if after.open_gates.has(shape) and not before.open_gates.has(shape) {
      sentences.push("Click! The {shape.name} buttons open their gate.")
    }
  }

  for panel in before.armadillo.damp {
    if not after.armadillo.damp.has(panel) { sentences.push("Panel {panel.number} is dry again.") }
  }

  for item in Item.all {
    if after.found(item) > before.found(item) { sentences.push(discovery(item)) }
  }

  if after.hinge_work_refusal() is none
      and before.hinge_work_refusal() is some(:no_scissors | :no_tape) {
    sentences.push("Press h to move a hinge.")
  }

  if after.armadillo.hinges != before.armadillo.hinges {
    sentences.push("Snip! You have a new hinge.")
  }

  sentences
}

table discovery(item: Item) -> Str {
  :scissors => "You found the scissors!"
  :tape     => "You found a strip of tape, enough for one hinge."
  :sequin   => "A sequin! Carry it to the exit to keep it."
}

// `key` is the one that asked.
pub fn answer(shown: Nudge, game: Game, key: Char) -> Text {
  if shown.named_move() is some(move) { return "Next: {instruction(move, game)}" }
  out = if shown.goal is :out_with_sequin { "out with the sequin" } else { "out" }
  match shown.advice {
    :way_out(move_count, _) =>
      "You can be {out} in {moves(move_count)}. Press {key} again for the next move."
    :dead_end(undo_count) =>
      "There's no way {out} from here. Undo {moves(undo_count)} to get back on track."
  }
}

fn instruction(move: Move, game: Game) -> Text {
  match move {
    :go(direction) if game.armadillo.is_flat => "shuffle {on_screen(direction)}."
    :go(direction) => "roll {on_screen(direction)}."
    :unfold => "unfold."
    :curl_on(panel) => "curl up on panel {panel.number}."
    :move_hinge(cut, taped) => "cut {cut} and tape {taped}. Press h."
  }
}

table on_screen(direction: Direction) -> Str {
  :north => "up"
  :east  => "right"
  :south => "down"
  :west  => "left"
}

fn moves(count: Size) -> Text {
  if count == 1 { "1 move" } else { "{count} moves" }
}

pub fn victory(game: Game, place: Place) -> Text {
  has_sequin = game.found(:sequin) > 0
  prize = if has_sequin { ", with the sequin" } else { "" }
  par = if has_sequin { place.par_with_sequin } else { place.par }
  "You're through in {moves(game.move_count)}{prize}! Par is {par}. Press Enter to go on."
}
