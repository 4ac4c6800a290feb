// Reads moves that are written as N, E, S and W to go, U to unfold and a digit to curl up. A word
// such as 12>13 cuts one hinge and tapes another.
pub fn moves(script: Str) -> List<Move> {
  script.words().list().flat_map(word => {
    (cut, some(taped)) = word.cut('>') else return word.char_list().map(letter => move_for(letter))
    [Move.move_hinge(pair_for(cut), pair_for(taped))]
  })
}

fn pair_for(digits: Str) -> Pair { hinges.pair(digits.to_int() else panic("not a pair")) }

fn move_for(letter: Char) -> Move {
  match letter {
    'N' => :go(:north)
    'E' => :go(:east)
    'S' => :go(:south)
    'W' => :go(:west)
    'U' => :unfold
    else => :curl_on(Panel.all[(letter.to_digit(10) else panic("not a move")) - 1])
  }
}

fn Game.play(self, script: Str) -> Game {
  var game = copy self
  for move in moves(script) { game = game.after(move) }
  game
}

fn on(rows: Str) -> Game { Game.start(Room.parse(room.map_from(rows))) }

// The game after these moves on a small map, for other modules' tests.
pub fn played_on(rows: Str, script: Str = "") -> Game { on(rows).play(script) }

fn Game.cell_of(self, panel: Panel) -> Cell? {
  @armadillo.footprint().first_where(spot => spot.panel() == panel)?.cell
}

test "a cube rolls through a passage that a flat body is too wide for" {
  game = on("...#. ...#. .@..E ...#.")
  expect game.play("EEE").is_won()
  one_arm_in = game.play("UE")
  expect one_arm_in.play("E") fails :snagged(_, :no_room)
}

test "a cube can't roll into clutter or out of the room" {
  expect on(".#. o@= ...").play(each("N", "E", "W", "SS")) fails :snagged(_, :no_room)
}

test "it unfolds only if each of the six panels has room" {
  expect on("#.# #.# .@. #.#").play("U").armadillo.footprint().size == 6
  cramped = each(
    "### #.# .@. #.#",
    "#.# ### .@. #.#",
    "#.# #.# #@. #.#",
    "#.# #.# .@# #.#",
    "#.# #.# .@. ###",
  )
  expect on(cramped).play("U") fails :snagged(_, :no_room)
}

test "a flat body shuffles without turning" {
  game = on(".... .... .@.. ....").play("UE")
  expect game.cell_of(:six) == Cell { x: 2, y: 2 } and game.cell_of(:one) == Cell { x: 2, y: 0 }
}

test "it curls up on whichever panel is chosen" {
  game = on("... ... .@. ...").play("U1")
  expect game.cell_of(:one) == Cell { x: 1, y: 0 } and game.cell_of(:six) is none
}

test "it can't unfold or curl up twice" {
  game = on("... ... .@. ...")
  expect game.play("UU") fails :is_flat
  expect game.play("6") fails :is_curled
}

test "lying across the way out isn't enough, but curling up on it is" {
  game = on(".E. ... .@. ...")
  expect not game.play("U").is_won() and game.play("U1").is_won()
  expect not game.play("U1U").is_won()
}

test "a gate opens when its buttons are pressed together, and then stays open" {
  game = on("...# ...# a@aA ...#")
  expect game.play("WEEE") fails :snagged(_, :shut_gate)
  expect game.play("U").open_gates == [:round]
  expect game.play("U3E").cell_of(:one) == Cell { x: 3, y: 2 }
}

test "buttons only open the gate of their own shape, and one that has none stays shut" {
  expect on("b..# ...# a@aB .b.#").play("U3E") fails :snagged(_, :shut_gate)
  expect on("@B").play("E") fails :snagged(_, :shut_gate)
}

test "a panel can't unfold into a gate by opening it in the same move" {
  expect on(".A. ... a@a ...").play("U") fails :snagged(_, :shut_gate)
}

test "a cube can't roll into a gap, or curl up over one" {
  expect on("@:.").play("E") fails :snagged(_, :would_fall)
  expect on("... ::: .@. ...").play("U2") fails :snagged(_, :would_fall)
}

test "a flat body bridges a gap, and curls up on the far side" {
  expect on(".E. ::: .@. ...").play("U1").is_won()
}

test "a panel over a gap needs a hinge to a panel on firm ground" {
  overhanging = on("::: ::: ... .@. ...").play("U")
  expect overhanging.play("N") fails :snagged(_, :would_droop)

  // The arms are beside firm ground here, but their only hinges are to a panel over the gap.
  bridging = on("... ... ::: .@. ...").play("U")
  expect bridging.play("N") fails :snagged(_, :would_droop)
}

test "the painted face won't roll, unfold or shuffle into a puddle" {
  expect on("@.~").play("EE") fails :snagged(_, :paint_would_run)
  expect on(".~. ... .@. ...").play("U") fails :snagged(_, :paint_would_run)
  expect on("..~. .... .@.. ....").play("UE") fails :snagged(_, :paint_would_run)
}

test "dampness stays with the panel that touched the puddle" {
  game = on("..... ..... .@~.. ..... .....").play("E")
  expect game.armadillo.damp == [:three]
  expect game.play("NWSS").armadillo.damp == [:three]
  expect game.play("WU").armadillo.damp == [:three]
}

test "a flat body gets damp wherever it lies in a puddle" {
  expect on("... ... ~@~ ...").play("U6").armadillo.damp == [:three, :four]
}

test "a sponge dries only the panel that touches it" {
  game = on("@~..~*.*").play("EEEE")
  expect game.armadillo.damp == [:three, :six]
  expect game.play("EEE").armadillo.damp == [:six]
}

test "a damp panel can't hang over a gap, though it can hold up one that does" {
  expect on("... ::: ... .@. ...").play("UN").armadillo.damp.is_empty()
  expect on("... ::: .~. .@. ...").play("UN") fails :snagged(_, :too_soggy)
  expect on("::: .~. .@. ...").play("U").armadillo.damp == [:two]
}

test "any panel picks up an item, and only once" {
  game = on(".t. ... x@t ...").play("U6")
  expect game.found(:scissors) == 1 and game.tape_left() == 2
  expect game.play("U6EW").tape_left() == 2 and game.tile(Cell { x: 0, y: 2 }) == :floor
}

test "moving a hinge uses up a strip of tape, and gives a new flat shape" {
  game = on(".... .... x@t. ....").play("U6 12>13 U")
  expect game.cell_of(:one) == Cell { x: 3, y: 2 }
  expect game.tape_left() == 0 and game.found(:scissors) == 1
}

test "moving a hinge takes scissors, tape and a curled body" {
  expect on("@t").play("E 12>13") fails :no_scissors
  expect on("@x").play("E 12>13") fails :no_tape
  expect on("@xt").play("EE 12>13 13>12") fails :no_tape
  expect on("... ... x@t ...").play("U 12>13") fails :is_flat
}

test "a hinge change that would break the body is refused" {
  expect on("@xt").play("EE 12>16") fails :breaks_body(:opposite_panels)
  expect on("@xt").play("EE 12>23") fails :breaks_body(:falls_apart)
}

test "a damp panel won't take tape, and stays damp when another hinge moves" {
  game = on("@~xt").play("EEE")
  expect game.play("12>13") fails :tape_slips(:three)
  expect game.play("36>23") fails :tape_slips(:three)
  expect game.play("12>14").armadillo.damp == [:three]
}

test "a damp panel can be cut loose, if the tape goes on two dry ones" {
  expect on("t x ~ @").play("NNN 26>13").armadillo.damp == [:two]
}
