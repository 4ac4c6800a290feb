// Tries the bench, first in examples, and then with every choice, comparing what the screen
// promises with the model.
import ./board
import ./game { Move }
import ./hinges
import ./keyboard { cutting_mat, escape, fetch_tools, screen_in, sewing_drawer }
import ./model { Model }
import ./positions { Position, many_positions }
import ./screens { Shot }
import ./sidebar

test "the bench only opens with scissors and tape" {
  expect screen_in(cutting_mat, "h").text.contains("find scissors")
  expect screen_in(sewing_drawer, fetch_tools).text.contains("Press h to move a hinge")
  expect screen_in(sewing_drawer, "{fetch_tools}h").text.contains("Enter cuts 1-2 and tapes 1-3")
}

test "the bench explains a refusal, and Enter then changes nothing" {
  expect screen_in(sewing_drawer, "{fetch_tools}hsddd").text.contains("opposite")
  refused = "{fetch_tools}hsa"
  expect screen_in(sewing_drawer, refused).text.contains("two pieces")
  expect screen_in(sewing_drawer, "{refused}\r") == screen_in(sewing_drawer, refused)
  expect screen_in(sewing_drawer, "{refused}\rh") == screen_in(sewing_drawer, fetch_tools)
}

test "the cut wraps around, and the keys of play do nothing on the bench" {
  opened = "{fetch_tools}ha"
  screen = screen_in(sewing_drawer, opened)
  screen.expect_texts(["[5-6]", "[1-3]", "That would leave you in two pieces."])
  expect screen_in(sewing_drawer, opened + each("u", "r", "m", "?", "1", " ")) == screen
}

test "Escape at the question of whether to quit leaves the bench open, as it was" {
  chosen = "{fetch_tools}hasd"
  expect screen_in(sewing_drawer, "{chosen}q").text.contains("Leave the craft room?")
  screen = screen_in(sewing_drawer, "{chosen}q{escape}")
  screen.expect_texts(["[5-6]", "[1-4]", "▸ Tape"])
  expect screen == screen_in(sewing_drawer, chosen)
}

test "undo gives back the hinge and the tape" {
  expect not screen_in(sewing_drawer, "{fetch_tools}h\r").text.contains("Tape ×")
  expect screen_in(sewing_drawer, "{fetch_tools}h\ru") == screen_in(sewing_drawer, fetch_tools)
}

test "the chosen pair stays in view on a narrow screen" {
  expect screen_in(sewing_drawer, "{fetch_tools}hsa", (36, 16)).text.contains("[4-5]")
}

const cut_row = 20
const tape_row = 21
const verdict_row = 22

// Returns the first position at which the bench opens, for each hinging and number of damp panels.
fn positions_with_tools() -> List<Position> {
  var seen = Set<(List<(Int, Int)>, Int)>(), positions = List<Position>()
  for position in many_positions() {
    body = position.model
    kind = (body.hinges, body.damp.size)
    if body.has_scissors and body.tape > 0 and not body.is_flat and not seen.has(kind) {
      seen.add(kind)
      positions.push(position)
    }
  }

  positions
}

// Returns the pair that's in brackets on a row, and its style.
fn chosen_on(shot: Shot, row: Int) -> (Pair, Style) {
  column = shot.line(row).char_list().find('[') else panic("nothing is chosen")
  digits = shot.text_at(column + 1, row, 3).replace("-", "").to_int() else panic("not a pair")
  (hinges.pair(digits), shot.style_at(column, row))
}

// The body that a change would give if tape stuck to damp panels, or none if it isn't a cube.
fn previewed(body: Model, move: Move) -> Model? {
  changed = try Model { ..body, damp: Set() }.after(move)
  Model { ..body, hinges: changed.hinges }
}

// Checks the bench after these keys, and what Enter then does. Returns the move that's chosen.
fn check_choice(position: Position, keys: Str) -> Move {
  body = position.model
  shot = position.shot(keys)
  (cut, _) = chosen_on(shot, cut_row)
  (taped, style) = chosen_on(shot, tape_row)
  move = Move.move_hinge(cut, taped)

  sidebar.expect_shape(shot, "Now:", body)
  board.expect_landing_marks(shot, previewed(body, move) else body)
  if previewed(body, move) is some(changed) {
    sidebar.expect_shape(shot, "After:", changed)
  } else {
    expect shot.text.contains("After: not a cube")
  }

  confirmed = position.shot("{keys}\r")
  if body.after(move) is some(changed) {
    expect style.color == :green and shot.line(verdict_row).contains("cuts {cut} and tapes {taped}")
    sidebar.expect_shape(confirmed, "Space unfolds to:", changed)
  } else {
    expect style.dim and shot.style_at(1, verdict_row).color == :red
    expect confirmed.text == shot.text
  }

  move
}

test "the bench offers every change, shows the shape that each gives, and Enter gives that shape" {
  set_time_limit(120s)
  positions = positions_with_tools()
  expect positions.any(position => position.model.damp.size > 0)
  expect positions.any(position => position.model.hinges != positions[0].model.hinges)
  for position in positions {
    var offered = List<Move>()
    for cuts in 0..5 {
      for tapes in 0..10 {
        offered.push_unique(check_choice(position, "h{"d".repeat(cuts)}s{"d".repeat(tapes)}"))
      }
    }

    expect offered.size == 50
  }
}
