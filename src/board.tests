// Reads the room back from the screen, first in examples, and then at many positions, where it's
// compared with the model.
import ./art
import ./keyboard { cutting_mat, screen_in }
import ./model { Die, Model, Vector }
import ./places
import ./positions { many_cubes, many_positions, many_wins }
import ./screens { Shot, color_of, label_of }

test "the screen shows the place, the cube and where it would unfold" {
  screen_in(cutting_mat).expect_texts(["The cutting mat", " 4  ╔••╗ 3  "])
}

test "a panel that wouldn't fit is marked, and a refusal names it until the next move" {
  expect screen_in(cutting_mat, "ddd").text.contains("×")
  expect screen_in(cutting_mat, "ddd ").text.contains("There's no room for panel")
  expect not screen_in(cutting_mat, "ddd a").text.contains("no room")
}

test "a panel that would land outside the room is marked on the border" {
  expect screen_in(cutting_mat, "aa").text.contains("The cutting mat ─ 3× past the edge")
  expect screen_in(cutting_mat, "aa ").text.contains("There's no room for panel 3")
  expect not screen_in(cutting_mat, "aadd").text.contains("×")
}

test "a narrow screen has room for the marks on the border" {
  expect screen_in(cutting_mat, "aa", (24, 16)).text.contains("╭ 3× past the edge")
}

test "a small screen scrolls to keep the cube in view" {
  expect screen_in(cutting_mat, "ddddwwwwddssddddsss", (44, 14)).text.contains("╔")
}

// At 80 by 24 a whole place fits inside the border, without scrolling.
fn is_on_screen(die: Die) -> Bool { 0 <= die.x < 14 and 0 <= die.y < 9 }

fn top_of(shot: Shot, die: Die) -> Text { shot.text_at(1 + 4 * die.x, 1 + 2 * die.y, 4) }

fn bottom_of(shot: Shot, die: Die) -> Text { shot.text_at(1 + 4 * die.x, 2 + 2 * die.y, 4) }

fn background_of(shot: Shot, die: Die) -> Rgb? { shot.background_at(2 + 4 * die.x, 1 + 2 * die.y) }

fn is_red(color: Rgb?) -> Bool {
  color is some((red, green, blue)) and red > Int(green) + 40 and red > Int(blue) + 40
}

fn blocked_if_unfolded(body: Model) -> List<Int> { Model { ..body, is_flat: true }.blocked() }

pub fn expect_landing_marks(shot: Shot, body: Model) {
  for number, die in body.laid_out() {
    if die == body.die or not is_on_screen(die) { continue }
    if blocked_if_unfolded(body).has(number) {
      expect top_of(shot, die) == " {number}× " and is_red(background_of(shot, die))
    } else {
      expect top_of(shot, die) == "{label_of(body, number)} "
    }
  }

  expect marked_panels(shot) == blocked_if_unfolded(body).sorted()
}

fn marked_panels(shot: Shot) -> List<Int> {
  [1, 2, 3, 4, 5, 6].filter(number => shot.text.contains("{number}×"))
}

test "each panel is shown where it would land, with a red × if it couldn't" {
  var obstacles = Set<u8>()
  for position in many_cubes() {
    body = position.model
    expect_landing_marks(position.shot(), body)
    for number, die in body.laid_out() {
      if is_on_screen(die) and blocked_if_unfolded(body).has(number) {
        obstacles.add(body.symbol_under(die))
      }
    }
  }

  // The positions would show little if they never met some kind of obstacle.
  expect obstacles == Set.of("#o=AB:~".bytes)
}

const screen_sizes: List<(Int, Int)> = [(80, 24), (60, 19), (44, 14), (24, 16), (120, 40)]

test "on any screen, a × shows for just the blocked panels, and exactly when Space is refused" {
  size = each(screen_sizes)
  for position in many_cubes() {
    marked = marked_panels(position.shot(size: size))
    expect marked == blocked_if_unfolded(position.model).sorted()
    expect marked.is_empty() == (position.game.refusal_of(:unfold) is none)
  }
}

test "on any screen, nothing is marked as blocked at the exit, and the border has just the name" {
  size = each(screen_sizes)
  wins = many_wins()
  expect wins.size == places.all.size + 1
  for position in wins {
    shot = position.shot(size: size)
    expect marked_panels(shot).is_empty() and not shot.text.contains("past the edge")
    expect shot.text.contains("╭ The cutting mat ──")
    expect not shot.has_style(art.ink_only(art.alarm))
  }
}

test "the border is red just when it carries a ×" {
  for position in many_positions() {
    shot = position.shot()
    body = position.model
    is_outside = not body.is_won() and body.laid_out().any((_, die) => not is_on_screen(die))
    expect shot.text_at(0, 0, 58).contains("×") == is_outside
    expect (shot.style_at(0, 0) == art.ink_only(art.alarm)) == is_outside
  }
}

table cube_with_paint_facing(way: Vector) -> Str {
  (0, -1, 0) => "╔••╗ ╚══╝"
  (1, 0, 0)  => "╔══• ╚══•"
  (0, 1, 0)  => "╔══╗ ╚••╝"
  (-1, 0, 0) => "•══╗ •══╝"
  (0, 0, 1)  => "╔••╗ ╚╰╯╝"
  else       => "╔══╗ ╚══╝"
}

test "the cube has its eyes on its painted side, and the color of its top panel" {
  var ways = Set<Vector>(), colors = Set<Rgb>()
  for position in many_positions().filter(position => not position.model.is_flat) {
    die = position.model.die
    shot = position.shot()
    color = color_of(position.model, die.number_facing((0, 0, 1)))
    expect "{top_of(shot, die)} {bottom_of(shot, die)}" == cube_with_paint_facing(die.facing[0])
    expect background_of(shot, die) == color
    ways.add(die.facing[0])
    colors.add(color)
  }

  expect ways.size == 6 and colors.size == 3
}

table mark_over(symbol: u8) -> Str {
  'a' or 'b' => "●"
  ':'        => "░"
  '~'        => "~"
  '*'        => "°"
  'E'        => "E"
  else       => "─"
}

test "each flat panel is drawn where it lies, with its paint or drips and what's under it" {
  var marks = Set<Text>()
  for position in many_positions().filter(position => position.model.is_flat) {
    body = position.model
    shot = position.shot()
    for number, die in body.on_floor() {
      top = if number == 1 { "╭••╮" } else if body.damp.has(number) { "╭~~╮" } else { "╭──╮" }
      mark = mark_over(body.symbol_under(die))
      expect top_of(shot, die) == top and bottom_of(shot, die) == "╰{number}{mark}╯"

      // A panel over a gap is in shadow.
      expect (background_of(shot, die) == color_of(body, number)) == (mark != "░")
      marks.add(mark)
    }
  }

  expect marks.size == 6
}

table lower_half_of(symbol: u8) -> Str {
  '#'        => "▏═▏═"
  'o'        => "▟██▙"
  '='        => "____"
  'a' or 'A' => "(::)"
  'b' or 'B' => "[::]"
  ':'        => "░░░░"
  '~'        => " ~~ "
  '*'        => "∘°∘°"
  'x'        => " 8< "
  't'        => "(o)_"
  '$'        => " ✦· "
  'E'        => "EXIT"
  else       => "    "
}

test "every other tile is drawn as the map has it, but for open gates and items that are gone" {
  for position in many_positions() {
    body = position.model
    shot = position.shot()

    // At the exit the cube has no landing marks around it.
    panels = if body.is_won() { body.on_floor() } else { body.laid_out() }
    covered = panels.map((_, die) => (die.x, die.y))
    for y, row in body.rows {
      for x, symbol in row.bytes {
        if covered.has((x, y)) { continue }
        here = Die { ..body.die, x, y }
        is_open = body.open_gates.has(symbol)
        is_gone = symbol is 'x' | 't' | '$' and body.taken.has((x, y))
        expect bottom_of(shot, here)
          == if is_open { "└  ┘" } else if is_gone { "    " } else { lower_half_of(symbol) }
        expect not top_of(shot, here).bytes.any(byte => byte.is_digit())
        expect (top_of(shot, here) == "╫╫╫╫") == (symbol is 'A' | 'B' and not is_open)
      }
    }
  }
}
