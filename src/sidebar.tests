// Reads the sidebar back from the screen, first in examples, and then at many positions, where it's
// compared with the model.
import ./keyboard { cutting_mat, draining_board, lie_over_the_gap, screen_in, table_edge }
import ./model { Model, down }
import ./positions { many_cubes, many_positions, many_wins }
import ./screens { Shot, color_of, label_of }

test "the sidebar shows what's underneath, and where each roll would land" {
  expect screen_in(cutting_mat).text.contains(" 4 (6) 3 ")
  expect screen_in(cutting_mat, "d").text.contains(" 6 (3)•1•")
  expect screen_in(cutting_mat, "d ").text.contains("on panel 3")
}

test "the sidebar doesn't offer to curl up over a gap" {
  expect screen_in(table_edge, "{lie_over_the_gap} ").message()
    == "A cube would fall down that gap."
  expect not screen_in(table_edge, lie_over_the_gap).text.contains("Space curls you up")
}

test "a damp panel is marked wherever it's drawn" {
  screen_in(draining_board, "sddd").expect_texts(["Damp: 4", "~4~"])
}

// Where the text inside the sidebar's border is, at 80 by 24.
const left = 60
const width = 18

fn line_of(shot: Shot, row: Int) -> Text { shot.text_at(left, row, width).trim() }

fn lines_of(shot: Shot) -> List<Text> { List.filled_by(19, row => line_of(shot, row)) }

fn expect_title(shot: Shot, body: Model) {
  title = if body.is_won() {
    "At the exit"
  } else if body.is_flat {
    "Laid flat"
  } else {
    "Curled up"
  }

  expect shot.line(0).contains("╭ {title} ─")
}

fn expect_chip(shot: Shot, column: Int, row: Int, body: Model, number: Int) {
  expect shot.text_at(column, row, 3) == label_of(body, number)
  expect shot.background_at(column + 1, row) == color_of(body, number)
}

// Expects the five rows below a heading to show this body's flat shape, and nothing else.
pub fn expect_shape(shot: Shot, heading: Str, body: Model) {
  top = 1 + (lines_of(shot).find(heading) else panic("the sidebar has no {heading}"))
  var drawn = Map<Int, (Int, Int)>()
  for row in top..top + 5 {
    for column in left..left + width {
      number = shot.text_at(column, row, 1).to_int() else continue
      expect not drawn.has(number)
      drawn[number] = (column - 1, row)
    }
  }

  expect drawn.size == 6
  (base_column, base_row) = drawn.get(body.die.number_facing(down)) else panic("no bottom panel")
  for number, die in body.laid_out() {
    expect_chip(
      shot,
      base_column + 3 * (die.x - body.die.x),
      base_row + die.y - body.die.y,
      body,
      number,
    )
  }
}

test "the sidebar shows the bottom panel, and on each side the one that a roll there lands on" {
  for position in many_cubes() {
    body = position.model
    shot = position.shot()
    expect line_of(shot, 1) == "A roll lands on:"
    expect shot.text_at(left + 7, 3, 3) == "({body.die.number_facing(down)})"
    for (dx, dy) in [(0, -1), (1, 0), (0, 1), (-1, 0)] {
      expect_chip(
        shot,
        left + 7 + 3 * dx,
        3 + dy,
        body,
        body.die.tipped(dx, dy).number_facing(down),
      )
    }
  }
}

test "the sidebar shows the flat shape, turned as it lies or would lie on the floor" {
  for position in many_positions().filter(position => not position.model.is_won()) {
    heading = if position.model.is_flat { "Your shape:" } else { "Space unfolds to:" }
    expect_shape(position.shot(), heading, position.model)
  }
}

// The four rows that tell a flat body how to curl up, as one line.
fn curling_help_on(shot: Shot) -> Text { lines_of(shot)[1..5].join(" ") }

test "the sidebar offers Space just when it works, and Space curls up on the panel that it names" {
  var outcomes = Set<Bool>()
  for position in many_positions().filter(position => position.model.is_flat) {
    number = position.model.die.number_facing(down)
    curled = position.model.after(:curl_on(Panel.all[number - 1]))
    works = curled is not none
    expect curling_help_on(position.shot()).contains("Space curls you up on panel {number}.")
      == works
    expect_title(position.shot(" "), curled else position.model)
    expect position.shot(" ").text == position.shot("{number}").text
    outcomes.add(works)
  }

  expect outcomes.size == 2
}

test "the sidebar offers just the numbers that curl the body up" {
  for position in many_positions().filter(position => position.model.is_flat) {
    (_, some(keys)) = curling_help_on(position.shot()).cut_text("press") else panic("no keys")
    for panel in Panel.all {
      curled = position.model.after(:curl_on(panel))
      expect keys.contains("{panel.number}") == (curled is not none)
      expect_title(position.shot("{panel.number}"), curled else position.model)
    }
  }
}

fn belongings_and_moves(body: Model) -> List<Text> {
  var lines = List<Text>()
  damp = body.damp.keys().sorted().map(number => "{number}")
  if not damp.is_empty() { lines.push("Damp: {damp.join(" ")}") }
  if body.has_scissors { lines.push("8<  Scissors") }
  if body.tape > 0 { lines.push("(o)_ Tape × {body.tape}") }
  if body.has_sequin { lines.push("✦   Sequin") }
  lines.push("Moves: {body.move_count}")
  lines
}

test "the sidebar lists the damp panels, the tools and the sequin, and counts the moves" {
  for position in many_positions().filter(position => not position.model.is_won()) {
    expect lines_of(position.shot())[13..].filter(line => not line.is_empty())
      == belongings_and_moves(position.model)
  }
}

test "at the exit, the sidebar has only the damp panels, the belongings and the moves" {
  wins = many_wins()
  expect wins.any(position => belongings_and_moves(position.model).size == 5)
  for position in wins {
    expect lines_of(position.shot())[1..].filter(line => not line.is_empty())
      == belongings_and_moves(position.model)
  }
}

test "the sidebar's title says whether the body is flat, curled up or at the exit" {
  for position in many_positions() { expect_title(position.shot(), position.model) }
}
