// The column beside the room, which shows the sides of the body that can't be seen from above.
import extra/term_ui as ui
import extra/tui { Frame }
import ./armadillo { Armadillo }
import ./art
import ./cube { Panel }
import ./game { Game }
import ./grid { Direction }

pub const columns = 22
const chip_columns = 3

pub fn show(game: Game) {
  ui.panel(title(game), width: :fixed(columns), padding: (1, 0), () => {
    if not game.is_won() { moving_help(game) }
    belongings(game)
    ui.spacer()
    ui.label("Moves: {game.move_count}")
  })
}

fn title(game: Game) -> Str {
  if game.is_won() {
    "At the exit"
  } else if game.armadillo.is_flat {
    "Laid flat"
  } else {
    "Curled up"
  }
}

fn moving_help(game: Game) {
  body = game.armadillo
  if body.is_flat { curling_help(game) } else { rolling_help(body) }
  ui.separator()
  ui.label(if body.is_flat { "Your shape:" } else { "Space unfolds to:" })
  ui.canvas(height: :fixed(5), (edit frame) => draw_net(edit frame, body))
  ui.separator()
}

// Compares the flat shape with the one that a hinge change would give, if it gives one.
pub fn show_change(game: Game, changed: Armadillo?) {
  ui.panel("Move a hinge", width: :fixed(columns), padding: (1, 0), () => {
    ui.label("Now:")
    ui.canvas(height: :fixed(5), (edit frame) => draw_net(edit frame, game.armadillo))
    ui.separator()
    ui.label(if changed is none { "After: not a cube" } else { "After:" })
    ui.canvas(height: :fixed(5), (edit frame) => if changed is some(body) {
      draw_net(edit frame, body)
    })

    ui.separator()
    belongings(game)
  })
}

fn belongings(game: Game) {
  damp = game.armadillo.damp.map(panel => "{panel.number}")
  if not damp.is_empty() { ui.label("Damp: {damp.join(" ")}") }
  if game.found(:scissors) > 0 { ui.label(" 8<  Scissors") }
  if game.tape_left() > 0 { ui.label("(o)_ Tape × {game.tape_left()}") }
  if game.found(:sequin) > 0 { ui.label(" ✦   Sequin") }
}

// Only offers the keys that the rules would accept.
fn curling_help(game: Game) {
  choices = Panel.all.filter(panel => game.refusal_of(:curl_on(panel)) is none)
  ui.text(
    if game.folding_move() is :curl_on(base) and choices.has(base) {
      "Space curls you up on panel {base.number}."
    } else {
      "Space won't curl you up over a gap."
    }
  )

  ui.label("To curl up, press:")
  ui.label(choices.map(panel => "{panel.number}").join(" "))
}

// Shows the bottom panel, and around it the one that a roll each way would stop on.
fn rolling_help(body: Armadillo) {
  ui.label("A roll lands on:")
  ui.canvas(height: :fixed(3), (edit frame) => {
    center = (frame.columns - chip_columns) / 2
    pose = body.base.pose
    frame.put(center, 1, "({pose.bottom.number})", tui.Style {})
    for way in Direction.all {
      draw_chip(edit frame, center + way.dx * chip_columns, 1 + way.dy, body, pose.side(way))
    }
  })
}

// Draws the flat shape in the middle of the frame.
fn draw_net(edit frame: Frame, body: Armadillo) {
  spots = body.net()
  left = centering_offset(spots.map(spot => spot.cell.x), chip_columns, frame.columns)
  top = centering_offset(spots.map(spot => spot.cell.y), 1, frame.rows)
  for spot in spots {
    draw_chip(edit frame, left + spot.cell.x * chip_columns, top + spot.cell.y, body, spot.panel())
  }
}

fn centering_offset(positions: [Int], item_size: Int, room: Int) -> Int {
  (some(first), some(last)) = (positions.min(), positions.max()) else panic("a net has panels")
  (room - (last - first + 1) * item_size) / 2 - first * item_size
}

fn draw_chip(edit frame: Frame, column: Int, row: Int, body: Armadillo, panel: Panel) {
  frame.put(
    column,
    row,
    art.panel_label(body, panel),
    art.style(art.pencil, art.panel_color(body, panel)),
  )
}
