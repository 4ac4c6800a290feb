// Draws a place from above, with the armadillo in it.
import extra/tui { Frame }
import ./armadillo { Armadillo }
import ./art { Rgb, Sprite, tile_columns, tile_rows }
import ./cube { Panel }
import ./game { Game }
import ./grid { Cell }
import ./net { Spot }

// How far the room is scrolled, on a screen that's too small for all of it.
data Camera { column: Int, row: Int }

fn Camera.following(game: Game, columns: Int, rows: Int) -> Camera {
  cell = game.armadillo.base.cell
  Camera {
    column: scroll(cell.x, game.room.width(), tile_columns, columns),
    row: scroll(cell.y, game.room.height(), tile_rows, rows),
  }
}

// Centers a tile along one axis, without scrolling past either end of the room.
fn scroll(tile: Int, tile_count: Int, tile_size: Int, visible: Int) -> Int {
  centered = tile * tile_size + (tile_size - visible) / 2
  centered.clamp(0, max(tile_count * tile_size - visible, 0))
}

// The column and row of the frame at which a tile begins.
fn Camera.corner_of(self, cell: Cell) -> (Int, Int) {
  (cell.x * tile_columns - @column, cell.y * tile_rows - @row)
}

fn Camera.draw(self, edit frame: Frame, cell: Cell, sprite: Sprite) {
  (column, row) = @corner_of(cell)
  sprite.draw(edit frame, column, row)
}

// The panels that couldn't land, and whose marks don't fit in a frame of this size, because they're
// outside the room or scrolled out of sight.
pub fn snagged_out_of_sight(game: Game, body: Armadillo, columns: Int, rows: Int) -> List<Panel> {
  camera = Camera.following(game, columns, rows)
  game.snagged_spots(body.unfolded()).filter_map(spot => {
    (column, row) = camera.corner_of(spot.cell)
    is_in_sight = 0 <= column <= columns - tile_columns and 0 <= row <= rows - tile_rows
    if is_in_sight { none } else { spot.panel() }
  })
}

// `body` is the game's armadillo, or a preview of it with other hinges.
pub fn draw(
  edit frame: Frame,
  game: Game,
  body: Armadillo,
  floor_color: Rgb,
  panels_to_open: Size,
) {
  camera = Camera.following(game, frame.columns, frame.rows)
  for y in 0..game.room.height() {
    for x in 0..game.room.width() {
      camera.draw(edit frame, Cell { x, y }, ground(game, floor_color, Cell { x, y }))
    }
  }

  // A cube at the exit has nowhere left to unfold.
  spots = if game.is_won() { [] } else { body.net() }
  for index, spot in spots {
    sprite = if body.is_flat and index < spots.size - panels_to_open {
      art.panel_sprite(body, spot.panel(), game.tile(spot.cell))
    } else {
      landing_mark(game, body, floor_color, spot)
    }

    camera.draw(edit frame, spot.cell, sprite)
  }

  if not body.is_flat {
    camera.draw(edit frame, body.base.cell, art.cube_sprite(body))
  }
}

fn ground(game: Game, floor_color: Rgb, cell: Cell) -> Sprite {
  art.tile_sprite(game.tile(cell), cell, floor_color, game.open_gates)
}

// Marks the tile where a panel would land if the cube unfolded, in red if it couldn't lie there.
fn landing_mark(game: Game, body: Armadillo, floor_color: Rgb, spot: Spot) -> Sprite {
  panel = spot.panel()
  fits = not game.snagged_spots(body.unfolded()).has(spot)
  under = ground(game, floor_color, spot.cell)
  (tint, strength) = if fits { (art.panel_color(body, panel), 25) } else { (art.alarm, 65) }
  paper = art.mix(under.paper, tint, strength)
  Sprite {
    top: if fits { "{art.panel_label(body, panel)} " } else { " {panel.number}× " },
    bottom: if game.tile(spot.cell) is :clutter(_) { "    " } else { under.bottom },
    ink: if art.is_light(paper) { art.pencil } else { art.white },
    paper,
  }
}
