// How each tile and panel looks. The characters alone tell them apart, for a screen with no color.
//
// With only eight colors, a gray turns black or white, two shades of a hue become one, and tmux
// makes most dark colors black. An ink has to differ from its paper even then, which art.tests
// checks.
import extra/tui { Frame, Style }
import ./armadillo { Armadillo }
import ./cube { Panel }
import ./grid { Cell, Direction }
import ./room { Shape, Tile }

pub const tile_columns = 4
pub const tile_rows = 2

pub type Rgb = (u8, u8, u8)

pub const cardboard: Rgb = (222, 178, 120)
pub const paint: Rgb = (250, 140, 175)
pub const wet_cardboard: Rgb = (135, 165, 190)
pub const pencil: Rgb = (36, 30, 26)  // A brown would come out red in 16 colors, as paint does.
pub const alarm: Rgb = (225, 60, 50)
pub const white: Rgb = (255, 255, 255)

// Returns a color that's this many percent of the way from one to another.
pub fn mix(from: Rgb, to: Rgb, percent: Int) -> Rgb {
  (
    mix_channel(from.0, to.0, percent),
    mix_channel(from.1, to.1, percent),
    mix_channel(from.2, to.2, percent),
  )
}

fn mix_channel(from: Int, to: Int, percent: Int) -> u8 { u8(from + (to - from) * percent / 100) }

// Pencil is easier to read than white on a color whose channels average more than this, which is a
// little over halfway from black to white.
const max_dark_level = 140

pub fn is_light(color: Rgb) -> Bool { Int(color.0) + color.1 + color.2 > 3 * max_dark_level }

pub fn style(ink: Rgb, paper: Rgb) -> Style {
  Style { color: :rgb(ink.0, ink.1, ink.2), background: :rgb(paper.0, paper.1, paper.2) }
}

pub fn ink_only(ink: Rgb) -> Style { Style { color: :rgb(ink.0, ink.1, ink.2) } }

// A picture that fills one tile.
pub data Sprite { top: Text, bottom: Text, ink: Rgb, paper: Rgb }

fn sprite(top: Str, bottom: Str, ink: Rgb, paper: Rgb) -> Sprite {
  Sprite { top, bottom, ink, paper }
}

pub fn Sprite.draw(self, edit frame: Frame, column: Int, row: Int) {
  frame.put(column, row, @top, style(@ink, @paper))
  frame.put(column, row + 1, @bottom, style(@ink, @paper))
}

// These are just far enough from gray to keep a hue among eight colors.
const book_covers: List<Rgb> = [(122, 100, 136), (134, 102, 122), (96, 118, 128)]

// The sum only scatters the covers. It depends on nothing but the cell, so that a book keeps its
// color, and the product keeps a block of books from falling into diagonal stripes.
fn book_cover(cell: Cell) -> Rgb {
  book_covers[(cell.x * cell.y + cell.x + 2 * cell.y).floor_mod(book_covers.size)]
}

table button_look(shape: Shape) -> (Str, Rgb) {
  :round  => ("(::)", (255, 150, 50))
  :square => ("[::]", (90, 225, 225))
}

// What a button or an open gate stands on. It's gray, since the floor may have the button's hue.
const pad: Rgb = (66, 70, 72)

pub fn tile_sprite(tile: Tile, cell: Cell, floor_color: Rgb, open_gates: [Shape]) -> Sprite {
  floor = if (cell.x + cell.y) % 2 == 0 { floor_color } else { mix(floor_color, white, 4) }
  match tile {
    :floor => sprite("    ", "    ", white, floor)
    :clutter(:books) => {
      cover = book_cover(cell)
      sprite("▏▔▏▔", "▏═▏═", mix(cover, (0, 0, 0), 60), cover)
    }
    :clutter(:reel) => sprite("▜██▛", "▟██▙", (166, 156, 178), floor)
    :clutter(:ruler) => sprite("│╵╵╵", "____", (60, 60, 56), (168, 168, 158))
    :button(shape) => {
      (button, color) = button_look(shape)
      sprite("    ", button, color, pad)
    }
    :gate(shape) => {
      (button, color) = button_look(shape)
      if open_gates.has(shape) { return sprite("┌  ┐", "└  ┘", color, pad) }
      sprite("╫╫╫╫", button, pencil, color)
    }
    :gap => sprite("░░░░", "░░░░", (30, 72, 88), (4, 4, 8))
    :puddle => sprite("    ", " ~~ ", (150, 236, 250), mix((30, 80, 165), floor, 20))
    :sponge => sprite("°∘°∘", "∘°∘°", (96, 90, 74), (245, 235, 90))
    :item(:scissors) => sprite("    ", " 8< ", white, mix(floor, (200, 70, 200), 45))
    :item(:tape) => sprite("    ", "(o)_", white, mix(floor, (200, 70, 200), 45))
    :item(:sequin) => sprite(" ·  ", " ✦· ", (255, 235, 90), floor)
    :exit => sprite("╭──╮", "EXIT", (34, 52, 38), (150, 235, 150))
  }
}

pub fn panel_color(body: Armadillo, panel: Panel) -> Rgb {
  if panel == cube.painted {
    paint
  } else if body.damp.has(panel) {
    wet_cardboard
  } else {
    cardboard
  }
}

// A panel's eyes if it's painted, or its drips if it's damp.
fn panel_marking(body: Armadillo, panel: Panel) -> Str? {
  if panel == cube.painted { "•" } else if body.damp.has(panel) { "~" } else { none }
}

// A panel's number and markings, in three columns.
pub fn panel_label(body: Armadillo, panel: Panel) -> Text {
  marking = panel_marking(body, panel) else " "
  "{marking}{panel.number}{marking}"
}

// A panel hides the tile that it lies on, so it has a mark for those that matter.
pub fn panel_sprite(body: Armadillo, panel: Panel, under: Tile) -> Sprite {
  top = "╭{(panel_marking(body, panel) else "─").repeat(2)}╮"
  mark = match under {
    :button(_) => "●"
    :gap => "░"
    :puddle => "~"
    :sponge => "°"
    :exit => "E"
    else => "─"
  }

  shadow = if under is :gap { 25 } else { 0 }
  sprite(top, "╰{panel.number}{mark}╯", pencil, mix(panel_color(body, panel), pencil, shadow))
}

// The cube is seen from above, with its eyes on the side where its painted face is.
pub fn cube_sprite(body: Armadillo) -> Sprite {
  pose = body.base.pose
  (top, bottom) = match Direction.all.first_where(way => pose.side(way) == cube.painted) {
    some(:north) => ("╔••╗", "╚══╝")
    some(:east) => ("╔══•", "╚══•")
    some(:south) => ("╔══╗", "╚••╝")
    some(:west) => ("•══╗", "•══╝")
    none if pose.top() == cube.painted => ("╔••╗", "╚╰╯╝")
    none => ("╔══╗", "╚══╝")
  }

  sprite(top, bottom, pencil, panel_color(body, pose.top()))
}
