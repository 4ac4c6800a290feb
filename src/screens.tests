// Helpers for tests that read the screen back, and compare what it says with the model.
import colors { ColorSupport }
import random
import extra/term_ui as ui
import extra/tui { Color, Frame, Style }
import ./app
import ./art { Rgb }
import ./game { Game, Move }
import ./model { Model, random_move }
import ./places
import ./room { Room }
import ./view

// One moment of a game, as the real rules and the model each have it.
pub data Position { game: Game, model: Model }

pub fn Position.start(map: Str) -> Position {
  Position { game: Game.start(Room.parse(map)), model: Model.start(map) }
}

fn Position.after(self, move: Move) -> Position? {
  next = try @model.after(move)
  Position { game: @game.after(move) catch e { panic("{move.name} is refused: {e}") }, model: next }
}

fn positions_along(map: Str, script: Str) -> List<Position> {
  var position = Position.start(map), positions = List<Position>()
  for move in game.moves(script) {
    positions.push(position)
    position = position.after(move) else panic("a walkthrough is refused")
  }

  positions.push(position)
  positions
}

// No walkthrough reaches its exit with tape to spare, or by curling up on it.
const short_cut = """
  ..........
  ..........
  @tx~$...E.
  ..........
  """

// Returns each position along every walkthrough, and along some random games in the model's yard.
pub fn many_positions() -> List<Position> {
  var positions = positions_along(short_cut, "EEEEEEE U6"), rng = random.new(1)
  for index, place in places.all {
    positions.append(positions_along(place.map, places.walkthroughs[index]))
  }

  for _ in 0..10 {
    var position = Position.start(model.yard)
    for _ in 0..100 {
      position = position.after(random_move(edit rng)) else continue
      positions.push(position)
    }
  }

  positions
}

pub fn many_wins() -> List<Position> {
  many_positions().filter(position => position.model.is_won())
}

// The positions at which a cube still has moves to make.
pub fn many_cubes() -> List<Position> {
  many_positions().filter(position => not position.model.is_flat and not position.model.is_won())
}

// Every character on the screen, with its style.
pub type Shot { pub readonly text: Text, rows: List<List<(Char, Style)>> }

// Returns the screen after these keys are typed at this position.
pub fn Position.shot(self, keys: Str = "", size: (Int, Int) = (80, 24)) -> Shot {
  var playing = app.playing(@game), session = ui.Session.new(size)
  session.send_keys(keys)
  Shot.of(view.render(edit session, edit playing))
}

pub fn Shot.of(frame: Frame) -> Shot {
  rows = frame.runs().map(row => row.flat_map(run => run.text.char_list().map(c => (c, run.style))))
  Shot { text: frame.text(), rows }
}

// The colors that the game sends, and whether they're then cut down to eight. In tmux it sends 256,
// whatever the terminal has. With TERM=linux it sends 16, and the bright ones show as ordinary
// ones.
pub table Setup | palette: ColorSupport | has_only_eight: Bool {
  full_color    | :true_color           | false
  colors_256    | :ansi256              | false
  colors_16     | :ansi16               | false
  eight_in_tmux | :ansi256              | true
  eight_direct  | :ansi16               | true
  no_color      | :no_color             | false
}

// Which of its eight colors a terminal is sent for each of the 256, as recorded from tmux 3.3a.
const eight_for_256 = "0123456701234567"
  + "044444264444226444222644222264222226"
  + "154444304444226444222644222264222226"
  + "115444115444330444222644222264222226"
  + "111544111544111544333744222264222226"
  + "111154111154111154111154333374222226"
  + "111115111115111115111115111115333337"
  + "000000000000777777777777"

const eight_colors: List<Color> = [:black, :red, :green, :yellow, :blue, :magenta, :cyan, :white]

fn among_eight(color: Color) -> Color {
  if color is :numbered(number) { eight_colors[eight_for_256[number] - '0'] } else { color }
}

// A frame as it's shown in this setup.
pub fn Shot.on(frame: Frame, setup: Setup) -> Shot {
  var display = tui.Display.new(tui.Modes { palette: setup.palette })
  var terminal = tui.Pane.new(frame.columns, frame.rows, 0)
  _ = terminal.push(display.draw(frame))
  var shot = Shot.of(terminal.frame(0))
  if not setup.has_only_eight { return shot }
  for edit row in shot.rows {
    for edit cell in row {
      style = cell.1
      cell.1 = Style {
        ..style,
        color: among_eight(style.color),
        background: among_eight(style.background),
      }
    }
  }

  shot
}

pub fn Shot.text_at(self, column: Int, row: Int, width: Int) -> Text {
  var text = ""
  for (symbol, _) in @rows[row][column..column + width] { text.push_char(symbol) }
  text
}

pub fn Shot.line(self, row: Int) -> Text { @text_at(0, row, @rows[row].size) }

pub fn Shot.style_at(self, column: Int, row: Int) -> Style { @rows[row][column].1 }

pub fn Shot.has_style(self, wanted: Style) -> Bool {
  @rows.any(row => row.any(((_, style)) => style == wanted))
}

pub fn Shot.background_at(self, column: Int, row: Int) -> Rgb? {
  if @style_at(column, row).background is :rgb(red, green, blue) {
    (red, green, blue)
  } else {
    none
  }
}

// The characters that can't be seen, because they're the same color as what's behind them.
pub fn Shot.invisible(self) -> Text {
  var symbols = ""
  for row in @rows {
    for (symbol, style) in row {
      if symbol != ' ' and is_hidden(style) { symbols.push_char(symbol) }
    }
  }

  symbols
}

// The screen's text, with a space for each character that can't be seen.
pub fn Shot.visible_text(self) -> Text {
  var text = ""
  for row in @rows {
    for (symbol, style) in row {
      text.push_char(if is_hidden(style) { ' ' } else { symbol })
    }

    text.push('\n')
  }

  text
}

// The terminal's own colors are taken to be white on black.
fn is_hidden(style: Style) -> Bool {
  ink: Color = if style.color is :usual { :white } else { style.color }
  paper: Color = if style.background is :usual { :black } else { style.background }
  ink == paper
}

// How a panel should be named wherever it's drawn, with its eyes or its drips.
pub fn label_of(body: Model, number: Int) -> Text {
  if number == 1 { "•1•" } else if body.damp.has(number) { "~{number}~" } else { " {number} " }
}

pub fn color_of(body: Model, number: Int) -> Rgb {
  if number == 1 {
    art.paint
  } else if body.damp.has(number) {
    art.wet_cardboard
  } else {
    art.cardboard
  }
}
