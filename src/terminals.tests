// Imitates terminals that have few colors, to find what can't be seen on them.
import colors { ColorSupport }
import extra/tui { Color, Frame, Style }
import ./screens { Shot }

// The colors that the game sends, and whether they're then cut down to eight. In tmux it sends 256,
// whatever the terminal has. With TERM=linux it sends 16, and the bright ones show as ordinary
// ones.
pub table Setup | palette: ColorSupport | has_only_eight: Bool {
  full_color    | :true_color           | false
  colors_256    | :ansi256              | false
  colors_16     | :ansi16               | false
  eight_in_tmux | :ansi256              | true
  eight_direct  | :ansi16               | true
  no_color      | :no_color             | false
}

// Which of its eight colors a terminal is sent for each of the 256, as recorded from tmux 3.3a.
const eight_for_256 = "0123456701234567"
  + "044444264444226444222644222264222226"
  + "154444304444226444222644222264222226"
  + "115444115444330444222644222264222226"
  + "111544111544111544333744222264222226"
  + "111154111154111154111154333374222226"
  + "111115111115111115111115111115333337"
  + "000000000000777777777777"

const eight_colors: List<Color> = [:black, :red, :green, :yellow, :blue, :magenta, :cyan, :white]

fn among_eight(color: Color) -> Color {
  if color is :numbered(number) { eight_colors[eight_for_256[number] - '0'] } else { color }
}

// A frame as it's shown in this setup.
pub fn shown_on(frame: Frame, setup: Setup) -> Shot {
  var display = tui.Display.new(tui.Modes { palette: setup.palette })
  var terminal = tui.Pane.new(frame.columns, frame.rows, 0)
  _ = terminal.push(display.draw(frame))
  var shot = Shot.of(terminal.frame(0))
  if not setup.has_only_eight { return shot }
  for edit row in shot.rows {
    for edit cell in row {
      style = cell.1
      cell.1 = Style {
        ..style,
        color: among_eight(style.color),
        background: among_eight(style.background),
      }
    }
  }

  shot
}

// The characters that can't be seen, because they're the same color as what's behind them.
pub fn invisible(shot: Shot) -> Text {
  var symbols = ""
  for row in shot.rows {
    for (symbol, style) in row {
      if symbol != ' ' and is_hidden(style) { symbols.push_char(symbol) }
    }
  }

  symbols
}

// The screen's text, with a space for each character that can't be seen.
pub fn visible_text(shot: Shot) -> Text {
  var text = ""
  for row in shot.rows {
    for (symbol, style) in row {
      text.push_char(if is_hidden(style) { ' ' } else { symbol })
    }

    text.push('\n')
  }

  text
}

// The terminal's own colors are taken to be white on black.
fn is_hidden(style: Style) -> Bool {
  ink: Color = if style.color is :usual { :white } else { style.color }
  paper: Color = if style.background is :usual { :black } else { style.background }
  ink == paper
}
