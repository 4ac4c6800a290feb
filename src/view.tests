// A Session runs the view with no terminal.
import extra/tui { Frame }

const up = "\x1b[A"
const down = "\x1b[B"
const right = "\x1b[C"
const left = "\x1b[D"

fn render(edit session: ui.Session, edit app: App) -> Frame {
  session.render((edit provider) => with ui.View = edit provider { show(edit app) })
}

// Returns the text on the screen after these keys are typed.
fn screen_after(keys: Str, size: (Int, Int) = (80, 24)) -> Text {
  var app = App.new(), session = ui.Session.new(size)
  session.send_keys(keys)
  render(edit session, edit app).text()
}

test "the screen shows the place, the cube and where it would unfold" {
  screen = screen_after("")
  expect screen.contains("The cutting mat") and screen.contains(" 4  ╔••╗ 3  ")
}

test "the arrows do the same as the letters" {
  expect screen_after("{right}{down}{left}{left}{up}") == screen_after("dsaaw")
  expect screen_after("d") != screen_after("")
}

test "Space unfolds and curls up again, and a number curls up on that panel" {
  expect screen_after(" ").contains("╰4─╯╰6─╯╰3─╯")
  expect screen_after("  ") == screen_after("da")
  expect screen_after(" 3a") == screen_after("da").replace("Moves: 2", "Moves: 3")
}

test "a panel that wouldn't fit is marked, and a refusal names it until the next move" {
  expect screen_after("ddd").contains("×")
  expect screen_after("ddd ").contains("There's no room for panel")
  expect not screen_after("ddd a").contains("no room")
}

test "a small screen scrolls to keep the cube in view" {
  expect screen_after("ddddwwwwddssddddsss", size: (44, 14)).contains("╔")
}

test "a screen of any size can be drawn" (columns: u8, rows: u8) {
  _ = screen_after("d ", size: (Int(columns), Int(rows)))
}

test "the sidebar shows what's underneath, and where each roll would land" {
  expect screen_after("").contains(" 4 (6) 3 ") and screen_after("d").contains(" 6 (3)•1•")
  expect screen_after("d ").contains("on panel 3")
}

test "undo takes back moves but not refusals, and does nothing at the start" {
  expect screen_after("dddwu") == screen_after("dd")
  expect screen_after("d \x7fuuu") == screen_after("")
}

test "a restart can be undone" {
  expect screen_after("ddr") == screen_after("")
  expect screen_after("ddrru") == screen_after("dd")
}

test "opening a gate is announced" {
  expect screen_after("sd 1dwwwwddssddw ").contains("The round buttons open their gate")
}
