// Types into the built program, PROGRAM, on a terminal of its own, and reads what it draws.
import exec
import settings
import tasks
import extra/tui

// `screen` is a terminal emulator, on which the program's output is played.
pub type Player { child: exec.Child, pub readonly screen: tui.Pane }

pub fn Player.start() -> Player {
  program = settings.program("PROGRAM") else panic("PROGRAM isn't set")
  Player.running(program, rows: 24)
}

// The command may start the game inside another program, which may need a row for itself.
pub fn Player.running(
  command: Command,
  rows: tui.Dimension,
  variables: List<exec.EnvVar> = [],
) -> Player {
  options = exec.Start {
    input: :terminal,
    output: :terminal,
    rows,
    columns: 80,
    settings: variables,
    input_permit: exec.any_input(),
  }

  :started(child) = exec.start(command, options) else panic("it didn't start")
  var player = Player { child, screen: tui.Pane.new(80, rows, 0) }
  player.wait_for("THE CARDBOARD ARMADILLO")
  player
}

pub fn Player.press(self, keys: Str) {
  terminal = Exec.stream(@child, :input) else panic("it has no terminal")
  terminal.add(keys.bytes)
}

// Returns none if the program has ended.
fn Player.next_output(self, patience: Duration = 10s) -> List<u8>? {
  terminal = Exec.stream(@child, :input) else panic("it has no terminal")
  tasks.limit_waits(patience, () => terminal.next())
}

pub fn Player.wait_for(edit self, text: Str, patience: Duration = 10s) {
  while not @screen.frame(0).text().contains(text) {
    output = @next_output(patience) catch _ { none }
    _ = @screen.push(output else panic("it didn't show {text}, but {@screen.frame(0).text()}"))
  }
}

// Quits a game that has progress to lose.
pub fn Player.quit(take self) {
  @press("qy")

  // Read to the end, since it can't end while the terminal's buffer is full.
  while @next_output() is not none {}
  if not exec.wait_for_end(@child) is :exited(0) { panic("it didn't end cleanly") }
}
