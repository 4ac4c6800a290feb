// These tests run the real main on a fake terminal. Time is simulated, so waiting takes no time.
import sockets { FakeSignals }
import system { FakeEnv, FakeLog, FakeStdin, FakeStdout }
import unix { FakeTerminal }
import extra/tui
import ./keyboard { escape, fetch_tools, go_to, sewing_drawer }

with Env = FakeEnv.new(),
  Log = FakeLog.new(),
  Signals = FakeSignals.new(),
  Stdin = FakeStdin { input: [], stays_open: true },
  Stdout, Console = FakeStdout.new(),
  Terminal = FakeTerminal.new()

test "q quits, and the terminal is put back" {
  // If the q were lost, the program would rightly keep running.
  run_as_written()
  Stdin.after(1s, "\r")
  Stdin.after(2s, "q")
  expect main() == 0 and Terminal.mode is :normal
  expect Stdout.out.contains("Curled")
}

test "q doesn't ask if places have only been looked at" {
  run_as_written()
  Stdin.after(1s, "\rms\r")
  Stdin.after(2s, "q")
  expect main() == 0
  expect Stdout.out.contains("╭ The button tin") and not Stdout.out.contains("Leave")
}

test "q and y quit from the bench, after Escape has closed the question once" {
  run_as_written()
  Stdin.after(1s, "{go_to(sewing_drawer)}{fetch_tools}hasdq")
  Stdin.after(2s, escape)
  Stdin.after(3s, "qy")
  Stdin.after(4s, "\x03")
  expect main() == 0 and Stdout.out.contains("Leave the craft room?")
}

test "Ctrl-C isn't a success" {
  run_as_written()
  Stdin.after(1s, "\x03")
  expect main() == 130
}

test "the terminal is put back after SIGTERM" {
  run_as_written()  // If the signal were lost, the program would rightly keep running.
  Signals.after(1s, :term)
  _ = main()
  expect Terminal.mode is :normal and Signals.exit_signal == :term
}

test "it says so if there's no terminal" {
  Terminal.attached = false
  expect main() == 1 and Log.lines.any(line => line.contains("can't use the terminal"))
}

test "an Escape that's typed ahead isn't lost, and nor is the key after it" {
  run_as_written()
  Stdin.after(1s, "\rn?\x1bq")
  Stdin.after(2s, "\x03")
  expect main() == 0
}

// Sends each group of keys a second after the one before, and returns the last screen.
fn terminal_after(groups: [Str]) -> Text {
  run_as_written()
  for index, keys in groups { Stdin.after(1s * (index + 1), keys) }
  Stdin.after(1s * (groups.size + 1), "\x03")
  expect main() == 130

  var pane = tui.Pane.new(80, 24, 0)
  _ = pane.push(Stdout.out.cut_bytes(leave_full_screen).0)
  pane.frame(0).text()
}

const leave_full_screen = "\x1b[?1049l"

test "Escape with O or [ straight after it begins a special key, and doesn't close the help" {
  expect terminal_after(["\r?", each("\x1bO", "\x1b[")]).contains("How to play")
}

test "a second later, Escape with a letter is two keys again" {
  expect terminal_after(["\r?", "\x1bO", "\x1bd"]).contains("Moves: 1 ")
}

test "an arrow that's sent after those is still an arrow" {
  screen = terminal_after(["\r?", "\x1bO", "\x1bd", "\x1b[B"])
  expect screen.contains("Moves: 2 ") and screen.contains("(5)")
}
