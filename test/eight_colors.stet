// Looks at every place and its help through a real tmux, on a terminal with eight colors. The tests
// in src/ see far more screens, but only through a table of what tmux does.
import exec
import io
import extra/tui { Frame }
import /src/places
import ./player { Player }

// These are tmux's default settings, except that its server ends with this script. Each run has its
// own socket, since the last one's server may still be on its way out.
fn in_tmux(shell_line: Str) -> Player {
  options = "-u -S socket{Random.below(1 << 30)} -f /dev/null set -g destroy-unattached on ; new"
  words = options.words().map(word => "{word}")
  variables: List<exec.EnvVar> = [
    exec.EnvVar { name: "TERM", value: "linux" },
    exec.EnvVar { name: "SHELL", value: "/bin/sh" },
    exec.unset("COLORTERM"),
    exec.unset("NO_COLOR"),
    exec.unset("TMUX"),
  ]

  Player.running(exec.any_program("tmux", words + ["{shell_line}"]), rows: 25, variables: variables)
}

fn check_visible(frame: Frame, setup: Str) {
  for row in frame.runs() {
    for run in row {
      is_hidden = run.style.color != :usual and run.style.color == run.style.background
      if is_hidden and not run.text.is_blank() { panic("{run.text} is hidden, with {setup}") }
    }
  }
}

// Each wait is for the key bar, which is drawn last.
fn look_everywhere(shell_line: Str) {
  var player = in_tmux(shell_line)
  for _ in places.all {
    player.press("\r")
    player.wait_for("h hinges")
    check_visible(player.screen.frame(0), shell_line)
    player.press("?")
    player.wait_for("escape back")
    check_visible(player.screen.frame(0), shell_line)
    player.press("?ms")
    player.wait_for("enter explore")
  }

  player.press("\rd")
  player.quit()
}

fn main() {
  _ = exec.output("tmux -V", timeout: 10s) catch e {
    skip_file = Env.get("SKIP_FILE") else panic("can't run tmux: {e}")
    io.save("{skip_file}", "can't run tmux: {e}")
    return
  }

  for variable in ["", "TERM=linux", "NO_COLOR=1"] { look_everywhere("{variable} \"$PROGRAM\"") }
}
