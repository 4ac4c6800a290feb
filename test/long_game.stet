// Asks for the slowest nudge that there is: the first in the last place, thousands of moves into a
// dead end. The time is only printed, since `stet test` runs this on a development build, which is
// about four times as slow. To time the real one:
//
//     stet build && stet build test/long_game.stet -o tmp/long_game && PROGRAM=tmp/main tmp/long_game
import ./player { Player }

fn main() {
  var player = Player.start()
  player.press("sssssss\r 3sd ww5dh\rsw")
  for hundreds in 1..=50 {
    player.press("sw".repeat(50))
    player.wait_for("Moves: {100 * hundreds + 12} ")
  }

  asked = Clock.monotonic()
  player.press("n")
  player.wait_for("Undo 5003 moves", patience: 30s)
  Console.print("the answer took {Clock.monotonic() - asked}")

  // These keys are typed while another place is being charted, and so arrive all at once.
  player.press("mww\rn ?\x1bas5n")
  player.wait_for("You can be out in 25 moves.")
  player.wait_for("Moves: 4 ")
  player.quit()
}
