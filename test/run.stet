// Runs the built program on a terminal of its own, and checks what it draws.
//
// Keep this to starting, a key or two and quitting. Test whole screens with a ui.Session.
import ./player { Player }

fn main() {
  var player = Player.start()
  player.press("\r ")
  player.wait_for("╰4─╯╰6─╯╰3─╯")
  player.quit()
}
