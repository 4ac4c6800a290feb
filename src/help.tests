// What the help says, and how it fits on the screen.
import ./keyboard { button_tin, cutting_mat, down, screen_in }
import ./screens { Shot }

// The words inside the help's border, without its scroll bar, as one line.
fn help_words(screen: Shot) -> Text {
  inside = screen.text.lines().filter(line => line.contains("│")).join(" ")
  inside.replace("│", " ").replace("┃", " ").words().list().join(" ")
}

test "the help fits on the screen, and closing it goes back to the game" {
  screen_in(cutting_mat, "d?").expect_texts(["arrows or wasd", "as a cube"])
  expect screen_in(cutting_mat, "d?d?") == screen_in(cutting_mat, "d")
}

test "the help explains n, N and b on a line each, and needs no scrolling at 80 by 24" {
  screen = screen_in(cutting_mat, "?")
  screen.expect_texts([
    "│ n  N             Ask the way out (N: with the sequin). Twice names a move.",
    "│ u  r  m  b       Undo, restart, go to the map, or go back to the last exit.",
    "Reach it as a cube.",
  ])
  expect not screen.text.contains("┃")
}

test "the help begins with the place's whole hint just when there are under 80 columns" {
  place = each(0..places.all.size)
  size = each((24, 24), (50, 16), (79, 24), (80, 16), (80, 24), (81, 24), (120, 40))
  opening = if size.0 < 80 { "{places.all[place].hint} arrows" } else { "arrows" }
  expect help_words(screen_in(place, "?", size)).starts_with(opening)
}

test "at 50 by 16 the help begins with the whole hint, and still scrolls to its end" {
  top = help_words(screen_in(button_tin, "?", (50, 16)))
  expect top.starts_with("The face that you stop on")
  expect top.contains("press a panel's number to curl up on it.")
  expect not top.contains("Reach it as a cube.")
  expect screen_in(button_tin, "?{down.repeat(50)}", (50, 16)).text.contains("Reach it as a cube.")
}
