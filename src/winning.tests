// What happens when the cube reaches an exit.
import ./art
import ./keyboard { button_tin, cutting_mat, screen_in, through_the_mat, walkthrough }

test "the armadillo waits at the exit until Enter" {
  won = walkthrough(cutting_mat)
  expect screen_in(cutting_mat, "{won}d ").text
    .contains("You're through in 29 moves, with the sequin")
  expect screen_in(cutting_mat, "{won}\r") == screen_in(button_tin)
}

test "a win gives par, however many moves it took" {
  expect screen_in(cutting_mat, through_the_mat).message()
    == "You're through in 25 moves! Par is 25. Press Enter to go on."
  expect screen_in(cutting_mat, "ws{through_the_mat}").message()
    == "You're through in 27 moves! Par is 25. Press Enter to go on."
  expect screen_in(cutting_mat, "ws{walkthrough(cutting_mat)}").message()
    == "You're through in 31 moves, with the sequin! Par is 29. Press Enter to go on."
}

test "a win raises no alarm" {
  won = screen_in(cutting_mat, through_the_mat)
  won.expect_texts(["You're through in 25 moves!", "At the exit", "Moves: 25"])
  expect not won.text.contains("×") and won.style_at(0, 0) != art.ink_only(art.alarm)
  expect not won.text.contains("A roll lands on") and not won.text.contains("Space unfolds to")
}

test "undo or restart brings the marks back after a win" {
  undone = screen_in(cutting_mat, "{through_the_mat}u")
  undone.expect_texts(["Curled up", "Moves: 24"])
  expect undone.line(0).contains("6× 3× 5× 4× past the edge")
  expect undone.style_at(0, 0) == art.ink_only(art.alarm)
  expect screen_in(cutting_mat, "{through_the_mat}r") == screen_in(cutting_mat)
}
