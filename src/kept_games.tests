// What each place keeps while the player is somewhere else.
import ./keyboard {
  Sitting, button_tin, cutting_mat, go_to, lie_flat, screen_in, through_the_mat, walkthrough,
}

const away = go_to(button_tin)
const back = go_to(cutting_mat)

test "a look at the map loses nothing, and a place that's new or left at its exit starts afresh" {
  expect screen_in(cutting_mat, "ddm\r") == screen_in(cutting_mat, "dd")
  expect screen_in(cutting_mat, "dd{away}u") == screen_in(button_tin)
  expect screen_in(cutting_mat, "{walkthrough(cutting_mat)}m\r") == screen_in(cutting_mat)
}

test "each place keeps its game and its undo history" {
  screen_in(cutting_mat, lie_flat + away).expect_texts(["The button tin", "Moves: 0 "])
  returned = "{lie_flat}{away}w{back}"
  screen_in(cutting_mat, returned).expect_texts(["The cutting mat", "Laid flat", "Moves: 3 "])
  screen_in(cutting_mat, "{returned}u").expect_texts(["The cutting mat", "Curled up", "Moves: 2 "])
  screen_in(cutting_mat, "{returned}u{away}").expect_texts(["The button tin", "Moves: 1 "])
  screen_in(cutting_mat, "{returned}u{away}u").expect_texts(["The button tin", "Moves: 0 "])
}

test "going on from an exit takes up the next place's game, and the finished one begins afresh" {
  gone_on = "w{back}{through_the_mat}\r"
  screen_in(button_tin, gone_on).expect_texts(["The button tin", "Moves: 1 "])
  expect screen_in(button_tin, "{gone_on}m").text.contains("✓   The cutting mat")
  screen_in(button_tin, "{gone_on}{back}").expect_texts(["The cutting mat", "Moves: 0 ", "╫╫╫╫"])
  expect screen_in(button_tin, "{gone_on}{back}u") == screen_in(button_tin, "{gone_on}{back}")
}

test "a restart that can be undone is kept too, and q asks about it from another place" {
  asked = "{lie_flat}r{away}q"
  expect screen_in(cutting_mat, asked).text.contains("Leave the craft room?")
  returned = "{asked}n{back}"
  screen_in(cutting_mat, returned).expect_texts(["The cutting mat", "Moves: 0 "])
  screen_in(cutting_mat, "{returned}u").expect_texts(["The cutting mat", "Laid flat", "Moves: 3 "])
}

test "a finished place's game is kept if the cube has left the exit again" {
  expect screen_in(cutting_mat, "{through_the_mat}u{away}{back}")
    == screen_in(cutting_mat, "{through_the_mat}u")
  expect screen_in(cutting_mat, "{through_the_mat}r{away}{back}u")
    == screen_in(cutting_mat, through_the_mat)
}

test "a refusal stays through a look at the map, but doesn't follow to another place or back" {
  expect screen_in(cutting_mat, "hm\r") == screen_in(cutting_mat, "h")
  expect screen_in(cutting_mat, "h{away}") == screen_in(button_tin)
  expect screen_in(cutting_mat, "h{away}h{back}") == screen_in(cutting_mat)
}

test "a body that was left flat isn't drawn opening because another place's just has" {
  var sitting = Sitting.new()
  expect sitting.press("{go_to(cutting_mat)} {away} {back}") == screen_in(cutting_mat, " ")
}
