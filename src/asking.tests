// Asking for a nudge with n and N. nudge.tests checks the advice itself.
import ./keyboard {
  Sitting, button_tin, cutting_mat, escape, fetch_tools, go_to, lie_flat, lie_over_the_gap,
  open_door, screen_in, sewing_drawer, table_edge, through_the_mat,
}
import ./places
import ./screens { Shot }

// Leaves the sewing drawer with no way out, three moves after the last position that had one.
const waste_the_tape = "{fetch_tools}h\raa"

const undo_three = "There's no way out from here. Undo 3 moves to get back on track."

fn count_of(moves: Str) -> Text {
  "You can be out in {moves}. Press n again for the next move."
}

fn sequin_count_of(moves: Str) -> Text {
  "You can be out with the sequin in {moves}. Press N again for the next move."
}

// The keys that do what a nudge says.
fn keys_obeying(said: Str) -> Text {
  match said.trim_suffix(".").words().list() {
    ["Next:", "roll" | "shuffle", "up"] => "w"
    ["Next:", "roll" | "shuffle", "right"] => "d"
    ["Next:", "roll" | "shuffle", "down"] => "s"
    ["Next:", "roll" | "shuffle", "left"] => "a"
    ["Next:", "unfold"] => " "
    ["Next:", "curl", "up", "on", "panel", number] => number
    ["Next:", "cut", _, "and", "tape", _, "Press", "h"] => "h\r"
    else => panic("no move is named in {said}")
  }
}

// Asks twice before each move, and does as it's told. Returns the moves' keys, and the last screen.
fn follow_nudges(place: Size, key: Str, opening: Str = "") -> (Text, Shot) {
  var sitting = Sitting.new(), typed = ""
  var screen = sitting.press(go_to(place) + opening + key.repeat(2))
  while not sitting.app.game().is_won() {
    said = screen.message()
    expect not said.contains(if sitting.app.game().armadillo.is_flat { "roll" } else { "shuffle" })
    typed.add(keys_obeying(said))
    screen = sitting.press(keys_obeying(said) + key.repeat(2))
  }

  (typed, screen)
}

test "n gives the count, then the next move, and isn't a move itself" {
  expect screen_in(cutting_mat, "n").message()
    == "You can be out in 25 moves. Press n again for the next move."
  expect screen_in(cutting_mat, "nn").message() == "Next: roll down."
  expect screen_in(cutting_mat, "nnn") == screen_in(cutting_mat, "nn")
  expect screen_in(cutting_mat, "nnn").text.contains("Moves: 0 ")
  expect screen_in(cutting_mat, "dnnNNu") == screen_in(cutting_mat)

  var sitting = Sitting.new()
  _ = sitting.press("{go_to(cutting_mat)}nnnq")
  expect sitting.session.has_quit()
}

test "changing between n and N begins again with the count, and so does a refusal" {
  for (keys, said) in [
    ("n", count_of("15 moves")),
    ("nn", "Next: shuffle down."),
    ("nnN", sequin_count_of("25 moves")),
    ("nnNN", "Next: curl up on panel 1."),
    ("nnNNn", count_of("15 moves")),
    ("nnNN ", "A cube would fall down that gap."),
    ("nnNN N", sequin_count_of("25 moves")),
  ] {
    expect screen_in(table_edge, lie_over_the_gap + keys).message() == said
  }
}

test "following n leads through the cutting mat, and at the exit it does nothing" {
  expect follow_nudges(cutting_mat, "n").0 == through_the_mat
  before_last = through_the_mat.trim_suffix("a")
  expect screen_in(cutting_mat, "{before_last}n").message() == count_of("1 move")
  expect screen_in(cutting_mat, "{before_last}nN").message() == sequin_count_of("40 moves")
  expect screen_in(cutting_mat, through_the_mat + each("n", "N"))
    == screen_in(cutting_mat, through_the_mat)
}

test "following N from the keyboard gets out of each place with its sequin" {
  set_time_limit(120s)
  place = each(0..places.all.size)
  moves = [29, 32, 30, 52, 39, 35, 32, 54][place]
  expect follow_nudges(place, "N").1.message()
    == "You're through in {moves} moves, with the sequin! Par is {moves}. Press Enter to go on."
}

test "following N after going back fetches a sequin that was left behind" {
  back = "{through_the_mat}\rbu"
  expect screen_in(cutting_mat, "{back}N").message() == sequin_count_of("40 moves")
  (fetching, ending) = follow_nudges(cutting_mat, "N", opening: back)
  expect ending.message()
    == "You're through in 64 moves, with the sequin! Par is 29. Press Enter to go on."
  map = screen_in(cutting_mat, "{back}{fetching}m").text
  expect map.contains("✓ ✦ The cutting mat") and map.count("✓") == 1 and map.count("✦") == 1
}

test "the bench opens on the hinge change that's named, and at any other time on the first" {
  var sitting = Sitting.new()
  expect sitting.press("{go_to(sewing_drawer)}{fetch_tools}aaw wd3dn").message()
    == count_of("14 moves")
  expect sitting.press("n").message() == "Next: cut 2-6 and tape 1-4. Press h."
  sitting.press("h").expect_texts(["[2-6]", "[1-4]"])
  expect sitting.press(escape).message() == places.all[sewing_drawer].hint
  sitting.press("h").expect_texts(["[1-2]", "[1-3]"])
  expect sitting.press(escape).text.contains("Moves: 15 ")
  expect sitting.press("nh").text.contains("Enter cuts 1-2 and tapes 1-3.")
  expect sitting.press("hnnhd").text.contains("[3-6]")
  expect sitting.press("sd").text.contains("[1-5]")
  expect sitting.press("hnnh\r").text.contains("Moves: 16 ")
  expect sitting.press("n").message() == count_of("13 moves")
}

test "a dead end is only spoken of on asking, with the fewest undos that get out of it" {
  set_time_limit(120s)
  expect screen_in(sewing_drawer, waste_the_tape).message() == places.all[sewing_drawer].hint
  expect screen_in(sewing_drawer, waste_the_tape + each("n", "nnn", "rnun")).message() == undo_three
}

test "undo and restart lead back from a dead end" {
  set_time_limit(120s)
  expect screen_in(sewing_drawer, "{waste_the_tape}nuuN").message()
    == "There's no way out with the sequin from here. Undo 1 move to get back on track."
  expect screen_in(sewing_drawer, "{waste_the_tape}nuuNun").message() == count_of("22 moves")
  expect screen_in(sewing_drawer, "{waste_the_tape}rn").message() == count_of("29 moves")
}

test "the wrong hinge change is a dead end, even with a strip of tape still to find" {
  set_time_limit(120s)
  var sitting = Sitting.new()
  expect sitting.press("{go_to(open_door)} 3sd ww5dn").message() == count_of("33 moves")
  expect sitting.press("n").message() == "Next: cut 5-6 and tape 3-5. Press h."
  expect sitting.press("h{escape}").text.contains("Moves: 9 ")
  expect sitting.press("h").text.contains("Enter cuts 1-2 and tapes 1-3.")
  expect sitting.press("\rswn").message() == undo_three
}

test "the answer goes at a move, a refusal, undo, restart, the map or the help" {
  opening = each("", lie_flat)
  keys = each("d", "1", "h", "u", "r", "m\r", "??")
  expect screen_in(cutting_mat, "{opening}nn{keys}") == screen_in(cutting_mat, "{opening}{keys}")
  expect screen_in(cutting_mat, "{opening}nn{keys}n") == screen_in(cutting_mat, "{opening}{keys}n")
}

test "a refusal that an answer has replaced doesn't come back" {
  expect screen_in(cutting_mat, "hn{each("r", "m\r")}") == screen_in(cutting_mat)
}

test "no answer follows to another place, where n speaks of that place" {
  (away, back) = (go_to(button_tin), go_to(cutting_mat))
  asked = "{lie_flat}n{away}"
  expect screen_in(cutting_mat, asked).message() == places.all[button_tin].hint
  expect screen_in(cutting_mat, "{asked}n").message() == count_of("30 moves")
  expect screen_in(cutting_mat, "{asked}{back}") == screen_in(cutting_mat, "{lie_flat}{away}{back}")
  expect screen_in(cutting_mat, "{asked}{each("", "n")}{back}n").message() == count_of("22 moves")
  expect screen_in(cutting_mat, "{asked}{back}nu").text.contains("Moves: 2 ")
}

test "when it's asking whether to quit, n only means stay" {
  expect screen_in(cutting_mat, "{lie_flat}qn") == screen_in(cutting_mat, lie_flat)
  expect screen_in(cutting_mat, "{lie_flat}qnn").message() == count_of("22 moves")
  expect screen_in(cutting_mat, "{lie_flat}nqn") == screen_in(cutting_mat, "{lie_flat}n")
  expect screen_in(cutting_mat, "{lie_flat}qN") == screen_in(cutting_mat, "{lie_flat}q")
  expect not screen_in(cutting_mat, "{lie_flat}q").text.contains("nudge")
}

test "n and N do nothing on the bench, on the map or in the help, and the key bar leaves n out" {
  (open, close) = each(("h", "h"), ("m", "\r"), ("?", "?"))
  key = each("n", "N")
  opened = fetch_tools + open
  expect screen_in(sewing_drawer, "{opened}{key}") == screen_in(sewing_drawer, opened)
  expect screen_in(sewing_drawer, "{opened}{key}{close}") == screen_in(sewing_drawer, fetch_tools)
  expect not screen_in(sewing_drawer, opened).key_bar().contains("nudge")
}
