// Going back with b to the exit that was last left.
import random
import ./keyboard {
  Sitting, button_tin, cutting_mat, down, fetch_tools, go_to, open_door, screen_in, sewing_drawer,
  table_edge, through_the_mat, walkthrough,
}
import ./places
import ./screens { Shot }

const through_the_tin = "waw wdd5dsdsss dwaww1dwddsddss"

const no_exit = "There's no exit to go back to."

fn undo_here(times: Str) -> Text {
  "This place has a new game, which going back would lose. Press u {times} first."
}

fn undo_on_the_mat(times: Str) -> Text {
  "The cutting mat has a new game, which going back would lose. Go there by the map, and press u "
    + "{times} first."
}

// Returns the screen after these keys are typed at the cutting mat's exit.
fn screen_from_exit(keys: Str = "", size: (Int, Int) = (80, 24)) -> Shot {
  screen_in(cutting_mat, through_the_mat + keys, size)
}

fn expect_refusal(screen: Shot, message: Str, moves: Size) {
  expect screen.message() == message and screen.text.contains("Moves: {moves} ")
}

test "b goes back to the exit, from which the whole game can be undone" {
  back = screen_from_exit("\rb")
  back.expect_texts(["The cutting mat", "At the exit", "Moves: 25 "])
  expect back.message() == "You're through in 25 moves! Par is 25. Press Enter to go on."
  expect back == screen_from_exit()
  expect screen_from_exit("\rbu").text.contains("Moves: 24 ")
  expect screen_from_exit("\rb{"u".repeat(each(25, 26))}") == screen_in(cutting_mat)
  expect screen_from_exit("\rbr") == screen_in(cutting_mat)
  expect screen_from_exit("\rbru") == screen_from_exit()
}

test "b keeps the game that it's pressed in, and leaving the exit again remembers it again" {
  gone_on_again = "\rdsb\r"
  screen_from_exit(gone_on_again).expect_texts(["The button tin", "Moves: 2 "])
  screen_from_exit("{gone_on_again}b")
    .expect_texts(["The cutting mat", "At the exit", "Moves: 25 "])
  screen_from_exit("{gone_on_again}b\ru").expect_texts(["The button tin", "Moves: 1 "])
}

test "an exit that's left by the map is remembered through other places, and no nudge follows" {
  set_time_limit(120s)
  asked = "{go_to(table_edge)}dw{go_to(sewing_drawer)}{fetch_tools}n"
  screen_from_exit(asked).expect_texts([
    "The sewing drawer",
    "You can be out in 22 moves. Press n again for the next move.",
  ])
  expect screen_from_exit("{asked}b") == screen_from_exit()
  map = screen_from_exit("{asked}bm")
  expect map == screen_from_exit("m")
  expect map.text.contains("✓   The cutting mat") and map.text.count("✓") == 1
}

test "b goes back to the last place's exit, from which Enter opens the map" {
  won = walkthrough(open_door)
  expect screen_in(open_door, "{won}\r{each("", "w")}\rb") == screen_in(open_door, won)
}

test "b goes back if the exit's place has been entered again, but has nothing to undo" {
  (again, away) = (go_to(cutting_mat), go_to(button_tin))
  visit = each(again, "\r{again}", "\r{again}{away}", "{again}h", "{again}du", "{again}du{away}")
  expect screen_from_exit("{visit}b") == screen_from_exit()
  expect screen_from_exit("{visit}b{again}u") == screen_in(cutting_mat)
}

test "b does nothing at an exit, only the last is remembered, and going back uses it up" {
  won_the_tin = "\r{through_the_tin}"
  expect screen_from_exit("{won_the_tin}b") == screen_from_exit(won_the_tin)
  screen_from_exit("{won_the_tin}b\rb").expect_texts([
    "The button tin",
    "You're through in 30 moves! Par is 30. Press Enter to go on.",
  ])
  expect_refusal(screen_from_exit("{won_the_tin}b\rbub"), no_exit, moves: 29)
  expect screen_from_exit("{won_the_tin}ub") == screen_from_exit()
}

test "b does nothing on the bench, in the help, when asked whether to quit or on the map" {
  size = each((80, 24), (50, 10))
  (open, close) = each(("h", "h"), ("?", "?"), ("?{down}{down}", "?"), ("q", "n"), ("m", "\r"))
  opened = "{go_to(sewing_drawer)}{fetch_tools}{open}"
  expect screen_from_exit("{opened}b", size) == screen_from_exit(opened, size)
  expect screen_from_exit("{opened}b{close}b", size) == screen_from_exit("", size)
}

test "the key bar leaves b out" {
  expect screen_from_exit("\r").key_bar() == screen_in(cutting_mat).key_bar()
}

test "b is refused until an exit has been left, which undoing or restarting there isn't" {
  expect_refusal(screen_in(cutting_mat, "b"), no_exit, moves: 0)
  expect_refusal(screen_from_exit("ub"), no_exit, moves: 24)
  expect screen_from_exit("uba") == screen_from_exit()
  expect_refusal(screen_from_exit("rb"), no_exit, moves: 0)

  var sitting = Sitting.new()
  _ = sitting.press("{go_to(cutting_mat)}bq")
  expect sitting.session.has_quit()
}

test "the refusal of b comes and goes like any other" {
  opening = each("", "d", "dn")
  keys = each("", "d", "u", "r", "n", "m\r", go_to(button_tin), "??", "qn")
  no_scissors = "You need to find scissors before you can move a hinge."
  expect screen_in(cutting_mat, "d{opening}b{keys}").message()
    == screen_in(cutting_mat, "d{opening}h{keys}").message().replace(no_scissors, no_exit)
}

test "b is refused while it would lose a new game in the exit's place, until that's all undone" {
  (new_game, undo_all) = each(("sd", "uu"), ("sdr", "uuu"))
  (away, back) = each(("", ""), (go_to(button_tin), go_to(cutting_mat)))
  begun = go_to(cutting_mat) + new_game
  refused = "{begun}{away}b"
  times = "{undo_all.size} times"
  expect screen_from_exit(refused).message()
    == if away.is_empty() { undo_here(times) } else { undo_on_the_mat(times) }
  expect screen_from_exit(refused).rows[..20] == screen_from_exit("{begun}{away}").rows[..20]
  expect screen_from_exit("{refused}{back}u") == screen_from_exit("{begun}u")
  expect screen_from_exit("{refused}{back}{undo_all}{away}b") == screen_from_exit()
}

test "a refused b says which place to undo in" {
  in_the_tin = "{go_to(cutting_mat)}d{go_to(button_tin)}dsb"
  expect_refusal(screen_from_exit(in_the_tin), undo_on_the_mat("once"), moves: 2)
  on_the_mat = "{in_the_tin}{go_to(cutting_mat)}b"
  expect_refusal(screen_from_exit(on_the_mat), undo_here("once"), moves: 1)
  screen_from_exit("{on_the_mat}ub").expect_texts(["At the exit", "Moves: 25 "])
  screen_from_exit("{on_the_mat}ub\r").expect_texts(["The button tin", "Moves: 2 "])
}

test "a refused b counts the presses of u, which take in restarts but not refused moves" {
  restarted = "{go_to(cutting_mat)}drdb"
  expect_refusal(screen_from_exit(restarted), undo_here("3 times"), moves: 1)
  expect_refusal(screen_from_exit("{restarted}ub"), undo_here("2 times"), moves: 0)
  expect_refusal(screen_from_exit("{restarted}ubub"), undo_here("once"), moves: 1)
  screen_from_exit("{restarted}ububub").expect_texts(["At the exit", "Moves: 25 "])

  // The fourth roll is refused.
  elsewhere = "{go_to(cutting_mat)}ssssr{go_to(table_edge)}b"
  expect_refusal(screen_from_exit(elsewhere), undo_on_the_mat("4 times"), moves: 0)
}

// Knows only what a refusal of b says, and does just that. Returns whether it had to use the map.
fn obey_refusal(take sitting: Sitting, said: Str) -> Bool {
  times = said.cut_text("ress u ").1 else panic("it doesn't say how often to undo: {said}")
  presses = if times == "once first." {
    1
  } else {
    times.trim_suffix(" times first.").to_int() else panic("that isn't a count: {times}")
  }

  named = places.all.find_where(place => said.starts_with(place.name))
  expect (named is not none) == said.contains("Go there by the map")
  expect named != places.all.find(sitting.app.place())
  if named is some(place) { _ = sitting.press(go_to(place)) }

  expect not sitting.press("{"u".repeat(presses - 1)}b").text.contains("At the exit")
  expect sitting.press("ub").text.contains("At the exit")
  named is not none
}

test "in any play, undoing where and as often as a refused b says gets back, and no sooner" {
  set_time_limit(120s)
  won = each(0..places.all.size)
  var sitting = Sitting.new(), rng = random.new(u64(won)), used_the_map = Set<Bool>()
  _ = sitting.press("{go_to(won)}{walkthrough(won)}{go_to(won)}")
  for _ in 0..150 {
    here = places.all.find(sitting.app.place()) else panic("it's in no place")
    keys: Text = match rng.below(16) {
      _ if sitting.app.game().is_won() => go_to(here)
      0 => go_to(won)
      1 => go_to(rng.below(places.all.size))
      // A new game may have been to the exit too.
      2 => "r{walkthrough(here)}{["u", "r"][rng.below(2)]}"
      3 | 4 | 5 | 6 => "b"
      else => "{"wasd 6uur".char_list()[rng.below(9)]}"
    }

    said = sitting.press(keys).message()
    if said.contains("has a new game") { used_the_map.add(obey_refusal(copy sitting, said)) }
  }

  expect used_the_map.size == 2
}
