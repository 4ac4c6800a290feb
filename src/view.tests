// The basic keys, the key bar and the layout. The other subjects that are tested from the keyboard
// have files of their own, which AGENTS.md lists.
import random
import ./keyboard {
  Sitting, cutting_mat, down, escape, fetch_tools, go_to, left, lie_over_the_gap, right,
  screen_from_map, screen_in, sewing_drawer, table_edge, through_the_mat, up,
}
import ./model
import ./positions { many_positions }

const readme: [u8] = embed "../README.md"

test "the example in README.md runs as shown" {
  expect readme.contains(screen_from_map("\rsd ").text)
}

// Moving, undoing and quitting

test "the arrows do the same as the letters" {
  expect screen_in(cutting_mat, "{right}{down}{left}{left}{up}") == screen_in(cutting_mat, "dsaaw")
  expect screen_in(cutting_mat, "d").text != screen_in(cutting_mat).text
}

test "Space unfolds and curls up again, and a number curls up on that panel" {
  expect screen_in(cutting_mat, " ").text.contains("╰4─╯╰6─╯╰3─╯")
  expect screen_in(cutting_mat, "  ") == screen_in(cutting_mat, "da")
  expect screen_in(cutting_mat, " 3a").text
    == screen_in(cutting_mat, "da").text.replace("Moves: 2", "Moves: 3")
}

test "the panels open one at a time" {
  var sitting = Sitting.new()
  var screen = sitting.press("{go_to(cutting_mat)} ")
  for opened in 1..=6 {
    expect Panel.all.count(panel => screen.text.contains("╰{panel.number}─╯")) == opened
    sitting.session.advance(time_per_panel)
    screen = sitting.press("")
  }
}

test "undo takes back moves but not refusals, and does nothing at the start" {
  expect screen_in(cutting_mat, "dddwu") == screen_in(cutting_mat, "dd")
  expect screen_in(cutting_mat, "d \x7fuuu") == screen_in(cutting_mat)
}

test "a restart can be undone" {
  expect screen_in(cutting_mat, "ddr") == screen_in(cutting_mat)
  expect screen_in(cutting_mat, "ddrru") == screen_in(cutting_mat, "dd")
}

test "q asks first if there's progress to lose" {
  expect screen_in(cutting_mat, "dq").text.contains("Leave the craft room?")
  expect screen_in(cutting_mat, "dqdn") == screen_in(cutting_mat, "d")
}

// Keys that terminals send in two ways, by their settings or the mode that they were left in

test "Backspace undoes when it's sent as byte 8, even at the exit" {
  expect screen_in(cutting_mat, "s\x08").text.contains("Moves: 0 ")
  expect screen_in(cutting_mat, "{through_the_mat}\x08").text.contains("Moves: 24 ")
}

test "byte 8 does nothing on the bench, in the help, on the map or when asked whether to quit" {
  (open, close) = each(("h", "h"), ("?", "?"), ("m", "\r"), ("q", "n"))
  opened = fetch_tools + open
  expect screen_in(sewing_drawer, "{opened}\x08") == screen_in(sewing_drawer, opened)
  screen_in(sewing_drawer, "{opened}\x08{close}").expect_texts(["Curled up", "Moves: 7 "])
  screen_in(sewing_drawer, "{opened}\x08{close}\x08").expect_texts(["Curled up", "Moves: 6 "])
}

table TwoWayKey | usual: Str | other: Str {
  backspace     | "\x7f"     | "\x08"
  enter         | "\r"       | "\x1bOM"
  arrow_up      | "\x1b[A"   | "\x1bOA"
  arrow_down    | "\x1b[B"   | "\x1bOB"
  arrow_right   | "\x1b[C"   | "\x1bOC"
  arrow_left    | "\x1b[D"   | "\x1bOD"
}

test "on any screen, a key does the same however the terminal sends it" (seed: u64) {
  var sitting = Sitting.new(), rng = random.new(seed)
  openings = [go_to(sewing_drawer) + fetch_tools, go_to(cutting_mat) + through_the_mat]
  _ = sitting.press(openings[rng.below(2)])
  for _ in 0..10 {
    for key in TwoWayKey.all {
      var one = copy sitting, another = copy sitting

      // The keys after it go back to play, to show a change that another screen would hide.
      for (usual, other) in [(key.usual, key.other), (escape, escape), ("\r", "\r")] {
        expect one.press(usual) == another.press(other)
      }
    }

    _ = sitting.press(["w", "s", " ", "h", "?", "m", "\r", "q", escape][rng.below(9)])
  }
}

// The key bar

test "the key bar says what Space would do, and leaves it out over a gap" {
  expect screen_in(table_edge).key_bar().contains("space unfold")
  expect screen_in(table_edge, "dw ").key_bar().contains("space curl up")
  expect not screen_in(table_edge, lie_over_the_gap).key_bar().lower_ascii().contains("space")
  refused = screen_in(table_edge, "{lie_over_the_gap} ")
  refused.expect_texts(["A cube would fall down that gap.", "Moves: 5"])
}

test "at any position, the key bar names Space by what the model says that it does" {
  var offers = Set<Text>()
  for position in many_positions() {
    body = position.model
    base = Panel.all[body.die.number_facing(model.down) - 1]
    offer: Text = if body.is_won() {
      "enter go on  "
    } else if not body.is_flat {
      "space unfold  h hinges  n nudge  "
    } else if body.after(:curl_on(base)) is not none {
      "space curl up  h hinges  n nudge  "
    } else {
      "h hinges  n nudge  "
    }

    expect position.shot().key_bar() == "{offer}u undo  r restart  m map  ? help  q quit"
    offers.add(offer)
  }

  expect offers.size == 4
}

// Screens of other sizes

test "the sidebar is left out under 56 columns, and the room takes its place" {
  expect screen_in(cutting_mat, "", (56, 24)).line(0).contains("╭ Curled up ")
  narrow = screen_in(cutting_mat, "", (55, 24))
  expect not narrow.text.contains("Curled up")
  expect narrow.line(0) == "╭ The cutting mat {"─".repeat(36)}╮"
}

test "the game is centered on a large screen" {
  screen = screen_in(cutting_mat, "", (120, 40))
  margin = " ".repeat(20)
  expect screen.line(8).starts_with("{margin}╭ The cutting mat ")
  expect screen.line(31).starts_with("{margin}space unfold")
}

test "a screen of any size can be drawn" (columns: u8, rows: u8) {
  size = (Int(columns), Int(rows))
  _ = screen_from_map("", size)
  _ = screen_in(cutting_mat, "d ", size)
}

test "no keys crash any screen, at any size" (choices: List<u8>, columns: u8, rows: u8) {
  var sitting = Sitting.new()
  _ = sitting.press(go_to(sewing_drawer) + fetch_tools)
  sitting.session.resize((Int(columns), Int(rows)))
  for choice in choices.first_items(60) {
    events = sitting.session.active_events()
    sitting.session.send_event(events[choice % events.size])
    _ = sitting.frame_after("")
    if sitting.session.has_quit() { return }
  }
}
