// A Session runs the view with no terminal.
import random
import extra/tui { Frame }
import ./game
import ./hinges
import ./model
import ./places
import ./positions { many_positions }

const up = "\x1b[A"
const down = "\x1b[B"
const right = "\x1b[C"
const left = "\x1b[D"

// A way through the cutting mat, without its sequin.
const through_the_mat = "sd 1dwwwwddssddw 1s 1saaa"

fn render(edit session: ui.Session, edit app: App) -> Frame {
  session.render((edit provider) => with ui.View = edit provider { show(edit app) })
}

// Returns the screen after these keys are typed at the opening screen.
fn frame_from_title(keys: Str, size: (Int, Int) = (80, 24)) -> Frame {
  var app = App.new(), session = ui.Session.new(size)
  session.send_keys(keys)
  var frame = render(edit session, edit app)
  while app.panels_to_open > 0 {
    session.advance(time_per_panel)
    frame = render(edit session, edit app)
  }

  frame
}

fn screen_from_title(keys: Str, size: (Int, Int) = (80, 24)) -> Text {
  frame_from_title(keys, size).text()
}

// The same, but the keys are typed after entering one of the places.
fn screen_after(keys: Str, place: Size = 0, size: (Int, Int) = (80, 24)) -> Text {
  screen_from_title("{down.repeat(place)}\r{keys}", size)
}

// Returns the keys that play these moves from the start of a place.
fn keys_playing(place: Size, script: Str) -> Text {
  var played = game.Game.start(places.all[place].room()), keys = ""
  for move in game.moves(script) {
    keys.add(match move {
      :go(direction) => "{keys_for(direction).1}"
      :unfold => " "
      :curl_on(panel) => "{panel.number}"
      :move_hinge(cut, taped) => {
        bench = Bench.new(played.armadillo.hinges)
        "h{keys_choosing(bench.cut, cut)}s{keys_choosing(bench.taped, taped)}\r"
      }
    })

    played = played.after(move)
  }

  keys
}

fn keys_choosing(choice: bench.Choice, pair: hinges.Pair) -> Text {
  "d".repeat(choice.pairs.find(pair) else panic("{pair} isn't offered"))
}

test "the arrows do the same as the letters" {
  expect screen_after("{right}{down}{left}{left}{up}") == screen_after("dsaaw")
  expect screen_after("d") != screen_after("")
}

test "Space unfolds and curls up again, and a number curls up on that panel" {
  expect screen_after(" ").contains("╰4─╯╰6─╯╰3─╯")
  expect screen_after("  ") == screen_after("da")
  expect screen_after(" 3a") == screen_after("da").replace("Moves: 2", "Moves: 3")
}

test "a screen of any size can be drawn" (columns: u8, rows: u8) {
  _ = screen_from_title("", size: (Int(columns), Int(rows)))
  _ = screen_after("d ", size: (Int(columns), Int(rows)))
}

fn key_bar_of(screen: Str) -> Text { screen.lines()[23] }

test "the key bar says what Space would do, and leaves it out over a gap" {
  expect key_bar_of(screen_after("", place: 2)).contains("space unfold")
  expect key_bar_of(screen_after("dw ", place: 2)).contains("space curl up")
  expect not key_bar_of(screen_after("dw dd", place: 2)).lower_ascii().contains("space")
  refused = screen_after("dw dd ", place: 2)
  expect refused.contains("A cube would fall down that gap.") and refused.contains("Moves: 5")
}

test "at any position, the key bar names Space by what the model says that it does" {
  var offers = Set<Text>()
  for position in many_positions() {
    body = position.model
    base = Panel.all[body.die.number_facing(model.down) - 1]
    offer: Text = if body.is_won() {
      "enter go on  "
    } else if not body.is_flat {
      "space unfold  h hinges  n nudge  "
    } else if body.after(:curl_on(base)) is not none {
      "space curl up  h hinges  n nudge  "
    } else {
      "h hinges  n nudge  "
    }

    expect key_bar_of(position.shot().text) == "{offer}u undo  r restart  m map  ? help  q quit"
    offers.add(offer)
  }

  expect offers.size == 4
}

test "undo takes back moves but not refusals, and does nothing at the start" {
  expect screen_after("dddwu") == screen_after("dd")
  expect screen_after("d \x7fuuu") == screen_after("")
}

test "Backspace undoes when it's sent as byte 8, even at the exit" {
  expect_screen("\rs\x08", ["Moves: 0 "])
  expect_screen("{won_the_mat}\x08", ["Moves: 24 "])
}

test "byte 8 does nothing on the bench, in the help, on the map or when asked whether to quit" {
  (open, close) = each(("h", "h"), ("?", "?"), ("m", "\r"), ("q", "n"))
  opened = "sssss\r as5sdd{open}"
  expect frame_from_title("{opened}\x08").runs() == frame_from_title(opened).runs()
  expect_screen("{opened}\x08{close}", ["Curled up", "Moves: 7 "])
  expect_screen("{opened}\x08{close}\x08", ["Curled up", "Moves: 6 "])
}

// The keys that terminals send in two ways, by their settings or the mode that they were left in.
table TwoWayKey | usual: Str | other: Str {
  backspace     | "\x7f"     | "\x08"
  enter         | "\r"       | "\x1bOM"
  arrow_up      | "\x1b[A"   | "\x1bOA"
  arrow_down    | "\x1b[B"   | "\x1bOB"
  arrow_right   | "\x1b[C"   | "\x1bOC"
  arrow_left    | "\x1b[D"   | "\x1bOD"
}

test "on any screen, a key does the same however the terminal sends it" (seed: u64) {
  var app = App.new(), rng = random.new(seed)
  _ = typed_into(edit app, ["sssss\r as5sdd", won_the_mat][rng.below(2)])
  for _ in 0..10 {
    for key in TwoWayKey.all {
      var one = copy app, another = copy app

      // The keys after it go back to play, to show a change that another screen would hide.
      for (usual, other) in [(key.usual, key.other), (escape, escape), ("\r", "\r")] {
        expect typed_into(edit one, usual) == typed_into(edit another, other)
      }
    }

    _ = typed_into(edit app, ["w", "s", " ", "h", "?", "m", "\r", "q", escape][rng.below(9)])
  }
}

test "a restart can be undone" {
  expect screen_after("ddr") == screen_after("")
  expect screen_after("ddrru") == screen_after("dd")
}

fn expect_screen(keys: Str, wanted: [Str]) {
  screen = screen_from_title(keys)
  for text in wanted { expect screen.contains(text) }
}

test "the panels open one at a time" {
  var app = App.new(), session = ui.Session.new((80, 24))
  session.send_keys("\r ")
  for opened in 1..=6 {
    screen = render(edit session, edit app).text()
    expect Panel.all.count(panel => screen.contains("╰{panel.number}─╯")) == opened
    session.advance(time_per_panel)
  }
}

test "q asks first if there's progress to lose" {
  expect screen_after("dq").contains("Leave the craft room?")
  expect screen_after("dqdn") == screen_after("d")
}

test "no keys crash any screen, at any size" (choices: List<u8>, columns: u8, rows: u8) {
  var app = App.new(), session = ui.Session.new((80, 24))
  session.send_keys("{down.repeat(5)}\r{keys_playing(5, "WNN SSSSS EE")}")
  _ = render(edit session, edit app)
  session.resize((Int(columns), Int(rows)))
  for choice in choices.first_items(60) {
    events = session.active_events()
    session.send_event(events[choice % events.size])
    _ = render(edit session, edit app)
    if session.has_quit() { return }
  }
}

const escape = "\x1b"

const won_the_mat = "\r{through_the_mat}"

// Types these keys, and returns the screen.
fn typed_into(edit app: App, keys: Str) -> Text {
  var session = ui.Session.new((80, 24))
  session.send_keys(keys)
  render(edit session, edit app).text()
}
