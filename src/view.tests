// A Session runs the view with no terminal.
import random
import extra/tui { Frame }
import ./art
import ./game
import ./hinges
import ./model
import ./places
import ./positions { many_positions }
import ./screens { Shot }

const up = "\x1b[A"
const down = "\x1b[B"
const right = "\x1b[C"
const left = "\x1b[D"

// A way through the cutting mat, without its sequin.
const through_the_mat = "sd 1dwwwwddssddw 1s 1saaa"

fn render(edit session: ui.Session, edit app: App) -> Frame {
  session.render((edit provider) => with ui.View = edit provider { show(edit app) })
}

// Returns the screen after these keys are typed at the opening screen.
fn frame_from_title(keys: Str, size: (Int, Int) = (80, 24)) -> Frame {
  var app = App.new(), session = ui.Session.new(size)
  session.send_keys(keys)
  var frame = render(edit session, edit app)
  while app.panels_to_open > 0 {
    session.advance(time_per_panel)
    frame = render(edit session, edit app)
  }

  frame
}

fn screen_from_title(keys: Str, size: (Int, Int) = (80, 24)) -> Text {
  frame_from_title(keys, size).text()
}

// The same, but the keys are typed after entering one of the places.
fn screen_after(keys: Str, place: Size = 0, size: (Int, Int) = (80, 24)) -> Text {
  screen_from_title("{down.repeat(place)}\r{keys}", size)
}

// Returns the keys that play these moves from the start of a place.
fn keys_playing(place: Size, script: Str) -> Text {
  var played = game.Game.start(places.all[place].room()), keys = ""
  for move in game.moves(script) {
    keys.add(match move {
      :go(direction) => "{keys_for(direction).1}"
      :unfold => " "
      :curl_on(panel) => "{panel.number}"
      :move_hinge(cut, taped) => {
        bench = Bench.new(played.armadillo.hinges)
        "h{keys_choosing(bench.cut, cut)}s{keys_choosing(bench.taped, taped)}\r"
      }
    })

    played = played.after(move)
  }

  keys
}

fn keys_choosing(choice: bench.Choice, pair: hinges.Pair) -> Text {
  "d".repeat(choice.pairs.find(pair) else panic("{pair} isn't offered"))
}

fn keys_through(place: Size) -> Text { keys_playing(place, places.walkthroughs[place]) }

// Picks up the scissors and tape in the sewing drawer, and then types these keys.
fn screen_with_tools(keys: Str, size: (Int, Int) = (80, 24)) -> Text {
  screen_after(keys_playing(5, "WNN SSSSS EE") + keys, 5, size)
}

test "the screen shows the place, the cube and where it would unfold" {
  screen = screen_after("")
  expect screen.contains("The cutting mat") and screen.contains(" 4  ╔••╗ 3  ")
}

test "the arrows do the same as the letters" {
  expect screen_after("{right}{down}{left}{left}{up}") == screen_after("dsaaw")
  expect screen_after("d") != screen_after("")
}

test "Space unfolds and curls up again, and a number curls up on that panel" {
  expect screen_after(" ").contains("╰4─╯╰6─╯╰3─╯")
  expect screen_after("  ") == screen_after("da")
  expect screen_after(" 3a") == screen_after("da").replace("Moves: 2", "Moves: 3")
}

test "a panel that wouldn't fit is marked, and a refusal names it until the next move" {
  expect screen_after("ddd").contains("×")
  expect screen_after("ddd ").contains("There's no room for panel")
  expect not screen_after("ddd a").contains("no room")
}

test "a panel that would land outside the room is marked on the border" {
  expect screen_after("aa").contains("The cutting mat ─ 3× past the edge")
  expect screen_after("aa ").contains("There's no room for panel 3")
  expect not screen_after("aadd").contains("×")
}

test "a narrow screen has room for the marks on the border" {
  expect screen_after("aa", size: (24, 16)).contains("╭ 3× past the edge")
}

test "a small screen scrolls to keep the cube in view" {
  expect screen_after("ddddwwwwddssddddsss", size: (44, 14)).contains("╔")
}

test "a screen of any size can be drawn" (columns: u8, rows: u8) {
  _ = screen_from_title("", size: (Int(columns), Int(rows)))
  _ = screen_after("d ", size: (Int(columns), Int(rows)))
}

test "the sidebar shows what's underneath, and where each roll would land" {
  expect screen_after("").contains(" 4 (6) 3 ") and screen_after("d").contains(" 6 (3)•1•")
  expect screen_after("d ").contains("on panel 3")
}

test "the sidebar doesn't offer to curl up over a gap" {
  expect screen_after("dw dd ", place: 2).contains("A cube would fall down that gap")
  expect not screen_after("dw dd", place: 2).contains("Space curls you up")
}

fn key_bar_of(screen: Str) -> Text { screen.lines()[23] }

test "the key bar says what Space would do, and leaves it out over a gap" {
  expect key_bar_of(screen_after("", place: 2)).contains("space unfold")
  expect key_bar_of(screen_after("dw ", place: 2)).contains("space curl up")
  expect not key_bar_of(screen_after("dw dd", place: 2)).lower_ascii().contains("space")
  refused = screen_after("dw dd ", place: 2)
  expect refused.contains("A cube would fall down that gap.") and refused.contains("Moves: 5")
}

test "at any position, the key bar names Space by what the model says that it does" {
  var offers = Set<Text>()
  for position in many_positions() {
    body = position.model
    base = Panel.all[body.die.number_facing(model.down) - 1]
    offer: Text = if body.is_won() {
      "enter go on  "
    } else if not body.is_flat {
      "space unfold  h hinges  n nudge  "
    } else if body.after(:curl_on(base)) is not none {
      "space curl up  h hinges  n nudge  "
    } else {
      "h hinges  n nudge  "
    }

    expect key_bar_of(position.shot().text) == "{offer}u undo  r restart  m map  ? help  q quit"
    offers.add(offer)
  }

  expect offers.size == 4
}

test "undo takes back moves but not refusals, and does nothing at the start" {
  expect screen_after("dddwu") == screen_after("dd")
  expect screen_after("d \x7fuuu") == screen_after("")
}

test "Backspace undoes when it's sent as byte 8, even at the exit" {
  expect_screen("\rs\x08", ["Moves: 0 "])
  expect_screen("{won_the_mat}\x08", ["Moves: 24 "])
}

test "byte 8 does nothing on the bench, in the help, on the map or when asked whether to quit" {
  (open, close) = each(("h", "h"), ("?", "?"), ("m", "\r"), ("q", "n"))
  opened = "sssss\r as5sdd{open}"
  expect frame_from_title("{opened}\x08").runs() == frame_from_title(opened).runs()
  expect_screen("{opened}\x08{close}", ["Curled up", "Moves: 7 "])
  expect_screen("{opened}\x08{close}\x08", ["Curled up", "Moves: 6 "])
}

// The keys that terminals send in two ways, by their settings or the mode that they were left in.
table TwoWayKey | usual: Str | other: Str {
  backspace     | "\x7f"     | "\x08"
  enter         | "\r"       | "\x1bOM"
  arrow_up      | "\x1b[A"   | "\x1bOA"
  arrow_down    | "\x1b[B"   | "\x1bOB"
  arrow_right   | "\x1b[C"   | "\x1bOC"
  arrow_left    | "\x1b[D"   | "\x1bOD"
}

test "on any screen, a key does the same however the terminal sends it" (seed: u64) {
  var app = App.new(), rng = random.new(seed)
  _ = typed_into(edit app, ["sssss\r as5sdd", won_the_mat][rng.below(2)])
  for _ in 0..10 {
    for key in TwoWayKey.all {
      var one = copy app, another = copy app

      // The keys after it go back to play, to show a change that another screen would hide.
      for (usual, other) in [(key.usual, key.other), (escape, escape), ("\r", "\r")] {
        expect typed_into(edit one, usual) == typed_into(edit another, other)
      }
    }

    _ = typed_into(edit app, ["w", "s", " ", "h", "?", "m", "\r", "q", escape][rng.below(9)])
  }
}

test "a restart can be undone" {
  expect screen_after("ddr") == screen_after("")
  expect screen_after("ddrru") == screen_after("dd")
}

test "opening a gate is announced" {
  expect screen_after("sd 1dwwwwddssddw ").contains("The round buttons open their gate")
}

test "the armadillo waits at the exit until Enter" {
  expect screen_after("{keys_through(0)}d ").contains("You're through in 29 moves, with the sequin")
  expect screen_after("{keys_through(0)}\r") == screen_after("", place: 1)
}

test "a win raises no alarm" {
  won = Shot.of(frame_from_title("\r{through_the_mat}"))
  expect won.text.contains("You're through in 25 moves!")
  expect not won.text.contains("×") and won.style_at(0, 0) != art.ink_only(art.alarm)
  expect won.text.contains("At the exit") and won.text.contains("Moves: 25")
  expect not won.text.contains("A roll lands on") and not won.text.contains("Space unfolds to")
}

test "undo or restart brings the marks back after a win" {
  undone = Shot.of(frame_from_title("\r{through_the_mat}u"))
  expect undone.text.contains("Curled up") and undone.text.contains("Moves: 24")
  expect undone.line(0).contains("6× 3× 5× 4× past the edge")
  expect undone.style_at(0, 0) == art.ink_only(art.alarm)
  expect screen_after("{through_the_mat}r") == screen_after("")
}

test "a look at the map loses nothing, and a place that's new or left at its exit starts afresh" {
  expect screen_after("ddm\r") == screen_after("dd")
  expect screen_after("ddm{down}\ru") == screen_after("", place: 1)
  expect screen_after("{keys_through(0)}m\r") == screen_after("")
}

fn expect_screen(keys: Str, wanted: [Str]) {
  screen = screen_from_title(keys)
  for text in wanted { expect screen.contains(text) }
}

test "each place keeps its game and its undo history" {
  expect_screen("\rsd ms\r", ["The button tin", "Moves: 0 "])
  back = "\rsd ms\rwmw\r"
  expect_screen(back, ["The cutting mat", "Laid flat", "Moves: 3 "])
  expect_screen("{back}u", ["The cutting mat", "Curled up", "Moves: 2 "])
  expect_screen("{back}ums\r", ["The button tin", "Moves: 1 "])
  expect_screen("{back}ums\ru", ["The button tin", "Moves: 0 "])
}

test "going on from an exit takes up the next place's game, and the finished one begins afresh" {
  gone_on = "s\rwmw\r{through_the_mat}\r"
  expect_screen(gone_on, ["The button tin", "Moves: 1 "])
  expect_screen("{gone_on}m", ["✓   The cutting mat"])
  expect_screen("{gone_on}mw\r", ["The cutting mat", "Moves: 0 ", "╫╫╫╫"])
  expect screen_from_title("{gone_on}mw\ru") == screen_from_title("{gone_on}mw\r")
}

test "a restart that can be undone is kept too, and q asks about it from another place" {
  away = "\rsd rms\r"
  expect_screen("{away}q", ["Leave the craft room?"])
  expect_screen("{away}qnmw\r", ["The cutting mat", "Moves: 0 "])
  expect_screen("{away}qnmw\ru", ["The cutting mat", "Laid flat", "Moves: 3 "])
}

test "a finished place's game is kept if the cube has left the exit again" {
  expect screen_after("{through_the_mat}ums\rmw\r") == screen_after("{through_the_mat}u")
  expect screen_after("{through_the_mat}rms\rmw\ru") == screen_after(through_the_mat)
}

test "a refusal stays through a look at the map, but doesn't follow to another place or back" {
  expect screen_after("hm\r") == screen_after("h")
  expect screen_after("hms\r") == screen_after("", place: 1)
  expect screen_after("hms\rhmw\r") == screen_after("")
}

test "a body that was left flat isn't drawn opening because another place's just has" {
  var app = App.new(), session = ui.Session.new((80, 24))
  session.send_keys("\r ms\r mw\r")
  expect render(edit session, edit app).text() == screen_after(" ")
}

test "every hint fits on the screen" {
  place = each(0..places.all.size)
  expect not screen_after("", place).contains("…")
}

test "a damp panel is marked wherever it's drawn" {
  screen = screen_after("sddd", place: 4)
  expect screen.contains("Damp: 4") and screen.contains("~4~")
}

test "the bench only opens with scissors and tape" {
  expect screen_after("h").contains("find scissors")
  expect screen_with_tools("").contains("Press h to move a hinge")
  expect screen_with_tools("h").contains("Enter cuts 1-2 and tapes 1-3")
}

test "the bench explains a refusal, and Enter then changes nothing" {
  expect screen_with_tools("hsddd").contains("opposite")
  expect screen_with_tools("hsa").contains("two pieces")
  expect screen_with_tools("hsa\r") == screen_with_tools("hsa")
  expect screen_with_tools("hsa\rh") == screen_with_tools("")
}

test "undo gives back the hinge and the tape" {
  expect not screen_with_tools("h\r").contains("Tape ×")
  expect screen_with_tools("h\ru") == screen_with_tools("")
}

test "the chosen pair stays in view on a narrow screen" {
  expect screen_with_tools("hsa", size: (36, 16)).contains("[4-5]")
}

test "the panels open one at a time" {
  var app = App.new(), session = ui.Session.new((80, 24))
  session.send_keys("\r ")
  for opened in 1..=6 {
    screen = render(edit session, edit app).text()
    expect Panel.all.count(panel => screen.contains("╰{panel.number}─╯")) == opened
    session.advance(time_per_panel)
  }
}

test "q asks first if there's progress to lose" {
  expect screen_after("dq").contains("Leave the craft room?")
  expect screen_after("dqdn") == screen_after("d")
}

test "no keys crash any screen, at any size" (choices: List<u8>, columns: u8, rows: u8) {
  var app = App.new(), session = ui.Session.new((80, 24))
  session.send_keys("{down.repeat(5)}\r{keys_playing(5, "WNN SSSSS EE")}")
  _ = render(edit session, edit app)
  session.resize((Int(columns), Int(rows)))
  for choice in choices.first_items(60) {
    events = session.active_events()
    session.send_event(events[choice % events.size])
    _ = render(edit session, edit app)
    if session.has_quit() { return }
  }
}

// What's said below the room, as one line.
fn message_of(screen: Str) -> Text { screen.lines()[20..23].join(" ").words().list().join(" ") }

fn said_after(keys: Str, place: Size = 0) -> Text { message_of(screen_after(keys, place)) }

const escape = "\x1b"

test "a win gives par, however many moves it took" {
  expect said_after(through_the_mat)
    == "You're through in 25 moves! Par is 25. Press Enter to go on."
  expect said_after("ws{through_the_mat}").starts_with("You're through in 27 moves! Par is 25. ")
  expect said_after("ws{keys_through(0)}").contains("31 moves, with the sequin! Par is 29. ")
}

const won_the_mat = "\r{through_the_mat}"
const through_the_tin = "waw wdd5dsdsss dwaww1dwddsddss"
const no_exit = "There's no exit to go back to."

test "b goes back to the exit, from which the whole game can be undone" {
  back = "{won_the_mat}\rb"
  expect_screen(back, ["The cutting mat", "At the exit", "Moves: 25 "])
  expect_screen(back, ["You're through in 25 moves! Par is 25. Press Enter to go on."])
  expect frame_from_title(back).runs() == frame_from_title(won_the_mat).runs()
  expect_screen("{back}u", ["Moves: 24 "])
  expect screen_from_title(back + "u".repeat(each(25, 26))) == screen_after("")
  expect screen_from_title("{back}r") == screen_after("")
  expect screen_from_title("{back}ru") == screen_from_title(won_the_mat)
}

test "b keeps the game that it's pressed in, and leaving the exit again remembers it again" {
  gone_on_again = "{won_the_mat}\rdsb\r"
  expect_screen(gone_on_again, ["The button tin", "Moves: 2 "])
  expect_screen("{gone_on_again}b", ["The cutting mat", "At the exit", "Moves: 25 "])
  expect_screen("{gone_on_again}b\ru", ["The button tin", "Moves: 1 "])
}

test "b is refused until an exit has been left, which undoing or restarting there isn't" {
  expect_screen("\rb", [no_exit, "Moves: 0 "])
  expect_screen("{won_the_mat}ub", [no_exit, "Moves: 24 "])
  expect screen_from_title("{won_the_mat}uba") == screen_from_title(won_the_mat)
  expect_screen("{won_the_mat}rb", [no_exit, "Moves: 0 "])

  var app = App.new(), session = ui.Session.new((80, 24))
  session.send_keys("\rbq")
  _ = render(edit session, edit app)
  expect session.has_quit()
}

test "the refusal of b comes and goes like any other" {
  opening = each("", "d", "dn")
  keys = each("", "d", "u", "r", "n", "m\r", "ms\r", "??", "qn")
  no_scissors = "You need to find scissors before you can move a hinge."
  expect said_after("d{opening}b{keys}")
    == said_after("d{opening}h{keys}").replace(no_scissors, no_exit)
}

test "b does nothing at an exit, only the last is remembered, and going back uses it up" {
  won_the_tin = "{won_the_mat}\r{through_the_tin}"
  expect screen_from_title("{won_the_tin}b") == screen_from_title(won_the_tin)
  expect_screen("{won_the_tin}b\rb", [
    "The button tin",
    "You're through in 30 moves! Par is 30. Press Enter to go on.",
  ])
  expect_screen("{won_the_tin}b\rbub", [no_exit, "Moves: 29 "])
  expect screen_from_title("{won_the_tin}ub") == screen_from_title(won_the_mat)
}

test "b does nothing on the bench, in the help, when asked whether to quit or on the map" {
  size = each((80, 24), (50, 10))
  (open, close) = each(("h", "h"), ("?", "?"), ("?{down}{down}", "?"), ("q", "n"), ("m", "\r"))
  opened = "{won_the_mat}msssss\r as5sdd{open}"
  expect frame_from_title("{opened}b", size).runs() == frame_from_title(opened, size).runs()
  expect screen_from_title("{opened}b{close}b", size) == screen_from_title(won_the_mat, size)
}

test "b goes back to the last place's exit, from which Enter opens the map" {
  won = "{down.repeat(7)}\r{keys_through(7)}"
  expect screen_from_title("{won}\r{each("", "w")}\rb") == screen_from_title(won)
}

test "b goes back if the exit's place has been entered again, but has nothing to undo" {
  visit = each("m\r", "\rmw\r", "\rmw\rms\r", "m\rh", "m\rdu", "m\rdums\r")
  expect screen_from_title("{won_the_mat}{visit}b") == screen_from_title(won_the_mat)
  expect screen_from_title("{won_the_mat}{visit}bm\ru") == screen_after("")
}

test "b is refused while it would lose a new game in the exit's place, until that's all undone" {
  (new_game, undo_all) = each(("sd", "uu"), ("sdr", "uuu"))
  (away, back) = each(("", ""), ("ms\r", "mw\r"))
  begun = "{through_the_mat}m\r{new_game}"
  refused = "{begun}{away}b"
  times = "{undo_all.size} times"
  expect said_after(refused)
    == if away.is_empty() { undo_here(times) } else { undo_on_the_mat(times) }
  expect screen_after(refused).lines()[..20] == screen_after("{begun}{away}").lines()[..20]
  expect screen_after("{refused}{back}u") == screen_after("{begun}u")
  expect screen_after("{refused}{back}{undo_all}{away}b") == screen_after(through_the_mat)
}

fn undo_here(times: Str) -> Text {
  "This place has a new game, which going back would lose. Press u {times} first."
}

fn undo_on_the_mat(times: Str) -> Text {
  "The cutting mat has a new game, which going back would lose. Go there by the map, and press u "
    + "{times} first."
}

fn expect_said(keys: Str, message: Str, moves: Size) {
  screen = screen_from_title(keys)
  expect message_of(screen) == message and screen.contains("Moves: {moves} ")
}

test "a refused b says which place to undo in" {
  in_the_tin = "{won_the_mat}m\rdms\rdsb"
  expect_said(in_the_tin, undo_on_the_mat("once"), moves: 2)
  expect_said("{in_the_tin}mw\rb", undo_here("once"), moves: 1)
  expect_screen("{in_the_tin}mw\rbub", ["At the exit", "Moves: 25 "])
  expect_screen("{in_the_tin}mw\rbub\r", ["The button tin", "Moves: 2 "])
}

test "a refused b counts the presses of u, which take in restarts but not refused moves" {
  restarted = "{won_the_mat}m\rdrdb"
  expect_said(restarted, undo_here("3 times"), moves: 1)
  expect_said("{restarted}ub", undo_here("2 times"), moves: 0)
  expect_said("{restarted}ubub", undo_here("once"), moves: 1)
  expect_screen("{restarted}ububub", ["At the exit", "Moves: 25 "])
  expect_said("{won_the_mat}m\rssssrmss\rb", undo_on_the_mat("4 times"), moves: 0)
}

fn keys_visiting(place: Size) -> Text { "m{"w".repeat(places.all.size)}{"s".repeat(place)}\r" }

// Types these keys, and returns the screen.
fn typed_into(edit app: App, keys: Str) -> Text {
  var session = ui.Session.new((80, 24))
  session.send_keys(keys)
  render(edit session, edit app).text()
}

// Knows only what a refusal of b says, and does just that. Returns whether it had to use the map.
fn obey_refusal(take app: App, said: Str) -> Bool {
  times = said.cut_text("ress u ").1 else panic("it doesn't say how often to undo: {said}")
  presses = if times == "once first." {
    1
  } else {
    times.trim_suffix(" times first.").to_int() else panic("that isn't a count: {times}")
  }

  named = places.all.find_where(place => said.starts_with(place.name))
  expect (named is not none) == said.contains("Go there by the map")
  expect named != places.all.find(app.place())
  if named is some(place) { _ = typed_into(edit app, keys_visiting(place)) }

  _ = typed_into(edit app, "u".repeat(presses - 1))
  expect not typed_into(edit app, "b").contains("At the exit")
  expect typed_into(edit app, "ub").contains("At the exit")
  named is not none
}

test "in any play, undoing where and as often as a refused b says gets back, and no sooner" {
  set_time_limit(120s)
  won = each(0..places.all.size)
  var app = App.new(), rng = random.new(u64(won)), used_the_map = Set<Bool>()
  _ = typed_into(edit app, "\r{keys_visiting(won)}{keys_through(won)}m\r")
  for _ in 0..150 {
    here = places.all.find(app.place()) else panic("it's in no place")
    keys: Text = match rng.below(16) {
      _ if app.game.is_won() => "m\r"
      0 => keys_visiting(won)
      1 => keys_visiting(rng.below(places.all.size))
      // A new game may have been to the exit too.
      2 => "r{keys_through(here)}{["u", "r"][rng.below(2)]}"
      3 | 4 | 5 | 6 => "b"
      else => "{"wasd 6uur".char_list()[rng.below(9)]}"
    }

    said = message_of(typed_into(edit app, keys))
    if said.contains("has a new game") { used_the_map.add(obey_refusal(copy app, said)) }
  }

  expect used_the_map.size == 2
}

test "the key bar leaves b out" {
  expect key_bar_of(screen_from_title("{won_the_mat}\r")) == key_bar_of(screen_after(""))
}

test "an exit that's left by the map is remembered through other places, and no nudge follows" {
  set_time_limit(120s)
  asked = "{won_the_mat}mss\rdwmsss\r as5sddn"
  expect_screen(asked, [
    "The sewing drawer",
    "You can be out in 22 moves. Press n again for the next move.",
  ])
  expect screen_from_title("{asked}b") == screen_from_title(won_the_mat)
  map = frame_from_title("{asked}bm")
  expect map.runs() == frame_from_title("{won_the_mat}m").runs()
  expect map.text().contains("✓   The cutting mat") and map.text().count("✓") == 1
}
