// Helpers for tests that type keys and look at the screen, with no terminal.
//
// Most tests only need `screen_in` or `screen_from_map`, which start the game afresh. One that has
// to look along the way uses a `Sitting`.
import extra/term_ui as ui
import extra/tui { Frame }
import ./app { App }
import ./bench { Bench, Choice }
import ./game { Game }
import ./hinges { Pair }
import ./places
import ./screens { Shot }
import ./view

// Returns the screen after these keys are typed in a place that's just been entered.
pub fn screen_in(place: Size, keys: Str = "", size: (Int, Int) = (80, 24)) -> Shot {
  screen_from_map(go_to(place) + keys, size)
}

// Returns the screen after these keys are typed at the opening screen, once it's stopped moving.
pub fn screen_from_map(keys: Str = "", size: (Int, Int) = (80, 24)) -> Shot {
  var sitting = Sitting.new(size: size)
  var screen = sitting.press(keys)
  while sitting.app.panels_to_open > 0 {
    sitting.wait()
    screen = sitting.press("")
  }

  screen
}

// One run of the game. Time stands still in it, except in `wait`.
pub data Sitting { app: App, session: ui.Session }

pub fn Sitting.new(take app: App = App.new(), size: (Int, Int) = (80, 24)) -> Sitting {
  Sitting { app, session: ui.Session.new(size) }
}

pub fn Sitting.press(edit self, keys: Str) -> Shot { Shot.of(@frame_after(keys)) }

pub fn Sitting.frame_after(edit self, keys: Str) -> Frame {
  @session.send_keys(keys, uses_alt: false)
  @session.render((edit provider) => with ui.View = edit provider { view.show(edit @app) })
}

// Lets time pass until the next panel opens, if one is waiting to.
pub fn Sitting.wait(edit self) {
  if @session.next_timeout() is some(time) { @session.advance(time) }
}

pub const up = "\x1b[A"
pub const down = "\x1b[B"
pub const right = "\x1b[C"
pub const left = "\x1b[D"
pub const escape = "\x1b"

// Positions in `places.all`.
pub const cutting_mat = 0
pub const button_tin = 1
pub const table_edge = 2
pub const draining_board = 4
pub const sewing_drawer = 5
pub const high_shelf = 6
pub const open_door = 7

// The keys that enter a place by the map, from the opening screen or from any other place.
pub fn go_to(place: Size) -> Text { "m{"w".repeat(places.all.size)}{"s".repeat(place)}\r" }

// The shortest way through the cutting mat, which leaves its sequin behind.
pub const through_the_mat = "sd 1dwwwwddssddw 1s 1saaa"

// The first three moves of that, which end with the body flat.
pub const lie_flat = "sd "

// At the table's edge, ends flat in five moves, with the panel that Space curls up on over a gap.
pub const lie_over_the_gap = "dw dd"

// Picks up the sewing drawer's scissors and tape in seven moves, and ends curled up.
pub const fetch_tools = " as5sdd"

// The keys that play a place's walkthrough, which picks up its sequin.
pub fn walkthrough(place: Size) -> Text {
  var played = Game.start(places.all[place].room()), keys = ""
  for move in game.moves(places.walkthroughs[place]) {
    keys.add(match move {
      :go(:north) => "w"
      :go(:east) => "d"
      :go(:south) => "s"
      :go(:west) => "a"
      :unfold => " "
      :curl_on(panel) => "{panel.number}"
      :move_hinge(cut, taped) => {
        opened = Bench.new(played.armadillo.hinges)
        "h{keys_choosing(opened.cut, cut)}s{keys_choosing(opened.taped, taped)}\r"
      }
    })

    played = played.after(move)
  }

  keys
}

fn keys_choosing(choice: Choice, pair: Pair) -> Text {
  "d".repeat(choice.pairs.find(pair) else panic("{pair} isn't offered"))
}
