// Nothing is hidden by its colors, however few of them the terminal has.
import random
import ./board
import ./game { Game }
import ./keyboard { Sitting, button_tin, go_to, walkthrough }
import ./net { Spot }
import ./places
import ./room { Room }
import ./screens { Shot }
import ./terminals { Setup, invisible, shown_on, visible_text }

// A field of one symbol with a bare tile in its middle, before and after the gates have opened. It
// comes in two widths, since the floor is checkered.
fn fields_of(symbol: Char) -> List<(Game, Cell)> {
  var fields = List<(Game, Cell)>()
  for middle in [2, 3] {
    left = "_".repeat(middle)
    around = "{left}___\n".repeat(2)
    map = "{around}{left}.__\n{around}@ab{".".repeat(middle)}".replace("_", "{symbol}")
    shut = Game.start(Room.parse(map))
    for game in [shut, shut.after(:go(:east)).after(:go(:east))] {
      fields.push((game, Cell { x: middle, y: 2 }))
    }
  }

  fields
}

// Curled and flat, dry and damp, and with the painted face on top, to one side and underneath.
fn bodies_at(cell: Cell) -> List<Armadillo> {
  var bodies = List<Armadillo>(), pose = cube.Pose.upright()
  for _ in 0..3 {
    for damp in [List<Panel>(), Panel.all.filter(panel => panel != cube.painted)] {
      curled = Armadillo { ..Armadillo.new(cell), base: Spot { cell, pose }, damp }
      bodies.extend([curled, curled.unfolded()])
    }

    pose = pose.rolled(:east)
  }

  bodies
}

test "every tile, and every kind of panel or mark on it, can be seen on any floor in every setup" {
  set_time_limit(120s)
  var drawn = Map<tui.Style, Text>()
  for symbol in ".#o=aAbB:~*xt$E".chars {
    for (game, middle) in fields_of(symbol) {
      for body in bodies_at(middle) {
        for floor_color in Set.of(places.all.map(place => place.floor_color)) {
          var frame = Frame.new((24, 12))
          board.draw(edit frame, game, body, floor_color, 0)
          for row in frame.runs() {
            for run in row {
              if not run.text.is_blank() { drawn[run.style] = run.text }
            }
          }
        }
      }
    }
  }

  // Each style only needs to be looked at once.
  var samples = Frame.new((24, drawn.size))
  for row, sample in drawn.entry_list() { samples.put(0, row, sample.value, sample.key) }
  for setup in Setup.all { expect invisible(shown_on(samples, setup)) == "" }
}

test "all that's drawn in a place, on its bench or in its help can be seen, in every setup" {
  setup = each(Setup.all)
  place = each(0..places.all.size)
  var sitting = Sitting.new(), rng = random.new(1)
  wandering = List.filled_by(100, _ => "wasdwasd 123456".char_list()[rng.below(15)])
  _ = sitting.press(go_to(place))
  for key in "??{walkthrough(place)}r".char_list() + wandering {
    expect invisible(shown_on(sitting.frame_after("{key}"), setup)) == ""
    sitting.wait()
  }
}

fn start_of(place: Size, setup: Setup) -> Shot {
  var sitting = Sitting.new()
  shown_on(sitting.frame_after(go_to(place)), setup)
}

test "with eight colors, the rulers, books, gaps, puddles, sponge and exits all show" {
  setup = each(Setup.eight_in_tmux, Setup.eight_direct)
  seen = List.filled_by(places.all.size, place => visible_text(start_of(place, setup)))
  expect seen[0].count("│╵╵╵") == 12 and seen[0].count("▏▔▏▔") == 18
  expect seen[2].count("░░░░") == 2 * 42
  expect seen[3].count("~~") == places.all[3].map.count("~")
  expect seen[4].contains("°∘°∘")
  for text in seen { expect text.contains("EXIT") }
}

test "the button tin's wall doesn't look like bare floor on a terminal with 16 colors" {
  shot = start_of(button_tin, :colors_16)
  floor = shot.style_at(1, 1).background
  wall = shot.style_at(1 + 4 * 6, 1 + 2 * each(2..9))
  expect wall.color != floor or wall.background != floor
}
