// The screen that lists the keys, and says what each tile is.
import extra/term_ui as ui
import extra/tui { Frame, Style }
import ./art
import ./grid { Cell }
import ./places { Place }
import ./room { Tile }

const keys = """
  arrows or wasd   Roll if you're a cube, or shuffle if you're flat.
  space            Unfold, or curl up again.
  1 to 6           Curl up on that panel, unless it's over a gap.
  h                Cut one hinge and tape on another.
  n  N             Ask the way out (N: with the sequin). Twice names a move.
  u  r  m  b       Undo, restart, go to the map, or go back to the last exit.
  """

data Entry { tile: Tile, name: Text, meaning: Text }

const legend: List<Entry> = [
  Entry { tile: :button(:round), name: "Button", meaning: "Press all of a kind at once." },
  Entry { tile: :gate(:round), name: "Gate", meaning: "Its buttons open it for good." },
  Entry { tile: :gap, name: "Gap", meaning: "Bridge it with dry panels." },
  Entry { tile: :clutter(:books), name: "Clutter", meaning: "Books, reels and rulers." },
  Entry { tile: :puddle, name: "Puddle", meaning: "Keep panel 1 out of it." },
  Entry { tile: :sponge, name: "Sponge", meaning: "Dries the panel that's on it." },
  Entry { tile: :item(:scissors), name: "Scissors", meaning: "They never wear out." },
  Entry { tile: :item(:tape), name: "Tape", meaning: "One strip moves one hinge." },
  Entry { tile: :item(:sequin), name: "Sequin", meaning: "Just for the glory." },
  Entry { tile: :exit, name: "Exit", meaning: "Reach it as a cube." },
]

const entry_columns = 36

pub fn show(place: Place, begins_with_hint: Bool) {
  ui.panel("How to play", height: :fill, padding: (1, 0), () => ui.scroll("help", () => {
    if begins_with_hint {
      ui.text(place.hint)
      ui.label("")
    }

    ui.text(keys)
    ui.with_size(height: :fit, (columns, _) => {
      for entries in legend.chunks(max(columns / entry_columns, 1)) {
        ui.canvas(
          height: :fixed(3),
          (edit frame) => draw_entries(edit frame, entries, place.floor_color),
        )
      }
    })
  }))
}

fn draw_entries(edit frame: Frame, entries: [Entry], floor_color: art.Rgb) {
  for index, entry in entries {
    left = index * entry_columns
    art.tile_sprite(entry.tile, Cell { x: 0, y: 0 }, floor_color, []).draw(edit frame, left, 1)
    frame.put(left + art.tile_columns + 1, 1, entry.name, Style { bold: true })
    frame.put(left + art.tile_columns + 1, 2, entry.meaning, Style {})
  }
}
