// The opening screen, which is also the map from which a place is chosen.
import extra/term_ui as ui
import extra/tui { Frame, Style }
import ./app { App }
import ./art { Rgb }
import ./places

// Each letter is a pixel, and each row of the screen shows two rows of them.
const portrait = """
  ...................ccdcccdcc..............
  ................ccdcccdcccdccc............
  .......p..p...ccccdcccdcccdcccdc..........
  .......pp.pp.cccccdcccdcccdcccdccc........
  .......pppppdcccccdcccdcccdcccdcccc.......
  .....pppppppdcccccdcccdcccdcccdcccc.......
  ....ppkpppppdcccccdcccdcccdcccdccccd.....d
  ..ppppppppppdcccccdcccdcccdcccdccccddd..dd
  kpppppppppp.ddddddddddddddddddddddd.ddddd.
  ...............cc..dd......dd..cc.........
  ..............ccc.ddd.....ddd.ccc.........
  ..........................................
  """

const portrait_rows = portrait.lines().size / 2

// The list matters more than the picture. With both, the screen takes 21 rows, or one more if the
// greeting wraps.
const min_rows_for_portrait = 22

table pixel_color(letter: u8) -> Rgb? {
  'c'  => art.cardboard
  'd'  => art.mix(art.cardboard, art.pencil, 45)
  'p'  => art.paint
  'k'  => art.pencil
  else => none
}

fn draw_portrait(edit frame: Frame) {
  lines = portrait.lines()
  left = (frame.columns - lines[0].size) / 2
  for row in 0..portrait_rows {
    for x in 0..lines[0].size {
      match (pixel_color(lines[2 * row][x]), pixel_color(lines[2 * row + 1][x])) {
        (some(upper), some(lower)) => frame.put(left + x, row, "▀", art.style(upper, lower))
        (some(upper), none) => frame.put(left + x, row, "▀", art.ink_only(upper))
        (none, some(lower)) => frame.put(left + x, row, "▄", art.ink_only(lower))
        (none, none) => {}
      }
    }
  }
}

pub fn show(edit app: App, rows: Size) {
  if rows >= min_rows_for_portrait {
    ui.spacer()
    ui.canvas(height: :fixed(portrait_rows), (edit frame) => draw_portrait(edit frame))
  }

  ui.label("THE CARDBOARD ARMADILLO", style: Style { bold: true }, align: :center)
  ui.text(greeting(app), align: :center)
  ui.row(padding: (0, 1), () => {
    ui.spacer()
    ui.panel("The craft room", width: :fixed(44), () => place_list(edit app))
    ui.spacer()
  })

  ui.spacer()
  if ui.is_pressed(:enter, help: "explore") or ui.is_pressed(:char(' ')) { app.enter_selected() }
}

fn greeting(app: App) -> Str {
  if app.sequins.size == places.all.size {
    "You've found every sequin. No armadillo has ever sparkled so!"
  } else if app.finished.size == places.all.size {
    "You've been all through the craft room, but there are sequins still to find."
  } else {
    "Six panels, five hinges and one painted face, loose in a craft room."
  }
}

fn place_list(edit app: App) {
  count = places.all.size
  app.selected = ui.list("places", count, app.selected, height: :at_most(count), index => {
    mark = if app.finished.has(index) { "✓" } else { " " }
    sequin = if app.sequins.has(index) { "✦" } else { " " }
    ui.label(" {mark} {sequin} {places.all[index].name}")
  })

  // These stop at the ends of the list, as its own arrows do.
  if ui.is_pressed(:char('w')) and app.selected > 0 { app.selected -= 1 }
  if ui.is_pressed(:char('s')) and app.selected + 1 < count { app.selected += 1 }
}
