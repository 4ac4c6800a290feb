// What the screen shows, and what each key does.
import extra/term_ui as ui
import extra/tui { Key, Style }
import ./app { App }
import ./armadillo { Armadillo }
import ./art
import ./bench { Bench }
import ./bench_view
import ./board
import ./cube { Panel }
import ./game { Game }
import ./grid { Direction }
import ./help
import ./messages
import ./needs { Goal }
import ./sidebar
import ./title

// The game is centered on a larger screen, and scrolls on a smaller one.
const full_columns = 80
const full_rows = 24
const min_columns_for_sidebar = 56

// The room's border takes one cell at each end of a row or a column.
const both_borders = 2

const time_per_panel = 40ms

table keys_for(direction: Direction) -> (Key, Char) {
  :north => (:up, 'w')
  :east  => (:right, 'd')
  :south => (:down, 's')
  :west  => (:left, 'a')
}

table nudge_key(goal: Goal) -> Char {
  :out             => 'n'
  :out_with_sequin => 'N'
}

// This runs again after every key or timer, so it only changes the state inside a handler.
pub fn show(edit app: App) {
  if app.panels_to_open > 0 and ui.every("unfold", time_per_panel) { app.open_next_panel() }
  ui.with_size((columns, rows) => {
    margins = (max(columns - full_columns, 0) / 2, max(rows - full_rows, 0) / 2)
    ui.column(height: :fill, padding: margins, () => {
      match app.screen {
        :map => title.show(edit app, rows)
        :playing => play_screen(edit app)
        :help => help_screen(edit app, columns)
        :moving_hinge(bench) => bench_screen(edit app, bench)
      }

      if ui.is_pressed(:char('q'), help: "quit") {
        if app.has_anything_to_lose() { app.is_confirming_quit = true } else { ui.quit() }
      }

      ui.key_help()
    })
  })

  if app.is_confirming_quit { quit_dialog(edit app) }
}

// The q key is next to w and a, so it's easy to hit by mistake.
fn quit_dialog(edit app: App) {
  ui.dialog("quit", "Leave the craft room?", () => {
    ui.text("Your progress isn't saved.")
    if ui.is_pressed(:char('y'), help: "quit") { ui.quit() }
    if ui.is_pressed(:char('n'), help: "stay") or ui.is_pressed(:escape) {
      app.is_confirming_quit = false
    }

    ui.key_help()
  })
}

// Lays out the room, with `body` in it, and what goes beside it and below it.
fn room_layout(app: App, body: Armadillo, beside: fn(), below: fn()) {
  ui.with_size((columns, _) => ui.row(height: :fill, () => {
    ui.with_size((width, height) => room_panel(app, body, width, height))
    if columns >= min_columns_for_sidebar { beside() }
  }))

  ui.column(height: :fixed(3), padding: (1, 0), below)
}

// A panel that can't land gets its red × on the border, if its own tile is out of sight.
fn room_panel(app: App, body: Armadillo, columns: Size, rows: Size) {
  unseen = board.snagged_out_of_sight(app.game(), body, columns - both_borders, rows - both_borders)
  border_style = if unseen.is_empty() { Style {} } else { art.ink_only(art.alarm) }
  ui.panel(
    room_title(app.place().name, unseen, columns),
    height: :fill,
    border_style: border_style,
    () => {
      ui.canvas((edit frame) => {
        board.draw(edit frame, app.game(), body, app.place().floor_color, app.panels_to_open)
      })
    },
  )
}

// The marks matter more than the name, if there's no room for both between the border's corners,
// with a space on each side.
fn room_title(name: Str, unseen: [Panel], columns: Size) -> Text {
  if unseen.is_empty() { return name }
  marks = "{unseen.map(panel => "{panel.number}×").join(" ")} past the edge"
  both = "{name} ─ {marks}"
  if " {both} ".char_count() <= columns - both_borders { both } else { marks }
}

// On a narrow screen, the end of the hint doesn't fit below the room.
fn help_screen(edit app: App, columns: Size) {
  help.show(app.place(), begins_with_hint: columns < full_columns)
  if ui.is_pressed(:escape, help: "back") or ui.is_pressed(:char('?')) { app.resume() }
}

fn bench_screen(edit app: App, bench: Bench) {
  changed = bench_view.preview(app.game(), bench)
  room_layout(
    app,
    changed else app.game().armadillo,
    beside: () => sidebar.show_change(app.game(), changed),
    below: () => bench_view.show(app.game(), bench),
  )
  for direction in Direction.all {
    if is_steered(direction) { app.steer_bench(direction) }
  }

  if ui.is_pressed(:enter, help: "cut and tape") { app.confirm_bench() }
  if ui.is_pressed(:escape, help: "cancel") or ui.is_pressed(:char('h')) { app.resume() }
}

fn play_screen(edit app: App) {
  room_layout(
    app,
    app.game().armadillo,
    beside: () => sidebar.show(app.game()),
    below: () => message(app),
  )
  if not app.game().is_won() {
    if ui.is_pressed(:char('b')) { app.go_back() }
    movement_keys(edit app)
    nudge_keys(edit app)
  } else if ui.is_pressed(:enter, help: "go on") {
    app.move_on()
  }

  if ui.is_pressed(:char('u'), help: "undo") or is_backspace_pressed() { app.undo() }
  if ui.is_pressed(:char('r'), help: "restart") { app.restart() }
  if ui.is_pressed(:char('m'), help: "map") { app.open_map() }
  if ui.is_pressed(:char('?'), help: "help") { app.open_help() }
}

fn message(app: App) {
  news = if app.previous_game() is some(before) { messages.news(before, app.game()) } else { [] }
  if app.nudge is some(nudge) {
    answer = messages.answer(nudge, app.game(), nudge_key(nudge.goal))
    ui.text(answer, style: Style { color: :cyan, bold: true })
  } else if app.refusal is some(refusal) {
    ui.text(messages.explain_key(refusal), style: Style { color: :red, bold: true })
  } else if app.game().is_won() {
    ui.text(messages.victory(app.game(), app.place()), style: Style { color: :green, bold: true })
  } else if not news.is_empty() {
    ui.text(news.join(" "), style: Style { color: :yellow })
  } else {
    ui.text(app.place().hint)
  }
}

// Some terminals send Backspace as byte 8, which is Ctrl-H.
fn is_backspace_pressed() -> Bool {
  ui.is_pressed(:backspace) or ui.is_pressed(:char('h'), mods: :ctrl)
}

fn is_steered(direction: Direction) -> Bool {
  (arrow, letter) = keys_for(direction)
  ui.is_pressed(arrow) or ui.is_pressed(:char(letter))
}

// What the key bar says of Space. An empty text leaves it out, but the key still answers.
fn space_help(game: Game) -> Str {
  move = game.folding_move()
  if move is :unfold { return "unfold" }
  if game.refusal_of(move) is none { "curl up" } else { "" }
}

fn movement_keys(edit app: App) {
  for direction in Direction.all {
    if is_steered(direction) { app.attempt(:go(direction)) }
  }

  if ui.is_pressed(:char(' '), help: space_help(app.game())) {
    app.attempt(app.game().folding_move())
  }

  if ui.is_pressed(:char('h'), help: "hinges") { app.open_bench() }
  for panel in Panel.all {
    if ui.is_pressed(:char(Char(u8('0' + panel.number)))) { app.attempt(:curl_on(panel)) }
  }
}

fn nudge_keys(edit app: App) {
  if ui.is_pressed(:char(nudge_key(:out)), help: "nudge") { app.ask(:out) }
  if ui.is_pressed(:char(nudge_key(:out_with_sequin))) { app.ask(:out_with_sequin) }
}
