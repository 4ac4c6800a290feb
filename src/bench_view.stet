// The rows below the room in which a hinge change is chosen.
import extra/term_ui as ui
import extra/tui { Run, Style }
import ./armadillo { Armadillo }
import ./bench { Bench, Choice }
import ./game { Game }
import ./hinges { Pair }
import ./messages

// The body that the change would give, if it's a true cube. Damp panels don't stop a preview.
pub fn preview(game: Game, bench: Bench) -> Armadillo? {
  moved = game.armadillo.hinges.moved(bench.cut.chosen(), bench.taped.chosen()) catch _ {
    return none
  }

  Armadillo { ..game.armadillo, hinges: moved }
}

pub fn show(game: Game, bench: Bench) {
  choice_row("Cut ", bench.cut, not bench.is_taping, _ => true)
  choice_row("Tape", bench.taped, bench.is_taping, taped => {
    game.refusal_of(:move_hinge(bench.cut.chosen(), taped)) is none
  })

  if game.refusal_of(bench.move()) is some(refusal) {
    ui.label(messages.explain(refusal), style: Style { color: :red, bold: true })
  } else {
    ui.label(
      "Choose with the arrows. Enter cuts {bench.cut.chosen()} and tapes {bench.taped.chosen()}."
    )
  }
}

fn choice_row(title: Str, choice: Choice, is_active: Bool, is_allowed: fn(Pair) -> Bool) {
  var runs: List<Run> = [
    Run { text: "{if is_active { "▸" } else { " " }} {title} ", style: Style { bold: true } },
  ]
  var chosen_end = 0
  for pair in choice.pairs {
    is_chosen = pair == choice.chosen()
    style = Style {
      color: if is_allowed(pair) { :green } else { :usual },
      dim: not is_allowed(pair),
      reverse: is_chosen and is_active,
    }

    runs.push(Run { text: if is_chosen { "[{pair}]" } else { " {pair} " }, style })
    if is_chosen { chosen_end = tui.row_width(runs) }
  }

  // On a narrow screen the row scrolls to the chosen pair, with room for an ellipsis after it.
  ui.with_size(height: :fixed(1), (columns, _) => {
    ui.styled_text(runs, wraps: false, first_column: max(chosen_end + 1 - columns, 0))
  })
}
