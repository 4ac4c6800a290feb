// What the player is doing, and what they can do next. This module knows nothing of the screen.
import ./game { Game, Move, Refusal }
import ./places { Place }

pub type App {
  pub readonly game: Game,
  // Why the last key did nothing.
  pub readonly refusal: Refusal? = none,
}

pub fn App.new() -> App { App { game: Game.start(places.all[0].room()) } }

pub fn App.place(self) -> read Place { places.all[0] }

pub fn App.attempt(edit self, move: Move) {
  @game = @game.after(move) catch refusal {
    @refusal = refusal
    return
  }

  @refusal = none
}

// Unfolds a cube, or curls a flat body up again on the panel that it unfolded from.
pub fn App.fold_or_unfold(edit self) {
  body = @game.armadillo
  @attempt(if body.is_flat { :curl_on(body.base.panel()) } else { :unfold })
}
