// What the game says to the player.
import ./game { Refusal }

pub fn explain(refusal: Refusal) -> Text {
  match refusal {
    :snagged(spot, :no_room) => "There's no room for panel {spot.panel().number}."
    :is_flat => "Curl up first."
    :is_curled => "You're curled up already. Space unfolds."
  }
}
