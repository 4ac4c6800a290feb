// The rules: which moves a room allows, and what comes of them. Nothing here knows of the screen.
import ./armadillo { Armadillo }
import ./cube { Panel }
import ./grid { Direction }
import ./net { Spot }
import ./room { Room }

pub type Move = go(Direction) | unfold | curl_on(Panel)

// Why one panel can't lie where a move would put it.
pub type Snag = no_room

pub type Refusal = snagged(Spot, Snag) | is_flat | is_curled

pub type Game {
  pub readonly room: Frozen<Room>,
  pub readonly armadillo: Armadillo,
  pub readonly move_count: Size = 0,
}
  // No panel is ever inside a wall.
  claim every spot in @armadillo.footprint() { @room.tile(spot.cell) is not :clutter(_) }

pub fn Game.start(take room: Room) -> Game {
  require room.tile(room.start) is :floor

  armadillo = Armadillo.new(room.start)
  Game { room: Frozen.of(room), armadillo }
}

// Returns the game after a move, or fails with the reason that it's refused.
pub fn Game.after(self, move: Move) -> Game {
  match move {
    :go(direction) => @landed(@armadillo.moved(direction))
    :unfold if @armadillo.is_flat => fail Refusal.is_flat
    :unfold => @landed(@armadillo.unfolded())
    :curl_on(panel) if @armadillo.is_flat => @landed(@armadillo.curled_on(panel))
    :curl_on(_) => fail Refusal.is_curled
  }
}

// Only a cube fits through the way out.
pub fn Game.is_won(self) -> Bool {
  not @armadillo.is_flat and @room.tile(@armadillo.base.cell) is :exit
}

// Returns what stops a panel from lying on this spot, or none if nothing does.
pub fn Game.snag(self, spot: Spot) -> Snag? {
  match @room.tile(spot.cell) {
    :clutter(_) => :no_room
    :floor | :exit => none
  }
}

// Puts the body down in its new position, if every panel can lie there.
fn Game.landed(self, body: Armadillo) -> Game {
  for spot in body.footprint() {
    if @snag(spot) is some(snag) { fail Refusal.snagged(spot, snag) }
  }

  Game { ..self, armadillo: body, move_count: @move_count + 1 }
}
