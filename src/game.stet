// The rules: which moves a room allows, and what comes of them. Nothing here knows of the screen.
import ./armadillo { Armadillo }
import ./cube { Panel, Pose }
import ./grid { Cell, Direction }
import ./hinges { Fault, Hinges, Pair, folds_into_cube, swapped }
import ./net { Spot }
import ./room { Item, Room, Shape, Tile }

pub type Move = go(Direction) | unfold | curl_on(Panel) | move_hinge(cut: Pair, taped: Pair)

// Why one panel can't lie where a move would put it.
pub type Snag = no_room | shut_gate | would_fall | would_droop | too_soggy | paint_would_run

pub type Refusal =
  | snagged(Spot, Snag)
  | is_flat
  | is_curled
  | no_scissors
  | no_tape
  | breaks_body(Fault)
  | tape_slips(Panel)

pub type Game {
  pub readonly room: Frozen<Room>,
  pub readonly armadillo: Armadillo,
  pub readonly open_gates: List<Shape> = [],
  // The cells whose items have been picked up.
  emptied: List<Cell> = [],
  tape_used: Size = 0,
  pub readonly move_count: Size = 0,
}
  // No panel is ever inside clutter or a shut gate.
  claim every spot in @armadillo.footprint() { has_room(@room.tile(spot.cell), @open_gates) }
  // The painted face is never in a puddle, and is never damp.
  claim every spot in @armadillo.footprint() {
    spot.panel() != :one or @room.tile(spot.cell) is not :puddle
  }
  claim not @armadillo.damp.has(:one)
  // A panel that's in a puddle is damp, and one that's on a sponge is dry.
  claim dampness_follows(@room, @armadillo.footprint(), @armadillo.damp, @armadillo.damp)
  // It never falls, since some panel is always on firm ground.
  claim any spot in @armadillo.footprint() { @room.tile(spot.cell) is not :gap }
  // A panel over a gap is dry, and hinged to one on firm ground.
  claim every spot in @armadillo.footprint() {
    @room.tile(spot.cell) is not :gap
      or can_hang(@room, @armadillo, @armadillo.footprint(), spot.panel())
  }
  // No tape is used before it's found.
  claim @tape_left() >= 0

spec fn can_hang(room: Room, body: Armadillo, footprint: [Spot], panel: Panel) -> Bool {
  not body.damp.has(panel) and any firm in footprint {
    body.hinges.joins(panel, firm.panel()) and room.tile(firm.cell) is not :gap
  }
}

spec fn has_room(tile: Tile, open_gates: [Shape]) -> Bool {
  tile is not :clutter(_) and every shape: Shape { tile != :gate(shape) or open_gates.has(shape) }
}

spec fn can_lie(game: Game, body: Armadillo, footprint: [Spot], spot: Spot) -> Bool {
  tile = game.room.tile(spot.cell)
  keeps_paint_dry = tile is not :puddle or spot.panel() != :one
  stays_up =
    tile is not :gap or (body.is_flat and can_hang(game.room, body, footprint, spot.panel()))
  has_room(tile, game.open_gates) and keeps_paint_dry and stays_up
}

spec fn can_all_lie(game: Game, body: Armadillo, footprint: [Spot]) -> Bool {
  every spot in footprint { can_lie(game, body, footprint, spot) }
}

spec fn touches(room: Room, footprint: [Spot], panel: Panel, tile: Tile) -> Bool {
  any spot in footprint { spot.panel() == panel and room.tile(spot.cell) == tile }
}

// Only a panel's own touch of a puddle or a sponge changes whether it's damp.
spec fn dampness_follows(room: Room, footprint: [Spot], before: [Panel], after: [Panel]) -> Bool {
  every panel: Panel {
    after.has(panel)
      == (touches(room, footprint, panel, :puddle)
        or (before.has(panel) and not touches(room, footprint, panel, :sponge)))
  }
}

spec fn gates_follow(room: Room, footprint: [Spot], before: [Shape], after: [Shape]) -> Bool {
  every shape: Shape {
    after.has(shape) == (before.has(shape) or are_pressed(room, footprint, shape))
  }
}

// There's a button of this shape, and each one has a panel on it.
spec fn are_pressed(room: Room, footprint: [Spot], shape: Shape) -> Bool {
  (any spot in footprint { room.tile(spot.cell) == :button(shape) }) and every cell: Cell {
    room.tile(cell) != :button(shape) or any spot in footprint { spot.cell == cell }
  }
}

spec fn items_follow(before: Game, footprint: [Spot], after: Game) -> Bool {
  are_gained = every item: Item {
    after.found(item)
      == before.found(item) + footprint.count(spot => before.tile(spot.cell) == :item(item))
  }

  are_gone = every cell: Cell {
    is_taken = before.tile(cell) is :item(_) and any spot in footprint { spot.cell == cell }
    after.tile(cell) == if is_taken { :floor } else { before.tile(cell) }
  }

  are_gained and are_gone and after.tape_used == before.tape_used
}

spec fn can_move_hinge(game: Game, cut: Pair, taped: Pair) -> Bool {
  body = game.armadillo
  pairs = body.hinges.pairs
  has_tools = game.found(:scissors) > 0 and game.tape_left() > 0
  tape_sticks = not body.is_flat and not body.damp.has(taped.low) and not body.damp.has(taped.high)
  stays_whole =
    pairs.has(cut) and not pairs.has(taped) and folds_into_cube(swapped(pairs, cut, taped))
  has_tools and tape_sticks and stays_whole
}

pub fn Game.start(take room: Room) -> Game {
  require room.tile(room.start) is :floor

  // Every place starts afresh, with nothing left from an earlier try.
  claim result.room == old room
    and result.armadillo.base == Spot { cell: room.start, pose: Pose.upright() }
  claim result.armadillo.hinges == Hinges.cross()
  claim not result.armadillo.is_flat and result.armadillo.damp.is_empty()
  claim result.open_gates.is_empty()
    and result.emptied.is_empty()
    and result.tape_used == 0
    and result.move_count == 0

  armadillo = Armadillo.new(room.start)
  Game { room: Frozen.of(room), armadillo }
}

// Returns the game after a move, or fails with the reason that it's refused.
pub fn Game.after(self, move: Move) -> Game {
  claim if succeeds { result.room == @room }

  // Every move counts, which is how a restart knows that there's something to go back from.
  claim if succeeds { result.move_count == @move_count + 1 }

  // Only a puddle or a sponge changes which panels are damp.
  claim if succeeds {
    dampness_follows(@room, result.armadillo.footprint(), @armadillo.damp, result.armadillo.damp)
  }

  // These four claims say when each kind of move is accepted. Rolling, shuffling, unfolding and
  // curling up are allowed exactly when every panel can lie where it would land.
  claim if move is :go(direction) {
    succeeds == can_all_lie(self, @armadillo, @armadillo.moved(direction).footprint())
  }

  claim if move is :unfold {
    succeeds
      == (not @armadillo.is_flat and can_all_lie(self, @armadillo.unfolded(), @armadillo.net()))
  }

  claim if move is :curl_on(panel) {
    succeeds
      == (@armadillo.is_flat and every spot in @armadillo.net() {
        spot.panel() != panel or @room.tile(spot.cell) is not :gap
      })
  }

  // A hinge change that would break the body is refused, and so is one that lacks what it takes.
  // Every other is accepted.
  claim if move is :move_hinge(cut, taped) { succeeds == can_move_hinge(self, cut, taped) }

  // These four say what each does to the body. A cube rolls one tile, and a flat body shuffles
  // one without turning.
  claim if move is :go(direction) and succeeds {
    result.armadillo.is_flat == @armadillo.is_flat
      and result.armadillo.base.cell == @armadillo.base.cell.step(direction)
      and result.armadillo.base.pose
        == if @armadillo.is_flat {
          @armadillo.base.pose
        } else {
          @armadillo.base.pose.rolled(direction)
        }
  }

  // A cube unfolds from the face that it stopped on.
  claim if move is :unfold and succeeds {
    result.armadillo.is_flat
      and result.armadillo.base == @armadillo.base
      and result.armadillo.footprint() == @armadillo.net()
  }

  // The panel that a flat body curls up on stays where it was.
  claim if move is :curl_on(panel) and succeeds {
    not result.armadillo.is_flat
      and result.armadillo.base.panel() == panel
      and @armadillo.net().has(result.armadillo.base)
  }

  // A hinge change gives the hinges that were asked for, costs one strip of tape and changes
  // nothing else.
  claim if move is :move_hinge(cut, taped) and succeeds {
    result.armadillo.hinges.pairs == swapped(@armadillo.hinges.pairs, cut, taped)
      and result.tape_left() == @tape_left() - 1
      and result.armadillo == Armadillo { ..@armadillo, hinges: result.armadillo.hinges }
      and result.open_gates == @open_gates
      and result.emptied == @emptied
  }

  // No other move changes the hinges.
  claim if move is not :move_hinge(_, _) and succeeds {
    result.armadillo.hinges == @armadillo.hinges
  }

  // An open gate stays open, and a shut one opens just when all its buttons are pressed at once.
  claim if move is not :move_hinge(_, _) and succeeds {
    gates_follow(@room, result.armadillo.footprint(), @open_gates, result.open_gates)
  }

  // Each panel picks up the item that it lands on, which is then gone from the floor. Nothing
  // that's been found is lost, and no tape is used.
  claim if move is not :move_hinge(_, _) and succeeds {
    items_follow(self, result.armadillo.footprint(), result)
  }

  match move {
    :go(direction) => @landed(@armadillo.moved(direction))
    :unfold if @armadillo.is_flat => fail Refusal.is_flat
    :unfold => @landed(@armadillo.unfolded())
    :curl_on(panel) if @armadillo.is_flat => @landed(@armadillo.curled_on(panel))
    :curl_on(_) => fail Refusal.is_curled
    :move_hinge(cut, taped) => @with_hinge_moved(cut, taped)
  }
}

pub fn Game.refusal_of(self, move: Move) -> Refusal? {
  _ = @after(move) catch refusal { return refusal }
  none
}

// The move that unfolds a cube, or curls a flat body up again on the panel that it unfolded from.
pub fn Game.folding_move(self) -> Move {
  if @armadillo.is_flat { :curl_on(@armadillo.base.panel()) } else { :unfold }
}

// The tile as it is now, without any item that's been picked up.
pub fn Game.tile(self, cell: Cell) -> Tile {
  if @emptied.has(cell) { :floor } else { @room.tile(cell) }
}

pub fn Game.found(self, item: Item) -> Size {
  @emptied.count(cell => @room.tile(cell) == :item(item))
}

pub fn Game.tape_left(self) -> Int { @found(:tape) - @tape_used }

// Returns why no hinge at all can be moved now, or none if one might be.
pub fn Game.hinge_work_refusal(self) -> Refusal? {
  if @found(:scissors) == 0 { return :no_scissors }
  if @tape_left() <= 0 { return :no_tape }

  // The edges that the tape joins only meet in a cube.
  if @armadillo.is_flat { return :is_flat }
  none
}

fn Game.with_hinge_moved(self, cut: Pair, taped: Pair) -> Game {
  if @hinge_work_refusal() is some(refusal) { fail refusal }
  moved = @armadillo.hinges.moved(cut, taped) catch fault { fail Refusal.breaks_body(fault) }
  for panel in [taped.low, taped.high] {
    if @armadillo.damp.has(panel) { fail Refusal.tape_slips(panel) }
  }

  Game {
    ..self,
    armadillo: Armadillo { ..@armadillo, hinges: moved },
    tape_used: @tape_used + 1,
    move_count: @move_count + 1,
  }
}

// Only a cube fits through the way out.
pub fn Game.is_won(self) -> Bool {
  not @armadillo.is_flat and @room.tile(@armadillo.base.cell) is :exit
}

// The spots on which a body's panels couldn't lie. At the exit they have nowhere left to go.
pub fn Game.snagged_spots(self, body: Armadillo) -> List<Spot> {
  claim every spot: Spot {
    result.has(spot)
      == (not @is_won()
        and body.footprint().has(spot)
        and not can_lie(self, body, body.footprint(), spot))
  }

  claim result.is_empty() == (@is_won() or can_all_lie(self, body, body.footprint()))

  if @is_won() { return [] }
  footprint = body.footprint()
  footprint.filter(spot => @snag(body, footprint, spot) is not none)
}

// The screen marks no panel with a × at the exit. Anywhere else, those that it marks are all that
// can stop a cube from unfolding.
pub proof fn marks_foretell_refusal(game: Game) {
  require not game.armadillo.is_flat

  claim if game.refusal_of(:unfold) returns refusal {
    is_at_exit = game.room.tile(game.armadillo.base.cell) is :exit
    game.snagged_spots(game.armadillo.unfolded()).is_empty() == (is_at_exit or refusal is none)
  }
}

// Returns what stops one of a body's panels from lying on its spot, or none if nothing does.
fn Game.snag(self, body: Armadillo, footprint: [Spot], spot: Spot) -> Snag? {
  claim (result is none) == can_lie(self, body, footprint, spot)

  match @room.tile(spot.cell) {
    :clutter(_) => :no_room
    :gate(shape) if not @open_gates.has(shape) => :shut_gate
    :gap if not body.is_flat => :would_fall
    :gap if not is_held_up(@room, body.hinges, footprint, spot.panel()) => :would_droop
    :gap if body.damp.has(spot.panel()) => :too_soggy
    :puddle if spot.panel() == cube.painted => :paint_would_run
    :floor | :button(_) | :gate(_) | :gap | :puddle | :sponge | :item(_) | :exit => none
  }
}

// Cardboard is only stiff enough to reach one panel past firm ground.
fn is_held_up(room: Room, hinges: Hinges, footprint: [Spot], panel: Panel) -> Bool {
  footprint.any(spot => hinges.joins(panel, spot.panel()) and room.tile(spot.cell) is not :gap)
}

// Puts the body down in its new position, if every panel can lie there.
fn Game.landed(self, body: Armadillo) -> Game {
  proved require body.damp == @armadillo.damp

  claim succeeds == can_all_lie(self, body, body.footprint())
  claim if succeeds {
    result.armadillo == Armadillo { ..body, damp: result.armadillo.damp }
      and dampness_follows(@room, body.footprint(), @armadillo.damp, result.armadillo.damp)
      and gates_follow(@room, body.footprint(), @open_gates, result.open_gates)
      and items_follow(self, body.footprint(), result)
  }

  footprint = body.footprint()
  for at, spot in footprint {
    invariant at == 0 or any firm in footprint { @room.tile(firm.cell) is not :gap }
    invariant every done in footprint[..at] { can_lie(self, body, footprint, done) }

    if @snag(body, footprint, spot) is some(snag) { fail Refusal.snagged(spot, snag) }
  }

  Game {
    ..self,
    armadillo: Armadillo { ..body, damp: damp_panels(@room, footprint, @armadillo.damp) },
    open_gates: Shape.all.filter(
      shape => @open_gates.has(shape) or presses_all(@room, footprint, shape)
    ),
    emptied: @emptied_after(footprint),
    move_count: @move_count + 1,
  }
}

// The cells whose items are gone once these panels have landed.
fn Game.emptied_after(self, footprint: [Spot]) -> List<Cell> {
  claim every item: Item {
    result.count(cell => @room.tile(cell) == :item(item))
      == @found(item) + footprint.count(spot => @tile(spot.cell) == :item(item))
  }

  claim every cell: Cell {
    result.has(cell)
      == (@emptied.has(cell)
        or (@tile(cell) is :item(_) and any spot in footprint { spot.cell == cell }))
  }

  @emptied + footprint.filter(spot => @tile(spot.cell) is :item(_)).map(spot => spot.cell)
}

fn presses_all(room: Room, footprint: [Spot], shape: Shape) -> Bool {
  claim result == are_pressed(room, footprint, shape)

  // Few moves touch a button, so the others are spared a look through the whole room.
  footprint.any(spot => room.tile(spot.cell) == :button(shape))
    and room.cells_with(:button(shape)).all(cell => footprint.any(spot => spot.cell == cell))
}

fn damp_panels(room: Room, footprint: [Spot], were_damp: [Panel]) -> List<Panel> {
  claim dampness_follows(room, footprint, were_damp, result)

  Panel.all.filter(panel => {
    if lies_on(room, footprint, panel, :puddle) { return true }
    were_damp.has(panel) and not lies_on(room, footprint, panel, :sponge)
  })
}

fn lies_on(room: Room, footprint: [Spot], panel: Panel, tile: Tile) -> Bool {
  footprint.any(spot => spot.panel() == panel and room.tile(spot.cell) == tile)
}
