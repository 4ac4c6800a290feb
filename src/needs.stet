// What a way out needs of the armadillo that takes it: some dry panels, and perhaps the sequin.
//
// Dampness and the sequin never change where a move leads. So a search can leave them out of its
// positions, and work out what each way needs by following it backward from the exit.
import ./armadillo { Armadillo }
import ./cube { Panel }
import ./game { Game, Move }
import ./grid { Cell }
import ./hinges { Pair }
import ./net { Spot }
import ./room { Room, Tile }

// A set of panels. It has a bit for each, since a search makes millions of these.
data Panels { bits: u8 = 0 } where bits < 64

fn Panels.only(panel: Panel) -> Panels { Panels { bits: u8(1) << Int(panel) } }

fn Panels.has(self, panel: Panel) -> Bool { (@bits & Panels.only(panel).bits) != 0 }

fn Panels.has_any(self, other: Panels) -> Bool {
  claim result == any panel: Panel { @has(panel) and other.has(panel) }

  (@bits & other.bits) != 0
}

fn Panels.has_all(self, other: Panels) -> Bool { (@bits & other.bits) == other.bits }

fn Panels.union(self, other: Panels) -> Panels {
  claim every panel: Panel { result.has(panel) == (@has(panel) or other.has(panel)) }

  Panels { bits: @bits | other.bits }
}

fn Panels.difference(self, other: Panels) -> Panels {
  claim every panel: Panel { result.has(panel) == (@has(panel) and not other.has(panel)) }

  Panels { bits: @bits & ~other.bits }
}

// What the tiles under a body do to it.
pub type Landing { wets: Panels, dries: Panels, hangs: Panels, finds_sequin: Bool }

pub fn Landing.of(room: Room, body: Armadillo) -> Landing {
  claim are_on(result.wets, room, body.footprint(), :puddle)
  claim are_on(result.dries, room, body.footprint(), :sponge)
  claim are_on(result.hangs, room, body.footprint(), :gap)
  claim result.finds_sequin
    == any spot in body.footprint() { room.tile(spot.cell) == :item(:sequin) }

  var wets = Panels {}, dries = Panels {}, hangs = Panels {}, finds_sequin = false
  footprint = body.footprint()
  for at, spot in footprint {
    invariant are_on(wets, room, footprint[..at], :puddle)
    invariant are_on(dries, room, footprint[..at], :sponge)
    invariant are_on(hangs, room, footprint[..at], :gap)

    panel = Panels.only(spot.panel())
    match room.tile(spot.cell) {
      :puddle => wets = wets.union(panel)
      :sponge => dries = dries.union(panel)
      :gap => hangs = hangs.union(panel)
      :item(:sequin) => finds_sequin = true
      :floor | :clutter(_) | :button(_) | :gate(_) | :item(:scissors | :tape) | :exit => {}
    }
  }

  Landing { wets, dries, hangs, finds_sequin }
}

spec fn are_on(panels: Panels, room: Room, footprint: [Spot], tile: Tile) -> Bool {
  every panel: Panel {
    panels.has(panel)
      == any spot in footprint { spot.panel() == panel and room.tile(spot.cell) == tile }
  }
}

pub fn Landing.spoils_paint(self) -> Bool { @wets.has(cube.painted) }

pub type Goal = out | out_with_sequin

pub type Needs { dry: Panels, sequin: Bool }

// The sequin is only asked for if it's part of the goal, which `are_met` decides.
pub fn Needs.at_exit() -> Needs { Needs { dry: Panels {}, sequin: true } }

pub fn Needs.are_met(self, game: Game, goal: Goal) -> Bool {
  claim result
    == ((goal is :out or not @sequin or game.found(:sequin) > 0)
      and every panel: Panel { not (@dry.has(panel) and game.armadillo.damp.has(panel)) })

  lacks_sequin = goal is :out_with_sequin and @sequin and game.found(:sequin) == 0
  not lacks_sequin and not game.armadillo.damp.any(panel => @dry.has(panel))
}

// Whether meeting these needs always meets the others too.
pub fn Needs.cover(self, other: Needs) -> Bool {
  @dry.has_all(other.dry) and (@sequin or not other.sequin)
}

// What's needed before a landing, if these needs are to be met after it. It's none if they can't
// be.
pub fn Needs.before_landing(self, landing: Landing) -> Needs? {
  if landing.wets.has_any(@dry) { return none }
  Needs {
    dry: @dry.difference(landing.dries).union(landing.hangs),
    sequin: @sequin and not landing.finds_sequin,
  }
}

pub fn Needs.before_taping(self, taped: Pair) -> Needs {
  Needs { ..self, dry: @dry.union(Panels.only(taped.low)).union(Panels.only(taped.high)) }
}

// Across a roll, a shuffle, an unfolding or a curling up, dampness and the sequin are followed
// backward just as the game's rules take them forward.
pub proof fn needs_follow_the_rules(game: Game, move: Move, next: Game, needs: Needs, goal: Goal) {
  require move is not :move_hinge(_, _)
  require game.after(move) returns made and made == next

  claim needs.are_met(next, goal)
    == (needs.before_landing(Landing.of(game.room, next.armadillo)) is some(before)
      and before.are_met(game, goal))

  landing = Landing.of(game.room, next.armadillo)
  prove every panel: Panel {
    next.armadillo.damp.has(panel)
      == (landing.wets.has(panel)
        or (game.armadillo.damp.has(panel) and not landing.dries.has(panel)))
  }

  prove every panel: Panel {
    if landing.hangs.has(panel) {
      not next.armadillo.damp.has(panel) and not landing.dries.has(panel)
    }
  }

  // A sequin's tile that's been emptied is one whose sequin is carried already.
  prove every cell: Cell {
    if game.room.tile(cell) == :item(:sequin) {
      game.found(:sequin) > 0 or game.tile(cell) == :item(:sequin)
    }
  }

  prove (next.found(:sequin) > 0) == (game.found(:sequin) > 0 or landing.finds_sequin)
}
