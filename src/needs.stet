// What a way out needs of the armadillo that takes it: some dry panels, and perhaps the sequin.
//
// Dampness and the sequin never change where a move leads. So a search can leave them out of its
// positions, and work out what each way needs by following it backward from the exit.
import ./armadillo { Armadillo }
import ./cube { Panel }
import ./game { Game }
import ./hinges { Pair }
import ./room { Room }

// A set of panels. It has a bit for each, since a search makes millions of these.
data Panels { bits: u8 = 0 }

fn Panels.only(panel: Panel) -> Panels { Panels { bits: u8(1) << Int(panel) } }

fn Panels.has(self, panel: Panel) -> Bool { @has_any(Panels.only(panel)) }

fn Panels.has_any(self, other: Panels) -> Bool { (@bits & other.bits) != 0 }

fn Panels.has_all(self, other: Panels) -> Bool { (@bits & other.bits) == other.bits }

fn Panels.union(self, other: Panels) -> Panels { Panels { bits: @bits | other.bits } }

fn Panels.difference(self, other: Panels) -> Panels { Panels { bits: @bits & ~other.bits } }

// What the tiles under a body do to it.
pub type Landing { wets: Panels, dries: Panels, hangs: Panels, finds_sequin: Bool }

pub fn Landing.of(room: Room, body: Armadillo) -> Landing {
  var wets = Panels {}, dries = Panels {}, hangs = Panels {}, finds_sequin = false
  for spot in body.footprint() {
    panel = Panels.only(spot.panel())
    match room.tile(spot.cell) {
      :puddle => wets = wets.union(panel)
      :sponge => dries = dries.union(panel)
      :gap => hangs = hangs.union(panel)
      :item(:sequin) => finds_sequin = true
      :floor | :clutter(_) | :button(_) | :gate(_) | :item(:scissors | :tape) | :exit => {}
    }
  }

  Landing { wets, dries, hangs, finds_sequin }
}

pub fn Landing.spoils_paint(self) -> Bool { @wets.has(cube.painted) }

pub type Goal = out | out_with_sequin

pub type Needs { dry: Panels, sequin: Bool }

// The sequin is only asked for if it's part of the goal, which `are_met` decides.
pub fn Needs.at_exit() -> Needs { Needs { dry: Panels {}, sequin: true } }

pub fn Needs.are_met(self, game: Game, goal: Goal) -> Bool {
  lacks_sequin = goal is :out_with_sequin and @sequin and game.found(:sequin) == 0
  not lacks_sequin and not game.armadillo.damp.any(panel => @dry.has(panel))
}

// Whether meeting these needs always meets the others too.
pub fn Needs.cover(self, other: Needs) -> Bool {
  @dry.has_all(other.dry) and (@sequin or not other.sequin)
}

// What's needed before a landing, if these needs are to be met after it. It's none if they can't
// be.
pub fn Needs.before_landing(self, landing: Landing) -> Needs? {
  if landing.wets.has_any(@dry) { return none }
  Needs {
    dry: @dry.difference(landing.dries).union(landing.hangs),
    sequin: @sequin and not landing.finds_sequin,
  }
}

pub fn Needs.before_taping(self, taped: Pair) -> Needs {
  Needs { ..self, dry: @dry.union(Panels.only(taped.low)).union(Panels.only(taped.high)) }
}
