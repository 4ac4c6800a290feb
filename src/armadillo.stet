// The creature's body, and how it moves when nothing is in its way.
import ./cube { Panel, Pose }
import ./grid { Cell, Direction }
import ./hinges { Hinges }
import ./net { Spot, is_net }

// `base` is the bottom of the cube, or the panel that a flat body unfolded from.
pub data Armadillo { hinges: Hinges, base: Spot, is_flat: Bool = false, damp: List<Panel> = [] }

pub fn Armadillo.new(cell: Cell) -> Armadillo {
  Armadillo { hinges: Hinges.cross(), base: Spot { cell, pose: Pose.upright() } }
}

// Where the panels are when it's flat, or where they would land if it unfolded now.
pub fn Armadillo.net(self) -> List<Spot> {
  claim is_net(result, @hinges, @base)

  net.unfold(@hinges, @base)
}

// The panels that are down on the ground.
pub fn Armadillo.footprint(self) -> List<Spot> {
  claim if @is_flat { is_net(result, @hinges, @base) } else { result == [@base] }

  if @is_flat { @net() } else { [@base] }
}

// A cube rolls, and a flat body shuffles along without turning.
pub fn Armadillo.moved(self, direction: Direction) -> Armadillo {
  shuffled = Spot { ..@base, cell: @base.cell.step(direction) }
  Armadillo { ..self, base: if @is_flat { shuffled } else { @base.rolled(direction) } }
}

pub fn Armadillo.unfolded(self) -> Armadillo { Armadillo { ..self, is_flat: true } }

// The other panels fold up around this one, which stays where it is.
pub fn Armadillo.curled_on(self, panel: Panel) -> Armadillo {
  claim result.base.panel() == panel and @net().has(result.base)

  base = @net().first_where(spot => spot.panel() == panel) else panic("a net has every panel")
  Armadillo { ..self, base, is_flat: false }
}
