// Where the panels land when the cube unfolds.
//
// A panel lands where the cube would be if it rolled along the hinges to that panel. So each one
// has a pose as well as a cell, which is how the cube will lie if it curls up on that panel.
import ./cube { Panel, Pose }
import ./grid { Cell, Direction }
import ./hinges { Hinges, stay_within }

// A cube on a cell, or the one panel of a flat body that lies there.
pub data Spot { cell: Cell, pose: Pose }

pub fn Spot.panel(self) -> Panel { @pose.bottom }

pub fn Spot.rolled(self, direction: Direction) -> Spot {
  Spot { cell: @cell.step(direction), pose: @pose.rolled(direction) }
}

// Returns a spot for each panel, in the order that they open. The bottom one stays where it is.
pub fn unfold(hinges: Hinges, base: Spot) -> List<Spot> {
  claim is_net(result, hinges, base)

  var laid: List<Spot> = [base], done = 0
  while done < laid.size {
    // The first `done` panels have had all their hinges opened, and none is laid twice.
    invariant 0 <= done <= laid.size and laid.size > 0 and laid[0] == base and has_no_repeats(laid)
    invariant follows_hinges(laid, hinges)
    invariant every i in 0..done {
      every panel: Panel {
        if hinges.joins(laid[i].panel(), panel) { is_laid(laid, panel) }
      }
    }

    open_hinges(edit laid, hinges, laid[done])
    done += 1
  }

  // No hinge leads from a laid panel to any other, and the body is in one piece.
  spec groups = [
    Int(is_laid(laid, :one)),
    Int(is_laid(laid, :two)),
    Int(is_laid(laid, :three)),
    Int(is_laid(laid, :four)),
    Int(is_laid(laid, :five)),
    Int(is_laid(laid, :six)),
  ]
  prove stay_within(hinges.pairs, groups)
  laid
}

// Lays down each panel that's hinged to the one at `from`, unless it's down already.
fn open_hinges(edit laid: List<Spot>, hinges: Hinges, from: Spot) {
  proved require laid.has(from)

  claim if follows_hinges(old laid, hinges) { follows_hinges(laid, hinges) }
  claim laid.size >= old laid.size and laid[..old laid.size] == old laid
  claim if has_no_repeats(old laid) { has_no_repeats(laid) }
  claim every panel: Panel {
    if hinges.joins(from.panel(), panel) { is_laid(laid, panel) }
  }

  for direction in Direction.all {
    next = from.rolled(direction)
    if hinges.joins(from.panel(), next.panel()) and not is_laid(laid, next.panel()) {
      laid.push(next)
    }
  }
}

fn is_laid(spots: [Spot], panel: Panel) -> Bool { spots.any(spot => spot.panel() == panel) }

// Each panel is down once, starting from `base`, and is where its hinges lead.
pub spec fn is_net(spots: [Spot], hinges: Hinges, base: Spot) -> Bool {
  spots.size > 0
    and spots[0] == base
    and (every panel: Panel { is_laid(spots, panel) })
    and has_no_repeats(spots)
    and follows_hinges(spots, hinges)
}

// Each panel but the first is hinged to an earlier one, and lies one roll away from it.
spec fn follows_hinges(spots: [Spot], hinges: Hinges) -> Bool {
  every i in 1..spots.size {
    any j in 0..i { opens_from(spots[i], spots[j], hinges) }
  }
}

spec fn opens_from(spot: Spot, from: Spot, hinges: Hinges) -> Bool {
  hinges.joins(from.panel(), spot.panel()) and any direction: Direction {
    spot.cell == from.cell.step(direction) and spot.pose == from.pose.rolled(direction)
  }
}

spec fn has_no_repeats(spots: [Spot]) -> Bool {
  every i in 0..spots.size {
    every j in 0..i { spots[i].panel() != spots[j].panel() }
  }
}
