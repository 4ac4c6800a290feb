import random
import ./game { played_on }
import ./model { random_move, yard }

fn random_needs(edit rng: random.Rng) -> Needs {
  Needs { dry: Panels { bits: u8(rng.below(64)) & u8(rng.below(64)) }, sequin: rng.below(2) == 0 }
}

test "needs are met after a move just when those that were worked out for before it are" (
  seed: u64,
) {
  var played = Game.start(Room.parse(yard.replace("#.~", "#$~"))), rng = random.new(seed)
  for _ in 0..300 {
    move = random_move(edit rng)
    next = played.after(move) catch _ { continue }
    after = random_needs(edit rng)
    var before = after.before_landing(Landing.of(next.room, next.armadillo))
    if move is :move_hinge(_, taped) { before = before?.before_taping(taped) }
    for goal in Goal.all {
      expect after.are_met(next, goal) == (before?.are_met(played, goal) else false)
    }

    played = next
  }
}

// What a way out needs beforehand, if its last move lands as this game's did.
fn needs_to_land(played: Game) -> Needs? {
  Needs.at_exit().before_landing(Landing.of(played.room, played.armadillo))
}

test "a panel has to be dry to hang over a gap" {
  expect needs_to_land(played_on("... ::: .@. ...", "U"))
    == Needs { dry: Panels.only(:two), sequin: true }
}

test "a way that passes the sequin doesn't need it beforehand" {
  expect needs_to_land(played_on("@$", "E")) == Needs { dry: Panels {}, sequin: false }
}
