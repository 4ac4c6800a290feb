// The choice of a hinge to cut and a pair of panels to tape, before the player confirms it.
import ./game { Move }
import ./grid { Direction }
import ./hinges { Hinges, Pair }

// A row of pairs, one of which is chosen.
pub type Choice { pub readonly pairs: List<Pair>, index: Size = 0 } where index < pairs.size

pub fn Choice.chosen(self) -> Pair { @pairs[@index] }

fn Choice.shift(edit self, by: Int) { @index = (@index + by).floor_mod(@pairs.size) }

fn Choice.choose(edit self, pair: Pair) {
  @index = @pairs.find(pair) else panic("{pair} isn't offered")
}

pub type Bench {
  pub readonly cut: Choice,
  pub readonly taped: Choice,
  pub readonly is_taping: Bool = false,
}

// Every unhinged pair is offered, so that the player can see why some are refused.
pub fn Bench.new(body: Hinges) -> Bench {
  Bench {
    cut: Choice { pairs: hinges.all_pairs.filter(pair => body.pairs.has(pair)) },
    taped: Choice { pairs: hinges.all_pairs.filter(pair => not body.pairs.has(pair)) },
  }
}

pub fn Bench.steer(edit self, direction: Direction) {
  match direction {
    :north => @is_taping = false
    :south => @is_taping = true
    :east | :west if @is_taping => @taped.shift(direction.dx)
    :east | :west => @cut.shift(direction.dx)
  }
}

pub fn Bench.choose(edit self, cut: Pair, taped: Pair) {
  claim @move() == :move_hinge(cut, taped)

  @cut.choose(cut)
  @taped.choose(taped)
}

pub fn Bench.move(self) -> Move { :move_hinge(@cut.chosen(), @taped.chosen()) }
