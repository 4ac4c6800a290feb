// The six panels, and the ways that a cube made of them can lie.
import ./grid { Direction }

// The panels are numbered like a die's faces, so opposite ones add up to seven.
pub table Panel | number: Int {
  one           | 1
  two           | 2
  three         | 3
  four          | 4
  five          | 5
  six           | 6
}

pub const painted: Panel = :one

pub table opposite(panel: Panel) -> Panel {
  :one   => :six
  :two   => :five
  :three => :four
  :four  => :three
  :five  => :two
  :six   => :one
}

// Whether two panels share an edge of the cube.
pub fn meet(a: Panel, b: Panel) -> Bool { a != b and a != opposite(b) }

// Which way up a cube lies. The other three panels are opposite these.
pub type Pose { pub readonly bottom: Panel, pub readonly north: Panel, pub readonly east: Panel }
  // No panel is on two sides of the cube.
  claim meet(@bottom, @north) and meet(@north, @east) and meet(@east, @bottom)

// The pose with panel one on top.
pub fn Pose.upright() -> Pose { Pose { bottom: :six, north: :two, east: :three } }

pub fn Pose.top(self) -> Panel { opposite(@bottom) }

pub fn Pose.side(self, direction: Direction) -> Panel {
  match direction {
    :north => @north
    :east => @east
    :south => opposite(@north)
    :west => opposite(@east)
  }
}

// Tips the cube over one of its bottom edges.
pub fn Pose.rolled(self, direction: Direction) -> Pose {
  claim result.bottom == @side(direction) and result.side(direction) == @top()

  // The two panels at the ends of that edge stay where they are, so the cube is never mirrored.
  claim if direction is :north | :south { result.east == @east } else { result.north == @north }

  match direction {
    :north => Pose { bottom: @north, north: @top(), east: @east }
    :east => Pose { bottom: @east, north: @north, east: @top() }
    :south => Pose { bottom: @side(:south), north: @bottom, east: @east }
    :west => Pose { bottom: @side(:west), north: @north, east: @bottom }
  }
}
