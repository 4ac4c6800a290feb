// There are few enough bodies and poses to try every one.
import ./cube
import ./hinges

const origin = Cell { x: 0, y: 0 }

// A model that folds flat panels up in space, and knows nothing of poses or rolling. Its axes
// point east, south and up.
type Vector = (Int, Int, Int)

fn negated(v: Vector) -> Vector { (-v.0, -v.1, -v.2) }

// Where a panel's outer face, and what were its east and south edges, point once it's folded.
data Folded { outward: Vector, east: Vector, south: Vector }

// Folds the neighbor on one side of a panel inward by a right angle.
fn Folded.neighbor(self, dx: Int, dy: Int) -> Folded {
  match (dx, dy) {
    (1, 0) => Folded { ..self, outward: @east, east: negated(@outward) }
    (-1, 0) => Folded { ..self, outward: negated(@east), east: @outward }
    (0, 1) => Folded { ..self, outward: @south, south: negated(@outward) }
    else => Folded { ..self, outward: negated(@south), south: @outward }
  }
}

fn touch(a: Cell, b: Cell) -> Bool { (a.x - b.x).abs() + (a.y - b.y).abs() == 1 }

// Returns which way the panel on each cell faces after the shape is folded up around the origin.
fn fold_up(cells: [Cell]) -> Map<Cell, Folded> {
  var folded = Map<Cell, Folded>()
  folded[origin] = Folded { outward: (0, 0, -1), east: (1, 0, 0), south: (0, 1, 0) }
  for _ in cells {
    for from in cells {
      for to in cells {
        if touch(from, to) and not folded.has(to) and folded.get(from) is some(known) {
          next = known.neighbor(to.x - from.x, to.y - from.y)
          folded[to] = next
        }
      }
    }
  }

  folded
}

fn facing(pose: Pose, panel: Panel) -> Vector {
  if panel == pose.bottom { return (0, 0, -1) }
  way = Direction.all.first_where(way => pose.side(way) == panel) else return (0, 0, 1)
  (way.dx, way.dy, 0)
}

fn for_every_net(check: fn(Hinges, List<Spot>)) {
  poses = cube.all_poses()
  for body in hinges.all_hinges() {
    for pose in poses { check(body, unfold(body, Spot { cell: origin, pose })) }
  }
}

// Returns the panels' numbers as they lie, with a slash between rows.
fn picture(spots: [Spot]) -> Text {
  xs = spots.map(spot => spot.cell.x)
  ys = spots.map(spot => spot.cell.y)
  var rows = List<Text>()
  for y in (ys.min() else 0)..=(ys.max() else 0) {
    var row = ""
    for x in (xs.min() else 0)..=(xs.max() else 0) {
      here = spots.first_where(spot => spot.cell == Cell { x, y })
      row.add(if here is some(spot) { "{spot.panel().number}" } else { "." })
    }

    rows.push(row)
  }

  rows.join("/")
}

test "the face that the cube stops on decides how it unfolds" {
  start = Spot { cell: origin, pose: Pose.upright() }
  expect picture(unfold(Hinges.cross(), start)) == ".1./.2./463/.5."
  expect picture(unfold(Hinges.cross(), start.rolled(:east).rolled(:north))) == ".4../5621/.3.."
}

test "every flat shape folds up into the cube that it came from, one panel to a side" {
  for_every_net((_, spots) => {
    folded = fold_up(spots.map(spot => spot.cell))
    expect spots.size == 6 and folded.size == 6
    expect Set.of(folded.values().map(panel => panel.outward)).size == 6
    for spot in spots {
      expect folded.get(spot.cell)?.outward == facing(spots[0].pose, spot.panel())
    }
  })
}

test "two flat panels lie side by side exactly when they're hinged" {
  for_every_net((body, spots) => {
    for a in spots {
      for b in spots {
        expect touch(a.cell, b.cell) == body.joins(a.panel(), b.panel())
      }
    }
  })
}

test "curling up on any panel and unfolding again puts every panel back where it was" {
  for_every_net((body, spots) => {
    for spot in spots { expect unfold(body, spot).all(again => spots.has(again)) }
  })
}
