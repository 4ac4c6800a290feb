import ./armadillo { Armadillo }
import ./cube { Panel, Pose }
import ./game { Game }
import ./grid { Cell, Direction }
import ./search { fewest_moves, is_unavoidable }

// A way through each place that picks up its sequin, in the notation of `game.moves`.
pub const walkthroughs: List<Text> = [
  "SEU1 ESEWNNNNNEESSEENU1 SU1 SWWW",
  "NWNUNEE5 ESESSSUENWNN1 ENEENEESSSS",
  "ENUEE1 EUE1 NNEEWWSSU3 WSUS5 EU1 EE",
  "ENESEEEEEEESWNENEEEWSSWWWNESSSSSEESENWWWWWWWSWWNWWWW",
  "WSUS2 SSSWSWENENNNENEEEEESU4 WNSEUE1 NESU5",
  "UW5 SSEEWWNNEEE 26>15 U2 EU2 NNNUWW2 SU2 WSWWW",
  "US2 EEEEEENNWESSSSWWEEE 26>15 UN2 SU2 ESS",
  "U3 SEUNN5 E 56>35 U5 EESSSSWWWEEENNWWWNWWSWU6 SWSSSW 26>15 UEEE2 EEU2 EE",
]

test "every place can be finished, with its sequin" {
  expect walkthroughs.size == all.size
  index = each(0..all.size)
  var played = Game.start(all[index].room())
  for move in game.moves(walkthroughs[index]) {
    expect not played.is_won()
    played = played.after(move)
  }

  expect played.is_won() and played.found(:sequin) == 1
}

fn map_of(name: Str) -> Text {
  (all.first_where(place => place.name == name) else panic("no place is called {name}")).map
}

// Puddles only ever get in the way, so what's needed without them is needed with them. Leaving them
// out makes a search far smaller.
fn dry_map_of(name: Str) -> Text { map_of(name).replace("~", ".") }

fn is_over_gap(played: Game, panel: Panel) -> Bool {
  played.armadillo.footprint().any(spot => spot.panel() == panel and played.tile(spot.cell) is :gap)
}

// Whichever panels it's made of, only a cross has one with a hinge on every side.
fn is_cross(body: Armadillo) -> Bool {
  Panel.all.any(middle => Panel.all.count(arm => body.hinges.joins(middle, arm)) == 4)
}

// How many panels lie in each row of the floor that has any.
fn row_sizes(body: Armadillo) -> List<Int> {
  var sizes = Map<Int, Int>()
  for spot in body.footprint() { sizes.increment(spot.cell.y) }
  sizes.values()
}

// A search that missed some moves would find that a place needs anything at all.
test "the search gets through every place, at least as quickly as its walkthrough" {
  index = each(0..all.size)
  found = fewest_moves(dry_map_of(all[index].name), (_, _, _) => true)
  expect found is some(count) and count <= game.moves(walkthroughs[index]).size
}

test "the cutting mat needs unfolding, to open its gate" {
  map = map_of("The cutting mat")
  expect is_unavoidable(map, (_, move, _) => move is :unfold)
  expect is_unavoidable(map, (_, _, after) => after.open_gates.has(:round))
}

test "the button tin needs both gates, and a shape that's been turned by rolling" {
  map = map_of("The button tin")
  expect is_unavoidable(map, (_, _, after) => after.open_gates.has(:round))
  expect is_unavoidable(map, (_, _, after) => after.open_gates.has(:square))
  expect is_unavoidable(
    map,
    (_, move, after) => move is :unfold and after.armadillo.base.pose != Pose.upright(),
  )
}

test "the table's edge needs the long neck over a gap, and curling up on another panel" {
  map = map_of("The table's edge")
  expect is_unavoidable(map, (_, _, after) => is_over_gap(after, :two))
  expect is_unavoidable(map, (before, move, after) => {
    move is :curl_on(_) and after.armadillo.base.cell != before.armadillo.base.cell
  })
}

test "the spilled water jar needs wading, and a detour to keep the paint dry" {
  map = map_of("The spilled water jar")
  expect is_unavoidable(map, (_, _, after) => not after.armadillo.damp.is_empty())
  careful = fewest_moves(map, (_, _, _) => true) else panic("there's no way through")
  direct = fewest_moves(map.replace("~", "."), (_, move, _) => move is :go(_)) else panic("no way")
  expect careful > direct
}

// Whether a cube can roll to the exit without ever coming back to a tile that it has left.
fn can_roll_out_without_circling(played: Game, left: [Cell]) -> Bool {
  here = played.armadillo.base.cell
  if left.has(here) { return false }
  played.is_won() or Direction.all.any(way => {
    next = played.after(:go(way)) catch _ { return false }
    can_roll_out_without_circling(next, left + [here])
  })
}

test "the spilled water jar's puddles make a cube roll around in a circle" {
  name = "The spilled water jar"
  expect not can_roll_out_without_circling(Game.start(Room.parse(map_of(name))), [])
  expect can_roll_out_without_circling(Game.start(Room.parse(dry_map_of(name))), [])
}

test "the draining board needs a bridge, and a sponge to dry it" {
  map = map_of("The draining board")
  expect is_unavoidable(map, (_, _, after) => Panel.all.any(panel => is_over_gap(after, panel)))
  expect fewest_moves(map.replace("*", "."), (_, _, _) => true) is none
}

test "the sewing drawer needs a hinge moved, and its gate opened by a shape that's no cross" {
  map = map_of("The sewing drawer")
  expect is_unavoidable(map, (_, move, _) => move is :move_hinge(_, _))
  expect is_unavoidable(map, (before, _, after) => {
    after.open_gates != before.open_gates and not is_cross(after.armadillo)
  })
}

test "the high shelf needs a line of four that isn't a cross, laid over the gap in one go" {
  expect is_unavoidable(dry_map_of("The high shelf"), (_, move, after) => {
    columns = after.armadillo.footprint().map(spot => spot.cell.x)
    spans_gap = columns.has(8) and columns.has(11)
    move is :unfold
      and spans_gap
      and row_sizes(after.armadillo).has(4)
      and not is_cross(after.armadillo)
  })
}

test "the open door needs both strips of tape" {
  expect is_unavoidable(
    dry_map_of("The open door"),
    (_, _, after) => after.found(:tape) - after.tape_left() == 2,
  )
}

test "the open door's buttons are five tiles from end to end" {
  [first, last] =
    Room.parse(map_of("The open door")).cells_with(:button(:round)) else panic("not two")
  expect (last.x - first.x).abs() + 1 == 5
}

test "the open door needs its gate opened by two rows of three" {
  expect is_unavoidable(dry_map_of("The open door"), (before, _, after) => {
    after.open_gates != before.open_gates and row_sizes(after.armadillo) == [3, 3]
  })
}
