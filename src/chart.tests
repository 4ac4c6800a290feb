import ./game { played_on }
import ./places

// The fewest moves out, without and with the sequin.
fn fewest_from(played: Game) -> (Size?, Size?) {
  chart = Chart.of(played.room)
  (chart.fewest_moves(played, :out), chart.fewest_moves(played, :out_with_sequin))
}

test "the count is from where the armadillo is, and the sequin may be behind it or carried" {
  expect fewest_from(played_on("$@.E")) == (2, 4)
  expect fewest_from(played_on("$@.E", "E")) == (1, 5)
  expect fewest_from(played_on("$@.E", "WE")) == (2, 2)
  expect fewest_from(played_on("$@.E", "WEEE")) == (0, 0)
  expect fewest_from(played_on("$@.E", "EE")) == (0, none)
}

test "no way leads through clutter, a shut gate or the exit, or puts the paint in a puddle" {
  expect fewest_from(played_on(each("@#E", "@AE", "@.~E"))) == (none, none)
  expect fewest_from(played_on("@E$")) == (1, none)
}

test "a damp bridge is a dead end, unless there's a sponge" {
  map = "#E# ::: .@. #.# #.# #*# #.# #.# #.# #~#"
  expect fewest_from(played_on(map, "SSSSSSS")).0 == 8
  expect fewest_from(played_on(map.replace("*", "."), "SSSSSSS")).0 is none
  expect fewest_from(played_on(map.replace("*", "."), "SSSSSS")).0 == 7
}

test "the fewest moves from the start of each place are its pars" {
  set_time_limit(120s)
  index = each(0..places.all.size)
  place = places.all[index]
  start = Game.start(place.room())
  chart = Chart.of(start.room)
  expect chart.fewest_moves(start, :out) == [25, 30, 18, 36, 25, 29, 32, 42][index]
  expect chart.fewest_moves(start, :out_with_sequin) == [29, 32, 30, 52, 39, 35, 32, 54][index]
  expect chart.fewest_moves(start, :out) == place.par
  expect chart.fewest_moves(start, :out_with_sequin) == place.par_with_sequin
}
