// Returns the pair that two digits name, as 26 names panels two and six.
pub fn pair(digits: Int) -> Pair {
  Pair { low: Panel.all[digits / 10 - 1], high: Panel.all[digits % 10 - 1] }
}

// Tries every choice of five pairs, and returns those that are accepted.
pub fn all_hinges() -> List<Hinges> {
  var accepted = List<Hinges>()
  for choice in 0..(1 << all_pairs.size) {
    var chosen = List<Pair>()
    for bit, candidate in all_pairs {
      if ((choice >> bit) & 1) == 1 { chosen.push(candidate) }
    }

    [a, b, c, d, e] = chosen else continue
    accepted.push(Hinges.of([a, b, c, d, e]) catch _ { continue })
  }

  accepted
}

test "a cube can be hinged in the 384 ways that geometers count" {
  expect all_pairs.size == 15 and all_hinges().size == 384
}

test "a hinge moves to another edge of the panel that was cut loose" {
  moved = Hinges.cross().moved(pair(12), pair(13))
  expect moved.joins(:three, :one) and not moved.joins(:one, :two)
}

test "a change that would break the body is refused" {
  cross = Hinges.cross()
  expect cross.moved(pair(12), pair(16)) fails :opposite_panels
  expect cross.moved(pair(12), pair(23)) fails :falls_apart
  expect cross.moved(pair(12), pair(12)) fails :already_hinged
  expect cross.moved(pair(12), pair(26)) fails :already_hinged
  expect cross.moved(pair(13), pair(14)) fails :not_hinged
}
