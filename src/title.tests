// The map: choosing a place, and the ticks for those that are finished.
import ./keyboard {
  cutting_mat, down, screen_from_map, screen_in, through_the_mat, up, walkthrough,
}

test "w and s do the same on the map as the up and down arrows, even where it scrolls" {
  size = each((80, 24), (50, 10))
  letters = "wssswwwwsssssssssww"
  for typed in 0..=letters.size {
    keys = letters[..typed]
    arrows = keys.replace("w", up).replace("s", down)
    expect screen_from_map(keys, size) == screen_from_map(arrows, size)
    expect screen_from_map("{keys}\r", size) == screen_from_map("{arrows}\r", size)
  }

  expect screen_from_map("ssw\r").text.contains("The button tin")
}

test "the arrows and Enter reach every place, and the map then opens with that one chosen" {
  place = each(0..places.all.size)
  chosen = down.repeat(place)
  expect screen_from_map("{chosen}\r").text.contains("╭ {places.all[place].name} ")
  expect screen_in(place, "m") == screen_from_map(chosen)
}

test "Space enters the chosen place, and doesn't unfold there" {
  screen_from_map("ss ").expect_texts(["╭ The table's edge ", "Curled up", "Moves: 0 "])
}

test "the portrait is left out under 22 rows, but every place is still listed" {
  title = "THE CARDBOARD ARMADILLO"
  tall = screen_from_map("", (80, 22))
  (above, some(_)) = tall.text.cut_text(title) else panic("there's no title")
  expect above.contains("▀")

  short = screen_from_map("", (80, 21))
  expect not short.text.contains("▀") and short.line(0).trim() == title
  for place in places.all {
    expect tall.text.contains(place.name) and short.text.contains(place.name)
  }
}

test "w and s leave the map alone while it's asking whether to quit" {
  expect screen_in(cutting_mat, "dmqssw{down}n\r") == screen_in(cutting_mat, "d")
}

test "a place can be finished without its sequin" {
  map = screen_in(cutting_mat, "{through_the_mat}m").text
  expect map.contains("✓   The cutting mat") and not map.contains("✦")
}

test "a place and its sequin stay ticked when the last move is undone" {
  won = walkthrough(cutting_mat)
  expect screen_in(cutting_mat, "{won}um").text.contains("✓ ✦ The cutting mat")
  expect screen_in(cutting_mat, "{won}rm").text.count("✓") == 1
}

test "the whole game can be played from the keyboard" {
  var keys = "\r"
  for place in 0..places.all.size { keys.add("{walkthrough(place)}\r") }
  ending = screen_from_map(keys).text
  expect ending.contains("every sequin") and ending.count("✓") == places.all.size
}

test "the map says so if every place is finished but a sequin is missing" {
  var keys = "\r{through_the_mat}\r"
  for place in 1..places.all.size { keys.add("{walkthrough(place)}\r") }
  expect screen_from_map(keys).text.contains("there are sequins still to find")
}
