import ./keyboard { cutting_mat, fetch_tools, go_to, high_shelf, screen_in, sewing_drawer }
import ./positions { Position }

// Returns what the screen says below the room after these keys, on a map with a space between rows.
// Par is the first place's, whatever the map.
fn said(rows: Str, keys: Str) -> Text {
  Position.start(room.map_from(rows)).shot(keys).line(20).trim()
}

test said {
  "@#", "d"                   => "There's no room for panel 3."
  ".A. ... .@. ...", " "      => "A gate is in panel 1's way. Press all of its buttons at once."
  "@:", "d"                   => "A cube would fall down that gap."
  ".:. .:. .@. ...", " "      => "Panel 1 would droop into the gap. It needs a hinge to one on firm ground."
  "... ::: .~. .@. ...", " w" => "Panel 2 is too damp to hang over a gap. Dry it on a sponge."
  "@.~", "dd"                 => "That would put your painted face in a puddle!"
  "@", "1"                    => "You're curled up already. Space unfolds."
  "@t", "dh"                  => "You need to find scissors before you can move a hinge."
  "@x", "dh"                  => "You need a strip of tape to move a hinge."
  "... ... x@t ...", " h"     => "Curl up first."
  "@~...*", "ddddd"           => "Panel 3 is dry again."
  "@x", "d"                   => "You found the scissors!"
  "@t", "d"                   => "You found a strip of tape, enough for one hinge."
  "@$", "d"                   => "A sequin! Carry it to the exit to keep it."
  "@b", "d"                   => "Click! The square buttons open their gate."
  "@xt", "ddh\r"              => "Snip! You have a new hinge."
  "@.E", "dd"                 => "You're through in 2 moves! Par is 25. Press Enter to go on."
  "@E", "d"                   => "You're through in 1 move! Par is 25. Press Enter to go on."
}

test "opening a gate is announced" {
  expect screen_in(cutting_mat, "sd 1dwwwwddssddw ").message()
    == "Click! The round buttons open their gate."
}

test "a flat body that picks up the last tool isn't told to press h" {
  flat_on_the_scissors = "sassddsawa ww"
  screen = screen_in(sewing_drawer, flat_on_the_scissors)
  screen.expect_texts(["Laid flat", "8<  Scissors", "Tape × 1", "Moves: 13 "])
  expect screen.message() == "You found the scissors!"
  expect screen_in(sewing_drawer, "{flat_on_the_scissors}h").message() == "Curl up first."
}

test "a move's news comes back with its position, but a restart has none" {
  found = screen_in(sewing_drawer, fetch_tools)
  expect found.message()
    == "You found a strip of tape, enough for one hinge. Press h to move a hinge."
  expect found.text.contains("Moves: 7 ")
  for detour in ["au", "ru", "{go_to(high_shelf)}{go_to(sewing_drawer)}"] {
    expect screen_in(sewing_drawer, fetch_tools + detour) == found
  }

  expect screen_in(sewing_drawer, "{fetch_tools}r").message() == places.all[sewing_drawer].hint
}

test "every hint fits on the screen" {
  expect not screen_in(each(0..places.all.size)).text.contains("…")
}
