import ./game { Game }

// A way through each place, in the notation of `game.moves`.
pub const walkthroughs: List<Text> = [
  "SEU1 ENNNNEESSEENU 1SU1SWWW",
  "NWNU NEE5 ESESSSU ENWNN1 ENEESEESS",
  "SEUE1 ENESSUS5 EU1EE",
  "ENESEEEEEESESSSSEESENWWWWWWWSWWNWWWW",
  "SEEEEEEEESUW4WNSEUE1NESU5",
  "U WS5SEEWWNU NE3E 26>14 U3EU SS5SWSWWW",
  "US2 EEEEEENNWESSSSWWEEE 26>15 UN2 SU2 ESS",
  "U3 SEUNN5 E 56>35 U5 EEWWU1 WSWSESEWWSSS 26>15 UWE4 EENEEU4",
]

test "every place can be finished" {
  expect walkthroughs.size == all.size
  index = each(0..all.size)
  var played = Game.start(all[index].room())
  for move in game.moves(walkthroughs[index]) {
    expect not played.is_won()
    played = played.after(move)
  }

  expect played.is_won()
}
