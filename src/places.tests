import ./game { Game }

// A way through each place that picks up its sequin, in the notation of `game.moves`.
pub const walkthroughs: List<Text> = [
  "SEU1 ESEWNNNNNEESSEENU1 SU1 SWWW",
  "NWNUNEE5 ESESSSUENWNN1 ENEENEESSSS",
  "ENUEE1 EUE1 NNEEWWSSU3 WSUS5 EU1 EE",
  "ENESEEEEEEESWNENEEEWSSWWWNESSSSSEESENWWWWWWWSWWNWWWW",
  "WSUS2 SSSWSWENENNNENEEEEESU4 WNSEUE1 NESU5",
  "UW5 SSEEWWNNEEE 26>15 U2 EU2 NNNUWW2 SU2 WSWWW",
  "US2 EEEEEENNWESSSSWWEEE 26>15 UN2 SU2 ESS",
  "U3 SEUNN5 E 56>35 U5 EESSSSWWWEEENNWWWNWWSWU6 SWSSSW 26>15 UEEE2 EEU2 EE",
]

test "every place can be finished, with its sequin" {
  expect walkthroughs.size == all.size
  index = each(0..all.size)
  var played = Game.start(all[index].room())
  for move in game.moves(walkthroughs[index]) {
    expect not played.is_won()
    played = played.after(move)
  }

  expect played.is_won() and played.found(:sequin) == 1
}
