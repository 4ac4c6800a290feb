// The places in the craft room, in the order that they teach the game. room.stet has the symbols.
import ./room { Room }

pub data Place { name: Text, hint: Text, floor_color: (u8, u8, u8), map: Text }

pub fn Place.room(self) -> Room {
  Room.parse(@map) catch e { panic("the map of {@name} is wrong: {e}") }
}

pub const all: List<Place> = [
  Place {
    name: "The cutting mat",
    hint: "Roll with the arrow keys. The numbers around you show where your panels would land, and "
      + "Space unfolds them. Lie across both buttons to open the gate, then roll to the exit.",
    floor_color: (26, 72, 58),
    map: """
      .....#...#....
      .....#.o.#.aa.
      .....#.#......
      .....#.##.....
      ..@....##.....
      .....#..#.....
      .....o=====A==
      o...oo##o....o
      =====###E...oo
      """,
  },
  Place {
    name: "The button tin",
    hint: "The face that you stop on decides how you unfold, so roll around until the shape points "
      + "the right way. Once you're flat you can shuffle, or press a panel's number to curl up on it.",
    floor_color: (48, 54, 64),
    map: """
      ......#...#...
      .aaaa.A.o.B.o.
      ......#...#...
      ......##.####.
      ..@...#....o#E
      ......#..b..##
      o....o#.....##
      ======#.b.b.##
      #######o...o##
      """,
  },
  Place {
    name: "The table's edge",
    hint: "A flat panel can hang over a gap if it's hinged to one on firm ground. Reach your long "
      + "neck across, then press the number of the panel on the far side to curl up there.",
    floor_color: (84, 56, 40),
    map: """
      ....o:...o:...
      .....:....:...
      .....:....:..o
      ..@..:....::::
      .....:o..o::::
      o...o:::::::::
      =====::...:..o
      ::::::o...:..E
      ::::::o...:o..
      """,
  },
]
