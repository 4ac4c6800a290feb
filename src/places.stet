// The places in the craft room, in the order that they teach the game. room.stet has the symbols.
import ./room { Room }

pub data Place { name: Text, hint: Text, map: Text }

pub fn Place.room(self) -> Room {
  Room.parse(@map) catch e { panic("the map of {@name} is wrong: {e}") }
}

pub const all: List<Place> = [
  Place {
    name: "The cutting mat",
    hint: "Roll with the arrow keys. The numbers around you show where your panels would land, and "
      + "Space unfolds them. Lie across both buttons to open the gate, then roll to the exit.",
    map: """
      .....#...#....
      .....#.o.#.aa.
      .....#.#......
      .....#.##.....
      ..@....##.....
      .....#..#.....
      .....o=====A==
      o...oo##o....o
      =====###E...oo
      """,
  },
]
