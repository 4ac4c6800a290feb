// The places in the craft room, in the order that they teach the game. room.stet has the symbols.
import ./room { Room }

pub data Place { name: Text, hint: Text, map: Text }

pub fn Place.room(self) -> Room {
  Room.parse(@map) catch e { panic("the map of {@name} is wrong: {e}") }
}

pub const all: List<Place> = [
  Place {
    name: "The cutting mat",
    hint: "Roll to the exit. The numbers on the floor show where your panels would unfold.",
    map: """
      .....#...#....
      .....#.o.#....
      .....#.#......
      .....#.##.....
      ..@....##.....
      .....#..#.....
      .....o=====.==
      o...oo##o....o
      =====###E...oo
      """,
  },
]
