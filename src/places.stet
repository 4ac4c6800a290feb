// The places in the craft room, in the order that they teach the game. room.stet has the symbols.
import ./art { Rgb }
import ./room { Room }

pub data Place {
  name: Text,
  hint: Text,
  floor_color: Rgb,
  // The fewest moves from the start. They're written down so that a win needn't wait for a search,
  // and chart.tests checks them.
  par: Size,
  par_with_sequin: Size,
  map: Text,
}

pub fn Place.room(self) -> Room {
  Room.parse(@map) catch e { panic("the map of {@name} is wrong: {e}") }
}

pub const all: List<Place> = [
  Place {
    name: "The cutting mat",
    hint: "Roll with the arrow keys. The numbers around you show where your panels would land, and "
      + "Space unfolds them. Lie across both buttons to open the gate, then roll to the exit.",
    floor_color: (26, 72, 58),
    par: 25,
    par_with_sequin: 29,
    map: """
      .....#...#....
      .....#.o.#.aa.
      .....#.#......
      .....#.##.....
      ..@....##.....
      .....#.$#.....
      .....o=====A==
      o...oo##o....o
      =====###E...oo
      """,
  },
  Place {
    name: "The button tin",
    hint: "The face that you stop on decides how you unfold, so roll around until the shape points "
      + "the right way. Once you're flat you can shuffle, or press a panel's number to curl up on it.",
    floor_color: (48, 54, 64),
    par: 30,
    par_with_sequin: 32,
    map: """
      ......#...#..$
      .aaaa.A.o.B.o.
      ......#...#...
      ......##.####.
      ..@...#....o#E
      ......#..b..##
      o....o#.....##
      ======#.b.b.##
      #######o...o##
      """,
  },
  Place {
    name: "The table's edge",
    hint: "A flat panel can hang over a gap if it's hinged to one on firm ground. Reach your long "
      + "neck across, then press the number of the panel on the far side to curl up there.",
    floor_color: (84, 56, 40),
    par: 18,
    par_with_sequin: 30,
    map: """
      ....o:...o:..$
      .....:....:...
      .....:....:..o
      ..@..:....::::
      .....:o..o::::
      o...o:::::::::
      =====::...:..o
      ::::::o...:..E
      ::::::o...:o..
      """,
  },
  Place {
    name: "The spilled water jar",
    hint: "Puddles make cardboard damp, but they'd ruin your painted face, panel 1. With your eyes "
      + "to one side you can roll straight on safely. To turn them, roll around in a circle.",
    floor_color: (84, 56, 40),
    par: 36,
    par_with_sequin: 52,
    map: """
      ....#####o~~~$
      .@..~~~~~~~o~#
      ....#####~~~~#
      o..o#####o~###
      ======o###~###
      ###o~~~~o#~~~o
      E~~~~o~~~~~.~~
      ###o.~~~##o~~~
      ########====oo
      """,
  },
  Place {
    name: "The draining board",
    hint: "A damp panel is too soggy to hang over a gap, and the yellow sponge only dries the panel "
      + "that touches it. Which panel will be your bridge?",
    floor_color: (48, 54, 64),
    par: 25,
    par_with_sequin: 39,
    map: """
      ....o##o...:..
      .@..====...:..
      ....~~~~...:..
      ....====...:.E
      o..o##*o..o:..
      ==~===.....:::
      o~~~#..o...:::
      $~o~#....o.:::
      ##############
      """,
  },
  Place {
    name: "The sewing drawer",
    hint: "No cross can reach all three of these buttons. Find the scissors and some tape, then curl "
      + "up and press h to move a hinge. If you waste the tape, u takes it back.",
    floor_color: (66, 36, 56),
    par: 29,
    par_with_sequin: 35,
    map: """
      .....#..o....$
      .x.o.#.......o
      .....#..a.....
      ..@.....a..a..
      .....#........
      =.====.......o
      ...t.#====A===
      .o...#o......o
      .....#E...o...
      """,
  },
  Place {
    name: "The high shelf",
    hint: "This gap is two tiles wide, and no cross can span it. You need a line of four with no "
      + "flaps left hanging, laid down in one go. Tape won't stick to a damp panel.",
    floor_color: (84, 56, 40),
    par: 32,
    par_with_sequin: 32,
    map: """
      .x.o##t.o::...
      ...====..::...
      .@.~~~~..::...
      ...====..::...
      o..o#*...::o..
      =====....:::::
      :::::o..o::..$
      :::::::::::...
      :::::::::::o.E
      """,
  },
  Place {
    name: "The open door",
    hint: "The last two buttons are five tiles from end to end, in a slot two tiles wide. Only one "
      + "shape will do: two rows of three, overlapping by one. It takes both strips of tape.",
    floor_color: (26, 72, 58),
    par: 42,
    par_with_sequin: 54,
    map: """
      .x.o:..o#~~~t#
      ....:...~~o~~#
      .@..:.t.#~~~~#
      ....:...####.#
      o..o:..*#$~~.#
      =====.=#======
      a.....#...:..o
      ....a.A...:..E
      #######o..:o..
      """,
  },
]
