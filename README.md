# The Cardboard Armadillo

This is a puzzle game for the terminal. You're six cardboard panels, loose in a craft room. You curl into a cube to roll through narrow passages, and unfold to bridge gaps and press several buttons together. The face that you stop on decides how you unfold.

There are eight places, all open from the start. In each, you have to reach the exit as a cube, and you can pick up a sequin on the way. A win tells you par, the fewest moves that it could have taken.

## Building and playing
With the Stet toolchain installed, build the game and run it:

    stet build
    tmp/main

At the opening screen, press Enter to go into the first place. Press `s` to roll down, `d` to roll right, and Space to unfold. On a terminal of 80 by 24, you'll see this:

```text
╭ The cutting mat ───────────────────────────────────────╮╭ Laid flat ─────────╮
│                    ▏▔▏▔            ▏▔▏▔                ││ Space curls you up │
│                    ▏═▏═            ▏═▏═                ││ on panel 3.        │
│                    ▏▔▏▔    ▜██▛    ▏▔▏▔                ││ To curl up, press: │
│                    ▏═▏═    ▟██▙    ▏═▏═    (::)(::)    ││ 1 2 3 4 5 6        │
│                    ▏▔▏▔    ▏▔▏▔                        ││ ────────────────── │
│                    ▏═▏═    ▏═▏═                        ││ Your shape:        │
│            ╭──╮    ▏▔▏▔    ▏▔▏▔▏▔▏▔                    ││                    │
│            ╰4─╯    ▏═▏═    ▏═▏═▏═▏═                    ││        4           │
│        ╭──╮╭──╮╭──╮╭••╮    ▏▔▏▔▏▔▏▔                    ││     5  6  2 •1•    │
│        ╰5─╯╰6─╯╰2─╯╰1─╯    ▏═▏═▏═▏═                    ││        3           │
│            ╭──╮    ▏▔▏▔     ·  ▏▔▏▔                    ││                    │
│            ╰3─╯    ▏═▏═     ✦· ▏═▏═                    ││ ────────────────── │
│                    ▜██▛│╵╵╵│╵╵╵│╵╵╵│╵╵╵│╵╵╵╫╫╫╫│╵╵╵│╵╵╵││                    │
│                    ▟██▙____________________(::)________││                    │
│▜██▛            ▜██▛▜██▛▏▔▏▔▏▔▏▔▜██▛                ▜██▛││                    │
│▟██▙            ▟██▙▟██▙▏═▏═▏═▏═▟██▙                ▟██▙││                    │
││╵╵╵│╵╵╵│╵╵╵│╵╵╵│╵╵╵▏▔▏▔▏▔▏▔▏▔▏▔╭──╮            ▜██▛▜██▛││                    │
│____________________▏═▏═▏═▏═▏═▏═EXIT            ▟██▙▟██▙││ Moves: 3           │
╰────────────────────────────────────────────────────────╯╰────────────────────╯
 Roll with the arrow keys. The numbers around you show where your panels would
 land, and Space unfolds them. Lie across both buttons to open the gate, then
 roll to the exit.
space curl up  h hinges  n nudge  u undo  r restart  m map  ? help  q quit
```

Your panels are numbered like a die, and panel 1, with the eyes, is your painted face. Press `1` to curl up on it, inside the passage. While you're a cube, the numbers on the floor show where each panel would land, with a red × on any that can't. If that tile is out of sight, the room's border turns red and carries the ×.

| Key | What it does |
|-|-|
| Arrows, or `w` `a` `s` `d` | A cube rolls one tile, and a flat body shuffles one without turning. On the map, up and down choose a place, and Enter or Space goes in. |
| Space | You unfold, or curl up again. |
| `1` to `6` | You curl up on that panel, if it's on firm ground. That's how you cross a gap. |
| `h` | This opens the bench, where the arrows choose a hinge to cut and one to tape, and Enter moves it. |
| `n`, `N` | A nudge tells you the fewest moves to the exit, or with `N`, to the exit with the sequin. The same key again names the next move. If there's no way out, it says how far to undo. |
| `u` or Backspace, `r` | These undo a move, and restart the place. |
| `b` | You go back to the exit that you last left, with all of that game to undo. If that would lose a new game in its place, you're told what to undo first. |
| `m`, `?`, `q` | These open the map, open the help, and quit. |

Keep your painted face out of the puddles. Any other panel that touches one gets damp, until it touches a sponge. A panel can only hang over a gap if it's dry and hinged to one on firm ground. A gate opens for good when all of its buttons are pressed at once. Moving a hinge takes scissors, a strip of tape, a curled body and two dry panels to tape.

Each place keeps your unfinished game and its undo history, so you can try another and come back. Nothing is saved when you quit.

## Terminals
The game is best on a color terminal of at least 80 by 24. On a smaller one the room scrolls, and the hint and the sidebar may be cut short or left out. Under 80 columns, the help begins with the whole hint.

It's tested with all colors, 256, 16 and none, and in two setups with only eight. One is tmux with its default settings, on a terminal with `TERM=linux` and no `COLORTERM`. In the other, the game itself is given `TERM=linux`, and each bright color shows as its ordinary one. No real Linux console has been tried, and the game can't know how every terminal cuts colors down. If anything is hard to see, run `NO_COLOR=1 tmp/main`, since the characters alone tell every tile apart.

Escape closes the help, the bench or the question of whether to quit. But Escape with `O` or `[` straight after it is read as the start of a special key, since the arrows begin with the same two bytes. So Alt-Shift-O and Alt-[ do nothing, and a key that arrives with them may be lost.

## What's proved
`stet prove` proves these for every map and every move. The proofs stop short of the screen and the keys, and don't rule out a crash.

- Your body is always six panels in one piece, hinged along the edges of a cube. A hinge change that would break it is refused.
- You can roll, shuffle, unfold or curl up exactly when every panel can lie where it would land. So no panel is ever in a wall or a shut gate, your painted face is never in a puddle, and you never fall.
- Dampness, gates and hinge changes follow the rules above. Items are only gained by touching them, and only a hinge change uses tape.
- A refused move costs nothing, and undo exactly takes back any other move or a restart.
- Changing place never loses an unfinished game that has anything to undo, or a tick on the map. Going back gives you the game and history that you left at the exit, and is only refused if there's no such exit or a new game there would be lost.
- Asking for a nudge changes no game, and the answer agrees with a chart of the fewest moves from each position. That the chart is right is only tested. A move that a nudge names is never refused, which is checked on every call by trying it first.

## What's only tested
`stet test --scripts` runs the tests.

- That no two panels overlap, and that the flat shape folds back into the same cube, is checked for all 384 ways to hinge a cube, in all 24 poses.
- Winning, earning a tick and the reason that a refusal gives have examples. The moves are also compared with a separate model of the rules, in random games.
- Every place is played to the end with its sequin. A search shows that each needs what its hint says, though for the water jar's circle it only tries rolling.
- The chart, and so every nudge's count and every par, is checked at each position that can be reached. The last place has 11 million, so it's left to slow/counts.stet, which is run by hand. A first nudge there takes about a second, which is only measured.
- What the screen says of your body is read back and compared with the model. What can be seen with eight colors is checked against a table of what tmux 3.3a does, and through a real tmux if there is one.
- The keys, the messages, the help and the map are tested by typing keys and reading the screen. That includes that a cube waits at the exit, and that doing what a refused `b` says gets you back.
