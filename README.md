# The Cardboard Armadillo

A puzzle game for the terminal. You're six cardboard panels, loose in a craft room. Curl into a cube to roll through narrow passages, and unfold to bridge gaps and press several buttons together. The face that you stop on decides how you unfold. Find scissors and tape to move your hinges, and keep your painted face out of the puddles.

There are eight places to get through, each with a sequin to find.

## Playing

    stet build
    tmp/main

It's best on a color terminal of at least 80 by 24. On a smaller one the room scrolls.

| Key | What it does |
|-|-|
| Arrows, or `w` `a` `s` `d` | Roll as a cube, or shuffle when flat |
| Space | Unfold, or curl up again |
| `1` to `6` | Curl up on that panel, which is how you cross a gap |
| `h` | Move a hinge: the arrows choose what to cut and tape, and Enter does it |
| `u` or Backspace, `r` | Undo, restart this place |
| `m`, `?`, `q` | Map, help, quit |

The panels are numbered like a die, and panel 1 is the painted face. While you're a cube, the numbers on the floor show where each panel would land, with a red × on any that can't. If that tile is outside the room or scrolled out of sight, the room's border turns red and carries the ×.

- A panel can hang over a gap if it's dry and hinged to a panel on firm ground.
- A puddle makes the panel that touches it damp, and a sponge dries it.
- Moving a hinge takes scissors, a strip of tape, a curled body and two dry panels to tape.
- A gate opens for good when all of its buttons are pressed at once.

## What's proved
- The body always has five hinges, each on an edge of the cube, which hold all six panels in one piece. A hinge change that would break that is refused.
- Unfolding lays down each of the six panels exactly once, and leaves the bottom one where it is. It's never refused when all six would land on plain floor.
- No panel that's on the ground is ever in clutter or a shut gate, and at least one is always on firm ground.
- The painted face is never in a puddle, and never damp.
- A panel gets damp only by touching a puddle itself, and dries only by touching a sponge.
- A refused move leaves the game as it was, and undo restores it exactly as it was before the last move.

## What's only tested
- *Where* the panels land. All 384 ways to hinge a cube, in all 24 poses, are checked against a model that folds the flat shape up in space.
- Rolling, shuffling, bridging, gates, items and which other moves are allowed, by examples and by random games against a separate model.
- That every place can be finished with its sequin, by playing each from the keyboard.
- The screen and the keys.

The maps are checked as each place is entered.
