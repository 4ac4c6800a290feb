# The Cardboard Armadillo

A puzzle game for the terminal. You're six cardboard panels, loose in a craft room. Curl into a cube to roll through narrow passages, and unfold to bridge gaps and press several buttons together. The face that you stop on decides how you unfold. Find scissors and tape to move your hinges, and keep your painted face out of the puddles.

There are eight places to get through, each with a sequin to find. Each keeps your unfinished game until you quit, so you can try another and come back. If you're stuck, ask for a nudge. A win tells you par, the fewest moves that it could have taken. If you go on and then see that you've missed par or the sequin, you can go back to that exit and undo from there.

## Playing

    stet build
    tmp/main

It's best on a color terminal of at least 80 by 24. On a smaller one the room scrolls, and the hint and the sidebar may be cut short or left out. Under 80 columns, the help begins with the whole hint.

It's tested with all colors, 256, 16 and none, and in two setups with only eight:
- In tmux with its default settings, on a terminal with `TERM=linux` and no `COLORTERM`.
- With the game itself given `TERM=linux`, and each bright color shown as its ordinary one.

The game can't know how every terminal cuts colors down. If anything is hard to see in another setup, run `NO_COLOR=1 tmp/main`, since the characters alone tell every tile apart.

| Key | What it does |
|-|-|
| Arrows, or `w` `a` `s` `d` | Roll as a cube, or shuffle when flat. On the map, up and down or `w` and `s` choose a place |
| Space | Unfold, or curl up again |
| `1` to `6` | Curl up on that panel, if it's on firm ground. That's how you cross a gap |
| `h` | Move a hinge: the arrows choose what to cut and tape, and Enter does it |
| `n`, `N` | Ask how many moves it takes to get out, or out with the sequin. Press it again for the next move. If there's no way, it says how far to undo |
| `u` or Backspace, `r` | Undo, restart this place |
| `b` | Go back to the exit that you last left, with all of that game to undo. While a new game in that place has anything to undo, it's refused, and says where to press `u` and how often |
| `m`, `?`, `q` | Map, help, quit |

Escape closes the help, the bench or the question of whether to quit. But Escape with `O` or `[` straight after it is read as the start of a special key, since the arrows begin with the same two bytes. So Alt-Shift-O and Alt-[ do nothing, and a key that arrives with them may be lost.

The panels are numbered like a die, and panel 1 is the painted face. While you're a cube, the numbers on the floor show where each panel would land, with a red × on any that can't. If that tile is outside the room or scrolled out of sight, the room's border turns red and carries the ×. At the exit nothing is marked.

- A panel can hang over a gap if it's dry and hinged to a panel on firm ground.
- A puddle makes the panel that touches it damp, and a sponge dries it.
- Moving a hinge takes scissors, a strip of tape, a curled body and two dry panels to tape.
- A gate opens for good when all of its buttons are pressed at once.

## What's proved
The proofs are about the rules, and stop short of the screen and the keys. They cover every map and every move, but don't rule out a crash. That a cube at the exit waits there, and can't move or change a hinge, is up to the keys and only tested.

The body:
- It always has five hinges, each on an edge of the cube, which hold all six panels in one piece.
- A hinge change that would break that is refused. Any other is accepted exactly when you're curled up, you have scissors and tape, the hinge to cut is there, and the two panels to tape are dry and not hinged already. It gives the hinges that you asked for, costs one strip of tape and moves nothing else.
- A roll tips the cube over one edge, onto the next tile.
- Unfolding lays down each of the six panels exactly once, and leaves the bottom one where it is. Each of the others lies one roll away from a panel that it's hinged to. Curling up leaves the chosen panel where it is. That no two panels overlap is only tested.
- The painted face is never in a puddle, and never damp.
- A panel gets damp only by touching a puddle itself, and dries only by touching a sponge.

The room:
- No panel that's on the ground is ever in clutter or a shut gate, and at least one is always on firm ground. A panel over a gap is always dry, and hinged to one on firm ground.
- A cube can always roll or unfold, and a flat body shuffle or curl up, unless a panel would land in clutter, in a shut gate or over a gap where it can't hang, or the painted face in a puddle.
- At the exit the game lists no panel as blocked. Anywhere else a panel is listed exactly when it can't land, and unfolding is refused exactly when one is listed. Drawing the × for it is only tested.
- A gate opens exactly when all of its buttons are pressed at once, and no move shuts it again.
- Each panel picks up the item that it lands on, which is then gone from the floor, and there's no other way to get one.
- Tape never goes below none, and only a hinge change uses it. No move loses the scissors or a sequin.

Undo:
- A refused move leaves the game as it was, and undo restores it exactly as it was before the last move.
- A restart puts the place back as it began.
- Every change to the game can be undone, even a restart. The exceptions are entering a place, going back to an exit and undo itself.

Going from place to place:
- Entering a place, from the map or from the exit before it, gives back the unfinished game that you left there, with its whole undo history. A place that's new, or that you left at its exit, begins afresh with nothing to undo.
- Nothing that you do in one place changes the unfinished game of another, except that going back to an exit replaces a game there that has nothing to undo.
- No refusal follows you to another place.
- A place and its sequin never lose their ticks.
- The game reports progress to lose exactly when a place is finished or has something to undo. That `q` then asks first is only tested.

Going back to the last exit:
- Leaving an exit, by going on or from the map, remembers its game and whole undo history. Nothing changes what's remembered but leaving another exit, or going back, which uses it up.
- Going back gives you exactly that game and history, in that place, and changes no tick.
- It never loses or changes an unfinished game that has anything to undo, in any place.
- It's refused exactly when no exit is remembered, or you've begun a new game in that exit's place and it has anything to undo. A refusal changes no game or history, and the exit stays remembered.
- A refusal for a new game gives that game's place, and the number of undos that leave it with nothing to undo. Both are right for as long as the refusal stands. Putting them into words is only tested.

Nudges are read from a chart of the place, which has the fewest moves out from each position. The proofs say that a nudge agrees with the chart. That the chart is right, and so that following nudges is the shortest way out, is only tested.
- Asking changes no game, undo history or tick, in any place.
- A move that a nudge names is never refused, and leaves you one move closer by the chart. That's checked on every call, by trying the move before naming it.
- You're told of a dead end exactly when the chart has no way out. The number of undos that you're given is the fewest after which it has one.
- An answer comes from the chart of the place that you're in. It's only there during play, away from the exit, and it goes when you try a move, undo, restart or try to go back.
- If a hinge change is named, the bench opens with that change chosen.

## What's only tested
- That no two panels overlap, and that the flat shape folds back up into the same cube. All 384 ways to hinge a cube, in all 24 poses, are checked against a model that folds the flat shape up in space.
- What counts as a win, earning a tick, reading the maps and which reason a refusal gives. These have examples, and the moves are also compared with a separate model in random games, in all eight places.
- That every place can be finished with its sequin, by playing each from the keyboard.
- That each place needs what its hint says it does, such as a sponge, a moved hinge or one shape. A search tries every way through that does without it. For the water jar's circle, it only tries rolling.
- That a nudge's count is the fewest moves, that there's a count exactly when there's a way out, and that par is right. The chart is checked against the rules at every position that can be reached, with and without the sequin. test/counts.stet does the first seven places. The last has 11 million positions, so run slow/counts.stet by hand after changing the rules, the chart or that map.
- Which move is named when several tie, by examples, and against a search of the model in two small rooms.
- That doing what a refused `b` says lets you go back, and that one press of `u` fewer doesn't. A test reads each refusal from the screen and obeys it, in random play from every place's exit.
- That keys typed during a search aren't lost. The time that it takes is only measured: the first nudge took about 0.2 s in the sewing drawer, 0.8 to 1.3 s in the last place and under 0.1 s elsewhere. Later ones in the same place need no search, unless you've asked in another since.
- What the screen says of the body: each ×, the cube's eyes and color, the flat panels, the sidebar, the key bar and the bench's preview, and that the exit has no landing marks. They're read back and compared with the model, along every place's walkthrough and in random games. That's at 80 by 24, and for the × at four other sizes too.
- That nothing in a place, on the bench or in the help is drawn in the color of its own background, in each of the color setups above. That's for every tile on every floor, with each kind of panel and mark on it, and in play, using a table of what tmux 3.3a does. test/eight_colors.stet also looks at each place and its help through a real tmux, if there is one. No real Linux console has been tried.
- The keys, the messages, the help and the map screen, by examples.

## What's checked as it runs
A place's map is checked as it's entered, and a bad one causes a panic. So would a nudge whose count no move bears out, a dead end that no undo gets out of, or a named hinge change that the bench doesn't offer.
