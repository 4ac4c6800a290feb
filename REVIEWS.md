# Reviews

## 2027-01-09, at 92915c8
Two small bugs, both in reading keys. I found none in the rules, undo, nudges or going back. Below, `_` is Space, and winning the cutting mat means entering it and typing `sd_1dwwwwddssddw_1s_1saaa`.

### Bugs
1. **Backspace doesn't undo on a terminal that sends it as Ctrl-H.** On a terminal whose Backspace sends byte 8 (`stty erase ^H`), enter the cutting mat, type `s` and press Backspace. It should be "Moves: 0", since README.md gives "`u` or Backspace" for undo. It stays at "Moves: 1", with no message. `u` works, and so does a Backspace that sends byte 127.
2. **Escape is lost if `O` or `[` follows at once.** Enter a place, press `?`, and then Alt-Shift-O, which sends Escape and `O` together. The help should close, since NOTES.md says that Escape is always a key of its own, and that Alt with a letter acts as Escape and then that letter. It's still open a second later. `[` does the same, and a `d` that arrives with either is lost too. Arrow keys begin with those same bytes, so it may be the note that should change.

### For the owner to decide
These are as README.md or NOTES.md describes them, but could hurt a player.
- **One move in the exit's place blocks `b`.** Win the cutting mat, type `m`, Enter and `d`, and go by the map to the button tin. `b` is refused, though the ticket says that the exit is there "however many moves I make or places I visit". The player has to undo the whole new game by hand, and a restart doesn't do, so the refusal doesn't let them have both. It also says "Undo all of that game first" without saying to go there first: after `dsb` in the button tin, `uu` undoes the tin's moves, there's no redo, and `b` is still refused. This is the open question in NOTES.md.
- **Ctrl-C doesn't ask, and nothing is saved.** Win the cutting mat and press Ctrl-C. It exits with 130, and the game and its tick are gone.

### What I tried
All of it was on the built program, on a terminal.
- About 100,000 random keys through all eight places, with the screen compared after each to a model that I wrote for this review. They included 480 wins, 427 returns by `b` and 367 refusals for a new game, along with restarts, the bench, the map, the help and the question of whether to quit.
- In the first six places, every nudge in that play and both pars were compared with a plain search of that model, including the move named in a tie. In the last two I only followed nudges, and their counts fell by one each move and ended at the exit.
- Going back twice, after restarting a new game, after winning the same place again, and after undoing that second win.
- A dead end 30,003 moves deep in the last place. The first nudge took 1.4 s, the next keys under 10 ms each, and the program 80 MB.
- Escape with 25 kinds of key straight after it, bad UTF-8, a paste, the mouse, and resizing six screens between 0 by 0 and 1,000 by 500.
