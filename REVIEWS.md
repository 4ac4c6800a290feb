# Reviews

## 2027-01-09, at 92915c8
Two small bugs, both in reading keys. I found none in the rules, undo, nudges or going back. Below, `_` is Space, and winning the cutting mat means entering it and typing `sd_1dwwwwddssddw_1s_1saaa`.

### Bugs
1. **Backspace doesn't undo on a terminal that sends it as Ctrl-H.** On a terminal whose Backspace sends byte 8 (`stty erase ^H`), enter the cutting mat, type `s` and press Backspace. It should be "Moves: 0", since README.md gives "`u` or Backspace" for undo. It stays at "Moves: 1", with no message. `u` works, and so does a Backspace that sends byte 127.
2. **Escape is lost if `O` or `[` follows at once.** Enter a place, press `?`, and then Alt-Shift-O, which sends Escape and `O` together. The help should close, since NOTES.md says that Escape is always a key of its own, and that Alt with a letter acts as Escape and then that letter. It's still open a second later. `[` does the same, and a `d` that arrives with either is lost too. Arrow keys begin with those same bytes, so it may be the note that should change.

### For the owner to decide
These are as README.md or NOTES.md describes them, but could hurt a player.
- **One move in the exit's place blocks `b`.** Win the cutting mat, type `m`, Enter and `d`, and go by the map to the button tin. `b` is refused, though the ticket says that the exit is there "however many moves I make or places I visit". The player has to undo the whole new game by hand, and a restart doesn't do, so the refusal doesn't let them have both. It also says "Undo all of that game first" without saying to go there first: after `dsb` in the button tin, `uu` undoes the tin's moves, there's no redo, and `b` is still refused. This is the open question in NOTES.md.
- **Ctrl-C doesn't ask, and nothing is saved.** Win the cutting mat and press Ctrl-C. It exits with 130, and the game and its tick are gone.

### What I tried
All of it was on the built program, on a terminal.
- About 100,000 random keys through all eight places, with the screen compared after each to a model that I wrote for this review. They included 480 wins, 427 returns by `b` and 367 refusals for a new game, along with restarts, the bench, the map, the help and the question of whether to quit.
- In the first six places, every nudge in that play and both pars were compared with a plain search of that model, including the move named in a tie. In the last two I only followed nudges, and their counts fell by one each move and ended at the exit.
- Going back twice, after restarting a new game, after winning the same place again, and after undoing that second win.
- A dead end 30,003 moves deep in the last place. The first nudge took 1.4 s, the next keys under 10 ms each, and the program 80 MB.
- Escape with 25 kinds of key straight after it, bad UTF-8, a paste, the mouse, and resizing six screens between 0 by 0 and 1,000 by 500.

## 2027-01-09, at 54d82ac
A second look at the same code, where the review above didn't go. I found one bug, in the colors. That review's two bugs and its points for the owner still stand.

### Bugs
1. **On a terminal with eight colors, walls and gaps look just like the floor.** Run the game in tmux, with its default settings, on a terminal that has eight colors: `env -u COLORTERM TERM=linux tmux -u -f /dev/null new tmp/main`. Enter the cutting mat. Every tile should show, by rule 11 in NOTES.md: "Every tile and panel can be seen, however few colors my terminal has." But all 12 rulers and 13 of the 18 books are black on black, and the floor is black too. Type `ssss`, and the last roll is refused with "There's no room for panel 6.", at a tile that looks empty.
   - Every place has hidden walls. Every gap is hidden in the same way, including all 42 at the table's edge. Puddles lose their `~~`, but are still blue.
   - It also happens if the game itself is given `TERM=linux` inside that tmux. Then the gaps show, but every ruler and most books are still black on black. The exit is a blank green tile, on which "EXIT" can't be read, and the sponge is a blank yellow one.
   - I read the colors from what tmux sent to the terminal. I had no Linux console to try, but `man console_codes` says that it has only eight background colors too.
   - With `NO_COLOR=1` every tile shows. README.md only says that 16, 256 and all colors are tested, and I found nothing hidden with those.

### What I tried
Apart from the search of the water jar, all of it was on the built program, on a terminal.
- Nudges in the last two places, against a full search that I wrote for this review, of 436,792 and 11,049,380 positions. At 1,500 random positions in each, `n` and `N` gave the same count, named move and number of undos. For `n`, 685 of those were dead ends. All four pars agree.
- The water jar's circle, which is only tested for rolling. Even with unfolding and shuffling, my search found no way out that never comes back to a tile.
- The colors in every place and the help, with seven values of `TERM`, `NO_COLOR` and `LANG=C`.
- The ×s at 96 positions, each at eight random sizes from 24 by 10 to 90 by 28. They always marked the same panels as at 80 by 24. I also read the map, the help and the question of whether to quit at four small sizes.
- Ctrl-Z and `fg`, with a resize between them and during a search. SIGTERM, SIGHUP, SIGINT and SIGQUIT, both idle and during a search, each of which put the terminal back. Closing the terminal, and redirecting the input or output.
- 6,000 arrow keys typed during a search, none of which was lost. Arrows that arrive in two pieces, which work 40 ms apart and count as Escape at 60 ms. The keypad's Enter, and the mouse and paging keys on the map.
- Asking in the last place and the sewing drawer by turns, 12 times. The last place's answer took 1.0 to 1.3 s, and memory leveled off at about 100 MB. An idle game uses no processor time.
