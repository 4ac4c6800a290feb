# Notes

## Open questions
None.

## Rules that must always hold
1. My body is always six connected panels that fold into a true cube, and a hinge change that would break it is refused.
2. I unfold only when every panel has room, and no panel of mine is ever inside a wall or a shut gate.
3. Paint and dampness stay with their own panels, however I roll, fold or move my hinges.
4. My painted face never touches a puddle. A move that would put it in one is refused.
5. A panel of mine that's over a gap is dry, and hinged to one on firm ground.
6. My tape never goes below none, and no move shuts an open gate.
7. A refused move costs me nothing, and any other move or a restart can be undone.
8. Every place can be finished, and needs what its hint says it needs.
9. What the screen says of my body is true, and it only offers ways to curl up that work. At the exit nothing is marked as blocked. Anywhere else, while I'm a cube, a panel has a × exactly when I can't unfold.
10. Every tile, panel and mark can be seen with eight colors, as it can with 16, 256, all or none. README.md says which setups with eight that's known for.
11. Going to another place, whether by the map, from an exit or by `b`, never loses or changes an unfinished game or its undo history. Nothing that I do in one place changes another.
12. A move that a nudge names is never refused, and following the nudges gets me out in exactly the number of moves that I was told. No way is shorter, and I'm told that there's no way out exactly when there is none.
13. Asking for a nudge never changes my game, my undo history or my ticks.
14. When `b` takes me back, that game and its whole undo history are exactly as I left them at the exit. Going back isn't a move, and changes no tick.
15. When `b` is refused for a new game, pressing `u` where it says, exactly as often as it says, lets me go back. One press fewer doesn't.

## Other rules
Moves and tools:
- A place's game starts curled up, dry, hinged as a cross, with the painted face on top and no tools.
- Any panel that touches an item picks it up. Scissors last for the whole place.
- A gate has to be open before a panel moves into it, so one move can't both open it and enter it.
- A damp panel can be cut loose, and can hold up a dry one that's over a gap.
- Wasting tape can leave a place with no way out, and the game only says so if it's asked.

Exits and places:
- Lying flat across the exit does nothing. A cube that's there can't move until the player goes on, undoes or restarts. Meanwhile the room has no landing marks, its border has just the place's name, and the sidebar, titled "At the exit", lists only damp panels, belongings and moves.
- A win's par is the fewest moves with the sequin if that's carried.
- A place that was left at its exit begins afresh, with nothing to undo, even if it's entered again straight from the map. No refusal follows the player from one place to another.
- A finished place and its sequin stay ticked on the map, even if the last move is undone.
- An exit is left by Enter or by choosing a place on the map, but not by undoing or restarting there. Only the last is remembered, and `b` uses it up until it's left again. With none, `b` says "There's no exit to go back to."
- A new game in that exit's place blocks `b` from every place, even if it only has a restart to undo, and the exit stays remembered. There it says "This place has a new game, which going back would lose. Press u 3 times first." Elsewhere it says "The cutting mat has a new game, which going back would lose. Go there by the map, and press u 3 times first." The number counts restarts too, and one is "once".

Nudges:
- A nudge counts moves as "Moves" does, and `N` counts them whether or not the sequin is carried yet. One is "1 move", there and in a win. Changing between `n` and `N` begins again with the count.
- With no way out, a nudge gives the fewest presses of `u` that reach a position with one. Further presses keep that there, as they do a named move.
- Where moves tie, a nudge names the first of up, right, down, left, unfold, curling up on panels 1 to 6, and hinge changes in the bench's order, by cut and then by tape.
- An answer takes the place of the message under the room, and a refusal that it replaces doesn't come back. It goes at a move, a refusal, undo, restart or `b`, and when the bench, the map or the help opens. It stays through the question of whether to quit.
- The bench opens with the first cut and the first tape chosen, unless a nudge is naming a hinge change, when it opens with that.
- An answer comes within a second in the first seven places, and within three in the last, however long the game. Keys typed meanwhile aren't lost, and nothing else waits for a search.

The keys and the screen:
- `b`, `n` and `N` do nothing at an exit, on the bench, on the map or in the help. At the question of whether to quit, `n` only means stay, and the other two do nothing.
- Quitting asks first if any place is finished or has something to undo. Ctrl-C doesn't ask, and exits with 130.
- Backspace is the same key on every screen, whether it's sent as byte 127 or as byte 8, which is Ctrl-H.
- Escape with any letter but `O` after it is a key of its own, however soon that follows. So Alt with such a letter acts as Escape and then that letter.
- The key bar says "space unfold" for a cube, even one with a ×, and "space curl up" for a flat body. Where a gap stops Space from curling it up, the bar leaves Space out, and pressing it says why it's refused.
- The key bar has "n nudge" wherever `n` asks, leaves `b` to the help, and is one line at 80 columns. The help fits 80 by 24.
- The sidebar's rolls and flat shape show what the cube would do if nothing were in its way.
- "Press h to move a hinge" is only said if the last tool that's needed is picked up as a cube.
- If the screen is too narrow for both, the ×s on the room's border take the place of its name.
