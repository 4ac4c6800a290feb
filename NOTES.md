# Notes

## Open questions
None.

## Rules that must always hold
1. My body is always six connected panels that fold into a true cube.
2. A hinge change that would break my body is refused.
3. I unfold only when every panel has room, and no panel of mine is ever inside a wall or a shut gate.
4. Paint and dampness stay with their own panels, however I roll, fold or move my hinges.
5. My painted face never touches a puddle.
6. A refused move costs me nothing, and any other move or a restart can be undone.
7. Every place can be finished, and needs what its hint says it needs.
8. A panel of mine that's over a gap is dry, and hinged to one on firm ground.
9. My tape never goes below none, and no move shuts an open gate.
10. What the screen says of my body is true, and it only offers ways to curl up that work. At the exit nothing is marked as blocked. Anywhere else, while I'm a cube, a panel has a × exactly when I can't unfold.
11. Every tile, panel and mark can be seen with eight colors, as it can with 16, 256, all or none. README.md says which setups with eight that's known for.
12. Going to another place never loses or changes an unfinished game or its undo history, and nothing that I do in one place changes another.
13. A move that a nudge names is never refused, and following the nudges gets me out in exactly the number of moves that I was told. No way is shorter.
14. I'm told that there's no way out exactly when there is none.
15. Asking for a nudge never changes my game, my undo history or my ticks.
16. When `b` takes me back, that game and its whole undo history are exactly as I left them at the exit.
17. Going back isn't a move, and changes no tick.
18. When `b` is refused for a new game, pressing `u` where it says, exactly as often as it says, lets me go back. One press fewer doesn't.

## Other rules
- The craft room is a series of places, all open from the start. Nothing is saved when the program ends.
- A place's game starts curled up, dry, hinged as a cross, with the painted face on top and no tools.
- A move that would put the painted face in a puddle is refused, as one into a wall is.
- A flat body shuffles a tile at a time, without turning.
- The exit only takes a cube. Lying flat across it does nothing. A cube that's there can't move until the player goes on, undoes or restarts.
- While the cube is at the exit, the room has no landing numbers, and its border is plain, with just the place's name. The sidebar is titled "At the exit", and lists only damp panels, belongings and moves. Undo or restart brings the marks back.
- The key bar says "space unfold" for a cube, even one with a ×, and "space curl up" for a flat body. Where a gap stops Space from curling it up, the bar leaves Space out, and pressing it says why it's refused.
- The sidebar's rolls and flat shape show what the cube would do if nothing were in its way.
- "Press h to move a hinge" is only said if the last tool that's needed is picked up as a cube.
- Any panel that touches an item picks it up. Scissors last for the whole place.
- A gate has to be open before a panel moves into it, so one move can't both open it and enter it.
- A damp panel can be cut loose, and can hold up a dry one that's over a gap.
- If the screen is too narrow for both, the ×s on the room's border take the place of its name.
- Wasting tape can leave a place with no way out, and the game only says so if it's asked. Undo and restart always work, and a restart can itself be undone.
- Until the program ends, entering a place gives back the game that was left there, with its whole undo history. That goes for choosing it on the map, and for going on from the exit before it.
- A place that was left with the cube at its exit begins afresh, with nothing to undo, even if it's entered again straight from the map. Only `b` brings the finished game back.
- In play, `b` goes to the exit that was last left, by Enter or by choosing a place on the map, and keeps the game that it's pressed in. Undoing or restarting at an exit isn't leaving it.
- Only the last exit is remembered. Going back uses it up, and leaving it again remembers it again. With none, `b` is refused with "There's no exit to go back to."
- While that exit's place has a new game with anything to undo, even a restart, `b` is refused, from that place and any other, and never offers to give that game up. The exit stays remembered.
- In that place, the refusal is "This place has a new game, which going back would lose. Press u 3 times first." From another, it's "The cutting mat has a new game, which going back would lose. Go there by the map, and press u 3 times first." The number counts restarts too, and one is "once".
- `b` does nothing at an exit, on the bench, on the map, in the help or at the question of whether to quit. The help explains it, and the key bar leaves it out.
- No refusal follows the player from one place to another.
- The map takes `w` and `s` just as it takes the up and down arrows.
- Under 80 columns, the help begins with the place's whole hint.
- A finished place and its sequin stay ticked on the map until the program ends, even if the last move is undone.
- Quitting asks first if any place is finished or has something to undo. Ctrl-C doesn't ask, and exits with 130.
- `n` gives the fewest moves to the exit, counted as "Moves" counts them, and `N` the fewest with the sequin, whether or not it's carried yet. The same key again names the first move, and further presses keep it there. Changing keys begins again with the count.
- Where moves tie, a nudge names the first of up, right, down, left, unfold, curling up on panels 1 to 6, and hinge changes in the bench's order, by cut and then by tape.
- With no way out, a nudge gives the fewest presses of `u` that reach a position with one, and further presses keep that there.
- An answer takes the place of the message under the room, and a refusal that it replaces doesn't come back. It goes at a move, a refusal, undo, restart or `b`, and when the bench, the map or the help opens. It stays through the question of whether to quit, where `n` only means stay.
- `n` and `N` do nothing at the exit, on the bench, on the map or in the help. The key bar has "n nudge" wherever `n` asks, and is one line at 80 columns. The help fits 80 by 24.
- While a hinge change is named, the bench opens with it chosen. At any other time it opens with the first cut and the first tape.
- A win gives par, the fewest moves from the place's start, or the fewest with the sequin if that's carried. One move is "1 move", there and in a nudge.
- An answer comes within a second in the first seven places, and within three in the last, however long the game. Keys typed meanwhile aren't lost, and nothing else waits for a search.
- Backspace is the same key on every screen, whether it's sent as byte 127 or as byte 8, which is Ctrl-H.
- Escape with `O` or `[` straight after it is read as the start of a special key, such as an arrow. With any other letter it's a key of its own, however soon that follows. So Alt with such a letter, which a terminal sends in the same way, acts as Escape and then that letter.
