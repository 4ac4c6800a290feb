# Notes

## Rules that must always hold
1. My body is always six connected panels that fold into a true cube.
2. A hinge change that would break my body is refused.
3. I unfold only when every panel has room, and no panel of mine is ever inside a wall or a shut gate.
4. Paint and dampness stay with their own panels, however I roll, fold or move my hinges.
5. My painted face never touches a puddle.
6. A refused move costs me nothing, and any other move or a restart can be undone.
7. Every place can be finished, and needs what its hint says it needs.
8. A panel of mine that's over a gap is dry, and hinged to one on firm ground.
9. My tape never goes below none, and no move shuts an open gate.
10. What the screen says of my body is true, and it only offers ways to curl up that work. At the exit nothing is marked as blocked. Anywhere else, while I'm a cube, a panel has a × exactly when I can't unfold.
11. Every tile and panel can be seen, however few colors my terminal has.
12. Going to another place never loses or changes an unfinished game or its undo history, and nothing that I do in one place changes another.

## Other rules
- The craft room is a series of places, all open from the start. Nothing is saved when the program ends.
- A place's game starts curled up, dry, hinged as a cross, with the painted face on top and no tools.
- A move that would put the painted face in a puddle is refused, as one into a wall is.
- A flat body shuffles a tile at a time, without turning.
- The exit only takes a cube. Lying flat across it does nothing. A cube that's there can't move until the player goes on, undoes or restarts.
- While the cube is at the exit, the room has no landing numbers, and its border is plain, with just the place's name. The sidebar is titled "At the exit", and lists only damp panels, belongings and moves. Undo or restart brings the marks back.
- The key bar says "space unfold" for a cube, even one with a ×, and "space curl up" for a flat body. Where a gap stops Space from curling it up, the bar leaves Space out, and pressing it says why it's refused.
- The sidebar's rolls and flat shape show what the cube would do if nothing were in its way.
- "Press h to move a hinge" is only said if the last tool that's needed is picked up as a cube.
- Any panel that touches an item picks it up. Scissors last for the whole place.
- A gate has to be open before a panel moves into it, so one move can't both open it and enter it.
- A damp panel can be cut loose, and can hold up a dry one that's over a gap.
- If the screen is too narrow for both, the ×s on the room's border take the place of its name.
- Wasting tape can leave a place with no way out, and the game doesn't say so. Undo and restart always work, and a restart can itself be undone.
- Until the program ends, entering a place gives back the game that was left there, with its whole undo history. That goes for choosing it on the map, and for going on from the exit before it.
- A place that was left with the cube at its exit begins afresh, with nothing to undo, even if it's entered again straight from the map.
- No refusal follows the player from one place to another.
- The map takes `w` and `s` just as it takes the up and down arrows.
- Under 80 columns, the help begins with the place's whole hint.
- A finished place and its sequin stay ticked on the map until the program ends, even if the last move is undone.
- Quitting asks first if any place is finished or has something to undo. Ctrl-C doesn't ask, and exits with 130.
