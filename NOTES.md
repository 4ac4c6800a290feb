# Notes

## Open questions
The spec is a short brief. These are the readings that the owner is most likely to want changed.

- **Does the painted face get spoiled in a puddle, or stay out of it?** It stays out: the move is refused, as one into a wall is.
- **Can the armadillo move while it's flat?** Yes, since the spec calls it too wide for *most* passages. It shuffles a tile at a time, without turning.
- **What does dampness do?** The spec only says that it stays with its panel. Here a damp panel can't hang over a gap or take tape until it has dried.
- **Is the craft room one map?** It's a series of places, each with its own starting body and supplies, so that each can be shown to have a way out. Nothing is saved, so every place is open from the start.
- **Should the landing marks go away at the exit?** They stay, so a win often has a red border, and the sidebar still shows a shape though Space does nothing there.
- **Should choosing another place on the map ask first, as quitting does?** It doesn't, and the game that it drops can't be had back.
- **Does it have to be fully usable below 80 by 24?** It plays there, but the end of a hint can't be read, and the sidebar's list of tools may not show.
- **Should the game say when wasted tape has left no way out?** It doesn't.

## Rules that must always hold
1. My body is always six connected panels that fold into a true cube.
2. A hinge change that would break my body is refused.
3. I unfold only when every panel has room, and no panel of mine is ever inside a wall or a shut gate.
4. Paint and dampness stay with their own panels, however I roll, fold or move my hinges.
5. My painted face never touches a puddle.
6. A refused move costs me nothing, and any other move or a restart can be undone.
7. Every place can be finished, and needs what its hint says it needs.
8. A panel of mine that's over a gap is dry, and hinged to one on firm ground.
9. My tape never goes below none, and no move shuts an open gate.
10. What the screen says of my body is true, and it only offers ways to curl up that work. While I'm a cube and not yet at the exit, a panel has a × exactly when I can't unfold.
11. Every tile and panel can be seen, however few colors my terminal has.

## Other rules
- Every place starts afresh: curled up, dry, hinged as a cross, with the painted face on top and no tools.
- The exit only takes a cube. Lying flat across it does nothing. A cube that's there can't move until the player goes on, undoes or restarts.
- The sidebar's rolls and flat shape show what the cube would do if nothing were in its way.
- "Press h to move a hinge" is only said if the last tool that's needed is picked up as a cube.
- Any panel that touches an item picks it up. Scissors last for the whole place.
- A gate has to be open before a panel moves into it, so one move can't both open it and enter it.
- A damp panel can be cut loose, and can hold up a dry one that's over a gap.
- If the screen is too narrow for both, the ×s on the room's border take the place of its name.
- Wasting tape can leave a place with no way out. Undo and restart always work, and a restart can itself be undone.
- Looking at the map keeps the game in progress. Entering another place drops it, with its undo history. So does entering the same one from its exit.
- A finished place and its sequin stay ticked on the map until the program ends, even if the last move is undone.
- Quitting asks first once there's progress to lose. Ctrl-C doesn't ask, and exits with 130.
