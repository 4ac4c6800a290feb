# Notes

## Open questions
The spec is a short brief. These are the readings that the owner is most likely to want changed.

- **Does the painted face get spoiled in a puddle, or stay out of it?** It stays out: the move is refused, as one into a wall is.
- **Can the armadillo move while it's flat?** Yes, since the spec calls it too wide for *most* passages. It shuffles a tile at a time, without turning.
- **What does dampness do?** The spec only says that it stays with its panel. Here a damp panel can't hang over a gap or take tape until it has dried.
- **Is the craft room one map?** It's a series of places, each with its own starting body and supplies, so that each can be shown to have a way out. Nothing is saved, so every place is open from the start.

## Rules that must always hold
1. My body is always six connected panels that fold into a true cube.
2. A hinge change that would break my body is refused.
3. I unfold only when every panel has room, and no panel of mine is ever inside a wall or a shut gate.
4. Paint and dampness stay with their own panels, however I roll, fold or move my hinges.
5. My painted face never touches a puddle.
6. A refused move costs me nothing, and any other move can be undone.
7. Every place can be finished.
