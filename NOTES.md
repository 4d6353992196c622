# Notes

## Open questions
SPEC.md is a short brief. These are the readings that the game takes.

- **What is a center?** Any cell that touches no bare rock, even if a rival is what closes it in. If only cells inside their own colony crumbled, the hole would always be walled off, and nobody else could colonize it.
- **What happens to the savings of a colony that crumbles away entirely?** None does: its youngest cell survives and keeps them.
- **What happens when a player's own colonies meet?** They fuse, and pool their savings.
- **Which face pays for an edge that lies between two faces?** The one that the lichen is on.
- **Should games outlast the server?** They don't. A game is one sitting, and is kept in memory.

## Rules that must always hold
1. My colony earns only from its own edges that touch bare rock.
2. A neighbor across an edge of the boulder counts exactly like a neighbor on the same face.
3. When my colonies break apart or fuse, I neither gain nor lose any saved growth.
4. No colony spends more than it has.
5. A contested cell goes to whoever pushed hardest, never to whoever typed first.
6. I lose a cell only when it's old and touches no bare rock, and then anyone may colonize it.
7. Nobody else can see or change my plan.
