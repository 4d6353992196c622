# Notes

## Open questions
SPEC.md is a short brief. These are the readings that the game takes.

- **What is a center?** Any cell that touches no bare rock, even if a rival is what closes it in. If only cells inside their own colony crumbled, the hole would always be walled off, and nobody else could colonize it.
- **What happens to the savings of a colony that crumbles away entirely?** None does: its youngest cell survives and keeps them.
- **What happens when a player's own colonies meet?** They fuse, and pool their savings.
- **Which face pays for an edge that lies between two faces?** The one that the lichen is on.
- **Should games outlast the server?** They don't. A game is one sitting, and is kept in memory.
- **Should an absent player hold up the game for longer?** They're waited for until one turn's time after they went. Then a rival can play out the whole century in a second, even if they had used up that time themselves. Waiting out every decade's clock would suit slow games, but make quick ones drag.
- **Should a move name its decade?** It doesn't, so one that arrives just after the clock runs out counts for the next. A late `rest` wastes that decade, and a late `grow` goes to renumbered stretches. Naming it would mean more typing.
- **Should a player who was away be told what they missed?** They get the boulder as it stands, but not past contests, nor the result if the game has ended. That would mean keeping finished games.
- **Should games be private?** They aren't. A stranger can join one that's gathering, fill it with bots or start it, and anyone who can watch the network can read plans and keys. A password and TLS would prevent that, but `nc` can't speak TLS.
- **May a `grow` name a stretch twice?** The last amount stands, but each has to be affordable when it's reached. So with 12 to spend, `grow 1=12 2=6 1=6` is refused. It could refuse every repeat, or look only at the last.

## Rules that must always hold
1. My colony earns only from its own edges that touch bare rock.
2. A neighbor across an edge of the boulder counts exactly like a neighbor on the same face.
3. When my colonies break apart or fuse, I neither gain nor lose any saved growth.
4. No colony spends more than it has.
5. A contested cell goes to whoever pushed hardest, never to whoever typed first.
6. I lose a cell only when it's old and touches no bare rock, and then anyone may colonize it.
7. Nobody else can see or change my plan.
8. Nobody else can flood my screen, or get me disconnected.
9. If I'm cut off from a game that I made, a flood of games from another address doesn't cost me it.

## Other rules
- Each face is 6 cells by 6. Top, west and south are sunny, and the others are damp.
- Each player starts with one sunny spore and two damp ones, a decade old, scattered at random and well apart.
- A stretch is an unbroken run of at most four cells, and at most a quarter of its colony's rim, rounded up. Stretches are numbered afresh each decade.
- A cell beside two of a player's colonies is in a stretch of each. The map shows the lower number, and their pushes add up.
- Growth that doesn't divide evenly over a stretch goes to its first cells. Savings that don't divide evenly go to the largest piece.
- A tie for the largest piece or the youngest cell goes by face (top, west, south, east, north, under), then row, then column.
- Players with equal areas share the win.
- Anyone may join a game that hasn't begun, and anyone in it may add a bot or start it.
- A game announces 20 comings and goings at once, and after that one every 10 seconds. The others aren't told of any more than that.
- `done` is refused if nothing is planned though something could be, so that a late or repeated one doesn't waste a decade. A plan can still be changed after `done`, until the decade passes, and `rest` then takes it back.
- Everyone sees who is done, and after a decade, how hard each player pushed into each contested cell.
- When time runs out, plans are carried out as they stand.
- A player who quits or is cut off in a game keeps their seat, and their colonies save their growth. The others wait for them until one turn's time after they went. Before the start, they lose the seat.
- After `leave`, a bot plays that player's lichen, and their key no longer works. A game with only bots is dropped.
- A game with nobody connected goes on by the clock. Once 1,000 games are deserted, a new game replaces one of them: of those made from the address that made the most, the one that has been deserted longest.
- If a fault in the server stops the clock from ending a decade, that game ends with no winner, and its players are told. Other games go on.
- Commands and names ignore case. A name is 1 to 16 letters or digits.
- A connection is closed for a line over 1,024 bytes, silence for an hour or three turns (whichever is longer), or falling 64 KB behind. A mistyped command or key is only refused.
