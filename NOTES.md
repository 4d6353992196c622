# Notes

## Rules that must always hold
1. My colony earns only from its own edges that touch bare rock.
2. A neighbor across an edge of the boulder counts exactly like a neighbor on the same face.
3. No colony spends more than it has, and when my colonies break apart or fuse, I neither gain nor lose any saved growth.
4. A contested cell goes to whoever pushed hardest, never to whoever typed first.
5. I lose a cell only when it's old and touches no bare rock, and then anyone may colonize it.
6. Nobody else can change my plan or see it, even through a preview.
7. A preview changes nothing, not even what `auto` or a bot does later. If I keep the previewed plan, every cell that I was sure of is mine when the decade ends, and if every rival rests, it ends just as previewed.
8. A move that reaches the server counts, whatever others have said or sent.
9. A move that's refused changes nothing. A mistyped line, however long, is only refused, and costs me neither my seat nor my connection.
10. What I say reaches only my own game, and always under my own name. If I'm shown my line, everyone else who's connected to that game is sent it too, and if I'm refused, nobody is.
11. Talking never changes how a game turns out, except that it may move the moment when someone who isn't responding counts as away.
12. Nobody else can flood my screen, or get me disconnected.
13. If I'm cut off from a game that I made, a flood of games from another address doesn't cost me it.
14. If I'm done when I go, no rival can end the next decade before its time while I'm away.
15. If a rival's network fails, I'm told within 5 minutes.
16. A finished game's key shows that game's result, and opens no seat in any game.

## Other rules
These are the ones that neither SPEC.md nor README.md gives.

### The boulder
- Each player starts with one sunny spore and two damp ones, a decade old, scattered at random and well apart.
- A stretch is an unbroken run of at most four cells, and at most a quarter of its colony's rim, rounded up. Stretches are numbered afresh each decade.
- A cell beside two of a player's colonies is in a stretch of each. The map shows the lower number, and their pushes add up.
- Growth that doesn't divide evenly over a stretch goes to its first cells.
- A tie for the largest piece or the youngest cell goes by face (top, west, south, east, north, under), then row, then column.

### Planning
- A `grow` that repeats a stretch is refused with the first number that comes a second time. That refusal comes before those about a stretch's existence or amount, and after all the others.
- `done` is refused if nothing is planned though something could be, so that a late or repeated one doesn't waste a decade. A plan can still be changed after `done`, until the decade passes, and `rest` then takes it back.
- `preview` works whenever `plan` does, and is otherwise refused as `plan` is. A trial's orders are refused as `grow`'s would be outside a pause.
- A preview lists no colonies in decade 10. Even with 100 stretches, it answers within about 50 ms.

### The clock
- The clock may be late in ending a decade. That's up to a second on a quiet server, and 3.5 seconds was measured with 14,000 games.
- A move that gets in before a late clock counts for the old decade, and ends it. `plan` does that too, but `preview` and `say` never do.
- The pause follows any decade that passes at or after its deadline, and adds no time to the next. A `grow` that can't be read gets its usual refusal even then.
- If a fault in the server stops the clock from ending a decade, that game has no winner, and its players are told. Other games go on.

### Talk and notices
- A tab isn't a space, so one anywhere after `say` is refused.
- Lines that nobody else is connected to hear don't count toward the limit on talk. Resuming or rejoining doesn't renew a game's four shares of talk, so a newcomer may get one that's been used.
- A game announces 20 comings and goings at once, and after that one every 10 seconds. The others aren't told of any more than that, except when a player stops responding or starts again.

### Seats, games and results
- A player who's disconnected before the start loses their seat. After it, their colonies save their growth while they're gone.
- A player who has stopped responding is sent the notice that they're away too. If their connection then ends, the wait goes on from when they were first away. Before the start, they keep the seat until it ends, and anyone who joins is told that they're away.
- After `leave`, a bot plays that player's lichen, and their key no longer works. A game with only bots is dropped.
- `games` ends by saying how many it left out, and those can still be joined.
- A game whose players are all away goes on by the clock. It's deserted if none of them is connected. Once 1,000 games are deserted, a new game replaces one of them: of those made from the address that made the most, the one that has been deserted longest.
- `resume` shows a result even if a new game has that name. It tells nobody else, and is refused to someone who's seated. A game that was dropped, or ended by a fault, has no result.
- Results are counted apart from deserted games. The one that gives way is among the 1,000 that were already kept, and if addresses tie for the most, it's the one that ended first among them all.

### Lines and connections
- Commands and names ignore case. A name is 1 to 16 letters or digits.
- A `join` or `resume` with too few or too many words is told what to give, and a command that takes no words says so. Those refusals come before any other, unless the line is too long.
- A line over 1,024 bytes, not counting its LF or CR LF, is refused once it has ended, even if it's blank. If its first four bytes are `say` and a space, it's refused as any long `say` is.
- A connection that begins with an HTTP request is closed, so that a web page can't send commands.
- A connection is closed for silence for an hour or three turns, whichever is longer.
- The answers to a player's own commands count toward falling 64 KB behind. If a burst of those puts them 32 KB behind within a second, the rest of the burst waits until they've read some, or that second is up.
- Every whole line that has arrived, up to a `quit`, is carried out before its player counts as gone. For someone who's being disconnected for not reading, that stops after another megabyte, and the lines get no answers.
