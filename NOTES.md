# Notes

## Rules that must always hold
1. My colony earns only from its own edges that touch bare rock.
2. A neighbor across an edge of the boulder counts exactly like a neighbor on the same face.
3. When my colonies break apart or fuse, I neither gain nor lose any saved growth.
4. No colony spends more than it has.
5. A contested cell goes to whoever pushed hardest, never to whoever typed first.
6. I lose a cell only when it's old and touches no bare rock, and then anyone may colonize it.
7. Nobody else can see or change my plan.
8. Nobody else can flood my screen, or get me disconnected.
9. If I'm cut off from a game that I made, a flood of games from another address doesn't cost me it.
10. If I'm done when I go, no rival can end the next decade before its time while I'm away.
11. A move that's refused changes nothing.
12. A finished game's key shows that game's result, and opens no seat in any game.
13. If I keep the previewed plan and every rival rests, the decade ends just as previewed.
14. If I keep the previewed plan, every cell that I was sure of is mine when the decade ends, whatever my rivals plan.
15. A preview changes nothing, not even what `auto` or a bot does later, and gives away nothing of a rival's plan.
16. If I'm shown my own line, everyone else who's connected to my game is sent it too. If I'm refused, nobody is.
17. What I say reaches only my own game, and always under my own name.
18. Talking never changes how a game turns out, except that it may move the moment when someone who isn't responding counts as away.
19. A mistyped line, however long, is only refused. It changes nothing, and costs me neither my seat nor my connection.
20. A move that reaches the server counts, whatever others have said or sent.
21. If a rival's network fails, I'm told within 5 minutes.

## Other rules
- Each face is 6 cells by 6. Top, west and south are sunny, and the others are damp.
- Each player starts with one sunny spore and two damp ones, a decade old, scattered at random and well apart.
- An edge that lies between two faces is paid for by the face that the lichen is on.
- A center is any cell that touches no bare rock, even if a rival is what closes it in.
- No colony crumbles away entirely: its youngest cell survives, and keeps its savings.
- A player's own colonies fuse when they meet, and pool their savings.
- A stretch is an unbroken run of at most four cells, and at most a quarter of its colony's rim, rounded up. Stretches are numbered afresh each decade.
- A cell beside two of a player's colonies is in a stretch of each. The map shows the lower number, and their pushes add up.
- Growth that doesn't divide evenly over a stretch goes to its first cells. Savings that don't divide evenly go to the largest piece.
- A tie for the largest piece or the youngest cell goes by face (top, west, south, east, north, under), then row, then column.
- Players with equal areas share the win.
- Games and results are kept in memory, and don't outlast the server.
- Games are neither private nor encrypted. Anyone may join one that hasn't begun, and anyone in it may add a bot or start it.
- `games` lists only the first 50 games that have a seat to take, in order of name, and then says how many more there are. Those can still be joined.
- A connection that begins with an HTTP request is closed, so that a web page can't send commands.
- A game announces 20 comings and goings at once, and after that one every 10 seconds. The others aren't told of any more than that, except when a player stops responding or starts again.
- I can `say` 1 to 200 printable ASCII characters whenever I have a seat, and nothing is kept for those who aren't connected. A tab isn't a space, so one anywhere after `say` is refused. Talking isn't a move, so it never ends a decade that the clock is late for.
- Each seat may say 10 lines at once, and after that one every 5 seconds. More are refused, and lines that nobody else is connected to hear don't count. Resuming or rejoining doesn't renew a game's four allowances, so a newcomer may get one that's been used.
- Talk doesn't count toward falling 64 KB behind. A `say` is refused while someone in the game has 32 KB of talk waiting to be sent.
- A `grow` that repeats a stretch is refused whole, with the first number that comes a second time. That refusal comes before those about a stretch's existence or amount, and after all the others.
- `done` is refused if nothing is planned though something could be, so that a late or repeated one doesn't waste a decade. A plan can still be changed after `done`, until the decade passes, and `rest` then takes it back.
- Everyone sees who is done, and after a decade, how hard each player pushed into each contested cell.
- When time runs out, plans are carried out as they stand. The clock is usually up to a second late, and later on a crowded server: 3.5 seconds was measured with 14,000 games. A move that gets in before it counts for the old decade.
- A decade that passes at or after its deadline is followed by a pause: 3 seconds, or a tenth of the turn if that's shorter. It refuses `auto`, `done`, `rest` and any readable `grow`, and adds no time to the decade.
- `preview` works whenever `plan` does, and is otherwise refused as `plan` is. A trial's orders are refused as `grow`'s would be outside a pause. A preview isn't a move, so unlike `plan` it never ends a decade that the clock is late for.
- A preview lists my colonies as the next decade would, except in decade 10. Even with 100 stretches, it answers within about 50 ms.
- A player who quits or is cut off in a game keeps their seat, and their colonies save their growth. The others wait for them for one turn's time, from the start of the next decade if they were done, and otherwise from when they went. Before the start, they lose the seat.
- A player who has output waiting, and for 80 seconds neither takes any nor sends a byte, counts as away. They keep their connection, and are still sent everything, including that notice. They're back as soon as they do either. If the connection ends first, the wait goes on from when they were first away. Before the start, they keep the seat until it ends, and anyone who joins is told that they're away.
- After `leave`, a bot plays that player's lichen, and their key no longer works. A game with only bots is dropped.
- A game whose players are all away goes on by the clock. It's deserted if none of them is connected. Once 1,000 games are deserted, a new game replaces one of them: of those made from the address that made the most, the one that has been deserted longest.
- After the century, `resume` shows the result for any key that was good at the end, even if a new game has that name. It tells nobody else, and is refused to someone who's seated. A game that was dropped, or ended by a fault, has no result.
- The server keeps 1,000 results, apart from its deserted games. When it has that many and another game ends, one of the 1,000 goes: of those made from the address that made the most, the one that ended first. If addresses tie, it's the earliest among them all.
- If a fault in the server stops the clock from ending a decade, that game ends with no winner, and its players are told. Other games go on.
- Commands and names ignore case. A name is 1 to 16 letters or digits.
- A `join` or `resume` with too few or too many words is told what to give, and a command that takes no words says so. Those refusals come before any other, unless the line is too long.
- A line over 1,024 bytes, not counting its LF or CR LF, is refused once it has ended, even if it's blank. If its first four bytes are `say` and a space, it's refused as any long `say` is.
- A connection is closed for silence for an hour or three turns (whichever is longer), or for falling 64 KB behind. It's also closed if its output is stuck for a minute, unless it has been sent any talk.
- Each line is carried out as it arrives, whether or not its player is reading. So the answers to their own commands can put them 64 KB behind. If a burst of those puts them 32 KB behind within a second, the rest of the burst waits until they've read some, or that second is up.
- Every whole line that has arrived, up to a `quit`, is carried out before its player counts as gone. For someone who's being dropped for not reading, that stops after another megabyte, and the lines get no answers.
