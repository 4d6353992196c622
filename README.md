# A Century of Lichen

A territory game for two to four players, served over TCP. You tend colonies of lichen on the six faces of a boulder. They earn growth only along edges that touch bare rock, and their old centers crumble for anyone to take. Whoever covers the most cells after ten decades wins.

    stet build
    tmp/main --listen 127.0.0.1:9000 --turn 5m

`--turn` is the time to plan each decade. Connect with any line-by-line client, such as `nc 127.0.0.1 9000`. This plays a decade against a bot:

    join tor ann
    bot
    start
    grow 1 4 7=8
    auto
    preview
    done

Friends join by naming the same game before it starts. `help` lists the commands, and `rules` explains the game. Games and results are kept in memory, and the connection isn't encrypted.

## The rules

Part of the unfolded boulder, as player A sees it:

      +- west, sunny ----+- south, sunny ---+- east, damp -----+- north, damp ----+
     7| B  B  b  c  .  . | C  c  a  A  6  B | B  A  A  B  B  B | B 14  A  A  C  C |
     8| B  .  .  c  .  C | c  C  c  C  B  B | B  B  B  b  B  b | 2  C  C  c  c  C |
     9| b  B  .  C  c  . | C  c  C  B  b  b | B  B  B  B  b  A | A  A  C  C  ~  B |
    10| b  .  B  b  .  . | .  .  C  b  .  b | B  B  ~  1  A  A | A  A  C  C  C  B |

Letters are lichen, in lower case if it's old. Bare rock is `.` in the sun and `~` in the damp, or a number if it's in one of your stretches of rim. In each decade:

1. **Earn.** A colony gets 3 growth for each open edge of its sunny cells, and 2 for each of its damp ones. What it doesn't spend is saved.
2. **Grow.** Everyone secretly divides each colony's growth among its stretches. Every 6 on a stretch reaches one more of its cells, and the whole amount is spread evenly over those.
3. **Contest.** Whoever put the most on a cell gets it. A tie leaves it bare, and nobody gets a refund. A player's colonies fuse if they touch, and pool their savings.
4. **Crumble.** Lichen is old at 3 decades in the sun, and 5 in the damp. Old cells that touch no bare rock become bare rock. If that would kill a colony, its youngest cell survives.
5. **Split.** The pieces of a broken colony share its savings by area.

## Previewing a decade

`preview` shows you alone how the decade would end if your plan were carried out and every rival, bots included, rested. `preview 1 4=0 7=20` shows what it would after `grow 1 4=0 7=20`, but leaves your plan as it is. Its map has five more marks:

- `+` is a cell that you'd grow, with no rival's lichen beside it today.
- `!` is a cell that you'd grow, with a rival's lichen beside it today.
- `*` is a cell of yours that would crumble.
- `-` is a rival's cell that would crumble.
- `?` is a cell of yours that a rival might close in. It's old today, and still touches bare rock after your growth, but each of those bare cells has a rival's lichen beside it today.

What a rival can afford doesn't matter. You're sure of the cells shown as `+` or as your letter. Under the map are the areas, a summary, your colonies as the next decade would list them, and a worth for each stretch that has growth:

    Worth: 1:+1 4:0 7:-2

A stretch's worth is your previewed area, less what it would be with nothing on that stretch and the rest of the plan unchanged. Two stretches that reach the same cell may each be worth 0, though you'd lose the cell if you took the growth off both.

## Talking

`say Truce on the north face?` sends one line to everyone who's connected to your game, including you:

    ann says: Truce on the north face?

You can say 1 to 200 characters of printable ASCII, once spare spaces are dropped, at any time from when you join until you leave or the century ends. Talking isn't a move, and changes nothing in the game, though it can affect when someone who isn't responding counts as away. There are no private messages, and nothing is kept for someone who's away or joins later.

So that nobody can flood the others, you may say 10 lines at once, and after that one every 5 seconds. A line is also refused while someone in your game has stopped reading, and has 32 KB of talk waiting. If you're shown your line, the others are sent it too, and if you're refused, nobody is.

## Being away or late

If you `quit` or are cut off, the `resume` line that you were given gets your seat back. The others wait for you for one turn's time. If you were done when you went, that starts when the next decade begins, so you have all of that decade to come back. Otherwise it starts when you went. After that, they can play the rest of the century as fast as they like.

If your network goes silent, the others are told that you're away within 5 minutes, whatever you're sent meanwhile. The server can't know just when that happened, so talk, or anything else that you're sent, may move the moment within that limit. An outage of 30 seconds costs nothing.

The server can't tell a silent network from a client that has stopped reading. So you count as away once you've had output waiting for 80 seconds, and have neither taken any nor sent anything. You keep your connection and miss nothing, and you're back as soon as you do either. Your moves count as they arrive, whether or not you're reading, and so do those that you send just before hanging up. You're disconnected, though, if you fall 64 KB behind, not counting talk, or if your output is stuck for a minute and you've never been sent any talk.

Once the century is over, the same line shows the final map, the areas and the verdict, as often as you like. The server keeps 1,000 results, and then drops the oldest of the address that made the most.

When a decade's time runs out, the next begins with a pause of 3 seconds, or a tenth of the turn if that's shorter. During it, `grow`, `auto`, `done` and `rest` are refused, since they were probably meant for the old decade. A move that comes later still counts for the new decade.

## What's proved

These hold in every decade of every game. They go by the numbers of the rules in NOTES.md.

The proofs are about one game at a time. Reading a command, getting it to the right game on time, putting the answer into words and delivering it to the right connection are only tested.

1. **Earning.** A colony's allowance is the pay for its own edges that touch bare rock, on the boulder as it then stands with every player's lichen. A colony that's closed in earns nothing. The two rates, and which faces are sunny, are only tested.
2. **Neighbors.** A cell's neighbors are exactly the four cells that touch it on the solid boulder, whichever faces they're on. Earning, growing, fusing, crumbling and splitting all go by those.
3. **Savings.** Each player keeps exactly what they didn't spend, and none of it moves between colonies that haven't grown together. The pieces of a broken colony share its savings by area, and what rounding leaves goes to a largest piece. Which of several largest is only tested.
4. **Spending.** No colony plans to spend more than it has. A `grow` outside a pause is taken exactly when it names no stretch twice, its stretches exist, each amount is 0 or at least 6, and each colony can pay. A `grow` that's taken sets the stretches that it names and no others, and one that's refused changes nothing. No move changes your plan without showing it to you. Which of several repeats is reported, and that players are shown the same stretch numbers that `grow` uses, are only tested.
5. **Growing.** A colony's stretches hold just the bare cells beside it. The growth on a stretch is spread evenly over the cells that it pays for. A player gets lichen on a bare cell exactly when they put more on it than anyone else did. Where the rim is cut into stretches is only tested.
6. **Crumbling.** The cells that crumble are exactly the old ones that touch no bare rock once everyone has grown, except the youngest of a colony that would otherwise die. No cell has two owners, each colony is one connected patch, and no decade leaves two colonies of one player touching.
7. **Secrecy.**
   - A client moves only for a seat that they hold, no move changes another player's plan, and a person's plan is carried out as they left it.
   - A game takes a `resume` exactly when one of its seats has that key, and changes no seat with another key. No key opens a bot's seat.
   - While a decade is being planned, nothing that a game tells a client depends on another player's plan, and that includes refusals, the map, previews and what `auto` chooses. They do learn who is done. Nor does it depend on anyone's key, except that trying a key shows whether it's right. src/proofs/secrecy.stet has these proofs.
   - The announcement of a decade's end depends only on its outcome, which includes how hard everyone pushed into each cell. That it shows only the contested cells' pushes is only tested.
   - Each move, question and announcement is proved to keep these secrets. That the game lets nothing slip between those steps is only tested, and so are making each key and telling it to its owner. The proofs say nothing of how long a reply takes.

Rules 8 and 9 are only tested, and so are counting the areas and naming the winner.

10. **Being away.** If you're done when you go, the next decade has a whole turn, and can't pass early unless your key is used, or your old connection responds. src/proofs/absence.stet has this proof. When the wait ends, and the wait for someone who wasn't done, are only tested.
11. **Refusals.** A move that a game refuses changes nothing in it. A pause of the right length follows a decade whose time ran out, and none follows one that passed early. It refuses just `grow`, `auto`, `done` and `rest`. That a game starts without one, and that no command cuts one short, are only tested.
12. **Results.** A result answers to exactly the keys that were good at the end, and its text is what the players were told. A `resume` that finds one changes no game and no seat. Keeping and finding results, and which one gives way, are only tested. Keys are 16 random bytes, and nothing else stops two games from sharing one.
13. **Previews.** If you keep the previewed plan and every rival's is empty, the decade leaves just the boulder that the preview worked out, and just its colonies, in the same order and with the same savings and earnings.
14. **Sure cells.** If you keep the previewed plan, each cell that the preview counts as sure is yours when the decade ends, whatever your rivals plan. src/proofs/promises.stet has this proof and the last. That each cell gets the right mark, so that no sure cell is left out, is only tested. So are each stretch's worth, and that a trial shows what `grow` would lead to.
15. **A preview's secrecy.** Neither a preview nor a trial's refusal depends on a rival's plan. A preview can only read the game, so it changes no plan, no seat and nothing that `auto` or a bot draws on.
16. **Talk.**
    - A game that takes a line addresses it to exactly its connected players, and one that refuses it tells it to nobody.
    - You're told that you're talking too fast only when your seat's share of talk is used up, and no other seat's `say` takes from that share. Whoever had the seat before you may have used it, though. The size of a share, and the refusal when a listener has too much waiting, are only tested.
    - Unless a connection is closing, talk is always added to what it has waiting, and isn't counted in the 64 KB that it may fall behind. That talk gets nobody disconnected is only tested.
17. **Names.** A line of talk is the name of the speaker's own seat, and their words. A name doesn't show who someone is: if a player goes before the start, anyone may join under theirs.
18. **Talk isn't a move.** A `say` changes nothing in a game but the speaker's share of talk, and its answer depends on nobody else's plan. That it holds up nobody's moves is only tested.
19. **Mistyped lines.** The parser refuses every line that it's given of over 1,024 bytes. Cutting the input into lines, the words of each refusal, and keeping the connection are only tested.

Rules 20 and 21, that a move which arrives counts and that a failed network is announced in time, are only tested. It's proved that when a game counts a connected player as away, or as back, that changes no plan and no other seat.

The proofs don't rule out a panic. A panic in a command ends that connection, and one in the clock ends that game.

## What's tested

- Random whole games are compared with a separate model in three dimensions, and so are their previews' marks and counts.
- On random boulders, each stretch's worth is compared with a real decade that lacks its growth. Games with previews have to go just as they do without.
- Games with random talk have to go just as they do without, and only those who are connected may hear it. Forty minutes of talk mustn't disconnect a player who has stopped reading.
- Pairs of games that differ only in one player's planning have to tell everyone else just the same.
- The server runs on a simulated network, for whole games, simultaneous moves, timeouts, late moves, keys, results and lost connections.
- Under random moves, drops and returns, each decade has to pass just when it should.
- Random floods of commands, drops and games mustn't bury another player's screen or push out their game or result.
- A move has to count at once, however full its player's socket is, whatever a rival sends, and whether the player then stays, quits, closes or resets.
- A network goes silent at a random moment, under random talk, moves and floods, and a rival has to be told once within 5 minutes. Those tests stand in for the system's acknowledgements and keepalive.
- Mistyped lines of random lengths arrive in pieces, and each has to get one refusal and change nothing.
- The clock is made to panic in one game, and the others have to go on.
- test/serve.py plays 100 games at once on the real build, floods a game with talk, overflows the 1,000 results, sends a line of 50 MB, and hangs up 1,000 times just as a rival talks.
- slow/outages.py silences real sockets, and plays eight decades without reading. It takes 14 minutes, so it's run by hand.
