# A Century of Lichen

This is a server for a territory game, which two to four players play by typing lines over TCP. You tend colonies of lichen on the six faces of a boulder. They earn growth only along edges that touch bare rock, and their old centers crumble for anyone to take. Whoever covers the most cells after ten decades wins, and players with equal areas share the win.

## A first game

Build the server and start it:

    stet build
    tmp/main --listen 127.0.0.1:9000 --turn 5m

`--turn` is the time that players have to plan each decade. It has to be at least a second, and is 5 minutes if you leave it out. In another terminal, connect with any line-by-line client, such as `nc 127.0.0.1 9000`, and type these lines:

    join tor ann
    bot
    start
    grow 1 4 7=8
    auto
    preview
    done

The first three make a game called tor, seat you in it as ann, add a bot and begin. You're shown the boulder, and a numbered list of the places where you can grow. `grow` covers places 1 and 4, and puts 8 growth on place 7. `auto` spends what you have left, and `preview` shows what would come of that. After `done`, the decade passes:

    ann is done.

    Ten years pass.
      ann: 4 grown, 0 crumbled, now 3 colonies
      wild-1: 4 grown, 0 crumbled, now 3 colonies

The next decade's map follows, and you plan again. To save all of a decade's growth, type `rest`. `help` lists the commands, and `rules` explains the game.

Friends join by naming the same game before it starts. `games` lists the ones that are waiting for players, but only the first 50 by name. Games aren't private: anyone may join one that hasn't begun, and anyone in it may add a bot or start it. The connection isn't encrypted, and games and results don't outlast the server.

## The rules

Each face of the boulder is 6 cells by 6. The top, west and south faces are sunny, and the others are damp. Cells touch across the boulder's edges just as they do within a face. This is part of the unfolded boulder, late in a game, as player A sees it:

      +- west, sunny ----+- south, sunny ---+- east, damp -----+- north, damp ----+
     7| B  B  b  c  .  . | C  c  a  A  6  B | B  A  A  B  B  B | B 14  A  A  C  C |
     8| B  .  .  c  .  C | c  C  c  C  B  B | B  B  B  b  B  b | 2  C  C  c  c  C |
     9| b  B  .  C  c  . | C  c  C  B  b  b | B  B  B  B  b  A | A  A  C  C  ~  B |
    10| b  .  B  b  .  . | .  .  C  b  .  b | B  B  ~  1  A  A | A  A  C  C  C  B |

Letters are lichen, in lower case if it's old. Bare rock is `.` in the sun and `~` in the damp. The bare rock beside each of your colonies is cut into short runs called stretches, which are shown by their numbers. Each decade has five steps:

1. **Earn.** A colony gets 3 growth for each edge of its sunny cells that touches bare rock, and 2 for each such edge of its damp ones. What it doesn't spend is saved.
2. **Grow.** Everyone secretly divides each colony's growth among its stretches. Every 6 on a stretch reaches one more of its cells, and the whole amount is spread evenly over those.
3. **Contest.** Whoever put the most on a cell gets it. A tie leaves it bare, and nobody gets a refund. A player's colonies fuse if they touch, and pool their savings.
4. **Crumble.** Lichen is old at 3 decades in the sun, and 5 in the damp. Old cells that touch no bare rock become bare rock, whoever closed them in. If that would kill a colony, its youngest cell survives, and keeps its savings.
5. **Split.** The pieces of a broken colony share its savings by area.

A decade passes when everyone is done. If its time runs out first, plans are carried out as they stand, and the next decade begins with a pause of 3 seconds, or a tenth of the turn if that's shorter. During the pause, `grow`, `auto`, `done` and `rest` are refused, since they were probably meant for the old decade. A move that comes later counts for the new one.

## Previewing a decade

`preview` shows you alone how the decade would end if your plan were carried out and every rival, bots included, rested. `preview 1 4=0 7=20` shows what it would after `grow 1 4=0 7=20`, but leaves your plan as it is. Its map has five more marks:

- `+` is a cell that you'd grow, with no rival's lichen beside it today.
- `!` is a cell that you'd grow, with a rival's lichen beside it today.
- `*` is a cell of yours that would crumble.
- `-` is a rival's cell that would crumble.
- `?` is a cell of yours that a rival might close in. It's old today, and still touches bare rock after your growth, but each of those bare cells has a rival's lichen beside it today.

What a rival can afford doesn't matter. You're sure of the cells shown as `+` or as your letter. Under the map are the areas, a summary, your colonies as the next decade would list them, and a worth for each stretch that has growth:

    Worth: 1:+1 4:0 7:-2

A stretch's worth is your previewed area, less what it would be with nothing on that stretch and the rest of the plan unchanged. Two stretches that reach the same cell may each be worth 0, though you'd lose the cell if you took the growth off both.

## Talking

`say Truce on the north face?` sends one line to everyone who's connected to your game, including you:

    ann says: Truce on the north face?

You can say 1 to 200 characters of printable ASCII, once spare spaces are dropped, at any time from when you join until you leave or the century ends. Talking isn't a move, and changes nothing in the game. There are no private messages, and nothing is kept for someone who's disconnected or joins later. A name doesn't show who someone is, because if a player goes before the start, anyone may join under theirs.

So that nobody can flood the others, you may say 10 lines at once, and after that one every 5 seconds. A line is also refused while someone in your game has stopped reading, and has 32 KB of talk waiting. If you're shown your line, the others are sent it too, and if you're refused, nobody is.

## Being away

When you join a game, you're given a `resume` line. If you `quit` or are cut off after the start, that line gets your seat back. The others wait for you for one turn's time. If you were done when you went, that starts when the next decade begins, so you have all of that decade to come back. Otherwise it starts when you went. After that, they can play the rest of the century as fast as they like.

Once the century is over, the same line shows the final map, the areas and the verdict, as often as you like. The server keeps 1,000 results, and then drops the oldest of the address that made the most.

If your network goes silent, the others are told that you're away within 5 minutes. The server can't know just when that happened, so talk, or anything else that you're sent, may move the moment within that limit. An outage of 30 seconds costs nothing.

The server can't tell a silent network from a client that has stopped reading. So you count as away once you've had output waiting for 80 seconds, and have neither taken any nor sent anything. That alone doesn't disconnect you. You miss nothing, and you're back as soon as you do either. Your moves count as they arrive, whether or not you're reading, and so do those that you send just before hanging up.

If you stop reading, you can still be disconnected in two ways. One is to fall 64 KB behind, not counting talk. The other is to have your output stuck for a minute, unless that connection has been sent any talk.

## What's proved

The compiler proves the statements in this section for every decade of every game. They're about what one game decides, once a command has reached it. Whatever they don't say isn't proved.

**The boulder**
- A cell's neighbors are exactly the four cells that touch it on the solid boulder, whichever faces they're on.
- A colony earns for just its own edges that touch bare rock, so one that's closed in earns nothing.
- A colony's stretches hold just the bare cells beside it, and the growth on a stretch is spread evenly over the cells that it pays for.
- You get a bare cell exactly when you put more on it than anyone else did.
- The cells that crumble are exactly those that step 4 of the rules describes.
- No cell has two owners, each colony is one connected patch, and no decade leaves two of your colonies touching.

**Your growth and your moves**
- You keep exactly the growth that you didn't spend, and none of it moves between colonies that haven't grown together. The pieces of a broken colony share its savings by area, and what rounding leaves goes to a largest piece.
- No colony plans to spend more than it has.
- Once a game has begun, and outside a pause, a `grow` is taken exactly when it names no stretch twice, its stretches exist, each amount is 0 or at least 6, and each colony can pay. It then sets those stretches and no others.
- A move that a game refuses changes nothing in it, and no move changes your plan without showing it to you.
- A pause of the right length follows a decade whose time ran out, and none follows one that passed early. It refuses just `grow`, `auto`, `done` and `rest`.

**Your seat and your secrets**
- Nobody can move for a seat that they don't hold, or change another player's plan. Your plan is carried out as you left it.
- While a decade is being planned, no answer or notice that a game gives you depends on another player's plan. That includes refusals, the map, previews and what `auto` chooses. You do learn who is done.
- Nor does any of it depend on anyone's key, apart from whether a key that you try is right.
- The announcement of a decade's end depends only on how it turned out, which includes how hard everyone pushed into each cell.
- A game takes a `resume` exactly when one of its seats has that key, and changes no seat with another key. No key opens a bot's seat.
- If you're done when you go, the next decade has a whole turn. It can't pass early unless your key is used, or your old connection responds.
- When you count as away while you're still connected, or as back from that, no plan and no other seat changes.
- A result answers to exactly the keys that were good at the end, and its text is what the players were told. A `resume` that finds one changes no game and no seat.

**Previews**
- If you keep the previewed plan and every rival rests, the decade leaves just the boulder and the colonies that the preview worked out, with the same savings and earnings.
- If you keep the previewed plan, each cell that the preview counts as sure is yours when the decade ends, whatever your rivals plan.
- A preview only reads the game, so it changes no plan, no seat and nothing that `auto` or a bot does later.

**Talk**
- A game addresses a line that it takes to exactly its connected players, under the name of the speaker's own seat. It tells nobody a line that it refuses.
- A `say` changes nothing in a game but the speaker's share of talk. You're told that you're talking too fast only when your own seat's share is used up.
- Unless a connection is closing, talk is always added to what it has waiting, and doesn't count toward the 64 KB that it may fall behind.

It's also proved that the parser refuses every line that it's given of over 1,024 bytes.

The proofs say nothing of how long a reply takes, and they don't rule out a panic. A panic in a command ends that connection, and one in the clock ends that game.

## What's only tested

These parts of the program have tests, but no proof.

- **Getting commands in and answers out.** This covers reading a line, taking it to the right game on time, putting the answer into words, and delivering it to the right connection. So it's only tested that a move which arrives counts, that a mistyped line costs nothing, that a failed network is announced in time, and that no flood buries your screen, disconnects you or pushes out your game.
- **The rules' numbers and ties.** This covers the two rates of pay, which faces are sunny, where a rim is cut into stretches, which of several largest pieces gets what rounding leaves, counting the areas, and naming the winner.
- **What you're shown.** This covers the stretch numbers in the list and on the map, a preview's marks and worths, that a trial shows what `grow` would lead to, and that a summary shows only the contested cells' pushes.
- **Secrets between steps.** Each move, question and announcement is proved to keep the secrets above, but it's only tested that nothing slips out between them. So are making each key and telling it to its owner. A key is 16 random bytes, and nothing else stops two games from sharing one.
- **Waiting.** This covers when the wait for an absent player ends, the wait for one who wasn't done, and that a pause neither begins a game nor is cut short.
- **Limits.** This covers the size of a share of talk, the refusal when a listener is too far behind, and keeping, finding and dropping results.

The tests compare random whole games with a separate model in three dimensions, and pairs of games that differ only in someone's planning, previews or talk. They run the whole server on a simulated network, with simultaneous moves, floods, slow readers and networks that fail. test/serve.py then tries the real build with 100 games at once, a line of 50 MB and the example above. slow/outages.py silences real sockets, and since it takes 14 minutes, it's run by hand.

To check all but that last script, run `stet prove --thorough` and `stet test --thorough --scripts`.
