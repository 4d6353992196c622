# A Century of Lichen

A territory game for two to four players, served over TCP. You tend colonies of lichen on the six faces of a boulder. They earn growth only along edges that touch bare rock, and their old centers crumble for anyone to take. Whoever covers the most cells after ten decades wins.

    stet build
    tmp/main --listen 127.0.0.1:9000 --turn 5m

`--turn` is the time to plan each decade. Connect with any line-by-line client, such as `nc 127.0.0.1 9000`. This plays a decade against a bot:

    join tor ann
    bot
    start
    grow 1 4 7=8
    auto
    done

Friends join by naming the same game before it starts. `help` lists the commands, and `rules` explains the game. Games are kept in memory, and the connection isn't encrypted.

## The rules

Part of the unfolded boulder, as player A sees it:

      +- west, sunny ----+- south, sunny ---+- east, damp -----+- north, damp ----+
     7| B  B  b  c  .  . | C  c  a  A  6  B | B  A  A  B  B  B | B 14  A  A  C  C |
     8| B  .  .  c  .  C | c  C  c  C  B  B | B  B  B  b  B  b | 2  C  C  c  c  C |
     9| b  B  .  C  c  . | C  c  C  B  b  b | B  B  B  B  b  A | A  A  C  C  ~  B |
    10| b  .  B  b  .  . | .  .  C  b  .  b | B  B  ~  1  A  A | A  A  C  C  C  B |

Letters are lichen, in lower case if it's old. Bare rock is `.` in the sun and `~` in the damp, or a number if it's in one of your stretches of rim. In each decade:

1. **Earn.** A colony gets 3 growth for each open edge of its sunny cells, and 2 for each of its damp ones. What it doesn't spend is saved.
2. **Grow.** Everyone secretly divides each colony's growth among its stretches. Every 6 on a stretch reaches one more of its cells, and the whole amount is spread evenly over those.
3. **Contest.** Whoever put the most on a cell gets it. A tie leaves it bare, and nobody gets a refund. A player's colonies fuse if they touch, and pool their savings.
4. **Crumble.** Lichen is old at 3 decades in the sun, and 5 in the damp. Old cells that touch no bare rock become bare rock. If that would kill a colony, its youngest cell survives.
5. **Split.** The pieces of a broken colony share its savings by area.

## What's proved

- A cell's neighbors are exactly the four cells that touch it on the solid boulder, whichever faces they're on.
- A colony's allowance is the pay for its own edges that touch bare rock, and a colony that's closed in earns nothing. That each decade works this out from the current boulder is only tested.
- No colony's plan spends more than its savings and allowance, and it takes any amount from 6 up that it can afford.
- The pieces of a broken colony have exactly its savings between them. When a decade is resolved, with all its growing, fusing and breaking, each player keeps exactly what they didn't spend.
- A player wins a cell exactly when they pushed harder than everyone else. Adding up the pushes, and placing the new lichen, are only tested.
- Young cells and cells that touch bare rock are always picked to survive. Grouping the survivors into colonies is only tested.
- Orders given for one player leave the others' plans alone, and a refused `grow` changes no plan. `resume` needs a key of that game. Matching a connection or a key to the right seat is only tested.

The rest is tested too. Random whole games are compared with a separate model in three dimensions. The server runs on a simulated network for the secrecy of plans, simultaneous moves, timeouts and lost connections, and test/serve.py plays 100 games at once on the real build.
