# Reviews

## 2027-01-08, at 3c2e5b7

One bug, which needs an unusual client. Everything below was seen on the real build.

### What was tried
- 300 random games of two to four players, with talk, against a new model of the rules. Every map, rim, saving, earning, contest, preview, worth and verdict agreed.
- `say` and `grow` at their limits, with control characters, bad UTF-8, CRLF, half a line and huge numbers.
- Four players talking at once, a seat taken over, talk in a pause or while someone's away, an old key after its game's name was reused, a restart, and turns from a second to 99999999h.
- A server filled with 14,935 games, while their decades ran out. Another player's `say` took at most 7 ms.
- Players who stop reading, for up to 49 minutes.

### Bug: others' talk can cost a player their moves
**Input.** ann, bob, cy and dee start a game with the default turn. ann's socket holds little (`SO_RCVBUF` 2048, `TCP_MAXSEG` 536). She stops reading, but sends `auto` and `done` four minutes into each decade. The other three make no moves, and each sends `say` with 200 letters as often as it's taken.

**Right answer.** Each of her moves counts for the decade that she sent it in, since "Talking never changes how a game turns out" (the ticket, and rule 18 in NOTES.md). With the same client and no talk, she grew in all nine decades that were watched.

**What it did.** From decade 2 on, nobody was told that she was done, and each summary said "ann: 0 grown". She was neither refused nor disconnected. When she read again, in decade 10, the old moves were made for that decade. With only bob talking, she lost decades 5 to 9.

It took about 65 KB of unread output. With this system's default buffers, 400 KB wasn't enough, and no move was lost. A player who keeps reading isn't affected.

### For the owner to decide
Each of these follows from what NOTES.md or README.md says, but could hurt a player.

1. **Should someone be able to listen and talk unannounced?** Before the start, eve joins and leaves nine times, which uses up the game's notices, and then joins again. The last that ann and bob are told is "eve leaves.", but eve gets what they say. If bob is cut off while no notices are left, eve can rejoin as bob. ann then gets "bob says: I am bob", with no word that anyone went or came.
2. **Should one player be able to stop everyone's talk?** eve hears one line, sends `rules` 500 times and reads nothing. After 147 long lines from the others, each `say` got "someone in your game is too far behind", until she chose to read. The refusal doesn't name her, and NOTES.md lets her stay for an hour, which is longer than a default game.
3. **Should a very long `say` close the connection?** A pasted paragraph of 1,100 characters gets "That line is too long. Goodbye.", and not the ticket's "Sorry, say 1 to 200 plain characters". Before the start, it also costs the seat.
4. **Should a newcomer inherit a used share of talk?** The fourth player says ten lines and leaves. dee joins at once, and her first `say hello` gets "you're talking too fast". This is part of the open question in NOTES.md.
5. **Should a decade that passes early have a pause too?** bob is done, and ann sends `rest` twice. The second makes her done in the next decade, where she grows nothing. Likewise, a `grow` meant to change her plan after `done` goes to the next decade's stretches if bob finishes just before it arrives.
6. **Should a game's maker be able to get it dropped?** ann joins bob's game from another address, and quits after the start. bob leaves, and deserts 1,001 new games. Her key then fits no seat. Rule 9 protects only a game's maker.
7. **Does it matter that a terminal wraps talk?** eve says 70 dots and then `bob says: I give up`. At 80 columns, the second row is just "bob says: I give up". The ticket asks for no wrapping.

## 2027-01-08, a second look, at e6e6bf3

Three more bugs. The first needs only a network that fails, and the other two are small. Everything below was seen on the real build. The bug above wasn't tried again, and the code hasn't changed since.

### What was tried
- Networks that go silent for 30 seconds to 23 minutes, with and without talk. The client's socket was made to discard all that arrived (`SO_ATTACH_FILTER`), so the server saw no close.
- Moves followed at once by a close, a half-close or a reset, and a line typed a byte at a time while output arrived.
- How late the clock is with up to 14,000 games, and with 100 clients flooding `preview`. During the floods, another player's `say` took at most 45 ms.
- 2,500 games on the same two connections. Memory leveled off at about 6 MB.
- 3,000 games of `auto` against `auto`, in which no seat had an edge, and 1,500 against a player who rests, with up to 103 stretches.
- Unicode spaces and HTTP-like text around `say`, odd numbers in `grow`, odd `--turn` values, and rule 9 through an IPv6 socket with IPv4 clients.

### Bug 1: one line of talk changes how long a cut-off player is waited for, and so the game
**Input.** ann and bob start a game with the default turn, and her network goes silent at once. bob lets decade 1 run out, and from then on sends `auto` and `done` in each decade. At 540 s, ann resumes on a new connection. This is played twice, and in one game bob also sends `say Are you there?` at 60 s.

**Right answer.** Both games stand at the same point, since "Talking never changes how a game turns out" (the ticket, and rule 18). NOTES.md also says that the others wait for a player who's cut off "for one turn's time", from when they went.

**What it did.** Without the line, bob was told "ann is away." at 193 s, and had won the century by 494 s. With it, he was never told, and ann came back to decade 2, with the areas at 3 and 3. Each happened three times out of three.

In longer runs, a line at the start put off "ann is away." from 192 s to 944 s. So did bob's `done`, with no talk at all. He then sat out four whole decades and part of a fifth, which is 21 minutes and not 5. Until 944 s, nothing told him that she had gone.

### Bug 2: a line of talk can wipe out the moves that a player sends as they hang up
**Input.** ann has a line of bob's that she hasn't read. He sends `say bye`. At the same moment she sends `auto`, `done` and `quit` in one write, and closes her socket without waiting for "Goodbye."

**Right answer.** She's done when she goes, as she is without his second line (rule 18). Rule 10 then keeps the next decade for her.

**What it did.** bob got "ann is away." with no "ann is done." That happened in 117 of 3,000 tries, and in 1,025 of 3,000 in another run. Without his second line, it never did in 3,000. A `rest` in place of that line can do it too.

The two have to come very close together: with 1 ms between them, it happened twice in 3,000. A client that waited for "Goodbye." never lost its moves.

### Bug 3: on a crowded server, the clock is more than a second late
**Input.** With `--turn 20s`, 14,000 games of one player and three bots are started within about two seconds, and nobody moves. One more game is started just after them.

**Right answer.** Its decades last at most 21 s, since "The clock may be up to a second late" (NOTES.md).

**What it did.** Each of the seven that were timed ended 2.3 to 3.7 s late. With 3,000 games and `--turn 10s`, the worst was 1.9 s. With 1,000 deserted games, it was 0.6 s. No harm was seen beyond the delay.

### For the owner to decide
These go on from the seven above.

8. **Should a stranger be able to hide every game from `games`?** It lists the first 50 by name, which neither README.md nor NOTES.md says. eve opens 50 games whose names begin with 0. ann's game tor then shows only as "and 1 more", and there's no way to see the rest. Friends who know its name can still join.
9. **Should a command with a word too few or too many be called unknown?** `join tor`, `join my game ann` and `resume tor` each get "Sorry, that isn't a command." A newcomer who only left out their name isn't told so.
