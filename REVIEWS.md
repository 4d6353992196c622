# Reviews

## 2027-01-08, at 3c2e5b7

One bug, which needs an unusual client. Everything below was seen on the real build.

### What was tried
- 300 random games of two to four players, with talk, against a new model of the rules. Every map, rim, saving, earning, contest, preview, worth and verdict agreed.
- `say` and `grow` at their limits, with control characters, bad UTF-8, CRLF, half a line and huge numbers.
- Four players talking at once, a seat taken over, talk in a pause or while someone's away, an old key after its game's name was reused, a restart, and turns from a second to 99999999h.
- A server filled with 14,935 games, while their decades ran out. Another player's `say` took at most 7 ms.
- Players who stop reading, for up to 49 minutes.

### Bug: others' talk can cost a player their moves
**Input.** ann, bob, cy and dee start a game with the default turn. ann's socket holds little (`SO_RCVBUF` 2048, `TCP_MAXSEG` 536). She stops reading, but sends `auto` and `done` four minutes into each decade. The other three make no moves, and each sends `say` with 200 letters as often as it's taken.

**Right answer.** Each of her moves counts for the decade that she sent it in, since "Talking never changes how a game turns out" (the ticket, and rule 18 in NOTES.md). With the same client and no talk, she grew in all nine decades that were watched.

**What it did.** From decade 2 on, nobody was told that she was done, and each summary said "ann: 0 grown". She was neither refused nor disconnected. When she read again, in decade 10, the old moves were made for that decade. With only bob talking, she lost decades 5 to 9.

It took about 65 KB of unread output. With this system's default buffers, 400 KB wasn't enough, and no move was lost. A player who keeps reading isn't affected.

### For the owner to decide
Each of these follows from what NOTES.md or README.md says, but could hurt a player.

1. **Should someone be able to listen and talk unannounced?** Before the start, eve joins and leaves nine times, which uses up the game's notices, and then joins again. The last that ann and bob are told is "eve leaves.", but eve gets what they say. If bob is cut off while no notices are left, eve can rejoin as bob. ann then gets "bob says: I am bob", with no word that anyone went or came.
2. **Should one player be able to stop everyone's talk?** eve hears one line, sends `rules` 500 times and reads nothing. After 147 long lines from the others, each `say` got "someone in your game is too far behind", until she chose to read. The refusal doesn't name her, and NOTES.md lets her stay for an hour, which is longer than a default game.
3. **Should a very long `say` close the connection?** A pasted paragraph of 1,100 characters gets "That line is too long. Goodbye.", and not the ticket's "Sorry, say 1 to 200 plain characters". Before the start, it also costs the seat.
4. **Should a newcomer inherit a used share of talk?** The fourth player says ten lines and leaves. dee joins at once, and her first `say hello` gets "you're talking too fast". This is part of the open question in NOTES.md.
5. **Should a decade that passes early have a pause too?** bob is done, and ann sends `rest` twice. The second makes her done in the next decade, where she grows nothing. Likewise, a `grow` meant to change her plan after `done` goes to the next decade's stretches if bob finishes just before it arrives.
6. **Should a game's maker be able to get it dropped?** ann joins bob's game from another address, and quits after the start. bob leaves, and deserts 1,001 new games. Her key then fits no seat. Rule 9 protects only a game's maker.
7. **Does it matter that a terminal wraps talk?** eve says 70 dots and then `bob says: I give up`. At 80 columns, the second row is just "bob says: I give up". The ticket asks for no wrapping.
