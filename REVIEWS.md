# Reviews

## 2027-01-06, of 8e83981

Read all of the code, and played the built server over real sockets: whole games, dusk with odd
choices, `/who` in each phase and up to its deadline, lines of 499 to 70,000 bytes, names and answers
in several scripts, extreme `--turn` and `--pause`, a stranger who floods or guesses words, and a
shutdown. Bots that typed junk, dropped, quit and came back, in seven camps at once, caused no panic,
and every morning's points added up. In what was timed, the game moved on at most about half a
second after the time that `/who` gave. No way was found to tell which answer is real.

### Bugs, worst first
Each "dusk" below is this one: Ann, Bat and Cy pick their friend's answer every time, except that
Ann and Bat believe the lie in round four. The roof lacks 1, and Bat and Cy each took a piece.

1. **A watcher can throw the players out, and so end their dusk.**
   - Input: at dusk, before anyone has chosen, Eve comes in to watch, and sends 30,000 lines of
     `"word " * 99` without a break. Each player's client reads steadily, at 1 MB a second.
   - Right: the players stay in, and have their two turns to choose. A watcher has no say at dusk,
     and needs nothing but the camp's name. NOTES.md does close a connection that's 256 KB behind,
     but here another person put it behind, and the players never stopped reading.
   - Seen: within a second, all three got `You fell too far behind.` and were cut off. Dusk ended at
     once with `Nothing comes back.`, so the game was lost, with no dusk to come back to. Eve stayed
     in. Clients that read at the loopback's full speed weren't cut off.
2. **Turkish answers that differ only in case don't agree.**
   - Input: the friend answers `İyi`, the wind answers `iyi`, and the caller picks the wind's. The
     same goes for `HAYIR` and `hayır`.
   - Right: the voices agree, and the piece is saved (rule 10, and "the same apart from case").
     `İ` is the capital of `i`, as a Turkish phone would type it at the start of a line.
   - Seen: `LOST.`, and the wind scored 2. Names have the same fault: the camps `İzmir` and `izmir`
     are two camps, and `ipek` gets in beside `İpek` without being asked for a word.
3. **Two different flags agree.**
   - Input: the friend answers with England's flag (U+1F3F4, the tags `gbeng`, U+E007F), the wind
     with Scotland's (`gbsct`), and the caller picks Scotland's.
   - Right: the piece is lost, the wind scores 2, and the lie is heard in the other tent (rules 5
     and 6). Invisible characters don't count, but these answers show as different pictures.
   - Seen: both flags were passed on as typed, and then `The voices agreed.` and `SAVED.` The caller
     scored 1, and the wind nothing.

### For the owner to decide
These follow README.md or NOTES.md, but could hurt a player.
- **A word can be guessed within one turn.** Wrong words were settled as unlimited. But one local
  connection, sending name, camp and word without waiting, tried nearly all nine million in 46
  seconds, and took Bat's seat in round one. Bat was cut off, and nobody had been warned.
- **`/who` doesn't say who is holding up the answers,** which is the longest wait, and the ticket's
  own complaint. With Cy still to answer, Ann got `Waiting. [120s]`, just as in a pause. This is the
  open question in NOTES.md.
- **A choice at dusk can go out as talk.** `give 1.`, `Keep.`, `give 1 and 2`, `give1` and `\give 1`
  were all shown to everyone, and their sender was told nothing. So was `/give 2` after a U+200B, as
  a paste might have, though it looks just like the command. No choice was recorded, and the ger
  fell. In a round, `/who` after a U+200B was taken as the player's question.
- **A moment's drop can cost a player their dusk.** Once Ann and Cy had chosen, Bat's connection
  closed, and night fell at once with nearly two minutes left. He couldn't come back to give.
- **A game can be lost before it starts, with no warning.** Astray players get seats at `/start`, and
  their pieces go to the wind. With three of six astray throughout, the other three saved every
  piece that they held, and the ger fell. `/who` had listed all six as in camp.
