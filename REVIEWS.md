# Reviews

Since mended: the first review's bugs 1 and 2, the guessable word, the choice that went out as talk,
and the departure during the answers. `/who` is settled as it stands. The other findings are open.

## 2027-01-06, of 8e83981

Read all of the code, and played the built server over real sockets: whole games, dusk with odd
choices, `/who` in each phase and up to its deadline, lines of 499 to 70,000 bytes, names and answers
in several scripts, extreme `--turn` and `--pause`, a stranger who floods or guesses words, and a
shutdown. Bots that typed junk, dropped, quit and came back, in seven camps at once, caused no panic,
and every morning's points added up. In what was timed, the game moved on at most about half a
second after the time that `/who` gave. No way was found to tell which answer is real.

### Bugs, worst first
Each "dusk" below is this one: Ann, Bat and Cy pick their friend's answer every time, except that
Ann and Bat believe the lie in round four. The roof lacks 1, and Bat and Cy each took a piece.

1. **A watcher can throw the players out, and so end their dusk.**
   - Input: at dusk, before anyone has chosen, Eve comes in to watch, and sends 30,000 lines of
     `"word " * 99` without a break. Each player's client reads steadily, at 1 MB a second.
   - Right: the players stay in, and have their two turns to choose. A watcher has no say at dusk,
     and needs nothing but the camp's name. NOTES.md does close a connection that's 256 KB behind,
     but here another person put it behind, and the players never stopped reading.
   - Seen: within a second, all three got `You fell too far behind.` and were cut off. Dusk ended at
     once with `Nothing comes back.`, so the game was lost, with no dusk to come back to. Eve stayed
     in. Clients that read at the loopback's full speed weren't cut off.
2. **Turkish answers that differ only in case don't agree.**
   - Input: the friend answers `İyi`, the wind answers `iyi`, and the caller picks the wind's. The
     same goes for `HAYIR` and `hayır`.
   - Right: the voices agree, and the piece is saved (rule 10, and "the same apart from case").
     `İ` is the capital of `i`, as a Turkish phone would type it at the start of a line.
   - Seen: `LOST.`, and the wind scored 2. Names have the same fault: the camps `İzmir` and `izmir`
     are two camps, and `ipek` gets in beside `İpek` without being asked for a word.
3. **Two different flags agree.**
   - Input: the friend answers with England's flag (U+1F3F4, the tags `gbeng`, U+E007F), the wind
     with Scotland's (`gbsct`), and the caller picks Scotland's.
   - Right: the piece is lost, the wind scores 2, and the lie is heard in the other tent (rules 5
     and 6). Invisible characters don't count, but these answers show as different pictures.
   - Seen: both flags were passed on as typed, and then `The voices agreed.` and `SAVED.` The caller
     scored 1, and the wind nothing.

### For the owner to decide
These follow README.md or NOTES.md, but could hurt a player.
- **A word can be guessed within one turn.** Wrong words were settled as unlimited. But one local
  connection, sending name, camp and word without waiting, tried nearly all nine million in 46
  seconds, and took Bat's seat in round one. Bat was cut off, and nobody had been warned.
- **`/who` doesn't say who is holding up the answers,** which is the longest wait, and the ticket's
  own complaint. With Cy still to answer, Ann got `Waiting. [120s]`, just as in a pause. This is the
  open question in NOTES.md.
- **A choice at dusk can go out as talk.** `give 1.`, `Keep.`, `give 1 and 2`, `give1` and `\give 1`
  were all shown to everyone, and their sender was told nothing. So was `/give 2` after a U+200B, as
  a paste might have, though it looks just like the command. No choice was recorded, and the ger
  fell. In a round, `/who` after a U+200B was taken as the player's question.
- **A moment's drop can cost a player their dusk.** Once Ann and Cy had chosen, Bat's connection
  closed, and night fell at once with nearly two minutes left. He couldn't come back to give.
- **A game can be lost before it starts, with no warning.** Astray players get seats at `/start`, and
  their pieces go to the wind. With three of six astray throughout, the other three saved every
  piece that they held, and the ger fell. `/who` had listed all six as in camp.

## 2027-01-06, a second review, of c10697f

The code is the same as above, so that review's bugs and gaps still stand. Read all of it again, and
tried these on the built server:
- About 6,500 whole games of three to eight players, 4,400 of them with a dusk. Both tents, the other
  tent's voices, dusk's list, the scores and the winners all matched a tally kept outside the program.
  The real answer came first in 50.0% of 178,000 offers, and memory stayed under 7 MB.
- Up to 400 connections flooding other camps, with lines that are slow to wrap. A quiet camp still
  moved on within a tenth of a second of the time that `/who` gave.
- Forty connections claiming one seat together, three `/start`s at once, a line sent a byte at a
  time, a server frozen past a deadline, and a restart.
- Telnet's negotiation, editing keys, other encodings, names and talk that look like HTTP, and 24
  more pairs of answers that might agree.

### Bugs
No new one was found.

### For the owner to decide
These follow README.md or NOTES.md, or neither speaks of them, but they could hurt a player. The
worst are first.
- **A departure can show which answer is real.** Bat answered `Tea.` and dropped, 3 seconds into the
  answers. Ann was told at once that he was gone. Half a minute later she was offered `Tea.` and a
  sentence of 77 characters, which he had no time to type. Departures are always announced, but
  this is the very clue that `/who` holds back for the sake of rule 2.
- **A moment's drop by everyone, as on one Wi-Fi, can lose the whole game.** In round three, all
  three were cut off with a minute left to hand over their pieces, and began coming back 0.3 seconds
  later. The felt had already gone to the wind, with no hope of a dusk. They played two more perfect
  rounds, and the ger fell.
- **Whoever comes back is told nothing of what they missed.** Those three heard nothing of the felt
  until night. A player who was cut off at night, and came back after morning, never saw the other
  tent, the scores or who won.
- **One slow answer also loses your own piece.** Ann's time ran out on her answer as the wind. The
  other two chose at once, and everyone read `Ann stood too long`, though she was never shown her
  two answers. Likewise, if nobody calls in time, the suggested questions are never put to anyone,
  and the whole round is lost at once.
- **One `/quit` ends the game of friends who are on their way back.** Bat and Cy were cut off, and
  Ann typed `/quit`. She wasn't warned, and Bat came back at once to an empty camp with no game.
- **A word that's typed again can become a name.** After a wrong word, the next prompt asks for a
  name. Bat typed his word there with spaces, as he may at the word's own prompt, and then his camp.
  Everyone read `blue wolf 124 comes in out of the wind.`, and those words then took his seat.
- **A watcher can pass for a player at dusk.** `Су`, in Cyrillic, got in beside `Cy`. The others read
  `<Су> I gave mine back, so keep yours`. The arrival was announced, but it looks like Cy's return.
- **Only ASCII closing marks are ignored in answers.** The caller lost the piece over `好。` and `好`,
  `نعم؟` and `نعم`, and `Maybe…` and `Maybe...`. So too over `‘no’` and `'no'`.
- **Text that isn't plain UTF-8 is garbled, and its sender isn't told.** `да` and `ок` in Windows-1251
  both became `��`, and so agreed. `Teq`, a backspace and `a` went out as `Teqa`, and a left arrow
  as `[D`.
