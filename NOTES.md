# Notes

## Rules that must always hold
1. Every piece of our ger ends up in exactly one of the two tents.
2. Neither when the answers arrive nor the order they're shown in tells me which one is real.
3. A player who drops, goes silent, comes back or tries to never stalls our round.
4. One answer is my friend's own, and the other is by a third player, never by me or that friend.
5. I score for a good guess or a good impersonation, and for nothing else. A piece that I give
   back costs me the 2 points that it earned, and gains nobody any.
6. The voices in the other tent are the false answers we believed: all of them, and no others,
   even if their pieces came back.
7. The haunting is presented as an invented tale.
8. During a game, nobody gets my seat without my word, and nobody else is ever sent my word.
9. Coming back, or trying to, never shows who has replied. Until the answers end, nothing shows me
   that another player has left or come back during them.
10. I never lose a piece by picking an answer that agrees with my friend's.
11. A piece that I took comes back only by my final choice at dusk. Until morning, the game tells
    nobody else what I took or chose, beyond which pieces came back. Until dusk ends, it doesn't
    even show whether I've chosen.
12. A player wins only if the ger stands.
13. Asking `/who` never counts as a reply or changes a deadline, and nobody else is sent anything.
    The game moves on by the time that it gives, to the nearest second.
14. No flood of talk, arrivals or departures gets me cut off, or costs me a prompt.

## Other rules
These add to what SPEC.md and README.md say.

### The game
- **Dealing.** A ger has five pieces for each player who starts. An absent player's piece goes to the
  wind, and is one of the least needed in that round. Each caller's friend goes around the family in
  turn.
- **Time.** Answering has two turns, for both answers, and so has dusk. The other phases have one.
  Those still typing are reminded when a quarter of a turn is left.
- **Missing replies.** A caller who asks nothing calls the suggested question, and one who never
  picks loses the piece. If an answer never comes, the caller is offered neither, and the piece is
  saved just if the friend answered. Nobody scores without a pick.
- **Agreeing.** Answers are compared without their invisible characters, or any `.`, `!`, `?` or
  spaces at the end, and with `’` as `'`. Those that are nothing but such marks need the same marks.
  Both are shown as typed.
- **Results.** Everyone is shown both answers, and is told if the voices agreed, even if the caller
  never picked. The results of the felt, the roof and the walls say how many pieces were saved, and
  how many are needed. A player can win while cut off.
- **Astray.** An astray player isn't dealt in. Until nightfall, even at dusk, the line that finds them
  is dropped, since it may be a late reply, and the only command that finds them is a choice that's
  accepted. After that any line does.
- **Dusk.** It needs no minimum of players. Everyone present is asked, and only a choice is a reply.
  Its list is in the order that the pieces came down, and only they can come back. Coming in, or
  `/help`, shows the list and the time left, and shows a player their own score, pieces and choice.
  Every piece that's given comes back, even if it's more than was needed, or too little. Everyone is
  told which, and night follows at once. Morning says who gave back and kept what.
- **Choices.** One who makes no choice keeps everything, and a choice stands after `/quit`. A `/give`
  needs one or more numbers, with spaces between them. Any other is refused whole, and so is a
  `/keep` with more after it. Both are refused outside dusk, and from watchers.
- **Slips.** A slip is no choice, and is held back only at dusk, even from a watcher. It needs a word
  besides `and`. Invisible characters are ignored, letters are parted from digits, of any script, and
  all else counts as a space.

### The camp
- **Room.** A camp holds eight, counting the seats of players cut off from a game, which lasts from
  `/start` until morning. A watcher's `/quit` never ends a game.
- **The roll call.** It lists players and watchers in the order of arrival, and their comings and
  goings are announced at once, except a player's during the answers. Until those end, its players
  are those who were connected when they began, in the same order and spelling. A player who wasn't,
  and has come back, also sees their own name, last. When the answers end, and before anything else,
  the others are told of each player who has gone or come since they began, in the order that they
  had at `/start`. One who left and came back has then moved down the roll call.
- **`/who`.** Its line about the wait spells names as they were at `/start`, and isn't sent on coming
  in. Its time is what's left of the phase, dusk, the pause or the wait for a third player, rounded
  as in the prompts, and never less than 0.
- **Names.** A name has up to 20 characters: letters and digits, with any spaces, `-`, `'` or `’`. The
  two apostrophes are the same. An opening quote (`‘`) is refused, and so is an invisible mark, such
  as the Mongolian vowel separator.
- **Words.** A word is one of 900 billion, and no two in a camp are the same. Its dots and spaces
  don't matter. It stays the same while its player is in the camp or holds a seat, and their name
  needs it, with one exception: between games, an astray player's name is free. The right word gets
  a player in even if the camp is full, and the others are told as of any arrival. A free name comes
  with a new word. Either way, any old connection is told why, and closed. If a name comes free while
  someone is being asked for its word, they get in whatever they type, unless the camp is full.

### The server
- **Lines.** A line has up to 500 bytes, and one of only invisible characters is empty, in talk too.
  One that begins with `/` is a command, which needs its English letters. Invisible characters never
  count in a command, even before its `/`.
- **Wrapping.** Text is wrapped at 78 columns, and a word that's wider than a row is cut to fit.
- **Closing.** A connection is closed after 5 silent minutes outside a camp or 2 hours inside one, or
  if it falls 256 KB behind in reading. It then has a minute to read what's left. In a camp, its
  lines are still heard while it isn't reading, and not reading is no other reason to close it.
- **Being behind.** That counts what the server has yet to send, and not what the network holds. Each
  stretch of missed talk, arrivals and departures gets one notice, where the first would have stood.
- **Options.** A turn has to be more than 0s, and a pause can't be negative. A bad option makes the
  server exit with 2.
