# Notes

## Open questions
None.

## Rules that must always hold
1. Every piece of our ger ends up in exactly one of the two tents.
2. Neither when the answers arrive nor the order they're shown in tells me which one is real.
3. A player who drops, or goes silent, never stalls our round.
4. One answer is my friend's own, and the other is by a third player, never by me or that friend.
5. I score for a good guess or a good impersonation, and for nothing else. A piece that I give
   back costs me the 2 points that it earned, and gains nobody any.
6. The voices in the other tent are the false answers we believed: all of them, and no others,
   even if their pieces came back.
7. The haunting is presented as an invented tale.
8. During a game, nobody gets my seat without my word, and nobody else is ever sent my word.
9. Coming back, or trying to, never stalls a round or shows who has replied.
10. I never lose a piece by picking an answer that agrees with my friend's.
11. Until morning, the game tells nobody else which pieces I took or what I chose at dusk, beyond
    which pieces came back. Until dusk ends, it doesn't even show whether I've chosen.
12. A piece comes back only by the final choice of the player who took it.
13. A player wins only if the ger stands.
14. Asking `/who` never counts as a reply or changes a deadline, and nobody else is sent anything.
15. The game moves on by the time that `/who` gives, to the nearest second.
16. No flood of talk, arrivals or departures gets me cut off, or costs me a prompt.
17. Until the answers end, nothing shows me that another player has left or come back during them.

## Other rules
- A ger has five pieces for each player who starts. An absent player's piece goes to the wind, and
  is one of the least needed in that round.
- The game names each caller's friend, going around the family in turn.
- If one of the two answers never comes, the caller gets no choice and nobody scores. The piece is
  saved if the friend answered, and lost if not.
- If fewer than three players are left, the round in hand is finished. The game then waits one turn
  for three, and after that the wind takes what still stands.
- The wind's authors are named only with the final scores, though a small family can work them out.
- A caller who asks nothing calls the suggested question. One who never chooses loses the piece, and
  nobody scores.
- Answering has two turns' time, for both answers. A phase ends early once everyone present has
  replied, and those still typing are reminded when a quarter of a turn is left.
- A player whose time runs out is astray, and isn't waited for or dealt in until they type again.
  Until nightfall, even at dusk, that line is dropped, since it may be a late reply, and a command
  doesn't count. After that any line does. One who's still astray at `/start` gets a seat, and
  begins astray.
- From `/start` until morning, `/who` ends with a line about the wait, but the roll call on coming
  in doesn't. It names those who are present and have yet to call or to hand over a piece, in the
  order and the spelling that they had at `/start`. During the answers and at dusk it names only the
  asker, if they have yet to reply. Its time is what's left of the phase, the pause or the wait for
  a third player, rounded as in the prompts, and never less than 0.
- Both answers are shown to everyone after each round. Until morning you're told only your own score.
- Two answers agree if they're the same apart from case, invisible characters, `’` for `'`, and any
  `.`, `!`, `?` or spaces at the end. Those that are nothing but such marks need the same marks. Both
  are shown as typed, and either counts as the friend's. The results say that the voices agreed, even
  if the caller never chose.
- The ger stands if at nightfall we have more than half of each of the felt, the roof and the walls.
  Then the highest score wins, even if its player is cut off, and ties share the win. Otherwise the
  wind wins. Those three rounds' results say how many pieces were saved, and how many are needed.
- Dusk follows the fifth round's results if the ger would fall, and would stand if every piece lost
  to a believed lie came back. Only such pieces of the short layers are listed, in the order that
  they came down, and only they can come back.
- At dusk a player's last `/give` or `/keep` counts, even if they drop or quit, and one who makes no
  choice keeps everything. A `/give` needs one or more numbers, with spaces between them, all of
  pieces that the player took. Any other is refused whole, and so is a `/keep` with more after it.
  Both are refused outside dusk, and from watchers.
- Dusk has two turns' time and needs no minimum of players. It's a phase like any other, in which
  everyone present is asked, and only a choice is a reply. If nobody is present, it ends at once. A
  choice also finds an astray player, but a refused one doesn't. Coming in, or `/help`, shows the
  list and the time left, and shows a player their own score, pieces and choice.
- At dusk, a line of only numbers, `give`, `keep` and `and`, with at least one that isn't `and`, isn't
  passed on, even from a watcher. It's no choice, and its sender is reminded of the commands. Case
  and invisible characters are ignored, letters are parted from digits, of any script, and all else
  counts as a space. Once night falls, such a line is talk again.
- Every piece that's given comes back, even if it's more than was needed, or too little. Everyone is
  told which, and night follows at once. Morning says who gave back and kept what.
- Players can talk before a game, at dusk and once night falls, but at no other time. `/who` lists
  watchers too.
- Arrivals and departures are announced at once, except a player's during the answers. Until those
  end, a roll call has the players who were connected when they began, in the same order and
  spelling. A player who wasn't, and has come back, also sees their own name, last.
- When the answers end, and before anything else, the others are told of each player who was
  connected when they began and now isn't, or the reverse, in the order of the roll call at `/start`.
  The roll call is then in the order of arrival again, so one who left and came back has moved down.
- A camp holds eight, counting the seats of players cut off from a game until it's over. Latecomers
  watch.
- A player's word is one of 900 billion, all equally likely, and no two in a camp are the same. Its
  case, dots and spaces don't matter. It stays the same while they're in the camp or hold a seat. One
  that a player types as talk, a question or an answer is passed on like any other text.
- A name that's in use in a camp, or holds a seat in its game, needs its word. A wrong or empty one
  changes nothing, and nobody there is told. There's no limit on tries. A game lasts from `/start`
  until morning.
- The right word gets a player in at once, even in a full camp, and their old connection is told why
  and closed. Their replies and their deadline stand. The others are told as of any arrival.
- Between games, the name of a player who's gone or astray is free, and comes with a new word. An
  astray player's old connection is then closed. If a name comes free while someone is being asked
  for its word, they get in whatever they type, unless the camp is full.
- A game goes on with nobody connected, as it does with fewer than three. A camp is forgotten once
  it's empty and has no game under way, or at once if the last to leave has a seat and typed `/quit`.
  A watcher's `/quit` never ends a game.
- A name has up to 20 characters: letters and digits, with any spaces, `-`, `'` or `’`. Case doesn't
  matter, and the two apostrophes are the same. An opening quote (`‘`) is refused, and so is an
  invisible mark, such as the Mongolian vowel separator.
- `I`, `İ`, `ı` and `i` are one letter in answers, names, camps and words, and in spotting a mistyped
  choice at dusk. A command needs its English letters.
- A line has up to 500 bytes, and one that begins with `/` is a command. Invisible characters never
  count in a command, even before its `/`.
- A line of only invisible characters is an empty line, in talk too.
- Text is wrapped at 78 columns, and a word that's wider than a row is cut to fit.
- A connection is closed after 5 silent minutes outside a camp or 2 hours inside one, or if it falls
  256 KB behind in reading. It then has a minute to read what's left. In a camp, its lines are still
  heard while it isn't reading, and not reading is no other reason to close it.
- Being behind counts what the server has yet to send, and not what the network holds. A stretch of
  missed talk, arrivals and departures ends once the reader is less than 64 KB behind, and its
  notice stands where the first of them would have.
