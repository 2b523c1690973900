# Notes

## Open questions
- **Should wrong words be limited?** They aren't, so a script could guess its way into a seat. On
  loopback it gets about 170,000 tries a second, which covers every word in a minute. A limit for
  each seat would let anyone lock its player out, and a longer word is harder to remember.
- **Should a watcher's `/quit` end the game?** It does if they're the last to leave, even while all
  of the players are cut off and trying to get back. It could take a player's `/quit`.
- **Should answers that only look the same agree?** They don't if one has an invisible character in
  it, or a curly apostrophe where the other's is straight. The caller then has to guess.

## Rules that must always hold
1. Every piece of our ger ends up in exactly one of the two tents.
2. Neither when the answers arrive nor the order they're shown in tells me which one is real.
3. A player who drops, or goes silent, never stalls our round.
4. One answer is my friend's own, and the other is by a third player, never by me or that friend.
5. I score for a good guess or a good impersonation, and for nothing else.
6. The voices in the other tent are the false answers we believed: all of them, and no others.
7. The haunting is presented as an invented tale.
8. During a game, nobody gets my seat without my word, and nobody else is ever sent my word.
9. Coming back, or trying to, never stalls a round or shows who has replied.
10. I never lose a piece by picking an answer that agrees with my friend's.

## Other rules
- A ger has five pieces for each player who starts. An absent player's piece goes to the wind, and
  is one of the least needed in that round.
- The game names each caller's friend, going around the family in turn.
- If one of the two answers never comes, the caller gets no choice and nobody scores. The piece is
  saved if the friend answered, and lost if not.
- If fewer than three players are left, the round in hand is finished. The game then waits one turn
  for three, and after that the wind takes what still stands.
- The wind's authors are named only with the final scores, though a small family can work them out.
- A caller who asks nothing calls the suggested question. One who never chooses loses the piece, and
  nobody scores.
- Answering has two turns' time, for both answers. A phase ends early once everyone present has
  replied, and those still typing are reminded when a quarter of a turn is left.
- A player whose time runs out is astray, and isn't waited for or dealt in until they type again.
  Until nightfall that line is dropped, since it may be a late reply, and a command doesn't count.
  After that any line does. One who's still astray at `/start` gets a seat, and begins astray.
- Both answers are shown to everyone after each round. Until morning you're told only your own score.
- Two answers agree if they're the same apart from case, and any `.`, `!`, `?` or spaces at the end.
  Those that are nothing but such marks have to be identical. Both are shown as typed, and either
  counts as the friend's. The results say that the voices agreed, even if the caller never chose.
- Players can talk before a game and once night falls, but not in between. Arrivals and departures
  are always announced, and `/who` lists watchers too.
- A camp holds eight, counting the seats of players cut off from a game until it's over. Latecomers
  watch.
- A player's word is one of nine million, and no two in a camp are the same. Its case, dots and
  spaces don't matter. It stays the same while they're in the camp or hold a seat. One that a player
  types as talk, a question or an answer is passed on like any other text.
- A name that's in use in a camp, or holds a seat in its game, needs its word. A wrong or empty one
  changes nothing, and nobody there is told. A game lasts from `/start` until morning.
- The right word gets a player in at once, even in a full camp, and their old connection is told why
  and closed. Their replies and their deadline stand. The others are told that they've come in.
- Between games, the name of a player who's gone or astray is free, and comes with a new word. An
  astray player's old connection is then closed. If a name comes free while someone is being asked
  for its word, they get in whatever they type, unless the camp is full.
- A game goes on with nobody connected, as it does with fewer than three. A camp is forgotten once
  it's empty and has no game under way, or at once if the last to leave typed `/quit`.
- A name has up to 20 characters: letters and digits, with any spaces, `-`, `'` or `’`. Case doesn't
  matter, and the two apostrophes are the same. An opening quote (`‘`) is refused, and so is an
  invisible mark, such as the Mongolian vowel separator.
- A line has up to 500 bytes, and one that begins with `/` is a command.
- A line of only invisible characters is an empty line, in talk too.
- Text is wrapped at 78 columns, and a word that's wider than a row is cut to fit.
- A connection is closed after 5 silent minutes outside a camp or 2 hours inside one, or if it falls
  256 KB behind in reading.
