# Notes

## Open questions
- **Who names the friend?** The game does, going around the family in turn. If callers chose, one
  player could be left with seven questions to answer and another with none.
- **What if one of the two answers never comes?** Showing the other, or a stock line beside it,
  would betray which is real. So the caller gets no choice and nobody scores. The piece is saved if
  the friend answered, and lost if not.
- **What if fewer than three players are left?** The round in hand is finished. The next needs a
  third voice, so the game waits one turn's time for it, and then the wind takes what still stands.
- **How secret is the wind?** Its authors are named only with the final scores. Three players can
  always work out who it is, and four often can, though not which answer it wrote.

## Rules that must always hold
1. Every piece of our ger ends up in exactly one of the two tents.
2. Neither when the answers arrive nor the order they're shown in tells me which one is real.
3. A player who drops, or goes silent, never stalls our round.
4. One answer is my friend's own, and the other is by a third player, never by me or that friend.
5. I score for a good guess or a good impersonation, and for nothing else.
6. The voices in the other tent are the false answers we believed: all of them, and no others.
7. The haunting is presented as an invented tale.
