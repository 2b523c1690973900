# The Other Tent

Three to eight friends take down a Mongolian ger in a blinding storm, while the wind builds its own
tent from their mistakes. This is a TCP server, and any line-by-line client can play.

The haunting is an invented tale, and no part of Mongolian belief or folklore.

## Running it

    stet build
    tmp/main --listen 127.0.0.1:7000

Each player connects, as with `nc 127.0.0.1 7000` or telnet, and gives a name and a camp. Friends
who name the same camp play together, and any of them types `/start`. There are also `/who`,
`/help` and `/quit`.

To let other machines in, listen on `0.0.0.0:7000`. Nothing is encrypted or saved, and a camp's name
is its only key. `--turn 90s` changes the time to type a line (60s), and `--pause 5s` the time to
read between rounds (10s).

## Playing

There are five rounds: the hearth, the cover, the felt, the roof and the walls. In each, you hold a
piece and call a question to a friend. Then you answer two questions, one as yourself, and one as
the wind, in someone else's name. Then this comes back:

    You called to Bat:
      "What can you smell?"
    Two answers come back in Bat's voice.
      1. "Smoke, and your feet."
      2. "Nothing you'd want to know about."
    Hand the iron stove toward 1 or 2. [60s]

Know your friend, and you save the piece and score 1. Otherwise the wind gets the piece, and whoever
spoke for it scores 2. At night you see what you saved, and what you lost, and hear who's inside it.

If you're cut off, come back with the same name and camp.

## How sure it is

Proved:
- By nightfall, the two tents between them hold exactly the ger's pieces. That a ger has no piece
  twice, and that the narration lists each tent rightly, are only tested.
- A caller is offered the same choice as if the other answer were the real one, and it doesn't depend
  on which answer came first. That the real one's place is a fair coin toss, and that no other
  message shows who was quicker, are only tested.
- Of two different answers, picking the friend's saves the piece, and picking the wind's loses it.
- After each arrival, departure, line or tick of the clock, a round is still open only if its
  deadline is ahead and a player who's counted as present has something to type. Each step brings
  the game nearer to its end. Noticing who's present, working out and sending their prompts, and
  the clock itself are only tested.

Checked at run time: the caller, the friend and the wind are three different players.

Only tested: the scores, the voices in the other tent, the notice that the tale is invented, coming
back to a seat, and cleaning what players type. Generated games, with players who drop and fall
silent, are checked against the players' own tally. test/run.stet plays 25 full camps at once on the
built server.

## The code

| In src/ | |
|-|-|
| ger, questions | The pieces and their picture, and questions to suggest |
| errand, round, game | One piece, one round and one game |
| reckoning | The tents, the believed lies and the scores |
| tale, ending | The narration |
| camp | A group of friends, their commands, and who is told what |
| steppe | All the camps, their outboxes and the clock |
| main, talk, typed, post | Options, connections, and lines coming in and going out |
