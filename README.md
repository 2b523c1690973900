# The Other Tent

Three to eight friends take down a Mongolian ger in a blinding storm, while the wind builds its own
tent from their mistakes. This is a TCP server, and any line-by-line client can play.

The haunting is an invented tale, and no part of Mongolian belief or folklore.

## Running it

    stet build
    tmp/main --listen 127.0.0.1:7000

Each player connects, as with `nc 127.0.0.1 7000` or telnet, and gives a name and a camp. Friends
who name the same camp play together, and any of them types `/start`. There are also `/who`,
`/help` and `/quit`, and at dusk `/give` and `/keep`.

To let other machines in, listen on `0.0.0.0:7000`. Nothing is encrypted or saved, and a camp's name
is its only key. `--turn 90s` changes the time to type a line (60s), and `--pause 5s` the time to
read between rounds (10s).

## Playing

There are five rounds: the hearth, the cover, the felt, the roof and the walls. In each, you hold a
piece and call a question to a friend. Then you answer two questions, one as yourself, and one as
the wind, in someone else's name. Then this comes back:

    You called to Bat:
      "What can you smell?"
    Two answers come back in Bat's voice.
      1. "Smoke, and your feet."
      2. "Nothing you'd want to know about."
    Hand the iron stove toward 1 or 2. [60s]

Know your friend, and you save the piece and score 1. Otherwise the wind gets the piece, and whoever
spoke for it scores 2. If the two answers agree, as "Yes." and "yes" do, either counts as your
friend's. The game can't know your language, so `I`, `İ`, `ı` and `i` all count as one letter, in
answers, names and camps. `HAYIR` agrees with `hayır`, but so does `kır` with `kir`.

From `/start` until morning, `/who` also says who is holding you up, and the longest that it can last:

    In camp: Ann, Bat, Cy, Dee.
    Waiting for Bat and Dee. [40s]

With nobody to name, as in a pause, it says `Waiting. [7s]`. During the answers and at dusk it names
only you, if you have yet to reply, so others may be waited for too. Their names would be a clue to
which answer is real, or show who has chosen. Anyone in camp can ask, and nobody else is told.

When a friend left would be a clue too. So if a player leaves or comes back during the answers, you
aren't told until they end, and the roll call doesn't show it. One who left and came back isn't
mentioned.

The ger stands only if, at nightfall, you have more than half of the felt, of the roof and of the
walls. Then the highest score wins, and ties share the win. If it falls, the wind wins.

If it would fall, but giving pieces back could still save it, dusk comes after the fifth round:

    The roof lacks 1.
    ...
      1. the crown wheel (roof)
      2. the west bundle of roof poles (roof)

    For your ears only: you have 6 points, and you took 1 (the crown wheel).

Everyone may talk, and each chooses in secret. `/give 1` gives that piece back, at the cost of the 2
points that it earned, and `/keep` keeps everything. Your last choice counts. At night you see what
you saved, and what you lost, and hear who's inside it. In the morning everyone owns up.

If you mistype a choice, as `give 1.` or `Keep!`, nobody else sees it, and you're reminded of the
commands. That only covers a line whose words are all numbers, "give", "keep" or "and". Anything else
is talk, so everyone reads `I give 1`, `keep it` or `giev 1`.

On entering a camp you're given a private word, such as `brave.camel.quiet.river.4170`, and `/help`
shows it again. If you're cut off, come back with the same name and camp, and give your word. You're
in at once, even if the server hasn't missed you yet. Whoever loses their word must sit out the game,
though they can watch under another name if the camp has room.

If you're all cut off together, the round in hand finishes, and the game waits one turn for three of
you. It ends at once if the last to leave is one of its players, and typed `/quit`.

If you fall 64 KB behind in reading, you miss others' talk, arrivals and departures until you're less
far behind, and are told `Some of it was lost in the wind.` You never miss anything else. A flooder
can still fill your screen, and on a slow link your prompts wait behind what's already on its way.

The game can't stop friends who set out to cheat. They can bring in a second player of their own, or
put a message in a name, such as "mine says tea", which the whole camp is shown.

## How sure it is

A round has three phases: calling, answering, and handing over the pieces. A player is present unless
they're cut off, or astray, which means that their time ran out and they haven't been back since.

Proved:
- **The tents.** By nightfall, each piece is in exactly one of the two tents. It's ours if the caller
  picked the friend's answer or one that agrees with it, if only the friend answered, or if it was
  given back. The night draws and lists each tent from its own pieces.
- **The stake.** The ger stands just when it has more than half of the felt, of the roof and of the
  walls. Then those with the highest score win. If it falls, no player does.
- **Scores.** You get 1 for each good guess, 2 for each good impersonation whose piece you kept, and
  nothing else. That only you are told your score before morning is only tested.
- **The other tent.** Its voices are the lies that were believed, and no others. Each is there once,
  in the friend's voice, even if its piece came back.
- **Voices.** You're never asked to answer your own call, or to be the wind in your own name. Your
  line never counts as someone else's reply.
- **Order.** Each pair of answers is ordered by its own toss of a coin, which is taken to be fair.
  What you're offered doesn't show which answer is real, or which came first.
- **Who has replied.** During a phase, nothing that you type, and no coming or going, shows you who
  else has replied or which answer is real. The exception is that `/who` shows who has yet to call,
  or to hand over a piece. A round's results can't be read until the handing over ends.
- **Who has left.** If a player leaves or comes back during the answers, then until they end,
  nobody else is told, and the response to anyone else's line stays the same. The roll call that
  someone gets on coming in, and what's told when the answers end, are only tested.
- **Dusk.** It comes just when the ger would fall and giving back could save it. It lists just the
  pieces that lies took from the layers that are short. A `/give` that names a piece you didn't take
  changes nothing. A piece comes back just if its taker's last choice was to give it, even if they
  then dropped.
- **Secrets at dusk.** Nothing that you type, and no coming or going, shows you what another player
  took, scored or chose, or whether they've chosen. That dusk's opening shows you only your own
  pieces, and that the night names no giver, are only tested. A small family can still work out who
  took what.
- **Talk.** From `/start` until dusk or nightfall, only you see the response to your line. At dusk,
  the others are sent your talk, but never a command, or a line that the game takes for a choice
  without its `/`, such as `give 1`. Spotting those is only tested, and so is that talk is heard
  when it should be.
- **The wait.** `/who` changes no reply or deadline, and only you see its response. From `/start`
  until morning, it names just those who are present and have yet to reply, but during the answers
  and at dusk, only you. The game is due to move on by the time that it gives. The rounding, and that
  the names follow the roll call at `/start`, are only tested.
- **No stalls.** A phase, or dusk, lasts until its deadline or until everyone present has replied,
  whichever is first. The deadline is one or two turns away, and no reply or return extends it. A
  player who leaves or strays isn't waited for. Each time the game moves on, it's nearer its end.
  That an astray player stays astray in the next game is only tested.
- **Seats.** During a game, nobody gets your seat without your word, and the word doesn't change. A
  wrong word changes nothing, and nobody is told. If you're still in camp, your word always gets you
  in, with your replies and deadline as they were. That your place is kept after you drop, and that
  your seat has the word that you were shown, are only tested.
- **Words.** The game shows your word only to you. It can't stop you from typing it to the camp.

Where the proofs stop:
- **They don't say that a word is hard to guess.** Nothing limits guessing, so that a guesser can't
  lock you out. That a word is one of over 500 billion, all equally likely, is only tested.
- **They're about what the game decides, and not what reaches your screen.** The wording, the
  pictures, the names and numbers in a message, and sending it to the right connection are only
  tested. So are reading a line as a command, and matching a connection to its seat.
- **Comparing text is only tested:** whether two answers agree, and whether two names or words are
  the same. REVIEWS.md has cases that it gets wrong.
- **The clock is only tested,** and so is noticing a closed connection. The clock looks every tenth
  of a second, so with rounding, the game can move on up to 0.6 seconds after the time shown.
- **The proofs of secrecy cover the direct response** to a line, an arrival or a departure. Reminders,
  and what's sent as the game moves on, are only tested, and how long a response takes isn't covered.
  Everyone sees that a phase or dusk has ended, which it may do because the last who was awaited
  has left. Outside the answers, they also see who comes and goes.

Checked at run time: the caller, the friend and the wind are three different players. The proofs
above rely on that check.

Also only tested: that everyone gets one part of each kind, that the wind's authors aren't named
before morning, the notice that the tale is invented, closing a replaced connection, keeping and
forgetting an empty camp, the limits on connections, that a flood cuts nobody off and costs them only
talk and notices, and cleaning and wrapping what players type.

| Tests | |
|-|-|
| src/camp.tests | Generated games, with players who drop and fall silent. Each prompt, deadline, result and score, and `/who`, is checked against the players' own record, in party.tests |
| src/secrets.tests | The real answer's place over 200 whole games, and pairs of games that differ only in a secret, or in who has left |
| src/scenes/, src/main.tests | The real server, on a simulated network and clock |
| src/steppe.tests | Generated comings and goings, to check when a camp is forgotten, and generated floods, to check what a slow reader gets |
| test/run.stet | 25 full camps at once, on the built server, half of them with the longest dusk |
| test/flood.stet | A dusk that a watcher floods, on the built server |

## The code

| In src/ | |
|-|-|
| ger, questions | The pieces and their picture, and questions to suggest |
| errand, round, game | One piece, one round and one game |
| reckoning | The tents, the believed lies and the scores |
| stake, dusk | Whether the ger stands and who wins, and giving pieces back |
| tale, ending | The narration |
| camp | A group of friends, their commands, and who is told what |
| word | The private words |
| steppe | All the camps, their outboxes and the clock |
| proofs/ | That a phase or dusk gives nothing away |
| main, talk, typed, post | Options, connections, and lines coming in and going out |
