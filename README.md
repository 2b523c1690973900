# The Other Tent

Three to eight friends take down a Mongolian ger in a blinding storm, while the wind builds its own
tent from their mistakes. This is a TCP server, and any line-by-line client can play.

The haunting is an invented tale, and no part of Mongolian belief or folklore.

## Running it

    stet build
    tmp/main --listen 127.0.0.1:7000

Each player connects, as with `nc 127.0.0.1 7000` or telnet, and gives a name and a camp. Friends
who name the same camp play together, and any of them types `/start`. There are also `/who`,
`/help` and `/quit`, and at dusk `/give` and `/keep`.

To let other machines in, listen on `0.0.0.0:7000`. Nothing is encrypted or saved, and a camp's name
is its only key. `--turn 90s` changes the time to type a line (60s), and `--pause 5s` the time to
read between rounds (10s).

## Playing

There are five rounds: the hearth, the cover, the felt, the roof and the walls. In each, you hold a
piece and call a question to a friend. Then you answer two questions, one as yourself, and one as
the wind, in someone else's name. Then this comes back:

    You called to Bat:
      "What can you smell?"
    Two answers come back in Bat's voice.
      1. "Smoke, and your feet."
      2. "Nothing you'd want to know about."
    Hand the iron stove toward 1 or 2. [60s]

Know your friend, and you save the piece and score 1. Otherwise the wind gets the piece, and whoever
spoke for it scores 2. If the two answers agree, as "Yes." and "yes" do, either counts as your
friend's.

From `/start` until morning, `/who` also says who is holding you up, and the longest that it can last:

    In camp: Ann, Bat, Cy, Dee.
    Waiting for Bat and Dee. [40s]

With nobody to name, as in a pause, it says `Waiting. [7s]`. During the answers and at dusk it names
only you, if you have yet to reply, so others may be waited for too. Their names would be a clue to
which answer is real, or show who has chosen. Anyone in camp can ask, and nobody else is told.

The ger stands only if, at nightfall, you have more than half of the felt, of the roof and of the
walls. Then the highest score wins, and ties share the win. If it falls, the wind wins.

If it would fall, but giving pieces back could still save it, dusk comes after the fifth round:

    The roof lacks 1.
    ...
      1. the crown wheel (roof)
      2. the west bundle of roof poles (roof)

    For your ears only: you have 6 points, and you took 1 (the crown wheel).

Everyone may talk, and each chooses in secret. `/give 1` gives that piece back, at the cost of the 2
points that it earned, and `/keep` keeps everything. Your last choice counts. At night you see what
you saved, and what you lost, and hear who's inside it. In the morning everyone owns up.

On entering a camp you're given a private word, such as `brave.camel.417`, and `/help` shows it
again. If you're cut off, come back with the same name and camp, and give your word. You're in at
once, even if the server hasn't missed you yet. Whoever loses their word must sit out the game,
though they can watch under another name if the camp has room.

If you're all cut off together, the round in hand finishes, and the game waits one turn for three of
you. It ends at once if the last to leave is one of its players, and typed `/quit`.

The game can't stop friends who set out to cheat. They can bring in a second player of their own, or
put a message in a name, such as "mine says tea", which the whole camp is shown.

## How sure it is

Proved, with where each proof stops:
- **The tents.** By nightfall, each of the ger's pieces is in exactly one of the two tents. It's ours
  if the caller picked the friend's answer or one that agrees with it, or only the friend answered, or
  it was given back. The night draws and lists nothing but each tent's own pieces. That the pictures
  and lists do appear, how they look, and the night's comforts are only tested.
- **The stake.** The ger stands just when it has more than half of the felt, of the roof and of the
  walls. If it does, the winners are just those with the highest score, and if not, there are none.
  Putting that into words, and the counts in a round's results and at dusk, are only tested.
- **Dusk.** It comes just when the ger would fall and giving back could save it, and lists just the
  short layers' pieces that lies took. A `/give` is taken only if all of its numbers are the player's
  own pieces, and a refused one changes nothing. A choice counts only for its speaker, replaces their
  last, and stands if they drop. A piece comes back just if the player who took it was giving it when
  dusk ended. Reading a line as a command, handing every choice on to that rule, and printing the
  list with its numbers are only tested.
- **Secrets at dusk.** The response to a line, an arrival or a departure is the same whatever the
  other players took, scored or chose, and whether or not they've chosen. The response to a command
  goes to its speaker alone. The proof covers those three steps in the camp, and not the code that
  calls them. The reminders, that dusk's opening shows each player only their own pieces, and that
  the night names no giver are only tested. A small family can still work out who took what.
- **Order.** Each pair of answers is ordered by its own toss of a coin, which is taken to be fair. A
  caller is offered the same choice as if the other answer were the real one, and it doesn't depend
  on which answer came first. Putting that choice into words is only tested.
- **Who has replied.** During a phase, the response to a command, any other line, an arrival or a
  departure is the same whoever else has replied, and whichever answers are real. The one exception
  is that `/who` shows who has yet to call, or to hand over a piece. A round's results can't be read
  before its choosing ends. The proof covers those three steps in the camp, and not the code that
  calls them, the reminders, or how long a response takes. That a phase has ended is no secret.
- **The wait.** `/who` changes no reply or deadline, and its response goes to the asker alone. It
  tells of the wait just from `/start` until morning. It names just the players who are present and
  have yet to reply, in the order of their seats, but during the answers and at dusk nobody other
  than the asker. The game is due to move on by the time that it gives. Putting the names into
  words, rounding the time, that seats follow the roll call at `/start`, and the clock, which looks
  every tenth of a second, are only tested.
- **Talk.** From `/start` until dusk or nightfall, the response to a line goes to its speaker alone.
  At dusk, a line sends the others nothing but itself, and not even that if it's taken for a slip.
  This proof stops at the same place. Arrivals and departures are still announced to everyone, by
  name. Which lines are slips, and that talk is heard when it should be, are only tested.
- **Voices.** Nobody is asked to answer their own call, or to be the wind in their own name. A line
  only counts as a reply by the player who was asked. Picking the friend's answer saves the piece,
  and picking the wind's loses it unless the two agree. Which answers agree, matching a connection
  to its seat, and the names in a prompt are only tested.
- **Seats.** During a game, whoever gives a seat's name is refused unless they give its word, and
  the seats' words don't change. A refusal changes nothing, and nobody is told. Someone who's still
  in camp always gets in with their word. The step that lets them in changes no reply or deadline,
  and stops nobody from being waited for. Comparing names and words, that a seat's word is the one
  that its player was shown, and that a dropped player's place is kept are only tested.
- **Words.** A word is only shown on an arrival, who sees a new one or the one that they gave, or in
  response to its own player's line. Neither step sends it to anyone else. Carrying text to the
  right connection, and how many words there are, are only tested. Nothing limits guessing, or stops
  a player from typing their own word to the camp.
- **Scores.** A player's score is 1 for each good guess and 2 for each good impersonation whose
  piece they kept, and nothing else. Printing it, and telling it to them alone until morning, are only tested.
- **The other tent.** Its voices are made from the believed lies, each once, in the friend's voice,
  and from no others, even if their pieces came back. Printing them is only tested.
- **No stalls.** After each arrival, departure, line or tick of the clock, a round or dusk is still
  open only if its deadline is ahead and a player who's counted as present has yet to reply. A phase
  gets one or two turns, and dusk two, which no reply or return extends, and neither is cut short on
  a present player. One who leaves, or lets their time run out, stops being waited for. Each step
  brings the game nearer to its end. Noticing a closed connection, sending the prompts, the clock
  itself, and not waiting for the same player again in the next game are only tested.

Checked at run time: the caller, the friend and the wind are three different players. The proofs
above rely on that check.

Also only tested: that everyone gets one part of each kind, that the wind's authors aren't named
before morning, the notice that the tale is invented, closing a replaced connection, keeping and
forgetting an empty camp, the limits on connections, and cleaning and wrapping what players type.

| Tests | |
|-|-|
| src/camp.tests | Generated games, with players who drop and fall silent. Each prompt, deadline, result and score, and `/who`, is checked against the players' own record, in party.tests |
| src/secrets.tests | The real answer's place over 200 whole games, and pairs of games that differ only in a secret |
| src/main.tests | The real server, on a simulated network and clock |
| src/steppe.tests | Generated comings and goings, to check when a camp is forgotten |
| test/run.stet | 25 full camps at once, on the built server, half of them with the longest dusk |

## The code

| In src/ | |
|-|-|
| ger, questions | The pieces and their picture, and questions to suggest |
| errand, round, game | One piece, one round and one game |
| reckoning | The tents, the believed lies and the scores |
| stake, dusk | Whether the ger stands and who wins, and giving pieces back |
| tale, ending | The narration |
| camp | A group of friends, their commands, and who is told what |
| word | The private words |
| steppe | All the camps, their outboxes and the clock |
| proofs/ | That a phase or dusk gives nothing away |
| main, talk, typed, post | Options, connections, and lines coming in and going out |
