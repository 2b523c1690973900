# The Other Tent

The Other Tent is a party game for three to eight friends, about how well you know each other's
voices. You're taking down a Mongolian ger in a blinding storm. You call a question to a friend, and
two answers come back. One is theirs, and the other is by a player who is secretly speaking for the
wind. You hand your piece of the ger toward the one that you believe, and the wind builds its own
tent from your mistakes.

The haunting is an invented tale, and no part of Mongolian belief or folklore.

## Hosting a game

One person runs the server, and each player connects with a line-by-line client, such as `nc` or
telnet. With Stet installed, build the server in this folder, and start it:

    stet build
    tmp/main --listen 127.0.0.1:7000

It prints `listening on 127.0.0.1:7000`. Open three more terminals, and run this in each:

    nc 127.0.0.1 7000

Each player is asked for a name and a camp, and friends who name the same camp play together. Type
`Ann` and then `gobi` in the first terminal, `Bat` and `gobi` in the second, and `Cy` and `gobi` in
the third. Then type `/start` in the first. After the greeting, Ann's terminal shows this:

    What is your name?
    Ann
    Which camp? Friends who name the same camp play together.
    gobi

    Your word: eager.frog.long.badger.4848
    Keep it to yourself. If you are cut off, it gets you back in.

    In camp: Ann.
    Type to talk, /start when everyone is here, or /help.
    Bat comes in out of the wind.
    Cy comes in out of the wind.
    /start

    By noon the west has gone brown. By one you cannot see your own hands. The ger
    has to come down before the wind takes it whole.

The rules follow, and ten seconds later she gets her first prompt:

    --- Round 1 of 5 ---
    First, what is inside. Someone opens the door, and the day comes in.

    You are holding the iron stove.
    Call a question to Bat, or press Enter to call this one. [60s]
      "What will you do first, when this is over?"

At the same moment, Bat is asked to call to Cy, and Cy to Ann. Each player's word, who holds which
piece, and the suggested questions are drawn by lot, so yours will differ. So are who speaks for the
wind, when more than three play, and the order of each pair of answers.

To let other machines in, listen on `0.0.0.0:7000`. Nothing is encrypted or saved, and anyone who
knows a camp's name can enter it. A *turn*, which is the time to type one line, is 60 seconds, and
the pause for reading between rounds is 10. To change them, add options such as
`--turn 90s --pause 5s`.

## Playing

### A round

There are five rounds: the hearth, the cover, the felt, the roof and the walls. Each has three
*phases*, which everyone plays at once.

1. **Calling.** You hold a piece, and call a question to the friend whom the game names.
2. **Answering.** You answer two questions, one as yourself, and one as the wind, in someone else's
   name.
3. **Handing over.** Two answers to your own question come back, and you type `1` or `2`.

The last of those looks like this:

    You called to Bat:
      "What can you smell?"
    Two answers come back in Bat's voice.
      1. "Smoke, and your feet."
      2. "Nothing you'd want to know about."
    Hand the iron stove toward 1 or 2. [60s]

If you pick your friend's answer, you save the piece and score 1. Otherwise the wind gets the piece,
and whoever spoke for it scores 2. If the two answers agree, as "Yes." and "yes" do, either counts as
your friend's.

### Winning

The ger stands if, at nightfall, you have more than half of the felt, of the roof and of the walls.
Then the highest score wins, and ties share the win. If it falls, the wind wins, and no player does.

At night you see what you saved, and the other tent, which is made of what you lost. The lies that
you believed are talking inside it. In the morning everyone owns up, and the scores are shown.

### Dusk

If the ger would fall, but giving pieces back could still save it, dusk comes after the fifth round.
It lists the pieces that lies took from the layers that are short:

    The roof lacks 1.
    ...
      1. the crown wheel (roof)
      2. the west bundle of roof poles (roof)

    For your ears only: you have 6 points, and you took 1 (the crown wheel).

Everyone may talk, and each player chooses in secret. `/give 1` gives that piece back, at the cost of
the 2 points that it earned, and `/keep` keeps everything. Your last choice counts.

### Talk and commands

Before a game, at dusk and once night falls, you can talk to the camp just by typing. At other times
the wind is too loud. A line that begins with `/` is a command.

| Command | What it does |
|-|-|
| `/start` | It begins a game, once three or more are in camp. Anyone there can type it. |
| `/who` | It shows who is in camp and, during a game, who is waited for and for how long. |
| `/help` | It shows the rules, your word, and what you were last asked. |
| `/give 1 3` | At dusk, it gives back those pieces, if you took them. |
| `/keep` | At dusk, it keeps everything that you took. |
| `/quit` | It leaves the camp, and closes your connection. |

### If you're late, or cut off

If your time runs out, you're *astray*, and the game goes on without you until you press Enter. A
player who is neither astray nor cut off is *present*.

On entering a camp you're given a private word. If you're cut off, come back with the same name and
camp, and give your word. You're in at once, even if the server hasn't missed you yet. Whoever loses
their word must sit out the game. Like any latecomer, they can watch under another name if the camp
has room.

## Fine points

**The wait.** From `/start` until morning, `/who` says who is holding you up, and the longest that it
can last:

    In camp: Ann, Bat, Cy, Dee.
    Waiting for Bat and Dee. [40s]

With nobody to name, as in a pause, it says `Waiting. [7s]`. During the answers and at dusk it names
only you, if you have yet to reply, so others may be waited for too. Their names would be a clue to
which answer is real, or show who has chosen. Anyone in camp can ask, and nobody else is told.

**Leaving during the answers.** When a friend left would be a clue too. So if a player leaves or
comes back during the answers, you aren't told until they end, and the roll call (`In camp: …`)
doesn't show it. One who left and came back isn't mentioned.

**Too few players.** If fewer than three are present, or even none, the round in hand finishes. The
game then waits one turn for three, and after that the wind takes what still stands.

**A slip at dusk.** If you mistype a choice, as `give 1.` or `Keep!`, nobody else sees it, and you're
reminded of the commands. That only covers a line whose words are all numbers, "give", "keep" or
"and". Anything else is talk, so everyone reads `I give 1`, `keep it` or `giev 1`.

**Capital letters.** Case doesn't matter in answers, names, camps, words or slips. The game can't
know your language, so there the Turkish `I`, `İ`, `ı` and `i` all count as one letter. `HAYIR`
agrees with `hayır`, but so does `kır` with `kir`.

**Floods.** If you fall 64 KB behind in reading, you miss others' talk, arrivals and departures until
you're less far behind, and are told `Some of it was lost in the wind.` You never miss anything else.

## Known limits

- As answers, England's and Scotland's flags agree.
- Only ASCII closing marks are ignored in answers, so `好。` and `好` don't agree.
- Editing keys, such as the arrows, and text that isn't UTF-8 are garbled.
- A phase or dusk ends at once when the last awaited player drops, even if all drop together.
- Whoever comes back isn't told what they missed.
- The last connected player's `/quit` ends the game without warning, unless someone is watching.
- Astray players get seats at `/start`, and their pieces go to the wind.
- A slow answer can also lose your own piece, since you're then astray when it's to be handed over.
- A short word, typed without its dots at the name prompt, can become a name, which the camp is shown.
- A name in another script can look like a player's, as the Cyrillic `Су` looks like `Cy`.
- A flooder can fill your screen, and on a slow link your prompts wait behind what's on its way.
- The game can't stop friends who set out to cheat. They can bring in a second player of their own,
  or put a message in a name, such as "mine says tea".

## What is proved

`stet prove --thorough` proves these rules for every input. They're about what the game decides, and
not about how that reaches your screen.

- **The tents.** By nightfall, each piece is in exactly one of the two tents. It's ours if the caller
  picked the friend's answer or one that agrees with it, if only the friend answered, or if it was
  given back. The night draws and lists each tent from its own pieces.
- **The stake.** The ger stands just when it has more than half of the felt, of the roof and of the
  walls. Then those with the highest score win. If it falls, no player does.
- **Scores.** You get 1 for each good guess, 2 for each good impersonation whose piece you kept, and
  nothing else.
- **The other tent.** Its voices are the lies that were believed, and no others. Each is there once,
  in the friend's voice, even if its piece came back.
- **Voices.** You're never asked to answer your own call, or to be the wind in your own name. Your
  line never counts as someone else's reply.
- **Order.** Each pair of answers is ordered by its own toss of a coin, which is taken to be fair.
  What you're offered doesn't show which answer is real, or which came first.
- **Who has replied.** During a phase, nothing that you type, and no coming or going, shows you who
  else has replied or which answer is real. The exception is that `/who` shows who has yet to call,
  or to hand over a piece. A round's results can't be read until the handing over ends.
- **Who has left.** If a player leaves or comes back during the answers, then until they end,
  nobody else is told, and the response to anyone else's line stays the same.
- **Dusk.** It comes just when the ger would fall and giving back could save it. It lists just the
  pieces that lies took from the layers that are short. A `/give` that names a piece you didn't take
  changes nothing. A piece comes back just if its taker's last choice was to give it, even if they
  then dropped.
- **Secrets at dusk.** Nothing that you type, and no coming or going, shows you what another player
  took, scored or chose, or whether they've chosen. A small family can still work out who took what.
- **Talk.** From `/start` until dusk or nightfall, only you see the response to your line. At dusk,
  the others are sent nothing of yours but talk, and never a command, or a line that the game takes
  for a slip.
- **The wait.** `/who` changes no reply or deadline, and only you see its response. From `/start`
  until morning, it names just those who are present and have yet to reply, but during the answers
  and at dusk, only you. The game is due to move on by the time that it gives.
- **No stalls.** A phase, or dusk, lasts until its deadline or until everyone present has replied,
  whichever is first. The deadline is one or two turns away, and no reply or return extends it. A
  player who leaves or strays isn't waited for. Each time the game moves on, it's nearer its end.
- **Seats.** During a game, nobody gets your seat without your word, and the word doesn't change. A
  wrong word changes nothing, and nobody is told. If you're still in camp, your word always gets you
  in, with your replies and deadline as they were.
- **Words.** The game shows your word only to you. It can't stop you from typing it to the camp.

The proofs rely on one rule that's checked as each round is dealt: the caller, the friend and the
wind are three different players.

The proofs of secrecy cover the direct response to a line, an arrival or a departure. Neither they
nor the tests cover how long a response takes. Everyone sees that a phase or dusk has ended, which it
may do because the last who was awaited has left. Outside the answers, they also see who comes and
goes.

## What is only tested

`stet test --thorough --scripts` tries these on examples and generated games, but nothing proves
them.

- **What reaches your screen.** That covers the wording, the pictures, the names and numbers in a
  message, the notice that the tale is invented, wrapping, and sending to the right connection.
- **Reading what you type.** That covers cleaning a line, reading it as a command, spotting a slip,
  and hearing talk when it should be heard. It also covers whether two answers agree, and whether two
  names or words are the same.
- **Dealing.** In each round, everyone gets one part of each kind.
- **Secrets in reminders, and as the game moves on.** Before morning, only you are told your score,
  and the wind's authors aren't named. Dusk's opening shows you only your own pieces, and the night
  names no giver.
- **The roll call.** That covers the one that someone gets on coming in, what's told when the answers
  end, and that `/who` names those who are waited for in the order that they had at `/start`.
- **The clock.** It looks every tenth of a second, and times are rounded, so the game can move on up
  to 0.6 seconds after the time shown.
- **Keeping your place.** Your seat is kept after you drop, has the word that you were shown, and is
  matched to your connection. An astray player stays astray in the next game.
- **Guessing a word.** A word is one of over 500 billion, all equally likely. Nothing limits
  guessing, so that a guesser can't lock you out.
- **Connections.** A closed one is noticed, a replaced one is closed, and their limits are kept. A
  flood cuts nobody off, and costs them only talk and notices. An empty camp is kept during a game,
  and then forgotten.

| Tests | What they try |
|-|-|
| src/camp.tests | Generated games, with players who drop and fall silent. Each prompt, deadline, result and score, and `/who`, is checked against the players' own record, in party.tests |
| src/secrets.tests | The real answer's place over 200 whole games, and pairs of games that differ only in a secret, or in who has left |
| src/scenes/, src/main.tests | The real server, on a simulated network and clock, with a file for each subject |
| src/steppe.tests | Generated comings and goings, to check when a camp is forgotten, and generated floods, to check what a slow reader gets |
| The other .tests files | The module of the same name. Several take made-up outcomes from samples.tests |
| test/run.stet | 25 full camps at once, on the built server, half of them with the longest dusk |
| test/flood.stet | A dusk that a watcher floods, on the built server |

## The code

NOTES.md has the rules that must always hold, and the details that this page leaves out.

| In src/ | What it has |
|-|-|
| ger, questions | The pieces and their picture, and questions to suggest |
| errand, round, game | One piece, one round and one game |
| reckoning | The tents, the believed lies and the scores |
| stake, dusk | Whether the ger stands and who wins, and giving pieces back |
| tale, ending | The words of the narration |
| camp | A group of friends and their game. The files in camp/ are its parts |
| camp/admission | Who gets in, with which word, and leaving |
| camp/roll | The roll call, and the news of who has come and gone |
| camp/lines | Commands, talk and replies |
| camp/pacing | Moving the game on, and reminders |
| camp/narration | Which passages and prompts each member is shown |
| word | The private words |
| steppe | All the camps, their outboxes and the clock |
| proofs/ | The proofs that an errand, a round, a game and a camp keep their secrets |
| main, talk, typed, post | Options, connections, and lines coming in and going out |
