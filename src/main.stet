// The Other Tent: a party game that friends reach with a line-by-line client, such as nc.

import cli
import net
import tasks
import unicode
import server/listener
import ./camp
import ./dusk
import ./errand
import ./game { Timing }
import ./round
import ./steppe { Shared }
import ./talk
import ./typed
import ./word

// Outside errand.stet, only `finish` can tell which answer is real. It's called in one place, once
// the handing over has ended.
claim never uses errand.Errand.finish except [round.Round.finish]
claim never uses round.Round.finish except [game.Game.end_phase]

// A game is only advanced by the function that claims to wait until it's due.
claim never uses game.Game.advance except [camp.Camp.move_on]

// A choice at dusk is only made by the function that claims whose it is.
claim never uses dusk.Dusk.choose except [game.Game.choose]
claim never uses game.Game.choose except [camp.Camp.respond]

// A word is only put into text by the two functions that claim whose it is, and who gets it.
claim never uses word.Word.spell except [camp.Camp.admit, camp.Camp.respond]

// Answers, names, camps, words and slips all ignore case by one rule.
claim never uses unicode.name_key except [typed.fold]

// Serves The Other Tent, a game for three to eight friends.
data Options is cli.Cli {
  listen: net.Address,    // where players connect, as HOST:PORT
  turn: Duration = 60s,   // how long a player has to type each line
  pause: Duration = 10s,  // how long the story rests between its passages
}

// The exit code is 2 for a bad option, and 1 for any other failure.
fn main() {
  Options { listen: address, turn, pause } = cli.read<Options>("other-tent")

  // `cli.read` has already refused any negative time.
  if turn <= 0s {
    fail cli.invalid("other-tent", "--turn has to be more than 0s")
  }

  with Shared = steppe.new(Timing { turn, pause }) {
    has_listened = listener.serve(
      address.host,
      address.port,
      talk.options,
      port => Console.line("listening on {address.line_with_port(port)}"),
      connection => talk.handle_connection(edit connection),
      talk.send_goodbye,
      background: steppe.keep_time,
    )
    if not has_listened { tasks.quit(1) }
  }
}
