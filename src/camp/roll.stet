// The roll call, and the news of who has come and gone.
part of camp

// A player who came back during the answers may not be on the roll, but knows that they're here.
fn Camp.roll_call(self, asker: Str) -> Text {
  is_listed = @roll.any(name => typed.is_same_name(name, asker))
  "In camp: {@roll.join(", ")}{if is_listed { "" } else { ", {asker}" }}."
}

// When a friend left, or came back, says how long they had to type, and so which answer is theirs.
fn Camp.hides_whereabouts(self, name: Str) -> Bool {
  @game is some(current) and current.is_answering() and seat_of(name, current) is not none
}

// Once the answers have ended, tells the camp which players have gone or come since they began.
fn Camp.update_roll(edit self, edit post: List<Letter>, players: [Text]) {
  for player in players {
    listed = @roll.first_where(name => typed.is_same_name(name, player))
    match (listed, @members.first_where(member => typed.is_same_name(member.name, player))) {
      (some(name), none) => @announce(edit post, departure_notice(name), is_chatter: true)
      (none, some(member)) => @tell_others(edit post, member, arrival_notice(member.name))
      else => {}
    }
  }

  @roll = @members.map(member => member.name)
}

fn arrival_notice(name: Str) -> Text { "{name} comes in out of the wind." }

fn departure_notice(name: Str) -> Text { "{name} is gone into the dust." }
