// The roll call, and the news of who has come and gone. Only this part changes the roll.
part of camp

// A player who came back during the answers may not be on the roll, but knows that they're here.
fn Camp.roll_call(self, asker: Str) -> Text {
  is_listed = find_name(asker, @roll) is not none
  "In camp: {@roll.join(", ")}{if is_listed { "" } else { ", {asker}" }}."
}

// When a friend left, or came back, says how long they had to type, and so which answer is theirs.
fn Camp.hides_whereabouts(self, name: Str) -> Bool {
  @game is some(current) and current.is_answering() and seat_of(name, current) is not none
}

fn Camp.note_arrival(edit self, edit post: List<Letter>, member: Member) {
  if @hides_whereabouts(member.name) { return }
  @announce_arrival(edit post, member)
  @remove_from_roll(member.name)  // They're still on it if their old connection was open.
  @roll.push(member.name)
}

fn Camp.note_departure(edit self, edit post: List<Letter>, name: Str) {
  if @hides_whereabouts(name) { return }
  @announce_departure(edit post, name)
  @remove_from_roll(name)
}

fn Camp.remove_from_roll(edit self, name: Str) {
  if find_name(name, @roll) is some(at) { @roll.remove(at) }
}

// Once the answers have ended, tells the camp which players have gone or come since they began.
fn Camp.reveal_whereabouts(edit self, edit post: List<Letter>, players: [Text]) {
  for player in players {
    match (find_name(player, @roll), @find_member(player)) {
      (some(at), none) => @announce_departure(edit post, @roll[at])
      (none, some(at)) => @announce_arrival(edit post, @members[at])
      else => {}
    }
  }

  @roll = @members.map(member => member.name)
}

fn Camp.announce_arrival(self, edit post: List<Letter>, member: Member) {
  @announce(edit post, arrival_notice(member.name), is_chatter: true, except: member.session)
}

fn arrival_notice(name: Str) -> Text { "{name} comes in out of the wind." }

fn Camp.announce_departure(self, edit post: List<Letter>, name: Str) {
  @announce(edit post, "{name} is gone into the dust.", is_chatter: true)
}
