// A camp is one group of friends. Its methods never wait, and add what they have to say to `post`.
import ./game { max_players }
import ./post { Letter, Session }
import ./typed

data Member { session: Session, name: Text }

pub type Camp { members: List<Member> = [] }
  claim @members.size <= max_players

pub type Refusal = name_taken | camp_full

pub fn Camp.new() -> Camp { Camp {} }

pub fn Camp.is_empty(self) -> Bool { @members.is_empty() }

pub fn Camp.join(edit self, edit post: List<Letter>, session: Session, name: Str) {
  if @members.any(member => typed.is_same_name(member.name, name)) { fail Refusal.name_taken }
  if @members.size >= max_players { fail Refusal.camp_full }
  @announce(edit post, "{name} comes in out of the wind.")
  @members.push(Member { session, name })
  post.push(Letter { to: session, text: "\n{@roll_call()}" })
}

pub fn Camp.leave(edit self, edit post: List<Letter>, session: Session) {
  at = @members.find_where(member => member.session == session) else return
  member = @members.remove(at)
  @announce(edit post, "{member.name} is gone into the dust.")
}

// Acts on a cleaned line from a member.
pub fn Camp.hear(edit self, edit post: List<Letter>, session: Session, line: Str) {
  speaker = @members.first_where(member => member.session == session) else return
  if line.lower_ascii() == "/who" { return post.push(Letter { to: session, text: @roll_call() }) }
  if line.is_empty() { return }
  for member in @members {
    if member.session != session {
      post.push(Letter { to: member.session, text: "  <{speaker.name}> {line}" })
    }
  }
}

fn Camp.roll_call(self) -> Text { "In camp: {@members.map(member => member.name).join(", ")}." }

fn Camp.announce(self, edit post: List<Letter>, text: Str) {
  for member in @members { post.push(Letter { to: member.session, text }) }
}
