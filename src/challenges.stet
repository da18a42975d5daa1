// How a game begins: one member sends a challenge, and another accepts it. A challenge can't be
// edited, so whoever accepts one gets the game that they were shown.
import calls
import unicode
import server/backend { Tx, User }
import ../share/board { Side }
import ../share/game { Pace }
import ./access
import ./account { name_of }
import ./notice_queue
import ./reminders
import ./rows
import ./state { State, database }

const max_waiting = 10

pub data Opponent { key id: Text, name: Text }

pub data Challenge {
  key id: Text,
  rulebook_id: Text,
  title: Text,
  author: Text,
  author_side: Side,
  invitee: Text?,
  pace: Pace?,
  sent_at: Moment,
  is_mine: Bool,
}

// Leaves out those who can't sign in.
export query opponents(user: User) -> List<Opponent> {
  database.members()
    .list().items
    .filter(member => member.id != user.id and not member.disabled and not member.invited)
    .map(member => Opponent { id: member.id, name: name_of(database.state(), member.id) })
    .sorted_by(opponent => unicode.lower(opponent.name))
}

// Gives the newest first.
export query list(user: User, db: State) -> List<Challenge> {
  claim succeeds and every it in result {
    db.challenges.row(it.id) is some(saved)
      and (saved.invitee_id is none or saved.invitee_id == user.id or saved.author_id == user.id)
  }

  access.challenges(db, user).reversed().map(((id, saved)) => Challenge {
    id,
    rulebook_id: saved.rulebook_id,
    title: db.design_of(saved.rulebook_id).name,
    author: name_of(db, saved.author_id),
    author_side: saved.author_side,
    invitee: saved.invitee_id.map(invitee_id => name_of(db, invitee_id)),
    pace: saved.pace,
    sent_at: saved.sent_at,
    is_mine: saved.author_id == user.id,
  })
}

// Returns the challenge's id, which its game will have too.
export mutation send(
  user: User,
  edit db: State,
  edit tx: Tx,
  rulebook_id: Text,
  invitee_id: Text?,
  side: Side,
  pace: Pace? = none,
) -> Text {
  _ = access.rules_to_play(db, user, rulebook_id)
  if invitee_id == user.id { fail calls.invalid("You can't challenge yourself.") }
  if invitee_id is some(member_id) and tx.members.get(member_id)?.disabled != false {
    fail calls.invalid("That person isn't in the club.")
  }

  if db.challenges.count_by(it => it.author, user.id) >= max_waiting {
    fail calls.invalid("You have {max_waiting} challenges waiting. Withdraw one first.")
  }

  id = tx.new_id()
  db.challenges.insert(id, rows.Challenge {
    rulebook_id,
    author_id: user.id,
    author_side: side,
    invitee_id,
    sent_at: tx.now,
    pace,
  })

  db.mark_active(user.id, tx.now)
  if invitee_id is some(member_id) { notice_queue.tell(edit tx, member_id, id) }
  id
}

// `pace` is the one that the member was shown. A page from before there were paces sends none.
export mutation accept(user: User, edit db: State, edit tx: Tx, id: Text, pace: Pace? = none) {
  claim if succeeds { db.games.row(id) is some(saved) and saved.pace == pace }

  challenge = access.challenge_to_accept(db, user, id)
  if pace != challenge.pace {
    fail calls.invalid("Reload the page to see this challenge's pace, and then try again.")
  }

  position = access.rules_to_play(db, user, challenge.rulebook_id).start()
  (white_id, black_id) = match challenge.author_side {
    :white => (challenge.author_id, user.id)
    :black => (user.id, challenge.author_id)
  }

  begun = rows.Game {
    rulebook_id: challenge.rulebook_id,
    white_id,
    black_id,
    position,
    since: tx.now,
    pace,
  }

  db.challenges.remove(id)
  db.games.insert(id, begun)
  db.mark_active(user.id, tx.now)
  reminders.reset(edit db, id, begun, tx.now)
  notice_queue.tell(edit tx, white_id, id)
  notice_queue.cancel(edit tx, black_id, id)
}

// Its author withdraws it, or its invitee declines it.
export mutation remove(user: User, edit db: State, edit tx: Tx, id: Text) {
  access.check_may_remove_challenge(db, user, id)
  db.challenges.remove(id)
  db.mark_active(user.id, tx.now)
}

// Nobody should start a game with someone who has left, or wait for their answer.
pub fn remove_all_of(edit db: State, member_id: Str) {
  for (id, saved) in db.challenges.all().to_list() {
    if saved.author_id == member_id or saved.invitee_id == member_id { db.challenges.remove(id) }
  }
}
