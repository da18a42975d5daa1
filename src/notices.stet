// A member's switch for mail about games, which covers reminders too. notice_queue.stet sends the
// notices. This file's name is in its calls' addresses, which a tab keeps through an upgrade.
import server/backend { User }
import ./state { State }

export query are_wanted(user: User, db: State) -> Bool { wants_mail(db, user.id) }

export mutation set_wanted(user: User, edit db: State, is_wanted: Bool) {
  db.wants_mail.put(user.id, is_wanted)
}

pub fn wants_mail(db: State, member_id: Str) -> Bool { db.wants_mail.get(member_id) else true }
