// The rules for members' names, their mail switch and when they were last active. `keep_all` lists
// them, and each function after it says whether a change has kept one.
import server/saved_state { Tx }
import ../share/naming
import ./roles { Role }
import ./state { State }

pub fn keep_all(before: State, after: State, edit tx: Tx) {
  // The rules for names aren't proved, and are only checked as each change is saved.
  tx.guard_rule(
    "only an organizer can set someone else's name",
    names_are_own(before, after, tx.user_id, tx.role),
  )
  tx.guard_rule(
    "a new name can be read, and told from every other",
    names_are_distinct(before, after),
  )

  own_choice = tx.keeps_rule(
    "only a member turns their own mail on or off",
    mail_switches_are_own(before, after, tx.user_id),
  )
  proved require own_choice

  own_activity = tx.keeps_rule(
    "only a member makes themselves active, as of now",
    activity_is_own(before, after, tx.user_id, tx.now),
  )
  proved require own_activity
}

fn names_are_own(before: State, after: State, user_id: Str, rank: Int) -> Bool {
  after.names.all_changes(before.names, (member_id, _, _) => member_id == user_id)
    or rank >= Role.organizer.rank()
}

fn names_are_distinct(before: State, after: State) -> Bool {
  after.names.all_changes(before.names, (_, _, new_row) => {
    name = new_row else return true
    naming.is_readable(name) and after.names.count_by(it => it.look, naming.key(name)) == 1
  })
}

fn mail_switches_are_own(before: State, after: State, user_id: Str) -> Bool {
  after.wants_mail.all_changes(before.wants_mail, (member_id, _, _) => member_id == user_id)
}

pub fn activity_is_own(before: State, after: State, user_id: Str, time: Moment) -> Bool {
  after.activity_table().all_changes(before.activity_table(), (member_id, _, new_row) => {
    member_id == user_id and new_row == time
  })
}
