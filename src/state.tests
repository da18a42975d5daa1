// What tests need of State's private fields. Each rule's test is beside the file that has the rule.

pub fn empty_club() -> State { State {} }

pub fn forget_activity(edit db: State, user_id: Str) { db.last_active.remove(user_id) }
