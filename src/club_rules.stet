// What each rule in `State.rules` means. Each function says whether a change has kept one.
import ../share/design
import ./roles { Role }
import ./state { State }

// ## Rulebooks

pub fn organizers_write_rulebooks(before: State, after: State, rank: Int) -> Bool {
  after.rulebooks.all_changes(before.rulebooks, (_, _, _) => rank >= Role.organizer.rank())
}

pub fn rulebooks_are_fixed(before: State, after: State) -> Bool {
  after.rulebooks.all_changes(before.rulebooks, (_, old_row, new_row) => {
    was = old_row else return true
    if was.stage is :draft { return true }
    new_row is some(now) and now.stage is not :draft and now.design == was.design
  })
}

pub fn rulebooks_are_playable(before: State, after: State) -> Bool {
  after.rulebooks.all_changes(before.rulebooks, (_, old_row, new_row) => {
    now = new_row else return true
    is_newly_out = now.stage is not :draft and (old_row?.stage else :draft) is :draft
    not is_newly_out or design.problems(now.design.rules).is_empty()
  })
}
