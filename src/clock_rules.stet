// What the rules in `State.rules` mean for leave. Each public function says whether a change has
// kept one. None lets a change alter a time that has passed, so a deadline that has come stays.
import ./absences { Absences, Span }
import ./state { State }

pub fn leave_is_own(before: State, after: State, user_id: Str, time: Moment) -> Bool {
  after.absences.all_changes(before.absences, (member_id, old_row, new_row) => {
    (was, now) = (old_row else Absences {}, new_row else Absences {})
    if now.leaves == was.leaves { return true }
    latest = now.leaves.last() else return false
    member_id == user_id
      and if was.leave_ends(time) is none {
        now.leaves == was.leaves + [latest] and latest.from == time and now.days_left(time) >= 0
      } else {
        last = was.leaves.size - 1
        now.leaves == was.leaves[..last] + [Span { ..was.leaves[last], until: time }]
      }
  })
}
