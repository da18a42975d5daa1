// What the rules in `State.rules` mean for clocks. Each function says whether a change has kept
// one. Only an outage can stop a clock in the past.
import ./absences { Absences, Span }
import ./roles { Role }
import ./state { State }

pub fn leave_is_own(before: State, after: State, user_id: Str, time: Moment) -> Bool {
  after.absences.all_changes(before.absences, (member_id, old_row, new_row) => {
    (was, now) = (old_row else Absences {}, new_row else Absences {})
    if now.leaves == was.leaves { return true }
    latest = now.leaves.last() else return false
    member_id == user_id
      and if was.leave_ends(time) is none {
        now.leaves == was.leaves + [latest] and latest.from == time and now.days_left(time) >= 0
      } else {
        last = was.leaves.size - 1
        now.leaves == was.leaves[..last] + [Span { ..was.leaves[last], until: time }]
      }
  })
}

pub fn disablings_are_true(before: State, after: State, rank: Int, time: Moment) -> Bool {
  after.absences.all_changes(before.absences, (_, old_row, new_row) => {
    (was, now) = (old_row else Absences {}, new_row else Absences {})
    if now.disabled_since == was.disabled_since { return now.disablings == was.disablings }
    rank >= Role.organizer.rank() and match was.disabled_since {
      none => now.disabled_since == time and now.disablings == was.disablings
      some(from) => now.disabled_since is none
        and now.disablings == was.disablings + [Span { from, until: time }]
    }
  })
}

// The hour is written out here, so that a slip in outages.stet can't change the rule too.
pub fn outages_are_true(before: State, after: State, time: Moment) -> Bool {
  (after.last_up == before.last_up or after.last_up == time)
    and after.outages.all_changes(before.outages, (from, _, ended) => {
      from == before.last_up and ended == time and time - from >= 1h
    })
}

// Its row goes as its mail is queued, so no turn's mail is queued twice.
pub fn reminders_begin_with_turns(before: State, after: State) -> Bool {
  after.reminders.all_changes(before.reminders, (id, old_row, _) => {
    old_row is not none or after.games.get(id)?.position.ply != before.games.get(id)?.position.ply
  })
}
