// The rules for clocks, leave, outages and reminders. `keep_all` lists them, and each function
// after it says whether a change has kept one. Only an outage can stop a clock in the past.
import server/saved_state { Tx }
import ./absences { Absences, Span }
import ./play_rules { has_moved_on }
import ./roles { Role }
import ./state { State }

pub fn keep_all(before: State, after: State, edit tx: Tx) {
  on_time = tx.keeps_rule(
    "a game's clock runs from its start, its last move or its end",
    clocks_are_true(before, after, tx.now),
  )
  proved require on_time

  own_leave = tx.keeps_rule(
    "only a member takes their leave or ends it, from now and within their year's days",
    leave_is_own(before, after, tx.user_id, tx.now),
  )
  proved require own_leave

  are_timely = tx.keeps_rule(
    "a disabled member's clock is stopped and started by an organizer, from now",
    disablings_are_true(before, after, tx.role, tx.now),
  )
  proved require are_timely

  were_down = tx.keeps_rule(
    "an outage runs from when the server was last up until now",
    outages_are_true(before, after, tx.now),
  )
  proved require were_down

  once_a_turn = tx.keeps_rule(
    "a reminder is only set as a turn begins",
    reminders_begin_with_turns(before, after),
  )
  proved require once_a_turn
}

// Otherwise a player could put off the end of the wait, or bring it forward.
fn clocks_are_true(before: State, after: State, time: Moment) -> Bool {
  after.games.all_changes(before.games, (_, old_row, new_row) => {
    now = new_row else return true
    now.since == if old_row is some(was) and not has_moved_on(was, now) { was.since } else { time }
  })
}

fn leave_is_own(before: State, after: State, user_id: Str, time: Moment) -> Bool {
  after.absences.all_changes(before.absences, (member_id, old_row, new_row) => {
    (was, now) = (old_row else Absences {}, new_row else Absences {})
    if now.leaves == was.leaves { return true }
    latest = now.leaves.last() else return false
    member_id == user_id
      and if was.leave_ends(time) is none {
        now.leaves == was.leaves + [latest] and latest.from == time and now.days_left(time) >= 0
      } else {
        last = was.leaves.size - 1
        now.leaves == was.leaves[..last] + [Span { ..was.leaves[last], until: time }]
      }
  })
}

fn disablings_are_true(before: State, after: State, rank: Int, time: Moment) -> Bool {
  after.absences.all_changes(before.absences, (_, old_row, new_row) => {
    (was, now) = (old_row else Absences {}, new_row else Absences {})
    if now.disabled_since == was.disabled_since { return now.disablings == was.disablings }
    rank >= Role.organizer.rank() and match was.disabled_since {
      none => now.disabled_since == time and now.disablings == was.disablings
      some(from) => now.disabled_since is none
        and now.disablings == was.disablings + [Span { from, until: time }]
    }
  })
}

// The hour is written out here, so that a slip in outages.stet can't change the rule too.
fn outages_are_true(before: State, after: State, time: Moment) -> Bool {
  (after.last_up == before.last_up or after.last_up == time)
    and after.outages.all_changes(before.outages, (from, _, ended) => {
      from == before.last_up and ended == time and time - from >= 1h
    })
}

// Its row goes as its mail is queued, so no turn's mail is queued twice.
fn reminders_begin_with_turns(before: State, after: State) -> Bool {
  after.reminders.all_changes(before.reminders, (id, old_row, _) => {
    old_row is not none or after.games.get(id)?.position.ply != before.games.get(id)?.position.ply
  })
}
