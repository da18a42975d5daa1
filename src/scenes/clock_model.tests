// Plays random moves, leave, disabling and outages against the server and against a plain model.
// The model ticks each clock by half a day, where the server works its deadlines out from spans.
import random
import time
import server/scenarios { Checkpoint, checkpoint, kill, move_clock, start, wait }
import /share/board { move }
import ../endings
import ../games
import ../helpers/accounts { invited, signed_in }
import ../helpers/library { published }
import ../helpers/mailbox { reminders_to }
import ../helpers/pairing { Pairing, pair_up }
import ../helpers/refusals { not_yet, refusal }
import ../helpers/timing { days, days_left }
import ../leave
import ../main { play }
import ../people
import ../turns

const names: [Str] = ["ann", "bo"]
const shuffle: [Str] = ["c1d3", "b5a3", "d3c1", "a3b5"]

// Times are in ticks.
data Member {
  leave_ahead: Int = 0,
  leave_year: Int = 0,
  used: Map<Int, Int> = Map(),  // days, by year
  is_disabled: Bool = false,
  reminders: Int = 0,
  idle: Int = 0,
}

data Timer { pace: Int, ply: Int = 0, run: Int = 0, silence: Int = 0 }

data Model { now: Moment, members: List<Member>, timers: List<Timer> }

fn Model.tick(edit self, is_down: Bool = false) {
  for edit timer in @timers {
    edit mover = @members[timer.ply % 2]
    if mover.leave_ahead > 0 { continue }
    timer.silence += 1
    if mover.is_disabled or is_down { continue }
    timer.run += 1
    if timer.run == 2 * (timer.pace - 1) { mover.reminders += 1 }
  }

  for edit member in @members {
    member.leave_ahead = max(0, member.leave_ahead - 1)
    member.idle += 1
  }

  @now += 12h
}

fn Model.days_left(self, who: Int) -> Int {
  30 - (@members[who].used.get(time.date(@now).year) else 0)
}

// One member tries something, unless they're disabled, or the admin disables or enables them.
fn take_step(pairs: [Pairing], ids: [Text], edit model: Model, edit rng: random.Rng) {
  (who, action) = (rng.below(2), rng.below(8))
  (days_free, year) = (model.days_left(who), time.date(model.now).year)
  edit member = model.members[who]
  if action == 0 or member.is_disabled {
    member.is_disabled = action < 4
    return signed_in("admin").send(Server.people.set_disabled(ids[who], member.is_disabled))
  }

  client = signed_in(names[who])
  if action <= 2 {
    count = rng.below(14)
    is_granted = member.leave_ahead == 0 and 1 <= count <= days_free
    expect (refusal(client, Server.leave.begin(count)) is none) == is_granted
    if not is_granted { return }
    (member.leave_ahead, member.leave_year) = (2 * count, year)
    member.used.get_or_insert(year, 0) += count
  } else if action == 3 {
    expect (refusal(client, Server.leave.end()) is none) == (member.leave_ahead > 0)
    if member.leave_ahead == 0 { return }
    member.used.get_or_insert(member.leave_year, 0) -= (member.leave_ahead - 1) / 2
    member.leave_ahead = 0
  } else {
    which = rng.below(2)
    Timer { pace, ply, .. } = copy model.timers[which]
    if ply % 2 != who { return }
    client.send(Server.turns.send(pairs[which].id, ply, move(shuffle[ply % 4]), "", []))
    model.timers[which] = Timer { pace, ply: ply + 1 }
  }

  member.idle = 0
}

fn compare(pairs: [Pairing], model: Model, since: Checkpoint) {
  for who, member in model.members {
    expect reminders_to(names[who], since).size == member.reminders
    if member.is_disabled { continue }
    client = signed_in(names[who])
    expect days_left(client) == model.days_left(who)
    for which, timer in model.timers {
      record = client.send(Server.games.get(pairs[which].id))
      expect record.opponent_active_at.map(it => (model.now - it + 6h) / 12h)
        == model.members[1 - who].idle

      seen = record.game.prospects
      (mover, ticks_left) = (model.members[timer.ply % 2], 2 * timer.pace - timer.run)
      expect (seen.is_out_of_time, seen.is_abandoned) == (ticks_left <= 0, timer.silence >= 60)
      if ticks_left <= 0 { continue }

      // The scene's own steps take well under an hour in all.
      ticks_away = seen.deadline.map(it => (it - model.now + 6h) / 12h)
      expect ticks_away
        == if mover.is_disabled { none } else { some(mover.leave_ahead + ticks_left) }
      if who != timer.ply % 2 {
        expect refusal(client, Server.endings.claim_win(pairs[which].id, timer.ply)) == not_yet
      }
    }
  }
}

test "clocks, leave and reminders go as the model says, across a new year" (seed: u32)
    with scenarios {
  set_time_limit(5m)
  play(() => {
    move_clock(days(285))
    ((ann, ann_id), (bo, bo_id), harbor) = (invited("ann"), invited("bo"), published())
    (pairs, since) = ([3, 7].map(pace => pair_up(ann, bo, harbor, pace)), checkpoint())
    var rng = random.new(seed)
    var model = Model {
      now: Moment.from_ms(since.at),
      members: [Member {}, Member {}],
      timers: [Timer { pace: 3 }, Timer { pace: 7 }],
    }

    for _ in 0..30 {
      take_step(pairs, [ann_id, bo_id], edit model, edit rng)
      for _ in 0..rng.below(7) {
        model.tick()
        move_clock(12h)
        wait(3s)
        if rng.below(8) == 0 {
          model.tick(is_down: true)
          kill()
          move_clock(12h)
          start([])
          wait(1m)  // This makes up for the outage being reckoned to begin a few seconds early.
        }
      }

      compare(pairs, model, since)
    }
  })
}
