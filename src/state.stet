// What the server saves, and the rules that it follows. Rows are held in memory, and each change is
// synced to a log on disk before the reply is sent.
import server/members
import server/private_rows { Private }
import server/saved_state
import server/store
import ../share/design { Design }
import ../share/naming
import ./absences { Absences }
import ./clock_rules
import ./club_rules
import ./envelope { Envelope }
import ./play_rules
import ./reply_rules
import ./roles { Role }
import ./rows {
  Challenge, ChallengeIndexes, Game, GameIndexes, Reminder, ReminderIndexes, Rulebook,
  RulebookIndexes, Turn,
}
import ./soundness { is_sound }
import ./vault { Envelopes, Vault }

// A form shows the message that follows each `where`.
pub type UserName = Text
  where not it.is_blank() and it.char_count() <= 100, "Enter a name of up to 100 characters."

// This isn't a unique index, since a release has to start on names that an earlier one let through.
pub data NameIndexes { look: store.Index<Text> }

pub NameIndexes is store.Indexes<Text, UserName> {
  fn add_keys(edit self, _id: Text, name: UserName) { @look.add(naming.key(name)) }
}

// access.stet says who may see these rows.
pub type State {
  // By user id. Show these to others, and not email addresses.
  pub names: store.Table<Text, UserName, store.InMemory, NameIndexes> = store.Table(),
  pub wants_mail: store.Table<Text, Bool> = store.Table(),  // by user id
  pub rulebooks: store.Table<Text, Rulebook, store.InMemory, RulebookIndexes> = store.Table(),
  pub challenges: store.Table<Text, Challenge, store.InMemory, ChallengeIndexes> = store.Table(),
  pub games: store.Table<Text, Game, store.InMemory, GameIndexes> = store.Table(),
  pub turns: store.Table<(Text, Int), Turn> = store.Table(),  // by game id and ply
  pub absences: store.Table<Text, Absences> = store.Table(),  // by user id
  pub reminders: store.Table<Text, Reminder, store.InMemory, ReminderIndexes> = store.Table(),
  pub outages: store.Table<Moment, Moment> = store.Table(),  // when each ended, by when it began
  pub last_up: Moment? = none,  // the latest time at which the server is known to have been serving

  // By user id. It's private, since the claims in main.stet can't see a field being used.
  last_active: store.Table<Text, Moment> = store.Table(),
  vault: Vault = Vault(),
}

pub State is store.Tables { vault as store.flat }

// main.stet lists the code that may call this.
pub fn State.envelope_table(self) -> read Envelopes { @vault.look() }

pub fn State.put_envelope(edit self, id: Str, take sealed: Private<Envelope>) {
  @vault.put(id, sealed)
}

pub fn State.remove_envelope(edit self, id: Str) { @vault.remove(id) }

// main.stet lists the code that may call this, and the next.
pub fn State.active_at(self, user_id: Str) -> Moment? { @last_active.get(user_id) }

// For a member who is doing something in a game, or with a challenge or their leave. Their
// opponents see the time, so adding a stored reply or taking one back mustn't count.
pub fn State.mark_active(edit self, user_id: Str, now: Moment) { @last_active.put(user_id, now) }

pub fn State.design_of(self, rulebook_id: Str) -> Design {
  @rulebooks.get(rulebook_id)?.design else panic("a published rulebook is never removed")
}

pub fn State.absences_of(self, user_id: Str) -> Absences { @absences.get(user_id) else Absences {} }

// A game's moves, in order.
pub fn State.record_of(self, id: Str) -> List<Turn> { @turns.all().under(id).values() }

// Whether a change has left every table but the envelopes as it was.
pub fn State.looks_unchanged(self, before: State) -> Bool {
  // A new table won't compile until it's listed here.
  State {
    names,
    wants_mail,
    rulebooks,
    challenges,
    games,
    turns,
    absences,
    reminders,
    outages,
    last_up,
    last_active,
    vault: _,
  } = self

  names.all_changes(before.names, (_, _, _) => false)
    and wants_mail.all_changes(before.wants_mail, (_, _, _) => false)
    and rulebooks.all_changes(before.rulebooks, (_, _, _) => false)
    and challenges.all_changes(before.challenges, (_, _, _) => false)
    and games.all_changes(before.games, (_, _, _) => false)
    and turns.all_changes(before.turns, (_, _, _) => false)
    and absences.all_changes(before.absences, (_, _, _) => false)
    and reminders.all_changes(before.reminders, (_, _, _) => false)
    and outages.all_changes(before.outages, (_, _, _) => false)
    and last_up == before.last_up
    and last_active.all_changes(before.last_active, (_, _, _) => false)
}

pub proof fn a_new_club_is_sound() { claim is_sound(State {}) }

pub const database = saved_state.Database<State>.new()

// Users sign in with an email address that they've shown is theirs. Their session is in a cookie.
pub const store_options: saved_state.Options = saved_state.Options {
  members: members.Options {
    token_transport: :cookie,
    names: :confirmed_emails,
    // So that an admin who leaves can be removed by another. Any admin can then demote or disable
    // the rest, so say that in your README.
    top_role: Role.admin.rank(),
  },
}

pub State is saved_state.Stored {
  keeps_members = true
  keeps_jobs = true
  staff_role = Role.organizer.rank()  // The lowest rank for an export that takes `Staff`.

  // This runs after every change, whichever mutation, job or sign-up made it. If a rule is broken,
  // nothing is saved.
  fn rules(before: State, after: State, edit tx: saved_state.Tx) {
    // A new table won't compile until it's listed here. Give it rules too.
    State {
      names,
      wants_mail,
      rulebooks: _,
      challenges: _,
      games: _,
      turns: _,
      absences: _,
      reminders: _,
      outages: _,
      last_up: _,
      last_active,
      vault: _,
    } = after

    only_own_name = names.all_changes(before.names, (member_id, _, _) => member_id == tx.user_id)
    tx.guard_rule(
      "only an organizer can set someone else's name",
      only_own_name or tx.role >= Role.organizer.rank(),
    )

    are_distinct = names.all_changes(before.names, (_, _, new_row) => {
      name = new_row else return true
      naming.is_readable(name) and names.count_by(it => it.look, naming.key(name)) == 1
    })

    tx.guard_rule("a new name can be read, and told from every other", are_distinct)

    own_choice = tx.keeps_rule(
      "only a member turns their own mail on or off",
      wants_mail.all_changes(before.wants_mail, (member_id, _, _) => member_id == tx.user_id),
    )
    proved require own_choice

    own_activity = tx.keeps_rule(
      "only a member makes themselves active, as of now",
      last_active.all_changes(before.last_active, (member_id, _, new_row) => {
        member_id == tx.user_id and new_row == tx.now
      }),
    )
    proved require own_activity

    by_organizer = tx.keeps_rule(
      "only an organizer can change a rulebook",
      club_rules.organizers_write_rulebooks(before, after, tx.role),
    )
    proved require by_organizer

    is_fixed = tx.keeps_rule(
      "a published rulebook never changes",
      club_rules.rulebooks_are_fixed(before, after),
    )
    proved require is_fixed

    is_playable = tx.keeps_rule(
      "a published rulebook can be played",
      club_rules.rulebooks_are_playable(before, after),
    )
    proved require is_playable

    has_own_title = tx.keeps_rule(
      "a rulebook is published under a title that can be read, and told from every other",
      club_rules.titles_are_distinct(before, after),
    )
    proved require has_own_title

    in_own_name = tx.keeps_rule(
      "nobody sends a challenge in someone else's name",
      club_rules.challenges_are_own(before, after, tx.user_id),
    )
    proved require in_own_name

    do_stand = tx.keeps_rule(
      "a challenge is never edited, or removed by a bystander",
      club_rules.challenges_stand(before, after, tx.user_id, tx.role),
    )
    proved require do_stand

    by_consent = tx.keeps_rule(
      "a game begins as both players agreed",
      club_rules.games_begin_as_agreed(before, after, tx.user_id),
    )
    proved require by_consent

    is_legal = tx.keeps_rule("every move is legal", play_rules.moves_are_legal(before, after))
    proved require is_legal

    by_mover = tx.keeps_rule(
      "every move is its player's own",
      play_rules.moves_are_own(before, after, tx.user_id),
    )
    proved require by_mover

    on_record = tx.keeps_rule(
      "the board follows the moves on record",
      play_rules.boards_follow_record(before, after),
    )
    proved require on_record

    stands =
      tx.keeps_rule("what has been played stands", play_rules.history_is_fixed(before, after))
    proved require stands

    stuck_loses = tx.keeps_rule(
      "a player with no legal move loses",
      play_rules.stuck_players_lose(before, after),
    )
    proved require stuck_loses

    ends_fairly = tx.keeps_rule(
      "nobody gives up a game for someone else",
      play_rules.endings_are_fair(before, after, tx.user_id, tx.now),
    )
    proved require ends_fairly

    on_time = tx.keeps_rule(
      "a game's clock runs from its start, its last move or its end",
      play_rules.clocks_are_true(before, after, tx.now),
    )
    proved require on_time

    own_leave = tx.keeps_rule(
      "only a member takes their leave or ends it, from now and within their year's days",
      clock_rules.leave_is_own(before, after, tx.user_id, tx.now),
    )
    proved require own_leave

    are_timely = tx.keeps_rule(
      "a disabled member's clock is stopped and started by an organizer, from now",
      clock_rules.disablings_are_true(before, after, tx.role, tx.now),
    )
    proved require are_timely

    were_down = tx.keeps_rule(
      "an outage runs from when the server was last up until now",
      clock_rules.outages_are_true(before, after, tx.now),
    )
    proved require were_down

    once_a_turn = tx.keeps_rule(
      "a reminder is only set as a turn begins",
      clock_rules.reminders_begin_with_turns(before, after),
    )
    proved require once_a_turn

    lapses = tx.keeps_rule(
      "an offer of a draw lapses at the next move",
      play_rules.offers_lapse(before, after),
    )
    proved require lapses

    by_author = tx.keeps_rule(
      "only its author writes a reply",
      reply_rules.replies_are_own(before, after, tx.user_id),
    )
    proved require by_author

    are_kept = reply_rules.replies_are_kept(before, after, tx.user_id)
    tx.guard_rule("a reply is kept until its game moves on", are_kept)
    if not tx.skips_proof {
      proved require if is_sound(before) { are_kept }
    }

    do_fit = tx.keeps_rule(
      "a reply is written for the very next answer",
      reply_rules.replies_fit(before, after, tx.user_id),
    )
    proved require do_fit

    are_dropped = tx.keeps_rule(
      "replies are thrown away when their game moves on",
      reply_rules.spent_replies_are_dropped(before, after, tx.user_id),
    )
    proved require are_dropped

    are_played = tx.keeps_rule(
      "a reply that's due is played",
      reply_rules.due_replies_are_played(before, after),
    )
    proved require are_played

    is_traceless = tx.keeps_rule(
      "a reply leaves no trace in other rows",
      reply_rules.replies_leave_no_trace(before, after),
    )
    proved require is_traceless
  }

  // Every change is proved to keep the rows sound, so they only need testing when a new release
  // starts on another's. `before` is empty then.
  fn invariants(before: State, after: State, edit checks: saved_state.Checks) {
    are_sound = before.rulebooks.size() > 0 or soundness.test_all_rows(after)
    checks.guard_rule("the saved games are sound", are_sound)
    proved require if is_sound(before) and are_sound and checks.have_passed() { is_sound(after) }
  }
}
