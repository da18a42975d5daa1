// What the server saves, and the rules that it follows. Rows are held in memory, and each change is
// synced to a log on disk before the reply is sent.
import server/members
import server/private_rows { Private }
import server/saved_state
import server/store
import ../share/design { Design }
import ../share/naming
import ./absences { Absences }
import ./clock_rules
import ./club_rules
import ./envelope { Envelope }
import ./member_rules
import ./play_rules
import ./reply_rules
import ./roles { Role }
import ./rows {
  Challenge, ChallengeIndexes, Game, GameIndexes, Reminder, ReminderIndexes, Rulebook,
  RulebookIndexes, Turn,
}
import ./soundness { is_sound }
import ./vault { Envelopes, Vault }

// A form shows the message that follows each `where`.
pub type UserName = Text
  where not it.is_blank() and it.char_count() <= 100, "Enter a name of up to 100 characters."

// This isn't a unique index, since a release has to start on names that an earlier one let through.
pub data NameIndexes { look: store.Index<Text> }

pub NameIndexes is store.Indexes<Text, UserName> {
  fn add_keys(edit self, _id: Text, name: UserName) { @look.add(naming.key(name)) }
}

// access.stet says who may see these rows.
pub type State {
  // By user id. Show these to others, and not email addresses.
  pub names: store.Table<Text, UserName, store.InMemory, NameIndexes> = store.Table(),
  pub wants_mail: store.Table<Text, Bool> = store.Table(),  // by user id
  pub rulebooks: store.Table<Text, Rulebook, store.InMemory, RulebookIndexes> = store.Table(),
  pub challenges: store.Table<Text, Challenge, store.InMemory, ChallengeIndexes> = store.Table(),
  pub games: store.Table<Text, Game, store.InMemory, GameIndexes> = store.Table(),
  pub turns: store.Table<(Text, Int), Turn> = store.Table(),  // by game id and ply
  pub absences: store.Table<Text, Absences> = store.Table(),  // by user id
  pub reminders: store.Table<Text, Reminder, store.InMemory, ReminderIndexes> = store.Table(),
  pub outages: store.Table<Moment, Moment> = store.Table(),  // when each ended, by when it began
  pub last_up: Moment? = none,  // the latest time at which the server is known to have been serving

  // By user id. It's private, since the claims in main.stet can't see a field being used.
  last_active: store.Table<Text, Moment> = store.Table(),
  vault: Vault = Vault(),
}

pub State is store.Tables { vault as store.flat }

// main.stet lists the code that may call this.
pub fn State.envelope_table(self) -> read Envelopes { @vault.look() }

pub fn State.put_envelope(edit self, id: Str, take sealed: Private<Envelope>) {
  @vault.put(id, sealed)
}

pub fn State.remove_envelope(edit self, id: Str) { @vault.remove(id) }

// main.stet lists the code that may call this, and the next two.
pub fn State.activity_table(self) -> read store.Table<Text, Moment> { @last_active }

pub fn State.active_at(self, user_id: Str) -> Moment? { @last_active.get(user_id) }

// For a member who is doing something in a game, or with a challenge or their leave. Their
// opponents see the time, so adding a stored reply or taking one back mustn't count.
pub fn State.mark_active(edit self, user_id: Str, now: Moment) { @last_active.put(user_id, now) }

pub fn State.design_of(self, rulebook_id: Str) -> Design {
  @rulebooks.get(rulebook_id)?.design else panic("a published rulebook is never removed")
}

pub fn State.absences_of(self, user_id: Str) -> Absences { @absences.get(user_id) else Absences {} }

// A game's moves, in order.
pub fn State.record_of(self, id: Str) -> List<Turn> { @turns.all().under(id).values() }

// Whether a change has left every table but the envelopes as it was.
pub fn State.looks_unchanged(self, before: State) -> Bool {
  // A new table won't compile until it's listed here.
  State {
    names,
    wants_mail,
    rulebooks,
    challenges,
    games,
    turns,
    absences,
    reminders,
    outages,
    last_up,
    last_active,
    vault: _,
  } = self

  names.all_changes(before.names, (_, _, _) => false)
    and wants_mail.all_changes(before.wants_mail, (_, _, _) => false)
    and rulebooks.all_changes(before.rulebooks, (_, _, _) => false)
    and challenges.all_changes(before.challenges, (_, _, _) => false)
    and games.all_changes(before.games, (_, _, _) => false)
    and turns.all_changes(before.turns, (_, _, _) => false)
    and absences.all_changes(before.absences, (_, _, _) => false)
    and reminders.all_changes(before.reminders, (_, _, _) => false)
    and outages.all_changes(before.outages, (_, _, _) => false)
    and last_up == before.last_up
    and last_active.all_changes(before.last_active, (_, _, _) => false)
}

pub proof fn a_new_club_is_sound() { claim is_sound(State {}) }

pub const database = saved_state.Database<State>.new()

// Users sign in with an email address that they've shown is theirs. Their session is in a cookie.
pub const store_options: saved_state.Options = saved_state.Options {
  members: members.Options {
    token_transport: :cookie,
    names: :confirmed_emails,
    // So that an admin who leaves can be removed by another. Any admin can then demote or disable
    // the rest, so say that in your README.
    top_role: Role.admin.rank(),
  },
}

pub State is saved_state.Stored {
  keeps_members = true
  keeps_jobs = true
  staff_role = Role.organizer.rank()  // The lowest rank for an export that takes `Staff`.

  // This runs after every change, whichever mutation, job or sign-up made it. If a rule is broken,
  // nothing is saved.
  fn rules(before: State, after: State, edit tx: saved_state.Tx) {
    // A new table won't compile until it's listed here. Give it rules too.
    State {
      names: _,
      wants_mail: _,
      rulebooks: _,
      challenges: _,
      games: _,
      turns: _,
      absences: _,
      reminders: _,
      outages: _,
      last_up: _,
      last_active: _,
      vault: _,
    } = after

    // This function has a `proved require` of its own, so it passes theirs on to every change.
    member_rules.keep_all(before, after, edit tx)
    club_rules.keep_all(before, after, edit tx)
    play_rules.keep_all(before, after, edit tx)
    clock_rules.keep_all(before, after, edit tx)
    reply_rules.keep_all(before, after, edit tx)

    // Unlike those, this is only proved of a change to sound rows. A waiting player's envelope
    // replaces any in that game, and it takes `is_sound` to know that the old one was theirs.
    // `keeps_rule` can't take a condition, so its guard and its proof are written out.
    are_kept = reply_rules.replies_are_kept(before, after, tx.user_id)
    tx.guard_rule("a reply is kept until its game moves on", are_kept)
    if not tx.skips_proof {
      proved require if is_sound(before) { are_kept }
    }
  }

  // Every change is proved to keep the rows sound, so they only need testing when a new release
  // starts on another's. `before` is empty then.
  fn invariants(before: State, after: State, edit checks: saved_state.Checks) {
    are_sound = before.rulebooks.size() > 0 or soundness.test_all_rows(after)
    checks.guard_rule("the saved games are sound", are_sound)
    proved require if is_sound(before) and are_sound and checks.have_passed() { is_sound(after) }
  }
}
