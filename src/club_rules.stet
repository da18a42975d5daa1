// The rules for rulebooks and challenges. `keep_all` lists them, and each function after it says
// whether a change has kept one.
import server/saved_state { Tx }
import ../share/design
import ../share/naming
import ./roles { Role }
import ./state { State }

pub fn keep_all(before: State, after: State, edit tx: Tx) {
  by_organizer = tx.keeps_rule(
    "only an organizer can change a rulebook",
    organizers_write_rulebooks(before, after, tx.role),
  )
  proved require by_organizer

  is_fixed = tx.keeps_rule("a published rulebook never changes", rulebooks_are_fixed(before, after))
  proved require is_fixed

  is_playable =
    tx.keeps_rule("a published rulebook can be played", rulebooks_are_playable(before, after))
  proved require is_playable

  has_own_title = tx.keeps_rule(
    "a rulebook is published under a title that can be read, and told from every other",
    titles_are_distinct(before, after),
  )
  proved require has_own_title

  in_own_name = tx.keeps_rule(
    "nobody sends a challenge in someone else's name",
    challenges_are_own(before, after, tx.user_id),
  )
  proved require in_own_name

  do_stand = tx.keeps_rule(
    "a challenge is never edited, or removed by a bystander",
    challenges_stand(before, after, tx.user_id, tx.role),
  )
  proved require do_stand

  by_consent = tx.keeps_rule(
    "a game begins as both players agreed",
    games_begin_as_agreed(before, after, tx.user_id),
  )
  proved require by_consent
}

// ## Rulebooks

fn organizers_write_rulebooks(before: State, after: State, rank: Int) -> Bool {
  after.rulebooks.all_changes(before.rulebooks, (_, _, _) => rank >= Role.organizer.rank())
}

fn rulebooks_are_fixed(before: State, after: State) -> Bool {
  after.rulebooks.all_changes(before.rulebooks, (_, old_row, new_row) => {
    was = old_row else return true
    if was.stage is :draft { return true }
    new_row is some(now) and now.stage is not :draft and now.design == was.design
  })
}

// Pieces' names were once compared less strictly, so one that's brought back is tested again.
fn rulebooks_are_playable(before: State, after: State) -> Bool {
  after.rulebooks.all_changes(before.rulebooks, (_, old_row, new_row) => {
    now = new_row else return true
    is_newly_out = match old_row?.stage else :draft {
      :draft => now.stage is not :draft
      :retired => now.stage is :published
      :published => false
    }

    not is_newly_out or design.problems(now.design.rules).is_empty()
  })
}

// A rulebook that's already published keeps its title, whatever that is.
fn titles_are_distinct(before: State, after: State) -> Bool {
  after.rulebooks.all_changes(before.rulebooks, (_, old_row, new_row) => {
    now = new_row else return true
    if now.stage is not :published or old_row?.stage == :published { return true }
    naming.is_readable(now.design.name)
      and after.rulebooks.count_by(it => it.title, naming.key(now.design.name)) == 1
  })
}

// ## Challenges

fn challenges_are_own(before: State, after: State, user_id: Str) -> Bool {
  after.challenges.all_changes(before.challenges, (_, _, new_row) => {
    new_row is none or new_row?.author_id == user_id
  })
}

// It's never edited, so whoever accepts one gets the game that they were shown. Organizers remove
// challenges when they retire a rulebook or disable a member.
fn challenges_stand(before: State, after: State, user_id: Str, rank: Int) -> Bool {
  after.challenges.all_changes(before.challenges, (id, old_row, new_row) => {
    was = old_row else return true
    is_accepted = after.games.has(id) and not before.games.has(id)
    is_party = was.author_id == user_id or was.invitee_id == user_id
    new_row is none and (is_party or is_accepted or rank >= Role.organizer.rank())
  })
}

fn games_begin_as_agreed(before: State, after: State, user_id: Str) -> Bool {
  after.games.all_changes(before.games, (id, old_row, new_row) => {
    (none, some(game)) = (old_row, new_row) else return true
    challenge = before.challenges.get(id) else return false
    rulebook = before.rulebooks.get(challenge.rulebook_id) else return false
    game.player(challenge.author_side) == challenge.author_id
      and game.player(challenge.author_side.other()) == user_id
      and (challenge.invitee_id is none or challenge.invitee_id == user_id)
      and game.rulebook_id == challenge.rulebook_id
      and game.pace == challenge.pace
      and rulebook.stage is :published
      and game.position == rulebook.design.rules.start()
      and game.draw_offered_by is none
      and game.outcome is none
  })
}
