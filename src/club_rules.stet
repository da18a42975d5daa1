// What the rules in `State.rules` mean for rulebooks and challenges. Each function says whether a
// change has kept one.
import ../share/design
import ../share/naming
import ./roles { Role }
import ./state { State }

// ## Rulebooks

pub fn organizers_write_rulebooks(before: State, after: State, rank: Int) -> Bool {
  after.rulebooks.all_changes(before.rulebooks, (_, _, _) => rank >= Role.organizer.rank())
}

pub fn rulebooks_are_fixed(before: State, after: State) -> Bool {
  after.rulebooks.all_changes(before.rulebooks, (_, old_row, new_row) => {
    was = old_row else return true
    if was.stage is :draft { return true }
    new_row is some(now) and now.stage is not :draft and now.design == was.design
  })
}

// Pieces' names were once compared less strictly, so one that's brought back is tested again.
pub fn rulebooks_are_playable(before: State, after: State) -> Bool {
  after.rulebooks.all_changes(before.rulebooks, (_, old_row, new_row) => {
    now = new_row else return true
    is_newly_out = match old_row?.stage else :draft {
      :draft => now.stage is not :draft
      :retired => now.stage is :published
      :published => false
    }

    not is_newly_out or design.problems(now.design.rules).is_empty()
  })
}

// A rulebook that's already published keeps its title, whatever that is.
pub fn titles_are_distinct(before: State, after: State) -> Bool {
  after.rulebooks.all_changes(before.rulebooks, (_, old_row, new_row) => {
    now = new_row else return true
    if now.stage is not :published or old_row?.stage == :published { return true }
    naming.is_readable(now.design.name)
      and after.rulebooks.count_by(it => it.title, naming.key(now.design.name)) == 1
  })
}

// ## Challenges

pub fn challenges_are_own(before: State, after: State, user_id: Str) -> Bool {
  after.challenges.all_changes(before.challenges, (_, _, new_row) => {
    new_row is none or new_row?.author_id == user_id
  })
}

// It's never edited, so whoever accepts one gets the game that they were shown. Organizers remove
// challenges when they retire a rulebook or disable a member.
pub fn challenges_stand(before: State, after: State, user_id: Str, rank: Int) -> Bool {
  after.challenges.all_changes(before.challenges, (id, old_row, new_row) => {
    was = old_row else return true
    is_accepted = after.games.has(id) and not before.games.has(id)
    is_party = was.author_id == user_id or was.invitee_id == user_id
    new_row is none and (is_party or is_accepted or rank >= Role.organizer.rank())
  })
}

pub fn games_begin_as_agreed(before: State, after: State, user_id: Str) -> Bool {
  after.games.all_changes(before.games, (id, old_row, new_row) => {
    (none, some(game)) = (old_row, new_row) else return true
    challenge = before.challenges.get(id) else return false
    rulebook = before.rulebooks.get(challenge.rulebook_id) else return false
    game.player(challenge.author_side) == challenge.author_id
      and game.player(challenge.author_side.other()) == user_id
      and (challenge.invitee_id is none or challenge.invitee_id == user_id)
      and game.rulebook_id == challenge.rulebook_id
      and game.pace == challenge.pace
      and rulebook.stage is :published
      and game.position == rulebook.design.rules.start()
      and game.draw_offered_by is none
      and game.outcome is none
  })
}
