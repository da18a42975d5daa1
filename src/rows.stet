// The rows of the club's tables, as they're saved.
import server/store
import ../share/board { Move, Position, Side }
import ../share/design { Design }
import ../share/game { Note, Outcome, Pace }
import ../share/naming

// Only a draft can be edited, and only a published rulebook can start a game.
pub type Stage = draft | published | retired

pub data Rulebook { design: Design, inventor_id: Text, stage: Stage = :draft }

// This isn't a unique index, since an earlier release let published rulebooks share a title.
pub data RulebookIndexes { title: store.Index<Text> }

pub RulebookIndexes is store.Indexes<Text, Rulebook> {
  fn add_keys(edit self, _id: Text, rulebook: Rulebook) {
    if rulebook.stage is :published { @title.add(naming.key(rulebook.design.name)) }
  }
}

// With no invitee, any member may accept it.
pub data Challenge {
  rulebook_id: Text,
  author_id: Text,
  author_side: Side,
  invitee_id: Text?,
  sent_at: Moment,
  pace: Pace? = none,
}

pub data ChallengeIndexes { author: store.Index<Text>, rulebook: store.Index<Text> }

pub ChallengeIndexes is store.Indexes<Text, Challenge> {
  fn add_keys(edit self, _id: Text, challenge: Challenge) {
    @author.add(challenge.author_id)
    @rulebook.add(challenge.rulebook_id)
  }
}

// `since` is when the current turn began, or when the game ended.
pub data Game {
  rulebook_id: Text,
  white_id: Text,
  black_id: Text,
  position: Position,
  since: Moment,
  draw_offered_by: Side? = none,
  outcome: Outcome? = none,
  pace: Pace? = none,
} where white_id != black_id

pub fn Game.player(self, side: Side) -> Text {
  if side is :white { @white_id } else { @black_id }
}

pub fn Game.opponent_of(self, user_id: Str) -> Text {
  if user_id == @white_id { @black_id } else { @white_id }
}

pub fn Game.side_of(self, user_id: Str) -> Side? {
  claim (result == :white) == (user_id == @white_id)
  claim every side: Side { (result == side) == (user_id == @player(side)) }

  if user_id == @white_id { :white } else if user_id == @black_id { :black } else { none }
}

pub data GameIndexes {
  playing: store.Index<Text>,
  played: store.Index<(Text, Moment)>,
  finished: store.Index<Moment>,
}

pub GameIndexes is store.Indexes<Text, Game> {
  fn add_keys(edit self, _id: Text, saved: Game) {
    if saved.outcome is none {
      @playing.add(saved.white_id)
      @playing.add(saved.black_id)
    } else {
      @played.add((saved.white_id, saved.since))
      @played.add((saved.black_id, saved.since))
      @finished.add(saved.since)
    }
  }
}

// One move on record. `faced` is the position that it was played in.
pub data Turn {
  faced: Position,
  move: Move,
  played_at: Moment,
  note: Note = "",
  is_reply: Bool = false,
}

// The reminder that a game's current turn has still to get. `at` is none while its player is
// disabled.
pub data Reminder { at: Moment? }

pub data ReminderIndexes { due: store.Due }

pub ReminderIndexes is store.Indexes<Text, Reminder> {
  fn add_keys(edit self, _id: Text, reminder: Reminder) { @due.add(reminder.at) }
}
