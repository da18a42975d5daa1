// Starts the server on rows as they were saved before games had a pace.
import server/members
import server/rules
import server/saved_state
import server/scenarios
import ../share/board { move }
import ../share/moves
import ../share/samples
import ./account { signed_in }
import ./challenges
import ./draws { seven_shuffles }
import ./endings
import ./main { play_after }
import ./state
import ./games

data EarlierChallenge {
  rulebook_id: Text,
  author_id: Text,
  author_side: Side,
  invitee_id: Text?,
  sent_at: Moment,
}

data EarlierGame {
  rulebook_id: Text,
  white_id: Text,
  black_id: Text,
  position: Position,
  since: Moment,
  draw_offered_by: Side? = none,
  outcome: Outcome? = none,
}

type EarlierState {
  names: store.Table<Text, Text> = store.Table(),
  rulebooks: store.Table<Text, Rulebook> = store.Table(),
  challenges: store.Table<Text, EarlierChallenge> = store.Table(),
  games: store.Table<Text, EarlierGame> = store.Table(),
  turns: store.Table<(Text, Int), Turn> = store.Table(),
}

EarlierState is store.Tables

EarlierState is saved_state.Stored {
  keeps_members = true
  keeps_jobs = true

  fn rules(_before: EarlierState, _after: EarlierState, edit _tx: saved_state.Tx) {}
}

// Ann has sent an open challenge, and has played Bo until the start has stood three times.
fn save_as_before() {
  earlier = saved_state.Database<EarlierState>.new()
  with saved_state.Store = earlier.open(state.store_options) {
    password = members.hash_password("a-password", earlier)
    earlier.change(rules.no_caller(), (db, tx) => {
      var ids = List<Text>()
      for name in ["ann", "bo"] {
        member = members.add_account(edit tx, "{name}@example.com", password, earlier).to_member()
        db.names.put(member.id, name)
        ids.push(member.id)
      }

      harbor = samples.harbor_lights()
      db.rulebooks.put("harbor", Rulebook { design: harbor, inventor_id: "", stage: :published })
      db.challenges.put("waiting", EarlierChallenge {
        rulebook_id: "harbor",
        author_id: ids[0],
        author_side: :white,
        invitee_id: none,
        sent_at: tx.now,
      })

      var position = harbor.rules.start()
      for name in "{seven_shuffles} a3b5".words() {
        db.turns.put(("old", position.ply), Turn {
          faced: position,
          move: move(name),
          played_at: tx.now,
        })

        position = moves.after(harbor.rules, position, move(name))
      }

      db.games.put("old", EarlierGame {
        rulebook_id: "harbor",
        white_id: ids[0],
        black_id: ids[1],
        position,
        since: tx.now,
      })
    })
  }
}

test "an earlier release's games and challenges have no clock, and a draw can be claimed"
    with scenarios {
  play_after(
    () => save_as_before(),
    () => {
      (ann, bo) = (signed_in("ann"), signed_in("bo"))
      expect bo.send(Server.challenges.list()).map(it => it.pace is none) == [true]
      bo.send(Server.challenges.accept("waiting"))
      expect bo.send(Server.games.mine())
          .map(it => it.pace is none and it.prospects.deadline is none)
        == [true, true]
      each(ann, bo).send(Server.endings.claim_draw("old", 8))
      expect ann.send(Server.games.get("old")).game.outcome == :draw_claimed(:repetition)
    },
  )
}
