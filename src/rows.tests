// Starts the server on rows as earlier releases saved them.
import test_tabs
import server/members
import server/rules
import server/saved_state
import server/scenarios { wait }
import ../share/board { move }
import ../share/moves
import ../share/samples
import ./account
import ./challenges
import ./endings
import ./games
import ./helpers/accounts { rename, renaming, signed_in }
import ./helpers/library { publishing, stage_of, with_names }
import ./helpers/pages { last_active_shown, open_both }
import ./helpers/pairing { Pairing, pair_up, seven_shuffles, white_wins }
import ./helpers/refusals { refusal }
import ./main { play_after }
import ./rulebooks
import ./state

// ## Before games had a pace

data EarlierChallenge {
  rulebook_id: Text,
  author_id: Text,
  author_side: Side,
  invitee_id: Text?,
  sent_at: Moment,
}

data EarlierGame {
  rulebook_id: Text,
  white_id: Text,
  black_id: Text,
  position: Position,
  since: Moment,
  draw_offered_by: Side? = none,
  outcome: Outcome? = none,
}

type EarlierState {
  names: store.Table<Text, Text> = store.Table(),
  rulebooks: store.Table<Text, Rulebook> = store.Table(),
  challenges: store.Table<Text, EarlierChallenge> = store.Table(),
  games: store.Table<Text, EarlierGame> = store.Table(),
  turns: store.Table<(Text, Int), Turn> = store.Table(),
}

EarlierState is store.Tables

EarlierState is saved_state.Stored {
  keeps_members = true
  keeps_jobs = true

  fn rules(_before: EarlierState, _after: EarlierState, edit _tx: saved_state.Tx) {}
}

// Ann has sent an open challenge, and has played Bo until the start has stood three times.
fn save_as_before() {
  earlier = saved_state.Database<EarlierState>.new()
  with saved_state.Store = earlier.open(state.store_options) {
    password = members.hash_password("a-password", earlier)
    earlier.change(rules.no_caller(), (db, tx) => {
      var ids = List<Text>()
      for name in ["ann", "bo"] {
        member = members.add_account(edit tx, "{name}@example.com", password, earlier).to_member()
        db.names.put(member.id, name)
        ids.push(member.id)
      }

      harbor = samples.harbor_lights()
      db.rulebooks.put("harbor", Rulebook { design: harbor, inventor_id: "", stage: :published })
      db.challenges.put("waiting", EarlierChallenge {
        rulebook_id: "harbor",
        author_id: ids[0],
        author_side: :white,
        invitee_id: none,
        sent_at: tx.now,
      })

      var position = harbor.rules.start()
      for name in "{seven_shuffles} a3b5".words() {
        db.turns.put(("old", position.ply), Turn {
          faced: position,
          move: move(name),
          played_at: tx.now,
        })

        position = moves.after(harbor.rules, position, move(name))
      }

      db.games.put("old", EarlierGame {
        rulebook_id: "harbor",
        white_id: ids[0],
        black_id: ids[1],
        position,
        since: tx.now,
      })
    })
  }
}

test "an earlier release's games and challenges have no clock, and a draw can be claimed"
    with scenarios {
  play_after(
    () => save_as_before(),
    () => {
      (ann, bo) = (signed_in("ann"), signed_in("bo"))
      expect bo.send(Server.challenges.list()).map(it => it.pace is none) == [true]
      bo.send(Server.challenges.accept("waiting"))
      expect bo.send(Server.games.mine())
          .map(it => it.pace is none and it.prospects.deadline is none)
        == [true, true]
      each(ann, bo).send(Server.endings.claim_draw("old", 8))
      expect ann.send(Server.games.get("old")).game.outcome == :draw_claimed(:repetition)
    },
  )
}

// ## Before anyone's activity was recorded

type UnwatchedState {
  names: store.Table<Text, Text> = store.Table(),
  rulebooks: store.Table<Text, Rulebook> = store.Table(),
  games: store.Table<Text, Game> = store.Table(),
  turns: store.Table<(Text, Int), Turn> = store.Table(),
}

UnwatchedState is store.Tables

UnwatchedState is saved_state.Stored {
  keeps_members = true
  keeps_jobs = true

  fn rules(_before: UnwatchedState, _after: UnwatchedState, edit _tx: saved_state.Tx) {}
}

// Ann has played c1d3 against Bo.
fn save_unwatched() {
  earlier = saved_state.Database<UnwatchedState>.new()
  with saved_state.Store = earlier.open(state.store_options) {
    password = members.hash_password("a-password", earlier)
    earlier.change(rules.no_caller(), (db, tx) => {
      var ids = List<Text>()
      for name in ["ann", "bo"] {
        member = members.add_account(edit tx, "{name}@example.com", password, earlier).to_member()
        db.names.put(member.id, name)
        ids.push(member.id)
      }

      harbor = samples.harbor_lights()
      first = Turn { faced: harbor.rules.start(), move: move("c1d3"), played_at: tx.now }
      db.rulebooks.put("harbor", Rulebook { design: harbor, inventor_id: "", stage: :published })
      db.turns.put(("old", 0), first)
      db.games.put("old", Game {
        rulebook_id: "harbor",
        white_id: ids[0],
        black_id: ids[1],
        position: moves.after(harbor.rules, first.faced, first.move),
        since: tx.now,
        pace: 3,
      })
    })
  }
}

test "in an earlier release's game, a player isn't shown as active until they next are"
    with scenarios, test_tabs {
  play_after(
    () => save_unwatched(),
    () => {
      pair = Pairing { white: signed_in("ann"), black: signed_in("bo"), id: "old" }
      (ann, bo) = open_both(pair)
      expect bo.is_visible("Your move")
        and last_active_shown(ann) == []
        and last_active_shown(bo) == []
      pair.play_line("b5a3")
      wait(3s)
      expect last_active_shown(ann) == ["bo", "Last active now"] and last_active_shown(bo) == []
    },
  )
}

// ## Before spaces and blanks were left out of names

type LaxState {
  names: store.Table<Text, Text> = store.Table(),
  rulebooks: store.Table<Text, Rulebook> = store.Table(),
  games: store.Table<Text, Game> = store.Table(),
}

LaxState is store.Tables

LaxState is saved_state.Stored {
  keeps_members = true
  keeps_jobs = true

  fn rules(_before: LaxState, _after: LaxState, edit _tx: saved_state.Tx) {}
}

const lax_names: [(Str, Str)] = [("ann", "Cy Lee"), ("bo", "CyLee"), ("cy", "\u{2800}")]

// The club stopped a day ago, just as Ann and Bo began a game of the second rulebook.
fn save_lax() {
  earlier = saved_state.Database<LaxState>.new()
  with saved_state.Store = earlier.open(state.store_options) {
    password = members.hash_password("a-password", earlier)
    earlier.change(rules.no_caller(), (db, tx) => {
      var ids = List<Text>()
      for (who, name) in lax_names {
        member = members.add_account(edit tx, "{who}@example.com", password, earlier).to_member()
        db.names.put(member.id, name)
        ids.push(member.id)
      }

      twin = with_names("HarborLights", "Gull\u{2800}")
      for (id, design) in [("harbor", samples.harbor_lights()), ("twin", copy twin)] {
        db.rulebooks.put(id, Rulebook { design, inventor_id: "", stage: :published })
      }

      db.games.put("old", Game {
        rulebook_id: "twin",
        white_id: ids[0],
        black_id: ids[1],
        position: twin.rules.start(),
        since: tx.now - 24h,
        pace: 3,
      })
    })
  }
}

test "an earlier release's names, titles and deadlines stay, and its rulebooks can be played"
    with scenarios, test_tabs {
  play_after(
    () => save_lax(),
    () => {
      for (who, name) in lax_names {
        expect signed_in(who).send(Server.account.my_name()) == name
        rename(signed_in(who), name)
      }

      (ann, bo, admin) = (signed_in("ann"), signed_in("bo"), signed_in("admin"))
      expect refusal(ann, renaming(ann, "CyLee")) is not none
      expect refusal(admin, renaming(admin, "C yLee")) is not none
      expect ann.send(Server.rulebooks.list()).map(it => "{it.design.name}: {it.stage.name}")
        == ["HarborLights: published", "Harbor Lights: published"]
      tab = ann.open_tab("/library/twin")
      expect tab.is_visible("Play this game") and not tab.screen().contains("can't be played")

      going = Pairing { white: ann, black: bo, id: "old" }
      expect going.deadline() == going.record().game.since + 72h
      for pair in [going, pair_up(ann, bo, "twin")] {
        pair.play_line(white_wins)
        expect pair.record().game.outcome == :stuck(:black)
      }

      expect refusal(admin, publishing(admin, "twin")) is none
      expect stage_of(admin, "twin") == :published
      admin.send(Server.rulebooks.retire("twin"))
      expect refusal(admin, publishing(admin, "twin")) == "Give each piece a different name."
      expect stage_of(admin, "twin") == :retired
    },
  )
}
