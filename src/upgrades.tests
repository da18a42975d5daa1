// Starts the server on data as earlier releases saved it, from the oldest. Each release has its own
// types here, with the shapes that it saved, so don't merge them or bring them up to date. One that
// comes from rows.stet hasn't changed since. Before changing it there, copy it here.
import json { Json }
import test_tabs
import server/jobs
import server/members
import server/rules
import server/saved_state
import server/scenarios { Checkpoint, wait }
import server/store
import ../share/board { Position, Side, move }
import ../share/design { Design }
import ../share/game { Outcome }
import ../share/moves
import ../share/samples
import ./account
import ./challenges
import ./endings
import ./games
import ./helpers/accounts { joined, rename, renaming, signed_in }
import ./helpers/library { published, publishing, stage_of, titled, with_names }
import ./helpers/pages { last_active_shown, open_both }
import ./helpers/pairing { Pairing, pair_up, seven_shuffles, white_wins }
import ./helpers/refusals { refusal, title_taken, title_unreadable }
import ./main { play_after }
import ./rows { Game, Rulebook, Turn }
import ./rulebooks
import ./state

// Opens the store as a release whose state was an S, and adds an account for each of `who`. `fill`
// is given their ids, and saves the rest.
fn save_as<S: saved_state.Stored>(who: [Str], fill: fn(edit S, edit saved_state.Tx, [Text])) {
  earlier = saved_state.Database<S>.new()
  with saved_state.Store = earlier.open(state.store_options) {
    password = members.hash_password("a-password", earlier)
    earlier.change(rules.no_caller(), (db, tx) => {
      var ids = List<Text>()
      for name in who {
        member = members.add_account(edit tx, "{name}@example.com", password, earlier).to_member()
        ids.push(member.id)
      }

      fill(edit db, edit tx, ids)
    })
  }
}

const players: [Str] = ["ann", "bo"]

fn in_library(design: Design) -> Rulebook {
  Rulebook { design, inventor_id: "", stage: :published }
}

// ## Before titles had a rule or an index

type StateBeforeTitles { rulebooks: store.Table<Text, Rulebook> = store.Table() }

StateBeforeTitles is store.Tables

StateBeforeTitles is saved_state.Stored {
  keeps_members = true
  keeps_jobs = true

  fn rules(_before: StateBeforeTitles, _after: StateBeforeTitles, edit _tx: saved_state.Tx) {}
}

// Two rulebooks share a title, and a third's can't be read.
fn save_before_titles() {
  titles: [design.Title] = ["Harbor Lights", "Harbor Lights", "\u{ad}"]
  save_as<StateBeforeTitles>([], (db, _, _) => {
    for at, title in titles { db.rulebooks.put("old-{at}", in_library(titled(title))) }
  })
}

test "rulebooks that an earlier release published stay so, whatever their titles" with scenarios {
  play_after(
    () => save_before_titles(),
    () => {
      (admin, ann, bo) = (signed_in("admin"), joined("ann"), joined("bo"))
      for id in ["old-0", "old-1", "old-2"] {
        pair = pair_up(ann, bo, id)
        pair.play_line(white_wins)
        expect pair.record().game.outcome == :stuck(:black)
        expect refusal(admin, publishing(admin, id)) is none
        expect stage_of(admin, id) == :published
      }

      _ = published(samples.last_post())
      for (id, reason) in [("old-0", title_taken), ("old-2", title_unreadable)] {
        admin.send(Server.rulebooks.retire(id))
        expect refusal(admin, publishing(admin, id)) == reason
        expect stage_of(admin, id) == :retired
      }
    },
  )
}

// ## Before games had a pace

data ChallengeBeforePaces {
  rulebook_id: Text,
  author_id: Text,
  author_side: Side,
  invitee_id: Text?,
  sent_at: Moment,
}

data GameBeforePaces {
  rulebook_id: Text,
  white_id: Text,
  black_id: Text,
  position: Position,
  since: Moment,
  draw_offered_by: Side? = none,
  outcome: Outcome? = none,
}

type StateBeforePaces {
  names: store.Table<Text, Text> = store.Table(),
  rulebooks: store.Table<Text, Rulebook> = store.Table(),
  challenges: store.Table<Text, ChallengeBeforePaces> = store.Table(),
  games: store.Table<Text, GameBeforePaces> = store.Table(),
  turns: store.Table<(Text, Int), Turn> = store.Table(),
}

StateBeforePaces is store.Tables

StateBeforePaces is saved_state.Stored {
  keeps_members = true
  keeps_jobs = true

  fn rules(_before: StateBeforePaces, _after: StateBeforePaces, edit _tx: saved_state.Tx) {}
}

// Ann has sent an open challenge, and has played Bo until the start has stood three times.
fn save_before_paces() {
  save_as<StateBeforePaces>(players, (db, tx, ids) => {
    for at, name in players { db.names.put(ids[at], name) }
    harbor = samples.harbor_lights()
    db.rulebooks.put("harbor", in_library(harbor))
    db.challenges.put("waiting", ChallengeBeforePaces {
      rulebook_id: "harbor",
      author_id: ids[0],
      author_side: :white,
      invitee_id: none,
      sent_at: tx.now,
    })

    var position = harbor.rules.start()
    for name in "{seven_shuffles} a3b5".words() {
      db.turns.put(("old", position.ply), Turn {
        faced: position,
        move: move(name),
        played_at: tx.now,
      })

      position = moves.after(harbor.rules, position, move(name))
    }

    db.games.put("old", GameBeforePaces {
      rulebook_id: "harbor",
      white_id: ids[0],
      black_id: ids[1],
      position,
      since: tx.now,
    })
  })
}

test "an earlier release's games and challenges have no clock, and a draw can be claimed"
    with scenarios {
  play_after(
    () => save_before_paces(),
    () => {
      (ann, bo) = (signed_in("ann"), signed_in("bo"))
      expect bo.send(Server.challenges.list()).map(it => it.pace is none) == [true]
      bo.send(Server.challenges.accept("waiting"))
      expect bo.send(Server.games.mine())
          .map(it => it.pace is none and it.prospects.deadline is none)
        == [true, true]
      each(ann, bo).send(Server.endings.claim_draw("old", 8))
      expect ann.send(Server.games.get("old")).game.outcome == :draw_claimed(:repetition)
    },
  )
}

// ## Before anyone's activity was recorded

type StateBeforeActivity {
  names: store.Table<Text, Text> = store.Table(),
  rulebooks: store.Table<Text, Rulebook> = store.Table(),
  games: store.Table<Text, Game> = store.Table(),
  turns: store.Table<(Text, Int), Turn> = store.Table(),
}

StateBeforeActivity is store.Tables

StateBeforeActivity is saved_state.Stored {
  keeps_members = true
  keeps_jobs = true

  fn rules(_before: StateBeforeActivity, _after: StateBeforeActivity, edit _tx: saved_state.Tx) {}
}

// Ann has played c1d3 against Bo.
fn save_before_activity() {
  save_as<StateBeforeActivity>(players, (db, tx, ids) => {
    for at, name in players { db.names.put(ids[at], name) }
    harbor = samples.harbor_lights()
    first = Turn { faced: harbor.rules.start(), move: move("c1d3"), played_at: tx.now }
    db.rulebooks.put("harbor", in_library(harbor))
    db.turns.put(("old", 0), first)
    db.games.put("old", Game {
      rulebook_id: "harbor",
      white_id: ids[0],
      black_id: ids[1],
      position: moves.after(harbor.rules, first.faced, first.move),
      since: tx.now,
      pace: 3,
    })
  })
}

test "in an earlier release's game, a player isn't shown as active until they next are"
    with scenarios, test_tabs {
  play_after(
    () => save_before_activity(),
    () => {
      pair = Pairing { white: signed_in("ann"), black: signed_in("bo"), id: "old" }
      (ann, bo) = open_both(pair)
      expect bo.is_visible("Your move")
        and last_active_shown(ann) == []
        and last_active_shown(bo) == []
      pair.play_line("b5a3")
      wait(3s)
      expect last_active_shown(ann) == ["bo", "Last active now"] and last_active_shown(bo) == []
    },
  )
}

// ## Before spaces and blanks were left out of names

type StateBeforeBlanks {
  names: store.Table<Text, Text> = store.Table(),
  rulebooks: store.Table<Text, Rulebook> = store.Table(),
  games: store.Table<Text, Game> = store.Table(),
}

StateBeforeBlanks is store.Tables

StateBeforeBlanks is saved_state.Stored {
  keeps_members = true
  keeps_jobs = true

  fn rules(_before: StateBeforeBlanks, _after: StateBeforeBlanks, edit _tx: saved_state.Tx) {}
}

const lax_names: [(Str, Str)] = [("ann", "Cy Lee"), ("bo", "CyLee"), ("cy", "\u{2800}")]

// The club stopped a day ago, just as Ann and Bo began a game of the second rulebook.
fn save_before_blanks() {
  save_as<StateBeforeBlanks>(lax_names.map(it => it.0), (db, tx, ids) => {
    for at, (_, name) in lax_names { db.names.put(ids[at], name) }
    twin = with_names("HarborLights", "Gull\u{2800}")
    for (id, design) in [("harbor", samples.harbor_lights()), ("twin", copy twin)] {
      db.rulebooks.put(id, in_library(design))
    }

    db.games.put("old", Game {
      rulebook_id: "twin",
      white_id: ids[0],
      black_id: ids[1],
      position: twin.rules.start(),
      since: tx.now - 24h,
      pace: 3,
    })
  })
}

test "an earlier release's names, titles and deadlines stay, and its rulebooks can be played"
    with scenarios, test_tabs {
  play_after(
    () => save_before_blanks(),
    () => {
      for (who, name) in lax_names {
        expect signed_in(who).send(Server.account.my_name()) == name
        rename(signed_in(who), name)
      }

      (ann, bo, admin) = (signed_in("ann"), signed_in("bo"), signed_in("admin"))
      expect refusal(ann, renaming(ann, "CyLee")) is not none
      expect refusal(admin, renaming(admin, "C yLee")) is not none
      expect ann.send(Server.rulebooks.list()).map(it => "{it.design.name}: {it.stage.name}")
        == ["HarborLights: published", "Harbor Lights: published"]
      tab = ann.open_tab("/library/twin")
      expect tab.is_visible("Play this game") and not tab.screen().contains("can't be played")

      going = Pairing { white: ann, black: bo, id: "old" }
      expect going.deadline() == going.record().game.since + 72h
      for pair in [going, pair_up(ann, bo, "twin")] {
        pair.play_line(white_wins)
        expect pair.record().game.outcome == :stuck(:black)
      }

      expect refusal(admin, publishing(admin, "twin")) is none
      expect stage_of(admin, "twin") == :published
      admin.send(Server.rulebooks.retire("twin"))
      expect refusal(admin, publishing(admin, "twin")) == "Give each piece a different name."
      expect stage_of(admin, "twin") == :retired
    },
  )
}

// ## Before the mail's code was tidied

data NoticeBeforeTidying { member_id: Text, id: Text }
NoticeBeforeTidying is Json { is_saved = true }

data NoticesBeforeTidying {}

NoticesBeforeTidying is jobs.Queue {
  name = "notices"
  Value = NoticeBeforeTidying
}

data ReminderBeforeTidying { id: Text, ply: Int }
ReminderBeforeTidying is Json { is_saved = true }

data RemindersBeforeTidying {}

RemindersBeforeTidying is jobs.Queue {
  name = "reminders"
  Value = ReminderBeforeTidying
}

type StateBeforeTidying {
  names: store.Table<Text, Text> = store.Table(),
  rulebooks: store.Table<Text, Rulebook> = store.Table(),
  games: store.Table<Text, Game> = store.Table(),
}

StateBeforeTidying is store.Tables

StateBeforeTidying is saved_state.Stored {
  keeps_members = true
  keeps_jobs = true

  fn rules(_before: StateBeforeTidying, _after: StateBeforeTidying, edit _tx: saved_state.Tx) {}
}

// Ann has had the first move for two days of her three, and each queue has a mail for her.
fn save_before_tidying() {
  save_as<StateBeforeTidying>(players, (db, tx, ids) => {
    for at, name in players { db.names.put(ids[at], name) }
    harbor = samples.harbor_lights()
    db.rulebooks.put("harbor", in_library(harbor))
    db.games.put("old", Game {
      rulebook_id: "harbor",
      white_id: ids[0],
      black_id: ids[1],
      position: harbor.rules.start(),
      since: tx.now - 48h,
      pace: 3,
    })

    notice = NoticeBeforeTidying { member_id: ids[0], id: "old" }
    NoticesBeforeTidying {}.add(edit tx, "{ids[0]} old", notice)
    RemindersBeforeTidying {}.add(edit tx, ids[0], ReminderBeforeTidying { id: "old", ply: 0 })
  })
}

test "mail that an earlier release left waiting is sent" with scenarios {
  play_after(
    () => save_before_tidying(),
    () => {
      wait(6m)
      expect Checkpoint {}.outgoing_calls("MAIL ann@example.com").map(it => it.header("subject"))
        == [
          "Your time in Harbor Lights with bo runs out on 2027-03-02 at 09:00 UTC",
          "It's your move in Harbor Lights with bo",
        ]
    },
  )
}
