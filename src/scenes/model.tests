// Plays random games against the server and against a plain model, and compares what each player is
// shown. The model goes by the answer that a reply names, where the server goes by position.
import calls { CallErrorKind }
import random
import server/scenarios { checkpoint, kill, start, wait }
import /share/board { Move, Position, Side }
import /share/game { Ground, Outcome, Plan }
import /share/moves
import /share/samples
import ../endings
import ../games
import ../helpers/mailbox { mail_to }
import ../helpers/pairing { Pairing, new_game, pair_up, seven_shuffles, told_active_at }
import ../helpers/refusals { refusal }
import ../helpers/timing { wait_until }
import ../main { play }
import ../replies
import ../turns

const harbor = samples.harbor_lights().rules

data Model {
  position: Position = harbor.start(),
  line: List<(Move, Bool)> = [],       // with whether each was a reply
  plans: List<List<Plan>> = [[], []],  // by side
  offer: Side? = none,
  outcome: Outcome? = none,
  claimant: Side? = none,
  active: Side? = none,  // whom the latest step made active
  earlier: List<Position> = [],
  quiet_moves: Int = 0,  // Harbor Lights has no promotions.
}

fn Model.make(edit self, move: Move, is_reply: Bool) {
  @line.push((move, is_reply))
  @earlier.push(@position)
  @quiet_moves = if @position.board.at(move.to) is none { @quiet_moves + 1 } else { 0 }
  @position = moves.after(harbor, @position, move)
  @offer = none
  if moves.legal(harbor, @position).is_empty() { @outcome = :stuck(@position.turn) }
  waiting = replace(edit @plans[Int(@position.turn)], [])
  if waiting.first_where(plan => plan.answer == move) is some(due) {
    @make(due.reply, is_reply: true)
  }
}

fn Model.ground(self) -> Ground? {
  if @outcome is not none { return none }
  if @earlier.count(it => Position { ..it, ply: @position.ply } == @position) >= 2 {
    return :repetition
  }

  if @quiet_moves >= 100 { :fifty_moves } else { none }
}

// There are only three to choose from, so that a reply often guesses the answer.
fn pick_move(edit rng: random.Rng, position: Position) -> Move? {
  options = moves.legal(harbor, position)
  options.get(rng.below(3) * options.size / 3)
}

fn pick_plan(edit rng: random.Rng, position: Position) -> Plan? {
  answer = try pick_move(edit rng, position)
  Plan { answer, reply: try pick_move(edit rng, moves.after(harbor, position, answer)) }
}

// One player tries something, whether or not it's their turn.
fn take_step(pair: Pairing, edit model: Model, edit rng: random.Rng) {
  (side, ply) = (Side.all[rng.below(2)], model.position.ply)
  player = if side is :white { pair.white } else { pair.black }
  is_open = model.outcome is none
  is_waiting = is_open and side != model.position.turn
  out_of_turn: CallErrorKind = if is_open { :forbidden } else { :invalid }
  model.active = none
  match rng.below(14) {
    0..=4 => {
      move = pick_move(edit rng, model.position) else return
      var plans = List<Plan>()
      for _ in 0..rng.below(4) {
        plan = pick_plan(edit rng, moves.after(harbor, model.position, move)) else continue
        if plans.all(it => it.answer != plan.answer) { plans.push(plan) }
      }

      is_done =
        refusal(player, Server.turns.send(pair.id, ply, move, "", plans), kind: out_of_turn) is none
      expect is_done == (is_open and not is_waiting)
      if not is_done { return }
      (model.plans[Int(side)], model.active) = (plans, side)
      model.make(move, is_reply: false)
    }
    5..=7 => {
      plan = pick_plan(edit rng, model.position) else return
      kind = if is_waiting { CallErrorKind.invalid } else { out_of_turn }
      is_done = refusal(player, Server.replies.add(pair.id, ply, plan), kind: kind) is none
      expect is_done == (is_waiting and model.plans[Int(side)].all(it => it.answer != plan.answer))
      if is_done { model.plans[Int(side)].push(plan) }
    }
    8..=9 => {
      plan = model.plans[Int(model.position.turn.other())].last() else return
      is_done =
        refusal(player, Server.replies.take_back(pair.id, ply, plan), kind: out_of_turn) is none
      expect is_done == is_waiting
      if is_done { _ = model.plans[Int(side)].pop() }
    }
    10 => {
      expect (refusal(player, Server.endings.play_on(pair.id, ply)) is none) == is_open
      model.offer = none
      if is_open { model.active = side }
    }
    11 => {
      is_done = refusal(player, Server.endings.agree_to_draw(pair.id, ply)) is none
      expect is_done == (is_open and model.offer == side.other())
      if is_done {
        model.active = side
        (model.outcome, model.offer, model.plans) = (:drawn, none, [[], []])
      }
    }
    12 => {
      expect (refusal(player, Server.endings.claim_draw(pair.id, ply)) is none)
        == (model.ground() is not none)
      ground = model.ground() else return
      (model.outcome, model.offer, model.plans) = (:draw_claimed(ground), none, [[], []])
      (model.claimant, model.active) = (side, side)
    }
    else => {
      expect (refusal(player, Server.endings.ask_for_draw(pair.id, ply)) is none) == is_open
      if is_open { model.active = side }
      if model.offer == side.other() {
        (model.outcome, model.offer, model.plans) = (:drawn, none, [[], []])
      } else if is_open {
        model.offer = side
      }
    }
  }
}

fn compare(pair: Pairing, model: Model) {
  for side, player in [pair.white, pair.black] {
    seen = player.send(Server.games.get(pair.id))
    expect seen.turns.map(turn => (turn.move, turn.is_reply)) == model.line
    expect seen.my_plans == model.plans[side]
    expect seen.game.position == model.position
    expect seen.game.prospects.draw_ground == model.ground()
    expect (seen.game.outcome, seen.game.draw_offered_by) == (model.outcome, model.offer)
  }
}

// `active_in` has the minute in which each side was last active, in any game.
fn compare_activity(pair: Pairing, model: Model, began: Moment, active_in: [Int]) {
  for side, player in [pair.white, pair.black] {
    expect told_active_at(player, pair).map(at => (at - began + 30s) / 1m)
      == if model.outcome is none { some(active_in[1 - side]) } else { none }
  }
}

// Both games have the same players and rulebook, so a reply that strayed into the other would show.
test "two games go as the model says, across a restart" (seed: u32) with scenarios {
  set_time_limit(5m)
  play(() => {
    first = new_game()
    pairs = [pair_up(first.white, first.black, first.record().game.rulebook_id), first]
    var rng = random.new(seed), models = [Model {}, Model {}]

    // Random moves seldom repeat a position, so one game may begin close to that.
    for name in (if rng.below(2) == 0 { seven_shuffles } else { "" }).words() {
      pairs[0].play_line(name)
      models[0].make(board.move(name), is_reply: false)
    }

    began = Moment.from_ms(checkpoint().at)
    var active_in = [0, 0]
    for step in 0..60 {
      wait_until(began + 1m * (step + 1))
      which = rng.below(2)
      take_step(pairs[which], edit models[which], edit rng)
      compare(pairs[which], models[which])
      if models[which].active is some(side) { active_in[Int(side)] = step + 1 }
      for i in 0..2 { compare_activity(pairs[i], models[i], began, active_in) }
      if step == 30 {
        kill()
        start([])
      }
    }
  })
}

// What NOTES.md says that this side should be mailed, once a game has begun, moved on or ended.
// `actor` made the call that did it.
fn Model.news(self, side: Side, actor: Side) -> Text? {
  which = "Harbor Lights with {if side is :white { "bo" } else { "ann" }}"
  if @outcome is none {
    return if side == @position.turn { "It's your move in {which}." } else { none }
  }

  by_reply = @outcome is some(:stuck(_)) and @line.last() is some((_, true))
  if side != actor or by_reply { "Your game of {which} is over." } else { none }
}

// Returns who has made the game move on, if anyone has.
fn step_or_resign(pair: Pairing, edit model: Model, edit rng: random.Rng) -> Side? {
  if model.outcome is not none { return none }
  if rng.below(30) == 0 {
    side = Side.all[rng.below(2)]
    player = if side is :white { pair.white } else { pair.black }
    player.send(Server.endings.resign(pair.id, model.position.ply))
    model.outcome = :resigned(side)
    return side
  }

  was = copy model
  take_step(pair, edit model, edit rng)
  if model.position != was.position { return was.position.turn }
  if model.outcome == :drawn { was.offer?.other() } else { model.claimant }
}

test "both players get just the mail that's due, five minutes after their game last moved on" (
  seed: u32,
) with scenarios {
  set_time_limit(5m)
  play(() => {
    pair = new_game()
    var rng = random.new(seed), model = Model {}, actor = Side.black, quiet = 0m
    for _ in 0..40 {
      since = checkpoint()
      if step_or_resign(pair, edit model, edit rng) is some(side) { (actor, quiet) = (side, 0m) }
      wait(2m)
      quiet += 2m
      for (side, name) in [(Side.white, "ann"), (Side.black, "bo")] {
        expect mail_to(name, since) == if quiet == 6m { model.news(side, actor) } else { none }
      }
    }
  })
}
