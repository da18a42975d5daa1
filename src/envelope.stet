// The replies that one player has left in one game.
import calls
import server/private_rows { Private }
import ../share/board { Move, Position }
import ../share/game { Plan, max_replies }
import ../share/moves
import ../share/rules { Rules }

// `written_for` is the position after the plan's answer.
pub data Reply { plan: Plan, written_for: Position }

pub data Envelope { replies: List<Reply> = [] } where replies.size <= max_replies

// Here and below, `position` is the one that the opponent has to answer.
pub fn Reply.fits(self, rules: Rules, position: Position) -> Bool {
  @written_for == moves.after(rules, position, @plan.answer)
    and can_be_played(rules, position, @plan)
}

fn can_be_played(rules: Rules, position: Position, plan: Plan) -> Bool {
  moves.is_legal(rules, position, plan.answer)
    and moves.is_legal(rules, moves.after(rules, position, plan.answer), plan.reply)
}

// A player may have five legal replies, each to a different legal answer.
pub spec fn may_leave(rules: Rules, position: Position, plans: [Plan]) -> Bool {
  plans.size <= 5 and every i in 0..plans.size {
    can_be_played(rules, position, plans[i])
      and every j in 0..i { plans[j].answer != plans[i].answer }
  }
}

pub spec fn Envelope.holds(self, plans: [Plan]) -> Bool {
  @replies.size == plans.size and every i in 0..plans.size { @replies[i].plan == plans[i] }
}

pub fn Envelope.of(rules: Rules, position: Position, plans: [Plan]) -> Envelope {
  claim succeeds == may_leave(rules, position, plans)
  claim if succeeds {
    result.holds(plans) and every reply in result.replies { reply.fits(rules, position) }
  }

  var envelope = Envelope {}
  for plan in plans { envelope.add(rules, position, plan) }
  envelope
}

pub fn Envelope.add(edit self, rules: Rules, position: Position, plan: Plan) {
  claim succeeds
    == (old @replies.size < 5
      and can_be_played(rules, position, plan)
      and every reply in old @replies { reply.plan.answer != plan.answer })
  claim if succeeds {
    @replies
      == old @replies + [Reply { plan, written_for: moves.after(rules, position, plan.answer) }]
  }

  claim every reply in @replies { (old @replies).has(reply) or reply.fits(rules, position) }

  if @replies.size >= max_replies {
    fail calls.invalid("You can leave up to {max_replies} replies at a time.")
  }

  if @replies.any(reply => reply.plan.answer == plan.answer) {
    fail calls.invalid("You already have a reply to that answer.")
  }

  if not moves.is_legal(rules, position, plan.answer) {
    fail calls.invalid(
      "That answer can't be played. {moves.objection(rules, position, plan.answer)}"
    )
  }

  written_for = moves.after(rules, position, plan.answer)
  if not moves.is_legal(rules, written_for, plan.reply) {
    fail calls.invalid(
      "That reply can't be played. {moves.objection(rules, written_for, plan.reply)}"
    )
  }

  @replies.push(Reply { plan, written_for })
}

pub fn Envelope.sealed_for(take self, owner_id: Str) -> Private<Envelope> {
  claim result.read(private_rows.read_as(owner_id)) is some(inside) and identical(inside, self)

  Private(owner_id, self)
}

pub fn Envelope.reply_for(self, position: Position) -> Move? {
  claim match result {
    some(move) => any reply in @replies {
      reply.written_for == position and reply.plan.reply == move
    }
    none => every reply in @replies { reply.written_for != position }
  }

  @replies.first_where(reply => reply.written_for == position)?.plan.reply
}

// Whether this is what the plans say to do after that answer. With no plan for it, that's nothing.
pub spec fn is_planned(plans: [Plan], answer: Move, played: Move?) -> Bool {
  match played {
    some(reply) => any plan in plans { plan.answer == answer and plan.reply == reply }
    none => every plan in plans { plan.answer != answer }
  }
}

// Replies are looked up by position, and that finds just the one for the answer that was given.
pub proof fn follows_its_plans(
  own: Envelope,
  rules: Rules,
  position: Position,
  plans: [Plan],
  answer: Move,
) {
  require own.holds(plans) and every reply in own.replies { reply.fits(rules, position) }
  claim if moves.is_legal(rules, position, answer) {
    answered = moves.after(rules, position, answer)
    is_planned(plans, answer, own.reply_for(answered))
      and if own.reply_for(answered) is some(due) { moves.is_legal(rules, answered, due) }
  }

  if not moves.is_legal(rules, position, answer) { return }

  // No two answers lead to the same position.
  prove every reply in own.replies {
    (reply.written_for == moves.after(rules, position, answer)) == (reply.plan.answer == answer)
  } by {
    moves.each_leads_elsewhere(rules, position, answer, reply.plan.answer)
  }
}
