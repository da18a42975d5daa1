// The replies that one player has left in one game.
import calls
import ../share/board { Move, Position }
import ../share/game { Plan, max_replies }
import ../share/moves
import ../share/rules { Rules }

// `written_for` is the position after the plan's answer.
pub data Reply { plan: Plan, written_for: Position }

pub data Envelope { replies: List<Reply> = [] } where replies.size <= max_replies

// `position` is the one that the opponent has to answer.
pub fn Envelope.of(rules: Rules, position: Position, plans: [Plan]) -> Envelope {
  var envelope = Envelope {}
  for plan in plans { envelope.add(rules, position, plan) }
  envelope
}

pub fn Envelope.add(edit self, rules: Rules, position: Position, plan: Plan) {
  claim if succeeds {
    @replies
      == old @replies + [Reply { plan, written_for: moves.after(rules, position, plan.answer) }]
  }

  if @replies.size >= max_replies {
    fail calls.invalid("You can leave up to {max_replies} replies at a time.")
  }

  if @replies.any(reply => reply.plan.answer == plan.answer) {
    fail calls.invalid("You already have a reply to that answer.")
  }

  if not moves.is_legal(rules, position, plan.answer) {
    fail calls.invalid(
      "That answer can't be played. {moves.objection(rules, position, plan.answer)}"
    )
  }

  written_for = moves.after(rules, position, plan.answer)
  if not moves.is_legal(rules, written_for, plan.reply) {
    fail calls.invalid(
      "That reply can't be played. {moves.objection(rules, written_for, plan.reply)}"
    )
  }

  @replies.push(Reply { plan, written_for })
}

pub fn Envelope.reply_for(self, position: Position) -> Move? {
  claim match result {
    some(move) => any reply in @replies {
      reply.written_for == position and reply.plan.reply == move
    }
    none => every reply in @replies { reply.written_for != position }
  }

  @replies.first_where(reply => reply.written_for == position)?.plan.reply
}
