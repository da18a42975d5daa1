// A player's stored replies, while they wait for an answer. turns.stet takes those that come with a
// move, and plays them.
import calls
import server/backend { User }
import ../share/game { Plan }
import ./access
import ./envelope
import ./state { State }

export mutation add(user: User, edit db: State, id: Text, ply: Int, plan: Plan) {
  spec kept = access.left_by(old db, user.id, id).replies
  spec found = (old db).games.row(id)
  spec rulebook = (old db).rulebooks.row(found?.rulebook_id else "")

  // The waiting player can add any legal reply to a new answer, until they have five.
  claim if (found, rulebook?.design.rules) is (some(was), some(agreed)) {
    succeeds
      == (access.is_waiting(old db, user, id, ply)
        and envelope.may_leave(agreed, was.position, [plan])
        and kept.size < 5
        and every reply in kept { reply.plan.answer != plan.answer })
  }

  claim if succeeds {
    replies = access.left_by(db, user.id, id).replies
    replies.last() is some(added) and added.plan == plan and replies == kept + [added]
  }

  current = access.game_to_wait_in(db, user, id, ply)
  var own = access.own_envelope(db, user, id)
  own.add(db.design_of(current.rulebook_id).rules, current.position, plan)
  db.put_envelope(id, own.sealed_for(user.id))
}

export mutation take_back(user: User, edit db: State, id: Text, ply: Int, plan: Plan) {
  spec earlier = access.left_by(old db, user.id, id).replies
  claim succeeds
    == (access.is_waiting(old db, user, id, ply) and any reply in earlier { reply.plan == plan })
  claim if succeeds {
    any at, reply in earlier {
      reply.plan == plan
        and access.left_by(db, user.id, id).replies == earlier[..at] + earlier[at + 1..]
    }
  }

  _ = access.game_to_wait_in(db, user, id, ply)
  var own = access.own_envelope(db, user, id)
  index = own.replies.find_where(reply => reply.plan == plan)
    else fail calls.invalid("You've already taken that reply back.")
  _ = own.replies.remove(index)
  db.put_envelope(id, own.sealed_for(user.id))
}
