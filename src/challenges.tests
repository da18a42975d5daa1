import json
import tasks
import server/scenarios { TestClient }
import ./games
import ./helpers/accounts { invited, joined, signed_in }
import ./helpers/library { published, titled }
import ./main { play }
import ./people
import ./rulebooks

with scenarios

fn waiting_for(member: TestClient) -> Int { member.send(Server.challenges.list()).size }

test "a personal challenge is only for its invitee" {
  play(() => {
    (ann, (bo, bo_id), cy) = (joined("ann"), invited("bo"), joined("cy"))
    id = ann.send(Server.challenges.send(published(), bo_id, :black))
    expect [waiting_for(ann), waiting_for(bo), waiting_for(cy)] == [1, 1, 0]
    expect cy.send(Server.challenges.accept(id)) fails e and e.kind is :not_found
    expect cy.send(Server.challenges.remove(id)) fails e and e.kind is :not_found
    expect ann.send(Server.challenges.accept(id)) fails e and e.kind is :forbidden
    bo.send(Server.challenges.remove(id))
    expect bo.send(Server.challenges.accept(id)) fails e and e.kind is :not_found
  })
}

test "of three members who accept an open challenge at once, one gets the game" {
  play(() => {
    id = joined("ann").send(Server.challenges.send(published(), none, :white))
    rivals = ["bo", "cy", "di"].map(name => joined(name))
    expect rivals[0].send(Server.challenges.remove(id)) fails e and e.kind is :forbidden
    simulate(only: [], () => {
      replies = tasks.map_index(3, i => rivals[i].post_call(Server.challenges.accept(id)))
      expect replies.map(reply => reply.status()).sorted() == [200, 404, 404]
    })
  })
}

test "nobody challenges themselves or a stranger, or has over ten challenges waiting" {
  play(() => {
    ((ann, ann_id), harbor) = (invited("ann"), published())
    expect ann.send(Server.challenges.send(harbor, ann_id, :white)) fails e
      and e.message == "You can't challenge yourself."
    expect ann.send(Server.challenges.send(harbor, "nobody", :white)) fails e
      and e.message == "That person isn't in the club."
    open = Server.challenges.send(harbor, none, :white)
    for _ in 0..10 { _ = ann.send(open) }
    expect ann.send(open) fails e and e.message.contains("Withdraw one first")
  })
}

test "retiring a rulebook withdraws its challenges, and stops new ones" {
  play(() => {
    (ann, harbor) = (joined("ann"), published())
    open = Server.challenges.send(harbor, none, :white)
    _ = ann.send(open)
    _ = ann.send(Server.challenges.send(published(titled("Another")), none, :white))
    signed_in("admin").send(Server.rulebooks.retire(harbor))
    expect waiting_for(ann) == 1
    expect ann.send(open) fails e and e.message == "That rulebook isn't open for new games."
  })
}

test "someone who leaves takes their challenges with them, and can't be challenged" {
  play(() => {
    (ann, (bo, bo_id), harbor) = (joined("ann"), invited("bo"), published())
    _ = ann.send(Server.challenges.send(harbor, bo_id, :white))
    _ = bo.send(Server.challenges.send(harbor, none, :white))
    signed_in("admin").send(Server.people.set_disabled(bo_id, true))
    expect waiting_for(ann) == 0
    expect ann.send(Server.challenges.opponents()).map(it => it.name) == ["Admin"]
    expect ann.send(Server.challenges.send(harbor, bo_id, :white)) fails e and e.kind is :invalid
  })
}

test "a challenge names 3, 7 or 14 days a move, or no clock" {
  play(() => {
    (ann, harbor) = (joined("ann"), published())
    for days in [-3, 0, 3, 5, 7, 14, 30] {
      body = json.fill(
        `{"rulebook_id": ?, "invitee_id": null, "side": "white", "pace": ?}`,
        harbor,
        days,
      )
      reply = ann.with_header("idempotency-key", "at {days}").post("/_calls/challenges/send", body)
      expect reply.status() == if days is 3 | 7 | 14 { 200 } else { 400 }
    }

    _ = ann.send(Server.challenges.send(harbor, none, :white, none))
    expect ann.send(Server.challenges.list()).map(it => it.pace else 0) == [0, 14, 7, 3]
  })
}

test "a challenge is only accepted by someone who was shown its pace" {
  play(() => {
    bo = joined("bo")
    id = joined("ann").send(Server.challenges.send(published(), none, :white, 3))
    expect bo.send(Server.challenges.accept(id, each(none, some(7)))) fails e
      and e.message.starts_with("Reload the page")
    bo.send(Server.challenges.accept(id, 3))
    expect bo.send(Server.games.get(id)).game.pace == 3
  })
}
