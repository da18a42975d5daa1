import server/scenarios { PeerResponse, checkpoint, set_peer, wait }
import ../share/board { Side }
import ./challenges
import ./endings
import ./helpers/accounts { invited, joined }
import ./helpers/library { published }
import ./helpers/mailbox { mail_to }
import ./helpers/pairing { new_game, opening, plan }
import ./main { play }
import ./replies

with scenarios

test "after a quick exchange, only the player whose move it is gets a mail" {
  play(() => {
    (pair, since) = (new_game(), checkpoint())
    pair.white.send(opening(pair, ["b5a3 d3c5"]))
    wait(4m)
    pair.play_line("b5a3")
    wait(6m)
    expect mail_to("bo", since) == "It's your move in Harbor Lights with ann."
    expect mail_to("ann", since) is none
  })
}

test "a player whose move sets off a reply hears that it's their turn again, or that they've lost" {
  play(() => {
    pair = new_game()
    (reply, expected) = each(
      ("b5a3 d3c5", "It's your move in Harbor Lights with ann."),
      ("b5a3 d3b4", "Your game of Harbor Lights with ann is over."),
    )
    pair.white.send(opening(pair, [reply]))
    wait(1h)
    since = checkpoint()
    pair.play_line("b5a3")
    wait(6m)
    expect mail_to("bo", since) == expected
  })
}

test "a player who resigns just after their turn begins isn't mailed about it" {
  play(() => {
    (pair, since) = (new_game(), checkpoint())
    pair.white.send(Server.endings.resign(pair.id, 0))
    wait(6m)
    expect mail_to("bo", since) is not none and mail_to("ann", since) is none
  })
}

test "White hears of the first move, whoever sent the challenge" {
  play(() => {
    (ann, bo, side) = (joined("ann"), joined("bo"), each(Side.all))
    id = ann.send(Server.challenges.send(published(), none, side))
    since = checkpoint()
    bo.send(Server.challenges.accept(id))
    wait(6m)
    (white, black) = if side is :white { ("ann", "bo") } else { ("bo", "ann") }
    expect mail_to(white, since) == "It's your move in Harbor Lights with {black}."
    expect mail_to(black, since) is none
  })
}

// two_worlds doesn't compare mail.
test "a stored reply doesn't reword, delay or repeat the opponent's mail" {
  play(() => {
    (pair, since) = (new_game(), checkpoint())
    pair.white.send(opening(pair, if each(true, false) { ["b5a3 d3c5"] } else { [] }))
    for _ in 0..2 {
      wait(4m)
      pair.white.send(Server.replies.add(pair.id, 1, plan("b5c3 b2c3")))
      pair.white.send(Server.replies.take_back(pair.id, 1, plan("b5c3 b2c3")))
      wait(2m)
      expect mail_to("bo", since) == "It's your move in Harbor Lights with ann."
    }

    later = checkpoint()
    wait(1h)
    expect mail_to("bo", later) is none
  })
}

test "members hear of a challenge, of their first move, and of a resignation" {
  play(() => {
    (ann, (bo, bo_id), since) = (joined("ann"), invited("bo"), checkpoint())
    id = ann.send(Server.challenges.send(published(), bo_id, :white))
    wait(6m)
    expect mail_to("bo", since) == "ann challenges you to Harbor Lights."
    bo.send(Server.challenges.accept(id))
    wait(6m)
    expect mail_to("ann", since) == "It's your move in Harbor Lights with bo."

    later = checkpoint()
    ann.send(Server.endings.resign(id, 0))
    wait(6m)
    expect mail_to("bo", later) == "Your game of Harbor Lights with ann is over."
    expect mail_to("ann", later) is none
  })
}

test "a notice outlasts a sick relay and is then sent once, unless its address was refused" {
  play(() => {
    pair = new_game()
    sickness: PeerResponse = each(:down, :drop, :stall, :status(451), :status(554), :status(550))
    pair.play_line("c1d3")
    set_peer("smtp", sickness)
    wait(30m)
    since = checkpoint()
    set_peer("smtp", :ok, optional: true)
    expected: Text? = if sickness is :status(550) {
      none
    } else {
      "It's your move in Harbor Lights with ann."
    }

    for pause in [20m, 24h] {
      wait(pause)
      expect mail_to("bo", since) == expected
    }
  })
}
