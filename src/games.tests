import server/scenarios
import ./helpers/accounts { joined, signed_in }
import ./helpers/pairing { new_game, white_wins }
import ./main { play }

test "only its players see a game until it's over, and then the whole club does" with scenarios {
  play(() => {
    (pair, onlooker) =
      (new_game(), if each(true, false) { joined("cy") } else { signed_in("admin") })
    expect onlooker.send(Server.games.get(pair.id)) fails e and e.kind is :not_found
    expect onlooker.send(Server.games.mine()).is_empty()
    expect pair.black.send(Server.games.mine()).map(it => it.my_side) == [some(:black)]

    pair.play_line(white_wins)
    seen = onlooker.send(Server.games.get(pair.id))
    expect seen.turns.size == 3 and seen.game.my_side is none
    expect pair.black.send(Server.games.mine()).is_empty()
  })
}
