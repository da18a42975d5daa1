import tasks
import server/scenarios
import ../share/board { move }
import ../share/design { Design }
import ../share/rules { Kind }
import ../share/samples
import ./helpers/accounts { joined, signed_in }
import ./helpers/pairing { Pairing, black_wins, new_game }
import ./helpers/refusals { moved_on, no_such_game, refusal }
import ./main { play }
import ./rulebooks

with scenarios

fn moving(pair: Pairing, ply: Int, name: Str) -> calls.ExportCall<()> {
  Server.turns.send(pair.id, ply, move(name), "", [])
}

test "a wrong move is refused, with the reason" {
  play(() => {
    pair = new_game()
    expect refusal(pair.black, moving(pair, 0, each("b5a3", "c1d3")), kind: :forbidden)
      == "It isn't your move."
    expect refusal(joined("cy"), moving(pair, 0, "c1d3"), kind: :not_found) == no_such_game
    expect refusal(pair.white, moving(pair, 0, "b5a3")) == "White has no piece on b5."
    expect refusal(pair.white, moving(pair, 0, "c1e2")) == "The piece on c1 can't go to e2."

    // Black's Tug ends on a5, so the Herring on a2 is all that shields White's Beacon.
    pair.play_line("c1d3 b5c3 d3c1 c5a5")
    expect refusal(pair.white, moving(pair, 4, "a2b3"))
      == "That would leave White's Beacon open to capture."
    expect refusal(pair.white, moving(pair, 0, "c1d3")) == moved_on
    expect pair.record().turns.size == 4
  })
}

test "a player who can't escape an attack loses, and nothing more is played" {
  play(() => {
    pair = new_game()
    pair.play_line(black_wins)
    expect pair.record().game.outcome == :stuck(:white)
    expect refusal(pair.white, moving(pair, 4, "c5d3")) == "This game is already over."
  })
}

test "a player who is only blocked loses too" {
  play(() => {
    walker = Kind { emblem: :snail, name: "Walker", steps: samples.ahead(0, :moving) }
    pair = new_game(Design {
      name: "Jam",
      story: "",
      rules: samples.lay_out([walker], ranks: 3, [".W."]),
    })

    pair.play_line("b1b2")
    expect pair.record().game.outcome == :stuck(:black)
  })
}

test "of two moves that are sent at once from two devices, one is played" {
  play(() => {
    pair = new_game()
    tries = ["c1d3", "c1b3"].map(name => moving(pair, 0, name))
    simulate(only: [], () => {
      results = tasks.map_index(2, i => pair.white.post_call(tries[i]))
      expect results.count(it => it.status() == 200) == 1 and pair.record().turns.size == 1
    })
  })
}

test "a game goes on after its rulebook is retired" {
  play(() => {
    pair = new_game()
    signed_in("admin").send(Server.rulebooks.retire(pair.record().game.rulebook_id))
    pair.play_line("c1d3")
    expect pair.line() == "c1d3"
  })
}
