import calls { Edit }
import test_tabs { css }
import server/scenarios { wait }
import ../../share/design { Design }
import ../../share/samples
import ../account
import ../challenges
import ../endings
import ../helpers/pairing { new_game, pair_up, white_wins }
import ../leave
import ../main { play }

with scenarios, test_tabs

test "the longest names fit on a phone's screen" {
  set_time_limit(5m)
  play(() => {
    var wide = Design { ..samples.harbor_lights(), name: "W".repeat(40) }
    wide.rules.kinds[2].name = "W".repeat(20)
    done = new_game(wide)
    rulebook_id = done.record().game.rulebook_id
    going = pair_up(done.black, done.white, rulebook_id, 3)
    _ = done.black.send(Server.account.rename(Edit.of("bo", "W".repeat(100))))
    _ = done.black.send(Server.challenges.send(rulebook_id, none, :white))
    done.play_line(white_wins)
    going.play_line("c1d3")
    going.white.send(Server.endings.ask_for_draw(going.id, 1))
    wait(73h)
    going.white.send(Server.leave.begin(10))

    tab = done.white.open_tab("/")
    tab.resize(390, 800)
    screens: [Text] = [
      "/",
      "/games/{going.id}",
      "/games/{done.id}",
      "/library",
      "/library/{rulebook_id}",
      "/archive",
      "/standings",
      "/account",
    ]
    var too_wide = List<Text>()
    for address in screens {
      tab.visit(address)
      if tab.overflows_horizontally(css("main")) { too_wide.push(address) }
    }

    expect too_wide == []
  })
}
