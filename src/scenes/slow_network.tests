// What a player presses while an earlier call is still on its way.
import test_tabs
import server/scenarios { wait }
import ../games { new_game }
import ../main { play }
import ../replies { opening }

with scenarios, test_tabs

test "two replies are taken back, one just after the other" {
  play(() => {
    pair = new_game()
    pair.white.send(opening(pair, ["b5a3 d3c5", "b5c3 d3b4"]))
    ann = pair.white.open_tab("/games/{pair.id}")
    ann.set_network(:late_request(1500ms))
    ann.click("Take back the reply to Gull b5–a3")
    wait(1s)
    ann.click("Take back the reply to Gull b5–c3")
    wait(1m)
    pair.play_line("b5c3")
    expect pair.line() == "c1d3 b5c3"
  })
}
