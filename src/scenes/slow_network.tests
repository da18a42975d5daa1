// What a player presses while an earlier call is still on its way.
import test_tabs { BrowserTab, css }
import server/scenarios { wait }
import ../games { new_game }
import ../main { play }
import ../replies { opening, plan }
import ./helpers { click_each }

with scenarios, test_tabs

test "two replies are taken back, one just after the other" {
  play(() => {
    pair = new_game()
    pair.white.send(opening(pair, ["b5a3 d3c5", "b5c3 d3b4"]))
    ann = pair.white.open_tab("/games/{pair.id}")
    ann.set_network(:late_request(1500ms))
    ann.click("Take back the reply to Gull b5–a3")
    wait(1s)
    ann.click("Take back the reply to Gull b5–c3")
    wait(1m)
    pair.play_line("b5c3")
    expect pair.line() == "c1d3 b5c3"
  })
}

// Each is a run of presses, with the reply that it adds or takes away.
table Wish     | labels: Str                                | reply: Str  | is_kept: Bool {
  drop_first   | "Take back the reply to Gull b5–a3"        | "b5a3 d3c5" | false
  drop_second  | "Take back the reply to Gull b5–c3"        | "b5c3 d3b4" | false
  add_third    | "Leave a reply, Herring c4–b3, Gull d3–c1" | "c4b3 d3c1" | true
  add_fourth   | "Leave a reply, Herring d4–c3, Gull d3–c1" | "d4c3 d3c1" | true
  regret_third | "Never mind"                               | "c4b3 d3c1" | false
}

// Returns false if the page doesn't offer a press, or shows that it's too busy to take one.
fn try_pressing(tab: BrowserTab, wish: Wish) -> Bool {
  for label in wish.labels.split_text(", ") {
    is_busy = tab.count(css("form[aria-busy=true] .envelope")) > 0
    if is_busy or not tab.is_visible(label) or tab.is_disabled(label) { return false }
    tab.click(label)
  }

  true
}

test "whatever the page lets a player do to their replies is done, even during another call" {
  set_time_limit(5m)
  play(() => {
    pair = new_game()
    ann = pair.white.open_tab("/games/{pair.id}")
    click_each(ann, ["Gull c1–d3", "Leave a reply", "Gull b5–a3", "Gull d3×c5"])
    click_each(ann, ["Leave a reply", "Gull b5–c3", "Gull d3–b4"])
    var wanted = ["b5a3 d3c5", "b5c3 d3b4"].map(names => plan(names))

    // Either the move is held up, or the call after it is.
    is_move_late = each(false, true)
    if not is_move_late { ann.click("Send move") }
    ann.set_network(:late_request(1900ms))
    if is_move_late { ann.click("Send move") }

    for wish in [each(Wish.all), each(Wish.all)] {
      wait(800ms)  // so that it isn't taken for a double click
      if not try_pressing(ann, wish) { continue }
      wanted.retain(it => it != plan(wish.reply))
      if wish.is_kept { wanted.push(plan(wish.reply)) }
    }

    wait(10s)
    expect pair.record().my_plans == wanted
  })
}
