// What a player presses while an earlier call is still on its way.
import test_tabs { BrowserTab, css }
import server/scenarios { wait }
import /share/game { Plan }
import ../helpers/pages { click_each }
import ../helpers/pairing { new_game, opening, plan }
import ../main { play }

with scenarios, test_tabs

test "two replies are taken back, one just after the other" {
  play(() => {
    pair = new_game()
    pair.white.send(opening(pair, ["b5a3 d3c5", "b5c3 d3b4"]))
    ann = pair.white.open_tab("/games/{pair.id}")
    ann.set_network(:late_request(1500ms))
    ann.click("Take back the reply to Gull b5–a3")
    wait(1s)
    ann.click("Take back the reply to Gull b5–c3")
    wait(1m)
    pair.play_line("b5c3")
    expect pair.line() == "c1d3 b5c3"
  })
}

// Each is a run of presses, with the reply that it adds or takes away.
table Wish     | labels: Str                                | reply: Str  | is_kept: Bool {
  drop_first   | "Take back the reply to Gull b5–a3"        | "b5a3 d3c5" | false
  drop_second  | "Take back the reply to Gull b5–c3"        | "b5c3 d3b4" | false
  add_third    | "Leave a reply, Herring c4–b3, Gull d3–c1" | "c4b3 d3c1" | true
  add_fourth   | "Leave a reply, Herring d4–c3, Gull d3–c1" | "d4c3 d3c1" | true
  regret_third | "Never mind"                               | "c4b3 d3c1" | false
}

// Returns false if the page doesn't offer a press, or shows that it's too busy to take one.
fn try_pressing(tab: BrowserTab, wish: Wish) -> Bool {
  for label in wish.labels.split_text(", ") {
    is_busy = tab.count(css("form[aria-busy=true] .envelope")) > 0
    if is_busy or not tab.is_visible(label) or tab.is_disabled(label) { return false }
    tab.click(label)
  }

  true
}

// Gives the replies that Ann is then led to believe that she has, if she began with the first two.
fn plans_after(ann: BrowserTab, wishes: [Wish]) -> List<Plan> {
  var believed = [Wish.drop_first, Wish.drop_second].map(it => plan(it.reply))
  for wish in wishes {
    wait(800ms)  // so that it isn't taken for a double click
    if not try_pressing(ann, wish) { continue }
    believed.retain(it => it != plan(wish.reply))
    if wish.is_kept { believed.push(plan(wish.reply)) }
  }

  wait(3s)
  believed
}

test "whatever a player can do to their replies while one is on its way is done" {
  set_time_limit(5m)
  play(() => {
    pair = new_game()
    pair.white.send(opening(pair, ["b5a3 d3c5", "b5c3 d3b4"]))
    ann = pair.white.open_tab("/games/{pair.id}")
    ann.set_network(:late_request(1900ms))
    first = each(Wish.drop_first, Wish.add_third)
    believed = plans_after(ann, [first, each(Wish.all)])
    expect pair.record().my_plans == believed
  })
}

test "whatever a player can do to their replies while their move is on its way is done" {
  set_time_limit(5m)
  play(() => {
    pair = new_game()
    ann = pair.white.open_tab("/games/{pair.id}")
    click_each(ann, ["Gull c1–d3", "Leave a reply", "Gull b5–a3", "Gull d3×c5"])
    click_each(ann, ["Leave a reply", "Gull b5–c3", "Gull d3–b4"])
    ann.set_network(:late_request(1900ms))
    ann.click("Send move")
    believed = plans_after(ann, [each(Wish.all)])
    expect pair.record().my_plans == believed
  })
}
