import test_tabs { BrowserTab, css }
import server/scenarios { wait }
import ../../share/samples
import ../account { UserName }
import ../endings
import ../helpers/accounts { joined, rename, signed_in }
import ../helpers/library { published }
import ../helpers/pairing { black_wins, new_game, pair_up, white_wins }
import ../main { play }

with scenarios, test_tabs

// Five games end, each an hour or more after the one before, and a sixth is still going.
fn play_a_season() {
  (ann, bo, cy, harbor) = (joined("ann"), joined("bo"), joined("cy"), published())
  abandoned = pair_up(cy, ann, harbor)
  pair_up(bo, cy, harbor).play_line("c1d3")
  pair_up(bo, ann, harbor).play_line(white_wins)
  wait(1h)
  pair_up(cy, bo, harbor).play_line(black_wins)
  wait(1h)
  drawn = pair_up(ann, cy, published(samples.hedgerow()))
  for player in [drawn.white, drawn.black] { player.send(Server.endings.ask_for_draw(drawn.id, 0)) }
  wait(1h)
  bo.send(Server.endings.resign(pair_up(ann, bo, harbor).id, 0))
  wait(720h)
  signed_in("ann").send(Server.endings.call_off(abandoned.id, 0))
}

fn rows(tab: BrowserTab, columns: Int) -> List<Text> {
  tab.texts(css("tbody :is(th, td)")).chunks(5).map(cells => cells[..columns].join(", "))
}

test "the archive lists finished games from the latest, and the standings add them up" {
  play(() => {
    play_a_season()
    tab = joined("di").open_tab("/archive")
    expect rows(tab, 4) == [
      "cy – ann, Harbor Lights, Called off, 0",
      "ann – bo, Harbor Lights, ann won, 0",
      "ann – cy, Hedgerow, Drawn, 0",
      "cy – bo, Harbor Lights, bo won, 2",
      "bo – ann, Harbor Lights, bo won, 2",
    ]
    tab.click("cy – bo")
    expect tab.is_visible("cy was left with no legal move.")

    tab.click("Standings")
    expect rows(tab, 5) == ["bo, 2, 0, 1, 2", "ann, 1, 1, 1, 1½", "cy, 0, 1, 1, ½"]
  })
}

test "a member's desk has their three latest results" {
  play(() => {
    play_a_season()
    tab = signed_in("ann").open_tab("/")
    expect tab.texts(css("#finished p")) == ["Called off", "ann won", "Drawn"]
  })
}

test "a new club's archive and standings say that they're empty" {
  play(() => {
    tab = joined("ann").open_tab(each("/archive", "/standings"))
    expect tab.is_visible("No game has been finished yet.")
  })
}

fn is_left_of(tab: BrowserTab, name: Str, other: Str) -> Bool {
  [left, right] = [name, other].map(it => tab.bounding_box(css(".row-link *", text: it))) else never
  left.x + left.width < right.x
}

test "the archive has White's name on the left, and a search for either player finds the game" {
  set_time_limit(5m)
  play(() => {
    (white, black): (UserName, UserName) = each(("דנה", "יוסי"), ("Ann", "יוסי"), ("דנה", "Bo"))
    pair = new_game()
    pair.play_line(white_wins)
    rename(pair.white, white)
    rename(pair.black, black)
    tab = pair.white.open_tab("/archive")
    expect is_left_of(tab, white, black)
    for (typed, found) in [(white, 1), ("nobody", 0), (black, 1)] {
      tab.type(css("input[type=search]"), typed)
      wait(1s)
      expect tab.count(css(".row-link")) == found
    }
  })
}

// These run each way, or both ways, or take their direction from the text beside them.
const names: [Str] = ["Ann", "דנה", "علی", "王伟", "Bo דנה", "علی Li", "12", "٣٤", "🙂"]

test "White's name is on the left, whatever the two names are made of" {
  set_time_limit(5m)
  play(() => {
    pair = new_game()
    pair.play_line(white_wins)
    tab = pair.white.open_tab("/archive")
    for white in names {
      for name in names {
        black = "{name}!"
        rename(pair.white, white)
        rename(pair.black, black)
        wait(1s)
        expect is_left_of(tab, white, black)
      }
    }
  })
}
