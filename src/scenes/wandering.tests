import test_tabs { css }
import server/scenarios
import ../../share/samples
import ../helpers/accounts { joined, signed_in }
import ../helpers/pairing { new_game }
import ../main { play }
import ../rulebooks

with scenarios, test_tabs

test "each link in the top bar opens its screen, and is then marked" {
  play(() => {
    tab = joined("ann").open_tab("/account")
    for label in ["Library", "Archive", "Standings", "Desk"] {
      tab.click(label)
      expect tab.title().lower_ascii().contains(label.lower_ascii())
      expect tab.texts(css("header [aria-current]")) == [label]
    }
  })
}

test "pressing things at random doesn't break a game's page" {
  set_time_limit(5m)
  play(() => {
    pair = new_game()
    each(pair.white, pair.black).open_tab("/games/{pair.id}").run_random_steps(150)
  })
}

test "pressing things at random doesn't break the editor" {
  set_time_limit(5m)
  play(() => {
    admin = signed_in("admin")
    id = admin.send(Server.rulebooks.add(samples.last_post()))
    admin.open_tab("/library/{id}/edit").run_random_steps(300)
  })
}
