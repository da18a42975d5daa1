import test_tabs
import server/scenarios { checkpoint, wait }
import ./helpers/mailbox { mail_to }
import ./helpers/pairing { new_game }
import ./main { play }

test "a member can turn the mail off" with scenarios, test_tabs {
  play(() => {
    (pair, since) = (new_game(), checkpoint())
    tab = pair.white.open_tab("/account")
    tab.click("Email me about my games and challenges")
    wait(6m)
    expect mail_to("ann", since) is none
    expect not tab.is_checked("Email me about my games and challenges")
  })
}
