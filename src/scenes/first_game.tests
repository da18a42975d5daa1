// The example in README.md, press by press. Change the two together.
import test_tabs { open_tab }
import server/scenarios { wait }
import ../helpers/accounts { join_by_form, sign_in_by_form }
import ../helpers/pages { click_each, press_squares }
import ../main { play }

with scenarios, test_tabs

test "a new club gets as far as a stored reply that plays itself" {
  play(() => {
    (admin, bo) = (open_tab("/"), open_tab("/", browser: "private"))
    sign_in_by_form(admin, "admin", "a-password")
    click_each(admin, ["Library", "Invent a game", "From the sample Harbor Lights"])
    click_each(admin, ["Save draft", "Publish", "Publish it"])
    join_by_form(bo, "Bo")

    click_each(admin, ["Play this game", "Send challenge"])
    wait(2s)
    bo.click("Accept Harbor Lights from Admin")
    wait(2s)
    admin.click("Harbor Lights with Bo")

    press_squares(admin, "c1 d3")
    admin.click("Leave a reply")
    press_squares(admin, "b5 a3 d3 c5")
    admin.click("Send move")
    wait(2s)

    expect bo.is_visible("Admin played Gull c1–d3.") and not bo.screen().contains("d3×c5")
    press_squares(bo, "b5 a3")
    bo.click("Send move")
    expect bo.is_visible("Admin's stored reply played Gull d3×c5.") and bo.is_visible("Your move")
  })
}
