import test_tabs { open_tab }
import server/scenarios { TestClient, anonymous, checkpoint, wait }
import ./helpers/accounts {
  joined, mailed_code, post_join, rename, renaming, sign_in_by_form, signed_in,
}
import ./helpers/refusals { refusal }
import ./main { play }
import ./people

test "signing in takes the right password, which its owner can change" with scenarios, test_tabs {
  play(() => {
    (_, tab) = (joined("ann"), open_tab("/"))
    sign_in_by_form(tab, "ann", "a-wrong-one")
    expect tab.is_visible("Those details don't match an account.")
    sign_in_by_form(tab, "ann", "a-password")
    tab.visit("/account")
    tab.type("Current password", "a-password")
    tab.type("New password", "another-password")
    tab.click("Change password")
    expect tab.is_visible("Your password has been changed.")
  })
}

test "nobody joins without the code that was mailed to their address" with scenarios {
  play(() => {
    since = checkpoint()
    _ = post_join("ann", none)
    code = if anyone_may_join { mailed_code("ann", since) } else { "" }
    reason = if anyone_may_join { "That code is wrong" } else { "You need an invitation" }
    expect post_join("bo", code).contains(reason)
    expect anonymous().send(Server.account.sign_in("bo@example.com", "a-password")) fails _
  })
}

test "a member can change their name, but not to another member's" with scenarios, test_tabs {
  play(() => {
    (_, admin) = (joined("ann"), signed_in("admin"))
    tab = admin.open_tab("/account")
    tab.type("Your name in the club", "ANN")
    tab.click("Change name")
    expect tab.is_visible("Another member has that name. Try adding an initial.")
    tab.type("Your name in the club", "Olga")
    tab.click("Change name")
    expect admin.send(Server.account.my_name()) == "Olga"
    expect admin.send(Server.people.invite("olga", "olga@example.com", :member)) fails e
      and e.message.contains("has that name")
  })
}

test "someone who joins under a taken name can choose another, with the same code" with scenarios {
  if not anyone_may_join { return }
  play(() => {
    (_, since) = (joined("ann"), checkpoint())
    _ = post_join("bo", none)
    code = mailed_code("bo", since)
    as_ann = Server.account.join("Ann", "bo@example.com", "a-password", code)
    expect anonymous().send(as_ann) fails e and e.message.contains("has that name")
    expect post_join("bo", code).status() == 200
  })
}

test "a name can't pass for another's, be invisible, or add lines to a mail" with scenarios {
  play(() => {
    (ann, bo) = (joined("ann"), joined("bo"))
    rename(ann, "Ann Lee")
    tricks: [UserName] = [
      "Ann  Lee",
      "Annlee",
      "Ann Lee\u{200b}",
      "\u{202e}eeL nnA",
      "\u{3164}",
      "Bo.\n\nSign in at evil.example",
    ]
    expect tricks.filter(name => refusal(bo, renaming(bo, name)) is none) == []

    // The last two need a joiner that doesn't show.
    honest: [UserName] = ["Ann Lée", "李安", "علی\u{200c}رضا", "Bo 🧑\u{200d}🌾"]
    for name in honest { rename(bo, name) }
  })
}

type Way = renaming | joining | invitation

// Asks for the name for the admin, or for a newcomer with an address of this number.
fn refusal_of_name(way: Way, admin: TestClient, number: Int, name: UserName) -> Text? {
  (who, since) = ("new-{number}", checkpoint())
  match way {
    :renaming => refusal(admin, renaming(admin, name))
    :invitation => refusal(admin, Server.people.invite(name, "{who}@example.com", :member))
    :joining => {
      wait(1h, jumps: 1)  // One network may only ask for a few codes at a time.
      _ = post_join(who, none)
      code = mailed_code(who, since)
      refusal(anonymous(), Server.account.join(name, "{who}@example.com", "a-password", code))
    }
  }
}

test "nobody gets a name that's another's but for spaces and blanks, or one that's all blank"
    with scenarios {
  set_time_limit(5m)
  play(() => {
    (ann, cy, admin, way) = (joined("ann"), joined("cy"), signed_in("admin"), each(Way.all))
    if way is :joining and not anyone_may_join { return }
    rename(ann, "Ann")
    rename(cy, "Cy Lee")
    var tricks: List<UserName> = ["A nn", "CyLee", "Cy\u{2800}Lee", "Cy\u{3164}Lee"]
    for blank in "\u{fff9}\u{fffc}\u{2800}\u{1d159}\u{13430}".chars {
      tricks.extend(["Ann{blank}", "{blank}"])
    }

    honest: List<UserName> = ["Ann 2", "Ann 🙂", "Zoë Li", "O'Brien-Díaz", "王伟", "علی\u{200c}رضا"]
    var given = List<UserName>()
    for number, name in tricks + honest {
      match refusal_of_name(way, admin, number, name) {
        none => given.push(name)
        some(reason) => expect reason.contains("name")
      }
    }

    expect given == honest
    rename(cy, "CyLee")
  })
}
