import test_tabs { css }
import server/scenarios { anonymous, checkpoint, start }
import ./helpers/accounts { id_of, invited, joined, mailed_code, signed_in }
import ./helpers/refusals { refusal }
import ./main { play }
import ./people
import ./reset

test "an admin invites someone as an organizer, demotes them, and disables them"
    with scenarios, test_tabs {
  play(() => {
    (office, since) = (signed_in("admin").open_tab("/account"), checkpoint())
    office.click("People")
    office.type("Their name", "ann")
    office.type("Their email", "ann@example.com")
    office.type("Their role", "organizer")
    office.click("Invite")
    anonymous().send(Server.reset.set_password(mailed_code("ann", since), "a-password"))

    ann = signed_in("ann")
    expect ann.send(Server.people.list()).size == 2
    office.click("Make ann@example.com member")
    expect ann.send(Server.people.list()) fails e and e.kind is :forbidden
    office.click("Disable ann@example.com")
    expect ann.send(Server.people.list()) fails e and e.kind is :signed_out
  })
}

test "deleting an invitation ends its link, and frees its address and its name"
    with scenarios, test_tabs {
  play(() => {
    (admin, since) = (signed_in("admin"), checkpoint())
    admin.send(Server.people.invite("cy", "cy@example.com", :member))
    (code, office) = (mailed_code("cy", since), admin.open_tab("/people"))
    expect office.count(css(".list li")) == 2
    office.click("Delete cy@example.com")
    expect office.count(css(".list li")) == 1 and not office.screen().contains("cy@example.com")
    expect refusal(anonymous(), Server.reset.set_password(code, "a-password")) is not none
    expect joined("cy").send(Server.account.my_name()) == "cy"
  })
}

test "an organizer can't give a role, or change their equals or an admin" with scenarios {
  play(() => {
    ((ann, _), _) = (invited("ann", :organizer), invited("bo", :organizer))
    inviting = Server.people.invite("cy", "cy@example.com", :organizer)
    expect ann.send(inviting) fails e and e.kind is :forbidden
    for person in ann.send(Server.people.list()) {
      expect ann.send(Server.people.set_disabled(person.id, true)) fails e and e.kind is :forbidden
    }
  })
}

test "an admin can disable another, even the first, but not themselves" with scenarios {
  play(() => {
    ((ann, ann_id), first) = (invited("ann", :admin), signed_in("admin"))
    ann.send(Server.people.set_disabled(id_of(ann, "admin"), true))
    expect first.send(Server.people.list()) fails e and e.kind is :signed_out
    expect ann.send(Server.people.set_disabled(ann_id, true)) fails e and e.kind is :forbidden
  })
}

test "each admin who is added by the settings gets a name of their own" with scenarios {
  play(() => {
    start(["ADMIN_EMAIL=second@example.com"])
    start(["ADMIN_EMAIL=third@example.com"])
    expect signed_in("third").send(Server.people.list()).map(it => it.name)
      == ["Admin", "Admin 2", "Admin 3"]
  })
}
