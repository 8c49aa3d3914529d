import tasks
import test_tabs { open_tab }
import server/scenarios { TestClient, anonymous, checkpoint }
import ./account { mailed_code, signed_in }
import ./entries
import ./main { play }
import ./on_screen { milk_screen, says }
import ./people
import ./reset
import ./roles { Role }
import ./shop { counting, line_of, open_shop, strike_at }

// Returns someone whom the admin has invited, and their account's id.
pub fn invited(name: Str, role: Role = :staff) -> (TestClient, Text) {
  (admin, since) = (signed_in("admin"), checkpoint())
  admin.send(Server.people.invite(name, "{name}@example.com", role))
  anonymous().send(Server.reset.set_password(mailed_code(name, since), "a-password"))
  (signed_in(name), id_of(admin, name))
}

fn id_of(admin: TestClient, name: Str) -> Text {
  everyone = admin.send(Server.people.list())
  copy (everyone.first_where(it => it.email == "{name}@example.com") else panic("not listed")).id
}

test "an admin invites someone as a supervisor, demotes them, and disables them"
    with scenarios, test_tabs {
  play(() => {
    (office, since) = (signed_in("admin").open_tab("/account"), checkpoint())
    office.click("People")
    office.type("Their name", "ann")
    office.type("Their email", "ann@example.com")
    office.type("Their role", "supervisor")
    office.click("Invite")
    anonymous().send(Server.reset.set_password(mailed_code("ann", since), "a-password"))

    ann = signed_in("ann")
    expect ann.send(Server.people.list()).size == 2
    office.click("Make ann@example.com staff")
    expect ann.send(Server.people.list()) fails e and e.kind is :forbidden
    office.click("Disable ann@example.com")
    expect ann.send(Server.people.list()) fails e and e.kind is :signed_out
  })
}

test "a name that's in use can't be invited until it's freed" with scenarios, test_tabs {
  play(() => {
    ((_, ann_id), admin) = (invited("ann"), signed_in("admin"))
    admin.send(Server.people.set_disabled(ann_id, true))
    (office, since) = (admin.open_tab("/people"), checkpoint())
    office.type("Their name", "ANN")
    office.type("Their email", "second@example.com")
    office.click("Invite")
    test_tabs.wait(1m)
    expect says(office, "Add a surname or an initial.") and since.outgoing_calls("MAIL").is_empty()
    office.type("Their name", "Ann B")
    office.click("Invite")

    (first_code, resent) = (mailed_code("second", since), checkpoint())
    admin.send(Server.people.invite("Ann B", "second@example.com", :staff))
    expect mailed_code("second", resent) != first_code

    third = Server.people.invite("Ann B", "third@example.com", :staff)
    expect admin.send(third) fails e and e.message.contains("Add a surname or an initial.")
    office.click("Delete second@example.com")
    admin.send(third)
  })
}

fn names_seen_by(admin: TestClient) -> List<Text> {
  admin.send(Server.people.list()).map(person => person.name).sorted()
}

test "names are compared as items' are, and a refusal leaves an earlier invitation as it was"
    with scenarios {
  play(() => {
    (_, admin, since) = (invited("ann"), signed_in("admin"), checkpoint())
    admin.send(Server.people.invite("Zoé", "zoe@example.com", :staff))
    admin.send(Server.people.invite("Zoe", "bo@example.com", :staff))
    code = mailed_code("bo", since)
    for name in ["ann", " Ann\u{a0}", "admin", "ZOÉ", "Zoe\u{301}"] {
      for email in ["new@example.com", "bo@example.com"] {
        expect admin.send(Server.people.invite(name, email, :staff)) fails e and e.field == "name"
      }
    }

    expect names_seen_by(admin) == ["Admin", "Zoe", "Zoé", "ann"]
    anonymous().send(Server.reset.set_password(code, "a-password"))
  })
}

test "of two supervisors who invite one name at once, one is refused" with scenarios {
  play(() => {
    both = [invited("sue", :supervisor).0, invited("sam", :supervisor).0]
    replies = tasks.map_index(2, i => {
      both[i].post_call(Server.people.invite("Ann", "ann{i}@example.com", :staff))
    })

    expect replies.count(reply => reply.status() == 200) == 1
    expect replies.count(reply => reply.contains("Add a surname")) == 1
  })
}

test "each admin that the settings add gets a name of their own" with scenarios {
  play(() => {
    for name in ["second", "third"] { scenarios.start(["ADMIN_EMAIL={name}@example.com"]) }
    expect names_seen_by(signed_in("third")) == ["Admin", "Admin 2", "Admin 3"]
  })
}

test "a supervisor can't give a role, or change their equals or an admin" with scenarios {
  play(() => {
    ((ann, _), _) = (invited("ann", :supervisor), invited("bo", :supervisor))
    inviting = Server.people.invite("cy", "cy@example.com", :supervisor)
    expect ann.send(inviting) fails e and e.kind is :forbidden
    for person in ann.send(Server.people.list()) {
      expect ann.send(Server.people.set_disabled(person.id, true)) fails e and e.kind is :forbidden
    }
  })
}

test "an admin can disable another, even the first, but not themselves" with scenarios {
  play(() => {
    ((ann, ann_id), first) = (invited("ann", :admin), signed_in("admin"))
    ann.send(Server.people.set_disabled(id_of(ann, "admin"), true))
    expect first.send(Server.people.list()) fails e and e.kind is :signed_out
    expect ann.send(Server.people.set_disabled(ann_id, true)) fails e and e.kind is :forbidden
  })
}

test "someone who is disabled can't touch their own entries, or see new ones"
    with scenarios, test_tabs {
  play(() => {
    (shop, (bo, bo_id)) = (open_shop(), invited("bo"))
    _ = bo.send(counting(shop.milk, 40, "08:30"))
    tab = bo.open_tab(milk_screen(shop))
    shop.sue.send(Server.people.set_disabled(bo_id, true))
    _ = shop.ann.send(Server.entries.log(1, shop.milk, :delivery, 6, none, "Note seven"))
    test_tabs.wait(5s)
    expect tab.received_text().contains("Milk") and not tab.received_text().contains("Note seven")
    expect bo.send(strike_at(shop, 0)) fails e and e.kind is :signed_out
    expect line_of(shop.sue, shop.milk).counter == "bo"
  })
}
