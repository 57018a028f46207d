import test_tabs { css, open_tab }
import server/scenarios { TestClient, anonymous, becomes_true, checkpoint, wait }
import ./account { join_by_form, joined, mailed_code, signed_in }
import ./main { play }
import ./people
import ./reset
import ./roles { Role }
import ./studbook
import ./test_calls { founder }
import ./wild_sites

// Returns someone whom the first geneticist has invited, and their account's id.
pub fn invited(name: Str, role: Role = :curator) -> (TestClient, Text) {
  (admin, since) = (signed_in("admin"), checkpoint())
  admin.send(Server.people.invite(name, "{name}@example.com", role))
  anonymous().send(Server.reset.set_password(mailed_code(name, since), "a-password"))
  (signed_in(name), id_of(admin, name))
}

pub fn id_of(staff: TestClient, name: Str) -> Text {
  everyone = staff.send(Server.people.list())
  copy (everyone.first_where(it => it.email == "{name}@example.com") else panic("not listed")).id
}

test "a newcomer sees nothing until a geneticist lets them in" with scenarios, test_tabs {
  play(() => {
    tab = open_tab("/")
    join_by_form(tab, "ann")
    expect tab.is_visible("You've joined. Now ask the garden's geneticist to let you in.")
    signed_in("admin").open_tab("/people").click("Let ann@example.com in")
    expect becomes_true(15s, () => tab.is_visible("No plants have been recorded yet."))
  })
}

test "a second press after “Let in” only asks about making a geneticist" with scenarios, test_tabs {
  play(() => {
    (admin, nia) = (signed_in("admin"), joined("nia"))
    a = admin.send(Server.studbook.add(founder("A", id_of(admin, "admin"))))
    tab = admin.open_tab("/people")
    first_button = css("li button:first-of-type")
    tab.click(first_button)
    wait(600ms)
    tab.click(first_button)
    expect nia.send(Server.account.me()).role is :curator
    expect nia.send(Server.wild_sites.of_plant(a)) fails e and e.kind is :forbidden
    expect tab.has_text(css("dialog"), "Make nia a geneticist?")
    expect tab.has_text(
      css("dialog"),
      "nia@example.com will see the wild sites, and can disable other geneticists, including you.",
    )

    tab.click("Cancel")
    expect nia.send(Server.account.me()).role is :curator
    tab.click("Make nia@example.com geneticist")
    tab.click("Make them a geneticist")
    expect nia.send(Server.account.me()).role is :geneticist
  })
}

test "the question about a geneticist stays with its person while the rows move"
    with scenarios, test_tabs {
  play(() => {
    admin = signed_in("admin")
    for name in ["al", "bo", "cy"] {
      admin.send(Server.people.invite(name, "{name}@example.com", :curator))
    }

    tab = admin.open_tab("/people")
    tab.click("Make bo@example.com geneticist")
    expect tab.is_focused("Cancel")
    admin.send(Server.people.withdraw(id_of(admin, "al")))
    wait(5s)
    tab.click("Make them a geneticist")
    expect admin.send(Server.people.list()).map(it => "{it.name} {it.role.name}")
      == ["Geneticist geneticist", "bo geneticist", "cy curator"]
  })
}

test "a geneticist invites another, demotes them, and disables them" with scenarios, test_tabs {
  play(() => {
    (office, since) = (signed_in("admin").open_tab("/account"), checkpoint())
    office.click("People")
    office.type("Their name", "ann")
    office.type("Their email", "ann@example.com")
    office.type("Their role", "Geneticist")
    office.click("Invite")
    anonymous().send(Server.reset.set_password(mailed_code("ann", since), "a-password"))

    ann = signed_in("ann")
    expect ann.send(Server.people.list()).size == 2
    office.click("Make ann@example.com curator")
    expect ann.send(Server.people.list()) fails e and e.kind is :forbidden
    office.click("Disable ann@example.com")
    expect ann.send(Server.people.list()) fails e and e.kind is :signed_out
  })
}

test "a curator can't invite anyone, give a role or disable an account" with scenarios {
  play(() => {
    ((ann, _), _) = (invited("ann"), invited("bo"))
    inviting = Server.people.invite("cy", "cy@example.com", :curator)
    expect ann.send(inviting) fails e and e.kind is :forbidden
    for person in signed_in("admin").send(Server.people.list()) {
      expect ann.send(Server.people.set_role(person.id, :geneticist)) fails e
        and e.kind is :forbidden
      expect ann.send(Server.people.set_disabled(person.id, true)) fails e and e.kind is :forbidden
    }
  })
}

test "a geneticist can disable another, even the first, but not themselves" with scenarios {
  play(() => {
    ((ann, ann_id), first) = (invited("ann", :geneticist), signed_in("admin"))
    ann.send(Server.people.set_disabled(id_of(ann, "admin"), true))
    expect first.send(Server.people.list()) fails e and e.kind is :signed_out
    expect ann.send(Server.people.set_disabled(ann_id, true)) fails e and e.kind is :forbidden
  })
}
