// The screens follow other people's changes, so a press may meet any button at all. These tests
// press each in turn, without knowing what it's for.
import test_tabs { BrowserTab, css }
import server/scenarios { TestClient }
import ./account { joined, signed_in }
import ./main { play }
import ./people { id_of }
import ./roles { Role }
import ./test_garden { two_proposals }

with scenarios

// A target for each button inside an element, which goes by where the button is.
fn buttons_in(tab: BrowserTab, selector: Str) -> List<Text> {
  total = tab.count(css("{selector} button:enabled"))
  var found = List<Text>(), position = 0
  while found.size < total {
    position += 1
    child = "{selector} > :nth-child({position})"
    if tab.count(css("{child}:is(button:enabled)")) == 1 { found.push(css(child)) }
    found.append(buttons_in(tab, child))
  }

  found
}

test "no one press, on any of a curator's screens, agrees to a cross" with test_tabs {
  set_time_limit(5m)
  play(() => {
    garden = two_proposals()
    address = each("/", "/crosses", "/crosses/new", "/crosses/new/3", "/plants", "/plants/3")
    tab = garden.bo.open_tab(address)
    for button in buttons_in(tab, "main") {
      tab.visit(address)
      tab.click(button)
      expect garden.crosses() == ["A × D: Waiting for bo", "B × C: Waiting for bo"]
    }
  })
}

fn geneticists(staff: TestClient) -> List<Text> {
  staff.send(Server.people.list()).filter(it => it.role is :geneticist).map(it => copy it.email)
}

test "no one press on People makes a geneticist, whatever the person's standing" with test_tabs {
  set_time_limit(5m)
  play(() => {
    (role, is_invited, is_disabled) = (Role.all[each(0..3)], each(false, true), each(false, true))
    admin = signed_in("admin")
    if is_invited {
      admin.send(Server.people.invite("nia", "nia@example.com", :curator))
    } else {
      _ = joined("nia")
    }

    admin.send(Server.people.set_role(id_of(admin, "nia"), role))
    if is_disabled {
      admin.send(Server.people.set_disabled(id_of(admin, "nia"), true))
    }

    (before, tab) = (geneticists(admin), admin.open_tab("/people"))
    buttons = buttons_in(tab, "main")
    tab.click(buttons[each(0..buttons.size)])
    expect geneticists(admin).all(email => before.has(email))
  })
}
