// The screens follow other people's changes, so a press may meet any button at all. These tests
// press each in turn, without knowing what it's for.
import test_tabs { BrowserTab, css }
import server/scenarios
import ./four_founders { four_founders, standings }
import ./main { play }

with scenarios

// A target for each button inside an element, which goes by where the button is.
fn buttons_in(tab: BrowserTab, selector: Str) -> List<Text> {
  total = tab.count(css("{selector} button:enabled"))
  var found = List<Text>(), position = 0
  while found.size < total {
    position += 1
    child = "{selector} > :nth-child({position})"
    if tab.count(css("{child}:is(button:enabled)")) == 1 { found.push(css(child)) }
    found.append(buttons_in(tab, child))
  }

  found
}

test "no one press, on any of a curator's screens, agrees to a cross" with test_tabs {
  set_time_limit(5m)
  play(() => {
    trio = four_founders()
    address = each("/", "/crosses", "/crosses/new", "/crosses/new/3", "/plants", "/plants/3")
    tab = trio.bo.client.open_tab(address)
    for button in buttons_in(tab, "main") {
      tab.visit(address)
      tab.click(button)
      expect standings(trio) == ["A × D: Waiting for bo", "B × C: Waiting for bo"]
    }
  })
}
