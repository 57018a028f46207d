// A curator only agrees to a cross by answering a question that names it.
import test_tabs { css }
import server/scenarios { wait }
import ./four_founders { four_founders, standings, withdraw_first }
import ./main { play }

with scenarios

test "a press on the card that takes another's place only asks about it" with test_tabs {
  play(() => {
    trio = four_founders()
    bo = trio.bo.client.open_tab("/crosses")
    withdraw_first(trio)
    wait(5s)
    first_button = css(".proposal:first-child .primary")
    bo.click(first_button)
    expect standings(trio) == ["A × D: Called off by ann", "B × C: Waiting for bo"]
    expect bo.texts(css("dialog h2")) == ["Agree to B × C?"]
    bo.click("Cancel")
    expect standings(trio)[1] == "B × C: Waiting for bo" and bo.count(css("dialog")) == 0

    bo.click(first_button)
    bo.click("Agree to the cross")
    expect standings(trio)[1] == "B × C: Agreed" and bo.count(css("dialog")) == 0
    expect trio.bars() == ["A 0% missing", "B 50% kept", "C 50% kept", "D 0% missing"]
  })
}
