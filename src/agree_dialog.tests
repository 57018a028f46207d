// The question that "Agree" asks, in site/src/agreement_dialog.stet. A curator only agrees to a
// cross by answering it.
import calls { Seen }
import test_tabs { css }
import server/scenarios { wait }
import ./main { play }
import ./seasons
import ./test_garden { TestGarden, two_proposals }

with scenarios

test "a press on the card that takes another's place only asks about it" with test_tabs {
  play(() => {
    garden = two_proposals()
    bo = garden.bo.open_tab("/crosses")
    garden.call_off(garden.ann, "A × D")
    wait(5s)
    first_button = css(".proposal:first-child .primary")
    bo.click(first_button)
    expect garden.crosses() == ["A × D: Called off by ann", "B × C: Waiting for bo"]
    expect bo.texts(css("dialog h2")) == ["Agree to B × C?"]
    bo.click("Cancel")
    expect garden.crosses()[1] == "B × C: Waiting for bo" and bo.count(css("dialog")) == 0

    bo.click(first_button)
    bo.click("Agree to the cross")
    expect garden.crosses()[1] == "B × C: Agreed" and bo.count(css("dialog")) == 0
    expect garden.bars() == ["A 0% missing", "B 50% kept", "C 50% kept", "D 0% missing"]
  })
}

test "the question gives the pair's inbreeding, and Enter or Escape only cancels it"
    with test_tabs {
  play(() => {
    garden = two_proposals()
    garden.correct("C", "D × unknown")
    bo = garden.bo.open_tab("/crosses")
    bo.click("Agree to A × D")
    expect bo.texts(css("dialog .kin")) == ["Unrelated, 0% inbreeding"]
    bo.press("enter")
    bo.click("Agree to B × C")
    expect bo.texts(css("dialog .kin")) == ["No known ancestor in common, at least 0% inbreeding"]
    bo.press("escape")
    expect bo.count(css("dialog")) == 0
    expect garden.crosses() == ["A × D: Waiting for bo", "B × C: Waiting for bo"]
  })
}

test "the question stays with its proposal while the cards move behind it" with test_tabs {
  play(() => {
    garden = two_proposals()
    bo = garden.bo.open_tab("/crosses")
    bo.click("Agree to B × C")
    garden.call_off(garden.ann, "A × D")
    _ = garden.propose(garden.ann, "A", "C")
    wait(5s)
    expect bo.texts(css("dialog h2")) == ["Agree to B × C?"]

    // Its own agreement, which the page hears of before the reply, isn't news.
    bo.set_network(:late_reply(5s))
    bo.click("Agree to the cross")
    wait(3s)
    expect bo.count(css("dialog .alert")) == 0
    wait(5s)
    expect bo.count(css("dialog")) == 0
    expect garden.crosses()
      == ["A × D: Called off by ann", "B × C: Agreed", "A × C: Waiting for bo"]
  })
}

// What can happen while Bo is asked about A × D, what he's then told, and where that leaves it.
table Meanwhile | told: Str                               | standing: Str {
  called_off    | "A × D has gone. Called off by ann"     | "Called off by ann"
  same_clone    | "The flag on A × D has changed. Cancel, and decide again." | "Waiting for ann and bo"
  given_away    | "A × D is no longer waiting for you."   | "Waiting for cy"
  no_room       | "A can't bear any crosses this season." | "Waiting for bo"
}

fn Meanwhile.happen(self, garden: TestGarden) {
  match self {
    :called_off => garden.call_off(garden.ann, "A × D")
    :same_clone => garden.correct("D", "cutting of A")
    :given_away => garden.give("D", garden.cy)
    :no_room => garden.set_limit("A", 0)
  }
}

test "a question whose proposal has changed records nothing, and says why" with test_tabs {
  set_time_limit(5m)
  play(() => {
    (change, is_late) = (Meanwhile.all[each(0..4)], each(true, false))
    garden = two_proposals()
    bo = garden.bo.open_tab("/crosses")
    bo.click("Agree to A × D")
    if is_late {
      bo.set_network(:late_request(5s))
      bo.click("Agree to the cross")
    }

    change.happen(garden)
    wait(20s)
    expect bo.texts(css("dialog h2")) == ["Agree to A × D?"]
    expect bo.texts(css("dialog .alert")) == [change.told] and bo.is_disabled("Agree to the cross")
    bo.click("Cancel")
    expect garden.crosses() == ["A × D: {change.standing}", "B × C: Waiting for bo"]
  })
}

test "a flag that's changed back still ends the question, and a new one can be answered"
    with test_tabs {
  play(() => {
    garden = two_proposals()
    bo = garden.bo.open_tab("/crosses")
    bo.click("Agree to A × D")
    garden.correct("D", "cutting of A")
    wait(5s)
    expect bo.texts(css("dialog .kin")) == ["Same clone through A, 50% inbreeding"]
    garden.correct("D", "founder")
    wait(5s)
    expect bo.is_disabled("Agree to the cross")

    bo.click("Cancel")
    bo.click("Agree to A × D")
    bo.click("Agree to the cross")
    expect garden.crosses() == ["A × D: Waiting for ann", "B × C: Waiting for bo"]
  })
}

test "a question says so if its season ends" with test_tabs {
  play(() => {
    garden = two_proposals()
    bo = garden.bo.open_tab("/crosses")
    bo.click("Agree to A × D")
    garden.geneticist.send(Server.seasons.start_next(Seen.of(1), "Next", true))
    wait(5s)
    expect bo.texts(css("dialog h2, dialog .alert"))
      == ["Agree to A × D?", "This proposal has lapsed, since its season has ended."]
    expect bo.is_disabled("Agree to the cross")
  })
}
