// What a jump-off looks like, and what it offers, to a visitor, an athlete and the official.
import test_tabs { css, open_blank_tab, open_tab, role }
import server/scenarios { wait }
import ./helpers/meet { jump_off_meet, started_meet, tied_meet }
import ./helpers/screens { call_order, card_rows, own_message }
import ./main { play }

test "the official starts and scores a jump-off, and a visitor follows it"
    with scenarios, test_tabs {
  play(() => {
    meet = tied_meet()
    (tab, visitor, home) = (meet.officials_tab(), open_tab(meet.address()), open_tab("/"))
    for other in [visitor, meet.bo.open_tab(meet.address())] {
      expect not other.is_visible("Start a jump-off")
    }

    tab.click("Start a jump-off")
    for target in ["Missed", "Missed", "Missed", "Cleared"] { tab.click(target) }
    wait(2s)
    expect visitor.texts(css(".news .eyebrow")) == ["Jump-off · Round 2"]
    expect visitor.texts(css(".tries")) == ["One try at 1.53"]
    expect visitor.attribute(css(".uprights"), "aria-label") == "1.53 metres, the bar"
    expect call_order(visitor) == ["Bo", "Cy"]
    expect visitor.texts(css("#card td.at-bar")) == ["O", "", "", ""]
    expect home.texts(css(".summary")) == ["Bar at 1.53 · Ann, Bo and Cy lead with 1.50"]
    expect home.is_visible("Live now") and home.is_visible("Jump-off · Round 2")

    for target in ["Cleared", "Missed", "Missed"] { tab.click(target) }
    wait(2s)
    expect visitor.texts(css(".forecast")) == ["A clearance would win the jump-off for Bo."]
    expect visitor.texts(css("#card td.at-bar")) == ["X", "", "", ""]

    tab.click("Cleared")
    wait(2s)
    expect visitor.texts(css(".podium strong")) == ["Bo", "Ann", "Cy"]
    expect visitor.texts(css(".podium strong + span")) == ["1.55", "1.53", "1.50"]
    expect visitor.attribute(css(".uprights"), "aria-label") == "1.55 metres, winning height"
    expect visitor.texts(css("#card th.round")) == ["Round 1 1.55", "Round 2 1.53", "Round 3 1.55"]
    expect card_rows(visitor) == [
      "1 Bo|2|O|–|XXX|1.50|0|0|X|O|O",
      "2 Ann|1|O|XXX||1.50|0|0|X|O|X",
      "3 Cy|3|O|XXX||1.50|0|0|X|X|",
      "4 Di|4|XO|XXX||1.50|1|1|||",
    ]
    expect visitor.texts(css(".tie li")) == [
      "Bo is ahead of Ann on round 3 of the jump-off.",
      "Ann is ahead of Cy on round 2 of the jump-off.",
      "Cy is ahead of Di on misses at 1.50: 0 against 1.",
    ]
    expect home.texts(css(".summary")) == ["Bo won with 1.55"]
    expect not tab.is_visible("Start a jump-off") and not tab.is_visible("End competition")
  })
}

test "an athlete's own message tells the jump-off, and offers Retire only while they're to jump"
    with scenarios, test_tabs {
  play(() => {
    (marks, message, buttons) = each(
      ("", "You're up, at 1.55 in round 1 of the jump-off", 1),
      ("O", "You've cleared 1.55 in round 1 of the jump-off", 0),
      ("XXX X", "You've missed 1.53 in round 2 of the jump-off", 0),
      ("OOO XOO", "You're out of the jump-off, and are 3rd with 1.55", 0),
      ("r", "You've retired from the jump-off, and are 3rd with 1.50", 0),
      ("OXX", "You finished 1st with 1.55, after the jump-off", 0),
    )
    meet = jump_off_meet(marks)
    tab = meet.ann.open_tab(meet.address())
    expect own_message(tab) == message
    expect tab.texts(css(".own button")) == List.filled(buttons, Text("Retire"))
  })
}

test "an athlete retires from a jump-off, and the history tells it" with scenarios, test_tabs {
  play(() => {
    meet = jump_off_meet("O")
    tab = meet.bo.open_tab(meet.address())
    for target in ["Retire", "Yes, retire"] { tab.click(target) }
    meet.mark("X")
    wait(2s)
    expect own_message(tab) == "You finished 3rd with 1.50, after the jump-off"
    expect tab.texts(css("#card td.round")) == ["O", "X", "r", ""]
    expect tab.texts(css(".entries p"))[..4] == [
      "Cy missed 1.55 in round 1 of the jump-off",
      "Bo retired in round 1 of the jump-off (entered by the athlete)",
      "Ann cleared 1.55 in round 1 of the jump-off",
      "The official started a jump-off for first place",
    ]
  })
}

test "the official is offered no pass or raise, and can retire those who are still to jump"
    with scenarios, test_tabs {
  play(() => {
    meet = jump_off_meet("O")
    (tab, before) = (meet.officials_tab(), meet.history())
    expect not tab.is_visible("Passed") and not tab.is_visible("Raise the bar")
    tab.press("p")
    expect meet.history() == before

    tab.click("Retire an athlete")
    expect tab.texts(css("[role=menu] [role=menuitem]")).filter(it => it.size <= 3) == ["Bo", "Cy"]
    tab.click(role(:menuitem, "Cy"))
    expect tab.texts(css("dialog .stack button")) == ["Retire", "Done"]
    for target in ["Retire", "Yes, retire"] { tab.click(target) }
    expect meet.results() == "1 Ann 150, 1 Bo 150, 3 Cy 150, 4 Di 150"

    for target in ["End competition", "End it"] { tab.click(target) }
    expect tab.texts(css(".podium strong + span")) == ["1.50", "1.50", "1.50"]
  })
}

test "every screen calls an athlete who jumps out of turn in a jump-off" with scenarios, test_tabs {
  play(() => {
    meet = jump_off_meet("XXX XXX XXX")
    (tab, visitor, ann) =
      (meet.officials_tab(), open_tab(meet.address()), meet.ann.open_tab(meet.address()))
    tab.click("Let Cy jump now")
    wait(2s)
    for screen in [tab, visitor, ann] { expect call_order(screen) == ["Cy", "Ann", "Bo"] }
    expect own_message(ann) == "You're next, at 1.49 in round 4 of the jump-off"
    for key in ["o", "x", "x"] { tab.press(key) }
    expect meet.results() == "1 Cy 150, 2 Ann 150, 2 Bo 150, 4 Di 150"
  })
}

test "a start that was pressed before a correction was shown saves nothing, until it's pressed again"
    with scenarios, test_tabs {
  play(() => {
    meet = tied_meet()
    tab = meet.officials_tab()
    tab.set_network(:late_request(8s))
    tab.click("Start a jump-off")
    meet.remove("Di missed 1.50 on the 1st try")
    wait(20s)
    expect meet.board().rounds.is_empty() and tab.has_text(css("body"), "Check the card")

    tab.set_network(:ok)
    tab.click("Start a jump-off")
    expect call_order(tab) == ["Ann", "Bo", "Cy", "Di"]
  })
}

test "the end's question, the podium and the legend speak of a jump-off only if there is one"
    with scenarios, test_tabs {
  play(() => {
    (has_jump_off, warning, heading) = each(
      (false, "The places stand as they are, and nobody takes another jump.", "Final result"),
      (
        true,
        "Those who are left share first, and an unfinished round's tries count for nothing.",
        "Final result, after a jump-off",
      ),
    )
    tab = (if has_jump_off { jump_off_meet("") } else { started_meet() }).officials_tab()
    legend = "In the jump-off, a try counts once its round is finished."
    expect tab.is_visible(legend) == has_jump_off
    tab.click("End competition")
    expect tab.is_visible(warning)
    tab.click("End it")
    expect tab.texts(css(".news .eyebrow")) == [Text(heading)]
    expect tab.is_visible(legend) == has_jump_off
  })
}

test "a phone opens with the latest round in view" with scenarios, test_tabs {
  play(() => {
    meet = jump_off_meet("XXX XXX XXX")
    tab = open_blank_tab()
    tab.resize(390, 800)
    tab.visit(meet.address())
    wait(2s)
    expect tab.texts(css("#card th.at-bar")) == ["Round 4 1.49"]

    // The athletes' column is pinned, and covers whatever is scrolled under it.
    pinned = tab.bounding_box(css("#card th:first-child"))
    round = tab.bounding_box(css("#card th.at-bar"))
    expect pinned.x + pinned.width <= round.x and round.x + round.width <= 390.0
  })
}
