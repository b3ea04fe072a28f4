// What everyone sees when the official lets an athlete jump out of turn.
import calls { Edit, Seen }
import tasks
import test_tabs { css, open_tab }
import server/scenarios { anonymous, kill, start, stored_rows, wait }
import ../share/heights { Height }
import ./account { signed_in }
import ./competitions
import ./helpers/meet { guest, refusal, started_meet, turn_at }
import ./helpers/screens { call_order, own_message }
import ./main { play }
import ./passes
import ./people { invited }
import ./scoring { Turn }
import ./start_list { Entrant }

test "every screen calls the athlete who is jumping out of turn, even after a restart"
    with scenarios, test_tabs {
  play(() => {
    meet = started_meet()
    (visitor, ann, tablet) = (
      open_tab(meet.address()),
      meet.ann.open_tab(meet.address()),
      meet.officials_tab(device: "tablet"),
    )
    meet.officials_tab().click("Let Cy jump now")
    if each(false, true) {
      kill()
      start([])
      for tab in [visitor, ann, tablet] { tab.reload() }
    }

    wait(2s)
    expect call_order(visitor) == ["Cy", "Ann", "Bo"]
    expect visitor.texts(css(".news .eyebrow")) == ["Now jumping · 1st try"]
    expect visitor.texts(css(".is-called .name")) == ["Cy"]
    expect visitor.texts(css(".forecast")) == ["A clearance would put Cy 1st."]
    expect own_message(ann) == "You're next, at 1.50"

    tablet.click("Missed")
    wait(2s)
    expect visitor.texts(css("#card td.at-bar")) == ["", "", "X"]
    expect call_order(visitor) == ["Ann", "Bo", "Cy"]
  })
}

test "an athlete's pass ends the choice, and removing the pass doesn't bring it back"
    with scenarios, test_tabs {
  play(() => {
    meet = started_meet()
    (cy, account_id) = invited("cy")
    linked = Edit.of(guest("Cy"), Entrant { ..guest("Cy"), account_id })
    _ = meet.olga.send(Server.start_list.update(meet.id, meet.cy_id, linked))
    (tab, phone) = (meet.officials_tab(), cy.open_tab(meet.address()))
    tab.click("Let Cy jump now")
    wait(2s)
    for target in ["Pass 1.50 now", "Pass this height"] { phone.click(target) }
    wait(2s)
    expect call_order(tab) == ["Ann", "Bo"]

    // This may have been meant for Cy.
    tab.click("Missed")
    expect tab.has_text(css("body"), "changed") and meet.history().size == 2

    for target in ["Remove: Cy passed 1.50", "Remove it"] { tab.click(target) }
    expect call_order(tab) == ["Ann", "Bo", "Cy"]
  })
}

test "a choice outlasts the removal of someone else's miss, and only the official makes one"
    with scenarios {
  play(() => {
    meet = started_meet()
    meet.jump(meet.ann_id, 150, "X")
    meet.olga.send(meet.bringing_forward("Cy"))
    meet.remove("Ann missed 1.50 on the 1st try")
    expect meet.call_order() == "Cy Ann Bo"
    expect meet.history().map(it => it.text) == ["The bar was set at 1.50"]

    for other in [copy meet.bo, invited("otto", :official).0, signed_in("admin")] {
      expect refusal(other, meet.bringing_forward("Bo"))
        == "Only this competition's official can do that."
    }

    expect anonymous().send(meet.bringing_forward("Bo")) fails e and e.kind is :signed_out
    expect meet.call_order() == "Cy Ann Bo"
    meet.olga.send(meet.bringing_forward("Bo"))
    expect meet.call_order() == "Bo Ann Cy"
  })
}

test "a choice that has ended stays ended, when what ended it is undone" with scenarios {
  play(() => {
    meet = started_meet()
    late_copy = meet.bringing_forward("Cy")
    meet.olga.send(late_copy)
    match each("cleared", "missed", "passed", "comes in", "retires", "is ended", "bar is removed") {
      "cleared" => meet.jump(meet.cy_id, 150, "O")
      "missed" => meet.jump(meet.cy_id, 150, "X")
      "passed" => meet.olga.send(meet.recording(turn_at(meet.cy_id, 150, 1), :passed))
      "comes in" => meet.olga.send(Server.passes.come_in_at(meet.id, 0, meet.cy_id, 155))
      "retires" => meet.olga.send(Server.passes.retire(meet.id, 0, meet.cy_id))
      "is ended" => meet.olga.send(Server.scoring.end(meet.id, 0))
      else => ()
    }

    if meet.history().size > 1 { expect refusal(meet.olga, late_copy) != "" }
    meet.remove(meet.history()[0].text)
    if meet.history().is_empty() { meet.raise(150) }
    expect refusal(meet.olga, late_copy).ends_with("Check the card.")
    expect meet.call_order() == "Ann Bo Cy"
  })
}

test "removing one of the athlete's tries ends the choice, even from a lower height"
    with scenarios {
  play(() => {
    meet = started_meet()
    for id in [meet.ann_id, meet.bo_id, meet.cy_id] { meet.jump(id, 150, "XO") }
    meet.raise(155)
    meet.jump(meet.cy_id, 155, "X")
    meet.olga.send(meet.bringing_forward("Cy"))
    meet.remove("Cy missed {each("1.50", "1.55")} on the 1st try")
    expect meet.call_order() == "Ann Bo Cy"
  })
}

test "a choice outlasts the athlete's passes for other heights, and an earlier raise's removal"
    with scenarios {
  play(() => {
    meet = started_meet()
    for id in [meet.ann_id, meet.bo_id, meet.cy_id] {
      meet.olga.send(Server.passes.pass(meet.id, 0, id, 150))
    }

    meet.raise(155)
    meet.olga.send(meet.bringing_forward("Cy"))
    meet.olga.send(Server.passes.pass(meet.id, 0, meet.cy_id, 160))
    meet.jump(meet.ann_id, 155, "X")
    for told in ["Cy passed 1.60", "The bar was set at 1.50", "Cy passed 1.50"] {
      meet.remove(told)
    }

    expect meet.call_order() == "Cy Bo Ann"
  })
}

test "only a try at the bar's height can be chosen" with scenarios {
  play(() => {
    meet = started_meet()
    (athlete_id, height, reason) = each(
      (copy meet.cy_id, Height(155), "The bar isn't at 1.55 yet."),
      (copy meet.cy_id, Height(145), "Too late: the bar has left 1.45."),
      (Text("nobody"), Height(150), "That athlete isn't on the start list."),
    )
    turn = Turn { athlete_id, height, number: 1 }
    expect refusal(meet.olga, Server.scoring.bring_forward(meet.id, Seen.of(turn))) == reason
  })
}

test "an athlete who passes just as they're chosen isn't called" with scenarios {
  play(() => {
    meet = started_meet()
    bringing_forward = meet.bringing_forward("Bo")
    (brought_forward, passed) = tasks.all(
      () => refusal(meet.olga, bringing_forward),
      () => refusal(meet.bo, Server.passes.pass(meet.id, 0, meet.bo_id, 150)),
    )
    expect brought_forward is "" | "Bo has already passed 1.50." and passed == ""
    meet.remove("Bo passed 1.50")
    expect meet.call_order() == "Ann Bo Cy"
  })
}

test "no try can be pressed while a choice is on its way" with scenarios, test_tabs {
  play(() => {
    tab = started_meet().officials_tab()
    tab.set_network(:late_request(1s), only: "/_calls/scoring/bring_forward")
    tab.click("Let Cy jump now")
    tab.press("x")
    wait(5s)
    expect tab.texts(css("#card td.at-bar")) == ["", "", ""]
    tab.press("x")
    expect tab.texts(css("#card td.at-bar")) == ["", "", "X"]
  })
}

test "a competition can be deleted while someone is brought forward" with scenarios {
  play(() => {
    meet = started_meet()
    meet.olga.send(meet.bringing_forward("Cy"))
    meet.olga.send(Server.competitions.delete(meet.id))
    expect stored_rows("brought_forward").is_empty()
  })
}
