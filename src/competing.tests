// What an athlete does, through the page.
import test_tabs { css, open_tab }
import server/scenarios { wait }
import ./account { join_by_form }
import ./competitions { Details }
import ./helpers/meet { details, new_meet, started_meet }
import ./helpers/screens { card_rows, own_message }
import ./main { play }
import ./scoring

test "a visitor joins, enters, chooses an opening height and withdraws" with scenarios, test_tabs {
  play(() => {
    meet = new_meet()
    tab = open_tab(meet.address())
    tab.click("Sign in to enter")
    join_by_form(tab, "di")
    expect tab.value("Name on the card") == "di"
    tab.click("Enter")
    expect own_message(tab) == "You're 4th in the start order"

    tab.type("Opening height", "1.63")
    tab.click("Come in at this height")
    expect card_rows(tab)[3] == "– di|4|–|–|–||||"
    tab.click("Pass 1.60")
    expect card_rows(tab)[3] == "– di|4|–|–|||||"
    tab.click("Withdraw")
    tab.click("Take off")
    expect own_message(tab) == "Want to jump?" and card_rows(tab).size == 3
  })
}

test "an athlete is told where they stand, passes after a miss, and retires"
    with scenarios, test_tabs {
  play(() => {
    meet = new_meet()
    meet.raise(150)
    tab = meet.bo.open_tab(meet.address())
    expect own_message(tab) == "You're next, at 1.50" and not tab.is_visible("Cleared")
    meet.jump(meet.bo_id, 150, "X")
    wait(2s)
    expect own_message(tab) == "2 jumpers before you, at 1.50"
    tab.click("Pass 1.50 now")
    tab.click("Pass this height")
    expect own_message(tab) == "You've passed 1.50, with 2 tries saved"

    meet.jump(meet.ann_id, 150, "XXX")
    meet.jump(meet.cy_id, 150, "O")
    meet.raise(155)
    wait(2s)
    expect own_message(tab) == "You're up, at 1.55"
    meet.jump(meet.bo_id, 155, "O")
    wait(2s)
    tab.click("Retire")
    tab.click("Yes, retire")
    expect own_message(tab) == "You've retired, and are 1st with 1.55"
    expect card_rows(tab)[0] == "1 Bo|2|X–|Or|||1.55|0|1"
  })
}

test "a pass that's confirmed after the bar has gone up isn't taken for the new height"
    with scenarios, test_tabs {
  play(() => {
    meet = new_meet()
    meet.raise(150)
    tab = meet.ann.open_tab(meet.address())
    tab.click("Pass 1.50 now")
    for id in [meet.ann_id, meet.bo_id, meet.cy_id] { meet.jump(id, 150, "O") }
    meet.raise(155)
    wait(2s)
    tab.click("Pass this height")
    expect tab.has_text(css("body"), "Too late: the bar has left 1.50.")
    expect own_message(tab) == "You're up, at 1.55"
  })
}

test "an athlete sees their own line and forecast, and what's left to choose"
    with scenarios, test_tabs {
  play(() => {
    meet = new_meet()
    meet.raise(150)
    meet.jump(meet.cy_id, 150, "O")
    tab = meet.bo.open_tab(meet.address())
    expect tab.texts(css("#card .name, #card .badge")) == ["Cy", "Ann", "Bo", "You"]
    expect tab.texts(css(".own > p")) == ["A clearance would put Bo equal 1st. Level with Cy."]
    expect tab.is_visible("Come in at this height") and not tab.is_visible("Let Bo jump now")

    meet.jump(meet.bo_id, 150, "O")
    wait(2s)
    expect own_message(tab) == "You've cleared 1.50"
      and not tab.is_visible("Come in at this height")

    meet.jump(meet.ann_id, 150, "XO")
    meet.raise(155)
    meet.jump(meet.bo_id, 155, "XXX")
    wait(2s)
    expect own_message(tab) == "You're out, and are equal 1st with 1.50"
    expect tab.count(css(".own button")) == 0

    meet.jump(meet.ann_id, 155, "O")
    meet.olga.send(Server.scoring.end(meet.id, 0))
    wait(2s)
    expect own_message(tab) == "You finished equal 2nd with 1.50"
  })
}

test "an athlete is told how many tries a pass would keep" with scenarios, test_tabs {
  play(() => {
    meet = new_meet()
    meet.raise(150)
    meet.jump(meet.ann_id, 150, "XX")
    tab = meet.ann.open_tab(meet.address())
    tab.click("Pass 1.50 now")
    expect tab.is_visible("Ann can't jump at this height again, and keeps 1 try for a greater one.")
  })
}

test "a pass can be taken back after its height has left the plan" with scenarios, test_tabs {
  play(() => {
    meet = new_meet()
    tab = meet.ann.open_tab(meet.address())
    tab.click("Pass 1.55")
    meet.change_details(Details { ..details("County final"), heights: "1.50 1.60" })
    wait(2s)
    expect tab.texts(css(".ahead button")) == ["1.50", "1.55", "1.60"]
    expect tab.texts(css(".ahead [aria-pressed=true]")) == ["1.55"]
    tab.click("Pass 1.55")
    expect tab.texts(css(".ahead button")) == ["1.50", "1.60"]
  })
}

test "nobody is asked to enter while entries are closed" with scenarios, test_tabs {
  play(() => {
    meet = new_meet()
    tab = open_tab(meet.address())
    expect own_message(tab) == "Want to jump?"
    meet.change_details(Details { ..details("County final"), takes_entries: false })
    wait(2s)
    expect own_message(tab) == ""
  })
}

test "an athlete who comes in just as the bar is set hasn't passed its height"
    with scenarios, test_tabs {
  play(() => {
    meet = new_meet()
    tab = meet.ann.open_tab(meet.address())
    meet.raise(150)
    wait(2s)
    tab.click("Come in at this height")
    expect own_message(tab) == "You're up, at 1.50"
  })
}

test "an athlete who goes out with no clearance is without a height" with scenarios, test_tabs {
  play(() => {
    meet = started_meet()
    meet.jump(meet.ann_id, 150, "XXX")
    tab = meet.ann.open_tab(meet.address())
    expect own_message(tab) == "You're out, and are without a height"
    meet.olga.send(Server.scoring.end(meet.id, 0))
    wait(2s)
    expect own_message(tab) == "You finished without a height"
  })
}
