// What an athlete does, through the page.
import test_tabs { BrowserTab, css, open_tab }
import server/scenarios { wait }
import ./account { join_by_form }
import ./main { play }
import ./meet { new_meet }
import ./watching { card_rows }

fn headline(tab: BrowserTab) -> Text { tab.texts(css(".own h2")).join("") }

test "a visitor joins, enters, chooses an opening height and withdraws" with scenarios, test_tabs {
  play(() => {
    meet = new_meet()
    tab = open_tab("/competitions/{meet.id}")
    tab.click("Sign in to enter")
    join_by_form(tab, "di")
    expect tab.value("Name on the card") == "di"
    tab.click("Enter")
    expect headline(tab) == "You're 4th in the start order"

    tab.type("Opening height", "1.63")
    tab.click("Come in at this height")
    expect card_rows(tab)[3] == "– di|4|–|–|–||||"
    tab.click("Pass 1.60")
    expect card_rows(tab)[3] == "– di|4|–|–|||||"
    tab.click("Withdraw")
    tab.click("Take off")
    expect headline(tab) == "Want to jump?" and card_rows(tab).size == 3
  })
}

test "an athlete is told where they stand, passes after a miss, and retires"
    with scenarios, test_tabs {
  play(() => {
    meet = new_meet()
    meet.raise(150)
    tab = meet.bo.open_tab("/competitions/{meet.id}")
    expect headline(tab) == "You're next, at 1.50" and not tab.is_visible("Cleared")
    meet.jump(meet.bo_id, 150, "X")
    wait(2s)
    expect headline(tab) == "2 jumpers before you, at 1.50"
    tab.click("Pass 1.50 now")
    tab.click("Pass this height")
    expect headline(tab) == "You've passed 1.50, with 2 tries saved"

    meet.jump(meet.ann_id, 150, "XXX")
    meet.jump(meet.cy_id, 150, "O")
    meet.raise(155)
    wait(2s)
    expect headline(tab) == "You're up, at 1.55"
    meet.jump(meet.bo_id, 155, "O")
    wait(2s)
    tab.click("Retire")
    tab.click("Yes, retire")
    expect headline(tab) == "You've retired, and are 1st with 1.55"
    expect card_rows(tab)[0] == "1 Bo|2|X–|Or|||1.55|0|1"
  })
}

test "a pass that's confirmed after the bar has gone up isn't taken for the new height"
    with scenarios, test_tabs {
  play(() => {
    meet = new_meet()
    meet.raise(150)
    tab = meet.ann.open_tab("/competitions/{meet.id}")
    tab.click("Pass 1.50 now")
    for id in [meet.ann_id, meet.bo_id, meet.cy_id] { meet.jump(id, 150, "O") }
    meet.raise(155)
    wait(2s)
    tab.click("Pass this height")
    expect tab.has_text(css("body"), "Too late: the bar has left 1.50.")
    expect headline(tab) == "You're up, at 1.55"
  })
}
