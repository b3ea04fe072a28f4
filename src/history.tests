import test_tabs { css, open_tab }
import server/scenarios
import ./helpers/meet { new_meet, play_two_heights }
import ./helpers/screens { card_rows }
import ./main { play }
import ./passes

test "the history tells what was entered, and by whom" with scenarios, test_tabs {
  play(() => {
    meet = new_meet()
    meet.raise(150)
    meet.jump(meet.ann_id, 150, "XX")
    meet.ann.send(Server.passes.pass(meet.id, 0, meet.ann_id, 150))
    meet.jump(meet.bo_id, 150, "XO")
    meet.olga.send(Server.passes.retire(meet.id, 0, meet.cy_id))
    meet.raise(155)
    meet.jump(meet.ann_id, 155, "X")
    tab = open_tab(meet.address())
    expect tab.count(css(".entries li")) == 8
    tab.click("See all 9 entries")
    expect tab.texts(css(".entries p")) == [
      "Ann missed 1.55 on the 1st try, and is out",
      "The bar went up to 1.55",
      "Cy retired",
      "Bo cleared 1.50 on the 2nd try",
      "Bo missed 1.50 on the 1st try",
      "Ann passed 1.50 (entered by the athlete)",
      "Ann missed 1.50 on the 2nd try",
      "Ann missed 1.50 on the 1st try",
      "The bar was set at 1.50",
    ]
    expect tab.count(css(".entries button")) == 0
  })
}

test "removing an old miss changes the places" with scenarios, test_tabs {
  play(() => {
    meet = new_meet()
    play_two_heights(meet)
    tab = meet.olga.open_tab("{meet.address()}/history")
    tab.click("Remove: Ann cleared 1.50 on the 1st try")
    tab.click("Remove it")
    expect tab.has_text(css("body"), "Later entries depend on that one.")
    tab.click("Remove: Ann missed 1.55 on the 1st try")
    tab.click("Remove it")
    tab.click("Back to the card")
    expect card_rows(tab)[0] == "1 Ann|1|O|O|||1.55|0|0"
  })
}
