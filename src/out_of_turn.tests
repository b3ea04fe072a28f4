// What everyone sees when the official lets an athlete jump out of turn.
import test_tabs { BrowserTab, css, open_tab }
import server/scenarios { kill, start, wait }
import ./main { play }
import ./meet { Meet, started_meet }
import ./watching { call_order }

fn officials_tab(meet: Meet, device: Str = "phone") -> BrowserTab {
  meet.olga.open_tab("/competitions/{meet.id}", browser: device)
}

test "every screen calls the athlete who is jumping out of turn, even after a restart"
    with scenarios, test_tabs {
  play(() => {
    meet = started_meet()
    address: Text = "/competitions/{meet.id}"
    (visitor, ann, tablet) =
      (open_tab(address), meet.ann.open_tab(address), officials_tab(meet, device: "tablet"))
    officials_tab(meet).click("Let Cy jump now")
    if each(false, true) {
      kill()
      start([])
      for tab in [visitor, ann, tablet] { tab.reload() }
    }

    wait(2s)
    expect call_order(visitor) == ["Cy", "Ann", "Bo"]
    expect visitor.texts(css(".news .eyebrow")) == ["Now jumping · 1st try"]
    expect visitor.texts(css(".is-called .name")) == ["Cy"]
    expect visitor.texts(css(".forecast")) == ["A clearance would put Cy 1st."]
    expect ann.texts(css(".own h2")) == ["You're next, at 1.50"]

    tablet.click("Missed")
    wait(2s)
    expect visitor.texts(css("#card td.at-bar")) == ["", "", "X"]
    expect call_order(visitor) == ["Ann", "Bo", "Cy"]
  })
}
