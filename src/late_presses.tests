// Presses that reach the server after a correction which their screen hadn't shown.
import test_tabs { css }
import server/scenarios { wait }
import ./main { play }
import ./meet { started_meet }
import ./watching { call_order }

test "a retirement that a slow device also sent doesn't undo the first one's removal"
    with scenarios, test_tabs {
  play(() => {
    meet = started_meet()
    address: Text = "/competitions/{meet.id}"
    (phone, watch) =
      (meet.ann.open_tab(address, browser: "phone"), meet.ann.open_tab(address, browser: "watch"))
    phone.set_network(:late_request(8s), only: "/_calls/passes/retire")
    for tab in [phone, watch] {
      tab.click("Retire")
      tab.click("Yes, retire")
    }

    meet.remove("Ann retired")
    wait(20s)
    expect call_order(phone) == ["Ann", "Bo", "Cy"]
    expect phone.has_text(css("body"), "Check the card")

    phone.set_network(:ok)
    phone.click("Retire")
    phone.click("Yes, retire")
    expect call_order(phone) == ["Bo", "Cy"]
  })
}
