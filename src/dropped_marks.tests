// The official is told of a mark that's dropped because the last is still being saved.
import test_tabs { BrowserTab, css }
import server/scenarios { wait }
import ./main { play }
import ./meet { Meet, started_meet }
import ./watching { call_order }

// The next save takes this long.
fn slow_tab(meet: Meet, delay: Duration) -> BrowserTab {
  tab = meet.olga.open_tab("/competitions/{meet.id}")
  tab.set_network(:late_request(delay), only: "/_calls/scoring/")
  tab
}

fn message(mark: Str) -> Text {
  "“{mark}” wasn't saved, because the last mark was still being saved. Check the card."
}

fn messages(tab: BrowserTab) -> List<Text> { tab.texts(css("[data-kind=error]")) }

fn at_bar(tab: BrowserTab) -> List<Text> {
  tab.texts(css("#card .name, #card td.at-bar")).chunks(2).map(it => it.join(""))
}

test "a mark that's pressed while the last is being saved gets a message, until that's dismissed"
    with scenarios, test_tabs {
  play(() => {
    tab = slow_tab(started_meet(), 1500ms)
    (key, mark) = each(("o", "Cleared"), ("x", "Missed"))
    tab.press("x")
    wait(900ms)
    tab.press(key)
    wait(2s)
    expect at_bar(tab) == ["AnnX", "Bo", "Cy"] and call_order(tab)[0] == "Bo"
    expect messages(tab) == [message(mark)]

    tab.press("o")
    wait(1h)
    expect at_bar(tab) == ["BoO", "AnnX", "Cy"] and messages(tab) == [message(mark)]
    tab.click("Dismiss")
    wait(1s)
    expect messages(tab).is_empty()
    tab.press("x")
    expect at_bar(tab) == ["BoO", "AnnX", "CyX"]
  })
}

test "a double click on a slow mark saves it once, with no message" with scenarios, test_tabs {
  play(() => {
    tab = slow_tab(started_meet(), 1500ms)
    tab.double_click("Missed")
    wait(3s)
    expect at_bar(tab) == ["AnnX", "Bo", "Cy"] and messages(tab).is_empty()
  })
}
