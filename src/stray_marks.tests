// A mark is stopped once if something done elsewhere has changed whom the official's screen calls.
import test_tabs { BrowserTab, css, role }
import server/scenarios { wait }
import ./main { play }
import ./meet { Meet, started_meet }
import ./passes
import ./watching { call_order }

const reason =
  "That wasn't saved, because this has changed since you opened it. Please check it and try again."

fn officials_tab(meet: Meet) -> BrowserTab { meet.olga.open_tab("/competitions/{meet.id}") }

fn told(meet: Meet) -> List<Text> { meet.history().reversed().map(it => it.text) }

fn ann_passes(meet: Meet) {
  meet.ann.send(Server.passes.pass(meet.id, 0, meet.ann_id, 150))
}

fn open_choices(tab: BrowserTab, name: Str) {
  tab.click(css(".toolbar .end"))
  tab.click(role(:menuitem, name))
}

fn pass_slowly(tab: BrowserTab, name: Str, targets: [Str]) {
  open_choices(tab, name)
  tab.set_network(:late_request(4s), only: "/_calls/passes/pass")
  for target in targets { tab.click(target) }
  tab.click("Done")
}

// Expects the first press to be stopped, and the second to save Bo's first miss.
fn expect_one_stop(meet: Meet, tab: BrowserTab) {
  before = told(meet)
  expect call_order(tab)[0] == "Bo"
  tab.click("Missed")
  expect told(meet) == before and tab.is_visible(reason)
  tab.click("Missed")
  expect told(meet) == before + ["Bo missed 1.50 on the 1st try"] and not tab.is_visible(reason)
}

fn expect_no_stop(meet: Meet, tab: BrowserTab, name: Str) {
  before = told(meet)
  tab.click("Missed")
  expect told(meet) == before + ["{name} missed 1.50 on the 1st try"] and not tab.is_visible(reason)
}

test "a pass that comes during the official's slow save stops their next mark"
    with scenarios, test_tabs {
  play(() => {
    meet = started_meet()
    tab = officials_tab(meet)
    pass_slowly(tab, "Cy", ["Pass 1.60"])
    ann_passes(meet)
    expect call_order(tab)[0] == "Ann"
    wait(8s)
    expect told(meet) == ["The bar was set at 1.50", "Ann passed 1.50", "Cy passed 1.60"]
    expect_one_stop(meet, tab)
  })
}

test "the official's own slow pass doesn't stop their next mark" with scenarios, test_tabs {
  play(() => {
    meet = started_meet()
    tab = officials_tab(meet)
    is_for_ann = each(false, true)
    if is_for_ann {
      pass_slowly(tab, "Ann", ["Pass 1.50 now", "Pass this height"])
    } else {
      pass_slowly(tab, "Cy", ["Pass 1.60"])
    }

    wait(8s)
    expect_no_stop(meet, tab, if is_for_ann { "Bo" } else { "Ann" })
  })
}

test "a double click or tap doesn't get past the stop" with scenarios, test_tabs {
  play(() => {
    meet = started_meet()
    tab = officials_tab(meet)
    ann_passes(meet)
    wait(2s)
    if each(false, true) {
      tab.double_click("Missed")
    } else {
      for _ in 0..2 { tab.tap("Missed") }
    }

    expect meet.history().size == 2 and tab.is_visible(reason)
    wait(1s)
    expect_no_stop(meet, tab, "Bo")
  })
}

fn go_back_slowly(tab: BrowserTab) {
  tab.set_network(:late_request(2s), only: "/_calls/history/get")
  tab.back()
}

test "a pass that's shown late after the browser's Back stops the next mark"
    with scenarios, test_tabs {
  play(() => {
    meet = started_meet()
    tab = officials_tab(meet)
    tab.click("Set-up")
    wait(2s)
    if each(false, true) {
      go_back_slowly(tab)
      ann_passes(meet)
    } else {
      ann_passes(meet)
      tab.set_network(:offline)
      tab.back()
    }

    expect call_order(tab)[0] == "Ann"
    tab.set_network(:ok)
    wait(8s)
    expect_one_stop(meet, tab)
  })
}

test "going Back stops nothing if nobody has passed" with scenarios, test_tabs {
  play(() => {
    meet = started_meet()
    tab = officials_tab(meet)
    tab.click("Set-up")
    wait(2s)
    go_back_slowly(tab)
    wait(8s)
    expect_no_stop(meet, tab, "Ann")
  })
}

test "nothing is stopped on a screen that calls the next athlete from the start"
    with scenarios, test_tabs {
  play(() => {
    meet = started_meet()
    tab = officials_tab(meet)
    has_shown_pass = each(false, true)
    if not has_shown_pass { tab.click("Set-up") }
    ann_passes(meet)
    wait(2s)
    if has_shown_pass { tab.click("Set-up") }
    if has_shown_pass and each(false, true) { tab.back() } else { tab.click("Go to the card") }
    expect call_order(tab)[0] == "Bo"
    wait(2s)
    expect_no_stop(meet, tab, "Bo")
  })
}
