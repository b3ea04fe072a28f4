// The official is told of a mark that's dropped because the last is still being saved.
import random
import test_tabs { BrowserTab, css }
import server/scenarios { wait }
import ./helpers/meet { Meet, started_meet }
import ./helpers/screens { call_order }
import ./main { play }

// The next save takes this long.
fn slow_tab(meet: Meet, delay: Duration) -> BrowserTab {
  tab = meet.officials_tab()
  tab.set_network(:late_request(delay), only: "/_calls/scoring/")
  tab
}

fn message(mark: Str, saving: Str = "the last mark") -> Text {
  "“{mark}” wasn't saved, because {saving} was still being saved. Check the card."
}

fn messages(tab: BrowserTab) -> List<Text> {
  tab.texts(css("[data-kind=error]")).map(it => it.replace(" ×", ""))
}

fn at_bar(tab: BrowserTab) -> List<Text> {
  tab.texts(css("#card .name, #card td.at-bar")).chunks(2).map(it => it.join(""))
}

test "a mark that's pressed while the last is being saved gets a message, until that's dismissed"
    with scenarios, test_tabs {
  play(() => {
    tab = slow_tab(started_meet(), 1500ms)
    (key, mark) = each(("o", "Cleared"), ("x", "Missed"))
    tab.press("x")
    wait(900ms)
    tab.press(key)
    wait(2s)
    expect at_bar(tab) == ["AnnX", "Bo", "Cy"] and call_order(tab)[0] == "Bo"
    expect messages(tab) == [message(mark)]

    tab.press("o")
    wait(1h)
    expect at_bar(tab) == ["BoO", "AnnX", "Cy"] and messages(tab) == [message(mark)]
    tab.click("Dismiss")
    wait(1s)
    expect messages(tab).is_empty()
    tab.press("x")
    expect at_bar(tab) == ["BoO", "AnnX", "CyX"]
  })
}

test "a double click on a slow mark saves it once, with no message" with scenarios, test_tabs {
  play(() => {
    tab = slow_tab(started_meet(), 1500ms)
    tab.double_click("Missed")
    wait(3s)
    expect at_bar(tab) == ["AnnX", "Bo", "Cy"] and messages(tab).is_empty()
  })
}

table Button | label: Str | key: Str {
  cleared    | "Cleared"  | "o"
  missed     | "Missed"   | "x"
  passed     | "Passed"   | "p"
}

type Way = key | click | enter | tap

fn press(tab: BrowserTab, button: Button, way: Way) {
  match way {
    :key => tab.press(button.key)
    :click => tab.click(button.label)
    :enter => tab.press_in(button.label, "enter")
    :tap => tab.tap(button.label)
  }
}

// Starts a save that takes several seconds, and presses four marks meanwhile. No three are within
// half a second.
fn press_during_a_save(seed: Int, ways: [Way]) {
  var rng = random.new(seed)
  (meet, is_bringing_forward) = (started_meet(), seed % 3 == 2)
  tab = meet.officials_tab()
  tab.set_network(:lost_request(3), only: "/_calls/scoring/")
  var last: Button? = none
  if is_bringing_forward {
    tab.click("Let Cy jump now")
  } else {
    last = Button.all[rng.below(3)]
    press(tab, last else panic("it's set"), ways[rng.below(ways.size)])
  }

  var expected = List<Text>()
  for i in 0..4 {
    (button, is_quick) = (Button.all[rng.below(3)], i % 2 == 0 and rng.chance(0.7))
    wait(if is_quick { 200ms } else { 600ms })
    press(tab, button, ways[rng.below(ways.size)])
    if not is_quick or button != last {
      expected.push(
        if is_bringing_forward {
          message(button.label, saving: "your choice of who jumps")
        } else {
          message(button.label)
        }
      )
    }

    last = button
  }

  wait(30s)
  expect meet.history().size == if is_bringing_forward { 1 } else { 2 }
  expect messages(tab).sorted() == expected.sorted()
}

test "every mark that's dropped is named, unless it's a double press" with scenarios, test_tabs {
  set_time_limit(2m)
  play(() => press_during_a_save(each(0..30), [:key, :click, :enter]))
}

// Chromium runs this one.
test "every tap that's dropped is named, unless it's a double press" with scenarios, test_tabs {
  set_time_limit(2m)
  play(() => press_during_a_save(each(0..6), [:tap]))
}

test "the messages leave a small phone's marks in reach" with scenarios, test_tabs {
  play(() => {
    tab = slow_tab(started_meet(), 1500ms)
    tab.resize(375, 600)
    for key in ["x", "o", "p", "o"] { tab.press(key) }
    wait(2s)
    (boxes, marks) = (tab.bounding_boxes(css("[data-kind=error]")), tab.bounding_box("Missed"))
    expect boxes.size == 3 and boxes.all(it => 0.0 <= it.y and it.y + it.height < marks.y)
  })
}

// Otherwise the mark would be saved beside a message that says it wasn't.
test "a double press that's dropped stays dropped, though the save ends between its halves"
    with scenarios, test_tabs {
  play(() => {
    (tab, way) = (slow_tab(started_meet(), 1500ms), each(Way.key, Way.click))
    tab.press("x")
    wait(1300ms)
    press(tab, :cleared, way)
    wait(300ms)
    expect call_order(tab)[0] == "Bo"
    press(tab, :cleared, way)
    expect at_bar(tab) == ["AnnX", "Bo", "Cy"] and messages(tab) == [message("Cleared")]
  })
}
