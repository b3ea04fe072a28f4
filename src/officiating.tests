// What the official does, through the page.
import test_tabs { BrowserTab, css, role }
import server/scenarios { kill, start, stored_rows, wait }
import ../share/heights { Height }
import ./account { signed_in }
import ./competitions { Details }
import ./helpers/meet { Meet, details, new_meet, started_meet }
import ./helpers/screens { card_rows }
import ./history
import ./main { play }
import ./passes
import ./scoring

fn news_heading(tab: BrowserTab) -> Text { tab.texts(css(".news h2")).join("") }

test "the official scores a competition from the first height to the result"
    with scenarios, test_tabs {
  play(() => {
    meet = new_meet()
    tab = meet.officials_tab()
    tab.click("Set the bar")
    for mark in ["Cleared", "Missed", "Missed", "Cleared", "Passed"] { tab.click(mark) }
    expect news_heading(tab) == "3 athletes are still in"
      and tab.value("Height in metres") == "1.55"

    tab.type("Height in metres", "tall")
    tab.click("Raise the bar")
    expect tab.is_visible("Enter a height from 0.50 to 3.00, such as 1.85.")
    tab.type("Height in metres", "1.53")
    tab.click("Raise the bar")
    for key in ["x", "x", "x", "x", "x", "x", "x", "x"] { tab.press(key) }
    expect card_rows(tab) == ["1 Ann|1|O|XXX|1.50|0|0", "2 Bo|2|XO|XXX|1.50|1|1", "– Cy|3|X–|XX|||"]
    expect tab.is_visible("Final result") and not tab.is_visible("Raise the bar")

    tab.click("Undo")
    tab.click("Remove it")
    expect news_heading(tab) == "Bo"
    tab.press("o")
    tab.click("End competition")
    tab.click("End it")
    expect tab.texts(css(".podium li > *")) == ["1", "Bo", "1.53", "2", "Ann", "1.50"]
  })
}

test "an athlete jumps out of turn, and then the order goes on" with scenarios, test_tabs {
  play(() => {
    meet = new_meet()
    meet.raise(150)
    tab = meet.officials_tab()
    tab.click("Let Cy jump now")
    expect tab.texts(css(".is-called .name")) == ["Cy"]
    tab.click("Missed")
    expect card_rows(tab)[2] == "– Cy|3|X||||||" and news_heading(tab) == "Ann Harriers"
  })
}

test "the name that's called, the line that's highlighted and the line that's marked all agree"
    with scenarios, test_tabs {
  play(() => {
    meet = started_meet()
    tab = meet.officials_tab()
    for _ in 0..2 {
      waiting = tab.texts(css(".queue .who"))
      if waiting.get(each(0, 1, 2)) is some(name) { tab.click("Let {name} jump now") }
      highlighted = tab.texts(css(".is-called .name")).join(" and ")
      expect news_heading(tab).words().list().first() == highlighted
      tab.click("Missed")
      expect tab.texts(css(".entries p"))[0].starts_with("{highlighted} missed")
    }
  })
}

test "an athlete who is brought forward is still up after someone else's try is undone"
    with scenarios, test_tabs {
  play(() => {
    meet = new_meet()
    meet.raise(150)
    tab = meet.officials_tab()
    for target in ["Missed", "Let Cy jump now", "Undo", "Remove it", "Cleared"] {
      tab.click(target)
    }

    expect card_rows(tab)[..2] == ["1 Cy|3|O||||1.50|0|0", "– Ann|1|||||||"]
  })
}

test "the official passes ahead and retires for an athlete who has no account"
    with scenarios, test_tabs {
  play(() => {
    meet = new_meet()
    meet.raise(150)
    tab = meet.officials_tab()
    tab.click("Pass ahead or retire")
    tab.click(role(:menuitem, "Cy"))
    tab.click("Pass 1.60")
    expect card_rows(tab)[2] == "– Cy|3|||–||||"
    tab.click("Retire")
    tab.click("Yes, retire")
    expect card_rows(tab)[2] == "– Cy|3|r||||||"
  })
}

test "a press that may have been meant for an athlete who has just passed is stopped"
    with scenarios, test_tabs {
  play(() => {
    meet = new_meet()
    meet.raise(150)
    tab = meet.officials_tab()
    meet.ann.send(Server.passes.pass(meet.id, 0, meet.ann_id, 150))
    wait(2s)
    tab.click("Missed")
    expect tab.has_text(css("body"), "changed") and card_rows(tab)[1] == "– Bo|2|||||||"
    tab.click("Missed")
    expect card_rows(tab)[1] == "– Bo|2|X||||||"
  })
}

test "a miss whose reply is lost is recorded once, and outlasts a restart"
    with scenarios, test_tabs {
  play(() => {
    meet = new_meet()
    meet.raise(150)
    tab = meet.officials_tab()
    tab.set_network(:lost_reply(1), only: "/_calls/scoring/record")
    tab.click("Missed")
    wait(20s)
    tab.set_network(:ok)
    kill()
    start([])
    tab.reload()
    expect card_rows(tab)[0] == "– Ann|1|X||||||" and news_heading(tab) == "Bo"
  })
}

test "a letter that's typed in a menu, or held down, records nothing more"
    with scenarios, test_tabs {
  play(() => {
    tab = started_meet().officials_tab()
    tab.click("Pass ahead or retire")
    tab.press("o")
    tab.press("escape")
    expect news_heading(tab) == "Ann Harriers"
    tab.key_down("x")
    tab.key_repeat("x")
    tab.key_up("x")
    expect news_heading(tab) == "Bo"
  })
}

test "once the plan has run out, the next height is 2 cm up" with scenarios, test_tabs {
  play(() => {
    meet = new_meet()
    meet.raise(163)
    tab = meet.officials_tab()
    for _ in 0..3 { tab.click("Cleared") }
    expect tab.value("Height in metres") == "1.65"
  })
}

test "each key records its own mark" with scenarios, test_tabs {
  play(() => {
    tab = started_meet().officials_tab()
    for key in ["o", "x", "p"] { tab.press(key) }
    expect tab.texts(css("#card td.at-bar")) == ["O", "X", "–"]
  })
}

test "Undo removes the official's last entry, and not an athlete's since"
    with scenarios, test_tabs {
  play(() => {
    meet = started_meet()
    tab = meet.officials_tab()
    tab.click("Let Cy jump now")
    tab.click("Missed")
    meet.bo.send(Server.passes.retire(meet.id, 0, meet.bo_id))
    wait(2s)
    tab.click("Undo")
    tab.click("Remove it")
    expect tab.texts(css("#card td.at-bar")) == ["", "r", ""]

    // Cy was brought forward for that one try only.
    expect news_heading(tab) == "Ann Harriers"
    tab.click("Pass ahead or retire")
    expect tab.texts(css("[role=menuitem]")) == ["Ann", "Cy"]
  })
}

test "a miss that a slow device also sent counts once, though another was removed meanwhile"
    with scenarios, test_tabs {
  play(() => {
    meet = new_meet()
    meet.raise(150)
    meet.jump(meet.ann_id, 150, "X")  // This one is a mistake.
    meet.jump(meet.bo_id, 150, "O")
    meet.jump(meet.cy_id, 150, "O")
    phone = meet.officials_tab(device: "phone")
    tablet = meet.officials_tab(device: "tablet")
    phone.set_network(:late_request(8s), only: "/_calls/scoring/record")
    phone.click("Missed")
    tablet.click("Missed")
    tablet.click("Remove: Ann missed 1.50 on the 1st try")
    tablet.click("Remove it")
    expect card_rows(tablet)[2] == "– Ann|1|X||||||"
    wait(20s)
    expect card_rows(tablet)[2] == "– Ann|1|X||||||"
  })
}

fn long_meet() -> Meet {
  meet = new_meet()
  meet.change_details(Details {
    ..details("County final"),
    heights: "150 151 152 153 154 155 156 157 158 159 160 161 162",
  })

  meet
}

test "Undo is still offered after an athlete has chosen a high opening height"
    with scenarios, test_tabs {
  play(() => {
    meet = long_meet()
    meet.raise(150)
    tab = meet.officials_tab()
    tab.click("Missed")
    meet.bo.send(Server.passes.come_in_at(meet.id, 0, meet.bo_id, 160))
    wait(2s)
    expect tab.is_visible("Undo")
  })
}

test "Undo goes back through the official's entries, however many of the athletes' lie between"
    with scenarios, test_tabs {
  play(() => {
    (meet, earlier, later) = (long_meet(), each(0, 4, 12), each(0, 4, 8, 12))
    meet.raise(150)
    meet.bo.send(Server.passes.come_in_at(meet.id, 0, meet.bo_id, Height(150 + earlier)))
    meet.jump(meet.cy_id, 150, "X")
    meet.ann.send(Server.passes.come_in_at(meet.id, 0, meet.ann_id, Height(150 + later)))
    tab = meet.officials_tab()
    for told in ["Cy missed 1.50 on the 1st try", "The bar was set at 1.50"] {
      expect tab.texts(css(".toolbar .latest")) == [Text(told)]
      tab.click("Undo")
      tab.click("Remove it")
    }

    expect not tab.is_visible("Undo") and stored_rows("entries").size == earlier + later
  })
}

test "undoing a retirement doesn't bring that athlete's dialog back up" with scenarios, test_tabs {
  play(() => {
    tab = started_meet().officials_tab()
    tab.click("Pass ahead or retire")
    tab.click(role(:menuitem, "Cy"))
    for target in ["Retire", "Yes, retire", "Undo", "Remove it"] { tab.click(target) }
    expect not tab.is_visible("Done")
  })
}

test "an athlete's dialog closes for good when they can't jump any more, however that comes about"
    with scenarios, test_tabs {
  play(() => {
    meet = started_meet()
    tab = meet.officials_tab()
    tab.click("Pass ahead or retire")
    tab.click(role(:menuitem, "Bo"))
    match each("goes out", "retires", "is ended") {
      "goes out" => meet.jump(meet.bo_id, 150, "XXX")
      "retires" => meet.bo.send(Server.passes.retire(meet.id, 0, meet.bo_id))
      else => meet.olga.send(Server.scoring.end(meet.id, 0))
    }

    wait(2s)
    expect not tab.is_visible("Done")
    latest = meet.olga.send(Server.history.get(meet.id, 1)).latest_first[0]
    meet.olga.send(Server.scoring.remove(meet.id, latest.id))
    wait(2s)
    expect not tab.is_visible("Done") and tab.is_visible("Cleared")
  })
}

// The look dims any button that has this attribute, whatever its value.
test "the marks are dimmed only while one is being saved" with scenarios, test_tabs {
  play(() => {
    tab = started_meet().officials_tab()
    expect tab.attribute("Missed", "aria-busy") is none
    tab.set_network(:late_request(1s), only: "/_calls/scoring/record")
    tab.press("o")
    expect tab.attribute("Missed", "aria-busy") == "true"
    wait(5s)
    expect tab.attribute("Missed", "aria-busy") is none and news_heading(tab) == "Bo"
  })
}

// README.md has this as its example.
test "the official's key gives Lucía Ortega the clearance that was forecast"
    with scenarios, test_tabs {
  play(() => {
    tab = signed_in("admin").open_tab("/")
    tab.click("Load a practice competition")
    expect news_heading(tab) == "Lucía Ortega North Harriers"
    expect tab.name_of(css(".uprights")) == "1.82 metres, the bar"
    expect tab.is_visible("Last try, with 2 misses carried from below")
    expect tab.is_visible("A clearance would lift Lucía Ortega from 5th to 2nd.")
    tab.press("o")
    expect card_rows(tab)[..2]
      == ["1 Freya Lindqvist|2|O|XO|O|O|O|||1.82|0|1", "2 Lucía Ortega|6|XO|O|O|XX–|O|||1.82|0|3"]
  })
}
