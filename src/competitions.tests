import test_tabs { css, open_tab }
import server/scenarios { anonymous, stored_rows, wait }
import ./account { joined, signed_in }
import ./helpers/meet { details, guest, new_meet, refusal }
import ./main { play }
import ./people { invited }
import ./scoring
import ./sample
import ./start_list

test "only an official can create a competition" with scenarios {
  play(() => {
    creating = Server.competitions.create(details("County final"))
    expect anonymous().send(creating) fails e and e.kind is :signed_out
    expect joined("ann").send(creating) fails e and e.kind is :forbidden
    _ = invited("olga", :official).0.send(creating)
    expect anonymous().send(Server.competitions.list(none, none))[0].competitions.size == 1
  })
}

test "competitions are listed by date, a page at a time" with scenarios, test_tabs {
  play(() => {
    tab = open_tab("/")
    expect tab.is_visible("No competitions yet")
    (olga, _) = invited("olga", :official)
    for day in reverse 1..=31 {
      _ = olga.send(Server.competitions.create(details("Open", day)))
    }

    tab.reload()
    dates = tab.texts(css("main li time"))
    expect dates.size == 30 and dates[29] == "Mar 30, 2027"
    tab.click("Later competitions")
    expect tab.texts(css("main li time")) == ["Mar 31, 2027"]
  })
}

test "the list says how each competition stands, and which are the reader's"
    with scenarios, test_tabs {
  play(() => {
    meet = new_meet()
    tab = meet.ann.open_tab("/")
    expect tab.texts(css("h2")) == ["Coming up"] and tab.texts(css(".summary")) == ["3 athletes"]
    expect tab.is_visible("You're entered") and not tab.is_visible("New competition")
    meet.raise(150)
    meet.jump(meet.ann_id, 150, "XO")
    meet.jump(meet.bo_id, 150, "O")
    meet.jump(meet.cy_id, 150, "O")
    meet.raise(155)
    wait(2s)
    expect tab.texts(css("h2")) == ["Live now"]
    expect tab.texts(css(".summary")) == ["Bar at 1.55 · Bo and Cy lead with 1.50"]
    meet.jump(meet.ann_id, 155, "O")
    meet.olga.send(Server.scoring.end(meet.id, 0))
    wait(2s)
    expect tab.texts(css("h2")) == ["Results"]
      and tab.texts(css(".summary")) == ["Ann won with 1.55"]
  })
}

test "an official loads a competition to practise on" with scenarios, test_tabs {
  play(() => {
    tab = signed_in("admin").open_tab("/")
    tab.click("Load a practice competition")
    expect tab.texts(css("#card .place")) == ["1", "2", "3", "4", "5", "=6", "=6", "8"]
  })
}

test "deleting a competition takes its own rows, and leaves another's" with scenarios {
  play(() => {
    meet = new_meet()
    meet.raise(150)
    practice = meet.olga.send(Server.sample.load())
    expect refusal(meet.ann, Server.competitions.delete(meet.id))
      == "Only this competition's official can do that."
    meet.olga.send(Server.competitions.delete(practice))
    expect (stored_rows("athletes").size, stored_rows("entries").size) == (3, 1)
  })
}

test "a form that was opened before someone's change doesn't undo it" with scenarios {
  play(() => {
    (meet, opened) = (new_meet(), details("County final"))
    changed = each(
      Details { ..opened, title: "Club night" },
      Details { ..opened, venue: "Park Road" },
      details("County final", day: 2),
      Details { ..opened, heights: "1.70" },
      Details { ..opened, takes_entries: false },
    )
    meet.change_details(changed)
    stale = Edit.of(opened, Details { ..opened, title: "Final" })
    expect refusal(meet.olga, Server.competitions.update(meet.id, stale)) != ""
    expect meet.olga.send(Server.competitions.setup(meet.id)).details == changed
  })
}

test "more than three leaders are counted, and not named" with scenarios, test_tabs {
  play(() => {
    meet = new_meet()
    _ = meet.olga.send(Server.start_list.add(meet.id, guest("Di")))
    meet.raise(150)
    meet.mark("OOOO")
    tab = open_tab("/")
    expect tab.texts(css(".summary")) == ["Bar at 1.50 · 4 athletes lead with 1.50"]
    meet.olga.send(Server.scoring.end(meet.id, 0))
    wait(2s)
    expect tab.texts(css(".summary")) == ["4 athletes won with 1.50"]
  })
}
