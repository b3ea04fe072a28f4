// The screens follow other people's changes, so a list's options can change just before a press.
// These tests cover the lists whose choice can't be taken back.
import test_tabs { role }
import server/scenarios { wait }
import ./account { signed_in }
import ./board
import ./competitions
import ./helpers/meet { new_meet }
import ./main { play }
import ./passes
import ./people { invited }

test "coming in passes nothing from the height that the athlete saw, wherever the bar has gone"
    with scenarios, test_tabs {
  play(() => {
    meet = new_meet()
    if each(false, true) {
      meet.ann.send(Server.passes.pass(meet.id, 0, meet.ann_id, 150))
    }

    tab = meet.ann.open_tab(meet.address())
    if each(false, true) { tab.type("Opening height", "1.55") }
    seen = tab.value("Opening height").to_int() else 0
    earlier = copy meet.ann.send(Server.board.get(meet.id)).lines[0].passes

    meet.raise(each(150, 152, 155))
    wait(2s)
    tab.click("Come in at this height")
    for height in meet.ann.send(Server.board.get(meet.id)).lines[0].passes {
      expect height < seen or earlier.has(height)
    }
  })
}

test "a competition is handed only to the official who was showing as chosen"
    with scenarios, test_tabs {
  play(() => {
    (admin, otto_id, pia_id) =
      (signed_in("admin"), invited("otto", :official).1, invited("pia", :official).1)
    tab = admin.open_tab("/")
    tab.click("Load a practice competition")
    id = copy admin.send(Server.competitions.list(none, none))[0].competitions[0].id
    tab.click("Set-up")
    if each(false, true) { tab.type("New official", "pia (pia@example.com)") }
    seen = tab.value("New official")

    admin.send(Server.people.set_disabled(each(copy otto_id, copy pia_id), true))
    wait(2s)
    tab.click(role(:button, "Hand over"))
    setup = admin.send(Server.competitions.setup(id))
    expect setup.is_own or setup.official_id == seen
  })
}
