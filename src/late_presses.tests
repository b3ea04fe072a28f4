// Presses that reach the server after a correction which their screen hadn't shown.
import calls
import test_tabs { css, role }
import server/scenarios { wait }
import ./helpers/meet { Meet, refusal, started_meet }
import ./helpers/screens { call_order }
import ./history
import ./main { play }
import ./passes
import ./sample
import ./scoring

test "a retirement that a slow device also sent doesn't undo the first one's removal"
    with scenarios, test_tabs {
  play(() => {
    meet = started_meet()
    (phone, watch) = (
      meet.ann.open_tab(meet.address(), browser: "phone"),
      meet.ann.open_tab(meet.address(), browser: "watch"),
    )
    phone.set_network(:late_request(8s), only: "/_calls/passes/retire")
    for tab in [phone, watch] {
      tab.click("Retire")
      tab.click("Yes, retire")
    }

    meet.remove("Ann retired")
    wait(20s)
    expect call_order(phone) == ["Ann", "Bo", "Cy"]
    expect phone.has_text(css("body"), "Check the card")

    phone.set_network(:ok)
    phone.click("Retire")
    phone.click("Yes, retire")
    expect call_order(phone) == ["Bo", "Cy"]
  })
}

// Every control that writes on a card, with the buttons that it takes. The athlete is Ann.
table Press        | targets: [Str]                        | is_athletes: Bool {
  miss             | ["Missed"]                            | false
  pass_when_called | ["Passed"]                            | false
  raise            | ["Raise the bar"]                     | false
  end              | ["End competition", "End it"]         | false
  pass_ahead       | ["Pass 1.55"]                         | true
  pass_now         | ["Pass 1.50 now", "Pass this height"] | true
  come_in          | ["Come in at this height"]            | true
  retire           | ["Retire", "Yes, retire"]             | true
}

test "whatever is pressed before a correction is shown saves nothing, and works when pressed again"
    with scenarios, test_tabs {
  set_time_limit(2m)
  play(() => {
    (meet, press, is_by_athlete) = (started_meet(), each(Press.all), each(false, true))
    if is_by_athlete and not press.is_athletes { return }
    meet.bo.send(Server.passes.pass(meet.id, 0, meet.bo_id, 160))
    meet.jump(meet.cy_id, 150, "XO")
    if press is :raise {
      for id in [meet.ann_id, meet.bo_id] { meet.jump(id, 150, "O") }
    }

    client = if is_by_athlete { copy meet.ann } else { copy meet.olga }
    tab = client.open_tab(meet.address())
    if press.is_athletes and not is_by_athlete {
      tab.click("Pass ahead or retire")
      tab.click(role(:menuitem, "Ann"))
    }

    if press is :come_in { tab.type("Opening height", "1.60") }
    tab.set_network(:late_request(8s))
    for target in press.targets { tab.click(target) }
    meet.remove(each("Bo passed 1.60", "Cy missed 1.50 on the 1st try"))
    corrected = meet.history()
    wait(20s)
    expect meet.history() == corrected and tab.has_text(css("body"), "Check the card")

    tab.set_network(:ok)
    for target in press.targets { tab.click(target) }
    expect meet.history().size > corrected.size
  })
}

test "a question that was asked before a correction can't be confirmed after it"
    with scenarios, test_tabs {
  play(() => {
    (meet, press) = (started_meet(), each(Press.all.filter(it => it.targets.size == 2)))
    meet.jump(meet.cy_id, 150, "X")
    client = if press.is_athletes { copy meet.ann } else { copy meet.olga }
    tab = client.open_tab(meet.address())
    tab.click(press.targets[0])
    meet.remove("Cy missed 1.50 on the 1st try")
    wait(2s)
    tab.click(press.targets[1])
    expect meet.history().size == 1 and tab.has_text(css("body"), "Check the card")

    for target in press.targets { tab.click(target) }
    expect meet.history().size == 2
  })
}

const too_late = "An entry has just been removed, so that wasn't saved. Check the card."

test "a late copy of an entry that was removed is refused, until it's pressed again"
    with scenarios {
  play(() => {
    (meet, press) =
      (started_meet(), each(Press.retire, Press.pass_ahead, Press.come_in, Press.end, Press.raise))
    if press is :raise {
      for id in [meet.ann_id, meet.bo_id, meet.cy_id] { meet.jump(id, 150, "O") }
    }

    (client, before) =
      (if press.is_athletes { copy meet.ann } else { copy meet.olga }, meet.history())
    late_copy = sending(meet, press)
    client.send(late_copy)
    while meet.history() != before { meet.remove(meet.history()[0].text) }
    expect refusal(client, late_copy) == too_late and meet.history() == before
    expect refusal(client, sending(meet, press)) == "" and meet.history() != before
  })
}

// The call that a screen which is up to date would send.
fn sending(meet: Meet, press: Press) -> calls.ExportCall<()> {
  corrections = meet.board().corrections
  match press {
    :raise => Server.scoring.raise(meet.id, corrections, 155)
    :end => Server.scoring.end(meet.id, corrections)
    :pass_ahead => Server.passes.pass(meet.id, corrections, meet.ann_id, 155)
    :come_in => Server.passes.come_in_at(meet.id, corrections, meet.ann_id, 160)
    :retire => Server.passes.retire(meet.id, corrections, meet.ann_id)
    else => panic("only the page's tests press that")
  }
}

test "a press isn't stopped by another competition's correction, or by a pass that's taken back"
    with scenarios {
  play(() => {
    meet = started_meet()
    pressed = sending(meet, :pass_ahead)
    other = meet.olga.send(Server.sample.load())
    latest = meet.olga.send(Server.history.get(other, 1)).latest_first[0]
    meet.olga.send(Server.scoring.remove(other, latest.id))
    meet.bo.send(Server.passes.pass(meet.id, 0, meet.bo_id, 160))
    each(copy meet.bo, copy meet.olga).send(Server.passes.take_back(meet.id, meet.bo_id, 160))
    expect refusal(meet.ann, pressed) == ""
  })
}
