import test_tabs { css, open_tab }
import time
import server/scenarios { anonymous }
import ./account { joined }
import ./main { play }
import ./people { invited }

pub fn details(title: state.Title, day: Int = 1) -> Details {
  date = time.Date.of(2027, 3, day) else panic("March has no such day")
  Details { title, venue: "Mill Lane", date, heights: "1.50 1.55 1.60 1.63", takes_entries: true }
}

test "only an official can create a competition" with scenarios {
  play(() => {
    creating = Server.competitions.create(details("County final"))
    expect anonymous().send(creating) fails e and e.kind is :signed_out
    expect joined("ann").send(creating) fails e and e.kind is :forbidden
    _ = invited("olga", :official).0.send(creating)
    expect anonymous().send(Server.competitions.list(none)).competitions.size == 1
  })
}

test "competitions are listed by date, a page at a time" with scenarios, test_tabs {
  play(() => {
    tab = open_tab("/")
    expect tab.is_visible("There are no competitions yet.")
    (olga, _) = invited("olga", :official)
    for day in reverse 1..=31 {
      _ = olga.send(Server.competitions.create(details("Open", day)))
    }

    tab.reload()
    dates = tab.texts(css("main li small"))
    expect dates.size == 30 and dates[0] == "Mar 31, 2027"
    tab.click("Earlier competitions")
    expect tab.texts(css("main li small")) == ["Mar 1, 2027"]
  })
}
