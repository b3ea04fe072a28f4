// The first screen's three groups of competitions.
import test_tabs { BrowserTab, css, open_tab }
import time
import server/scenarios { TestClient }
import ./account { signed_in }
import ./board { Stage }
import ./competitions { Details, details }
import ./main { play }
import ./meet { guest }
import ./scoring
import ./start_list
import ./state { Title }

fn day(month: Int, number: Int) -> time.Date {
  time.Date.of(2027, month, number) else panic("there's no such day")
}

fn create(official: TestClient, title: Str, date: time.Date, stage: Stage) -> Text {
  id = official.send(Server.competitions.create(Details { ..details(Title(title)), date }))
  _ = official.send(Server.start_list.add(id, guest("Ann")))
  if stage is not :upcoming { official.send(Server.scoring.raise(id, 0, 150)) }
  if stage is :finished { official.send(Server.scoring.end(id, 0)) }
  id
}

// The headings and the competitions' titles, from top to bottom.
fn shown(tab: BrowserTab) -> List<Text> { tab.texts(css("section h2, section h3")) }

test "competitions that are months away don't hide today's or tomorrow's"
    with scenarios, test_tabs {
  play(() => {
    official = signed_in("admin")
    _ = create(official, "9 January", day(1, 9), :live)
    _ = create(official, "8 January", day(1, 8), :finished)
    _ = create(official, "10 January", day(1, 10), :upcoming)
    for number in 1..=30 {
      _ = create(official, "{number} June", day(6, number), :upcoming)
    }

    tab = open_tab("/")
    june = List.filled_by(29, i => Text("{i + 1} June"))
    expect shown(tab).join(", ")
      == "Live now, 9 January, Coming up, 10 January, {june.join(", ")}, Results, 8 January"
    expect tab.texts(css("section nav a")) == ["Later competitions"]
    tab.click("Later competitions")
    expect shown(tab) == ["Coming up", "30 June"] and tab.count(css("section nav a")) == 0
  })
}
