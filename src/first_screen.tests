// The first screen's three groups of competitions.
import calls { Edit }
import random { Rng }
import test_tabs { BrowserTab, css, open_tab }
import time
import server/scenarios { TestClient, kill, start }
import ./account { signed_in }
import ./board
import ./card { Stage }
import ./competitions { Details }
import ./helpers/meet { details, guest }
import ./history
import ./main { play }
import ./passes
import ./scoring
import ./start_list
import ./state { Title }

fn day(month: Int, number: Int) -> time.Date {
  time.Date.of(2027, month, number) else panic("there's no such day")
}

fn create(official: TestClient, title: Str, date: time.Date, stage: Stage) -> Text {
  id = official.send(Server.competitions.create(Details { ..details(Title(title)), date }))
  _ = official.send(Server.start_list.add(id, guest("Ann")))
  if stage is not :upcoming { official.send(Server.scoring.raise(id, 0, 150)) }
  if stage is :finished { official.send(Server.scoring.end(id, 0)) }
  id
}

// The headings and the competitions' titles, from top to bottom.
fn shown(tab: BrowserTab) -> List<Text> { tab.texts(css("section h2, section h3")) }

test "competitions that are months away don't hide today's or tomorrow's"
    with scenarios, test_tabs {
  play(() => {
    official = signed_in("admin")
    _ = create(official, "9 January", day(1, 9), :live)
    _ = create(official, "8 January", day(1, 8), :finished)
    _ = create(official, "10 January", day(1, 10), :upcoming)
    for number in 1..=30 {
      _ = create(official, "{number} June", day(6, number), :upcoming)
    }

    tab = open_tab("/")
    june = List.filled_by(29, i => Text("{i + 1} June"))
    expect shown(tab).join(", ")
      == "Live now, 9 January, Coming up, 10 January, {june.join(", ")}, Results, 8 January"
    expect tab.texts(css("section nav a")) == ["Later competitions"]
    tab.click("Later competitions")
    expect shown(tab) == ["Coming up", "30 June"] and tab.count(css("section nav a")) == 0
  })
}

// What a competition should be listed as. Its title is its number in the order of creation.
data Expected { id: Text, number: Int, date: time.Date, stage: Stage }

// Each page of a group, as `shown` gives it.
fn pages_of(competitions: [Expected], stage: Stage, heading: Text) -> List<List<Text>> {
  oldest_first = competitions.filter(it => it.stage == stage).sorted_by(it => (it.date, it.number))
  var titles = oldest_first.map(it => Text("{it.number}"))
  if stage is not :upcoming { titles.reverse() }
  titles.chunks(30).map(page => [copy heading] + page.list())
}

// Moves a competition to another group or date, in any of the ways that an official can.
fn change(official: TestClient, edit rng: Rng, edit held: Expected) {
  (id, before) = (copy held.id, official.send(Server.board.get(held.id)))
  match (held.stage, rng.below(4)) {
    (_, 0) => {
      saved = copy official.send(Server.competitions.setup(id)).details
      held.date = day(3, rng.between(1, 4))
      _ = official.send(Server.competitions.update(id, Edit.of(saved, Details {
        ..saved,
        date: held.date,
      })))
    }
    (:upcoming, _) => {
      official.send(Server.scoring.raise(id, before.corrections, 150))
      held.stage = :live
    }
    (:live, 1) => {
      official.send(Server.scoring.end(id, before.corrections))
      held.stage = :finished
    }
    (:live, 2) => {
      official.send(Server.passes.retire(id, before.corrections, before.lines[0].id))
      held.stage = :finished
    }
    else => {
      latest = official.send(Server.history.get(id, 1)).latest_first[0]
      official.send(Server.scoring.remove(id, latest.id))
      held.stage = if held.stage is :finished { :live } else { :upcoming }
    }
  }
}

test "each group has its own first 30, and its links reach the rest once each"
    with scenarios, test_tabs {
  set_time_limit(2m)
  play(() => {
    official = signed_in("admin")
    var rng = random.new(each(0..16)), all = List<Expected>()
    for stage in Stage.all {
      for _ in 0..[0, 2, 30, 33][rng.below(4)] {
        (number, date) = (all.size, day(3, rng.between(1, 4)))
        all.push(Expected { id: create(official, "{number}", date, stage), number, date, stage })
      }
    }

    for _ in 0..rng.below(20) {
      if all.is_empty() { break }
      at = rng.below(all.size)
      if rng.chance(0.1) {
        official.send(Server.competitions.delete(all.remove(at).id))
      } else {
        change(official, edit rng, edit all[at])
      }

      if rng.chance(0.05) {
        kill()
        start([])
      }
    }

    tab = open_tab("/")
    expect shown(tab) == groups.flat_map(it => pages_of(all, it.0, it.1).first() else [])
    for (stage, heading, link) in groups {
      pages = pages_of(all, stage, heading)
      for number in 1..pages.size {
        tab.click(link)
        expect shown(tab) == pages[number]
      }

      expect not tab.is_visible(link)
      tab.visit("/")
    }
  })
}

const groups: List<(Stage, Text, Text)> = [
  (:live, "Live now", "More live competitions"),
  (:upcoming, "Coming up", "Later competitions"),
  (:finished, "Results", "Earlier results"),
]

test "a later page whose competitions have all moved on says so" with scenarios, test_tabs {
  play(() => {
    official = signed_in("admin")
    ids = List.filled_by(31, number => create(official, "{number}", day(3, 1), :live))
    tab = open_tab("/")
    tab.click("More live competitions")
    expect shown(tab) == ["Live now", "0"]
    official.send(Server.scoring.end(ids[0], 0))
    kill()
    start([])
    tab.reload()
    expect tab.is_visible("There are no more competitions here.")
    tab.click("See all competitions")
    expect shown(tab)[31..] == ["Results", "0"]
  })
}
