// Downloading the results sheet from a competition's screen.
import test_tabs { BrowserTab, css, open_tab }
import server/scenarios { anonymous, wait }
import ./helpers/meet { Meet, jump_off_meet, new_meet, refusal, tied_meet }
import ./helpers/sheets { read_back }
import ./main { play }
import ./scoring
import ./sheet

const not_over = "The competition isn't over, so there are no results to download."

// The winner's row in each file that the tab has saved.
fn first_rows(tab: BrowserTab) -> List<Text> {
  tab.downloads().map(file => read_back(file.text())[1].join(","))
}

test "a press saves one file, on a phone too, and the next has the card as it is then"
    with scenarios, test_tabs {
  play(() => {
    meet = tied_meet()
    (official, visitor) = (meet.officials_tab(), open_tab(meet.address()))
    visitor.resize(390, 800)
    for tab in [official, visitor] { tab.click("Download results") }
    expect visitor.downloads().map(file => file.name) == ["results.csv"]
    expect first_rows(visitor) == ["1,Ann,Harriers,,1.50,O,XXX,,0,0"]

    meet.olga.send(meet.starting_jump_off())
    meet.mark("XOX")
    wait(2s)
    official.click("Download results")
    expect first_rows(official) == [
      "1,Ann,Harriers,ann@example.com,1.50,O,XXX,,0,0",
      "1,Bo,,bo@example.com,1.55,O,–,XXX,0,0,O",
    ]
  })
}

fn expect_offered(meet: Meet, tabs: [BrowserTab], is_offered: Bool) {
  wait(2s)
  for tab in tabs { expect tab.is_visible("Download results") == is_offered }
  for client in [copy meet.olga, anonymous()] {
    expect refusal(client, Server.sheet.download(meet.id)) == if is_offered { "" } else { not_over }
  }
}

test "the sheet is offered and served just while the competition is over"
    with scenarios, test_tabs {
  play(() => {
    meet = new_meet()
    tabs = [meet.officials_tab(), open_tab(meet.address())]
    expect_offered(meet, tabs, false)

    meet.raise(150)
    meet.mark("OOO")
    meet.raise(155)
    meet.mark("X-X XX XX")
    meet.raise(160)
    meet.mark("X X")
    expect_offered(meet, tabs, false)
    meet.mark("X")
    expect_offered(meet, tabs, true)

    meet.olga.send(meet.starting_jump_off())
    expect_offered(meet, tabs, false)
    meet.mark("OOX O")
    expect_offered(meet, tabs, false)
    meet.olga.send(Server.scoring.end(meet.id, 0))
    expect_offered(meet, tabs, true)
    meet.remove("The official ended the competition")
    expect_offered(meet, tabs, false)
  })
}

test "a press on a screen that hasn't shown the card reopening saves no file, and says why"
    with scenarios, test_tabs {
  play(() => {
    meet = jump_off_meet("OOX O")
    meet.olga.send(Server.scoring.end(meet.id, 0))
    tab = open_tab(meet.address())

    // The screen catches up either after the refusal comes, or before.
    slow = each("/_calls/live", "/_calls/sheet/download")
    tab.set_network(:late_request(3s), only: slow)
    if slow == "/_calls/sheet/download" { tab.click("Download results") }
    meet.remove("The official ended the competition")
    if slow == "/_calls/live" { tab.click("Download results") }
    wait(5s)
    expect not tab.is_visible("Download results") and tab.downloads().is_empty()
    expect tab.has_text(css("body"), not_over)
  })
}
