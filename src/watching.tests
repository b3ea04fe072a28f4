// What a spectator sees.
import test_tabs { css, open_tab }
import server/scenarios { wait }
import ./account { signed_in }
import ./competitions { Details }
import ./helpers/meet { address_of, details, guest, new_meet, play_two_heights }
import ./helpers/screens { card_rows }
import ./sample
import ./main { play }
import ./start_list
import ./state { UserName }
import ./passes
import ./scoring

test "a spectator's card follows the competition, and explains the order"
    with scenarios, test_tabs {
  play(() => {
    meet = new_meet()
    tab = open_tab(meet.address())
    expect card_rows(tab) == ["– Ann|1|||||||", "– Bo|2|||||||", "– Cy|3|||||||"]
    expect tab.is_visible("No two athletes have the same best height.")

    play_two_heights(meet)
    meet.raise(160)
    meet.jump(meet.bo_id, 160, "XXX")
    meet.jump(meet.cy_id, 160, "X")
    wait(2s)
    expect tab.texts(css("#card th")) == [
      "Athlete", "Order", "1.50", "1.55", "1.60", "1.63", "Best", "Misses at best",
      "Misses up to it",
    ]
    expect card_rows(tab)
      == ["1 Bo|2|XO|O|XXX||1.55|0|1", "2 Cy|3|XX–|O|X||1.55|0|2", "3 Ann|1|O|XO|||1.55|1|1"]
    expect tab.texts(css("#card .note")) == ["Out", "2 tries left", "Harriers"]
    expect tab.texts(css(".tie li")) == [
      "Bo and Cy both had no misses at 1.55. Bo is ahead on misses up to it: 1 against 2.",
      "Cy is ahead of Ann on misses at 1.55: 0 against 1.",
    ]

    // The counts that decide are marked, and only the four misses that count are drawn in red.
    expect tab.texts(css("#card mark")) == ["1", "0", "2", "1"]
    expect tab.count(css("#card .missed")) == 4
  })
}

test "a competition that doesn't exist says so" with scenarios, test_tabs {
  play(() => {
    expect open_tab(address_of("none"))
      .is_visible("There's no such competition. It may have been deleted.")
  })
}

test "a spectator sees who is called, and what a clearance would change" with scenarios, test_tabs {
  play(() => {
    meet = new_meet()
    tab = open_tab(meet.address())
    expect tab.is_visible("3 athletes entered")
      and tab.name_of(css(".uprights")) == "1.50 metres, opening height"
    play_two_heights(meet)
    wait(2s)
    expect tab.is_visible("3 athletes are still in")
      and tab.is_visible("The next planned height is 1.60.")
    bar_was = tab.attribute(css(".crossbar"), "style")

    meet.raise(160)
    meet.jump(meet.ann_id, 160, "X")
    meet.jump(meet.bo_id, 160, "O")
    wait(2s)
    expect tab.name_of(css(".uprights")) == "1.60 metres, the bar"
    expect bar_was == "transform: translateY(48px);"
      and tab.attribute(css(".crossbar"), "style") == "transform: translateY(28px);"
    expect tab.texts(css(".news h2")) == ["Cy"] and tab.texts(css(".tries")) == ["3 tries left"]
    expect tab.texts(css(".forecast"))
      == ["A clearance would keep Cy 2nd. Stays behind Bo, who had fewer misses up to 1.60."]
    expect tab.texts(css(".queue li div > *")) == ["Ann", "2nd try", "2nd"]

    meet.olga.send(Server.scoring.end(meet.id, 0))
    wait(2s)
    expect tab.texts(css(".podium li > *"))
      == ["1", "Bo", "1.60", "2", "Cy", "1.55", "3", "Ann", "1.55"]
    expect tab.name_of(css(".uprights")) == "1.60 metres, winning height"
  })
}

test "misses that an athlete carries are pointed out when they're called"
    with scenarios, test_tabs {
  play(() => {
    meet = new_meet()
    meet.raise(150)
    meet.jump(meet.ann_id, 150, "XX")
    for id in [meet.ann_id, meet.bo_id, meet.cy_id] {
      meet.olga.send(Server.passes.pass(meet.id, 0, id, 150))
    }

    meet.raise(155)
    tab = open_tab(meet.address())
    expect tab.texts(css(".tries")) == ["Last try, with 2 misses carried from below"]
    expect tab.count(css(".pip.is-spent")) == 2
  })
}

test "the card shows a full field, and can be put in start order" with scenarios, test_tabs {
  play(() => {
    meet = new_meet()
    for number in 4..=60 {
      _ = meet.olga.send(Server.start_list.add(meet.id, guest(UserName("Guest {number}"))))
    }

    meet.raise(150)
    meet.jump(meet.cy_id, 150, "O")
    tab = open_tab(meet.address())
    names = tab.texts(css("#card .name"))
    expect names.size == 60 and names[..3].join(" ") == "Cy Ann Bo"
    tab.click(css("#card th button", text: "Order"))
    expect tab.texts(css("#card .name"))[..3].join(" ") == "Ann Bo Cy"
  })
}

test "the card marks the bar's column and the called line, and the podium stops at third"
    with scenarios, test_tabs {
  play(() => {
    official = signed_in("admin")
    id = official.send(Server.sample.load())
    tab = open_tab(address_of(id))
    expect tab.texts(css("#card td.at-bar")) == ["O", "X", "X", "", "", "", "", ""]
    expect tab.texts(css(".is-called .name")) == ["Lucía Ortega"]
    official.send(Server.scoring.end(id, 0))
    wait(2s)
    expect tab.texts(css(".podium strong")) == ["Freya Lindqvist", "Zofia Nowak", "Amara Okafor"]
  })
}

test "a spectator sees who has gone out or retired, and then the result" with scenarios, test_tabs {
  play(() => {
    meet = new_meet()
    meet.raise(150)
    meet.jump(meet.ann_id, 150, "O")
    meet.jump(meet.bo_id, 150, "XXX")
    meet.jump(meet.cy_id, 150, "X")
    meet.olga.send(Server.passes.retire(meet.id, 0, meet.cy_id))
    tab = open_tab(meet.address())
    expect tab.texts(css("#card .note")) == ["Harriers", "Out", "Retired"]
    expect tab.texts(css("#card .has-left .name")) == ["Bo", "Cy"]
    expect tab.is_visible("1 athlete is still in") and tab.texts(css("h1 .badge")) == ["Live"]

    // Neither has a height, so none of their misses counts towards a place.
    expect tab.count(css("#card .missed")) == 0

    meet.raise(155)
    meet.jump(meet.ann_id, 155, "XXX")
    wait(2s)
    expect tab.texts(css("#card .note")) == ["Harriers", "No height", "No height"]
    expect tab.texts(css("h1 .badge")) == ["Final"] and tab.count(css("#card td.at-bar")) == 0
    expect tab.texts(css(".is-winner strong")) == ["Ann"]
    expect tab.name_of(css(".uprights")) == "1.50 metres, winning height"
    tab.visit("/")
    expect tab.texts(css(".summary")) == ["Ann won with 1.50"]
  })
}

test "a competition that's ended before anyone clears has no winner" with scenarios, test_tabs {
  play(() => {
    meet = new_meet()
    tab = open_tab("/")
    expect tab.is_visible("Open for entries")
    meet.raise(150)
    meet.olga.send(Server.scoring.end(meet.id, 0))
    wait(2s)
    expect tab.texts(css(".summary")) == ["Nobody cleared a height"]
    expect not tab.is_visible("Open for entries")
    tab.visit(meet.address())
    expect tab.texts(css(".news h2")) == ["Nobody cleared a height"]
    expect tab.texts(css(".entries p"))
      == ["The official ended the competition", "The bar was set at 1.50"]
  })
}

test "a try is numbered at its own height, whatever misses are carried" with scenarios, test_tabs {
  play(() => {
    meet = new_meet()
    meet.raise(150)
    for id in [meet.ann_id, meet.bo_id, meet.cy_id] {
      meet.jump(id, 150, "X")
      meet.olga.send(Server.passes.pass(meet.id, 0, id, 150))
    }

    meet.raise(155)
    meet.jump(meet.ann_id, 155, "X")
    tab = open_tab(meet.address())
    expect tab.texts(css(".news .eyebrow")) == ["Now jumping · 1st try"]
    expect tab.texts(css(".queue li div > *")) == ["Cy", "1st try", "1st", "Ann", "2nd try", "1st"]
    meet.jump(meet.bo_id, 155, "O")
    meet.jump(meet.cy_id, 155, "O")
    wait(2s)
    expect tab.texts(css(".news .eyebrow")) == ["Now jumping · 2nd try"]
    expect tab.texts(css(".tries")) == ["Last try, with 1 miss carried from below"]
  })
}

test "each tie is explained under its own height" with scenarios, test_tabs {
  play(() => {
    id = signed_in("admin").send(Server.sample.load())
    expect open_tab(address_of(id)).texts(css(".tie h3, .tie li")) == [
      "1.79",
      "Zofia Nowak is ahead of Amara Okafor on misses at 1.79: 0 against 1.",
      "Amara Okafor and Priya Nair both had 1 miss at 1.79. Amara Okafor is ahead on misses up to it: 1 against 4.",
      "1.75",
      "Lucía Ortega is ahead of Mei Tanaka on misses at 1.75: 0 against 1.",
      "Mei Tanaka and Isla Murray both had 1 miss at 1.75 and 1 miss up to it, so they share 6th place.",
    ]
  })
}

test "every planned height is announced, though the card has room for six"
    with scenarios, test_tabs {
  play(() => {
    long = Details { ..details("Open"), heights: "150 151 152 153 154 155 156" }
    tab = open_tab(address_of(signed_in("admin").send(Server.competitions.create(long))))
    expect tab.is_visible("Planned heights: 1.50, 1.51, 1.52, 1.53, 1.54, 1.55, 1.56")
    expect tab.is_visible(css("#card th", text: "1.55"))
      and not tab.is_visible(css("#card th", text: "1.56"))
  })
}
