// An official prepares a competition, through the page.
import test_tabs { css, role }
import server/scenarios
import ./account { joined, signed_in }
import ./helpers/meet { new_meet }
import ./helpers/screens { card_rows }
import ./main { play }
import ./people { invited }

test "an official creates a competition, and enters and orders its athletes"
    with scenarios, test_tabs {
  play(() => {
    (ann, tab) = (joined("ann"), invited("olga", :official).0.open_tab("/"))
    tab.click("New competition")
    tab.type("Title", "Club night")
    tab.type(css("textarea"), "1.50 1.45")
    tab.click("Create and add athletes")
    expect tab.has_text(css("form"), "lowest first, such as")
    tab.type(css("textarea"), "145, 1.5")
    tab.click("Create and add athletes")
    expect tab.value(css("textarea")) == "1.45 1.50"

    tab.type("Name", "Ann")
    tab.type(css("[role=combobox]"), "ann@")
    tab.click(role(:option, "ann (ann@example.com)"))
    tab.click("Add athlete")
    for name in ["Bo", "Cy", "bo"] {
      tab.type("Name", name)
      tab.click("Add athlete")
    }

    expect tab.has_text(css("form[aria-label]"), "That name is already on the start list.")

    tab.drag(css(".entrant strong", text: "Cy"), css(".entrant strong", text: "Ann"))
    tab.click("Remove Bo")
    tab.click("Take off")
    tab.click("Go to the card")
    expect card_rows(tab) == ["– Cy|1|||||", "– Ann|2|||||"]
    expect ann.open_tab("/").is_visible("You're entered")
  })
}

test "once it has started, a name can be corrected but nobody added or removed"
    with scenarios, test_tabs {
  play(() => {
    meet = new_meet()
    meet.raise(150)
    tab = meet.olga.open_tab("{meet.address()}/setup")
    expect not tab.is_visible("Add athlete") and not tab.is_visible("Remove Cy")
    tab.click("Edit Cy")
    tab.type("Name", "Cyrus")
    tab.click("Save")
    expect tab.texts(css(".entrant strong")) == ["Ann", "Bo", "Cyrus"]
  })
}

test "an admin takes over a competition, and then deletes it" with scenarios, test_tabs {
  play(() => {
    meet = new_meet()
    expect meet.ann.open_tab("{meet.address()}/setup")
      .is_visible("Only its official or an admin can hand over a competition.")
    tab = signed_in("admin").open_tab("{meet.address()}/setup")
    expect not tab.is_visible("Delete competition")
    tab.type("New official", "Admin (admin@example.com)")
    tab.click(role(:button, "Hand over"))
    expect tab.is_visible("Official: Admin")
    tab.click("Set-up")
    tab.click("Delete competition")
    tab.click("Delete it")
    expect tab.is_visible("No competitions yet")
  })
}

test "a competition can be moved to a day that has passed, and is still scored"
    with scenarios, test_tabs {
  play(() => {
    meet = new_meet()
    tab = meet.olga.open_tab("{meet.address()}/setup")
    tab.type("Date", "2026-06-14")
    tab.click("Save details")
    tab.click("Go to the card")
    tab.click("Set the bar")
    expect tab.is_visible("Jun 14, 2026") and tab.is_visible("Live")
  })
}

test "an official who hands over is left watching" with scenarios, test_tabs {
  play(() => {
    meet = new_meet()
    tab = meet.olga.open_tab("{meet.address()}/setup")
    tab.type("New official", "Admin (admin@example.com)")
    tab.click(role(:button, "Hand over"))
    expect tab.is_visible("Official: Admin") and not tab.is_visible("Set the bar")
  })
}
