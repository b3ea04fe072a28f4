import server/scenarios
import ./account { joined }
import ./competitions { Details, details }
import ./main { play }
import ./meet { Meet, guest, new_meet, refusal }
import ./people { invited }

fn order(meet: Meet) -> Text {
  meet.olga.send(Server.competitions.setup(meet.id)).athletes
    .map(it => Text(it.entrant.name))
    .join(" ")
}

test "the official puts the start list in order, and an athlete withdraws" with scenarios {
  play(() => {
    meet = new_meet()
    meet.olga.send(Server.start_list.move(meet.id, meet.cy_id, meet.ann_id))
    meet.olga.send(Server.start_list.move(meet.id, meet.ann_id, none))
    expect order(meet) == "Cy Bo Ann"
    expect refusal(meet.ann, Server.start_list.withdraw(meet.id, meet.bo_id))
      == "Only the athlete or the official can do that."
    meet.bo.send(Server.start_list.withdraw(meet.id, meet.bo_id))
    _ = meet.olga.send(Server.start_list.add(meet.id, guest("Di")))
    expect order(meet) == "Cy Ann Di"
    expect refusal(meet.olga, Server.start_list.move(meet.id, meet.cy_id, meet.bo_id))
      == "The start list has changed. Try again."
  })
}

test "no name or account is on a start list twice" with scenarios {
  play(() => {
    meet = new_meet()
    expect refusal(meet.ann, Server.start_list.enter(meet.id, "Annie", ""))
      == "You're already entered."
    expect refusal(meet.olga, Server.start_list.add(meet.id, guest("ANN")))
      .starts_with("That name is already")
    anns_account =
      copy meet.olga.send(Server.competitions.setup(meet.id)).athletes[0].entrant.account_id
    change = Edit.of(guest("Cy"), Entrant { ..guest("Cy"), account_id: anns_account })
    expect refusal(meet.olga, Server.start_list.update(meet.id, meet.cy_id, change))
      .starts_with("That account already belongs")
  })
}

test "nobody enters once entries are closed, or the list is full" with scenarios {
  play(() => {
    (meet, di) = (new_meet(), joined("di"))
    for number in 4..=60 {
      _ = meet.olga.send(Server.start_list.add(meet.id, guest(UserName("Guest {number}"))))
    }

    entering = Server.start_list.enter(meet.id, "Di", "")
    expect refusal(di, entering) == "The start list is full, with 60 athletes."
    open = details("County final")
    _ = meet.olga.send(Server.competitions.update(meet.id, Edit.of(open, Details {
      ..open,
      takes_entries: false,
    })))

    expect refusal(di, entering) == "Entries are closed. Ask the official to add you."
  })
}

test "another official can't touch the start list until it's handed to them" with scenarios {
  play(() => {
    (meet, (otto, otto_id), (_, di_id)) = (new_meet(), invited("otto", :official), invited("di"))
    adding = Server.start_list.add(meet.id, guest("Di"))
    expect refusal(otto, adding) == "Only this competition's official can do that."
    expect refusal(otto, Server.competitions.hand_over(meet.id, otto_id))
      == "Only its official or an admin can hand over a competition."
    expect refusal(meet.olga, Server.competitions.hand_over(meet.id, di_id))
      == "A competition can only be handed to an official."
    meet.olga.send(Server.competitions.hand_over(meet.id, otto_id))
    expect refusal(meet.olga, adding) == "Only this competition's official can do that."
    expect refusal(otto, adding) == ""
  })
}
