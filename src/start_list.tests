import tasks
import server/scenarios { TestClient }
import ./account { joined, signed_in }
import ./competitions { Details }
import ./helpers/meet { Meet, details, guest, new_meet, refusal }
import ./main { play }
import ./passes
import ./people { invited }

fn start_order(meet: Meet) -> Text {
  meet.olga.send(Server.competitions.setup(meet.id)).athletes
    .map(it => Text(it.entrant.name))
    .join(" ")
}

test "the official puts the start list in order, and an athlete withdraws" with scenarios {
  play(() => {
    meet = new_meet()
    meet.olga.send(Server.start_list.move(meet.id, meet.cy_id, meet.ann_id))
    meet.olga.send(Server.start_list.move(meet.id, meet.ann_id, none))
    expect start_order(meet) == "Cy Bo Ann"
    expect refusal(meet.ann, Server.start_list.withdraw(meet.id, meet.bo_id))
      == "Only the athlete or the official can do that."
    meet.bo.send(Server.start_list.withdraw(meet.id, meet.bo_id))
    _ = meet.olga.send(Server.start_list.add(meet.id, guest("Di")))
    expect start_order(meet) == "Cy Ann Di"
    expect refusal(meet.olga, Server.start_list.move(meet.id, meet.cy_id, meet.bo_id))
      == "The start list has changed. Try again."
  })
}

test "no name or account is on a start list twice" with scenarios {
  play(() => {
    meet = new_meet()
    expect refusal(meet.ann, Server.start_list.enter(meet.id, "Annie", ""))
      == "You're already entered."
    expect refusal(meet.olga, Server.start_list.add(meet.id, guest("ANN")))
      .starts_with("That name is already")
    anns_account =
      copy meet.olga.send(Server.competitions.setup(meet.id)).athletes[0].entrant.account_id
    change = Edit.of(guest("Cy"), Entrant { ..guest("Cy"), account_id: anns_account })
    expect refusal(meet.olga, Server.start_list.update(meet.id, meet.cy_id, change))
      .starts_with("That account already belongs")
  })
}

test "nobody enters once entries are closed, or the list is full" with scenarios {
  play(() => {
    (meet, di) = (new_meet(), joined("di"))
    for number in 4..=60 {
      _ = meet.olga.send(Server.start_list.add(meet.id, guest(UserName("Guest {number}"))))
    }

    entering = Server.start_list.enter(meet.id, "Di", "")
    expect refusal(di, entering) == "The start list is full, with 60 athletes."
    open = details("County final")
    _ = meet.olga.send(Server.competitions.update(meet.id, Edit.of(open, Details {
      ..open,
      takes_entries: false,
    })))

    expect refusal(di, entering) == "Entries are closed. Ask the official to add you."
  })
}

test "another official can't touch the start list until it's handed to them" with scenarios {
  play(() => {
    (meet, (otto, otto_id), (_, di_id)) = (new_meet(), invited("otto", :official), invited("di"))
    adding = Server.start_list.add(meet.id, guest("Di"))
    expect refusal(otto, adding) == "Only this competition's official can do that."
    expect refusal(otto, Server.competitions.hand_over(meet.id, otto_id))
      == "Only its official or an admin can hand over a competition."
    expect refusal(meet.olga, Server.competitions.hand_over(meet.id, di_id))
      == "A competition can only be handed to an official."
    meet.olga.send(Server.competitions.hand_over(meet.id, otto_id))
    expect refusal(meet.olga, adding) == "Only this competition's official can do that."
    expect refusal(otto, adding) == ""
  })
}

test "a late entry goes last, however many have withdrawn" with scenarios {
  play(() => {
    meet = new_meet()
    for id in [meet.ann_id, meet.bo_id] { meet.olga.send(Server.start_list.withdraw(meet.id, id)) }
    _ = meet.olga.send(Server.start_list.add(meet.id, guest("Di")))
    expect start_order(meet) == "Cy Di"
  })
}

fn entrant_at(meet: Meet, position: Int) -> Entrant {
  copy meet.olga.send(Server.competitions.setup(meet.id)).athletes[position].entrant
}

test "adding and correcting an athlete have the same rules for names and accounts" with scenarios {
  play(() => {
    meet = new_meet()
    (entrant, reason) = each(
      (guest("ann"), "That name is already"),
      (
        Entrant { ..guest("Di"), account_id: entrant_at(meet, 0).account_id },
        "That account already belongs",
      ),
      (Entrant { ..guest("Di"), account_id: "nobody" }, "That account has gone."),
    )
    expect refusal(meet.olga, Server.start_list.add(meet.id, entrant)).starts_with(reason)
    correcting = Server.start_list.update(meet.id, meet.cy_id, Edit.of(guest("Cy"), entrant))
    expect refusal(meet.olga, correcting).starts_with(reason)
  })
}

test "an athlete's own name doesn't stop its spelling from being corrected" with scenarios {
  play(() => {
    meet = new_meet()
    change = Edit.of(guest("Cy"), guest("CY"))
    _ = meet.olga.send(Server.start_list.update(meet.id, meet.cy_id, change))
    expect start_order(meet) == "Ann Bo CY"
  })
}

test "correcting an athlete's account changes who may pass for them" with scenarios {
  play(() => {
    (meet, (di, di_id)) = (new_meet(), invited("di"))
    meet.raise(150)
    was = entrant_at(meet, 0)
    _ = meet.olga.send(Server.start_list.update(meet.id, meet.ann_id, Edit.of(was, Entrant {
      ..was,
      account_id: di_id,
    })))

    passing = Server.passes.pass(meet.id, 0, meet.ann_id, 150)
    expect refusal(meet.ann, passing) == "Only the athlete or the official can do that."
    expect refusal(di, passing) == ""
  })
}

test "a competition can't be handed to an official who is disabled" with scenarios {
  play(() => {
    (meet, (_, otto_id)) = (new_meet(), invited("otto", :official))
    signed_in("admin").send(Server.people.set_disabled(otto_id, true))
    expect refusal(meet.olga, Server.competitions.hand_over(meet.id, otto_id))
      == "A competition can only be handed to an official."
  })
}

test "if two members enter under one name at once, only one is taken" with scenarios {
  play(() => {
    meet = new_meet()
    entering = Server.start_list.enter(meet.id, "Di", "")
    answers = tasks.map([joined("di"), joined("dee")], member => refusal(member, entering)).sorted()
    expect answers[0] == "" and answers[1].starts_with("That name is already")
    expect start_order(meet) == "Ann Bo Cy Di"
  })
}

test "a second space doesn't make a name different" with scenarios {
  play(() => {
    meet = new_meet()
    _ = meet.olga.send(Server.start_list.add(meet.id, guest("Di Lee")))
    expect refusal(joined("di"), Server.start_list.enter(meet.id, "Di  Lee", ""))
      .starts_with("That name is already")
  })
}

// What a browser draws as one space, and as nothing.
const gaps: List<Text> = [" ", "  ", "\t", "\n", "\u{a0}", "\u{2009}", " \u{200b} "]

const unseen: List<Text> = [
  "",
  "\u{ad}",
  "\u{200b}",
  "\u{200d}",
  "\u{200e}",
  "\u{2060}",
  "\u{fe0f}",
]

// Tries each way that a name gets on a start list, and returns the refusals.
fn answers_to(meet: Meet, member: TestClient, name: UserName) -> List<Text> {
  [
    refusal(member, Server.start_list.enter(meet.id, name, "")),
    refusal(meet.olga, Server.start_list.add(meet.id, guest(name))),
    refusal(
      meet.olga,
      Server.start_list.update(meet.id, meet.cy_id, Edit.of(guest("Cy"), guest(name))),
    ),
  ]
}

test "a name is refused if it's drawn like one on the list, however it's spelled" with scenarios {
  play(() => {
    (meet, di) = (new_meet(), joined("di"))
    _ = meet.olga.send(Server.start_list.add(meet.id, guest("Zoë Lee")))
    for gap in gaps {
      for hidden in unseen {
        for name in ["Zoë{gap}L{hidden}ee", "{hidden}{gap}ZOe{hidden}\u{308} Lee{gap}{hidden}"] {
          expect answers_to(meet, di, UserName(name))
            .all(it => it.starts_with("That name is already"))
        }
      }
    }
  })
}

// U+202E draws "nnA" as "Ann", and then the rest of any sentence about them backwards.
test "a name is refused if it can't be read as it's written" with scenarios {
  play(() => {
    name = each("\u{200e}", "\u{ad} \u{3164}", "\u{202e}nnA", "Di\u{2067}", "Ann\u{1}")
    expect answers_to(new_meet(), joined("di"), UserName(name))
      .all(it => it == "That name has characters that can't be seen. Type it again.")
  })
}

test "names that read differently are all taken, in any script" with scenarios {
  play(() => {
    meet = new_meet()
    for name in [
      "Zoe Lee",
      "Zoë Lee",
      "Zoe L. Ee",
      "ZoeLee",
      "李 玲",
      "علی\u{200c}رضا",
      "דנה\u{200f}",
    ] {
      expect refusal(meet.olga, Server.start_list.add(meet.id, guest(UserName(name)))) == ""
    }
  })
}

fn meet_with_mary_jo() -> Meet {
  meet = new_meet()
  _ = meet.olga.send(Server.start_list.add(meet.id, guest("Mary Jo")))
  meet
}

test "a blank symbol doesn't make a name different" with scenarios {
  play(() => {
    name = each("Ann\u{2800}", "Ann\u{fffc}", "Mary\u{2800}Jo")
    expect answers_to(meet_with_mary_jo(), joined("di"), UserName(name))
      .all(it => it.starts_with("That name is already"))
  })
}

test "a blank symbol isn't a name" with scenarios {
  play(() => {
    expect answers_to(meet_with_mary_jo(), joined("di"), UserName(each("\u{2800}", "\u{1d159}")))
      .all(it => it == "That name has characters that can't be seen. Type it again.")
  })
}

test "a name with a letter or a digit of any script is taken, by each way onto the list"
    with scenarios {
  play(() => {
    (meet, di) = (meet_with_mary_jo(), joined("di"))
    for typed in ["Ann B.", "Zoë", "O'Neil", "王芳", "Анна", "דנה כהן", "42"] {
      name = UserName(typed)
      di.send(
        Server.start_list.withdraw(meet.id, di.send(Server.start_list.enter(meet.id, name, "")))
      )
      id = meet.olga.send(Server.start_list.add(meet.id, guest(name)))
      _ = meet.olga.send(Server.start_list.update(meet.id, id, Edit.of(guest(name), guest("Di"))))
      _ = meet.olga.send(Server.start_list.update(meet.id, id, Edit.of(guest("Di"), guest(name))))
    }

    expect start_order(meet) == "Ann Bo Cy Mary Jo Ann B. Zoë O'Neil 王芳 Анна דנה כהן 42"
  })
}
