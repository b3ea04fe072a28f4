// These tests break each rule in `State.rules` on purpose. The mutations never do, so nothing else
// would notice if a rule were weakened or removed.

const olgas = Competition {
  title: "County final",
  venue: "",
  date: time.date(Moment.epoch()),
  plan: [150, 155],
  takes_entries: true,
  official_id: "olga",
}

fn athlete(account_id: Str) -> Athlete {
  Athlete { name: "Someone", club: "", account_id, position: 0 }
}

// Returns whether the rules let `user_id` make this edit, where Ann is in Olga's competition.
fn is_allowed(user_id: Str, role: Role, make_edit: fn(edit State)) -> Bool {
  var before = State {}
  before.competitions.insert("c", olgas)
  before.athletes.insert(("c", "a"), athlete("ann"))
  var after = copy before, tx = saved_state.fake_tx(user_id, Moment.epoch(), role.rank())
  make_edit(edit after)
  saved_state.run_rules(before, after, edit tx)
  tx.broken_rule is none
}

test "only an official can set someone else's name" {
  expect is_allowed("ann", :member, db => db.names.put("ann", "Ann"))
  expect not is_allowed("bo", :member, db => db.names.put("ann", "Ann"))
  expect is_allowed("bo", :official, db => db.names.put("ann", "Ann"))
}

test "only its official can create or change a competition" {
  changed = Competition { ..olgas, title: "Club night" }
  id = each("c", "new")
  expect is_allowed("olga", :official, db => db.competitions.put(id, changed))
  expect not is_allowed("olga", :member, db => db.competitions.put(id, changed))
  expect not is_allowed("otto", :official, db => db.competitions.put(id, changed))
  expect not is_allowed("otto", :official, db => db.competitions.remove("c"))
}

test "an admin can hand a competition over, and change nothing else in it" {
  handed_over = Competition { ..olgas, official_id: "otto" }
  expect is_allowed("ada", :admin, db => db.competitions.put("c", handed_over))
  expect not is_allowed("otto", :official, db => db.competitions.put("c", handed_over))
  renamed = Competition { ..handed_over, title: "Club night" }
  expect not is_allowed("ada", :admin, db => db.competitions.put("c", renamed))
}

test "a member can only enter or withdraw themselves" {
  expect is_allowed("bo", :member, db => db.athletes.put(("c", "b"), athlete("bo")))
  expect not is_allowed("bo", :member, db => db.athletes.put(("c", "b"), athlete("cy")))
  expect not is_allowed("bo", :member, db => db.athletes.put(("c", "a"), athlete("bo")))
  expect is_allowed("ann", :member, db => db.athletes.remove(("c", "a")))
  expect not is_allowed("otto", :official, db => db.athletes.remove(("c", "a")))
  expect is_allowed("olga", :official, db => db.athletes.remove(("c", "a")))
}
