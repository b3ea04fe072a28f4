// These tests break each rule in `State.rules` on purpose. The mutations never do, so nothing else
// would notice if a rule were weakened or removed.
import ./competitions { details }

const olgas = Competition { details: details("County final"), official_id: "olga" }

// Returns whether the rules let `user_id` make this edit, where Olga has one competition.
fn is_allowed(user_id: Str, role: Role, make_edit: fn(edit State)) -> Bool {
  var before = State {}
  before.competitions.insert("c", olgas)
  var after = copy before, tx = saved_state.fake_tx(user_id, Moment.epoch(), role.rank())
  make_edit(edit after)
  saved_state.run_rules(before, after, edit tx)
  tx.broken_rule is none
}

test "only an official can set someone else's name" {
  expect is_allowed("ann", :member, db => db.names.put("ann", "Ann"))
  expect not is_allowed("bo", :member, db => db.names.put("ann", "Ann"))
  expect is_allowed("bo", :official, db => db.names.put("ann", "Ann"))
}

test "only its official can create or change a competition" {
  changed = Competition { ..olgas, details: details("Club night") }
  id = each("c", "new")
  expect is_allowed("olga", :official, db => db.competitions.put(id, changed))
  expect not is_allowed("olga", :member, db => db.competitions.put(id, changed))
  expect not is_allowed("otto", :official, db => db.competitions.put(id, changed))
  expect not is_allowed("otto", :official, db => db.competitions.remove("c"))
}
