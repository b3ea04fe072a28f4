// These tests break each rule in `State.rules` on purpose. The mutations never do, so nothing else
// would notice if a rule were weakened or removed.

const olgas = Competition {
  title: "County final",
  venue: "",
  date: time.date(Moment.epoch()),
  plan: [150, 155],
  takes_entries: true,
  official_id: "olga",
}

fn athlete(account_id: Str) -> Athlete {
  Athlete { name: "Someone", club: "", account_id, position: 0 }
}

fn entry(event: Event, by: Author) -> Entry { Entry { event, by, at: Moment.epoch() } }

// Returns whether the rules let `user_id` make this edit, where Ann is in Olga's competition.
fn is_allowed(user_id: Str, role: Role, history: [Event] = [], make_edit: fn(edit State)) -> Bool {
  var before = State {}
  before.competitions.insert("c", olgas)
  before.athletes.insert(("c", "a"), athlete("ann"))
  for i, event in history { before.entries.insert(("c", "{i}"), entry(event, :official)) }
  var after = copy before, tx = saved_state.fake_tx(user_id, Moment.epoch(), role.rank())
  make_edit(edit after)
  saved_state.run_rules(before, after, edit tx)
  tx.broken_rule is none
}

test "only an official can set someone else's name" {
  expect is_allowed("ann", :member, db => db.names.put("ann", "Ann"))
  expect not is_allowed("bo", :member, db => db.names.put("ann", "Ann"))
  expect is_allowed("bo", :official, db => db.names.put("ann", "Ann"))
}

test "only its official can create or change a competition" {
  changed = Competition { ..olgas, title: "Club night" }
  id = each("c", "new")
  expect is_allowed("olga", :official, db => db.competitions.put(id, changed))
  expect not is_allowed("olga", :member, db => db.competitions.put(id, changed))
  expect not is_allowed("otto", :official, db => db.competitions.put(id, changed))
  expect not is_allowed("otto", :official, db => db.competitions.remove("c"))
}

test "an admin can hand a competition over, and change nothing else in it" {
  handed_over = Competition { ..olgas, official_id: "otto" }
  expect is_allowed("ada", :admin, db => db.competitions.put("c", handed_over))
  expect not is_allowed("otto", :official, db => db.competitions.put("c", handed_over))
  renamed = Competition { ..handed_over, title: "Club night" }
  expect not is_allowed("ada", :admin, db => db.competitions.put("c", renamed))
}

test "a member can only enter or withdraw themselves" {
  expect is_allowed("bo", :member, db => db.athletes.put(("c", "b"), athlete("bo")))
  expect not is_allowed("bo", :member, db => db.athletes.put(("c", "b"), athlete("cy")))
  expect not is_allowed("bo", :member, db => db.athletes.put(("c", "a"), athlete("bo")))
  expect is_allowed("ann", :member, db => db.athletes.remove(("c", "a")))
  expect not is_allowed("otto", :official, db => db.athletes.remove(("c", "a")))
  expect is_allowed("olga", :official, db => db.athletes.remove(("c", "a")))
}

const started: List<Event> = [:raise(150)]

fn may_enter(user_id: Str, role: Role, take event: Event, by: Author) -> Bool {
  is_allowed(user_id, role, history: started, db => db.entries.put(("c", "9"), entry(event, by)))
}

test "the start list is fixed once the bar is set" {
  expect not is_allowed(
    "olga",
    :official,
    history: started,
    db => db.athletes.put(("c", "b"), athlete("bo")),
  )
  expect not is_allowed("ann", :member, history: started, db => db.athletes.remove(("c", "a")))
}

test "only the athlete or the official can enter a pass, and each in their own name" {
  expect may_enter("ann", :member, :pass("a", 150), :athlete)
  expect may_enter("olga", :official, :pass("a", 150), :official)
  expect not may_enter("ann", :member, :pass("a", 150), :official)
  expect not may_enter("ada", each(Role.all), :pass("a", 150), each(Author.all))
}

test "an athlete can't record their own try" {
  expect may_enter("olga", :official, :attempt("a", 150, :cleared), :official)
  expect not may_enter("ann", :member, :attempt("a", 150, :cleared), each(Author.all))
}

test "no entry is rewritten, and an athlete can't remove a miss" {
  history: List<Event> = [:raise(150), :attempt("a", 150, :missed)]
  cleared = entry(:attempt("a", 150, :cleared), :official)
  expect not is_allowed(
    "olga",
    :official,
    history: history,
    db => db.entries.put(("c", "1"), cleared),
  )
  expect not is_allowed("ann", :member, history: history, db => db.entries.remove(("c", "1")))
  expect is_allowed("olga", :official, history: history, db => db.entries.remove(("c", "1")))
}

test "a late pass can't be slipped in earlier in the history" {
  late = entry(:pass("a", 145), :official)
  expect not is_allowed("olga", :official, history: started, db => db.entries.put(("c", "!"), late))
}

test "an athlete takes back a pass only before the bar arrives" {
  history: List<Event> = [:raise(150), :pass("a", 150), :pass("a", 155)]
  expect not is_allowed("ann", :member, history: history, db => db.entries.remove(("c", "1")))
  expect is_allowed("ann", :member, history: history, db => db.entries.remove(("c", "2")))
  expect not is_allowed("bo", :member, history: history, db => db.entries.remove(("c", "2")))
}

test "not even the official can save a card that breaks the rules, or leave rows behind" {
  expect not may_enter("olga", :official, :raise(155), :official)
  expect not is_allowed("olga", :official, db => db.competitions.remove("c"))
}
