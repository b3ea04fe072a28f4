// These tests break each rule in `State.rules` on purpose. The mutations never do, so nothing else
// would notice if a rule were weakened or removed.

const olgas = Competition {
  title: "County final",
  venue: "",
  date: time.date(Moment.epoch()),
  plan: [150, 155],
  takes_entries: true,
  official_id: "olga",
}

fn athlete(account_id: Str) -> Athlete {
  Athlete { name: "Someone", club: "", account_id, position: 0 }
}

fn entry(event: Event, by: Author) -> Entry { Entry { event, by, at: Moment.epoch() } }

// Returns the name of the rule that stops `user_id` from making this edit, or "" if none does. Ann
// and Di are in Olga's competition "c", and Cy has no account. Ann is also in Otto's, which is
// called "closed" and takes no entries.
fn broken_rule(
  user_id: Str,
  role: Role,
  history: [Event] = [],
  brought_forward: Str? = none,
  make_edit: fn(edit State),
) -> Text {
  var before = State {}
  for id in ["olga", "otto", "ann", "di", "ed"] { before.names.insert(id, "Someone") }
  before.competitions.insert("c", olgas)
  before.athletes.insert(("c", "a"), athlete("ann"))
  before.athletes.insert(("c", "d"), athlete("di"))
  before.athletes.insert(("c", "y"), Athlete { ..athlete(""), account_id: none })
  before.competitions.insert("closed", Competition {
    ..olgas,
    takes_entries: false,
    official_id: "otto",
  })

  before.athletes.insert(("closed", "d"), athlete("ann"))
  for i, event in history {
    before.entries.insert(("c", i.hex(1)), entry(event, :official))
  }

  if brought_forward is some(athlete_id) { before.brought_forward.insert("c", athlete_id) }
  var after = copy before, tx = saved_state.fake_tx(user_id, Moment.epoch(), role.rank())
  make_edit(edit after)
  saved_state.run_rules(before, after, edit tx)
  (tx.broken_rule else return "").text()
}

fn is_allowed(user_id: Str, role: Role, history: [Event] = [], make_edit: fn(edit State)) -> Bool {
  broken_rule(user_id, role, history: history, make_edit) == ""
}

const start_list_rule =
  "only its official can change a start list, apart from entering or withdrawing"

const author_rule =
  "only the official writes on a card, apart from an athlete's own pass or retirement"

const removal_rule =
  "no entry is rewritten, and only the official removes one, apart from an athlete's own pass"

test "only an official can set someone else's name" {
  expect is_allowed("ann", :member, db => db.names.put("ann", "Ann"))
  expect not is_allowed("bo", :member, db => db.names.put("ann", "Ann"))
  expect is_allowed("bo", :official, db => db.names.put("ann", "Ann"))
}

test "an account isn't deleted while it's an athlete's or an official's" {
  id = each("olga", "otto", "ann", "di")
  expect broken_rule("ada", :admin, db => db.names.remove(id))
    == "an athlete's or an official's account isn't deleted"
  expect is_allowed("ada", :admin, db => db.names.remove("ed"))
}

test "only its official can create or change a competition" {
  changed = Competition { ..olgas, title: "Club night" }
  id = each("c", "new")
  expect is_allowed("olga", :official, db => db.competitions.put(id, changed))
  expect not is_allowed("olga", :member, db => db.competitions.put(id, changed))
  expect not is_allowed("otto", :official, db => db.competitions.put(id, changed))
  expect not is_allowed("otto", :official, db => db.competitions.remove("c"))
}

test "an admin can hand a competition over, and change nothing else in it" {
  handed_over = Competition { ..olgas, official_id: "otto" }
  expect is_allowed("ada", :admin, db => db.competitions.put("c", handed_over))
  expect not is_allowed("otto", :official, db => db.competitions.put("c", handed_over))
  renamed = Competition { ..handed_over, title: "Club night" }
  expect not is_allowed("ada", :admin, db => db.competitions.put("c", renamed))
}

test "a member can only enter or withdraw themselves" {
  expect is_allowed("bo", :member, db => db.athletes.put(("c", "b"), athlete("bo")))
  expect not is_allowed("bo", :member, db => db.athletes.put(("c", "b"), athlete("cy")))
  expect not is_allowed("bo", :member, db => db.athletes.put(("c", "a"), athlete("bo")))
  expect is_allowed("ann", :member, db => db.athletes.remove(("c", "a")))
  expect not is_allowed("otto", :official, db => db.athletes.remove(("c", "a")))
  expect is_allowed("olga", :official, db => db.athletes.remove(("c", "a")))
}

test "while entries are closed, only the official adds an athlete, but one can still withdraw" {
  key = (Text("closed"), Text("b"))
  expect broken_rule("bo", each(Role.all), db => db.athletes.put(key, athlete("bo")))
    == start_list_rule
  expect is_allowed("otto", :official, db => db.athletes.put(key, athlete("bo")))
  expect is_allowed("ann", :member, db => db.athletes.remove(("closed", "d")))
}

test "an athlete can't edit their own row, and nobody but the official removes a guest's" {
  edited = each(Athlete { ..athlete("ann"), position: 9 }, Athlete { ..athlete("ann"), name: "A" })
  expect broken_rule("ann", :member, db => db.athletes.put(("c", "a"), edited)) == start_list_rule
  expect is_allowed("olga", :official, db => db.athletes.put(("c", "a"), edited))

  // A change that's made for nobody has "" as its user.
  expect broken_rule(each("ann", ""), :member, db => db.athletes.remove(("c", "y")))
    == start_list_rule
}

const started: List<Event> = [:raise(150)]

fn may_enter(user_id: Str, role: Role, take event: Event, by: Author) -> Bool {
  is_allowed(user_id, role, history: started, db => db.entries.put(("c", "9"), entry(event, by)))
}

test "the start list is fixed once the bar is set" {
  expect not is_allowed(
    "olga",
    :official,
    history: started,
    db => db.athletes.put(("c", "b"), athlete("bo")),
  )
  expect not is_allowed("ann", :member, history: started, db => db.athletes.remove(("c", "a")))
}

test "once the bar is set, an athlete's details can be corrected, but not their position" {
  moved = Athlete { ..athlete("ann"), position: 9 }
  expect broken_rule("olga", :official, history: started, db => db.athletes.put(("c", "a"), moved))
    == "the start list is fixed once the bar is set"
  corrected = Athlete { ..athlete("amy"), name: "Amy" }
  expect is_allowed(
    "olga",
    :official,
    history: started,
    db => db.athletes.put(("c", "a"), corrected),
  )
}

test "only the athlete or the official can enter a pass, and each in their own name" {
  expect may_enter("ann", :member, :pass("a", 150), :athlete)
  expect may_enter("olga", :official, :pass("a", 150), :official)
  expect not may_enter("ann", :member, :pass("a", 150), :official)
  expect not may_enter("ada", each(Role.all), :pass("a", 150), each(Author.all))
}

test "an athlete enters their own pass or retirement, and nobody else's" {
  (own, other) = each(
    (Event.retire("a"), Event.retire("d")),
    (Event.retire("a"), Event.retire("y")),
    (Event.pass("a", 150), Event.pass("d", 150)),
  )
  expect may_enter("ann", :member, own, :athlete)
  expect may_enter("olga", :official, other, :official)

  // In the other competition, the id "d" is Ann's.
  forged = entry(other, each(Author.all))
  expect broken_rule("ann", :member, history: started, db => db.entries.put(("c", "9"), forged))
    == author_rule
}

test "only its own official sets the bar or ends a competition" {
  (history, event) = each((List<Event>(), Event.raise(150)), (copy started, Event.end))
  added = entry(event, each(Author.all))
  (user_id, role) =
    each(("ann", Role.member), ("olga", Role.member), ("otto", Role.official), ("ada", Role.admin))
  expect broken_rule(user_id, role, history: history, db => db.entries.put(("c", "9"), added))
    == author_rule
  expect is_allowed(
    "olga",
    :official,
    history: history,
    db => db.entries.put(("c", "9"), entry(event, :official)),
  )
}

test "only the official removes a retirement, even the athlete's own" {
  history: List<Event> = [:raise(150), :retire("a")]
  (user_id, role) = each(("ann", Role.member), ("otto", Role.official), ("ada", Role.admin))
  expect broken_rule(user_id, role, history: history, db => db.entries.remove(("c", "1")))
    == removal_rule
  expect is_allowed("olga", :official, history: history, db => correct(edit db, "1"))
}

test "an athlete can't record their own try" {
  expect may_enter("olga", :official, :attempt("a", 150, :cleared), :official)
  expect not may_enter("ann", :member, :attempt("a", 150, :cleared), each(Author.all))
}

// All three have cleared 1.50 and gone out at 1.55, and a jump-off has been started.
fn in_jump_off() -> List<Event> {
  var history: List<Event> = [:raise(150)]
  for id in ["a", "d", "y"] { history.push(:attempt(id, 150, :cleared)) }
  history.push(:raise(155))
  for id in ["a", "d", "y"] {
    history.append(List.filled(3, Event.attempt(id, 155, :missed)))
  }

  history + [:start_jump_off]
}

test "in a jump-off an athlete enters their own retirement, and nothing else" {
  (event, broken) = each(
    (Event.jump_off("a", 1, :retired), ""),
    (Event.jump_off("a", 1, :cleared), author_rule),
    (Event.jump_off("a", 1, :missed), author_rule),
    (Event.jump_off("d", 1, :retired), author_rule),
    (Event.start_jump_off, author_rule),
  )
  added = entry(event, :athlete)
  expect broken_rule(
    "ann",
    :member,
    history: in_jump_off(),
    db => db.entries.put(("c", "z"), added),
  ) == broken
}

test "no entry is rewritten, and an athlete can't remove a miss" {
  history: List<Event> = [:raise(150), :attempt("a", 150, :missed)]
  cleared = entry(:attempt("a", 150, :cleared), :official)
  expect not is_allowed(
    "olga",
    :official,
    history: history,
    db => db.entries.put(("c", "1"), cleared),
  )
  expect broken_rule("ann", :member, history: history, db => db.entries.remove(("c", "1")))
    == removal_rule
  expect is_allowed("olga", :official, history: history, db => correct(edit db, "1"))
}

fn correct(edit db: State, entry_id: Str) {
  db.entries.remove(("c", entry_id))
  db.competitions.put("c", Competition { ..olgas, corrections: 1 })
}

test "an entry isn't removed without counting the correction, and the count isn't lowered" {
  history: List<Event> = [
    :raise(150), :attempt("a", 150, :missed), :pass("a", 150), :retire("d"), :end,
  ]
  rule = "the count of corrections goes up at each one, and never comes down"
  entry_id = each("0", "1", "2", "3", "4")
  expect broken_rule("olga", :official, history: history, db => db.entries.remove(("c", entry_id)))
    == rule
  lowered = Competition { ..olgas, corrections: -1 }
  expect broken_rule("olga", :official, db => db.competitions.put("c", lowered)) == rule
}

test "a late pass can't be slipped in earlier in the history" {
  late = entry(:pass("a", each(145, 149)), :official)
  expect not is_allowed("olga", :official, history: started, db => db.entries.put(("c", "!"), late))
}

test "no pass is saved for a height that's neither the bar's nor planned" {
  history: List<Event> = [:raise(152)]
  (height, broken) = each(
    (Height(152), ""),
    (Height(155), ""),
    (Height(153), "a pass is for the bar's height or a planned one"),
  )
  pass = entry(:pass("a", height), :official)
  expect broken_rule("olga", :official, history: history, db => db.entries.put(("c", "9"), pass))
    == broken
}

test "an athlete takes back a pass only before the bar arrives" {
  history: List<Event> = [:raise(150), :pass("a", 150), :pass("a", 155)]
  expect not is_allowed("ann", :member, history: history, db => db.entries.remove(("c", "1")))
  expect is_allowed("ann", :member, history: history, db => db.entries.remove(("c", "2")))
  expect not is_allowed("bo", :member, history: history, db => db.entries.remove(("c", "2")))
  expect is_allowed("olga", :official, history: history, db => correct(edit db, "1"))
}

test "not even the official can save a card that breaks the rules, or leave rows behind" {
  expect not may_enter("olga", :official, :raise(155), :official)
  expect not is_allowed("olga", :official, db => db.competitions.remove("c"))
}

test "a correction can't remove what later entries depend on" {
  miss_at = [Event.attempt("a", 150, :missed), Event.attempt("a", 155, :missed)]
  history: List<Event> = [
    :raise(150), :retire("d"), :retire("y"), miss_at[0], miss_at[0], :attempt("a", 150, :cleared),
    :raise(155), miss_at[1], miss_at[1],
  ]
  expect broken_rule("olga", :official, history: history, db => correct(edit db, "5"))
    == "every card follows the rules of the high jump"
  expect is_allowed("olga", :official, history: history, db => correct(edit db, "4"))
}

test "an athlete who has passed can't be removed without their pass" {
  history: List<Event> = [:pass("a", 155)]
  expect broken_rule("ann", :member, history: history, db => db.athletes.remove(("c", "a")))
    == "every card follows the rules of the high jump"
}

test "no athlete is saved without a competition" {
  expect broken_rule("otto", :official, db => db.competitions.remove("closed"))
    == "every athlete and entry belongs to a competition"
}

test "a competition that has started can be deleted, but only with its entries" {
  is_whole = each(true, false)
  broken = broken_rule("olga", :official, history: started, db => {
    if is_whole { _ = db.entries.remove_range(:under("c")) }
    _ = db.athletes.remove_range(:under("c"))
    db.competitions.remove("c")
  })

  expect broken == if is_whole { "" } else { "every athlete and entry belongs to a competition" }
}

const brought_forward_rule =
  "only its official brings an athlete forward, and only they, that athlete or a win ends it"

test "only its official brings an athlete forward" {
  (user_id, role) =
    each(("ann", Role.member), ("olga", Role.member), ("otto", Role.official), ("ada", Role.admin))
  expect broken_rule(user_id, role, history: started, db => db.brought_forward.put("c", "a"))
    == brought_forward_rule
  expect is_allowed("olga", :official, history: started, db => db.brought_forward.put("c", "a"))
}

test "an athlete can't end a rival's turn" {
  (user_id, broken) = each(("ann", ""), ("di", brought_forward_rule))
  expect broken_rule(
    user_id,
    :member,
    history: started,
    brought_forward: "a",
    db => db.brought_forward.remove("c"),
  ) == broken
}

test "a rival's retirement from a jump-off ends a turn only if it leaves a winner" {
  (earlier, broken) = each(
    (Event.jump_off("y", 1, :retired), ""),
    (Event.jump_off("y", 1, :missed), brought_forward_rule),
  )
  expect broken_rule(
    "di",
    :member,
    history: in_jump_off() + [earlier],
    brought_forward: "a",
    db => {
      db.entries.put(("c", "z"), entry(:jump_off("d", 1, :retired), :athlete))
      db.brought_forward.remove("c")
    },
  ) == broken
}

test "nothing from before a jump-off is removed, even if the card would still replay" {
  history = [Event.pass("a", 160)] + in_jump_off()
  rule = "nothing is removed from before a jump-off, or from before its latest round with an entry"
  expect broken_rule("olga", :official, history: history, db => correct(edit db, "0")) == rule
  expect broken_rule("ann", :member, history: history, db => db.entries.remove(("c", "0"))) == rule
  expect is_allowed("olga", :official, history: history, db => correct(edit db, "f"))
}

test "nobody is left brought forward who has no try to take" {
  rule = "an athlete who is brought forward is still to jump at the bar's height"
  added = entry(
    each(Event.attempt("a", 150, :cleared), Event.pass("a", 150), Event.retire("a"), Event.end),
    :official,
  )
  expect broken_rule(
    "olga",
    :official,
    history: started,
    brought_forward: "a",
    db => db.entries.put(("c", "9"), added),
  ) == rule
  expect broken_rule("olga", :official, db => db.brought_forward.put("c", "a")) == rule
}
