// Writing on a card. The mutations decide who may, and these functions explain what the card
// refuses.
import calls
import server/backend { Tx }
import ../share/heights { Height, metres }
import ../share/words
import ./access
import ./card { Event, Refusal }
import ./state { Author, Entry, State }
import ./transcript

// Whether the rules of the high jump allow this as the competition's next entry. A pass also has to
// be for the bar's height or a planned one.
pub spec fn is_allowed(db: State, id: Str, event: Event) -> Bool {
  transcript.allows(db.start_order(id), db.saved_events(id), event)
    and (event is not :pass(_, height)
      or transcript.bar(db.saved_events(id)) == height
      or (db.competitions.row(id) is some(held) and held.plan.has(height)))
}

// Whether a screen that has shown this many of the competition's corrections has shown them all.
pub spec fn is_up_to_date(db: State, id: Str, corrections: Int) -> Bool {
  db.competitions.row(id)?.corrections == corrections
}

// Whether the one difference in the entries is that this competition has gained this one, and
// whoever was brought forward still is, unless it ends that.
pub spec fn is_added(before: State, after: State, id: Str, event: Event, by: Author) -> Bool {
  brought_forward = before.brought_forward.row(id)
  ends_bringing_forward = match event {
    :jump_off(athlete_id, _, :retired) => brought_forward == athlete_id or after.is_over(id)
    :attempt(athlete_id, _, _) | :retire(athlete_id) | :jump_off(athlete_id, _, _) =>
      brought_forward == athlete_id
    :pass(athlete_id, height) =>
      brought_forward == athlete_id and transcript.bar(before.saved_events(id)) == height
    :end => true
    :raise(_) | :start_jump_off => false
  }

  after.brought_forward.row(id) == (if ends_bringing_forward { none } else { brought_forward })
    and after.brought_forward.differs_only_at(before.brought_forward, id)
    and any key: (Text, Text) {
      key.0 == id
        and before.entries.row(key) is none
        and after.entries.row(key) is some(entry)
        and entry.event == event
        and entry.by == by
        and after.entries.differs_only_at(before.entries, key)
    }
}

// `corrections` is the count that the screen had when this was pressed. An earlier count may be a
// late copy of the very entry that was removed.
pub fn check(db: State, id: Str, corrections: Int, event: Event) {
  claim succeeds == (is_up_to_date(db, id, corrections) and is_allowed(db, id, event))

  if access.competition(db, id).corrections != corrections {
    fail calls.invalid("An entry has just been removed, so that wasn't saved. Check the card.")
  }

  if event is :pass(_, height) { check_is_announced(db, id, height) }
  var trial = db.card_of(id)
  proof transcript.card_agrees(trial, db.start_order(id), db.saved_events(id), event)
  trial.apply(event) catch refusal {
    name = db.athletes.get((id, event.athlete_id() else ""))?.name
    fail calls.invalid(explain(refusal, words.isolated(name else "That athlete")))
  }
}

// A height that the bar has left is let through, for the card to refuse in better words.
fn check_is_announced(db: State, id: Str, height: Height) {
  if height > (db.bar(id) else 0) and not access.competition(db, id).plan.has(height) {
    fail calls.invalid("{metres(height)} isn't one of the planned heights.")
  }
}

pub fn add(edit db: State, edit tx: Tx, id: Str, corrections: Int, event: Event, by: Author) {
  claim succeeds == (is_up_to_date(old db, id, corrections) and is_allowed(old db, id, event))
  claim if succeeds { is_added(old db, db, id, event, by) }

  check(db, id, corrections, event)
  db.entries.insert((id, tx.new_id()), Entry { event, by, at: tx.now })
  proof if event is :pass(_, _) { state.bar_is_kept(old db, db, id) }
  if db.brought_forward.get(id) is some(athlete_id) and ends_turn(db, id, athlete_id, event) {
    db.brought_forward.remove(id)
  }
}

// Whether the entry that has just been added ends the turn of the athlete who was brought forward.
fn ends_turn(db: State, id: Str, athlete_id: Str, added: Event) -> Bool {
  is_own = added.athlete_id() == athlete_id
  match added {
    :end => true
    :pass(_, height) => is_own and db.bar(id) == height
    // A rival's retirement can win them the jump-off.
    :jump_off(_, _, :retired) => is_own or db.is_over(id)
    else => is_own
  }
}

// Removes an athlete's pass for one height, or all of their passes if `at` is none.
pub fn remove_passes(edit db: State, id: Str, athlete_id: Str, at: Height?) {
  claim every key: (Text, Text) {
    if key.0 == id and is_pass((old db).entries.row(key), athlete_id, at) {
      db.entries.row(key) is none
    } else {
      db.entries.row(key) == (old db).entries.row(key)
    }
  }

  keys = db.entries.all().under(id).keys()
  for done, key in keys {
    invariant every other: (Text, Text) {
      db.entries.row(other) == (old db).entries.row(other)
        or (db.entries.row(other) is none
          and other.0 == id
          and is_pass((old db).entries.row(other), athlete_id, at))
    }

    invariant every i in 0..done { not is_pass(db.entries.row(keys[i]), athlete_id, at) }

    :pass(passer_id, height) = (db.entries.get(key) else continue).event else continue
    if passer_id == athlete_id and (at is none or at == height) { db.entries.remove(key) }
  }
}

pub spec fn is_pass(entry: Entry?, athlete_id: Str, at: Height?) -> Bool {
  entry?.event is some(:pass(passer_id, height))
    and passer_id == athlete_id
    and (at is none or at == height)
}

fn explain(refusal: Refusal, name: Str) -> Text {
  match refusal {
    :not_started => "The bar hasn't been set yet."
    :ended => "The competition has ended."
    :not_entered => "{name} isn't on the start list."
    :out => "{name} is out, after three misses in a row."
    :retired => "{name} has retired."
    :bar_has_left(height) => "Too late: the bar has left {metres(height)}."
    :bar_has_not_reached(height) => "The bar isn't at {metres(height)} yet."
    :already_cleared(height) => "{name} has already cleared {metres(height)}."
    :already_passed(height) => "{name} has already passed {metres(height)}."
    :bar_must_rise(bar) => "The bar is already at {metres(bar)}, and can only go up."
    :still_to_jump(bar) => "The bar can't go up while someone is still to jump at {metres(bar)}."
    :nobody_left => "There's nobody in the competition to jump."
    :someone_is_in => "A jump-off can't start until everyone is out or has retired."
    :first_is_not_shared => "First place isn't shared, so there's no jump-off."
    :leaders_retired => "All the leaders have retired, so there's no jump-off."
    :jump_off_has_started => "That can't be done now that a jump-off has started."
    :no_jump_off => "No jump-off has been started."
    :jump_off_is_won => "The jump-off has been won."
    :other_round(round) => "The jump-off isn't in round {round}. Check the card."
    :not_in_jump_off => "{name} isn't in this round of the jump-off."
    :already_jumped => "{name} has already jumped in this round."
  }
}
