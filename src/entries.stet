// Writing on a card. The mutations decide who may, and these functions explain what the card
// refuses.
import calls
import server/backend { Tx }
import ../share/heights { Height, metres }
import ./card { Event, Refusal }
import ./state { Author, Entry, State }

pub fn check(db: State, id: Str, event: Event) {
  var trial = db.card_of(id)
  trial.apply(event) catch refusal {
    name = db.athletes.get((id, event.athlete_id() else ""))?.name
    fail calls.invalid(explain(refusal, name else "That athlete"))
  }
}

pub fn add(edit db: State, edit tx: Tx, id: Str, event: Event, by: Author) {
  check(db, id, event)
  db.entries.insert((id, tx.new_id()), Entry { event, by, at: tx.now })
}

// Removes an athlete's pass for one height, or all of their passes if `at` is none.
pub fn remove_passes(edit db: State, id: Str, athlete_id: Str, at: Height?) {
  for key in db.entries.all().under(id).keys() {
    invariant every other: (Text, Text) {
      db.entries.row(other) == (old db).entries.row(other)
        or (db.entries.row(other) is none
          and other.0 == id
          and (old db).entries.row(other)?.event is some(:pass(passer, _))
          and passer == athlete_id)
    }

    :pass(passer_id, height) = (db.entries.get(key) else continue).event else continue
    if passer_id == athlete_id and (at is none or at == height) { db.entries.remove(key) }
  }
}

fn explain(refusal: Refusal, name: Str) -> Text {
  match refusal {
    :not_started => "The bar hasn't been set yet."
    :ended => "The competition has ended."
    :not_entered => "{name} isn't on the start list."
    :out => "{name} is out, after three misses in a row."
    :retired => "{name} has retired."
    :bar_has_left(height) => "Too late: the bar has left {metres(height)}."
    :bar_has_not_reached(height) => "The bar isn't at {metres(height)} yet."
    :already_cleared(height) => "{name} has already cleared {metres(height)}."
    :already_passed(height) => "{name} has already passed {metres(height)}."
    :bar_must_rise(bar) => "The bar is already at {metres(bar)}, and can only go up."
    :still_to_jump(bar) => "The bar can't go up while someone is still to jump at {metres(bar)}."
    :nobody_left => "There's nobody in the competition to jump."
  }
}
