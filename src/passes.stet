// What an athlete decides, and which they or the official may enter.
import calls
import server/backend { Tx, User }
import ../share/heights { Height, metres }
import ./access
import ./card { Event }
import ./entries
import ./state { State }
import ./transcript

export mutation pass(
  user: User,
  edit db: State,
  edit tx: Tx,
  id: Text,
  corrections: Int,
  athlete_id: Text,
  height: Height,
) {
  claim succeeds
    == (access.may_speak_for(old db, user, id, athlete_id)
      and entries.is_up_to_date(old db, id, corrections)
      and entries.is_allowed(old db, id, :pass(athlete_id, height)))
  claim if succeeds {
    entries.is_added(old db, db, id, :pass(athlete_id, height), access.author(old db, user, id))
  }

  by = access.speaker_for(db, user, id, athlete_id)
  entries.add(edit db, edit tx, id, corrections, :pass(athlete_id, height), by)
}

export mutation take_back(user: User, edit db: State, id: Text, athlete_id: Text, height: Height) {
  spec events = (old db).saved_events(id)
  claim succeeds
    == (access.may_speak_for(old db, user, id, athlete_id)
      and not events.has(:end)
      and not events.has(:start_jump_off)
      and height > (transcript.bar(events) else 0))
  claim if succeeds {
    every key: (Text, Text) {
      if key.0 == id and (old db).entries.row(key)?.event == some(:pass(athlete_id, height)) {
        db.entries.row(key) is none
      } else {
        db.entries.row(key) == (old db).entries.row(key)
      }
    }
  }

  claim identical(db.competitions, (old db).competitions)  // It isn't counted as a correction.

  _ = access.speaker_for(db, user, id, athlete_id)
  card = db.card_of(id)
  if card.is_ended { fail calls.invalid("The competition has ended.") }
  if card.jump_off is not none {
    fail calls.invalid("A jump-off has started, so that pass stands.")
  }

  if height <= (db.bar(id) else 0) {
    fail calls.invalid("Too late: the bar has reached {metres(height)}, so that pass stands.")
  }

  entries.remove_passes(edit db, id, athlete_id, at: height)
}

// Passes every height below this one that the athlete could still jump at.
export mutation come_in_at(
  user: User,
  edit db: State,
  edit tx: Tx,
  id: Text,
  corrections: Int,
  athlete_id: Text,
  height: Height,
) {
  claim if succeeds { entries.is_up_to_date(old db, id, corrections) }

  // It never costs anyone the height that they chose, or a greater one.
  claim if succeeds {
    every key: (Text, Text) {
      db.entries.row(key) == (old db).entries.row(key)
        or (key.0 == id
          and (old db).entries.row(key) is none
          and db.entries.row(key)?.event is some(:pass(passer, passed))
          and passer == athlete_id
          and passed < height)
    }
  }

  by = access.speaker_for(db, user, id, athlete_id)

  // They have to be free to jump at it.
  entries.check(db, id, corrections, :pass(athlete_id, height))
  card = db.card_of(id)
  for lower in card.heights_ahead(access.competition(db, id).plan) {
    invariant every key: (Text, Text) {
      db.entries.row(key) == (old db).entries.row(key)
        or (key.0 == id
          and (old db).entries.row(key) is none
          and db.entries.row(key) is some(added)
          and added.by == by
          and added.event is :pass(passer, passed)
          and passer == athlete_id
          and passed < height)
    }

    invariant db.brought_forward.differs_only_at((old db).brought_forward, id)
    invariant db.brought_forward.row(id) == (old db).brought_forward.row(id)
      or (db.brought_forward.row(id) is none and (old db).brought_forward.row(id) == athlete_id)

    event = Event.pass(athlete_id, lower)
    if lower < height and card.after(event) is not none {
      entries.add(edit db, edit tx, id, corrections, event, by)
    }
  }
}

export mutation retire(
  user: User,
  edit db: State,
  edit tx: Tx,
  id: Text,
  corrections: Int,
  athlete_id: Text,
) {
  spec retirement = match (old db).card_of(id).round_number() {
    none => Event.retire(athlete_id)
    some(round) => Event.jump_off(athlete_id, round, :retired)
  }

  claim succeeds
    == (access.may_speak_for(old db, user, id, athlete_id)
      and entries.is_up_to_date(old db, id, corrections)
      and entries.is_allowed(old db, id, retirement))
  claim if succeeds {
    entries.is_added(old db, db, id, retirement, access.author(old db, user, id))
  }

  by = access.speaker_for(db, user, id, athlete_id)
  event: Event = match db.card_of(id).round_number() {
    none => :retire(athlete_id)
    some(round) => :jump_off(athlete_id, round, :retired)
  }

  entries.add(edit db, edit tx, id, corrections, event, by)
}
