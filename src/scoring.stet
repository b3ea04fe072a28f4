// What only the official writes on the card, and their choice of who jumps now.
import calls { Seen }
import server/backend { Tx, User }
import ../share/heights { Height }
import ./access
import ./card { Event }
import ./entries
import ./jumper { Jumper }
import ./state { Competition, State }
import ./transcript

// One particular try. It has its number at that height, so that two devices which both record it
// can't use up two of the athlete's tries. A correction can free a number, so it also has the
// competition's count of those. In a jump-off it has its round, since two can be at one height.
pub data Turn {
  athlete_id: Text,
  height: Height,
  number: Int,
  corrections: Int = 0,
  round: Int? = none,
}

pub type Mark = cleared | missed | passed

fn Turn.event(self, mark: Mark) -> Event {
  match (mark, @round) {
    (:cleared, none) => :attempt(@athlete_id, @height, :cleared)
    (:missed, none) => :attempt(@athlete_id, @height, :missed)
    (:cleared, some(round)) => :jump_off(@athlete_id, round, :cleared)
    (:missed, some(round)) => :jump_off(@athlete_id, round, :missed)
    (:passed, _) => :pass(@athlete_id, @height)
  }
}

pub fn next_turn(jumper: Jumper, height: Height, round: Int?, corrections: Int) -> Turn {
  number = if round is none { jumper.misses_at(height) + 1 } else { 1 }
  Turn { athlete_id: jumper.id, height, number, corrections, round }
}

export mutation raise(
  user: User,
  edit db: State,
  edit tx: Tx,
  id: Text,
  corrections: Int,
  height: Height,
) {
  claim succeeds
    == (access.is_the_official(old db, user, id)
      and entries.is_up_to_date(old db, id, corrections)
      and entries.is_allowed(old db, id, :raise(height)))
  claim if succeeds { entries.is_added(old db, db, id, :raise(height), :official) }

  _ = access.own_competition(db, user, id)
  entries.add(edit db, edit tx, id, corrections, :raise(height), :official)
}

export mutation record(
  user: User,
  edit db: State,
  edit tx: Tx,
  id: Text,
  seen: Seen<Turn>,
  mark: Mark,
) {
  spec athlete_id = seen.value.athlete_id
  spec height = seen.value.height
  spec event = match (seen.value.round, mark) {
    (_, :passed) => Event.pass(athlete_id, height)
    (none, :cleared) => Event.attempt(athlete_id, height, :cleared)
    (none, :missed) => Event.attempt(athlete_id, height, :missed)
    (some(round), :cleared) => Event.jump_off(athlete_id, round, :cleared)
    (some(round), :missed) => Event.jump_off(athlete_id, round, :missed)
  }

  claim succeeds
    == (access.is_the_official(old db, user, id)
      and entries.is_allowed(old db, id, event)
      and is_next_try(old db, id, seen.value)
      and entries.is_up_to_date(old db, id, seen.value.corrections))
  claim if succeeds { entries.is_added(old db, db, id, event, :official) }

  check_is_next_try(db, id, access.own_competition(db, user, id), seen)
  entries.add(edit db, edit tx, id, seen.value.corrections, seen.value.event(mark), :official)
}

// Has every screen call this try first. It isn't an entry.
export mutation bring_forward(user: User, edit db: State, id: Text, seen: Seen<Turn>) {
  spec athlete_id = seen.value.athlete_id
  spec height = seen.value.height
  spec clearance = match seen.value.round {
    none => Event.attempt(athlete_id, height, :cleared)
    some(round) => Event.jump_off(athlete_id, round, :cleared)
  }

  claim succeeds
    == (access.is_the_official(old db, user, id)
      and entries.is_allowed(old db, id, clearance)
      and is_next_try(old db, id, seen.value)
      and entries.is_up_to_date(old db, id, seen.value.corrections))
  claim if succeeds { db.brought_forward.row(id) == athlete_id }
  claim identical(db.entries, (old db).entries)

  check_is_next_try(db, id, access.own_competition(db, user, id), seen)

  // They have to be free to take it.
  entries.check(db, id, seen.value.corrections, seen.value.event(:cleared))
  db.brought_forward.put(id, seen.value.athlete_id)
}

// Whether the turn has the right number at its height, or else the jump-off's round and height.
spec fn is_next_try(db: State, id: Str, turn: Turn) -> Bool {
  if db.card_of(id).jump_off is some(held) {
    return turn.round == held.rounds.size
      and turn.height == held.latest().height
      and turn.number == 1
  }

  misses = transcript.attempts(db.saved_events(id), turn.athlete_id)
    .count(it => it.height == turn.height and it.outcome is :missed)
  turn.round is none and turn.number == misses + 1
}

// An athlete who isn't on the card is let through, for the card to refuse in better words.
fn check_is_next_try(db: State, id: Str, competition: Competition, seen: Seen<Turn>) {
  claim if db.start_order(id).has(seen.value.athlete_id) {
    succeeds
      == (is_next_try(db, id, seen.value) and seen.value.corrections == competition.corrections)
  }

  turn = seen.value
  card = db.card_of(id)
  jumper = card.jumper(turn.athlete_id) else return
  spec tries = transcript.attempts(db.saved_events(id), turn.athlete_id)
  spec misses = tries.count(it => it.height == turn.height and it.outcome is :missed)
  prove jumper.attempts == tries
  prove jumper.misses_at(turn.height) == misses
  height = card.rounds().last()?.height else turn.height
  seen.check_unchanged(
    next_turn(jumper, height, card.round_number(), competition.corrections),
    message: "That try has just been recorded or corrected somewhere else. Check the card.",
  )
}

export mutation start_jump_off(
  user: User,
  edit db: State,
  edit tx: Tx,
  id: Text,
  corrections: Int,
) {
  claim succeeds
    == (access.is_the_official(old db, user, id)
      and entries.is_up_to_date(old db, id, corrections)
      and entries.is_allowed(old db, id, :start_jump_off))
  claim if succeeds { entries.is_added(old db, db, id, :start_jump_off, :official) }

  _ = access.own_competition(db, user, id)
  entries.add(edit db, edit tx, id, corrections, :start_jump_off, :official)
}

export mutation end(user: User, edit db: State, edit tx: Tx, id: Text, corrections: Int) {
  claim succeeds
    == (access.is_the_official(old db, user, id)
      and entries.is_up_to_date(old db, id, corrections)
      and entries.is_allowed(old db, id, :end))
  claim if succeeds { entries.is_added(old db, db, id, :end, :official) }

  _ = access.own_competition(db, user, id)
  entries.add(edit db, edit tx, id, corrections, :end, :official)
}

// Corrects a mistake. The entry needn't be the latest, as long as the later ones make sense without
// it.
export mutation remove(user: User, edit db: State, id: Text, entry_id: Text) {
  // The official is refused only if a jump-off locks it, or the entries that are left would break
  // the rules.
  claim if access.is_the_official(old db, user, id)
      and (old db).entries.row((id, entry_id)) is some(removed)
      and not transcript.is_locked(
        (old db).start_order(id),
        (old db).saved_events(id),
        removed.event,
      ) {
    db.entries.row((id, entry_id)) is none
      and db.entries.differs_only_at((old db).entries, (id, entry_id))
      and succeeds == transcript.is_lawful(db.start_order(id), db.saved_events(id))
  } else {
    fails
  }

  // No screen that was up to date before it is afterwards.
  claim if succeeds {
    (old db).competitions.row(id) is some(was)
      and entries.is_up_to_date(db, id, was.corrections + 1)
  }

  claim if succeeds { db.competitions.differs_only_at((old db).competitions, id) }

  // It brings nobody forward. Whoever was stays, unless this is their try or the latest raise, or
  // undoes their round.
  spec brought_forward = (old db).brought_forward.row(id)
  spec ends_bringing_forward = match (old db).entries.row((id, entry_id))?.event {
    some(:attempt(athlete_id, _, _)) => brought_forward == athlete_id
    some(:raise(height)) => transcript.bar((old db).saved_events(id)) == height
    some(:start_jump_off) => true
    some(:jump_off(_, round, _)) => (old db).card_of(id).round_number() != round
    else => false
  }

  claim if succeeds {
    db.brought_forward.row(id) == (if ends_bringing_forward { none } else { brought_forward })
  }

  saved = access.own_competition(db, user, id)
  entry =
    db.entries.get((id, entry_id)) else fail calls.invalid("That entry has already been removed.")
  card = db.card_of(id)
  prove db.saved_events(id).has(entry.event)
  proof transcript.locks_agree(card, db.start_order(id), db.saved_events(id), entry.event)
  if card.locks(entry.event) { fail calls.invalid(has_dependents) }
  undoes_bringing_forward = match entry.event {
    :attempt(athlete_id, _, _) => db.brought_forward.get(id) == athlete_id
    :raise(height) => card.bar == height
    :start_jump_off => true
    :jump_off(_, round, _) => card.round_number() != round
    :pass(_, _) | :retire(_) | :end => false
  }

  if undoes_bringing_forward { db.brought_forward.remove(id) }

  db.entries.remove((id, entry_id))
  db.competitions.put(id, Competition { ..saved, corrections: saved.corrections + 1 })
  if db.replay(id) is none { fail calls.invalid(has_dependents) }
}

const has_dependents =
  "Later entries depend on that one. Remove them first, starting with the latest."
