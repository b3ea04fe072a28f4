// Who is in a competition, and the order that they jump in.
import calls { Edit }
import server/backend { Tx, User }
import ./access
import ./entries
import ./name_rule
import ./state { Athlete, Club, Starter, State, UserName }

const max_athletes = 60

pub data Entrant { name: UserName, club: Club, account_id: Text? }

pub data EntrantRow { key id: Text, entrant: Entrant }

fn entrant_of(saved: Athlete) -> Entrant {
  Entrant { name: saved.name, club: saved.club, account_id: saved.account_id }
}

// This has the athletes' accounts, so it's empty for anyone but the official.
pub fn for_official(db: State, user: User, id: Str) -> List<EntrantRow> {
  if not access.officiates(user, access.competition(db, id)) { return [] }
  db.start_list(id)
    .map(it => EntrantRow { id: it.id, entrant: entrant_of(access.athlete(db, id, it.id)) })
}

export mutation add(user: User, edit db: State, edit tx: Tx, id: Text, entrant: Entrant) -> Text {
  _ = access.own_competition(db, user, id)
  check_account(db, id, entrant.account_id)
  append(edit db, edit tx, id, entrant)
}

export mutation enter(
  user: User,
  edit db: State,
  edit tx: Tx,
  id: Text,
  name: UserName,
  club: Club,
) -> Text {
  access.check_may_enter(db, id)
  if db.athlete_id_of(id, user.id) is not none { fail calls.invalid("You're already entered.") }
  append(edit db, edit tx, id, Entrant { name, club, account_id: user.id })
}

fn append(edit db: State, edit tx: Tx, id: Str, entrant: Entrant) -> Text {
  check_not_started(db, id)
  entered = db.start_list(id)
  if entered.size >= max_athletes {
    fail calls.invalid("The start list is full, with {max_athletes} athletes.")
  }

  check_name(entrant.name, entered)

  athlete_id = tx.new_id()
  position = entered.last().map(it => it.position + 1) else 0
  db.athletes.insert((id, athlete_id), Athlete {
    name: entrant.name,
    club: entrant.club,
    account_id: entrant.account_id,
    position,
  })

  athlete_id
}

export mutation update(
  user: User,
  edit db: State,
  id: Text,
  athlete_id: Text,
  change: Edit<Entrant>,
) -> Entrant {
  _ = access.own_competition(db, user, id)
  saved = access.athlete(db, id, athlete_id)
  entrant = change.over(entrant_of(saved))
  if entrant.name != saved.name {
    check_name(entrant.name, db.start_list(id).filter(it => it.id != athlete_id))
  }

  if entrant.account_id != saved.account_id { check_account(db, id, entrant.account_id) }
  db.athletes.put((id, athlete_id), Athlete {
    ..saved,
    name: entrant.name,
    club: entrant.club,
    account_id: entrant.account_id,
  })

  entrant
}

export mutation withdraw(user: User, edit db: State, id: Text, athlete_id: Text) {
  _ = access.speaker_for(db, user, id, athlete_id)
  check_not_started(db, id)
  entries.remove_passes(edit db, id, athlete_id, at: none)
  db.athletes.remove((id, athlete_id))
}

// Puts an athlete just before another, or last if `before` is none.
export mutation move(user: User, edit db: State, id: Text, athlete_id: Text, before: Text?) {
  _ = access.own_competition(db, user, id)
  _ = access.athlete(db, id, athlete_id)
  check_not_started(db, id)
  var order = db.start_list(id).map(it => it.id).filter(it => it != athlete_id)
  place = if before is some(next_id) {
    order.find_where(it => it == next_id)
      else fail calls.invalid("The start list has changed. Try again.")
  } else {
    order.size
  }

  order.insert(place, athlete_id)
  for position, entered_id in order {
    invariant every key: (Text, Text) {
      key.0 == id or db.athletes.row(key) == (old db).athletes.row(key)
    }

    _ = db.athletes.update((id, entered_id), athlete => { athlete.position = position })
  }
}

fn check_not_started(db: State, id: Str) {
  if db.bar(id) is not none {
    fail calls.invalid("The competition has started, so the start list is fixed.")
  }
}

fn check_name(name: Str, others: [Starter]) {
  if name_rule.fault(name, others.map(it => Text(it.name))) is some(fault) {
    fail calls.invalid(fault.message, field: "name")
  }
}

fn check_account(db: State, id: Str, account_id: Text?) {
  user_id = account_id else return
  if not db.names.has(user_id) { fail calls.invalid("That account has gone.") }
  if db.athlete_id_of(id, user_id) is not none {
    fail calls.invalid("That account already belongs to an athlete on this start list.")
  }
}
