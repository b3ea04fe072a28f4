// Who is in a competition, and the order that they jump in.
import calls { Edit }
import unicode
import server/backend { Tx, User }
import ./access
import ./entries
import ./state { Athlete, Club, State, UserName }

const max_athletes = 60

pub data Entrant { name: UserName, club: Club, account_id: Text? }

pub data Listed { key id: Text, entrant: Entrant }

fn entrant_of(saved: Athlete) -> Entrant {
  Entrant { name: saved.name, club: saved.club, account_id: saved.account_id }
}

// This has the athletes' accounts, so it's empty for anyone but the official.
pub fn for_official(db: State, user: User, id: Str) -> List<Listed> {
  if not access.officiates(user, access.competition(db, id)) { return [] }
  db.start_list(id)
    .map(it => Listed { id: it.id, entrant: entrant_of(access.athlete(db, id, it.id)) })
}

export mutation add(user: User, edit db: State, edit tx: Tx, id: Text, entrant: Entrant) -> Text {
  _ = access.own_competition(db, user, id)
  check_account(db, id, entrant.account_id)
  append(edit db, edit tx, id, entrant)
}

export mutation enter(
  user: User,
  edit db: State,
  edit tx: Tx,
  id: Text,
  name: UserName,
  club: Club,
) -> Text {
  access.check_may_enter(db, id)
  if db.athlete_id_of(id, user.id) is not none { fail calls.invalid("You're already entered.") }
  append(edit db, edit tx, id, Entrant { name, club, account_id: user.id })
}

fn append(edit db: State, edit tx: Tx, id: Str, entrant: Entrant) -> Text {
  check_not_started(db, id)
  entered = db.start_list(id)
  if entered.size >= max_athletes {
    fail calls.invalid("The start list is full, with {max_athletes} athletes.")
  }

  check_name(db, id, entrant.name, except: "")

  athlete_id = tx.new_id()
  position = entered.last().map(it => it.position + 1) else 0
  db.athletes.insert((id, athlete_id), Athlete {
    name: entrant.name,
    club: entrant.club,
    account_id: entrant.account_id,
    position,
  })

  athlete_id
}

export mutation update(
  user: User,
  edit db: State,
  id: Text,
  athlete_id: Text,
  change: Edit<Entrant>,
) -> Entrant {
  _ = access.own_competition(db, user, id)
  saved = access.athlete(db, id, athlete_id)
  entrant = change.over(entrant_of(saved))
  if entrant.name != saved.name { check_name(db, id, entrant.name, except: athlete_id) }
  if entrant.account_id != saved.account_id { check_account(db, id, entrant.account_id) }
  db.athletes.put((id, athlete_id), Athlete {
    ..saved,
    name: entrant.name,
    club: entrant.club,
    account_id: entrant.account_id,
  })

  entrant
}

export mutation withdraw(user: User, edit db: State, id: Text, athlete_id: Text) {
  _ = access.speaker_for(db, user, id, athlete_id)
  check_not_started(db, id)
  entries.remove_passes(edit db, id, athlete_id, at: none)
  db.athletes.remove((id, athlete_id))
}

// Puts an athlete just before another, or last if `before` is none.
export mutation move(user: User, edit db: State, id: Text, athlete_id: Text, before: Text?) {
  _ = access.own_competition(db, user, id)
  _ = access.athlete(db, id, athlete_id)
  check_not_started(db, id)
  var order = db.start_list(id).map(it => it.id).filter(it => it != athlete_id)
  place = if before is some(next_id) {
    order.find_where(it => it == next_id)
      else fail calls.invalid("The start list has changed. Try again.")
  } else {
    order.size
  }

  order.insert(place, athlete_id)
  for position, entered_id in order {
    invariant every key: (Text, Text) {
      key.0 == id or db.athletes.row(key) == (old db).athletes.row(key)
    }

    _ = db.athletes.update((id, entered_id), athlete => { athlete.position = position })
  }
}

fn check_not_started(db: State, id: Str) {
  if db.bar(id) is not none {
    fail calls.invalid("The competition has started, so the start list is fixed.")
  }
}

// Athletes are called by name, so two with the same one would be confused.
fn check_name(db: State, id: Str, name: Str, except: Str) {
  chars = name.chars.list()
  if chars.any(garbles_text) or chars.all(it => is_hidden(it) or is_blank(it)) {
    fail calls.invalid("That name has characters that can't be seen. Type it again.", field: "name")
  }

  wanted = readings(name)
  if not wanted.0.chars.list().any(it => unicode.category(it).label[0] is 'L' | 'N') {
    fail calls.invalid("A name needs a letter or a digit.", field: "name")
  }

  is_taken = db.start_list(id).any(it => {
    other = readings(it.name)
    it.id != except and (other.0 == wanted.0 or other.1 == wanted.1)
  })

  if is_taken {
    fail calls.invalid(
      "That name is already on the start list. If it's someone else's, add an initial.",
      field: "name",
    )
  }
}

// U+FFFC is a symbol, but a browser may give it no room at all, so a name is also read without it.
fn readings(name: Str) -> (Text, Text) { (as_drawn(name), as_drawn(name.replace("\u{fffc}", ""))) }

// Leaves out what a reader might not notice: case, invisible characters and the width of a gap.
fn as_drawn(name: Str) -> Text {
  var visible = ""
  for char in name.chars {
    if not is_hidden(char) {
      visible.push_char(if may_be_blank(char) { ' ' } else { char })
    }
  }

  unicode.name_key(unicode.words(visible).join(" "))
}

fn is_hidden(char: Char) -> Bool {
  unicode.is_default_ignorable(char) or unicode.category(char) is :format
}

// A space, or one of the symbols, hieroglyphs and fillers that are meant to have no ink.
fn is_blank(char: Char) -> Bool {
  unicode.trim("{char}").is_empty()
    or char is '\u{2800}' | '\u{fffc}' | '\u{1d159}' | '\u{13441}' | '\u{13442}' | '\u{16fe4}'
}

// A font may draw nothing for any symbol, or for a character that Unicode hasn't defined.
fn may_be_blank(char: Char) -> Bool {
  is_blank(char) or unicode.category(char).label is "Sc" | "Sk" | "Sm" | "So" | "Co" | "Cn"
}

// The two ranges change the direction of whatever follows, such as the rest of a sentence.
fn garbles_text(char: Char) -> Bool {
  char is '\u{202a}'..='\u{202e}' | '\u{2066}'..='\u{2069}'
    or (unicode.category(char) is :control and not char.is_space())
}

fn check_account(db: State, id: Str, account_id: Text?) {
  user_id = account_id else return
  if not db.names.has(user_id) { fail calls.invalid("That account has gone.") }
  if db.athlete_id_of(id, user_id) is not none {
    fail calls.invalid("That account already belongs to an athlete on this start list.")
  }
}
