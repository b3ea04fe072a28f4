// Who may do what. Queries and mutations get their rows from these functions, and don't test the
// user themselves.
import calls
import server/backend { User }
import ./roles { Role }
import ./state { Athlete, Author, Competition, State }

// Anyone may see a competition, even without signing in.
pub fn competition(db: State, id: Str) -> Competition {
  db.competitions.get(id)
    else fail calls.not_found("There's no such competition. It may have been deleted.")
}

pub fn athlete(db: State, competition_id: Str, athlete_id: Str) -> Athlete {
  db.athletes.get((competition_id, athlete_id))
    else fail calls.not_found("That athlete isn't on the start list.")
}

pub fn officiates(user: User, saved: Competition) -> Bool {
  saved.official_id == user.id and user.role >= Role.official.rank()
}

// The claims on the mutations use these three, which share no code with the tests that they judge.
pub spec fn is_the_official(db: State, user: User, id: Str) -> Bool {
  db.competitions.row(id)?.official_id == user.id and user.role >= Role.official.rank()
}

pub spec fn may_speak_for(db: State, user: User, id: Str, athlete_id: Str) -> Bool {
  db.competitions.row(id) is not none
    and db.athletes.row((id, athlete_id)) is some(entered)
    and (entered.account_id == user.id or is_the_official(db, user, id))
}

// An official who is also the athlete makes their entries as the official.
pub spec fn author(db: State, user: User, id: Str) -> Author {
  if is_the_official(db, user, id) { :official } else { :athlete }
}

// Returns the competition if `user` is its official.
pub fn own_competition(db: State, user: User, id: Str) -> Competition {
  saved = competition(db, id)
  if not officiates(user, saved) {
    fail calls.forbidden("Only this competition's official can do that.")
  }

  saved
}

pub fn may_hand_over(user: User, saved: Competition) -> Bool {
  officiates(user, saved) or user.role >= Role.admin.rank()
}

pub fn competition_to_hand_over(db: State, user: User, id: Str) -> Competition {
  saved = competition(db, id)
  if not may_hand_over(user, saved) {
    fail calls.forbidden("Only its official or an admin can hand over a competition.")
  }

  saved
}

pub fn may_see_emails(user: User?) -> Bool {
  user is some(member) and member.role >= Role.official.rank()
}

pub fn check_may_enter(db: State, id: Str) {
  if not competition(db, id).takes_entries {
    fail calls.forbidden("Entries are closed. Ask the official to add you.")
  }
}

// Returns who `user` is to this athlete, if they may pass, retire or withdraw for them.
pub fn speaker_for(db: State, user: User, id: Str, athlete_id: Str) -> Author {
  claim succeeds == may_speak_for(db, user, id, athlete_id)
  claim if succeeds { result == author(db, user, id) }

  (saved, entered) = (competition(db, id), athlete(db, id, athlete_id))
  if officiates(user, saved) { return :official }
  if entered.account_id == user.id { return :athlete }
  fail calls.forbidden("Only the athlete or the official can do that.")
}

// What someone may do in a competition, so that the page offers only what the server would allow.
pub data Viewer {
  name: Text? = none,  // none for a visitor
  is_official: Bool = false,
  may_hand_over: Bool = false,
  takes_entries: Bool,
  athlete_id: Text? = none,  // their own place on the start list
}

pub fn viewer(db: State, user: User?, id: Str) -> Viewer {
  saved = competition(db, id)
  member = user else return Viewer { takes_entries: saved.takes_entries }
  Viewer {
    name: db.names.get(member.id) else "",
    is_official: officiates(member, saved),
    may_hand_over: may_hand_over(member, saved),
    takes_entries: saved.takes_entries,
    athlete_id: db.athlete_id_of(id, member.id),
  }
}
