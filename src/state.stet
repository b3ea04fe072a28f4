// What the server saves, and the rules that it follows. Rows are held in memory, and each change is
// synced to a log on disk before the reply is sent.
import time
import server/members
import server/saved_state
import server/store
import ../share/heights { Plan }
import ./roles { Role }

// A form shows the message that follows each `where`.
pub type UserName = Text
  where not it.is_blank() and it.char_count() <= 60, "Enter a name of up to 60 characters."

pub type Title = Text
  where not it.is_blank() and it.char_count() <= 80, "Enter a title of up to 80 characters."

pub type Venue = Text where it.char_count() <= 80, "Keep the venue to 80 characters."

pub type Club = Text where it.char_count() <= 60, "Keep the club to 60 characters."

pub data Competition {
  title: Title,
  venue: Venue,
  date: time.Date,
  plan: Plan,
  takes_entries: Bool,  // whether members may put themselves on the start list
  official_id: Text,
}

pub data CompetitionIndexes { date: store.Index<time.Date> }

pub CompetitionIndexes is store.Indexes<Text, Competition> {
  fn add_keys(edit self, _id: Text, competition: Competition) { @date.add(competition.date) }
}

// `position` gives the start order, and may have gaps. An athlete with no account tells the
// official their passes.
pub data Athlete { name: UserName, club: Club, account_id: Text?, position: Int }

pub data AthleteIndexes { account: store.Index<(Text, Text)> }

pub AthleteIndexes is store.Indexes<(Text, Text), Athlete> {
  fn add_keys(edit self, key: (Text, Text), athlete: Athlete) {
    if athlete.account_id is some(account_id) { @account.add_unique((key.0, account_id)) }
  }
}

pub type State {
  // By user id. Show these to others, and not email addresses.
  pub names: store.Table<Text, UserName> = store.Table(),
  pub competitions: store.Table<Text, Competition, store.InMemory, CompetitionIndexes> =
    store.Table(),

  // By the competition's id, and then their own.
  pub athletes: store.Table<(Text, Text), Athlete, store.InMemory, AthleteIndexes> = store.Table(),
}

pub State is store.Tables

// With their ids, in start order.
pub fn State.start_list(self, competition_id: Str) -> List<(Text, Athlete)> {
  var entered = @athletes.all().under(competition_id).map(row => (row.key().1, row.value()))
  entered.sort_by(it => it.1.position)
  entered
}

pub fn State.athlete_id_of(self, competition_id: Str, user_id: Str) -> Text? {
  (key, _) = try @athletes.find(it => it.account, (competition_id, user_id))
  key.1
}

pub const database = saved_state.Database<State>.new()

// Users sign in with an email address that they've shown is theirs. Their session is in a cookie.
pub const store_options: saved_state.Options = saved_state.Options {
  members: members.Options {
    token_transport: :cookie,
    names: :confirmed_emails,
    // So that an admin who leaves can be removed by another. Any admin can then demote or disable
    // the rest, so say that in your README.
    top_role: Role.admin.rank(),
  },
}

pub State is saved_state.Stored {
  keeps_members = true
  keeps_jobs = true
  staff_role = Role.official.rank()  // The lowest rank for an export that takes `Staff`.

  // This runs after every change, whichever mutation, job or sign-up made it. If a rule is broken,
  // nothing is saved. state.tests breaks each one on purpose.
  fn rules(before: State, after: State, edit tx: saved_state.Tx) {
    State { names, competitions, athletes } = after

    only_own_name = names.all_changes(before.names, (member_id, _, _) => member_id == tx.user_id)
    tx.guard_rule(
      "only an official can set someone else's name",
      only_own_name or tx.role >= Role.official.rank(),
    )

    only_own_competitions = competitions.all_changes(before.competitions, (id, earlier, later) => {
      is_by_official(before, after, tx, id)
        or (tx.role >= Role.admin.rank() and is_handover(earlier, later))
    })

    kept_only_own_competitions = tx.keeps_rule(
      "only its official can change a competition, though an admin can hand it over",
      only_own_competitions,
    )
    proved require kept_only_own_competitions

    only_own_start_lists = athletes.all_changes(before.athletes, (key, earlier, later) => {
      is_by_official(before, after, tx, key.0) or match (earlier, later) {
        (none, some(entered)) =>
          entered.account_id == tx.user_id and before.competitions.get(key.0)?.takes_entries == true
        (some(withdrawn), none) => withdrawn.account_id == tx.user_id
        else => false
      }
    })

    kept_only_own_start_lists = tx.keeps_rule(
      "only its official can change a start list, apart from entering or withdrawing",
      only_own_start_lists,
    )
    proved require kept_only_own_start_lists
  }
}

// A competition's official is whoever had it before the change, or else whoever it was created for.
fn is_by_official(before: State, after: State, tx: saved_state.Tx, competition_id: Str) -> Bool {
  competition = before.competitions.get(competition_id)
    else after.competitions.get(competition_id)
    else return false
  competition.official_id == tx.user_id and tx.role >= Role.official.rank()
}

fn is_handover(earlier: Competition?, later: Competition?) -> Bool {
  earlier is some(was)
    and later is some(now)
    and now == Competition { ..was, official_id: now.official_id }
}
