// What the server saves. Rows are held in memory, and each change is synced to a log on disk before
// the reply is sent.
part rules

import time
import server/members
import server/saved_state
import server/store
import ../share/heights { Height, Plan }
import ./card { Card, Event }
import ./roles { Role }

// A form shows the message that follows each `where`.
pub type UserName = Text
  where not it.is_blank() and it.char_count() <= 60, "Enter a name of up to 60 characters."

pub type Title = Text
  where not it.is_blank() and it.char_count() <= 80, "Enter a title of up to 80 characters."

pub type Venue = Text where it.char_count() <= 80, "Keep the venue to 80 characters."

pub type Club = Text where it.char_count() <= 60, "Keep the club to 60 characters."

pub data Competition {
  title: Title,
  venue: Venue,
  date: time.Date,
  plan: Plan,
  takes_entries: Bool,  // whether members may put themselves on the start list
  official_id: Text,
}

pub data CompetitionIndexes { date: store.Index<time.Date> }

pub CompetitionIndexes is store.Indexes<Text, Competition> {
  fn add_keys(edit self, _id: Text, competition: Competition) { @date.add(competition.date) }
}

// `position` gives the start order, and may have gaps. An athlete with no account tells the
// official their passes.
pub data Athlete { name: UserName, club: Club, account_id: Text?, position: Int }

pub data AthleteIndexes { account: store.Index<(Text, Text)> }

pub AthleteIndexes is store.Indexes<(Text, Text), Athlete> {
  fn add_keys(edit self, key: (Text, Text), athlete: Athlete) {
    if athlete.account_id is some(account_id) { @account.add_unique((key.0, account_id)) }
  }
}

pub type Author = official | athlete

pub data Entry { event: Event, by: Author, at: Moment }

pub type State {
  // By user id. Show these to others, and not email addresses.
  pub names: store.Table<Text, UserName> = store.Table(),
  pub competitions: store.Table<Text, Competition, store.InMemory, CompetitionIndexes> =
    store.Table(),

  // By the competition's id, and then their own.
  pub athletes: store.Table<(Text, Text), Athlete, store.InMemory, AthleteIndexes> = store.Table(),

  // By the competition's id, and then their own, which puts them in the order that they were made.
  pub entries: store.Table<(Text, Text), Entry> = store.Table(),
}

pub State is store.Tables

// With their ids, in start order.
pub fn State.start_list(self, competition_id: Str) -> List<(Text, Athlete)> {
  var entered = @athletes.all().under(competition_id).map(row => (row.key().1, row.value()))
  entered.sort_by(it => it.1.position)
  entered
}

pub fn State.athlete_names(self, competition_id: Str) -> Map<Text, Text> {
  Map.of(@start_list(competition_id), it => (it.0, Text(it.1.name)))
}

pub fn State.athlete_id_of(self, competition_id: Str, user_id: Str) -> Text? {
  (key, _) = try @athletes.find(it => it.account, (competition_id, user_id))
  key.1
}

// With their ids, oldest first.
pub fn State.history(self, competition_id: Str) -> List<(Text, Entry)> {
  @entries.all().under(competition_id).map(row => (row.key().1, row.value()))
}

// Returns none if the entries break the rules of the card, which only an unsaved change's can.
pub fn State.replay(self, competition_id: Str) -> Card? {
  athlete_ids = @start_list(competition_id).map(it => it.0)
  card.replay(athlete_ids, @history(competition_id).map(it => it.1.event)) catch _ { return none }
}

pub fn State.card_of(self, competition_id: Str) -> Card {
  @replay(competition_id) else panic("an invariant says that every saved card replays")
}

pub fn State.bar(self, competition_id: Str) -> Height? {
  for row in @entries.all().under(competition_id).reversed() {
    if row.value().event is :raise(height) { return height }
  }

  none
}

pub const database = saved_state.Database<State>.new()

// Users sign in with an email address that they've shown is theirs. Their session is in a cookie.
pub const store_options: saved_state.Options = saved_state.Options {
  members: members.Options {
    token_transport: :cookie,
    names: :confirmed_emails,
    // So that an admin who leaves can be removed by another. Any admin can then demote or disable
    // the rest, so say that in your README.
    top_role: Role.admin.rank(),
  },
}
