// What the server saves. Rows are held in memory, and each change is synced to a log on disk before
// the reply is sent.
part rules

import time
import server/members
import server/saved_state
import server/store
import ../share/heights { Height, Plan }
import ./card { Card, Event, Stage }
import ./roles { Role }
import ./transcript

// A form shows the message that follows each `where`.
pub type UserName = Text
  where not it.is_blank() and it.char_count() <= 60, "Enter a name of up to 60 characters."

pub type Title = Text
  where not it.is_blank() and it.char_count() <= 80, "Enter a title of up to 80 characters."

pub type Venue = Text where it.char_count() <= 80, "Keep the venue to 80 characters."

pub type Club = Text where it.char_count() <= 60, "Keep the club to 60 characters."

pub data Competition {
  title: Title,
  venue: Venue,
  date: time.Date,
  plan: Plan,
  takes_entries: Bool,  // whether members may put themselves on the start list
  official_id: Text,
  corrections: Int = 0,  // how many entries its official has removed
}

// Where a competition is on the first screen.
pub data Listing { stage: Stage, date: time.Date }

pub data ListingIndexes { order: store.Index<(Text, time.Date)> }

pub ListingIndexes is store.Indexes<Text, Listing> {
  fn add_keys(edit self, _id: Text, listing: Listing) {
    @order.add((listing.stage.name, listing.date))
  }
}

// `position` gives the start order, and may have gaps. An athlete with no account tells the
// official their passes.
pub data Athlete { name: UserName, club: Club, account_id: Text?, position: Int }

// What anyone may know of an athlete, which is all but their account.
pub data Starter { id: Text, name: UserName, club: Club, position: Int }

pub fn Athlete.as_starter(self, id: Text) -> Starter {
  // `saved_athletes` uses this too, so the start list's claims wouldn't notice a slip here.
  claim result.id == id and (result.name, result.club, result.position) == (@name, @club, @position)

  Starter { id, name: @name, club: @club, position: @position }
}

pub data AthleteIndexes { account: store.Index<(Text, Text)> }

pub AthleteIndexes is store.Indexes<(Text, Text), Athlete> {
  fn add_keys(edit self, key: (Text, Text), athlete: Athlete) {
    if athlete.account_id is some(account_id) { @account.add_unique((key.0, account_id)) }
  }
}

pub type Author = official | athlete

pub data Entry { event: Event, by: Author, at: Moment }

pub type State {
  // By user id. Show these to others, and not email addresses.
  pub names: store.Table<Text, UserName> = store.Table(),
  pub competitions: store.Table<Text, Competition> = store.Table(),

  // By the competition's id, and then their own.
  pub athletes: store.Table<(Text, Text), Athlete, store.InMemory, AthleteIndexes> = store.Table(),

  // By the competition's id, and then their own, which puts them in the order that they were made.
  pub entries: store.Table<(Text, Text), Entry> = store.Table(),

  // By the competition's id, the athlete whom its official has let take their next try out of turn.
  // The row is removed when that choice ends, so a correction has nothing to bring back.
  pub brought_forward: store.Table<Text, Text> = store.Table(),

  // By the competition's id. This spares the first screen from replaying every card. It isn't
  // saved: a start fills it, and every change brings it up to date.
  pub listings: store.Table<Text, Listing, store.Unsaved, ListingIndexes> = store.Table(),
}

pub State is store.Tables

// One competition's rows, with their keys.
fn rows_of<V: Copy + Owned, By: store.Indexes<(Text, Text), V>>(
  table: store.Table<(Text, Text), V, store.InMemory, By>,
  competition_id: Str,
) -> List<((Text, Text), V)> {
  spec wanted = table.entries().filter(row => row.0.0 == competition_id)
  claim identical(result, wanted)
  claim result.all_distinct(row => row.0.1)

  rows = table.all().under(competition_id).to_list()

  // The walk has the same rows as `wanted`, and both are in the order of their keys.
  prove every row in rows {
    row.0.0 == competition_id and identical(table.row(row.0), some(row.1))
  }

  prove every j in 0..rows.size {
    every i in 0..j { rows[i].0 < rows[j].0 }
  }

  prove every j in 0..wanted.size {
    every i in 0..j { wanted[i].0 < wanted[j].0 }
  }

  prove every row in wanted {
    any other in rows { identical(row, other) }
  }

  proof same_members_sorted(rows, wanted, (a, b) => a.0 < b.0)
  rows
}

// A competition's athletes, in the order of their keys.
pub spec fn State.saved_athletes(self, competition_id: Str) -> [Starter] {
  @athletes.entries().filter(row => row.0.0 == competition_id).map(row => row.1.as_starter(row.0.1))
}

// A competition's entries, in the order of their keys.
pub spec fn State.saved_events(self, competition_id: Str) -> [Event] {
  @entries.entries().filter(row => row.0.0 == competition_id).map(row => row.1.event)
}

pub spec fn State.start_order(self, competition_id: Str) -> [Text] {
  @start_list(competition_id).map(it => it.id)
}

// In start order.
pub fn State.start_list(self, competition_id: Str) -> List<Starter> {
  claim is_permutation(result, @saved_athletes(competition_id))
  claim every i in 1..result.size { result[i - 1].position <= result[i].position }
  claim result.all_distinct(it => it.id)

  // So the order depends on nothing else, even if two positions are equal.
  claim identical(result, by_position(@saved_athletes(competition_id)))

  by_position(rows_of(@athletes, competition_id).map(row => row.1.as_starter(row.0.1)))
}

pub fn by_position(starters: [Starter]) -> List<Starter> { starters.sorted_by(it => it.position) }

pub fn State.athlete_names(self, competition_id: Str) -> Map<Text, Text> {
  claim every it in @start_list(competition_id) { result.get(it.id) == Text(it.name) }

  Map.of(@start_list(competition_id), it => (it.id, Text(it.name)))
}

pub fn State.athlete_id_of(self, competition_id: Str, user_id: Str) -> Text? {
  (key, _) = try @athletes.find(it => it.account, (competition_id, user_id))
  key.1
}

// Some competition that this user is the official of or an athlete in. It may read them all.
pub fn State.competition_with(self, user_id: Str) -> Competition? {
  for row in @competitions.all() {
    if row.value().official_id == user_id or @athlete_id_of(row.key(), user_id) is not none {
      return row.value()
    }
  }

  none
}

// With their ids, oldest first.
pub fn State.history(self, competition_id: Str) -> List<(Text, Entry)> {
  claim result.map(it => it.1.event) == @saved_events(competition_id)

  rows_of(@entries, competition_id).map(row => (row.0.1, row.1))
}

// Returns none if the entries break the rules of the card, which only an unsaved change's can.
pub fn State.replay(self, competition_id: Str) -> Card? {
  spec ids = @start_order(competition_id)
  spec events = @saved_events(competition_id)
  claim (result is not none) == transcript.is_lawful(ids, events)
  claim if result is some(found) { transcript.is_shown_by(found, ids, events) }

  athlete_ids = @start_list(competition_id).map(it => it.id)
  entered = rows_of(@entries, competition_id).map(row => row.1.event)
  card.replay(athlete_ids, entered) catch _ { return none }
}

pub fn State.card_of(self, competition_id: Str) -> Card {
  spec ids = @start_order(competition_id)
  spec events = @saved_events(competition_id)
  claim transcript.is_lawful(ids, events) and transcript.is_shown_by(result, ids, events)

  @replay(competition_id) else panic("an invariant says that every saved card replays")
}

pub fn State.is_over(self, competition_id: Str) -> Bool {
  @replay(competition_id) is some(found) and found.is_over()
}

pub fn State.update_listings(edit self, competition_ids: [Text]) {
  for id in competition_ids {
    if @competitions.get(id) is some(held) and @replay(id) is some(found) {
      @listings.put(id, Listing { stage: found.stage(), date: held.date })
    } else {
      @listings.remove(id)
    }
  }
}

pub fn State.bar(self, competition_id: Str) -> Height? {
  claim result == transcript.bar(@saved_events(competition_id))

  for row in @entries.all().under(competition_id).reversed() {
    invariant every key: (Text, Text) {
      if @has_raise(competition_id, key) { _rest.rows_left().get(key) is not none }
    }

    if row.value().event is :raise(height) {
      proof bar_is_at_last_raise(self, competition_id, row.key(), height)
      return height
    }
  }

  none
}

spec fn State.has_raise(self, competition_id: Str, key: (Text, Text)) -> Bool {
  key.0 == competition_id and @entries.row(key)?.event is some(:raise(_))
}

proof fn bar_is_at_last_raise(db: State, id: Str, last: (Text, Text), height: Height) {
  require last.0 == id and db.entries.row(last)?.event == some(:raise(height))
  require every key: (Text, Text) {
    if db.has_raise(id, key) { key <= last }
  }

  claim transcript.bar(db.saved_events(id)) == height

  rows = db.entries.entries().filter(row => row.0.0 == id)
  events = db.saved_events(id)
  prove any it in rows { it.0 == last }
  prove every j in 0..rows.size {
    every i in 0..j { rows[i].0 < rows[j].0 }
  }

  at = rows.find_where(it => it.0 == last) else 0
  prove events[at] == :raise(height)
  prove every i in at + 1..events.size { events[i] is not :raise(_) }
}

// A change that leaves the raises alone leaves the bar where it was.
pub proof fn bar_is_kept(before: State, after: State, id: Str) {
  require every key: (Text, Text) {
    if before.has_raise(id, key) or after.has_raise(id, key) {
      before.entries.row(key) == after.entries.row(key)
    }
  }

  claim transcript.bar(after.saved_events(id)) == transcript.bar(before.saved_events(id))

  rows = before.entries.entries().filter(row => row.0.0 == id)
  prove every j in 0..rows.size {
    every i in 0..j { rows[i].0 < rows[j].0 }
  }

  if rows.last_where(row => row.1.event is :raise(_)) is some((last, entry))
      and entry.event is :raise(height) {
    bar_is_at_last_raise(before, id, last, height)
    bar_is_at_last_raise(after, id, last, height)
  }
}

pub const database = saved_state.Database<State>.new()

// Users sign in with an email address that they've shown is theirs. Their session is in a cookie.
pub const store_options: saved_state.Options = saved_state.Options {
  members: members.Options {
    token_transport: :cookie,
    names: :confirmed_emails,
    // So that an admin who leaves can be removed by another. Any admin can then demote or disable
    // the rest, so say that in your README.
    top_role: Role.admin.rank(),
  },
}
