// What has been entered on a card, in words.
import server/backend { User }
import ../share/heights { metres }
import ../share/words
import ./access
import ./card { Card, Event }
import ./standings { Names }
import ./state { Entry, Starter, State }

pub type Kind = bar | cleared | missed | other

// An entry `is_locked` if a jump-off stops it from being removed.
pub data Told {
  key id: Text,
  kind: Kind,
  text: Text,
  is_by_athlete: Bool,
  at: Moment,
  is_locked: Bool = false,
}

// `total` and `officials_latest` go by all the entries, including those that were left out.
pub data History {
  title: Text,
  may_correct: Bool,
  total: Int,
  officials_latest: Told?,
  latest_first: List<Told>,
}

export query get(user: User?, db: State, id: Text, limit: Size?) -> History by anyone {
  title = access.competition(db, id).title
  var told = tell_all(db.start_list(id), db.history(id))
  total = told.size
  officials_latest = copy told.last_where(it => not it.is_by_athlete)
  told.reverse()
  told.truncate(min(limit else total, total))
  History {
    title,
    may_correct: access.viewer(db, user, id).is_official,
    total,
    officials_latest,
    latest_first: told,
  }
}

fn tell_all(start_list: [Starter], history: [(Text, Entry)]) -> List<Told> {
  var card = Card(start_list.map(it => it.id)), told = List<Told>()
  isolated = Map.of(start_list, it => (it.id, words.isolated(it.name)))
  for (entry_id, entry) in history {
    text = tell(card, isolated, entry.event)
    card.apply(entry.event) catch _ { panic("an invariant says that every saved card replays") }
    told.push(Told {
      id: entry_id,
      kind: kind_of(entry.event),
      text,
      is_by_athlete: entry.by is :athlete,
      at: entry.at,
    })
  }

  for i, (_, entry) in history { told[i].is_locked = card.locks(entry.event) }
  told
}

fn kind_of(event: Event) -> Kind {
  match event {
    :raise(_) | :end | :start_jump_off => :bar
    :attempt(_, _, :cleared) | :jump_off(_, _, :cleared) => :cleared
    :attempt(_, _, :missed) | :jump_off(_, _, :missed) => :missed
    :pass(_, _) | :retire(_) | :jump_off(_, _, :retired) => :other
  }
}

// `card` is as it was just before the event, and `names` are ready to go in a sentence.
fn tell(card: Card, names: Names, event: Event) -> Text {
  name = names.get(event.athlete_id() else "") else ""
  match event {
    :raise(height) if card.bar is none => "The bar was set at {metres(height)}"
    :raise(height) => "The bar went up to {metres(height)}"
    :attempt(athlete_id, height, outcome) => {
      jumper = card.jumper(athlete_id) else panic("the card accepted this")
      ending = if outcome is :missed and jumper.tries_left() == 1 { ", and is out" } else { "" }
      "{name} {outcome.name} {metres(height)} on the {words.ordinal(jumper.misses_at(height) + 1)} try{ending}"
    }
    :pass(_, height) => "{name} passed {metres(height)}"
    :retire(_) => "{name} retired"
    :end => "The official ended the competition"
    :start_jump_off => "The official started a jump-off for first place"
    :jump_off(_, round, :retired) => "{name} retired in round {round} of the jump-off"
    :jump_off(_, round, mark) => {
      height = card.bar_now() else panic("the card accepted this")
      "{name} {mark.name} {metres(height)} in round {round} of the jump-off"
    }
  }
}
