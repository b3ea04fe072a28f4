// Listing competitions, and creating and changing them.
import calls { Edit }
import time
import server/backend { Staff, Tx, User }
import server/rules
import ../share/heights { Height }
import ./access { Viewer }
import ./card { Stage }
import ./people
import ./ranking
import ./standings
import ./start_list
import ./state { Competition, State, Title, Venue, database }

pub type PlanText = Text
  where heights.parse_plan(it) is not none,
    "List up to 40 heights from 0.50 to 3.00, lowest first, such as 1.50 1.55 1.60."

pub data Details {
  title: Title,
  venue: Venue,
  date: time.Date,
  heights: PlanText,
  takes_entries: Bool,
}

fn details_of(saved: Competition) -> Details {
  Details {
    title: saved.title,
    venue: saved.venue,
    date: saved.date,
    heights: PlanText.of(heights.plan_text(saved.plan)) else panic("a plan reads back"),
    takes_entries: saved.takes_entries,
  }
}

fn Details.to_save(self, official_id: Str, corrections: Int) -> Competition {
  Competition {
    title: @title,
    venue: @venue,
    date: @date,
    plan: heights.parse_plan(@heights) else panic("its type has read it"),
    takes_entries: @takes_entries,
    official_id,
    corrections,
  }
}

// What the first screen shows of a competition. `leaders` are those in first place, and `result`
// is their height. `round` is a jump-off's.
pub data Overview {
  key id: Text,
  title: Text,
  venue: Text,
  date: time.Date,
  viewer: Viewer,
  stage: Stage,
  athlete_count: Int,
  bar: Height?,
  round: Int?,
  leaders: List<Text>,
  result: Height?,
}

pub fn overview(db: State, user: User?, id: Str, saved: Competition) -> Overview {
  spec places = ranking.places(db.card_of(id))
  spec entered = db.start_list(id)
  claim if succeeds {
    (every name in result.leaders {
      any i, place in places { place == 1 and entered[i].name == name }
    }) and (every i, place in places { place != 1 or result.leaders.has(entered[i].name) })
  }

  card = db.card_of(id)
  leaders = standings.leaders(card, db.athlete_names(id))
  prove card.jumpers.size == entered.size
  prove every i, jumper in card.jumpers {
    jumper.id == entered[i].id and db.athlete_names(id).get(jumper.id) == Text(entered[i].name)
  }

  Overview {
    id,
    title: saved.title,
    venue: saved.venue,
    date: saved.date,
    viewer: access.viewer(db, user, id),
    stage: card.stage(),
    athlete_count: card.jumpers.size,
    bar: card.bar_now(),
    round: card.round_number(),
    leaders: leaders.map(it => it.name),
    result: leaders.first()?.result,
  }
}

// `next` is what to pass as `after` for the group's following page, if there is one.
pub data Group { key stage: Stage, competitions: List<Overview>, next: Text? }

const page_size = 30

// Gives a page of each group that isn't empty, or of just one. They're in one query so that a
// competition which has just changed its stage can't be shown in two, or in none.
export query list(user: User?, db: State, only: Stage?, after: Text?) -> List<Group> by anyone {
  stages: List<Stage> = if only is some(stage) { [stage] } else { [:live, :upcoming, :finished] }
  stages
    .map(stage => group(db, user, stage, after else ""))
    .filter(it => not it.competitions.is_empty())
}

// Within a date the rows are in the order of their ids, which is the order that they were created.
fn group(db: State, user: User?, stage: Stage, cursor: Str) -> Group {
  earliest_first = db.listings.all_by(it => it.order).under(stage.name)
  in_order = if stage is :upcoming { earliest_first } else { earliest_first.reversed() }
  page =
    in_order.page(cursor, page_size, (id, _) => overview(db, user, id, access.competition(db, id)))

  Group { stage, competitions: page.items, next: page.next }
}

// The listings aren't saved, so each start calls this.
pub fn fill_listings() {
  database.change(rules.no_caller(), (db, tx) => {
    tx.allow_when_full()
    db.update_listings(db.competitions.all().keys())
  })
}

export mutation create(_: Staff, edit db: State, edit tx: Tx, details: Details) -> Text {
  id = tx.new_id()
  db.competitions.insert(id, details.to_save(tx.user_id, 0))
  id
}

// `is_own` is false for an admin who can only hand it over.
pub data Setup {
  details: Details,
  official_id: Text,
  is_own: Bool,
  has_started: Bool,
  athletes: List<start_list.EntrantRow>,
}

export query setup(user: User, db: State, id: Text) -> Setup {
  saved = access.competition_to_hand_over(db, user, id)
  Setup {
    details: details_of(saved),
    official_id: saved.official_id,
    is_own: access.officiates(user, saved),
    has_started: db.bar(id) is not none,
    athletes: start_list.for_official(db, user, id),
  }
}

export mutation update(user: User, edit db: State, id: Text, change: Edit<Details>) -> Details {
  saved = access.own_competition(db, user, id)
  updated = change.over(details_of(saved)).to_save(saved.official_id, saved.corrections)
  db.competitions.put(id, updated)
  details_of(updated)
}

export mutation hand_over(user: User, edit db: State, edit tx: Tx, id: Text, official_id: Text) {
  saved = access.competition_to_hand_over(db, user, id)
  people.check_may_officiate(tx, official_id)
  db.competitions.put(id, Competition { ..saved, official_id })
}

export mutation delete(user: User, edit db: State, id: Text) {
  _ = access.own_competition(db, user, id)
  _ = db.entries.remove_range(:under(id))
  _ = db.athletes.remove_range(:under(id))
  db.brought_forward.remove(id)
  db.competitions.remove(id)
}
