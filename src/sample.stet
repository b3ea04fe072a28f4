// A competition that's already under way, for an official to practise on.
import time
import server/backend { Staff, Tx }
import ../share/heights { Height }
import ./card { Card, Event }
import ./state { Athlete, Club, Competition, Entry, State, UserName }

const plan: List<Height> = [165, 170, 175, 179, 182, 185, 188, 190, 192]

// `marks` has a word for each height. Between them, these need every kind of tiebreak.
data Row { name: UserName, club: Club, marks: Text }

const rows: List<Row> = [
  Row { name: "Amara Okafor", club: "Riverside AC", marks: "- O O XO X" },
  Row { name: "Freya Lindqvist", club: "North Harriers", marks: "O XO O O O" },
  Row { name: "Mei Tanaka", club: "City Striders", marks: "O O XO XXX" },
  Row { name: "Zofia Nowak", club: "Riverside AC", marks: "- - O O X" },
  Row { name: "Isla Murray", club: "Valley Track Club", marks: "O O XO XXX" },
  Row { name: "Lucía Ortega", club: "North Harriers", marks: "XO O O XX-" },
  Row { name: "Priya Nair", club: "City Striders", marks: "XO XXO O XO" },
  Row { name: "Hanna Weber", club: "Valley Track Club", marks: "O XXX" },
]

// Follows the card's own calls, and stops at the first try that has no mark yet.
fn events(athlete_ids: [Text]) -> List<Event> {
  claim result.all(keeps_to_plan)

  var card = Card(athlete_ids), entered = List<Event>()
  while next_event(card, athlete_ids) is some(event) {
    invariant entered.all(keeps_to_plan)

    card = card.after(event) else panic("the sample follows the rules")
    entered.push(event)
  }

  entered
}

spec fn keeps_to_plan(event: Event) -> Bool { event is not :pass(_, height) or plan.has(height) }

fn next_event(card: Card, athlete_ids: [Text]) -> Event? {
  claim result is not some(event) or keeps_to_plan(event)

  bar = card.bar else return :raise(plan[0])
  column = plan.find(bar) else panic("the sample keeps to its plan")
  for jumper in card.call_order() {
    row = rows[athlete_ids.find(jumper.id) else panic("they're entered")]
    cell = row.marks.words().list().get(column) else continue
    match cell.bytes.get(jumper.misses_at(bar)) else continue {
      'O' => return :attempt(jumper.id, bar, :cleared)
      'X' => return :attempt(jumper.id, bar, :missed)
      else => return :pass(jumper.id, bar)
    }
  }

  if card.call_order().is_empty() { :raise(plan[column + 1]) } else { none }
}

export mutation load(_: Staff, edit db: State, edit tx: Tx) -> Text {
  id = tx.new_id()

  // The proof of the store's rules doesn't know that a new id is unused.
  if db.bar(id) is not none { panic("a new competition has no entries") }
  db.competitions.insert(id, Competition {
    title: "Practice competition",
    venue: "Sample data",
    date: time.date(tx.now),
    plan,
    takes_entries: false,
    official_id: tx.user_id,
  })

  var athlete_ids = List<Text>()
  for position, row in rows {
    invariant every key: (Text, Text) {
      key.0 == id or db.athletes.row(key) == (old db).athletes.row(key)
    }

    athlete_id = tx.new_id()
    db.athletes.insert((id, athlete_id), Athlete {
      name: row.name,
      club: row.club,
      account_id: none,
      position,
    })

    athlete_ids.push(athlete_id)
  }

  for event in events(athlete_ids) {
    invariant every key: (Text, Text) {
      db.entries.row(key) == (old db).entries.row(key)
        or (key.0 == id
          and (old db).entries.row(key) is none
          and db.entries.row(key) is some(added)
          and added.by == :official
          and keeps_to_plan(added.event))
    }

    db.entries.insert((id, tx.new_id()), Entry { event, by: :official, at: tx.now })
  }

  id
}
