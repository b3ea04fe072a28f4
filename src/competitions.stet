// Listing competitions, and creating them.
import server/backend { Staff, Tx, User }
import ./state { Competition, State }

pub type Details = state.Details

pub data Listed { key id: Text, details: Details }

// `next` is what to pass as `before` for the following page, if there is one.
pub data ListPage { competitions: List<Listed>, next: Text? }

const page_size = 30

// Gives the latest dates first.
export query list(_user: User?, db: State, before: Text?) -> ListPage by anyone {
  latest_first = db.competitions.all_by(it => it.date).reversed()
  page = latest_first.page(before else "", page_size, (id, saved) => Listed {
    id,
    details: saved.details,
  })

  ListPage { competitions: page.items, next: page.next }
}

export mutation create(official: Staff, edit db: State, edit tx: Tx, details: Details) -> Text {
  id = tx.new_id()
  db.competitions.insert(id, Competition { details, official_id: official.id })
  id
}
