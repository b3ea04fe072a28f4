// Plays generated competitions on the card and on a plain model of a paper one, and compares them.
// The model shares no code with the card. It keeps each cell's letters, and reads them as a judge
// would.
import ../share/heights { Height }
import ../share/words
import ./card { Card, Event }
import ./forecast
import ./ranking

const ids: List<Text> = ["a", "b", "c", "d"]

// `rows` has a cell for each height that the bar has been at.
data Paper { rows: List<List<Text>> }

fn is_out(row: [Text]) -> Bool { row.join("").replace("-", "").contains("XXX") }

fn is_due(row: [Text]) -> Bool {
  cell = row[row.size - 1]
  not is_out(row) and not cell.ends_with("O") and not cell.ends_with("-")
}

fn misses(cell: Str) -> Int { cell.bytes.count(letter => letter == 'X') }

// A lower key is better.
fn key(row: [Text]) -> (Int, Int, Int)? {
  best: Int = try row.find_last_where(cell => cell.ends_with("O"))
  (-best, misses(row[best]), misses(row[..best + 1].join("")))
}

fn Paper.places(self) -> List<Int?> {
  in_order = @rows.filter_map(key).sorted()
  @rows.map(row => key(row).map(own => (in_order.find(own) else panic("it's listed")) + 1))
}

fn Paper.called(self) -> List<Text> {
  var order = List<Text>()
  for round in 0..3 {
    for i, row in @rows {
      if is_due(row) and row[row.size - 1].size == round { order.push(ids[i]) }
    }
  }

  order
}

fn height_of(column: Int) -> Height { Height(100 + column) }

// A byte picks an athlete, and what they do. Half of the steps go to whoever is called, so that the
// bar keeps moving.
fn step(edit card: Card, edit paper: Paper, choice: u8) {
  column = paper.rows[0].size - 1
  called = paper.called().first().map(id => ids.find(id) else panic("they're entered"))
  who: Int = if choice % 2 == 0 and called is some(next) { next } else { choice / 2 % 4 }
  letter = ["O", "O", "O", "X", "X", "X", "-"][choice / 8 % 7]
  event: Event = match letter {
    "O" => :attempt(ids[who], height_of(column), :cleared)
    "X" => :attempt(ids[who], height_of(column), :missed)
    else => :pass(ids[who], height_of(column))
  }

  promised = forecast.if_cleared(card, Map.of(ids, id => (id, id)), ids[who])
  after = card.after(event)
  expect (after is not none) == is_due(paper.rows[who]) and (promised is none) == (after is none)
  card = after else return
  paper.rows[who][column].add(letter)

  if letter == "O" {
    place = paper.places()[who] else panic("they've cleared a height")
    is_shared = paper.places().count(other => other == place) > 1
    expect promised?.place == "{if is_shared { "equal " } else { "" }}{words.ordinal(place)}"
  }
}

fn try_to_raise(edit card: Card, edit paper: Paper) {
  after = card.after(:raise(height_of(paper.rows[0].size)))
  expect (after is not none) == (paper.called().is_empty() and not paper.rows.all(is_out))
  card = after else return
  for edit row in paper.rows { row.push("") }
}

test "the card agrees with a paper one" (choices: [u8; 80]) {
  var card = Card(ids), paper = Paper { rows: ids.map(_ => [Text("")].list()) }
  card.apply(:raise(height_of(0)))
  for choice in choices {
    step(edit card, edit paper, choice)
    try_to_raise(edit card, edit paper)
    expect ranking.places(card) == paper.places()
    expect card.call_order().map(jumper => jumper.id) == paper.called()
    expect card.is_over() == paper.rows.all(is_out)
  }
}
