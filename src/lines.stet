// The card as it's shown, with a line for each athlete and a column for each height.
import fields
import ../share/heights { Height }
import ./card { Card }
import ./jumper { Jumper }
import ./standings { Standing }
import ./state { Athlete }

// `waiting` is for someone who is still in while there's no bar to jump at.
pub type Status = waiting | due | cleared | passed | out | retired

pub data Line {
  key id: Text,
  name: Text,
  club: Text,
  start_order: Int,
  place: Int?,
  shares_place: Bool,
  best: Height?,
  misses_at_best: Int?,
  misses_up_to_best: Int?,
  status: Status,
  tries_left: Int,
  passes: List<Height>,
  cells: List<Text>,  // one for each column, such as "XXO"
}

pub Line is fields.Fields

// Those with a place come first, and then the rest in start order.
pub fn lines(
  card: Card,
  start_list: [(Text, Athlete)],
  placed: [Standing],
  columns: [Height],
) -> List<Line> {
  var found = List<Line>()
  for i, jumper in card.jumpers {
    standing = placed.first_where(it => it.id == jumper.id)
    found.push(Line {
      id: jumper.id,
      name: start_list[i].1.name,
      club: start_list[i].1.club,
      start_order: i + 1,
      place: standing?.place,
      shares_place: placed.count(it => it.place == standing?.place) > 1,
      best: standing?.score.best,
      misses_at_best: standing.map(it => Int(it.score.misses_at_best)),
      misses_up_to_best: standing.map(it => Int(it.score.misses_up_to_best)),
      status: status(card, jumper),
      tries_left: jumper.tries_left(),
      passes: jumper.passes,
      cells: columns.map(height => cell(jumper, height)),
    })
  }

  found.sort_by(line => line.place else Int.max_value())
  found
}

fn status(card: Card, jumper: Jumper) -> Status {
  if jumper.is_out() { return :out }
  if jumper.retired_at is not none { return :retired }
  bar = card.bar else return :waiting
  if card.is_ended { return :waiting }
  if jumper.has_cleared(bar) { :cleared } else if jumper.passes.has(bar) { :passed } else { :due }
}

fn cell(jumper: Jumper, height: Height) -> Text {
  var marks = "X".repeat(jumper.misses_at(height))
  if jumper.has_cleared(height) { marks.add("O") }

  // A pass that was entered early means nothing if they'd left before the bar got there.
  last_height = if jumper.is_out() { jumper.attempts.last()?.height } else { jumper.retired_at }
  if jumper.passes.has(height) and height <= (last_height else height) { marks.add("–") }
  if jumper.retired_at == height { marks.add("r") }
  marks
}
