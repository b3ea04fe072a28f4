// The card as it's shown, with a line for each athlete and a column for each height.
import fields
import ../share/heights { Height }
import ./card { Card }
import ./jump_off { Cell }
import ./jumper { Jumper }
import ./ranking
import ./standings { Standing }
import ./state { Starter }

// `waiting` is for someone who is still in while there's no bar to jump at. An athlete who is in a
// jump-off has their status in that, where one who has `missed` stays until the round is finished.
pub type Status = waiting | due | cleared | missed | passed | out | retired

pub data Line {
  key id: Text,
  name: Text,
  club: Text,
  start_order: Int,
  place: Int?,
  shares_place: Bool,
  result: Height?,  // their best, unless they've cleared more in a jump-off
  best: Height?,
  misses_at_best: Int?,
  misses_up_to_best: Int?,
  status: Status,
  tries_left: Int,
  passes: List<Height>,
  cells: List<Text>,        // one for each column, such as "XXO"
  is_in_jump_off: Bool,     // even if they've left it
  round_cells: List<Text>,  // one for each of its rounds
}

pub Line is fields.Fields

// Whether the line has the place, the status and the figures of the athlete that it names.
pub spec fn is_true_to(line: Line, card: Card, start_list: [Starter]) -> Bool {
  at = line.start_order - 1
  (places, scores) = (ranking.places(card), ranking.scores(card))
  0 <= at < card.jumpers.size
    and at < start_list.size
    and line.id == card.jumpers[at].id
    and line.name == start_list[at].name
    and line.place == places[at]
    and line.shares_place
      == (line.place is not none
        and (any other in 0..places.size { other != at and places[other] == line.place }))
    and line.is_in_jump_off == (card.progress(at) is not none)
    and (line.status is :out)
      == (if card.progress(at) is some(got) {
        got is :missed_in(_)
      } else {
        card.jumpers[at].is_out()
      })
    and (line.status is :due)
      == (not card.is_ended
        and if card.jump_off is some(held) {
          held.is_due(at)
        } else {
          card.bar is some(bar) and card.jumpers[at].is_due_at(bar)
        })
    and line.result == scores[at].map(it => ranking.result_of(card, at, it))
    and line.tries_left == 3 - card.jumpers[at].misses_in_a_row()
    and line.best == scores[at]?.best
    and line.misses_at_best == scores[at].map(it => Int(it.misses_at_best))
    and line.misses_up_to_best == scores[at].map(it => Int(it.misses_up_to_best))
}

// No athlete comes before themselves, so lines that are in this order have no repeats.
pub spec fn comes_before(line: Line, other: Line) -> Bool {
  if line.place == other.place { return line.start_order < other.start_order }
  line.place is some(place) and (other.place is not some(later) or place < later)
}

// Those with a place come first, and then the rest in start order.
pub fn lines(
  card: Card,
  start_list: [Starter],
  placed: [Standing],
  columns: [Height],
) -> List<Line> {
  proved require card.jumpers.all_distinct(it => it.id) and standings.are_of(placed, card)
  claim result.size == card.jumpers.size
  claim every line in result { is_true_to(line, card, start_list) }
  claim every line in result {
    line.cells.size == columns.size and line.round_cells.size == card.rounds().size
  }

  claim every j in 0..result.size {
    every i in 0..j { comes_before(result[i], result[j]) }
  }

  var found = List<Line>()
  for i, jumper in card.jumpers {
    invariant found.size == i
    invariant every j, line in found {
      line.start_order == j + 1 and is_true_to(line, card, start_list)
    }

    invariant every line in found {
      line.cells.size == columns.size and line.round_cells.size == card.rounds().size
    }

    standing = placed.first_where(it => it.id == jumper.id)
    found.push(Line {
      id: jumper.id,
      name: start_list[i].name,
      club: start_list[i].club,
      start_order: i + 1,
      place: standing?.place,
      shares_place: placed.any(it => it.id != jumper.id and it.place == standing?.place),
      result: standing?.result,
      best: standing?.score.best,
      misses_at_best: standing.map(it => Int(it.score.misses_at_best)),
      misses_up_to_best: standing.map(it => Int(it.score.misses_up_to_best)),
      status: jump_off_status(card, i) else status(card, jumper),
      tries_left: jumper.tries_left(),
      passes: jumper.passes,
      cells: columns.map(height => cell(jumper, height)),
      is_in_jump_off: card.progress(i) is not none,
      round_cells: card.rounds().map(round => letter(round.cells[i])),
    })
  }

  found.sort_by(line => line.place else Int.max_value())
  found
}

fn status(card: Card, jumper: Jumper) -> Status {
  if jumper.is_out() { return :out }
  if jumper.retired_at is not none { return :retired }
  bar = card.bar else return :waiting
  if card.is_ended { return :waiting }
  if jumper.has_cleared(bar) { :cleared } else if jumper.passes.has(bar) { :passed } else { :due }
}

fn jump_off_status(card: Card, position: Size) -> Status? {
  match try card.progress(position) {
    :missed_in(_) => :out
    :retired_in(_) => :retired
    :still_in if card.is_over() => :waiting
    :still_in => match (try card.rounds().last()).cells[position] {
      :marked(:cleared) => :cleared
      :marked(:missed) => :missed
      else => :due
    }
  }
}

table letter(cell: Cell) -> Text {
  :absent or :due   => ""
  :marked(:cleared) => "O"
  :marked(:missed)  => "X"
  :marked(:retired) => "r"
}

fn cell(jumper: Jumper, height: Height) -> Text {
  var marks = "X".repeat(jumper.misses_at(height))
  if jumper.has_cleared(height) { marks.add("O") }

  // A pass that was entered early means nothing if they'd left before the bar got there.
  last_height = if jumper.is_out() { jumper.attempts.last()?.height } else { jumper.retired_at }
  if jumper.passes.has(height) and height <= (last_height else height) { marks.add("–") }
  if jumper.retired_at == height { marks.add("r") }
  marks
}
