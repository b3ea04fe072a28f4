// A plain model of a paper card, written from NOTES.md. It shares no code with the real one. It
// keeps each cell's letters, and reads them as a judge would. playing.tests compares the two.
import ../share/heights { Height }
import ./card { Event }

// A cell for each height that has any letters, such as "XXO", "X–" or "r".
pub data Row { id: Text, name: Text, cells: Map<Height, Text> = Map() }

// `rows` are in start order, and `written` is what has been entered on them. `chosen` is whoever
// the official has let jump now.
pub data Paper {
  rows: List<Row>,
  bar: Height? = none,
  is_ended: Bool = false,
  written: List<Event> = [],
  chosen: Text? = none,
}

pub fn Row.cell(self, height: Height) -> Text { @cells.get(height) else "" }

fn Row.letters(self, up_to: Int = 300) -> Text {
  @cells.keys().sorted().filter(height => height <= up_to).map(height => @cell(height)).join("")
}

fn Row.highest(self, letter: Str) -> Height? {
  @cells.keys().filter(height => @cell(height).contains(letter)).max()
}

pub fn misses(letters: Str) -> Int { letters.bytes.count(letter => letter == 'X') }

pub fn Row.tries_left(self) -> Int {
  letters = @letters()
  3 - misses(letters.cut_last('O').1 else letters)
}

pub fn Row.is_out(self) -> Bool { @letters().replace("–", "").contains("XXX") }

pub fn Row.is_in(self) -> Bool { not @is_out() and not @letters().contains("r") }

pub fn Row.is_due(self, height: Height) -> Bool {
  @is_in() and not @cell(height).contains("O") and not @cell(height).contains("–")
}

// A pass that was entered early is rubbed out if the athlete left below its height.
pub fn Row.shown(self, height: Height) -> Text {
  left_at = if @is_out() { @highest("X") } else { @highest("r") }
  if height > (left_at else height) { "" } else { @cell(height) }
}

pub data Tally { best: Height, misses_at: Int, misses_up_to: Int }

pub fn Row.tally(self) -> Tally? {
  best = try @highest("O")
  Tally { best, misses_at: misses(@cell(best)), misses_up_to: misses(@letters(up_to: best)) }
}

// A lower key is better, and an athlete who has cleared nothing is last.
pub fn Row.key(self) -> (Int, Int, Int) {
  tally = @tally() else return (0, 0, 0)
  (-tally.best, tally.misses_at, tally.misses_up_to)
}

pub fn Paper.in_order(self) -> List<Row> { @rows.sorted_by(row => row.key()) }

pub fn Paper.place(self, row: Row) -> Int? {
  _ = try row.tally()
  1 + (@in_order().find_where(it => it.key() == row.key()) else panic("it's listed"))
}

pub fn Paper.called(self) -> List<Row> {
  bar = @bar else return []
  var order = @rows.filter(row => row.id == @chosen)
  others = @rows.filter(row => row.id != @chosen)
  for round in 0..3 {
    order.append(others.filter(row => row.is_due(bar) and row.cell(bar).size == round))
  }

  if @is_ended { [] } else { order }
}

// Returns the paper with this athlete called first, or none if they have no try to take.
pub fn Paper.choosing(self, id: Str) -> Paper? {
  if @is_ended or not @row(id).is_due(try @bar) { return none }
  Paper { ..self, chosen: Text(id) }
}

pub fn Paper.is_over(self) -> Bool {
  @is_ended or (@bar is not none and not @rows.any(row => row.is_in()))
}

pub fn Paper.row(self, id: Str) -> Row {
  @rows.first_where(row => row.id == id) else panic("they're entered")
}

fn Paper.allows(self, event: Event) -> Bool {
  not @is_ended and match event {
    :raise(height) => height > (@bar else 0) and @called().is_empty() and not @is_over()
    :attempt(id, height, _) => height == @bar and @row(id).is_due(height)
    :pass(id, height) => height >= (@bar else 0) and @row(id).is_due(height)
    :retire(id) => @bar is not none and @row(id).is_in()
    :end => @bar is not none
    :start_jump_off | :jump_off(_, _, _) => false
  }
}

fn Paper.mark(edit self, id: Str, height: Height, letter: Str) {
  for edit row in @rows {
    if row.id == id { row.cells.get_or_insert(height, "").add(letter) }
  }
}

// Returns the paper with this entry, or none if a judge would refuse it.
pub fn Paper.after(self, event: Event) -> Paper? {
  if not @allows(event) { return none }
  var next = copy self
  match event {
    :raise(height) => next.bar = height
    :attempt(id, height, :cleared) => next.mark(id, height, "O")
    :attempt(id, height, :missed) => next.mark(id, height, "X")
    :pass(id, height) => next.mark(id, height, "–")
    :retire(id) => next.mark(id, try @bar, "r")
    :end => next.is_ended = true
    :start_jump_off | :jump_off(_, _, _) => ()
  }

  // A choice lasts until anything more is written in that athlete's cell.
  if @chosen is some(id) and @bar is some(bar) {
    if next.is_ended or next.row(id).cell(bar) != @row(id).cell(bar) { next.chosen = none }
  }

  next.written.push(event)
  next
}

// Copies the card out afresh without one entry. Returns none if a later one is then refused.
pub fn Paper.without(self, position: Int) -> Paper? {
  var fresh = Paper { rows: @rows.map(row => Row { id: row.id, name: row.name }) }
  for i, event in @written {
    if i != position { fresh = try fresh.after(event) }
  }

  is_own_try = @written.get(position) is some(:attempt(id, _, _)) and id == @chosen
  if fresh.bar == @bar and not is_own_try { fresh.chosen = @chosen }
  fresh
}

// What a spectator is told of each two neighbours who have the same best height.
pub fn Paper.ties(self) -> List<Text> {
  rows = @in_order()
  var sentences = List<Text>()
  for i in 1..rows.size {
    (upper, lower) = (rows[i - 1].name, rows[i].name)
    (some(a), some(b)) = (rows[i - 1].tally(), rows[i].tally()) else continue
    if a.best != b.best { continue }
    both: Text = "{upper} and {lower} both had {counted(a.misses_at)} at {written(a.best)}"
    sentences.push(
      if a.misses_at < b.misses_at {
        "{upper} is ahead of {lower} on misses at {written(a.best)}: {a.misses_at} against {b.misses_at}."
      } else if a.misses_up_to < b.misses_up_to {
        "{both}. {upper} is ahead on misses up to it: {a.misses_up_to} against {b.misses_up_to}."
      } else {
        "{both} and {counted(a.misses_up_to)} up to it, so they share {nth(@place(rows[i]))} place."
      }
    )
  }

  sentences
}

// The place that a clearance would give an athlete who is called, and the sentences about it.
pub fn Paper.forecast(self, row: Row) -> (Text, List<Text>) {
  bar = @bar else panic("they're called")
  cleared = @after(:attempt(row.id, bar, :cleared)) else panic("they're called")
  own = cleared.row(row.id)
  rivals = cleared.in_order().filter(it => it.id != row.id and it.tally() is not none)
  overtaken = rivals.filter(it => own.key() < it.key() and it.key() <= row.key())
  level = rivals.filter(it => it.key() == own.key())
  place: Text = "{if level.is_empty() { "" } else { "equal " }}{nth(cleared.place(own))}"

  var sentences: List<Text> = [
    if @place(row) is none {
      "A clearance would put {row.name} {place}."
    } else if @place(row) == cleared.place(own) {
      "A clearance would keep {row.name} {place}."
    } else {
      "A clearance would lift {row.name} from {nth(@place(row))} to {place}."
    },
  ]
  if not overtaken.is_empty() { sentences.push("Overtakes {named(overtaken)}.") }
  if not level.is_empty() { sentences.push("Level with {named(level)}.") }
  if rivals.filter(it => it.key() < own.key()).last() is some(rival) {
    span = if misses(rival.cell(bar)) < misses(own.cell(bar)) { "at" } else { "up to" }
    sentences.push("Stays behind {rival.name}, who had fewer misses {span} {written(bar)}.")
  }

  (place, sentences)
}

fn written(height: Height) -> Text { (F64(height) / 100.0).to_fixed(2) }

fn nth(place: Int?) -> Text {
  ["1st", "2nd", "3rd", "4th", "5th", "6th"][(place else panic("they have one")) - 1]
}

table counted(count: Int) -> Text {
  0    => "no misses"
  1    => "1 miss"
  else => "{count} misses"
}

fn named(rows: [Row]) -> Text {
  match rows.map(row => row.name)[..] {
    [a] => a
    [a, b] => "{a} and {b}"
    [a, b, c] => "{a}, {b} and {c}"
    else => "{rows[0].name}, {rows[1].name} and {rows.size - 2} others"
  }
}
