// A plain model of a paper card, written from NOTES.md. It shares no code with the real one. It
// keeps each cell's letters, and reads them as a judge would. playing.tests compares the two.
import ../share/heights { Height }
import ./card { Event }

// A cell for each height that has any letters, such as "XXO", "X–" or "r". `extra` has a letter for
// each round of a jump-off.
pub data Row { id: Text, name: Text, cells: Map<Height, Text> = Map(), extra: Text = "" }

// `rows` are in start order, and `written` is what has been entered on them. `brought_forward` is
// whoever the official has let jump now. `written_in` has each entry's round of a jump-off, which
// is 0 for its start and -1 before that.
pub data Paper {
  rows: List<Row>,
  bar: Height? = none,
  is_ended: Bool = false,
  written: List<Event> = [],
  written_in: List<Int> = [],
  brought_forward: Text? = none,
}

pub fn Row.cell(self, height: Height) -> Text { @cells.get(height) else "" }

fn Row.letters(self, up_to: Int = 300) -> Text {
  @cells.keys().sorted().filter(height => height <= up_to).map(height => @cell(height)).join("")
}

fn Row.highest(self, letter: Str) -> Height? {
  @cells.keys().filter(height => @cell(height).contains(letter)).max()
}

pub fn misses(letters: Str) -> Int { letters.bytes.count(letter => letter == 'X') }

pub fn Row.tries_left(self) -> Int {
  letters = @letters()
  3 - misses(letters.cut_last('O').1 else letters)
}

pub fn Row.is_out(self) -> Bool { @letters().replace("–", "").contains("XXX") }

pub fn Row.is_in(self) -> Bool { not @is_out() and not @letters().contains("r") }

pub fn Row.is_due(self, height: Height) -> Bool {
  @is_in() and not @cell(height).contains("O") and not @cell(height).contains("–")
}

// A pass that was entered early is rubbed out if the athlete left below its height.
pub fn Row.shown(self, height: Height) -> Text {
  left_at = if @is_out() { @highest("X") } else { @highest("r") }
  if height > (left_at else height) { "" } else { @cell(height) }
}

pub data Tally { best: Height, misses_at: Int, misses_up_to: Int }

pub fn Row.tally(self) -> Tally? {
  best = try @highest("O")
  Tally { best, misses_at: misses(@cell(best)), misses_up_to: misses(@letters(up_to: best)) }
}

// A lower key is better, and an athlete who has cleared nothing is last.
pub fn Row.key(self) -> (Int, Int, Int) {
  tally = @tally() else return (0, 0, 0)
  (-tally.best, tally.misses_at, tally.misses_up_to)
}

fn Paper.leaders(self) -> List<Row> {
  @rows.filter(row => row.tally() is not none and @rows.all(other => row.key() <= other.key()))
}

// What a jump-off's letters say. `left_in` has the round in which each of those who are gone left.
pub data JumpOff {
  heights: List<Height> = [],
  left: List<Row> = [],
  waiting: List<Row> = [],
  left_in: Map<Text, Int> = Map(),
  cleared: Map<Text, Height> = Map(),
}

pub fn Paper.has_jump_off(self) -> Bool { @written.has(:start_jump_off) }

// Reads it round by round, from the first. It has no heights if none has been started.
pub fn Paper.jump_off(self) -> JumpOff {
  if not @has_jump_off() { return JumpOff {} }
  var jump_off = JumpOff { left: @leaders() }
  best = jump_off.left[0].tally()?.best else panic("they lead")
  raises = @written.filter_map(it => if it is :raise(height) { some(height) } else { none })
  var height = raises.filter(it => it > best).min() else panic("someone went out above it")
  loop {
    jump_off.heights.push(height)
    round = jump_off.heights.size
    jump_off.waiting = jump_off.left.filter(row => row.extra.size < round)
    is_cleared =
      jump_off.waiting.is_empty() and jump_off.left.any(row => row.letter_in(round) == "O")
    for row in jump_off.left {
      letter = row.letter_in(round)
      if letter == "r" or (letter == "X" and is_cleared) { jump_off.left_in[row.id] = round }
      if letter == "O" and is_cleared {
        jump_off.cleared[row.id] = max(height, jump_off.cleared.get(row.id) else height)
      }
    }

    jump_off.left = jump_off.left.filter(row => not jump_off.left_in.has(row.id))
    if jump_off.left.size == 1 { return JumpOff { ..jump_off, waiting: [] } }
    if not jump_off.waiting.is_empty() { return jump_off }
    height = Height(if is_cleared { min(height + 2, 300) } else { max(height - 2, 50) })
  }
}

pub fn Row.letter_in(self, round: Int) -> Text {
  if round <= @extra.size { @extra[round - 1..round] } else { "" }
}

pub fn JumpOff.has(self, row: Row) -> Bool { @left.has(row) or @left_in.has(row.id) }

// A lower key is better here too.
fn JumpOff.key(self, row: Row) -> ((Int, Int, Int), Bool, Int, Bool) {
  (row.key(), @left_in.has(row.id), -(@left_in.get(row.id) else 0), row.extra.ends_with("r"))
}

pub fn Paper.in_order(self) -> List<Row> {
  jump_off = @jump_off()
  @rows.sorted_by(row => jump_off.key(row))
}

pub fn Paper.result(self, row: Row) -> Height? {
  best = try row.tally()?.best
  max(best, @jump_off().cleared.get(row.id) else best)
}

pub fn Paper.place(self, row: Row) -> Int? {
  _ = try row.tally()
  jump_off = @jump_off()
  1
    + (@in_order().find_where(it => jump_off.key(it) == jump_off.key(row))
      else panic("it's listed"))
}

pub fn Paper.called(self) -> List<Row> {
  bar = @bar else return []
  var order = @rows.filter(row => row.id == @brought_forward)
  others = @rows.filter(row => row.id != @brought_forward)
  order.append(@jump_off().waiting.filter(row => row.id != @brought_forward))
  for round in 0..3 {
    order.append(others.filter(row => row.is_due(bar) and row.cell(bar).size == round))
  }

  if @is_ended { [] } else { order }
}

// Returns the paper with this athlete called first, or none if they have no try to take.
pub fn Paper.bringing_forward(self, id: Str) -> Paper? {
  if not @called().has(@row(id)) { return none }
  Paper { ..self, brought_forward: Text(id) }
}

pub fn Paper.is_over(self) -> Bool {
  if @has_jump_off() { return @is_ended or @jump_off().left.size == 1 }
  @is_ended or (@bar is not none and not @rows.any(row => row.is_in()))
}

pub fn Paper.row(self, id: Str) -> Row {
  @rows.first_where(row => row.id == id) else panic("they're entered")
}

pub fn Paper.allows(self, event: Event) -> Bool {
  if @has_jump_off() {
    jump_off = @jump_off()
    return not @is_over() and match event {
      :jump_off(id, round, _) => round == jump_off.heights.size and jump_off.waiting.has(@row(id))
      else => event is :end
    }
  }

  not @is_ended and match event {
    :raise(height) => height > (@bar else 0) and @called().is_empty() and not @is_over()
    :attempt(id, height, _) => height == @bar and @row(id).is_due(height)
    :pass(id, height) => height >= (@bar else 0) and @row(id).is_due(height)
    :retire(id) => @bar is not none and @row(id).is_in()
    :end => @bar is not none
    :start_jump_off =>
      @is_over() and @leaders().size > 1 and @leaders().any(row => not row.letters().contains("r"))
    :jump_off(_, _, _) => false
  }
}

fn Paper.mark(edit self, id: Str, height: Height, letter: Str) {
  for edit row in @rows {
    if row.id == id { row.cells.get_or_insert(height, "").add(letter) }
  }
}

fn Paper.mark_extra(edit self, id: Str, letter: Str) {
  for edit row in @rows {
    if row.id == id { row.extra.add(letter) }
  }
}

// Whether a jump-off keeps this entry from being removed.
pub fn Paper.is_locked(self, position: Int) -> Bool {
  @written_in.get(position) is some(round) and @written_in.any(other => other > round)
}

// Returns the paper with this entry, or none if a judge would refuse it.
pub fn Paper.after(self, event: Event) -> Paper? {
  if not @allows(event) { return none }
  var next = copy self
  match event {
    :raise(height) => next.bar = height
    :attempt(id, height, :cleared) => next.mark(id, height, "O")
    :attempt(id, height, :missed) => next.mark(id, height, "X")
    :pass(id, height) => next.mark(id, height, "–")
    :retire(id) => next.mark(id, try @bar, "r")
    :end => next.is_ended = true
    :start_jump_off => for row in @leaders() {
      if row.letters().contains("r") { next.mark_extra(row.id, "r") }
    }
    :jump_off(id, _, :cleared) => next.mark_extra(id, "O")
    :jump_off(id, _, :missed) => next.mark_extra(id, "X")
    :jump_off(id, _, :retired) => next.mark_extra(id, "r")
  }

  next.written.push(event)
  next.written_in.push(if next.has_jump_off() { @jump_off().heights.size } else { -1 })

  // A choice lasts until anything more is written in that athlete's cell.
  if @brought_forward is some(id) and @bar is some(bar) {
    (was, now) = (@row(id), next.row(id))
    if next.is_over() or now.cell(bar) != was.cell(bar) or now.extra != was.extra {
      next.brought_forward = none
    }
  }

  next
}

// Copies the card out afresh without one entry. Returns none if a later one is then refused.
pub fn Paper.without(self, position: Int) -> Paper? {
  if @is_locked(position) { return none }
  var fresh = Paper { rows: @rows.map(row => Row { id: row.id, name: row.name }) }
  for i, event in @written {
    if i != position { fresh = try fresh.after(event) }
  }

  is_own_try = @written.get(position) is some(:attempt(id, _, _)) and id == @brought_forward
  is_same_round = fresh.jump_off().heights == @jump_off().heights
  if fresh.bar == @bar and is_same_round and not is_own_try {
    fresh.brought_forward = @brought_forward
  }

  fresh
}

// What a spectator is told of each two neighbours who have the same best height.
pub fn Paper.ties(self) -> List<Text> {
  (rows, jump_off) = (@in_order(), @jump_off())
  var sentences = List<Text>()
  for i in 1..rows.size {
    (upper, lower) = (rows[i - 1].name, rows[i].name)
    (some(a), some(b)) = (rows[i - 1].tally(), rows[i].tally()) else continue
    if a.best != b.best { continue }
    both: Text = "{upper} and {lower} both had {counted(a.misses_at)} at {written(a.best)}"
    sentences.push(
      if jump_off.has(rows[i]) and @place(rows[i - 1]) == @place(rows[i]) {
        "{upper} and {lower} are level in the jump-off, so they share {nth(@place(rows[i]))} place."
      } else if jump_off.left_in.get(rows[i].id) is some(round) {
        "{upper} is ahead of {lower} on round {round} of the jump-off."
      } else if a.misses_at < b.misses_at {
        "{upper} is ahead of {lower} on misses at {written(a.best)}: {a.misses_at} against {b.misses_at}."
      } else if a.misses_up_to < b.misses_up_to {
        "{both}. {upper} is ahead on misses up to it: {a.misses_up_to} against {b.misses_up_to}."
      } else {
        "{both} and {counted(a.misses_up_to)} up to it, so they share {nth(@place(rows[i]))} place."
      }
    )
  }

  sentences
}

// The place that a clearance would give an athlete who is called, and the sentences about it.
pub fn Paper.forecast(self, row: Row) -> (Text, List<Text>) {
  if @has_jump_off() {
    rivals = @jump_off().left.filter(it => it.id != row.id)
    if rivals.all(it => it.letter_in(row.extra.size + 1) == "X") {
      return ("1st", ["A clearance would win the jump-off for {row.name}."])
    }

    return ("equal 1st", ["A clearance would keep {row.name} in the jump-off."])
  }

  bar = @bar else panic("they're called")
  cleared = @after(:attempt(row.id, bar, :cleared)) else panic("they're called")
  own = cleared.row(row.id)
  rivals = cleared.in_order().filter(it => it.id != row.id and it.tally() is not none)
  overtaken = rivals.filter(it => own.key() < it.key() and it.key() <= row.key())
  level = rivals.filter(it => it.key() == own.key())
  place: Text = "{if level.is_empty() { "" } else { "equal " }}{nth(cleared.place(own))}"

  var sentences: List<Text> = [
    if @place(row) is none {
      "A clearance would put {row.name} {place}."
    } else if @place(row) == cleared.place(own) {
      "A clearance would keep {row.name} {place}."
    } else {
      "A clearance would lift {row.name} from {nth(@place(row))} to {place}."
    },
  ]
  if not overtaken.is_empty() { sentences.push("Overtakes {named(overtaken)}.") }
  if not level.is_empty() { sentences.push("Level with {named(level)}.") }
  if rivals.filter(it => it.key() < own.key()).last() is some(rival) {
    span = if misses(rival.cell(bar)) < misses(own.cell(bar)) { "at" } else { "up to" }
    sentences.push("Stays behind {rival.name}, who had fewer misses {span} {written(bar)}.")
  }

  (place, sentences)
}

// The results sheet's rows, with commas between the cells, or none if it isn't over. Nobody has a
// club, and it's for a reader who is shown no addresses.
pub fn Paper.sheet(self) -> List<Text>? {
  if not @is_over() { return none }
  raises = @written.filter_map(it => if it is :raise(height) { some(height) } else { none })
  rounds = @jump_off().heights
  var headings = "Place,Name,Club,Email,Result,{raises.map(written).join(",")}"
  headings.add(",Misses at best,Misses up to it")
  for i, height in rounds { headings.add(",Round {i + 1} at {written(height)}") }

  var typed: List<Text> = [headings]
  for row in @in_order() {
    letters = raises.map(height => row.shown(height)).join(",")
    var text: Text = match (row.tally(), @place(row), @result(row)) {
      (some(tally), some(place), some(height)) =>
        "{place},{row.name},,,{written(height)},{letters},{tally.misses_at},{tally.misses_up_to}"
      else => ",{row.name},,,NM,{letters},,"
    }

    for round in 1..=rounds.size { text.add(",{row.letter_in(round)}") }
    typed.push(text)
  }

  typed
}

fn written(height: Height) -> Text { (F64(height) / 100.0).to_fixed(2) }

fn nth(place: Int?) -> Text {
  ["1st", "2nd", "3rd", "4th", "5th", "6th"][(place else panic("they have one")) - 1]
}

table counted(count: Int) -> Text {
  0    => "no misses"
  1    => "1 miss"
  else => "{count} misses"
}

fn named(rows: [Row]) -> Text {
  match rows.map(row => row.name)[..] {
    [a] => a
    [a, b] => "{a} and {b}"
    [a, b, c] => "{a}, {b} and {c}"
    else => "{rows[0].name}, {rows[1].name} and {rows.size - 2} others"
  }
}
