// Plays generated competitions on the real card and on the paper one, and compares what a spectator
// is served after every move. Most are played straight on the tables, which is quicker, and the
// rest through the server.
import calls { Seen }
import random
import test_tabs { css, open_tab }
import time
import server/scenarios { anonymous, kill, start, wait }
import ./account { joined, signed_in }
import ./board { Board }
import ./entries
import ./helpers/meet { address_of, refusal }
import ./helpers/moves {
  Move, after_move, call_for, close_finish, drawn_names, drawn_plan, finish_closely,
  new_competition, next_move, next_turn,
}
import ./helpers/screens { call_order, own_message }
import ./helpers/sheets { sheet_for }
import ./history
import ./lines { Status }
import ./main { play }
import ./paper { Paper, Row }
import ./scoring
import ./sheet
import ./state { Athlete, Competition, Entry, State }

fn status_of(paper: Paper, row: Row) -> Status {
  jump_off = paper.jump_off()
  if jump_off.left_in.has(row.id) {
    return if row.extra.ends_with("r") { :retired } else { :out }
  }

  if jump_off.left.has(row) {
    if paper.is_over() { return :waiting }
    if jump_off.waiting.has(row) { return :due }
    return if row.extra.ends_with("O") { :cleared } else { :missed }
  }

  if not row.is_in() {
    return if row.is_out() { :out } else { :retired }
  }

  bar = paper.bar else return :waiting
  if paper.is_ended { return :waiting }
  if row.is_due(bar) { :due } else if row.cell(bar).ends_with("O") { :cleared } else { :passed }
}

fn expect_same(shown: Board, paper: Paper) {
  jump_off = paper.jump_off()
  bar = if paper.has_jump_off() { jump_off.heights.last() } else { paper.bar }
  may_rise = not paper.is_over() and not paper.has_jump_off()
  expect shown.bar == bar and (shown.stage is :finished) == paper.is_over()
  expect shown.planned == drawn_plan.filter(it => it > (paper.bar else 0) and may_rise)
  expect shown.rounds == jump_off.heights
  expect shown.may_start_jump_off == paper.allows(:start_jump_off)
  expect shown.columns.filter(it => it <= (paper.bar else 0))
    == paper.written.filter_map(it => if it is :raise(height) { some(height) } else { none })

  expect shown.lines.map(line => line.id) == paper.in_order().map(row => row.id)
  for line in shown.lines {
    (row, tally) = (paper.row(line.id), paper.row(line.id).tally())
    expect line.name == row.name and paper.rows[line.start_order - 1].id == row.id
    expect line.place == paper.place(row)
    expect line.shares_place
      == (tally is not none and paper.rows.count(it => paper.place(it) == line.place) > 1)
    expect line.result == paper.result(row) and line.is_in_jump_off == jump_off.has(row)
    expect line.round_cells == List.filled_by(jump_off.heights.size, i => row.letter_in(i + 1))
    expect (line.best, line.misses_at_best, line.misses_up_to_best)
      == (tally?.best, tally?.misses_at, tally?.misses_up_to)
    expect line.status == status_of(paper, row) and line.tries_left == row.tries_left()
    expect line.cells == shown.columns.map(height => row.shown(height))
    expect line.passes.sorted()
      == row.cells.keys().filter(it => row.cell(it).contains("–")).sorted()
  }

  expect shown.tiebreaks.map(it => it.sentence) == paper.ties()
  for tie in shown.tiebreaks {
    (ahead, behind) = (paper.row(tie.ahead_id), paper.row(tie.behind_id))
    expect tie.sentence.starts_with(ahead.name) and tie.sentence.contains(" {behind.name} ")
    expect tie.height == ahead.tally()?.best
    expect (tie.test is none) == (ahead.key() == behind.key())
    expect (tie.test is some(:misses_at_best)) == (ahead.key().1 != behind.key().1)
  }

  expect shown.calls.map(call => call.turn.athlete_id) == paper.called().map(row => row.id)
  for call in shown.calls {
    row = paper.row(call.turn.athlete_id)
    expect call.name == row.name and call.turn == next_turn(paper, row.id, shown.corrections)
    expect call.tries_left == if paper.has_jump_off() { 1 } else { row.tries_left() }
    expect (call.forecast.place, [call.forecast.headline] + call.forecast.details)
      == paper.forecast(row)
  }
}

// The athletes' ids are in another order than the start list.
fn new_state(paper: Paper) -> State {
  var db = State {}
  db.competitions.insert("c", Competition {
    title: "Final",
    venue: "",
    date: time.date(Moment.epoch()),
    plan: drawn_plan,
    takes_entries: false,
    official_id: "olga",
  })

  for position, row in paper.rows {
    db.athletes.insert(("c", row.id), Athlete {
      name: drawn_names[position],
      club: "",
      account_id: none,
      position,
    })
  }

  db
}

// This stands in for the mutations, which need a signed-in official.
fn saved_after(db: State, number: Int, move: Move) -> State? {
  var next = copy db
  match move {
    :enter(event) => next.entries.insert(("c", number.zero_pad(3)), Entry {
      event,
      by: :official,
      at: Moment.epoch(),
    })
    :remove(position) if db.card_of("c").locks(db.history("c")[position].1.event) => return none
    :take_back(_, _) if db.card_of("c").jump_off is not none => return none
    :remove(position) => next.entries.remove(("c", db.history("c")[position].0))
    :take_back(_, height) if db.card_of("c").is_ended or height <= (db.bar("c") else 0) =>
      return none
    :take_back(id, height) => entries.remove_passes(edit next, "c", id, at: height)
    :come_in_at(_, _) => panic("only the server's test makes this move")
  }

  _ = try next.replay("c")
  next
}

test "the card agrees with a paper one" (seed: u32) { _ = play_out(seed, false) }

test "a jump-off agrees with a paper one" (seed: u32) { _ = play_out(seed, true) }

test "the generated jump-offs have every kind of mark and sentence" {
  set_time_limit(2m)
  shown = List.filled_by(30, seed => play_out(seed, true)).join("\n")
  for wanted in [
    "rounds O X O",
    "rounds X X r",
    " 50 50",
    "300 300",
    "on round 3 of the jump-off",
    "level in the jump-off, so they share 1st",
    "level in the jump-off, so they share 2nd",
    "would win the jump-off",
    "in the jump-off.",
  ] {
    expect shown.contains(wanted)
  }
}

// This fails if the moves stop reaching the cases that the comparison is for.
test "the generated competitions have every kind of mark and sentence" {
  shown = List.filled_by(20, seed => play_out(seed, false)).join("\n")
  for wanted in [
    "|XXO|",
    "|XX–|",
    "|Xr|",
    "|Or|",
    "|–r|",
    "|XXX|",
    "is ahead of",
    "ahead on misses up to it",
    "so they share",
    "would put",
    "would keep",
    "would lift",
    "Overtakes",
    "Level with",
    "others.",
    "fewer misses at",
    "fewer misses up to",
  ] {
    expect shown.contains(wanted)
  }
}

// Returns the cells and the sentences that were compared.
fn play_out(seed: Int, is_close: Bool) -> Text {
  var seen = Set<Text>()
  var paper = Paper { rows: drawn_names.map(name => Row { id: name.lower_ascii(), name }) }
  var db = new_state(paper), rng = random.new(seed)
  opening = if is_close { close_finish(edit rng, paper) } else { [] }
  for number in 0..100 {
    move: Move = if opening.get(number) is some(event) {
      :enter(event)
    } else {
      next_move(edit rng, paper)
    }

    if move is :come_in_at(_, _) { continue }
    (expected, saved) = (after_move(paper, move), saved_after(db, number, move))
    expect (saved is none) == (expected is none)
    paper = expected else continue
    db = saved else panic("it was accepted")
    shown = board.get(none, db, "c")
    expect_same(shown, paper)
    seen.add("at {shown.rounds.map(height => Text("{height}")).join(" ")}")
    for line in shown.lines {
      seen.add("|{line.cells.join("|")}| rounds {line.round_cells.join(" ")}")
    }

    for tie in shown.tiebreaks { seen.add(tie.sentence) }
    for call in shown.calls {
      seen.add("{call.forecast.headline} {call.forecast.details.join(" ")}")
    }
  }

  seen.into_list().join("\n")
}

test "the server agrees with a paper card, whoever makes a move" (seed: u32) with scenarios {
  set_time_limit(2m)
  play(() => play_on_server(seed, false))
}

test "the server agrees with a paper jump-off, whoever makes a move" (seed: u32) with scenarios {
  set_time_limit(2m)
  play(() => play_on_server(seed, true))
}

// Fay tries some of everyone's moves.
fn play_on_server(seed: Int, is_close: Bool) {
  (official, fay) = (signed_in("admin"), joined("fay"))
  (id, blank) = new_competition(official, fay)
  fay_id = blank.rows[0].id
  var rng = random.new(seed), corrections = 0
  var paper = if is_close { finish_closely(edit rng, official, id, blank) } else { copy blank }
  for _ in 0..60 {
    move = next_move(edit rng, paper)
    is_hers = move.athlete_who_may_make() == fay_id
    by_fay = rng.chance(if is_hers { 0.7 } else { 0.1 })
    expected = if by_fay and not is_hers { none } else { after_move(paper, move) }
    call = call_for(id, paper, corrections, move)
    answer = if by_fay { refusal(fay, call) } else { refusal(official, call) }
    expect (answer == "") == (expected is not none)
    if expected is some(next) {
      paper = copy next
      if move is :remove(_) { corrections += 1 }
    }

    if rng.chance(0.3) and paper.bar is not none {
      row = copy paper.rows[rng.below(paper.rows.size)]
      turn = next_turn(paper, row.id, corrections)
      if_accepted = paper.bringing_forward(row.id)
      expect (refusal(official, Server.scoring.bring_forward(id, Seen.of(turn))) == "")
        == (if_accepted is not none)
      if if_accepted is some(next) { paper = copy next }
    }

    if rng.chance(0.02) {
      kill()
      start([])
    }

    expect_same(anonymous().send(Server.board.get(id)), paper)
    if paper.sheet() is some(rows) {
      expect sheet_for(fay, id) == rows
    } else {
      expect refusal(fay, Server.sheet.download(id)) != ""
    }
  }

  told = anonymous().send(Server.history.get(id, none)).latest_first.reversed()
  expect told.map(it => it.is_locked) == List.filled_by(told.size, i => paper.is_locked(i))
}

// The last four runs begin where a jump-off is likely.
test "every screen calls whom the paper card calls, whatever is chosen, entered or removed"
    with scenarios, test_tabs {
  set_time_limit(2m)
  play(() => {
    (official, fay) = (signed_in("admin"), joined("fay"))
    (id, blank) = new_competition(official, fay)
    seed = each(0..20)
    var rng = random.new(seed), corrections = 0
    var paper = if seed < 16 { copy blank } else { finish_closely(edit rng, official, id, blank) }
    address = address_of(id)
    devices = ["phone", "tablet"].map(name => official.open_tab(address, browser: name))
    (visitor, fays_phone) = (open_tab(address), fay.open_tab(address))
    for _ in 0..20 {
      waiting = paper.called().filter(row => row != paper.called().first())
      if rng.chance(0.3) and rng.choice(waiting) is some(row) {
        devices[rng.below(2)].click("Let {row.name} jump now")
        paper = paper.bringing_forward(row.id) else panic("they're called")
      } else {
        move = next_move(edit rng, paper)
        next = after_move(paper, move) else continue
        official.send(call_for(id, paper, corrections, move))
        paper = copy next
        if move is :remove(_) { corrections += 1 }
      }

      wait(2s)
      order = paper.called().map(row => row.name)
      for tab in [devices[0], devices[1], visitor, fays_phone] {
        expect call_order(tab) == order
        expect tab.texts(css(".is-called .name")).first() == order.first()
      }

      ahead = order.find("Fay") else continue
      told = ["You're up", "You're next", "2 jumpers before you", "3 jumpers before you"][ahead]
      expect own_message(fays_phone).starts_with(told)
    }
  })
}
