// Draws moves at random, and makes them on the paper card and on the server.
import calls { Seen }
import random { Rng }
import server/scenarios { TestClient, anonymous }
import ../../share/heights { Height, Plan }
import ../card { Event }
import ../competitions { Details, PlanText }
import ../history
import ../jump_off { RoundMark }
import ../jumper
import ../paper { Paper, Row }
import ../passes
import ../scoring { Turn }
import ../start_list
import ../state { UserName }
import ./meet { details, guest }

pub const drawn_names: List<UserName> = ["Fay", "Bo", "Ed", "Ann", "Di", "Cy"]

// Every even height from 1.50 is planned.
pub const drawn_plan: Plan =
  Plan.of(List.filled_by(40, i => Height(150 + 2 * i))) else panic("it rises")

pub type Move =
  | enter(Event)
  | take_back(athlete_id: Text, height: Height)
  | come_in_at(athlete_id: Text, height: Height)
  | remove(position: Int)

// The athlete who may make this move for themselves, if it's one of those.
pub fn Move.athlete_who_may_make(self) -> Str? {
  if self is :enter(:pass(id, _) | :retire(id) | :jump_off(id, _, :retired))
      | :take_back(id, _)
      | :come_in_at(id, _) {
    id
  } else {
    none
  }
}

// Most moves are what would come next at a meeting, so that the bar keeps moving. The rest are for
// anyone, at any time, and many of those have to be refused.
pub fn next_move(edit rng: Rng, paper: Paper) -> Move {
  if paper.has_jump_off() { return next_jump_off_move(edit rng, paper) }
  if paper.allows(:start_jump_off) and rng.chance(0.7) { return :enter(:start_jump_off) }
  bar = paper.bar else 148
  anyone = copy paper.rows[rng.below(paper.rows.size)].id
  planned = drawn_plan[(bar / 2 - 75 + rng.between(-1, 3)).clamp(0, drawn_plan.size - 1)]
  outcome = if rng.chance(0.55) { jumper.Outcome.cleared } else { :missed }
  latest = paper.written.size - 1
  open_passes = paper.written.filter(it => it is :pass(_, height) and height >= bar)
  match rng.below(100) {
    0..=9 => :enter(:attempt(anyone, bar, outcome))
    10..=11 => :enter(:attempt(anyone, planned, outcome))
    12..=19 => :enter(:pass(anyone, planned))
    20..=21 => :come_in_at(anyone, planned)
    22..=23 => :enter(:retire(anyone))
    24..=26 => :enter(:raise(planned))
    27 => :enter(:end)
    28 => :take_back(anyone, planned)
    29..=32 if rng.choice(open_passes) is some(:pass(id, height)) => :take_back(id, height)
    33..=39 if latest >= 0 => :remove(rng.between(0, latest))
    40..=79 if paper.is_over() => :remove(latest)
    else => match paper.called().first() {
      none => :enter(:raise(Height(min(bar + [2, 2, 1, 4][rng.below(4)], 300))))
      some(row) if rng.chance(0.1) => :enter(:pass(row.id, bar))
      some(row) => :enter(:attempt(row.id, bar, outcome))
    }
  }
}

fn next_jump_off_move(edit rng: Rng, paper: Paper) -> Move {
  round = paper.jump_off().heights.size
  anyone = copy paper.rows[rng.below(paper.rows.size)].id
  mark = if rng.chance(0.4) { RoundMark.cleared } else { :missed }
  latest = paper.written.size - 1
  match rng.below(100) {
    0..=7 => :enter(:jump_off(anyone, round, mark))
    8..=10 => :enter(:jump_off(anyone, round + [-1, 1][rng.below(2)], mark))
    11..=16 => :enter(:jump_off(anyone, round, :retired))
    17..=19 => :enter(:end)
    20 => :enter(:start_jump_off)
    21 => :enter(:raise(300))
    22 => :enter(:attempt(anyone, paper.jump_off().heights[round - 1], :cleared))
    23 => :enter(:pass(anyone, 200))
    24 => :come_in_at(anyone, 200)
    25..=26 => :take_back(anyone, 228)
    27..=29 => :remove(rng.between(0, latest))
    30..=41 => :remove(latest - rng.below(4))
    else => match paper.called().first() {
      some(row) => :enter(:jump_off(row.id, round, mark))
      none => :remove(latest)
    }
  }
}

// A whole main competition in which first place is usually shared. Most clear its first height at
// once, and nobody clears another. Some are next to the lowest or the highest that there can be.
pub fn close_finish(edit rng: Rng, blank: Paper) -> List<Event> {
  opening: Height = [50, 150, 150, 295][rng.below(4)]
  var paper = blank.after(:pass(blank.rows[0].id, 228)) else panic("it's planned")
  while not paper.is_over() {
    bar = paper.bar else opening
    event: Event = match (paper.called().first(), rng.below(10)) {
      (none, _) if paper.bar is none => :raise(opening)
      (none, _) => :raise(Height(bar + if bar == opening { rng.between(1, 4) } else { 1 }))
      (some(row), 0..=7) if bar == opening => :attempt(row.id, bar, :cleared)
      (some(row), 0) => :retire(row.id)
      (some(row), 1) if bar < 300 => :pass(row.id, bar)
      (some(row), _) => :attempt(row.id, bar, :missed)
    }

    paper = paper.after(event) else panic("it's the next thing to happen")
  }

  paper.written
}

// Returns none if the move has to be refused.
pub fn after_move(paper: Paper, move: Move) -> Paper? {
  match move {
    :enter(event) => paper.after(event)
    :remove(position) => paper.without(position)
    :take_back(_, _) if paper.has_jump_off() => none
    :take_back(_, height) if paper.is_ended or height <= (paper.bar else 0) => none
    :come_in_at(id, height) => {
      _ = try paper.after(:pass(id, height))
      var next = copy paper
      for lower in Height(50)..height {
        is_offered = drawn_plan.has(Height(lower)) or lower == paper.bar
        if is_offered and next.after(:pass(id, Height(lower))) is some(passed) { next = passed }
      }

      next
    }
    :take_back(id, height) => paper.without(paper.written.find(:pass(id, height)) else -1)
  }
}

// The try that an athlete would take next, if they're called.
pub fn next_turn(paper: Paper, athlete_id: Str, corrections: Int) -> Turn {
  rounds = paper.jump_off().heights
  if rounds.last() is some(height) {
    return Turn { athlete_id, height, number: 1, corrections, round: Int(rounds.size) }
  }

  height = paper.bar else panic("the bar has been set")
  number = 1 + paper.row(athlete_id).cell(height).bytes.count(letter => letter == 'X')
  Turn { athlete_id, height, number, corrections }
}

// The call that the page would make for this move.
pub fn call_for(id: Str, paper: Paper, corrections: Int, move: Move) -> calls.ExportCall<()> {
  match move {
    :enter(:raise(height)) => Server.scoring.raise(id, corrections, height)
    :enter(:attempt(athlete_id, height, outcome)) => {
      number = 1 + paper.row(athlete_id).cell(height).bytes.count(letter => letter == 'X')
      mark = if outcome is :cleared { scoring.Mark.cleared } else { :missed }
      Server.scoring.record(id, Seen.of(Turn { athlete_id, height, number, corrections }), mark)
    }
    :enter(:pass(athlete_id, height)) => Server.passes.pass(id, corrections, athlete_id, height)
    :enter(:retire(athlete_id)) => Server.passes.retire(id, corrections, athlete_id)
    :enter(:end) => Server.scoring.end(id, corrections)
    :enter(:start_jump_off) => Server.scoring.start_jump_off(id, corrections)
    :enter(:jump_off(athlete_id, _, :retired)) => Server.passes.retire(id, corrections, athlete_id)
    :enter(:jump_off(athlete_id, round, mark)) => {
      turn = Turn { ..next_turn(paper, athlete_id, corrections), round }
      Server.scoring.record(id, Seen.of(turn), if mark is :cleared { :cleared } else { :missed })
    }
    :take_back(athlete_id, height) => Server.passes.take_back(id, athlete_id, height)
    :come_in_at(athlete_id, height) => Server.passes.come_in_at(id, corrections, athlete_id, height)
    :remove(position) => {
      oldest_first = anonymous().send(Server.history.get(id, none)).latest_first.reversed()
      Server.scoring.remove(id, oldest_first[position].id)
    }
  }
}

// A competition of four, and its paper. Fay is first in the start order, and has an account.
pub fn new_competition(official: TestClient, fay: TestClient) -> (Text, Paper) {
  id = official.send(Server.competitions.create(Details {
    ..details("Final"),
    heights: PlanText(heights.plan_text(drawn_plan)),
  }))

  fay_id = fay.send(Server.start_list.enter(id, drawn_names[0], ""))
  var paper = Paper { rows: [Row { id: fay_id, name: drawn_names[0] }] }
  for name in drawn_names[1..4] {
    paper.rows.push(Row { id: official.send(Server.start_list.add(id, guest(name))), name })
  }

  (id, paper)
}

pub fn finish_closely(edit rng: Rng, official: TestClient, id: Str, blank: Paper) -> Paper {
  var paper = copy blank
  for event in close_finish(edit rng, blank) {
    official.send(call_for(id, paper, 0, :enter(event)))
    paper = paper.after(event) else panic("it was allowed before")
  }

  paper
}
