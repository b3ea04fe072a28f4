// The rules of a high jump. A card is never saved: it's worked out by replaying what was entered,
// so every card that anyone sees has come through `Card.apply`.
import ../share/heights { Height }
import ./jump_off { Cell, JumpOff, Progress, Round, RoundMark }
import ./jumper { Attempt, Jumper, Outcome, has_three_misses_before }
import ./ranking
import ./transcript

pub type Event =
  | raise(height: Height)
  | attempt(athlete_id: Text, height: Height, outcome: Outcome)
  | pass(athlete_id: Text, height: Height)
  | retire(athlete_id: Text)
  | end
  | start_jump_off
  | jump_off(athlete_id: Text, round: Int, mark: RoundMark)  // a try or a retirement in one

pub fn Event.athlete_id(self) -> Str? {
  if self is :attempt(id, _, _) | :pass(id, _) | :retire(id) | :jump_off(id, _, _) {
    id
  } else {
    none
  }
}

pub type Refusal =
  | not_started
  | ended
  | not_entered
  | out
  | retired
  | bar_has_left(Height)
  | bar_has_not_reached(Height)
  | already_cleared(Height)
  | already_passed(Height)
  | bar_must_rise(Height)
  | still_to_jump(Height)
  | nobody_left
  | someone_is_in
  | first_is_not_shared
  | leaders_retired
  | jump_off_has_started
  | no_jump_off
  | jump_off_is_won
  | other_round(Int)
  | not_in_jump_off
  | already_jumped

// A jump-off leaves `jumpers`, `bar` and `raised_to` as the main competition left them.
pub type Card {
  pub readonly jumpers: List<Jumper>,  // in start order
  pub readonly bar: Height? = none,
  pub readonly raised_to: List<Height> = [],  // in the order of the raises
  pub readonly is_ended: Bool = false,
  pub readonly jump_off: JumpOff? = none,
}
  claim every jumper in @jumpers { is_lawful(jumper, @bar) }

spec fn is_lawful(jumper: Jumper, bar: Height?) -> Bool {
  attempts = jumper.attempts

  // Nobody has jumped above the bar, or after three misses in a row.
  (every attempt in attempts { bar is some(height) and attempt.height <= height })
    and (every i in 0..attempts.size { not has_three_misses_before(attempts, i) })
    // Nobody has gone back to a lower height, or jumped again at one that they'd cleared.
    and (every later in 0..attempts.size {
      every earlier in 0..later {
        attempts[earlier].height < attempts[later].height
          or (attempts[earlier].height == attempts[later].height
            and attempts[earlier].outcome is :missed)
      }
    })
}

pub fn Card.new(athlete_ids: [Text]) -> Card {
  Card { jumpers: athlete_ids.map(id => Jumper { id }) }
}

// Fails if any event wasn't allowed when its turn came.
pub fn replay(athlete_ids: [Text], events: [Event]) -> Card {
  proved require athlete_ids.all_distinct(id => id)
  claim succeeds == transcript.is_lawful(athlete_ids, events)
  claim if succeeds { transcript.is_shown_by(result, athlete_ids, events) }

  var card = Card(athlete_ids)
  for done, event in events {
    invariant transcript.is_shown_by(card, athlete_ids, events[..done])
    invariant transcript.is_lawful(athlete_ids, events[..done])

    card.apply(event)
  }

  card
}

pub fn Card.jumper(self, athlete_id: Str) -> Jumper? {
  @jumpers.first_where(jumper => jumper.id == athlete_id)
}

// The bar's height, and then the planned ones above it.
pub fn Card.heights_ahead(self, plan: [Height]) -> List<Height> {
  bar = @bar else return plan.list()
  [bar] + plan.filter(height => height > bar)
}

// Where the bar stands, which in a jump-off is at its round's height.
pub fn Card.bar_now(self) -> Height? {
  if @jump_off is some(jump_off) { jump_off.latest().height } else { @bar }
}

// The jump-off's rounds so far, or none of them if there isn't one.
pub fn Card.rounds(self) -> [Round] {
  if @jump_off is some(jump_off) { jump_off.rounds } else { [] }
}

// The jump-off's round, if there is one.
pub fn Card.round(self) -> Int? {
  if @jump_off is some(jump_off) { Int(jump_off.round()) } else { none }
}

// Returns none for an athlete who isn't in a jump-off.
pub fn Card.progress(self, position: Size) -> Progress? {
  if @jump_off is some(jump_off) { jump_off.progress(position) } else { none }
}

pub fn Card.is_over(self) -> Bool {
  if @jump_off is some(jump_off) { return @is_ended or jump_off.is_won() }
  @is_ended or (@bar is not none and not @jumpers.any(jumper => jumper.is_in()))
}

pub type Stage = upcoming | live | finished

pub fn Card.stage(self) -> Stage {
  if @bar is none { :upcoming } else if @is_over() { :finished } else { :live }
}

pub fn Card.apply(edit self, event: Event) {
  claim if fails { identical(self, old self) }
  claim if old @is_ended { fails }
  claim if event is :pass(_, height) and old @bar is some(bar) and height < bar { fails }

  // Exactly when each kind of event is accepted.
  claim if event is :raise(height) and not old @is_ended {
    succeeds
      == (old @jumpers.any(jumper => jumper.is_in())
        and (old @bar is not some(bar)
          or (height > bar and not old @jumpers.any(jumper => jumper.is_due_at(bar)))))
  }

  claim if event is :attempt(id, height, _) and not old @is_ended {
    succeeds
      == (old @bar == height and (old self).jumper(id) is some(jumper) and jumper.is_due_at(height))
  }

  claim if event is :pass(id, height) and not old @is_ended {
    succeeds
      == (height >= (old @bar else 0)
        and (old self).jumper(id) is some(jumper)
        and jumper.is_due_at(height))
  }

  claim if event is :retire(id) and not old @is_ended {
    succeeds == (old @bar is not none and (old self).jumper(id) is some(jumper) and jumper.is_in())
  }

  claim if event is :end and not old @is_ended { succeeds == (old @bar is not none) }

  // Exactly what an accepted one writes.
  claim if succeeds {
    @bar == (if event is :raise(height) { some(height) } else { old @bar })
      and @is_ended == (event is :end)
  }

  claim @jumpers.size == old @jumpers.size
  claim if succeeds {
    every i, jumper in old @jumpers {
      if (old @jumpers).find_where(it => it.id == event.athlete_id()) == i {
        is_marked(jumper, event, old @bar, @jumpers[i])
      } else {
        identical(@jumpers[i], jumper)
      }
    }
  }

  // The bar never comes down, and never leaves behind someone who could still have jumped at it.
  claim @bar == old @bar
    or (event is :raise(height) and @bar == height and height > (old @bar else 0))
  claim if old @bar is some(bar) and @bar != bar {
    every jumper in @jumpers { not jumper.is_due_at(bar) }
  }

  // Nobody gains or loses a try by a pass, or by an event that's about someone else.
  claim if event is not :attempt(_, _, _) {
    every i, jumper in old @jumpers { @jumpers[i].attempts == jumper.attempts }
  }

  claim every i, jumper in old @jumpers {
    jumper.id == event.athlete_id() or identical(@jumpers[i], jumper)
  }

  if @is_ended { fail Refusal.ended }
  if @jump_off is not none and event is not :jump_off(_, _, _) | :end {
    fail Refusal.jump_off_has_started
  }

  match event {
    :raise(height) => @raise(height)
    :attempt(athlete_id, height, outcome) =>
      @attempt(@find(athlete_id), Attempt { height, outcome })
    :pass(athlete_id, height) => @pass(@find(athlete_id), height)
    :retire(athlete_id) => @retire(@find(athlete_id))
    :end => @end()
    :start_jump_off => @start_jump_off()
    :jump_off(athlete_id, round, mark) => @mark_round(@find(athlete_id), round, mark)
  }
}

// Whether `now` is the line `was`, with this event's mark and no other change.
spec fn is_marked(was: Jumper, event: Event, bar: Height?, now: Jumper) -> Bool {
  match event {
    :attempt(_, height, outcome) => now.attempts == was.attempts + [Attempt { height, outcome }]
      and now == Jumper { ..was, attempts: now.attempts }
    :pass(_, height) => now.passes == was.passes + [height]
      and now == Jumper { ..was, passes: now.passes }
    :retire(_) => now == Jumper { ..was, retired_at: bar }
    :raise(_) | :end | :start_jump_off | :jump_off(_, _, _) => now == was
  }
}

// The card as it would be after this event, or none if that isn't allowed.
pub fn Card.after(self, event: Event) -> Card? {
  var trial = copy self
  trial.apply(event) catch _ { return none }
  trial
}

// Whether a jump-off stops this entry of the card from being removed.
pub fn Card.locks(self, entered: Event) -> Bool {
  jump_off = @jump_off else return false

  // The end is an entry of the round that it stopped. A retirement from before the start isn't one.
  var has_entry = @is_ended
  for position, cell in jump_off.latest().cells {
    if cell is :marked(_) and @jumpers[position].retired_at is none { has_entry = true }
  }

  last_entered = if has_entry { jump_off.round() } else { jump_off.round() - 1 }
  match entered {
    :raise(_) | :attempt(_, _, _) | :pass(_, _) | :retire(_) => true
    :start_jump_off => last_entered > 0
    :jump_off(_, round, _) => last_entered > round
    :end => false
  }
}

fn Card.find(self, athlete_id: Str) -> Size {
  @jumpers.find_where(jumper => jumper.id == athlete_id) else fail Refusal.not_entered
}

fn Card.raise(edit self, height: Height) {
  if not @jumpers.any(jumper => jumper.is_in()) { fail Refusal.nobody_left }
  if @bar is some(bar) {
    if height <= bar { fail Refusal.bar_must_rise(bar) }
    if @jumpers.any(jumper => jumper.is_due_at(bar)) { fail Refusal.still_to_jump(bar) }
  }

  @bar = height
  @raised_to.push(height)
}

fn Card.attempt(edit self, position: Size, attempt: Attempt) {
  require position < @jumpers.size

  bar = @bar else fail Refusal.not_started
  if attempt.height > bar { fail Refusal.bar_has_not_reached(attempt.height) }
  @check_is_open(@jumpers[position], attempt.height)
  @jumpers[position].attempts.push(attempt)
}

fn Card.pass(edit self, position: Size, height: Height) {
  require position < @jumpers.size
  claim if succeeds { not @jumpers[position].is_due_at(height) }

  @check_is_open(@jumpers[position], height)
  @jumpers[position].passes.push(height)
}

fn Card.retire(edit self, position: Size) {
  bar = @bar else fail Refusal.not_started
  check_is_in(@jumpers[position])
  @jumpers[position].retired_at = bar
}

fn Card.end(edit self) {
  if @bar is none { fail Refusal.not_started }
  if @jump_off is some(jump_off) and jump_off.is_won() { fail Refusal.jump_off_is_won }
  @is_ended = true
}

fn Card.start_jump_off(edit self) {
  if @jumpers.any(jumper => jumper.is_in()) { fail Refusal.someone_is_in }
  places = ranking.main_places(self)
  if places.count(place => place == 1) < 2 { fail Refusal.first_is_not_shared }
  cells = List.filled_by(@jumpers.size, i => first_cell(@jumpers[i], places[i]))
  leader = cells.find(:due) else fail Refusal.leaders_retired
  best = ranking.score(@jumpers[leader].attempts)?.best else panic("a leader has a height")
  height = @raised_to.first_where(it => it > best) else panic("they went out above their best")
  @jump_off = JumpOff(Round { height, cells })
}

fn first_cell(jumper: Jumper, place: Int?) -> Cell {
  if place != 1 { :absent } else if jumper.retired_at is none { :due } else { :marked(:retired) }
}

fn Card.mark_round(edit self, position: Size, round: Int, mark: RoundMark) {
  edit jump_off = @jump_off else fail Refusal.no_jump_off
  if jump_off.is_won() { fail Refusal.jump_off_is_won }
  if round != jump_off.round() { fail Refusal.other_round(round) }
  match jump_off.latest().cells[position] {
    :due => jump_off.mark(position, mark)
    :absent => fail Refusal.not_in_jump_off
    :marked(:retired) => fail Refusal.retired
    :marked(_) => fail Refusal.already_jumped
  }
}

// Fails unless the athlete could still jump at this height.
fn Card.check_is_open(self, jumper: Jumper, height: Height) {
  if @bar is some(bar) and height < bar { fail Refusal.bar_has_left(height) }
  check_is_in(jumper)
  if jumper.has_cleared(height) { fail Refusal.already_cleared(height) }
  if jumper.passes.has(height) { fail Refusal.already_passed(height) }
}

fn check_is_in(jumper: Jumper) {
  if jumper.is_out() { fail Refusal.out }
  if jumper.retired_at is not none { fail Refusal.retired }
}

// Those who are still to jump at this height, in the order that they're called. Everyone has a
// first try before anyone has a second, whatever misses they carry from lower heights.
pub fn Card.call_order(self) -> List<Jumper> {
  claim if @bar is some(bar) and not @is_ended {
    is_permutation(result, @jumpers.filter(jumper => jumper.is_due_at(bar)))
      and (every i in 1..result.size { result[i - 1].misses_at(bar) <= result[i].misses_at(bar) })
  } else {
    result.is_empty()
  }

  // Within a round, they go in start order.
  claim if @bar is some(bar) and not @is_ended {
    every j in 0..result.size {
      every i in 0..j {
        result[i].misses_at(bar) < result[j].misses_at(bar)
          or appears_before(@jumpers.filter(it => it.is_due_at(bar)), result[i], result[j])
      }
    }
  }

  bar = @bar else return []
  if @is_ended { return [] }
  if @jump_off is some(jump_off) { return due_in(jump_off, @jumpers) }
  var due = @jumpers.filter(jumper => jumper.is_due_at(bar))
  due.sort_by(jumper => jumper.misses_at(bar))
  due
}

fn due_in(jump_off: JumpOff, jumpers: [Jumper]) -> List<Jumper> {
  var due = List<Jumper>()
  for position, jumper in jumpers {
    if jump_off.is_due(position) { due.push(jumper) }
  }

  due
}

// The same athletes, with the one whom the official has brought forward at the front.
pub fn Card.call_order_from(self, brought_forward: Text?) -> List<Jumper> {
  spec usual = @call_order()
  claim is_permutation(result, usual)
  claim if usual.any(it => it.id == brought_forward) { result[0].id == brought_forward }

  // The others keep their order.
  claim every j in 0..result.size {
    every i in 0..j {
      result[i].id == brought_forward or appears_before(usual, result[i], result[j])
    }
  }

  var order = @call_order()
  order.sort_by(jumper => jumper.id != brought_forward)
  order
}
