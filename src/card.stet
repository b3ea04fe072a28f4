// The rules of a high jump. A card is never saved: it's worked out by replaying what was entered,
// so every card that anyone sees has come through `Card.apply`.
import ../share/heights { Height }
import ./jump_off { Cell, JumpOff, Progress, Round, RoundMark }
import ./jumper { Attempt, Jumper, Outcome, has_three_misses_before }
import ./ranking
import ./transcript

pub type Event =
  | raise(height: Height)
  | attempt(athlete_id: Text, height: Height, outcome: Outcome)
  | pass(athlete_id: Text, height: Height)
  | retire(athlete_id: Text)
  | end
  | start_jump_off
  | jump_off(athlete_id: Text, round: Int, mark: RoundMark)  // a try or a retirement in one

pub fn Event.athlete_id(self) -> Str? {
  if self is :attempt(id, _, _) | :pass(id, _) | :retire(id) | :jump_off(id, _, _) {
    id
  } else {
    none
  }
}

pub type Refusal =
  | not_started
  | ended
  | not_entered
  | out
  | retired
  | bar_has_left(Height)
  | bar_has_not_reached(Height)
  | already_cleared(Height)
  | already_passed(Height)
  | bar_must_rise(Height)
  | still_to_jump(Height)
  | nobody_left
  | someone_is_in
  | first_is_not_shared
  | leaders_retired
  | jump_off_has_started
  | no_jump_off
  | jump_off_is_won
  | other_round(Int)
  | not_in_jump_off
  | already_jumped

// A jump-off leaves `jumpers`, `bar` and `raised_to` as the main competition left them.
pub type Card {
  pub readonly jumpers: List<Jumper>,  // in start order
  pub readonly bar: Height? = none,
  pub readonly raised_to: List<Height> = [],  // in the order of the raises
  pub readonly is_ended: Bool = false,
  pub readonly jump_off: JumpOff? = none,
}
  claim every jumper in @jumpers { is_lawful(jumper, @bar) }
  claim if @bar is some(bar) { @raised_to.has(bar) }
  claim every jumper in @jumpers {
    every attempt in jumper.attempts { @raised_to.has(attempt.height) }
  }

  claim if @jump_off is some(held) and @is_ended { not held.is_won() }
  claim if @jump_off is some(held) { opens_jump_off(held.rounds[0], @jumpers, @raised_to) }

// Whether the main competition is over, and this round is for just those who shared first in it.
spec fn opens_jump_off(first: Round, jumpers: [Jumper], raised_to: [Height]) -> Bool {
  first.cells.size == jumpers.size and every i, jumper in jumpers {
    not jumper.is_in()
      and if ranking.leads(jumpers, i) {
        first.cells[i] is not :absent
          and (jumper.retired_at is none or first.cells[i] is :marked(:retired))
          and raised_to.first_where(it => it > (ranking.score(jumper.attempts)?.best else 0))
            == first.height
      } else {
        first.cells[i] is :absent
      }
  }
}

spec fn is_lawful(jumper: Jumper, bar: Height?) -> Bool {
  attempts = jumper.attempts

  // Nobody has jumped above the bar, or after three misses in a row.
  (every attempt in attempts { bar is some(height) and attempt.height <= height })
    and (every i in 0..attempts.size { not has_three_misses_before(attempts, i) })
    // Nobody has gone back to a lower height, or jumped again at one that they'd cleared.
    and (every later in 0..attempts.size {
      every earlier in 0..later {
        attempts[earlier].height < attempts[later].height
          or (attempts[earlier].height == attempts[later].height
            and attempts[earlier].outcome is :missed)
      }
    })
}

pub fn Card.new(athlete_ids: [Text]) -> Card {
  Card { jumpers: athlete_ids.map(id => Jumper { id }) }
}

// Fails if any event wasn't allowed when its turn came.
pub fn replay(athlete_ids: [Text], events: [Event]) -> Card {
  proved require athlete_ids.all_distinct(id => id)
  claim succeeds == transcript.is_lawful(athlete_ids, events)
  claim if succeeds { transcript.is_shown_by(result, athlete_ids, events) }

  var card = Card(athlete_ids)
  for done, event in events {
    invariant transcript.is_shown_by(card, athlete_ids, events[..done])
    invariant transcript.is_lawful(athlete_ids, events[..done])

    proof transcript.card_agrees(card, athlete_ids, events[..done], event)
    spec was = card
    card.apply(event)
    proof transcript.entry_is_shown(was, card, athlete_ids, events[..done], events[..done + 1])
  }

  card
}

pub fn Card.jumper(self, athlete_id: Str) -> Jumper? {
  @jumpers.first_where(jumper => jumper.id == athlete_id)
}

// The bar's height, and then the planned ones above it.
pub fn Card.heights_ahead(self, plan: [Height]) -> List<Height> {
  bar = @bar else return plan.list()
  [bar] + plan.filter(height => height > bar)
}

// Where the bar stands, which in a jump-off is at its round's height.
pub fn Card.bar_now(self) -> Height? {
  if @jump_off is some(held) { held.latest().height } else { @bar }
}

// The jump-off's rounds so far, or none of them if there isn't one.
pub fn Card.rounds(self) -> [Round] {
  if @jump_off is some(held) { held.rounds } else { [] }
}

// The number of the jump-off's latest round, or none if there's no jump-off.
pub fn Card.round_number(self) -> Int? {
  if @jump_off is some(held) { Int(held.round_number()) } else { none }
}

// Returns none for an athlete who isn't in a jump-off.
pub fn Card.progress(self, position: Size) -> Progress? {
  if @jump_off is some(held) { held.progress(position) } else { none }
}

pub fn Card.is_over(self) -> Bool {
  claim if @jump_off is some(held) {
    result == (@is_ended or not jump_off.has_two_left(held.rounds[held.rounds.size - 1]))
  }

  if @jump_off is some(held) { return @is_ended or held.is_won() }
  @is_ended or (@bar is not none and not @jumpers.any(jumper => jumper.is_in()))
}

pub type Stage = upcoming | live | finished

pub fn Card.stage(self) -> Stage {
  if @bar is none { :upcoming } else if @is_over() { :finished } else { :live }
}

pub fn Card.apply(edit self, event: Event) {
  claim if fails { identical(self, old self) }
  claim if old @is_ended { fails }

  // Exactly when each kind of event is accepted.
  claim if event is :raise(height) and not old @is_ended {
    succeeds
      == (old @jumpers.any(jumper => jumper.is_in())
        and (old @bar is not some(bar)
          or (height > bar and not old @jumpers.any(jumper => jumper.is_due_at(bar)))))
  }

  claim if event is :attempt(id, height, _) and not old @is_ended {
    succeeds
      == (old @bar == height and (old self).jumper(id) is some(jumper) and jumper.is_due_at(height))
  }

  claim if event is :pass(id, height) and not old @is_ended {
    succeeds
      == (height >= (old @bar else 0)
        and (old self).jumper(id) is some(jumper)
        and jumper.is_due_at(height))
  }

  claim if event is :retire(id) and not old @is_ended {
    succeeds == (old @bar is not none and (old self).jumper(id) is some(jumper) and jumper.is_in())
  }

  claim if event is :end and not old @is_ended {
    succeeds == (old @bar is not none and not (old @jump_off is some(held) and held.is_won()))
  }

  claim if event is :start_jump_off and not old @is_ended {
    succeeds == (old @jump_off is none and is_tied(old @jumpers))
  }

  claim if event is :jump_off(id, round, _) and not old @is_ended {
    succeeds
      == (old @jump_off is some(held)
        and round == held.rounds.size
        and (old @jumpers).find_where(it => it.id == id) is some(position)
        and held.is_due(position))
  }

  // Exactly what an accepted one writes.
  claim if succeeds {
    @bar == (if event is :raise(height) { some(height) } else { old @bar })
      and @is_ended == (event is :end)
  }

  claim if succeeds {
    @raised_to == (if event is :raise(height) { old @raised_to + [height] } else { old @raised_to })
  }

  claim if succeeds { is_written_in_jump_off(old self, event, @jump_off) }
  claim @jumpers.size == old @jumpers.size
  claim if succeeds {
    every i, jumper in old @jumpers {
      if (old @jumpers).find_where(it => it.id == event.athlete_id()) == i {
        is_marked(jumper, event, old @bar, @jumpers[i])
      } else {
        identical(@jumpers[i], jumper)
      }
    }
  }

  if @is_ended { fail Refusal.ended }
  if @jump_off is not none and event is not :jump_off(_, _, _) | :end {
    fail Refusal.jump_off_has_started
  }

  match event {
    :raise(height) => @raise(height)
    :attempt(athlete_id, height, outcome) =>
      @attempt(@find(athlete_id), Attempt { height, outcome })
    :pass(athlete_id, height) => @pass(@find(athlete_id), height)
    :retire(athlete_id) => @retire(@find(athlete_id))
    :end => @end()
    :start_jump_off => @start_jump_off()
    :jump_off(athlete_id, round, mark) => @mark_round(@find(athlete_id), round, mark)
  }
}

// Whether nobody is still in, and first place is shared by someone who hasn't retired.
pub spec fn is_tied(jumpers: [Jumper]) -> Bool {
  (every jumper in jumpers { not jumper.is_in() }) and any a, jumper in jumpers {
    ranking.leads(jumpers, a)
      and jumper.retired_at is none
      and any b in 0..jumpers.size { b != a and ranking.leads(jumpers, b) }
  }
}

// Whether `now` is the jump-off of the card `was`, with this event's mark and no other change.
spec fn is_written_in_jump_off(was: Card, event: Event, now: JumpOff?) -> Bool {
  match event {
    :start_jump_off => now is some(held)
      and held.rounds.size == 1
      and every i, cell in held.rounds[0].cells {
        cell is not :marked(_) or was.jumpers[i].retired_at is not none
      }
    :jump_off(id, _, mark) => was.jump_off is some(earlier)
      and now is some(later)
      and was.jumpers.find_where(it => it.id == id) is some(position)
      and jump_off.is_marked(earlier, position, mark, later)
    else => identical(now, was.jump_off)
  }
}

// Whether `now` is the line `was`, with this event's mark and no other change.
spec fn is_marked(was: Jumper, event: Event, bar: Height?, now: Jumper) -> Bool {
  match event {
    :attempt(_, height, outcome) => now.attempts == was.attempts + [Attempt { height, outcome }]
      and now == Jumper { ..was, attempts: now.attempts }
    :pass(_, height) => now.passes == was.passes + [height]
      and now == Jumper { ..was, passes: now.passes }
    :retire(_) => now == Jumper { ..was, retired_at: bar }
    :raise(_) | :end | :start_jump_off | :jump_off(_, _, _) => now == was
  }
}

// The card as it would be after this event, or none if that isn't allowed.
pub fn Card.after(self, event: Event) -> Card? {
  var trial = copy self
  trial.apply(event) catch _ { return none }
  trial
}

// Whether a jump-off stops this entry of the card from being removed.
pub fn Card.locks(self, entered: Event) -> Bool {
  last_entered = @last_entered_round() else return false
  match entered {
    :raise(_) | :attempt(_, _, _) | :pass(_, _) | :retire(_) => true
    :start_jump_off => last_entered > 0
    :jump_off(_, round, _) => last_entered > round
    :end => false
  }
}

// The latest round to have an entry, which is 0 while a jump-off has only its start. The end is an
// entry of the round that it stopped, and a retirement from before the start isn't one.
pub fn Card.last_entered_round(self) -> Int? {
  held = try @jump_off
  if @is_ended { return Int(held.round_number()) }
  for position, cell in held.latest().cells {
    if cell is :marked(_) and @jumpers[position].retired_at is none {
      return Int(held.round_number())
    }
  }

  Int(held.round_number()) - 1
}

fn Card.find(self, athlete_id: Str) -> Size {
  @jumpers.find_where(jumper => jumper.id == athlete_id) else fail Refusal.not_entered
}

fn Card.raise(edit self, height: Height) {
  if not @jumpers.any(jumper => jumper.is_in()) { fail Refusal.nobody_left }
  if @bar is some(bar) {
    if height <= bar { fail Refusal.bar_must_rise(bar) }
    if @jumpers.any(jumper => jumper.is_due_at(bar)) { fail Refusal.still_to_jump(bar) }
  }

  @bar = height
  @raised_to.push(height)
}

fn Card.attempt(edit self, position: Size, attempt: Attempt) {
  require position < @jumpers.size

  bar = @bar else fail Refusal.not_started
  if attempt.height > bar { fail Refusal.bar_has_not_reached(attempt.height) }
  @check_is_open(@jumpers[position], attempt.height)
  @jumpers[position].attempts.push(attempt)
}

fn Card.pass(edit self, position: Size, height: Height) {
  require position < @jumpers.size
  claim if succeeds { not @jumpers[position].is_due_at(height) }

  @check_is_open(@jumpers[position], height)
  @jumpers[position].passes.push(height)
}

fn Card.retire(edit self, position: Size) {
  bar = @bar else fail Refusal.not_started
  check_is_in(@jumpers[position])
  @jumpers[position].retired_at = bar
}

fn Card.end(edit self) {
  if @bar is none { fail Refusal.not_started }
  if @jump_off is some(held) and held.is_won() { fail Refusal.jump_off_is_won }
  @is_ended = true
}

fn Card.start_jump_off(edit self) {
  require not @is_ended
  claim succeeds == is_tied(old @jumpers)
  claim never panics

  if @jumpers.any(jumper => jumper.is_in()) { fail Refusal.someone_is_in }
  places = ranking.main_places(self)
  is_shared = places.find_where(it => it == 1) != places.find_last_where(it => it == 1)
  if not is_shared { fail Refusal.first_is_not_shared }

  cells = List.filled_by(@jumpers.size, i => first_cell(@jumpers[i], places[i]))
  prove every i, jumper in @jumpers {
    (cells[i] is :due) == (ranking.leads(@jumpers, i) and jumper.retired_at is none)
  }

  leader = cells.find(:due) else fail Refusal.leaders_retired
  best = ranking.score(@jumpers[leader].attempts)?.best else panic("a leader has a height")
  proof went_out_above_best(@jumpers[leader], @bar, best)
  height = @raised_to.first_where(it => it > best) else panic("they went out above their best")
  @jump_off = JumpOff(Round { height, cells })
}

proof fn went_out_above_best(jumper: Jumper, bar: Height?, best: Height) {
  require is_lawful(jumper, bar) and jumper.is_out() and jumper.has_cleared(best)
  claim jumper.attempts[jumper.attempts.size - 1].height > best
}

fn first_cell(jumper: Jumper, place: Int?) -> Cell {
  if place != 1 { :absent } else if jumper.retired_at is none { :due } else { :marked(:retired) }
}

fn Card.mark_round(edit self, position: Size, round: Int, mark: RoundMark) {
  require not @is_ended

  edit held = @jump_off else fail Refusal.no_jump_off
  if held.is_won() { fail Refusal.jump_off_is_won }
  if round != held.round_number() { fail Refusal.other_round(round) }
  match held.latest().cells[position] {
    :due => held.mark(position, mark)
    :absent => fail Refusal.not_in_jump_off
    :marked(:retired) => fail Refusal.retired
    :marked(_) => fail Refusal.already_jumped
  }
}

// Fails unless the athlete could still jump at this height.
fn Card.check_is_open(self, jumper: Jumper, height: Height) {
  if @bar is some(bar) and height < bar { fail Refusal.bar_has_left(height) }
  check_is_in(jumper)
  if jumper.has_cleared(height) { fail Refusal.already_cleared(height) }
  if jumper.passes.has(height) { fail Refusal.already_passed(height) }
}

fn check_is_in(jumper: Jumper) {
  if jumper.is_out() { fail Refusal.out }
  if jumper.retired_at is not none { fail Refusal.retired }
}

// Those who are still to jump at the bar's height or in the jump-off's round, in the order that
// they're called. In the main competition everyone has a first try before anyone has a second,
// whatever misses they carry from lower heights. A jump-off goes in start order. If this changes,
// so must `calls_after` in site/src/call_watch.stet, by which the page foresees the next call.
pub fn Card.call_order(self) -> List<Jumper> {
  claim if @jump_off is some(held) and not @is_ended {
    is_called_in(held, @jumpers, result)
  } else if @bar is some(bar) and not @is_ended {
    is_permutation(result, @jumpers.filter(jumper => jumper.is_due_at(bar)))
      and (every i in 1..result.size { result[i - 1].misses_at(bar) <= result[i].misses_at(bar) })
  } else {
    result.is_empty()
  }

  // Those with as many misses go in start order.
  claim if @bar is some(bar) and not @is_ended and @jump_off is none {
    every j in 0..result.size {
      every i in 0..j {
        result[i].misses_at(bar) < result[j].misses_at(bar)
          or appears_before(@jumpers.filter(it => it.is_due_at(bar)), result[i], result[j])
      }
    }
  }

  if @is_ended { return [] }
  if @jump_off is some(held) { return due_in(held, @jumpers) }
  bar = @bar else return []
  var due = @jumpers.filter(jumper => jumper.is_due_at(bar))
  due.sort_by(jumper => jumper.misses_at(bar))
  due
}

// Whether these are just the athletes who are still to jump in the round, in start order.
spec fn is_called_in(held: JumpOff, jumpers: [Jumper], called: [Jumper]) -> Bool {
  due = range_list(0, jumpers.size).filter(position => held.is_due(position))
  identical(called, due.map(position => jumpers[position]))
}

fn due_in(held: JumpOff, jumpers: [Jumper]) -> List<Jumper> {
  require held.latest().cells.size == jumpers.size
  claim is_called_in(held, jumpers, result)

  var due = List<Jumper>()
  for position, jumper in jumpers {
    invariant identical(
      due,
      range_list(0, position).filter(it => held.is_due(it)).map(it => jumpers[it]),
    )

    if held.is_due(position) { due.push(jumper) }
  }

  due
}

// The same athletes, with the one whom the official has brought forward at the front.
pub fn Card.call_order_from(self, brought_forward: Text?) -> List<Jumper> {
  spec usual = @call_order()
  claim is_permutation(result, usual)
  claim if usual.any(it => it.id == brought_forward) { result[0].id == brought_forward }

  // The others keep their order.
  claim every j in 0..result.size {
    every i in 0..j {
      result[i].id == brought_forward or appears_before(usual, result[i], result[j])
    }
  }

  var order = @call_order()
  order.sort_by(jumper => jumper.id != brought_forward)
  order
}
