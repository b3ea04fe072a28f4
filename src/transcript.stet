// What a list of entries says, read straight off them with no card. The claims on `card.replay` and
// `State.card_of` compare the card with this, so keep it apart from the card's code.
part proofs/transcript

import ../share/heights { Height }
import ./card { Card, Event }
import ./jump_off { JumpOff, RoundMark }
import ./jumper { Attempt, Jumper, has_three_misses_before }
import ./ranking

// The height of the latest raise.
pub spec fn bar(events: [Event]) -> Height? {
  claim (result is none) == events.all(event => event is not :raise(_))
  claim every at, event in events {
    if event is :raise(height) and (every i in at + 1..events.size { events[i] is not :raise(_) }) {
      result == height
    }
  }

  last = try events.last()
  if last is :raise(height) { height } else { bar(events[..events.size - 1]) }
}

spec fn raises(events: [Event]) -> [Height] {
  events.flat_map(event => match event {
    :raise(height) => [height]
    else => []
  })
}

pub spec fn attempts(events: [Event], athlete_id: Str) -> [Attempt] {
  events.flat_map(event => match event {
    :attempt(id, height, outcome) if id == athlete_id => [Attempt { height, outcome }]
    else => []
  })
}

pub spec fn passes(events: [Event], athlete_id: Str) -> [Height] {
  events.flat_map(event => match event {
    :pass(id, height) if id == athlete_id => [height]
    else => []
  })
}

// Where the bar was when the athlete retired.
pub spec fn retired_at(events: [Event], athlete_id: Str) -> Height? {
  last = try events.last()
  earlier = events[..events.size - 1]
  if last is :retire(id) and id == athlete_id {
    bar(earlier)
  } else {
    retired_at(earlier, athlete_id)
  }
}

pub spec fn is_in(events: [Event], athlete_id: Str) -> Bool {
  tries = attempts(events, athlete_id)
  not has_three_misses_before(tries, tries.size) and retired_at(events, athlete_id) is none
}

pub spec fn is_due(events: [Event], athlete_id: Str, height: Height) -> Bool {
  is_in(events, athlete_id)
    and not attempts(events, athlete_id).has(Attempt { height, outcome: :cleared })
    and not passes(events, athlete_id).has(height)
}

spec fn highest_cleared(tries: [Attempt]) -> Height? {
  claim (result is none) == tries.all(it => it.outcome is :missed)
  claim if result is some(best) {
    tries.has(Attempt { height: best, outcome: :cleared })
      and tries.all(it => it.outcome is :missed or it.height <= best)
  }

  last = try tries.last()
  earlier = highest_cleared(tries[..tries.size - 1])
  if last.outcome is :cleared and last.height > (earlier else 0) { last.height } else { earlier }
}

// A lower rank is better. It's none for an athlete who has cleared nothing.
spec fn rank(tries: [Attempt]) -> (Int, Int, Int)? {
  best = try highest_cleared(tries)
  (
    -best,
    tries.count(it => it.outcome is :missed and it.height == best),
    tries.count(it => it.outcome is :missed and it.height <= best),
  )
}

spec fn is_leader(athlete_ids: [Text], events: [Event], athlete_id: Str) -> Bool {
  rank(attempts(events, athlete_id)) is some(own) and every id in athlete_ids {
    rank(attempts(events, id)) is not some(other) or own <= other
  }
}

spec fn is_entered(events: [Event], athlete_id: Str, round: Int, mark: RoundMark) -> Bool {
  any event in events {
    event is :jump_off(id, number, made) and id == athlete_id and number == round and made == mark
  }
}

// Whether the athlete gets a try in this round of a jump-off, once the one before it is finished.
spec fn reaches(athlete_ids: [Text], events: [Event], athlete_id: Str, round: Int) -> Bool {
  if round == 1 {
    return is_leader(athlete_ids, events, athlete_id) and retired_at(events, athlete_id) is none
  }

  is_entered(events, athlete_id, round - 1, :cleared)
    or (is_entered(events, athlete_id, round - 1, :missed)
      and every id in athlete_ids { not is_entered(events, id, round - 1, :cleared) })
}

spec fn is_to_jump(athlete_ids: [Text], events: [Event], athlete_id: Str, round: Int) -> Bool {
  reaches(athlete_ids, events, athlete_id, round)
    and every mark: RoundMark { not is_entered(events, athlete_id, round, mark) }
}

spec fn is_finished(athlete_ids: [Text], events: [Event], round: Int) -> Bool {
  every id in athlete_ids { not is_to_jump(athlete_ids, events, id, round) }
}

spec fn competes(athlete_ids: [Text], events: [Event], athlete_id: Str, round: Int) -> Bool {
  reaches(athlete_ids, events, athlete_id, round)
    and not is_entered(events, athlete_id, round, :retired)
}

// Whether a jump-off is in this round, with at least two athletes left.
pub spec fn is_under_way(athlete_ids: [Text], events: [Event], round: Int) -> Bool {
  events.has(:start_jump_off)
    and (round == 1 or is_finished(athlete_ids, events, round - 1))
    and not is_finished(athlete_ids, events, round)
    and any a in athlete_ids {
      competes(athlete_ids, events, a, round)
        and any b in athlete_ids { b != a and competes(athlete_ids, events, b, round) }
    }
}

spec fn is_tied(athlete_ids: [Text], events: [Event]) -> Bool {
  (every id in athlete_ids { not is_in(events, id) }) and any a in athlete_ids {
    is_leader(athlete_ids, events, a)
      and retired_at(events, a) is none
      and any b in athlete_ids { b != a and is_leader(athlete_ids, events, b) }
  }
}

// Whether the rules of the high jump allow `event` as the next entry.
pub spec fn allows(athlete_ids: [Text], earlier: [Event], event: Event) -> Bool {
  not earlier.has(:end) and match event {
    :raise(height) => (any id in athlete_ids { is_in(earlier, id) })
      and (bar(earlier) is not some(was)
        or (height > was and (every id in athlete_ids { not is_due(earlier, id, was) })))
    :attempt(id, height, _) =>
      athlete_ids.has(id) and bar(earlier) == height and is_due(earlier, id, height)
    :pass(id, height) =>
      athlete_ids.has(id) and height >= (bar(earlier) else 0) and is_due(earlier, id, height)
    :retire(id) => athlete_ids.has(id) and bar(earlier) is not none and is_in(earlier, id)
    :end => bar(earlier) is not none
      and (not earlier.has(:start_jump_off)
        or any round: Int { is_under_way(athlete_ids, earlier, round) })
    :start_jump_off => not earlier.has(:start_jump_off) and is_tied(athlete_ids, earlier)
    :jump_off(id, round, _) => athlete_ids.has(id)
      and is_under_way(athlete_ids, earlier, round)
      and is_to_jump(athlete_ids, earlier, id, round)
  }
}

pub spec fn is_lawful(athlete_ids: [Text], events: [Event]) -> Bool {
  every i in 0..events.size { allows(athlete_ids, events[..i], events[i]) }
}

// Whether a jump-off stops this entry from being removed.
pub spec fn is_locked(athlete_ids: [Text], events: [Event], entered: Event) -> Bool {
  events.has(:start_jump_off) and match entered {
    :raise(_) | :attempt(_, _, _) | :pass(_, _) | :retire(_) => true
    :start_jump_off => any round: Int { has_entry_in(athlete_ids, events, round) }
    :jump_off(_, round, _) => any later: Int {
      later > round and has_entry_in(athlete_ids, events, later)
    }
    :end => false
  }
}

// The end is an entry of the round that it stopped.
spec fn has_entry_in(athlete_ids: [Text], events: [Event], round: Int) -> Bool {
  (events.has(:end) and is_under_way(athlete_ids, events, round)) or any id in athlete_ids {
    any mark: RoundMark { is_entered(events, id, round, mark) }
  }
}

// Whether the card has a line for each of these athletes, and shows just what the entries say.
pub spec fn is_shown_by(card: Card, athlete_ids: [Text], events: [Event]) -> Bool {
  card.bar == bar(events)
    and card.is_ended == events.has(:end)
    and card.jumpers.size == athlete_ids.size
    and (every i, id in athlete_ids { is_line(card.jumpers[i], id, events) })
    and card.raised_to == raises(events)
    and (card.jump_off is not none) == events.has(:start_jump_off)
    and every i, id in athlete_ids {
      every round: Int {
        every mark: RoundMark {
          has_mark(card, i, round, mark) == is_entered(events, id, round, mark)
        }
      }
    }
}

// The mark of a leader who had already retired is left out, since no entry makes it.
spec fn has_mark(card: Card, position: Int, round: Int, mark: RoundMark) -> Bool {
  card.jump_off is some(held)
    and 1 <= round <= held.rounds.size
    and held.rounds[round - 1].cells[position] == :marked(mark)
    and card.jumpers[position].retired_at is none
}

pub spec fn is_line(jumper: Jumper, id: Str, events: [Event]) -> Bool {
  jumper.id == id
    and jumper.attempts == attempts(events, id)
    and jumper.passes == passes(events, id)
    and jumper.retired_at == retired_at(events, id)
}

// A card that shows the entries accepts just what they allow next.
pub proof fn card_agrees(card: Card, athlete_ids: [Text], events: [Event], event: Event) {
  require athlete_ids.all_distinct(id => id) and is_shown_by(card, athlete_ids, events)
  claim (card.after(event) is not none) == allows(athlete_ids, events, event)

  prove every i, id in athlete_ids { card.jumpers[i].is_in() == is_in(events, id) }
  prove every i, id in athlete_ids {
    every height: Height {
      card.jumpers[i].is_due_at(height) == is_due(events, id, height)
    }
  }

  ties_agree(card, athlete_ids, events)
  if card.jump_off is some(held) { rounds_agree(card, held, athlete_ids, events) }
  spec is_agreed = (card.after(event) is not none) == allows(athlete_ids, events, event)
  match event {
    :raise(_) => prove is_agreed
    :attempt(_, _, _) => prove is_agreed
    :pass(_, _) => prove is_agreed
    :retire(_) => prove is_agreed
    :end => prove is_agreed
    :start_jump_off => prove is_agreed
    :jump_off(_, _, _) => prove is_agreed
  }
}
