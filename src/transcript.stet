// What a list of entries says, read straight off them with no card. The claims on `card.replay` and
// `State.card_of` compare the card with this, so keep it apart from the card's code.
import ../share/heights { Height }
import ./card { Card, Event }
import ./jumper { Attempt, Jumper, has_three_misses_before }

// The height of the latest raise.
pub spec fn bar(events: [Event]) -> Height? {
  claim (result is none) == events.all(event => event is not :raise(_))
  claim every at, event in events {
    if event is :raise(height) and (every i in at + 1..events.size { events[i] is not :raise(_) }) {
      result == height
    }
  }

  last = try events.last()
  if last is :raise(height) { height } else { bar(events[..events.size - 1]) }
}

pub spec fn attempts(events: [Event], athlete_id: Str) -> [Attempt] {
  events.flat_map(event => match event {
    :attempt(id, height, outcome) if id == athlete_id => [Attempt { height, outcome }]
    else => []
  })
}

pub spec fn passes(events: [Event], athlete_id: Str) -> [Height] {
  events.flat_map(event => match event {
    :pass(id, height) if id == athlete_id => [height]
    else => []
  })
}

// Where the bar was when the athlete retired.
pub spec fn retired_at(events: [Event], athlete_id: Str) -> Height? {
  last = try events.last()
  earlier = events[..events.size - 1]
  if last is :retire(id) and id == athlete_id {
    bar(earlier)
  } else {
    retired_at(earlier, athlete_id)
  }
}

pub spec fn is_in(events: [Event], athlete_id: Str) -> Bool {
  tries = attempts(events, athlete_id)
  not has_three_misses_before(tries, tries.size) and retired_at(events, athlete_id) is none
}

pub spec fn is_due(events: [Event], athlete_id: Str, height: Height) -> Bool {
  is_in(events, athlete_id)
    and not attempts(events, athlete_id).has(Attempt { height, outcome: :cleared })
    and not passes(events, athlete_id).has(height)
}

// Whether the rules of the high jump allow `event` as the next entry.
pub spec fn allows(athlete_ids: [Text], earlier: [Event], event: Event) -> Bool {
  not earlier.has(:end) and match event {
    :raise(height) => (any id in athlete_ids { is_in(earlier, id) })
      and (bar(earlier) is not some(was)
        or (height > was and (every id in athlete_ids { not is_due(earlier, id, was) })))
    :attempt(id, height, _) =>
      athlete_ids.has(id) and bar(earlier) == height and is_due(earlier, id, height)
    :pass(id, height) =>
      athlete_ids.has(id) and height >= (bar(earlier) else 0) and is_due(earlier, id, height)
    :retire(id) => athlete_ids.has(id) and bar(earlier) is not none and is_in(earlier, id)
    :end => bar(earlier) is not none
    :start_jump_off | :jump_off(_, _, _) => false
  }
}

pub spec fn is_lawful(athlete_ids: [Text], events: [Event]) -> Bool {
  every i in 0..events.size { allows(athlete_ids, events[..i], events[i]) }
}

// Whether the card has a line for each of these athletes, and shows just what the entries say.
pub spec fn is_shown_by(card: Card, athlete_ids: [Text], events: [Event]) -> Bool {
  card.bar == bar(events)
    and card.is_ended == events.has(:end)
    and card.jumpers.size == athlete_ids.size
    and every i, id in athlete_ids { is_line(card.jumpers[i], id, events) }
}

pub spec fn is_line(jumper: Jumper, id: Str, events: [Event]) -> Bool {
  jumper.id == id
    and jumper.attempts == attempts(events, id)
    and jumper.passes == passes(events, id)
    and jumper.retired_at == retired_at(events, id)
}

// A card that shows the entries accepts just what they allow next.
pub proof fn card_agrees(card: Card, athlete_ids: [Text], events: [Event], event: Event) {
  require is_shown_by(card, athlete_ids, events)
  claim (card.after(event) is not none) == allows(athlete_ids, events, event)

  prove every i, id in athlete_ids { card.jumpers[i].is_in() == is_in(events, id) }
  prove every i, id in athlete_ids {
    every height: Height {
      card.jumpers[i].is_due_at(height) == is_due(events, id, height)
    }
  }
}
