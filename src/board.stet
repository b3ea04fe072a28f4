// All that a competition's screen shows. It's public, so it has no account ids or email addresses.
import time
import server/backend { User }
import ../share/heights { Height }
import ./access { Viewer }
import ./account
import ./card { Card, Event, Stage }
import ./forecast { Forecast }
import ./lines { Line }
import ./scoring { Turn }
import ./standings { Names, Tiebreak }
import ./state { Starter, State }
import ./transcript

// An athlete who is still to jump at this height, and what depends on their next try.
pub data Call { turn: Turn, name: Text, club: Text, tries_left: Int, forecast: Forecast }

pub data Board {
  id: Text,
  title: Text,
  venue: Text,
  date: time.Date,
  official: Text,
  viewer: Viewer,
  stage: Stage,
  bar: Height?,
  planned: List<Height>,  // the planned heights that are still to come
  columns: List<Height>,
  rounds: List<Height>,      // a jump-off's, up to the one that's under way or in which it stopped
  may_start_jump_off: Bool,  // whether the official may
  lines: List<Line>,
  calls: List<Call>,       // in the order that they're called
  brought_forward: Text?,  // the athlete whom the official has let jump now
  tiebreaks: List<Tiebreak>,
  corrections: Int,  // sent back with each entry, which is refused if there has been another
}

export query get(user: User?, db: State, id: Text) -> Board by anyone {
  claim succeeds == (db.competitions.row(id) is not none)
  claim if succeeds {
    shows(result, db.card_of(id), db.start_list(id), db.brought_forward.row(id))
  }

  // Whatever has been chosen, nobody is called who has no try to take.
  claim if succeeds {
    every call in result.calls {
      result.bar == call.turn.height
        and if call.turn.round is some(round) {
          transcript.allows(
            db.start_order(id),
            db.saved_events(id),
            :jump_off(call.turn.athlete_id, round, :cleared),
          )
        } else {
          transcript.is_due(db.saved_events(id), call.turn.athlete_id, call.turn.height)
        }
    }
  }

  claim if succeeds {
    db.competitions.row(id)?.corrections == result.corrections
      and every call in result.calls { call.turn.corrections == result.corrections }
  }

  claim if succeeds {
    result.may_start_jump_off
      == transcript.allows(db.start_order(id), db.saved_events(id), :start_jump_off)
  }

  // The results sheet rests on this.
  claim if succeeds {
    result.stage == db.card_of(id).stage() and every line in result.lines {
      line.cells.size == result.columns.size and line.round_cells.size == result.rounds.size
    }
  }

  competition = access.competition(db, id)
  (card, start_list, names) = (db.card_of(id), db.start_list(id), db.athlete_names(id))
  placed = standings.standings(card, names)
  may_rise = not card.is_over() and card.jump_off is none
  planned = competition.plan.filter(height => may_rise and height > (card.bar else 0))
  columns = columns(card, planned)
  shown_lines = lines.lines(card, start_list, placed, columns)
  brought_forward = db.brought_forward.get(id)

  proof calls_have_tries(card, db.start_order(id), db.saved_events(id))
  proof transcript.card_agrees(card, db.start_order(id), db.saved_events(id), :start_jump_off)
  Board {
    id,
    title: competition.title,
    venue: competition.venue,
    date: competition.date,
    official: account.name_of(db, competition.official_id),
    viewer: access.viewer(db, user, id),
    stage: card.stage(),
    bar: card.bar_now(),
    planned,
    columns,
    rounds: card.rounds().map(round => round.height),
    may_start_jump_off: card.after(:start_jump_off) is not none,
    calls: calls(card, brought_forward, names, shown_lines, competition.corrections),
    brought_forward,
    lines: shown_lines,
    tiebreaks: standings.tiebreaks(placed),
    corrections: competition.corrections,
  }
}

proof fn calls_have_tries(card: Card, athlete_ids: [Text], events: [Event]) {
  require athlete_ids.all_distinct(id => id) and transcript.is_shown_by(card, athlete_ids, events)
  claim every jumper in card.call_order() {
    if card.round_number() is some(round) {
      transcript.allows(athlete_ids, events, :jump_off(jumper.id, round, :cleared))
    } else {
      card.bar is some(bar) and transcript.is_due(events, jumper.id, bar)
    }
  }

  if card.jump_off is some(held) and not card.is_ended {
    transcript.rounds_agree(card, held, athlete_ids, events)
    prove every jumper in card.call_order() {
      any position, id in athlete_ids { held.is_due(position) and jumper.id == id }
    }
  }
}

// Whether the board has this card's bar, its places in their order, and its calls in theirs.
spec fn shows(board: Board, card: Card, start_list: [Starter], brought_forward: Text?) -> Bool {
  called = card.call_order_from(brought_forward)
  board.bar == card.bar_now()
    and board.rounds == card.rounds().map(round => round.height)
    and board.lines.size == card.jumpers.size
    and (every line in board.lines { lines.is_true_to(line, card, start_list) })
    and (every j in 0..board.lines.size {
      every i in 0..j { lines.comes_before(board.lines[i], board.lines[j]) }
    })
    and board.calls.size == called.size
    and (every i, call in board.calls {
      call.turn.athlete_id == called[i].id
        and card.bar_now() == call.turn.height
        and card.round_number() == call.turn.round
        and call.turn.number
          == (if card.jump_off is none { called[i].misses_at(call.turn.height) + 1 } else { 1 })
    })
}

// Every height that the bar has been at, and those ahead that are near or have been passed. They
// come out lowest first, since the bar only goes up and `planned` rises from above it.
fn columns(card: Card, planned: [Height]) -> List<Height> {
  furthest_pass = card.jumpers.filter(it => it.is_in()).flat_map(it => it.passes).max() else 0
  ahead = max(2, 6 - card.raised_to.size)
  var shown = copy card.raised_to
  for i, height in planned {
    if i < ahead or height <= furthest_pass { shown.push(height) }
  }

  shown
}

fn calls(
  card: Card,
  brought_forward: Text?,
  names: Names,
  shown_lines: [Line],
  corrections: Int,
) -> List<Call> {
  bar = card.bar_now() else return []
  card.call_order_from(brought_forward).map(jumper => {
    line = shown_lines.first_where(it => it.id == jumper.id) else panic("everyone has a line")
    Call {
      turn: scoring.next_turn(jumper, bar, card.round_number(), corrections),
      name: line.name,
      club: line.club,
      tries_left: if card.jump_off is none { line.tries_left } else { 1 },
      forecast: forecast.if_cleared(card, names, jumper.id) else panic("they're due to jump"),
    }
  })
}
