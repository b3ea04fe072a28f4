// The steps that show that a card's jump-off is the one that its entries tell.
part of transcript

proof fn rank_is_score(tries: [Attempt], same: [Attempt]) {
  require tries == same
  claim rank(same)
    == ranking.score(tries).map(it => (-it.best, Int(it.misses_at_best), Int(it.misses_up_to_best)))
}

proof fn leaders_agree(shown: Card, athlete_ids: [Text], events: [Event]) {
  require is_shown_by(shown, athlete_ids, events)
  claim every i, id in athlete_ids {
    ranking.leads(shown.jumpers, i) == is_leader(athlete_ids, events, id)
  }

  prove every i, id in athlete_ids {
    rank(attempts(events, id)) == ranking.score(shown.jumpers[i].attempts)
      .map(it => (-it.best, Int(it.misses_at_best), Int(it.misses_up_to_best)))
  } by {
    rank_is_score(shown.jumpers[i].attempts, attempts(events, id))
  }
}

proof fn ties_agree(shown: Card, athlete_ids: [Text], events: [Event]) {
  require athlete_ids.all_distinct(id => id) and is_shown_by(shown, athlete_ids, events)
  claim card.is_tied(shown.jumpers) == is_tied(athlete_ids, events)

  leaders_agree(shown, athlete_ids, events)
  prove every i, id in athlete_ids { shown.jumpers[i].is_in() == is_in(events, id) }
}

// The card's latest round is the only one that can be under way, and has the same athletes to jump.
pub proof fn rounds_agree(shown: Card, held: JumpOff, athlete_ids: [Text], events: [Event]) {
  require athlete_ids.all_distinct(id => id) and is_shown_by(shown, athlete_ids, events)
  require identical(shown.jump_off, some(held))
  claim every round: Int {
    is_under_way(athlete_ids, events, round) == (round == held.rounds.size and not held.is_won())
  }

  claim every i, id in athlete_ids {
    is_to_jump(athlete_ids, events, id, held.rounds.size) == (held.latest().cells[i] is :due)
  }

  count = held.rounds.size
  prove every round in 1..=count {
    every i, id in athlete_ids {
      is_to_jump(athlete_ids, events, id, round) == (held.rounds[round - 1].cells[i] is :due)
    }
  } by {
    round_agrees(shown, held, athlete_ids, events, round)
  }

  prove every round in 1..=count {
    is_finished(athlete_ids, events, round) == not held.rounds[round - 1].cells.has(:due)
  }

  prove every round: Int {
    1 <= round <= count + 1
      or every id in athlete_ids { not reaches(athlete_ids, events, id, round) }
  }

  round_agrees(shown, held, athlete_ids, events, count)
  prove every i, id in athlete_ids {
    if held.latest().cells.has(:due) {
      competes(athlete_ids, events, id, count) == jump_off.stays(held.latest(), i)
    } else {
      competes(athlete_ids, events, id, count + 1) == jump_off.stays(held.latest(), i)
    }
  }

  prove not is_under_way(athlete_ids, events, count + 1)
  prove is_under_way(athlete_ids, events, count) == not held.is_won()
  prove every round in 1..count { is_finished(athlete_ids, events, round) }
}

proof fn round_agrees(
  shown: Card,
  held: JumpOff,
  athlete_ids: [Text],
  events: [Event],
  round: Int,
) {
  require is_shown_by(shown, athlete_ids, events) and identical(shown.jump_off, some(held))
  require 1 <= round <= held.rounds.size
  claim every i, id in athlete_ids {
    reaches(athlete_ids, events, id, round)
      == (held.rounds[round - 1].cells[i] is not :absent and shown.jumpers[i].retired_at is none)
  }

  claim every i, id in athlete_ids {
    is_to_jump(athlete_ids, events, id, round) == (held.rounds[round - 1].cells[i] is :due)
  }

  claim if not held.rounds[round - 1].cells.has(:due) {
    every i, id in athlete_ids {
      reaches(athlete_ids, events, id, round + 1) == jump_off.stays(held.rounds[round - 1], i)
    }
  }

  leaders_agree(shown, athlete_ids, events)
  next_field_agrees(shown, held, athlete_ids, events, round)
  if round > 1 {
    next_field_agrees(shown, held, athlete_ids, events, round - 1)
  }
}

proof fn next_field_agrees(
  shown: Card,
  held: JumpOff,
  athlete_ids: [Text],
  events: [Event],
  round: Int,
) {
  require is_shown_by(shown, athlete_ids, events) and identical(shown.jump_off, some(held))
  require 1 <= round <= held.rounds.size

  spec cells = held.rounds[round - 1].cells
  claim every i, jumper in shown.jumpers {
    jumper.retired_at is none or cells[i] is :absent | :marked(:retired)
  }

  claim if not cells.has(:due) {
    every i, id in athlete_ids {
      reaches(athlete_ids, events, id, round + 1) == jump_off.stays(held.rounds[round - 1], i)
    }
  }

  prove every i, jumper in shown.jumpers {
    jumper.retired_at is none or cells[i] is :absent | :marked(:retired)
  }

  prove every i, id in athlete_ids {
    is_entered(events, id, round, :cleared) == (cells[i] is :marked(:cleared))
      and is_entered(events, id, round, :missed) == (cells[i] is :marked(:missed))
  }

  prove cells.has(:marked(:cleared))
    == any id in athlete_ids { is_entered(events, id, round, :cleared) }
}

// A card that showed the earlier entries shows them all, once it has accepted the last.
pub proof fn entry_is_shown(
  was: Card,
  now: Card,
  athlete_ids: [Text],
  earlier: [Event],
  events: [Event],
) {
  require athlete_ids.all_distinct(id => id) and is_shown_by(was, athlete_ids, earlier)
  require events.size == earlier.size + 1 and identical(earlier, events[..earlier.size])
  require identical(was.after(events[earlier.size]), some(now))
  claim is_shown_by(now, athlete_ids, events)

  event = events[earlier.size]
  prove was.after(event) is not none
  if event is :jump_off(who, number, made) and was.jump_off is some(held) {
    prove number == held.rounds.size
    at = was.jumpers.find_where(it => it.id == who) else 0
    prove athlete_ids[at] == who and held.rounds[number - 1].cells[at] is :due
    next_field_agrees(was, held, athlete_ids, earlier, number)
    prove was.jumpers[at].retired_at is none
    prove has_mark(now, at, number, made)
  }

  prove every i, id in athlete_ids { now.jumpers[i].retired_at == retired_at(events, id) }
  prove every id in athlete_ids {
    every round: Int {
      every mark: RoundMark {
        is_entered(events, id, round, mark)
          == (is_entered(earlier, id, round, mark)
            or (event is :jump_off(who, number, made)
              and who == id
              and number == round
              and made == mark))
      }
    }
  }

  prove every i, id in athlete_ids {
    every round: Int {
      every mark: RoundMark {
        has_mark(now, i, round, mark)
          == (has_mark(was, i, round, mark)
            or (event is :jump_off(who, number, made)
              and who == id
              and number == round
              and made == mark))
      }
    }
  }
}

// A card that shows the entries locks just those that they do.
pub proof fn locks_agree(shown: Card, athlete_ids: [Text], events: [Event], entered: Event) {
  require athlete_ids.all_distinct(id => id) and is_shown_by(shown, athlete_ids, events)
  require is_lawful(athlete_ids, events) and events.has(entered)
  claim shown.locks(entered) == is_locked(athlete_ids, events, entered)

  if shown.jump_off is some(held) {
    entered_rounds_agree(shown, held, athlete_ids, events)
    if entered is :jump_off(id, round, mark) {
      prove athlete_ids.has(id) and is_entered(events, id, round, mark)
      prove 1 <= round <= held.rounds.size
    }
  }
}

proof fn entered_rounds_agree(shown: Card, held: JumpOff, athlete_ids: [Text], events: [Event]) {
  require athlete_ids.all_distinct(id => id) and is_shown_by(shown, athlete_ids, events)
  require identical(shown.jump_off, some(held))
  claim shown.last_entered_round() is some(last)
    and last >= 0
    and (last == 0 or has_entry_in(athlete_ids, events, last))
    and every round: Int {
      1 <= round <= last or not has_entry_in(athlete_ids, events, round)
    }

  count = held.rounds.size
  rounds_agree(shown, held, athlete_ids, events)
  if count > 1 {
    next_field_agrees(shown, held, athlete_ids, events, count - 1)
    prove any i in 0..athlete_ids.size {
      has_mark(shown, i, count - 1, :cleared) or has_mark(shown, i, count - 1, :missed)
    }

    prove has_entry_in(athlete_ids, events, count - 1)
  }

  prove every round: Int {
    1 <= round <= count or not has_entry_in(athlete_ids, events, round)
  }

  prove has_entry_in(athlete_ids, events, count) == (shown.last_entered_round() == count)
}
