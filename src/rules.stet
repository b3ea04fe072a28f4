// The rules that every saved change has to follow, whichever mutation made it.
part of state

pub State is saved_state.Stored {
  keeps_members = true
  keeps_jobs = true
  staff_role = Role.official.rank()  // The lowest rank for an export that takes `Staff`.

  fn add_to_change(before: State, edit after: State, edit _tx: saved_state.Tx) {
    after.update_listings(changed_competitions(before, after))
  }

  // This runs after every change, whichever mutation, job or sign-up made it. If a rule is broken,
  // nothing is saved. state.tests breaks each one on purpose.
  fn rules(before: State, after: State, edit tx: saved_state.Tx) {
    State { names, competitions: _, athletes: _, entries: _, brought_forward: _, listings: _ } =
      after

    only_own_name = names.all_changes(before.names, (member_id, _, _) => member_id == tx.user_id)
    tx.guard_rule(
      "only an official can set someone else's name",
      only_own_name or tx.role >= Role.official.rank(),
    )

    // This isn't an invariant, since an earlier release could save rows that break it.
    keeps_used_accounts = names.all_changes(before.names, (member_id, _, later) => {
      later is not none or after.competition_with(member_id) is none
    })

    tx.guard_rule("an athlete's or an official's account isn't deleted", keeps_used_accounts)

    kept_competitions = tx.keeps_rule(
      "only its official can change a competition, though an admin can hand it over",
      only_own_competitions(before, after, tx),
    )
    proved require kept_competitions

    kept_start_lists = tx.keeps_rule(
      "only its official can change a start list, apart from entering or withdrawing",
      only_own_start_lists(before, after, tx),
    )
    proved require kept_start_lists

    kept_authors = tx.keeps_rule(
      "only the official writes on a card, apart from an athlete's own pass or retirement",
      entered_by_right_person(before, after, tx),
    )
    proved require kept_authors

    kept_entries = tx.keeps_rule(
      "no entry is rewritten, and only the official removes one, apart from an athlete's own pass",
      removed_by_right_person(before, after, tx),
    )
    proved require kept_entries

    kept_start_order =
      tx.keeps_rule("the start list is fixed once the bar is set", keeps_start_order(before, after))
    proved require kept_start_order

    kept_passes = tx.keeps_rule(
      "a pass is entered before the bar leaves its height, and taken back before it arrives",
      passes_are_in_time(before, after, tx),
    )
    proved require kept_passes

    kept_plan = tx.keeps_rule(
      "a pass is for the bar's height or a planned one",
      passes_keep_to_plan(before, after),
    )
    proved require kept_plan

    kept_count = tx.keeps_rule(
      "the count of corrections goes up at each one, and never comes down",
      counts_corrections(before, after),
    )
    proved require kept_count

    kept_brought_forward = tx.keeps_rule(
      "only its official brings an athlete forward, and only they, that athlete or a win ends it",
      brought_forward_by_right_person(before, after, tx),
    )
    proved require kept_brought_forward

    tx.guard_rule(
      "nothing is removed from before a jump-off, or from before its latest round with an entry",
      keeps_locked_entries(before, after),
    )
  }

  fn invariants(before: State, after: State, edit checks: saved_state.Checks) {
    changed = changed_competitions(before, after)
    is_whole = changed.all(
      id => after.competitions.has(id)
        or after.athletes.count_under(id) + after.entries.count_under(id) == 0
    )
    checks.guard_rule("every athlete and entry belongs to a competition", is_whole)
    checks.guard_rule(
      "every card follows the rules of the high jump",
      changed.all(id => after.replay(id) is not none),
    )
    checks.guard_rule(
      "an athlete who is brought forward is still to jump at the bar's height",
      changed.all(id => {
        athlete_id = after.brought_forward.get(id) else return true
        after.replay(id) is some(card) and card.call_order().any(it => it.id == athlete_id)
      }),
    )
  }
}

fn only_own_competitions(before: State, after: State, tx: saved_state.Tx) -> Bool {
  after.competitions.all_changes(before.competitions, (id, earlier, later) => {
    is_by_official(before, after, tx, id)
      or (tx.role >= Role.admin.rank() and is_handover(earlier, later))
  })
}

fn only_own_start_lists(before: State, after: State, tx: saved_state.Tx) -> Bool {
  after.athletes.all_changes(before.athletes, (key, earlier, later) => {
    is_by_official(before, after, tx, key.0) or match (earlier, later) {
      (none, some(entered)) =>
        entered.account_id == tx.user_id and before.competitions.get(key.0)?.takes_entries == true
      (some(withdrawn), none) => withdrawn.account_id == tx.user_id
      else => false
    }
  })
}

fn entered_by_right_person(before: State, after: State, tx: saved_state.Tx) -> Bool {
  after.entries.all_changes(before.entries, (key, _, later) => {
    entry = later else return true
    match entry.by {
      :official => is_by_official(before, after, tx, key.0)
      :athlete => entry.event is :pass(id, _) | :retire(id) | :jump_off(id, _, :retired)
        and is_by_athlete(before, tx, key.0, id)
    }
  })
}

fn removed_by_right_person(before: State, after: State, tx: saved_state.Tx) -> Bool {
  after.entries.all_changes(before.entries, (key, earlier, later) => {
    entry = earlier else return true
    later is none
      and (is_by_official(before, after, tx, key.0)
        or (entry.event is :pass(id, _) and is_by_athlete(before, tx, key.0, id)))
  })
}

fn keeps_start_order(before: State, after: State) -> Bool {
  after.athletes.all_changes(before.athletes, (key, earlier, later) => {
    earlier?.position == later?.position
      or before.bar(key.0) is none
      or not after.competitions.has(key.0)
  })
}

fn passes_are_in_time(before: State, after: State, tx: saved_state.Tx) -> Bool {
  after.entries.all_changes(before.entries, (key, earlier, later) => {
    if later?.event is some(:pass(_, height)) { return height >= (before.bar(key.0) else 0) }
    if earlier?.event is not some(:pass(_, height)) { return true }
    height > (before.bar(key.0) else 0) or is_by_official(before, after, tx, key.0)
  })
}

fn passes_keep_to_plan(before: State, after: State) -> Bool {
  after.entries.all_changes(before.entries, (key, _, later) => {
    if later?.event is not some(:pass(_, height)) { return true }
    before.bar(key.0) == height
      or (after.competitions.get(key.0) is some(held) and held.plan.has(height))
  })
}

// Late presses are refused by this count. A pass that the bar hasn't reached may be taken back,
// which isn't a correction.
fn counts_corrections(before: State, after: State) -> Bool {
  never_falls = after.competitions.all_changes(before.competitions, (_, earlier, later) => {
    (some(was), some(now)) = (earlier, later) else return true
    now.corrections >= was.corrections
  })

  never_falls and after.entries.all_changes(before.entries, (key, earlier, _) => {
    entry = earlier else return true
    if entry.event is :pass(_, height) and height > (before.bar(key.0) else 0) { return true }
    now = after.competitions.get(key.0) else return true
    before.competitions.get(key.0)?.corrections != now.corrections
  })
}

fn brought_forward_by_right_person(before: State, after: State, tx: saved_state.Tx) -> Bool {
  after.brought_forward.all_changes(before.brought_forward, (id, earlier, later) => {
    is_by_official(before, after, tx, id)
      or (later is none
        and earlier is some(athlete_id)
        and (is_by_athlete(before, tx, id, athlete_id) or after.is_over(id)))
  })
}

fn keeps_locked_entries(before: State, after: State) -> Bool {
  after.entries.all_changes(before.entries, (key, earlier, _) => {
    entry = earlier else return true
    not after.competitions.has(key.0) or not before.card_of(key.0).locks(entry.event)
  })
}

// A competition's official is whoever had it before the change, or else whoever it was created for.
fn is_by_official(before: State, after: State, tx: saved_state.Tx, competition_id: Str) -> Bool {
  competition = before.competitions.get(competition_id)
    else after.competitions.get(competition_id)
    else return false
  competition.official_id == tx.user_id and tx.role >= Role.official.rank()
}

fn is_by_athlete(before: State, tx: saved_state.Tx, competition_id: Str, athlete_id: Str) -> Bool {
  before.athletes.get((competition_id, athlete_id)) is some(athlete)
    and athlete.account_id == tx.user_id
}

// Each is listed once, so that a card is replayed once however many of its rows have changed.
fn changed_competitions(before: State, after: State) -> List<Text> {
  var ids = Set<Text>()
  _ = after.competitions.all_changes(before.competitions, (id, _, _) => {
    ids.add(id)
    true
  })

  _ = after.athletes.all_changes(before.athletes, (key, _, _) => {
    ids.add(key.0)
    true
  })

  _ = after.entries.all_changes(before.entries, (key, _, _) => {
    ids.add(key.0)
    true
  })

  _ = after.brought_forward.all_changes(before.brought_forward, (id, _, _) => {
    ids.add(id)
    true
  })

  ids.into_list()
}

fn is_handover(earlier: Competition?, later: Competition?) -> Bool {
  earlier is some(was)
    and later is some(now)
    and now == Competition { ..was, official_id: now.official_id }
}
