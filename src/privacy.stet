// Proves that what a visitor or a member is sent doesn't depend on which accounts other athletes
// have. Each function makes one call on two states and compares the outcomes, refusals included.
// Nothing calls them. Add one for each new export that's open to members and reads the athletes.
part proofs/privacy

import server/backend { Tx, User }
import server/members { Members }
import ../share/heights { Height }
import ./access
import ./board
import ./competitions
import ./history
import ./passes
import ./roles { Role }
import ./sheet
import ./start_list
import ./state { Athlete, Club, Competition, Starter, State, UserName }

// Whether `user` isn't an official, and the two states differ only in other people's accounts.
spec fn look_alike(one: State, other: State, user: User?) -> Bool {
  (user is not some(member) or member.role < Role.official.rank())
    and identical(one.names, other.names)
    and identical(one.competitions, other.competitions)
    and identical(one.entries, other.entries)
    and identical(one.brought_forward, other.brought_forward)
    and (every key: (Text, Text) {
      rows_look_alike(one.athletes.row(key), other.athletes.row(key), user)
    })
}

spec fn rows_look_alike(one: Athlete?, other: Athlete?, user: User?) -> Bool {
  (some(a), some(b)) = (one, other) else return one is none and other is none
  identical(a, Athlete { ..b, account_id: a.account_id })
    and (user is not some(member) or (a.account_id == member.id) == (b.account_id == member.id))
}

type Outcome<T, E> = replied(T) | refused(E)

fn outcome<T, E>(call: fn() -> T fails E) -> Outcome<T, E> {
  :replied(call() catch failure { return :refused(failure) })
}

fn dry_run<T, E>(
  db: State,
  tx: Tx,
  mutation: fn(edit State, edit Tx) -> T fails E,
) -> Outcome<T, E> {
  var draft = copy db, draft_tx = copy tx

  // allow(lost-edit): Only the outcome is compared.
  outcome(() => mutation(edit draft, edit draft_tx))
}

pub fn board_hides_accounts(one: State, other: State, user: User?, id: Text) -> ProofOnly<Bool>
    fails nothing {
  claim result

  first = outcome(() => board.get(user, one, id))
  second = outcome(() => board.get(user, other, id))
  prove if look_alike(one, other, user) { identical(first, second) } by {
    reads_are_alike(one, other, user, id)
  }

  proof_only(not look_alike(one, other, user) or identical(first, second))
}

pub fn history_hides_accounts(
  one: State,
  other: State,
  user: User?,
  id: Text,
  limit: Size?,
) -> ProofOnly<Bool> fails nothing {
  claim result

  first = outcome(() => history.get(user, one, id, limit))
  second = outcome(() => history.get(user, other, id, limit))
  prove if look_alike(one, other, user) { identical(first, second) } by {
    reads_are_alike(one, other, user, id)
  }

  proof_only(not look_alike(one, other, user) or identical(first, second))
}

pub fn overview_hides_accounts(
  one: State,
  other: State,
  user: User?,
  id: Text,
  saved: Competition,
) -> ProofOnly<Bool> fails nothing {
  claim result

  first = outcome(() => competitions.overview(one, user, id, saved))
  second = outcome(() => competitions.overview(other, user, id, saved))
  prove if look_alike(one, other, user) { identical(first, second) } by {
    reads_are_alike(one, other, user, id)
  }

  proof_only(not look_alike(one, other, user) or identical(first, second))
}

// The two servers' accounts may differ in any way too, so no address makes a difference.
pub fn sheet_hides_accounts(
  one: State,
  other: State,
  accounts: Members,
  other_accounts: Members,
  user: User?,
  id: Text,
) -> ProofOnly<Bool> fails nothing {
  claim result

  first = outcome(() => sheet.rows(one, accounts, user, id))
  second = outcome(() => sheet.rows(other, other_accounts, user, id))
  prove if look_alike(one, other, user) { identical(first, second) } by {
    reads_are_alike(one, other, user, id)
  }

  proof_only(not look_alike(one, other, user) or identical(first, second))
}

pub fn setup_hides_accounts(one: State, other: State, user: User, id: Text) -> ProofOnly<Bool>
    fails nothing {
  claim result

  first = outcome(() => competitions.setup(user, one, id))
  second = outcome(() => competitions.setup(user, other, id))
  prove if look_alike(one, other, user) { identical(first, second) } by {
    reads_are_alike(one, other, user, id)
  }

  proof_only(not look_alike(one, other, user) or identical(first, second))
}

pub fn enter_hides_accounts(
  one: State,
  other: State,
  user: User,
  tx: Tx,
  id: Text,
  name: UserName,
  club: Club,
) -> ProofOnly<Bool> fails nothing {
  claim result

  first = dry_run(
    one,
    tx,
    (db, draft_tx) => start_list.enter(user, edit db, edit draft_tx, id, name, club),
  )
  second = dry_run(
    other,
    tx,
    (db, draft_tx) => start_list.enter(user, edit db, edit draft_tx, id, name, club),
  )
  prove if look_alike(one, other, user) { identical(first, second) } by {
    reads_are_alike(one, other, user, id)
  }

  proof_only(not look_alike(one, other, user) or identical(first, second))
}

pub fn withdraw_hides_accounts(
  one: State,
  other: State,
  user: User,
  tx: Tx,
  id: Text,
  athlete_id: Text,
) -> ProofOnly<Bool> fails nothing {
  claim result

  first = dry_run(one, tx, (db, _) => start_list.withdraw(user, edit db, id, athlete_id))
  second = dry_run(other, tx, (db, _) => start_list.withdraw(user, edit db, id, athlete_id))
  prove if look_alike(one, other, user) { identical(first, second) } by {
    reads_are_alike(one, other, user, id)
  }

  proof_only(not look_alike(one, other, user) or identical(first, second))
}

pub fn pass_hides_accounts(
  one: State,
  other: State,
  user: User,
  tx: Tx,
  id: Text,
  corrections: Int,
  athlete_id: Text,
  height: Height,
) -> ProofOnly<Bool> fails nothing {
  claim result

  first = dry_run(
    one,
    tx,
    (db, draft_tx) => passes.pass(
      user,
      edit db,
      edit draft_tx,
      id,
      corrections,
      athlete_id,
      height,
    ),
  )
  second = dry_run(
    other,
    tx,
    (db, draft_tx) => passes.pass(
      user,
      edit db,
      edit draft_tx,
      id,
      corrections,
      athlete_id,
      height,
    ),
  )
  prove if look_alike(one, other, user) { identical(first, second) } by {
    reads_are_alike(one, other, user, id)
  }

  proof_only(not look_alike(one, other, user) or identical(first, second))
}

pub fn take_back_hides_accounts(
  one: State,
  other: State,
  user: User,
  tx: Tx,
  id: Text,
  athlete_id: Text,
  height: Height,
) -> ProofOnly<Bool> fails nothing {
  claim result

  first = dry_run(one, tx, (db, _) => passes.take_back(user, edit db, id, athlete_id, height))
  second = dry_run(other, tx, (db, _) => passes.take_back(user, edit db, id, athlete_id, height))
  prove if look_alike(one, other, user) { identical(first, second) } by {
    reads_are_alike(one, other, user, id)
  }

  proof_only(not look_alike(one, other, user) or identical(first, second))
}

pub fn retire_hides_accounts(
  one: State,
  other: State,
  user: User,
  tx: Tx,
  id: Text,
  corrections: Int,
  athlete_id: Text,
) -> ProofOnly<Bool> fails nothing {
  claim result

  first = dry_run(
    one,
    tx,
    (db, draft_tx) => passes.retire(user, edit db, edit draft_tx, id, corrections, athlete_id),
  )
  second = dry_run(
    other,
    tx,
    (db, draft_tx) => passes.retire(user, edit db, edit draft_tx, id, corrections, athlete_id),
  )
  prove if look_alike(one, other, user) { identical(first, second) } by {
    reads_are_alike(one, other, user, id)
  }

  proof_only(not look_alike(one, other, user) or identical(first, second))
}
