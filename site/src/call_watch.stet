// Tells the changes to the call that the official has made on one screen from those that were made
// elsewhere. Both can arrive in one board, so it works out what their own acts alone would have
// left.
import ../../share/heights { Height }
import ../../src/board { Board, Call }
import ../../src/lines { Line }
import ../../src/scoring { Turn }

// Something that this screen has saved, and that can change the call.
pub type Act =
  | missed(athlete_id: Text)
  | left_height(athlete_id: Text)  // by a clearance, a pass or a retirement
  | brought_forward(athlete_id: Text)
  | removed_entry
  | raised_bar
  | started_jump_off

// `acts` have been saved since `shown` came. While it `is_in_doubt`, a mark may have been meant for
// a try that's no longer called.
pub type CallWatch { shown: Board, acts: List<Act> = [], pub readonly is_in_doubt: Bool = false }

pub fn CallWatch.new(board: Board) -> CallWatch { CallWatch { shown: board } }

pub fn CallWatch.note(edit self, act: Act) {
  // The official has just said who is to jump, or had nobody to mark.
  if act is :brought_forward(_) or @shown.calls.is_empty() { @is_in_doubt = false }
  @acts.push(act)
}

pub fn CallWatch.see(edit self, board: Board) {
  // A save can be answered while the board is still out of date.
  if board == @shown { return }

  calls = calls_after(@shown, @acts)
  if board.brought_forward is some(athlete_id) and calls.first()?.turn.athlete_id != athlete_id {
    @is_in_doubt = false  // The official has brought them forward on another device.
  } else if not @shown.calls.is_empty() and not is_as_expected(@shown, @acts, calls, board) {
    @is_in_doubt = true
  }

  @shown = board
  @acts.clear()
}

// The order of the calls after these acts, leaving out what a correction brings back. It has to
// follow the server's `Card.call_order`, which the page can't run, or the official's own marks get
// stopped. src/foreseeing.tests compares the two.
fn calls_after(board: Board, acts: [Act]) -> List<Call> {
  var calls = copy board.calls
  for act in acts {
    match act {
      :missed(id) => {
        var call = calls.remove(calls.find_where(it => it.turn.athlete_id == id) else continue)
        call.turn.number += 1
        call.tries_left -= 1
        if call.tries_left > 0 { calls.push(call) }
        calls.sort_by(it => (it.turn.number, start_order(board, it)))
      }
      :left_height(id) => calls.retain(it => it.turn.athlete_id != id)
      :brought_forward(id) => calls.sort_by(it => it.turn.athlete_id != id)
      :removed_entry | :raised_bar | :started_jump_off => ()
    }
  }

  calls
}

// What a screen's own acts should have led to.
type Expected =
  | call(Turn)
  | nobody_to_jump                     // They've finished the height or the round.
  | correction(front_ids: List<Text>)  // Only the server can say whom that calls.

// `calls` are those that the acts leave.
fn expected_after(shown: Board, acts: [Act], calls: [Call]) -> Expected {
  if acts.any(it => it is :removed_entry) {
    // A correction may end a choice, which leaves the next in front.
    front = calls[..min(if shown.brought_forward is none { 1 } else { 2 }, calls.size)]
    :correction(front.map(it => it.turn.athlete_id))
  } else if calls.first() is some(next) {
    :call(next.turn)
  } else {
    :nobody_to_jump
  }
}

fn is_as_expected(shown: Board, acts: [Act], calls: [Call], board: Board) -> Bool {
  has_only_own_corrections =
    board.corrections == shown.corrections + acts.count(it => it is :removed_entry)
  has_only_own_corrections and match expected_after(shown, acts, calls) {
    :call(turn) => board.calls.first()?.turn == turn
    :nobody_to_jump => has_no_call_skipped(shown, board)
    :correction(front_ids) => not has_overtaken_correction(shown, front_ids, board)
  }
}

// A jump-off's next round begins by itself, and should call the first in the start order who is
// left. In the main competition, nobody was to be called until the next raise.
fn has_no_call_skipped(shown: Board, board: Board) -> Bool {
  called = board.calls.first() else return true
  round = called.turn.round else return true
  position = start_order(board, called)
  round == shown.rounds.size + 1
    and board.lines.all(it => it.start_order > position or it.round_cells[round - 1].is_empty())
}

// Whether an entry has come with a correction, for someone whom that might have called. That's
// either an athlete who was at the front, or the one who is being corrected. A board has no
// entries, so this goes by the letters in its cells.
fn has_overtaken_correction(shown: Board, front_ids: [Text], board: Board) -> Bool {
  board.lines.any(line => {
    earlier = shown.lines.first_where(it => it.id == line.id) else return false
    (was, now) = (letters(shown, earlier, shown.bar), letters(board, line, shown.bar))

    // A correction only rubs a letter out, so having more of any letter means a new entry.
    has_new_entry = now.chars.list().any(it => now.count("{it}") > was.count("{it}"))

    // An entry only adds a letter at the end, so any other change is the correction's.
    is_corrected = not now.starts_with(was)
    has_new_entry and (front_ids.has(line.id) or is_corrected)
  })
}

// An athlete's letters at one height, and then in the jump-off.
fn letters(board: Board, line: Line, height: Height?) -> Text {
  cell = board.columns.find_where(it => it == height).map(column => line.cells[column]) else ""
  "{cell}{line.round_cells.join("")}"
}

fn start_order(board: Board, call: Call) -> Int {
  board.lines.first_where(it => it.id == call.turn.athlete_id)?.start_order
    else panic("everyone has a line")
}
