// Tells the changes to the call that the official has made on one screen from those that were made
// elsewhere. Both can arrive in one board, so it works out what their own acts alone would have
// left.
import ../../share/heights { Height }
import ../../src/board { Board, Call }
import ../../src/lines { Line }

// Something that this screen has saved, and that can change the call.
pub type Act =
  | missed(athlete_id: Text)
  | left_height(athlete_id: Text)  // by a clearance, a pass or a retirement
  | chose(athlete_id: Text)
  | removed_entry
  | set_bar  // by a raise, or the start of a jump-off

// `acts` have been saved since `shown` came. While it `is_in_doubt`, a mark may have been meant for
// a try that's no longer called.
pub type CallWatch { shown: Board, acts: List<Act> = [], pub readonly is_in_doubt: Bool = false }

pub fn CallWatch.new(board: Board) -> CallWatch { CallWatch { shown: board } }

pub fn CallWatch.note(edit self, act: Act) {
  // The official has just said who is to jump, or had nobody to mark.
  if act is :chose(_) or @shown.calls.is_empty() { @is_in_doubt = false }
  @acts.push(act)
}

pub fn CallWatch.see(edit self, board: Board) {
  // A save can be answered while the board is still out of date.
  if board == @shown { return }

  expected = calls_after(@shown, @acts)
  removed = @acts.count(it => it is :removed_entry)
  if board.brought_forward is some(chosen) and expected.first()?.turn.athlete_id != chosen {
    @is_in_doubt = false  // They've chosen on another device.
  } else if not @shown.calls.is_empty() and not is_as_expected(@shown, expected, removed, board) {
    @is_in_doubt = true
  }

  @shown = board
  @acts.clear()
}

// The order of the calls after these acts, leaving out what a correction brings back.
fn calls_after(board: Board, acts: [Act]) -> List<Call> {
  var calls = copy board.calls
  for act in acts {
    match act {
      :missed(id) => {
        var call = calls.remove(calls.find_where(it => it.turn.athlete_id == id) else continue)
        call.turn.number += 1
        call.tries_left -= 1
        if call.tries_left > 0 { calls.push(call) }
        calls.sort_by(it => (it.turn.number, start_order(board, it)))
      }
      :left_height(id) => calls.retain(it => it.turn.athlete_id != id)
      :chose(id) => calls.sort_by(it => it.turn.athlete_id != id)
      :removed_entry | :set_bar => ()
    }
  }

  calls
}

fn is_as_expected(shown: Board, expected: [Call], removed: Int, board: Board) -> Bool {
  if board.corrections != shown.corrections + removed { return false }
  if removed > 0 { return not has_overtaken_correction(shown, expected, board) }
  if expected.first() is some(next) { return board.calls.first()?.turn == next.turn }

  // The official's own act has finished a height or a round. A jump-off's next round begins by
  // itself, with the first in the start order who is left.
  called = board.calls.first() else return true
  round = called.turn.round else return true
  position = start_order(board, called)
  round == shown.rounds.size + 1
    and board.lines.all(it => it.start_order > position or it.round_cells[round - 1].is_empty())
}

// Only the server can say whom a correction calls. It's either an athlete who was at the front or
// the one whose entry it rubs out, so this looks for a new letter on one of those lines.
fn has_overtaken_correction(shown: Board, expected: [Call], board: Board) -> Bool {
  // A correction may end a choice, which leaves the next in front.
  front = expected[..min(if shown.brought_forward is none { 1 } else { 2 }, expected.size)]
  board.lines.any(line => {
    earlier = shown.lines.first_where(it => it.id == line.id) else return false
    (was, now) = (letters(shown, earlier, shown.bar), letters(board, line, shown.bar))
    has_new_letter = now.chars.list().any(it => now.count("{it}") > was.count("{it}"))
    has_new_letter and (front.any(it => it.turn.athlete_id == line.id) or not now.starts_with(was))
  })
}

// An athlete's letters at one height, and then in the jump-off.
fn letters(board: Board, line: Line, height: Height?) -> Text {
  cell = board.columns.find_where(it => it == height).map(column => line.cells[column]) else ""
  "{cell}{line.round_cells.join("")}"
}

fn start_order(board: Board, call: Call) -> Int {
  board.lines.first_where(it => it.id == call.turn.athlete_id)?.start_order
    else panic("everyone has a line")
}
