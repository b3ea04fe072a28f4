// Which part of a competition a board shows, for the screens that differ in a jump-off.
import ../../src/board { Board }

// `round` is the one that's under way, or in which the jump-off stopped.
pub type Phase = main | jump_off(round: Int)

pub fn phase_of(board: Board) -> Phase {
  if board.rounds.is_empty() { :main } else { :jump_off(board.rounds.size) }
}
