// The rounds of a jump-off for first place. An athlete is known here by their position in the start
// order.
import ../share/heights { Height }

pub type RoundMark = cleared | missed | retired

// An athlete is `absent` from a round if they didn't share first, or left in an earlier one.
pub type Cell = absent | due | marked(RoundMark)

// It has a cell for everyone on the start list.
pub data Round { height: Height, cells: List<Cell> }

const step = 2  // centimetres

pub fn Round.is_finished(self) -> Bool { not @cells.has(:due) }

fn Round.was_cleared(self) -> Bool { @cells.has(:marked(:cleared)) }

// For each athlete, whether they're still in the jump-off.
pub fn Round.left(self) -> List<Bool> {
  misses_leave = @is_finished() and @was_cleared()
  @cells.map(cell => match cell {
    :due | :marked(:cleared) => true
    :marked(:missed) => not misses_leave
    :absent | :marked(:retired) => false
  })
}

pub fn Round.is_won(self) -> Bool { @left().count(is_left => is_left) <= 1 }

fn Round.next(self) -> Round {
  moved = if @was_cleared() { @height + step } else { @height - step }
  Round {
    height: Height(moved.clamp(heights.lowest, heights.highest)),
    cells: @left().map(is_left => if is_left { Cell.due } else { :absent }),
  }
}

// `round` counts from 1.
pub data Exit { round: Int, has_retired: Bool }

// Whether the first of two athletes in a jump-off is ahead. One who is left has no exit.
pub fn outlasts(own: Exit?, other: Exit?) -> Bool {
  theirs = other else return false
  mine = own else return true
  mine.round > theirs.round
    or (mine.round == theirs.round and theirs.has_retired and not mine.has_retired)
}

pub type JumpOff { pub readonly rounds: List<Round> }
  claim @rounds.size >= 1

pub fn JumpOff.new(take first: Round) -> JumpOff { JumpOff { rounds: [first] } }

// The number of the round that's under way, or in which it stopped.
pub fn JumpOff.round(self) -> Size { @rounds.size }

pub fn JumpOff.latest(self) -> read Round { @rounds[@rounds.size - 1] }

pub fn JumpOff.is_won(self) -> Bool { @latest().is_won() }

pub fn JumpOff.has(self, position: Size) -> Bool { @rounds[0].cells[position] is not :absent }

pub fn JumpOff.is_due(self, position: Size) -> Bool {
  @latest().cells[position] is :due and not @is_won()
}

// The next round begins as soon as this one is finished, unless there's a winner.
pub fn JumpOff.mark(edit self, position: Size, mark: RoundMark) {
  require @is_due(position)

  @rounds[@rounds.size - 1].cells[position] = :marked(mark)
  if @latest().is_finished() and not @is_won() { @rounds.push(@latest().next()) }
}

// Returns none for an athlete who is left, or who was never in it.
pub fn JumpOff.exit(self, position: Size) -> Exit? {
  if @latest().left()[position] { return none }
  last = try @rounds.find_last_where(round => round.cells[position] is not :absent)
  Exit { round: last + 1, has_retired: @rounds[last].cells[position] is :marked(:retired) }
}

// Only a finished round counts.
pub fn JumpOff.highest_clearance(self, position: Size) -> Height? {
  @rounds
    .filter(round => round.cells[position] is :marked(:cleared) and round.is_finished())
    .map(round => round.height)
    .max()
}
