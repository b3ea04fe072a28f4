// The rounds of a jump-off for first place. An athlete is known here by their position in the start
// order.
import ../share/heights { Height }

pub type RoundMark = cleared | missed | retired

// An athlete is `absent` from a round if they didn't share first, or left in an earlier one.
pub type Cell = absent | due | marked(RoundMark)

// It has a cell for everyone on the start list.
pub data Round { height: Height, cells: List<Cell> }

const step = 2  // centimetres

pub fn Round.is_finished(self) -> Bool { not @cells.has(:due) }

fn Round.was_cleared(self) -> Bool { @cells.has(:marked(:cleared)) }

// For each athlete, whether they're still in the jump-off.
pub fn Round.left(self) -> List<Bool> {
  misses_leave = @is_finished() and @was_cleared()
  @cells.map(cell => match cell {
    :due | :marked(:cleared) => true
    :marked(:missed) => not misses_leave
    :absent | :marked(:retired) => false
  })
}

pub fn Round.is_won(self) -> Bool { @left().count(is_left => is_left) <= 1 }

fn Round.next(self) -> Round {
  moved = if @was_cleared() { @height + step } else { @height - step }
  Round {
    height: Height(moved.clamp(heights.lowest, heights.highest)),
    cells: @left().map(is_left => if is_left { Cell.due } else { :absent }),
  }
}

// How far an athlete has got. Rounds count from 1.
pub type Progress = still_in | missed_in(round: Int) | retired_in(round: Int)

pub fn Progress.beats(self, other: Progress) -> Bool {
  match (self, other) {
    (_, :still_in) => false
    (:still_in, _) => true
    (:missed_in(own), :retired_in(theirs)) => own >= theirs
    (:missed_in(own) | :retired_in(own), :missed_in(theirs) | :retired_in(theirs)) => own > theirs
  }
}

pub type JumpOff { pub readonly rounds: List<Round> }
  claim @rounds.size >= 1

pub fn JumpOff.new(take first: Round) -> JumpOff { JumpOff { rounds: [first] } }

// The number of the round that's under way, or in which it stopped.
pub fn JumpOff.round(self) -> Size { @rounds.size }

pub fn JumpOff.latest(self) -> read Round { @rounds[@rounds.size - 1] }

pub fn JumpOff.is_won(self) -> Bool { @latest().is_won() }

pub fn JumpOff.is_due(self, position: Size) -> Bool {
  @latest().cells[position] is :due and not @is_won()
}

// The next round begins as soon as this one is finished, unless there's a winner.
pub fn JumpOff.mark(edit self, position: Size, mark: RoundMark) {
  require @is_due(position)

  @rounds[@rounds.size - 1].cells[position] = :marked(mark)
  if @latest().is_finished() and not @is_won() { @rounds.push(@latest().next()) }
}

// Returns none for an athlete who was never in it.
pub fn JumpOff.progress(self, position: Size) -> Progress? {
  if @latest().left()[position] { return :still_in }
  last = try @rounds.find_last_where(round => round.cells[position] is not :absent)
  has_retired = @rounds[last].cells[position] is :marked(:retired)
  if has_retired { :retired_in(last + 1) } else { :missed_in(last + 1) }
}

// Only a finished round counts.
pub fn JumpOff.highest_clearance(self, position: Size) -> Height? {
  @rounds
    .filter(round => round.cells[position] is :marked(:cleared) and round.is_finished())
    .map(round => round.height)
    .max()
}
