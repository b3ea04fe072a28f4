// The rounds of a jump-off for first place. An athlete is known here by their position in the start
// order.
import ../share/heights { Height }

pub type RoundMark = cleared | missed | retired

// An athlete is `absent` from a round if they didn't share first, or left in an earlier one.
pub type Cell = absent | due | marked(RoundMark)

// It has a cell for everyone on the start list.
pub data Round { height: Height, cells: List<Cell> }

const step = 2  // centimetres

pub fn Round.is_finished(self) -> Bool { not @cells.has(:due) }

fn Round.was_cleared(self) -> Bool { @cells.has(:marked(:cleared)) }

// Whether an athlete is still in the jump-off, with the round as it stands.
pub spec fn stays(round: Round, position: Int) -> Bool {
  cell = round.cells[position]
  cell is :due | :marked(:cleared)
    or (cell is :marked(:missed)
      and (round.cells.has(:due) or not round.cells.has(:marked(:cleared))))
}

pub spec fn has_two_left(round: Round) -> Bool {
  any b in 0..round.cells.size {
    any a in 0..b { stays(round, a) and stays(round, b) }
  }
}

// For each athlete, whether they're still in the jump-off.
pub fn Round.left(self) -> List<Bool> {
  claim result.size == @cells.size and every i, is_left in result { is_left == stays(self, i) }

  misses_leave = @is_finished() and @was_cleared()
  @cells.map(cell => match cell {
    :due | :marked(:cleared) => true
    :marked(:missed) => not misses_leave
    :absent | :marked(:retired) => false
  })
}

pub fn Round.is_won(self) -> Bool {
  claim result == not has_two_left(self)

  @left().count(is_left => is_left) <= 1
}

fn Round.next(self) -> Round {
  moved = if @was_cleared() { @height + step } else { @height - step }
  Round {
    height: Height(moved.clamp(heights.lowest, heights.highest)),
    cells: @left().map(is_left => if is_left { Cell.due } else { :absent }),
  }
}

// How far an athlete has got. Rounds count from 1.
pub type Progress = still_in | missed_in(round: Int) | retired_in(round: Int)

pub fn Progress.beats(self, other: Progress) -> Bool {
  claim result == (@rank() > other.rank())

  match (self, other) {
    (_, :still_in) => false
    (:still_in, _) => true
    (:missed_in(own), :retired_in(theirs)) => own >= theirs
    (:missed_in(own) | :retired_in(own), :missed_in(theirs) | :retired_in(theirs)) => own > theirs
  }
}

// Those who are left come first, then a later round of leaving, and then a miss before a
// retirement.
spec fn Progress.rank(self) -> (Int, Int, Int) {
  match self {
    :still_in => (1, 0, 0)
    :missed_in(round) => (0, round, 1)
    :retired_in(round) => (0, round, 0)
  }
}

pub type JumpOff { pub readonly rounds: List<Round> }
  claim @rounds.size >= 1
  claim every round in @rounds { round.cells.size == @rounds[0].cells.size }
  claim every later in 1..@rounds.size {
    every i, cell in @rounds[later].cells { cell is :absent or stays(@rounds[0], i) }
  }

  claim every i in 1..@rounds.size { follows(@rounds[i - 1], @rounds[i]) }

  // Until there's a winner, someone has a try to take.
  claim @rounds[@rounds.size - 1].cells.has(:due) or not has_two_left(@rounds[@rounds.size - 1])

spec fn follows(earlier: Round, later: Round) -> Bool {
  not earlier.cells.has(:due)
    and has_two_left(earlier)
    and later.height
      == (if earlier.cells.has(:marked(:cleared)) {
        min(earlier.height + 2, 300)
      } else {
        max(earlier.height - 2, 50)
      })
    and every i, cell in later.cells { (cell is not :absent) == stays(earlier, i) }
}

pub fn JumpOff.new(take first: Round) -> JumpOff {
  require first.cells.has(:due)

  JumpOff { rounds: [first] }
}

// The number of the round that's under way, or in which it stopped.
pub fn JumpOff.round_number(self) -> Size { @rounds.size }

pub fn JumpOff.latest(self) -> read Round { @rounds[@rounds.size - 1] }

pub fn JumpOff.is_won(self) -> Bool { @latest().is_won() }

pub fn JumpOff.is_due(self, position: Size) -> Bool {
  @latest().cells[position] is :due and not @is_won()
}

// The next round begins as soon as this one is finished, unless there's a winner.
pub fn JumpOff.mark(edit self, position: Size, mark: RoundMark) {
  require position < @latest().cells.size and @is_due(position)
  claim is_marked(old self, position, mark, self)

  latest = @rounds.size - 1
  @rounds[latest].cells[position] = :marked(mark)
  if @rounds[latest].is_finished() and not @rounds[latest].is_won() {
    @rounds.push(@rounds[latest].next())
  }
}

// Whether `now` is `was` with this one mark in its latest round, and perhaps a blank round after
// it.
pub spec fn is_marked(was: JumpOff, position: Int, mark: RoundMark, now: JumpOff) -> Bool {
  latest = was.rounds.size - 1
  latest < now.rounds.size <= latest + 2
    and (every i in 0..latest { identical(now.rounds[i], was.rounds[i]) })
    and now.rounds[latest].height == was.rounds[latest].height
    and now.rounds[latest].cells.size == was.rounds[latest].cells.size
    and (every i, cell in now.rounds[latest].cells {
      cell == (if i == position { Cell.marked(mark) } else { was.rounds[latest].cells[i] })
    })
    and (now.rounds.size == latest + 1
      or every cell in now.rounds[latest + 1].cells { cell is not :marked(_) })
}

// Returns none for an athlete who was never in it.
pub fn JumpOff.progress(self, position: Size) -> Progress? {
  require position < @latest().cells.size
  claim (result is none) == (@rounds[0].cells[position] is :absent)
  claim (result is some(:still_in)) == stays(@rounds[@rounds.size - 1], position)
  claim if result is some(:retired_in(round)) {
    1 <= round <= @rounds.size and @rounds[round - 1].cells[position] is :marked(:retired)
  }

  claim if result is some(:missed_in(round)) {
    1 <= round <= @rounds.size
      and @rounds[round - 1].cells[position] is :marked(:missed)
      and not stays(@rounds[round - 1], position)
  }

  if @latest().left()[position] { return :still_in }
  last = try @rounds.find_last_where(round => round.cells[position] is not :absent)
  has_retired = @rounds[last].cells[position] is :marked(:retired)
  if has_retired { :retired_in(last + 1) } else { :missed_in(last + 1) }
}

// Only a finished round counts.
pub fn JumpOff.highest_clearance(self, position: Size) -> Height? {
  @rounds
    .filter(round => round.cells[position] is :marked(:cleared) and round.is_finished())
    .map(round => round.height)
    .max()
}
