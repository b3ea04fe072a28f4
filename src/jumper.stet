// One athlete's line on the card.
import ../share/heights { Height }
import ../share/tries { tries_allowed }

pub type Outcome = cleared | missed

pub data Attempt { height: Height, outcome: Outcome }

pub data Jumper {
  id: Text,
  attempts: List<Attempt> = [],  // in the order that they were taken
  passes: List<Height> = [],     // including any for heights that the bar hasn't reached
  retired_at: Height? = none,
}

// Counts the misses since the last clearance, whatever their heights.
pub fn Jumper.misses_in_a_row(self) -> Size {
  spec count = @attempts.size
  claim result <= count
  claim every i in count - result..count { @attempts[i].outcome is :missed }
  claim result == count or @attempts[count - result - 1].outcome is :cleared

  cleared_at = @attempts.find_last_where(it => it.outcome is :cleared) else return @attempts.size
  @attempts.size - cleared_at - 1
}

pub fn Jumper.is_out(self) -> Bool {
  claim result == has_three_misses_before(@attempts, @attempts.size)

  @misses_in_a_row() >= tries_allowed
}

pub spec fn has_three_misses_before(attempts: [Attempt], end: Int) -> Bool {
  3 <= end <= attempts.size
    and attempts[end - 3].outcome is :missed
    and attempts[end - 2].outcome is :missed
    and attempts[end - 1].outcome is :missed
}

pub fn Jumper.is_in(self) -> Bool {
  claim result == (not has_three_misses_before(@attempts, @attempts.size) and @retired_at is none)

  not @is_out() and @retired_at is none
}

pub fn Jumper.tries_left(self) -> Int { tries_allowed - @misses_in_a_row() }

pub fn Jumper.has_cleared(self, height: Height) -> Bool {
  @attempts.has(Attempt { height, outcome: :cleared })
}

pub fn Jumper.misses_at(self, height: Height) -> Size {
  @attempts.count(it => it.height == height and it.outcome is :missed)
}

// Whether they'd still have a try to take, with the bar at this height.
pub fn Jumper.is_due_at(self, height: Height) -> Bool {
  claim result
    == (not has_three_misses_before(@attempts, @attempts.size)
      and @retired_at is none
      and (every it in @attempts { it.height != height or it.outcome is :missed })
      and (every passed in @passes { passed != height }))

  @is_in() and not @has_cleared(height) and not @passes.has(height)
}
