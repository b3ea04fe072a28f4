// Plays a jump-off among three from a script such as "XXX OOX X", which has a word for each round.
// Each mark goes to the first athlete who is still to jump.
fn played(height: Height, script: Str) -> JumpOff {
  var jump_off = JumpOff(Round { height, cells: [:due, :due, :due] })
  for letter in script.replace(" ", "").bytes {
    position = jump_off.latest().cells.find(:due) else panic("nobody is still to jump")
    jump_off.mark(position, match letter {
      'O' => :cleared
      'X' => :missed
      else => :retired
    })
  }

  jump_off
}

fn heights_of(jump_off: JumpOff) -> List<Height> { jump_off.rounds.map(round => round.height) }

fn progress_of(script: Str) -> List<Progress> {
  jump_off = played(155, script)
  List.filled_by(3, position => jump_off.progress(position) else panic("all three are in it"))
}

test "the bar goes up 2 cm after a round that anyone cleared, and otherwise down" {
  expect heights_of(played(155, "XXX OOX XX Xr")) == [155, 153, 155, 153]
  expect heights_of(played(155, "OO")) == [155]
}

test "the bar stops at 0.50 and 3.00" {
  expect heights_of(played(299, "OOO OOO XXX")) == [299, 300, 300, 298]
  expect heights_of(played(51, "XXX XXX OOO")) == [51, 50, 50, 52]
}

test "those who missed leave only when the round is finished, and only if someone cleared" {
  expect progress_of(each("", "OX", "XXX", "OOO")) == [:still_in, :still_in, :still_in]
  expect progress_of("OXX") == [:still_in, :missed_in(1), :missed_in(1)]
  expect progress_of("XXX OOX XO") == [:missed_in(3), :still_in, :missed_in(2)]
}

test "an athlete who retires leaves at once" {
  expect progress_of("r") == [:retired_in(1), :still_in, :still_in]
  expect progress_of("XXr") == [:still_in, :still_in, :retired_in(1)]
  expect progress_of("OXr") == [:still_in, :missed_in(1), :retired_in(1)]
}

test "the last one left wins at once, even without a clearance, and no round follows" {
  won = played(155, each("rr", "Xrr", "OXX"))
  expect won.is_won() and won.round_number() == 1 and not won.is_due(each(0, 1, 2))
  expect not played(155, each("", "r", "Xr", "OX", "OOX")).is_won()
}

test "a later round of leaving is ahead, and within a round a miss is ahead of retiring" {
  best_first: List<Progress> = [
    :still_in, :missed_in(2), :retired_in(2), :missed_in(1), :retired_in(1),
  ]
  (a, b) = (each(0..5), each(0..5))
  expect best_first[a].beats(best_first[b]) == (a < b)
}

test "a clearance counts once its round is finished" {
  expect played(155, "OO").highest_clearance(0) is none
  expect played(155, "OOX O").highest_clearance(0) == 155
  expect played(155, "OOX O").highest_clearance(2) is none
  expect played(155, "OOO XXX XXX OXX").highest_clearance(0) == 155
}
