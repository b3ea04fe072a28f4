// Places, and what separates athletes whose best heights are equal.
import ../share/heights { Height }
import ./card { Card }
import ./jumper { Attempt, Jumper }

// All that an athlete's place depends on. `misses_up_to_best` includes those at the best height.
pub data Score { best: Height, misses_at_best: Size, misses_up_to_best: Size }

// An athlete who has cleared nothing has no score.
pub fn score(attempts: [Attempt]) -> Score? {
  claim (result is none) == attempts.all(it => it.outcome is :missed)
  claim if result is some(found) {
    attempts.has(Attempt { height: found.best, outcome: :cleared })
      and attempts.all(it => it.outcome is :missed or it.height <= found.best)
      and found.misses_at_best
        == attempts.count(it => it.outcome is :missed and it.height == found.best)
      and found.misses_up_to_best
        == attempts.count(it => it.outcome is :missed and it.height <= found.best)
  }

  best = try best_height(attempts)
  Score {
    best,
    misses_at_best: attempts.count(it => it.outcome is :missed and it.height == best),
    misses_up_to_best: attempts.count(it => it.outcome is :missed and it.height <= best),
  }
}

fn best_height(attempts: [Attempt]) -> Height? {
  attempts.filter(it => it.outcome is :cleared).map(it => it.height).max()
}

// The three tests, in the order that they're tried.
pub type Test = best_height | misses_at_best | misses_up_to_best

// Returns the first test on which two scores differ, or none if they're level on all three.
pub fn deciding_test(a: Score, b: Score) -> Test? {
  if a.best != b.best { return :best_height }
  if a.misses_at_best != b.misses_at_best { return :misses_at_best }
  if a.misses_up_to_best != b.misses_up_to_best { return :misses_up_to_best }
  none
}

// This goes by `deciding_test`, so that the reason which is shown is the one that decided.
pub fn Score.beats(self, other: Score) -> Bool {
  claim result
    == ((-@best, @misses_at_best, @misses_up_to_best)
      < (-other.best, other.misses_at_best, other.misses_up_to_best))

  match deciding_test(self, other) {
    some(:best_height) => @best > other.best
    some(:misses_at_best) => @misses_at_best < other.misses_at_best
    some(:misses_up_to_best) => @misses_up_to_best < other.misses_up_to_best
    none => false
  }
}

// Athletes who are level share a place, and the next is left empty, as in 1, 2, 2, 4.
pub fn place(own: Score, field: [Score?]) -> Int {
  1 + field.count(other => other is some(rival) and rival.beats(own))
}

// In start order.
pub fn scores(card: Card) -> List<Score?> { card.jumpers.map(jumper => score(jumper.attempts)) }

// Whether this athlete has a height, and nobody is ahead of them in the main competition.
pub spec fn leads(jumpers: [Jumper], position: Int) -> Bool {
  score(jumpers[position].attempts) is some(own)
    and every it in jumpers { not (score(it.attempts) is some(rival) and rival.beats(own)) }
}

// The places before any jump-off, in start order.
pub fn main_places(card: Card) -> List<Int?> {
  claim result.size == card.jumpers.size

  // An athlete's place is one more than the number of athletes who are ahead of them.
  claim every i, jumper in card.jumpers {
    if score(jumper.attempts) is some(own) {
      result[i]
        == 1 + card.jumpers.count(it => score(it.attempts) is some(rival) and rival.beats(own))
    }
  }

  claim every i, place in result { (place == 1) == leads(card.jumpers, i) }

  field = scores(card)
  field.map(entry => entry.map(own => place(own, field)))
}

// In start order.
pub fn places(card: Card) -> List<Int?> {
  spec before = main_places(card)
  claim result.size == card.jumpers.size
  claim if card.jump_off is none { result == before }

  // A jump-off changes no place but first, and puts none of the leaders behind anyone else.
  claim every i, place in result {
    if before[i] == 1 {
      place is some(own) and 1 <= own <= before.count(it => it == 1)
    } else {
      place == before[i]
    }
  }

  // Each of its athletes has a place one more than the number who have got further in it.
  claim every i, place in result {
    if card.progress(i) is some(own) {
      place
        == 1 + range_list(0, result.size)
          .count(it => card.progress(it) is some(rival) and rival.beats(own))
    }
  }

  main = main_places(card)
  held = card.jump_off else return main
  field = List.filled_by(main.size, position => held.progress(position))
  List.filled_by(main.size, position => match field[position] {
    some(own) => some(1 + field.count(other => other is some(rival) and rival.beats(own)))
    none => main[position]
  })
}

// The height that an athlete is credited with. A jump-off can raise it, and never lowers it.
pub fn result_of(card: Card, position: Size, own: Score) -> Height {
  spec counted =
    card.rounds().filter(it => it.cells[position] is :marked(:cleared) and not it.cells.has(:due))
  claim result >= own.best and every round in counted { result >= round.height }
  claim result == own.best or any round in counted { result == round.height }

  held = card.jump_off else return own.best
  max(own.best, held.highest_clearance(position) else own.best)
}

// The better of two scores always has the better place, and only level scores share one.
pub proof fn places_follow_scores(card: Card, i: Size, j: Size) {
  require i < card.jumpers.size and j < card.jumpers.size

  spec (a, b) = (score(card.jumpers[i].attempts), score(card.jumpers[j].attempts))
  claim (main_places(card)[i] is none) == (a is none)
  claim if a is some(own) and b is some(other) {
    main_places(card)[i] is some(own_place)
      and main_places(card)[j] is some(other_place)
      and (own_place < other_place) == own.beats(other)
      and (own_place == other_place) == (own == other)
  }
}

// However many misses an athlete goes on to have above their best height, their score is the same.
pub proof fn misses_above_best_never_count(
  attempts: List<Attempt>,
  later: List<Attempt>,
  all: List<Attempt>,
) {
  require all == attempts + later
  require every it in later {
    it.outcome is :missed and it.height > (score(attempts)?.best else 0)
  }

  claim score(all) == score(attempts)
}

// In the main competition, nobody's place changes by a miss, a pass, a retirement or a move of the
// bar.
pub proof fn only_a_clearance_changes_places(before: Card, event: card.Event) {
  require event is not :attempt(_, _, :cleared)
  claim if before.after(event) is some(after) { main_places(after) == main_places(before) }

  after = before.after(event) else return
  prove every i in 0..before.jumpers.size {
    score(after.jumpers[i].attempts) == score(before.jumpers[i].attempts)
  } by {
    (earlier, now) = (before.jumpers[i].attempts, after.jumpers[i].attempts)
    if event is :attempt(_, height, outcome) and now.size > earlier.size {
      misses_above_best_never_count(earlier, [Attempt { height, outcome }], now)
    }
  }

  prove identical(scores(after), scores(before))
}
