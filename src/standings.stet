// The athletes who have a place, in order, and the sentences that explain equal heights.
import ../share/heights { Height, metres }
import ../share/words
import ./card { Card }
import ./jump_off { Progress }
import ./ranking { Score, Test }

// Athletes' names, by their ids.
pub type Names = Map<Text, Text>

// `progress` is none for an athlete who isn't in a jump-off.
pub data Standing {
  id: Text,
  name: Text,
  place: Int,
  score: Score,
  result: Height,
  progress: Progress?,
}

// Whether these are the athletes who have a place, each with their own place and score.
pub spec fn are_of(placed: [Standing], card: Card) -> Bool {
  places = ranking.places(card)
  scores = ranking.scores(card)
  (every it in placed {
    any i, jumper in card.jumpers {
      it.id == jumper.id
        and places[i] == it.place
        and scores[i] == it.score
        and it.result == ranking.result_of(card, i, it.score)
    }
  })
    and (every i, jumper in card.jumpers {
      places[i] is none or any it in placed { it.id == jumper.id and places[i] == it.place }
    })
}

// Those who share a place are in start order.
pub fn standings(card: Card, names: Names) -> List<Standing> {
  claim are_of(result, card)
  claim every it in result { names.get(it.id) == it.name }
  claim every i in 1..result.size { result[i - 1].place <= result[i].place }

  (scores, places) = (ranking.scores(card), ranking.places(card))
  var placed = List<Standing>()
  for i, jumper in card.jumpers {
    invariant every it in placed {
      any j in 0..i {
        it.id == card.jumpers[j].id
          and places[j] == it.place
          and scores[j] == it.score
          and it.result == ranking.result_of(card, j, it.score)
      }
    }

    invariant every j in 0..i {
      places[j] is none
        or any it in placed { it.id == card.jumpers[j].id and places[j] == it.place }
    }

    (some(score), some(place)) = (scores[i], places[i]) else continue
    name = names.get(jumper.id) else panic("every athlete has a name")
    placed.push(Standing {
      id: jumper.id,
      name,
      place,
      score,
      result: ranking.result_of(card, i, score),
      progress: card.progress(i),
    })
  }

  placed.sort_by(standing => standing.place)
  placed
}

// Those who are in first place.
pub fn leaders(card: Card, names: Names) -> List<Standing> {
  spec places = ranking.places(card)
  claim every it in result {
    any i, jumper in card.jumpers { places[i] == 1 and names.get(jumper.id) == it.name }
  }

  claim every i, jumper in card.jumpers {
    places[i] != 1 or any it in result { names.get(jumper.id) == it.name }
  }

  standings(card, names).filter(it => it.place == 1)
}

// Why one athlete is where they are, next to the one below them at the same height. `test` is none
// if none of the three separates them.
pub data Tiebreak { height: Height, ahead_id: Text, behind_id: Text, test: Test?, sentence: Text }

pub fn tiebreaks(placed: [Standing]) -> List<Tiebreak> {
  var found = List<Tiebreak>()
  for i in 1..placed.size {
    (ahead, behind) = (placed[i - 1], placed[i])
    if ahead.score.best != behind.score.best { continue }
    found.push(Tiebreak {
      height: ahead.score.best,
      ahead_id: ahead.id,
      behind_id: behind.id,
      test: ranking.deciding_test(ahead.score, behind.score),
      sentence: explain(ahead, behind),
    })
  }

  found
}

fn explain(ahead: Standing, behind: Standing) -> Text {
  (upper, lower) = (words.isolated(ahead.name), words.isolated(behind.name))
  if (ahead.progress, behind.progress) is (some(own), some(other)) {
    if other is :missed_in(round) | :retired_in(round) and own.beats(other) {
      return "{upper} is ahead of {lower} on round {round} of the jump-off."
    }

    return "{upper} and {lower} are level in the jump-off, so they share {words.ordinal(ahead.place)} place."
  }

  (a, b) = (ahead.score, behind.score)
  height = metres(a.best)
  both: Text = "{upper} and {lower} both had {words.misses(a.misses_at_best)} at {height}"
  match ranking.deciding_test(a, b) {
    some(:best_height) => panic("their heights are equal")
    some(:misses_at_best) => "{upper} is ahead of {lower} on misses at {height}: {a.misses_at_best} against {b.misses_at_best}."
    some(:misses_up_to_best) => "{both}. {upper} is ahead on misses up to it: {a.misses_up_to_best} against {b.misses_up_to_best}."
    none => "{both} and {words.misses(a.misses_up_to_best)} up to it, so they share {words.ordinal(ahead.place)} place."
  }
}
