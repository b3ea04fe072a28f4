// What a clearance would change. It's found by entering one on a copy of the card, so it can't
// disagree with what happens.
import ../share/heights { metres }
import ../share/words
import ./card { Card }
import ./ranking
import ./standings { Names, Standing }

// `place` is written out, as in "equal 2nd".
pub data Forecast { place: Text, headline: Text, details: List<Text> }

// Returns none unless the athlete is still to jump at the bar's height.
pub fn if_cleared(card: Card, names: Names, athlete_id: Str) -> Forecast? {
  if card.round_number() is some(round) { return in_jump_off(card, names, athlete_id, round) }
  cleared = try card.after(:attempt(athlete_id, try card.bar, :cleared))
  (before, after) = (standings.standings(card, names), standings.standings(cleared, names))
  own = after.first_where(it => it.id == athlete_id) else panic("a clearance earns a place")
  was = before.first_where(it => it.id == athlete_id)
  rivals = after.filter(it => it.id != athlete_id)

  level = rivals.filter(it => it.place == own.place)
  overtaken = rivals.filter(
    it => it.place > own.place and not (was is some(earlier) and earlier.score.beats(it.score))
  )

  var details = List<Text>()
  if not overtaken.is_empty() { details.push("Overtakes {names_of(overtaken)}.") }
  if not level.is_empty() { details.push("Level with {names_of(level)}.") }
  if rivals.last_where(it => it.place < own.place) is some(nearest) {
    details.push("Stays behind {words.isolated(nearest.name)}, who had {advantage(nearest, own)}.")
  }

  ordinal = words.ordinal(own.place)
  place: Text = if level.is_empty() { ordinal } else { "equal {ordinal}" }
  Forecast { place, headline: headline(own, place, was?.place), details }
}

fn in_jump_off(card: Card, names: Names, athlete_id: Str, round: Int) -> Forecast? {
  cleared = try card.after(:jump_off(athlete_id, round, :cleared))
  name = words.isolated(names.get(athlete_id) else panic("every athlete has a name"))
  if cleared.is_over() {
    Forecast {
      place: "1st",
      headline: "A clearance would win the jump-off for {name}.",
      details: [],
    }
  } else {
    Forecast {
      place: "equal 1st",
      headline: "A clearance would keep {name} in the jump-off.",
      details: [],
    }
  }
}

fn headline(own: Standing, place: Str, place_before: Int?) -> Text {
  name = words.isolated(own.name)
  match place_before {
    none => "A clearance would put {name} {place}."
    some(earlier) if earlier == own.place => "A clearance would keep {name} {place}."
    some(earlier) => "A clearance would lift {name} from {words.ordinal(earlier)} to {place}."
  }
}

// Nobody has cleared more than the bar's height, so a rival who stays ahead does so on misses.
fn advantage(rival: Standing, own: Standing) -> Text {
  height = metres(own.score.best)
  if ranking.deciding_test(rival.score, own.score) is some(:misses_at_best) {
    "fewer misses at {height}"
  } else {
    "fewer misses up to {height}"
  }
}

// A long list would bury the rest, so it's counted.
fn names_of(rivals: [Standing]) -> Text {
  names = rivals.map(it => it.name)
  if names.size <= 3 { return words.listed(names) }
  "{words.isolated(names[0])}, {words.isolated(names[1])} and {names.size - 2} others"
}
