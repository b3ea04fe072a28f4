// Cards and lines that are written out as text, for the tests of the sport's rules.
import ../../share/heights { Height }
import ../card { Card }
import ../jumper { Attempt, Jumper }
import ../standings { Names }

pub const scripted_ids: List<Text> = ["ann", "bo", "cy"]

pub fn scripted_names() -> Names {
  Map.of([("ann", "Ann"), ("bo", "Bo"), ("cy", "Cy")], it => (Text(it.0), Text(it.1)))
}

// Builds a card from a script such as "150 ann:X bo:O cy:- 155 ann:r". A number raises the bar, and
// a mark is for the bar's height. After the word "jump-off", it's for the round that's under way.
pub fn scripted(script: Str) -> Card {
  var card = Card(scripted_ids)
  for word in script.words() {
    (id, mark) = word.cut(':')
    bar = card.bar else 50
    if card.round_number() is some(round) {
      card.apply(:jump_off(id, round, match mark {
        some("O") => :cleared
        some("X") => :missed
        else => :retired
      }))

      continue
    }

    card.apply(match mark {
      none if id == "jump-off" => :start_jump_off
      none => :raise(heights.parse(id) else panic("that isn't a height"))
      some("O") => :attempt(id, bar, :cleared)
      some("X") => :attempt(id, bar, :missed)
      some("-") => :pass(id, bar)
      else => :retire(id)
    })
  }

  card
}

// All three share first with 1.50. Bo passed 1.55, and went out at 1.60.
pub const all_level =
  "150 ann:O bo:O cy:O 155 ann:X ann:X ann:X bo:- cy:X cy:X cy:X 160 bo:X bo:X bo:X"

// Builds a line from the usual notation, as in "XO XX- X", with the bar going up by 5 cm from 1.50.
pub fn line(id: Str, notation: Str) -> Jumper {
  var jumper = Jumper { id }
  for i, cell in notation.words() {
    height = Height(150 + 5 * i)
    for mark in cell.chars {
      match mark {
        'O' => jumper.attempts.push(Attempt { height, outcome: :cleared })
        'X' => jumper.attempts.push(Attempt { height, outcome: :missed })
        '-' => jumper.passes.push(height)
        else => jumper.retired_at = height
      }
    }
  }

  jumper
}
