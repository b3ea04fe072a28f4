// Builds a line from the usual notation, as in "XO XX- X", with the bar going up by 5 cm from 1.50.
pub fn line(id: Str, notation: Str) -> Jumper {
  var jumper = Jumper { id }
  for i, cell in notation.words() {
    height = Height(150 + 5 * i)
    for mark in cell.chars {
      match mark {
        'O' => jumper.attempts.push(Attempt { height, outcome: :cleared })
        'X' => jumper.attempts.push(Attempt { height, outcome: :missed })
        '-' => jumper.passes.push(height)
        else => jumper.retired_at = height
      }
    }
  }

  jumper
}

test "misses carry across heights and passes" {
  expect line("ann", "O XX-").tries_left() == 1
  expect line("ann", each("XXX", "O XX- X", "X- X- - X")).is_out()
}

test "a clearance resets the misses" {
  expect line("ann", "XX- O").tries_left() == 3
  expect line("ann", "XXO XXO XX").is_in()
}

test "an athlete is due until they clear, pass, retire or go out" {
  expect line("ann", each("", "X", "XX")).is_due_at(150)
  expect not line("ann", each("O", "XO", "-", "X-", "XXX", "r")).is_due_at(150)
}
