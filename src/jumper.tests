import ./helpers/notation { line }

test "misses carry across heights and passes" {
  expect line("ann", "O XX-").tries_left() == 1
  expect line("ann", each("XXX", "O XX- X", "X- X- - X")).is_out()
}

test "a clearance resets the misses" {
  expect line("ann", "XX- O").tries_left() == 3
  expect line("ann", "XXO XXO XX").is_in()
}

test "an athlete is due until they clear, pass, retire or go out" {
  expect line("ann", each("", "X", "XX")).is_due_at(150)
  expect not line("ann", each("O", "XO", "-", "X-", "XXX", "r")).is_due_at(150)
}
