import ./helpers/notation { all_level, line, scripted }

fn score_of(notation: Str) -> Score {
  score(line("ann", notation).attempts) else panic("no height")
}

expect score_of("XO XXO - XO XXX") == Score { best: 165, misses_at_best: 1, misses_up_to_best: 4 }
expect score(line("ann", each("", "- -", "X- XX")).attempts) is none

test "a greater height wins, however many misses it took" {
  expect score_of("XXO XXO").beats(score_of("O XXX"))
}

test "misses at the best height are compared before the earlier ones" {
  expect score_of("XXO XXO O").beats(score_of("O O XO"))
}

test "misses that were carried count towards the total, but not at the height that was cleared" {
  expect score_of("XX- O") == Score { best: 155, misses_at_best: 0, misses_up_to_best: 2 }
  expect score_of("XX- O").beats(score_of("O XO"))
}

test "passes, and misses above the best height, separate nobody" {
  expect score_of("O O XXX") == score_of(each("- O", "O O X- Xr", "O O - - XXX"))
}

test "level athletes share a place, and one with no height has none" {
  expect places(scripted("150 ann:O bo:O cy:X cy:O")) == [some(1), some(1), some(3)]
  expect places(scripted("150 ann:X bo:X cy:O bo:O")) == [none, some(2), some(1)]
}

test "a jump-off orders the leaders by how long they last" {
  expect places(scripted("{all_level} jump-off ann:O bo:X")) == [some(1), some(1), some(1)]
  expect places(scripted("{all_level} jump-off ann:O bo:X cy:X")) == [some(1), some(2), some(2)]
  expect places(scripted("{all_level} jump-off ann:r bo:X cy:O")) == [some(3), some(2), some(1)]
  expect places(scripted("{all_level} jump-off ann:X bo:O cy:O bo:r"))
    == [some(3), some(2), some(1)]
}
