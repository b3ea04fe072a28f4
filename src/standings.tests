import ./helpers/notation { scripted, scripted_names }

fn sentences(script: Str) -> List<Text> {
  tiebreaks(standings(scripted(script), scripted_names())).map(it => it.sentence)
}

test "different heights need no explaining" {
  expect sentences(each("", "150 ann:O bo:O cy:- 155 ann:O")).is_empty()
}

test "each athlete is compared with the next at the same height" {
  expect sentences("150 ann:X bo:O cy:X ann:X cy:O ann:O 155 ann:O bo:X cy:O bo:O") == [
    "Cy and Ann both had no misses at 1.55. Cy is ahead on misses up to it: 1 against 2.",
    "Ann is ahead of Bo on misses at 1.55: 0 against 1.",
  ]
}

test "athletes who are level are told so, whatever they've missed since" {
  expect sentences("150 ann:O bo:X cy:X bo:O cy:O 155 ann:O bo:X")
    == ["Bo and Cy both had 1 miss at 1.50 and 1 miss up to it, so they share 2nd place."]
}
