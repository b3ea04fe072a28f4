import ./helpers/notation { scripted, scripted_names }

fn told(script: Str, athlete_id: Str) -> Text {
  forecast = if_cleared(scripted(script), scripted_names(), athlete_id) else return ""
  ([forecast.headline] + forecast.details).join(" ")
}

test "there's no forecast for someone who can't jump" {
  expect told(each("", "150 ann:O", "150 ann:-", "150 ann:X ann:X ann:X"), "ann") == ""
}

test "a first clearance earns a place" {
  expect told("150", "ann") == "A clearance would put Ann 1st."
  expect told("150 ann:O", "bo") == "A clearance would put Bo equal 1st. Level with Ann."
}

test "it names who would be overtaken, and not who is already behind" {
  expect told("150 ann:O bo:X cy:X bo:O cy:X cy:O 155", "bo")
    == "A clearance would lift Bo from 2nd to 1st. Overtakes Ann."
  expect told("150 ann:O bo:O cy:X cy:O 155", "bo")
    == "A clearance would keep Bo 1st. Overtakes Ann."
}

test "it says why the nearest rival would stay ahead" {
  expect told("150 ann:O bo:X", "bo")
    == "A clearance would put Bo 2nd. Stays behind Ann, who had fewer misses at 1.50."
  expect told("150 ann:O bo:X cy:O bo:- 155 ann:O", "bo")
    == "A clearance would put Bo 2nd. Overtakes Cy. Stays behind Ann, who had fewer misses up to 1.55."
}

test "a crowd is counted" {
  ids: List<Text> = ["A", "B", "C", "D", "E", "F"]
  var crowded = Card(ids)
  crowded.apply(:raise(150))
  for id in ids[..5] { crowded.apply(:attempt(id, 150, :cleared)) }
  expect if_cleared(crowded, Map.of(ids, id => (id, id)), "F")?.details
    == some(["Level with A, B and 3 others."])
}
