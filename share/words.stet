// Small pieces of English.

pub fn ordinal(number: Int) -> Text {
  if 11 <= number % 100 <= 13 { return "{number}th" }
  match number % 10 {
    1 => "{number}st"
    2 => "{number}nd"
    3 => "{number}rd"
    else => "{number}th"
  }
}

pub fn listed(names: [Text]) -> Text {
  if names.size <= 1 { return names.join("") }
  last = names.size - 1
  "{names[..last].join(", ")} and {names[last]}"
}

pub fn misses(count: Int) -> Text {
  if count == 0 { "no misses" } else { count.with_noun("miss", "misses") }
}

expect [1, 2, 3, 4, 11, 12, 13, 21].map(ordinal).join(" ") == "1st 2nd 3rd 4th 11th 12th 13th 21st"
expect listed(["Ann"]) == "Ann" and listed(["Ann", "Bo", "Cy"]) == "Ann, Bo and Cy"
