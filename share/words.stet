// Small pieces of English.

pub fn ordinal(number: Int) -> Text {
  if 11 <= number % 100 <= 13 { return "{number}th" }
  match number % 10 {
    1 => "{number}st"
    2 => "{number}nd"
    3 => "{number}rd"
    else => "{number}th"
  }
}

// A name or a club, as it's written among other words. A browser draws "דנה 3rd" with the 3 first,
// so a name that could do that goes between two invisible marks, which keep its direction to
// itself.
pub fn isolated(name: Str) -> Text {
  if not name.chars.list().any(may_turn_text) { return name }
  var inside = ""
  for char in name.chars {
    // Another isolate's mark, or the end of a paragraph, would let the rest of the name out.
    match char {
      '\u{2066}'..='\u{2069}' => ()
      '\n' | '\r' | '\u{1c}'..='\u{1e}' | '\u{85}' | '\u{2029}' => inside.push(' ')
      else => inside.push_char(char)
    }
  }

  "\u{2068}{inside}\u{2069}"
}

// These are the blocks that Unicode keeps for right-to-left scripts, and the marks of direction.
fn may_turn_text(char: Char) -> Bool {
  char is '\u{590}'..='\u{8ff}' | '\u{fb1d}'..='\u{fdff}' | '\u{fe70}'..='\u{fefe}'
    or char is '\u{10800}'..='\u{10fff}' | '\u{1e800}'..='\u{1efff}'
    or char is '\u{200f}' | '\u{202a}'..='\u{202e}' | '\u{2066}'..='\u{2069}'
}

pub fn listed(names: [Text]) -> Text {
  shown = names.map(name => isolated(name))
  if shown.size <= 1 { return shown.join("") }
  last = shown.size - 1
  "{shown[..last].join(", ")} and {shown[last]}"
}

pub fn misses(count: Int) -> Text {
  if count == 0 { "no misses" } else { count.with_noun("miss", "misses") }
}

expect [1, 2, 3, 4, 11, 12, 13, 21].map(ordinal).join(" ") == "1st 2nd 3rd 4th 11th 12th 13th 21st"
expect listed(["Ann"]) == "Ann" and listed(["Ann", "Bo", "Cy"]) == "Ann, Bo and Cy"
