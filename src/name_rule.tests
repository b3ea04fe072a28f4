// The rule by itself, which is quick enough to try thousands of names. start_list.tests tries each
// way that a name gets on a list.

fn chars_in(categories: [Str]) -> List<Char> {
  var chars = List<Char>()
  for category in categories {
    ranges = unicode.category_ranges(category) else panic("it's a category")
    for range in ranges.chunks(2) {
      for code in range[0]..=range[1] { chars.push(Char.of(code) else panic("it's no surrogate")) }
    }
  }

  chars
}

// Which of these a font leaves blank varies, so none may count. The last are two letters and a mark
// that are blank by design, a private character, and one that's unassigned.
test "no symbol, space or formatting character makes a name, or a difference between two" {
  set_time_limit(2m)
  for char in chars_in(["S", "Z", "Cf"])
      + "\u{13441}\u{13442}\u{16fe4}\u{e000}\u{378}".chars.list() {
    for name in ["{char}", "Ann{char}", "{char}Ann", "Mary {char}Jo"] {
      expect fault(name, ["Ann", "Mary Jo"]) is not none
    }
  }
}

test "any symbol counts as a space" {
  set_time_limit(2m)
  for char in chars_in(["S"]) { expect fault("Mary{char}Jo", ["Mary Jo"]) == some(:taken) }
}

// Chromium gives these no width.
test "a character that takes no room doesn't make a name different inside a word" {
  hidden = each("\u{fff9}", "\u{fffa}", "\u{fffb}", "\u{fffc}")
  expect fault("Ma{hidden}ry\u{2800}Jo", ["Mary Jo"]) == some(:taken)
}

test "a name needs a letter or a digit, and any that can be seen will do" {
  set_time_limit(2m)
  for name in ["?", "- .", "★", "\u{301}"] {
    expect fault(name, [])?.message == "A name needs a letter or a digit."
  }

  for char in chars_in(["LC", "Lm", "N"]) { expect fault("{char}", []) is none }
}
