// Which names may go on a start list. Athletes are called by name, so each has to be one that can
// be read, and that a reader can tell from the others.
import unicode

pub table Fault | message: Str {
  unreadable    | "That name has characters that can't be seen. Type it again."
  no_letter     | "A name needs a letter or a digit."
  taken         | "That name is already on the start list. If it's someone else's, add an initial."
}

// `others` are the rest of the start list, and may be older than this rule.
pub fn fault(name: Str, others: [Text]) -> Fault? {
  chars = name.chars.list()
  if chars.any(garbles_text) or chars.all(it => look_of(it) is :nothing | :gap) {
    return :unreadable
  }

  if not as_read(name).chars.list().any(is_letter_or_digit) { return :no_letter }
  if reads_as_any(name, others) or reads_as_any(closed_up(name), others.map(it => closed_up(it))) {
    return :taken
  }

  none
}

// What a reader can count on seeing where a character is.
type Look = nothing | gap | ink_or_gap | ink

fn look_of(char: Char) -> Look {
  category = unicode.category(char)
  if unicode.is_default_ignorable(char) or category is :format { return :nothing }

  // A space, or one of the symbols, hieroglyphs and fillers that are meant to have no ink.
  if unicode.trim("{char}").is_empty()
      or char is '\u{2800}' | '\u{fffc}' | '\u{1d159}' | '\u{13441}' | '\u{13442}' | '\u{16fe4}' {
    return :gap
  }

  // A font may draw nothing for any symbol, or for a character that Unicode hasn't defined.
  if category.label is "Sc" | "Sk" | "Sm" | "So" | "Co" | "Cn" { :ink_or_gap } else { :ink }
}

// Leaves out what a reader might not notice: case, invisible characters and the width of a gap.
fn as_read(name: Str) -> Text {
  var seen = ""
  for char in name.chars {
    match look_of(char) {
      :nothing => ()
      :gap | :ink_or_gap => seen.push(' ')
      :ink => seen.push_char(char)
    }
  }

  unicode.name_key(unicode.words(seen).join(" "))
}

fn reads_as_any(name: Str, others: [Text]) -> Bool {
  wanted = as_read(name)
  others.any(other => as_read(other) == wanted)
}

// U+FFFC is a gap in some browsers and takes no room in others, so names are compared both ways.
fn closed_up(name: Str) -> Text { name.replace("\u{fffc}", "") }

fn is_letter_or_digit(char: Char) -> Bool { unicode.category(char).label[0] is 'L' | 'N' }

// The two ranges change the direction of whatever follows, such as the rest of a sentence.
fn garbles_text(char: Char) -> Bool {
  char is '\u{202a}'..='\u{202e}' | '\u{2066}'..='\u{2069}'
    or (unicode.category(char) is :control and not char.is_space())
}
