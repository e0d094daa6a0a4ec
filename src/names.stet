// Decides which names are one farmer's. Pasted text carries characters that can't be seen, and they
// mustn't split a farmer into two who look alike. Terms' names and dues' items follow the same
// rules.
import unicode

pub type Name = Text where it.chars.any(c => is_visible(c)), "can't be blank"

fn is_visible(c: Char) -> Bool { not c.is_space() and not unicode.is_default_ignorable(c) }

// Joiners have no shape of their own, but they can change that of the letters beside them.
fn is_joiner(c: Char) -> Bool { c is '\u{200c}' | '\u{200d}' }

// The sign that takes away a consonant's vowel. Unicode has it at the same place in each of the
// scripts from Devanagari to Malayalam.
fn is_virama(c: Char) -> Bool { c is '\u{900}'..='\u{d7f}' and Int(c) % 0x80 == 0x4d }

// The name as it's printed, with no spaces around it, and nothing invisible but its joiners.
pub fn tidied(name: Str) -> Text {
  var tidy = ""
  for c in name.chars {
    if is_joiner(c) or not unicode.is_default_ignorable(c) { tidy.push_char(c) }
  }

  unicode.trim(tidy)
}

// Two names are one farmer's if they have the same key.
pub fn key(name: Str) -> Text {
  chars = tidied(name).char_list()
  var spelling = ""
  for at, c in chars {
    // Only beside a virama does a joiner spell a different word.
    if not is_joiner(c) or is_beside_virama(chars, at) { spelling.push_char(c) }
  }

  unicode.name_key(unicode.words(spelling).join(" "))
}

fn is_beside_virama(chars: [Char], at: Size) -> Bool {
  [at - 1, at + 1].any(side => chars.get(side) is some(c) and is_virama(c))
}
