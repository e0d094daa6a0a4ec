// Decides which names are one farmer's. Pasted text carries characters that can't be seen, and they
// mustn't split a farmer into two who look alike. Terms' names are compared in the same way.
import unicode

pub type Name = Text where it.chars.any(c => is_visible(c)), "can't be blank"

// A spreadsheet may save any name as ???, and a clerk may write -do- for any. Neither says who the
// farmer is.
pub type FarmerName = Name
  where it.chars.any(c => is_letter_or_digit(c)), "must have a letter or a digit",
    not is_ditto(it), "must be a name, and not -do-"

fn is_visible(c: Char) -> Bool { not c.is_space() and not unicode.is_default_ignorable(c) }

// Unicode counts a few invisible fillers as letters, but `tidied` drops them.
fn is_letter_or_digit(c: Char) -> Bool {
  (unicode.is_letter(c) or unicode.is_digit(c)) and is_visible(c)
}

// Looking for a hyphen first saves working out a second key for most names.
fn is_ditto(name: Str) -> Bool { name.has('-') and key(name) == "-do-" }

// Joiners have no shape of their own, but they can change that of the letters beside them.
fn is_joiner(c: Char) -> Bool { c is '\u{200c}' | '\u{200d}' }

// The sign that takes away a consonant's vowel. Unicode has it at the same place in each of the
// scripts from Devanagari to Malayalam.
fn is_virama(c: Char) -> Bool { c is '\u{900}'..='\u{d7f}' and Int(c) % 0x80 == 0x4d }

// The name as it's printed, with no spaces around it, and nothing invisible but its joiners.
pub fn tidied(name: Str) -> Text {
  var tidy = ""
  for c in name.chars {
    if is_joiner(c) or not unicode.is_default_ignorable(c) { tidy.push_char(c) }
  }

  unicode.trim(tidy)
}

// Two names are one farmer's if they have the same key.
pub fn key(name: Str) -> Text {
  chars = without_final_non_joiners(tidied(name))
  var spelling = ""
  for at, c in chars {
    // Only beside a virama does a joiner spell a different word.
    if is_joiner(c) and not is_beside_virama(chars, at) { continue }
    spelling.push_char(if c == '’' { '\'' } else { c })
  }

  unicode.name_key(unicode.words(spelling).join(" "))
}

// U+200C keeps a letter from joining the next, so it changes nothing at the end of a word.
fn without_final_non_joiners(name: Str) -> List<Char> {
  var chars = List<Char>(), is_followed = false
  for c in reverse name.char_list() {
    if is_visible(c) { is_followed = true } else if c.is_space() { is_followed = false }
    if is_followed or c != '\u{200c}' { chars.push(c) }
  }

  chars.reverse()
  chars
}

fn is_beside_virama(chars: [Char], at: Size) -> Bool {
  [at - 1, at + 1].any(side => chars.get(side) is some(c) and is_virama(c))
}
