// Decides which names are one farmer's. Pasted text carries characters that can't be seen, and they
// mustn't split a farmer into two who look alike. Terms' names are compared in the same way.
import unicode

pub type Name = Text where it.chars.any(c => is_visible(c)), "can't be blank"

// A spreadsheet may save any name as ???, and a clerk may write -do- for any. Neither says who the
// farmer is.
pub type FarmerName = Name
  where it.chars.any(c => is_letter_or_digit(c)), "must have a letter or a digit",
    not is_ditto(it), "must be a name, and not -do-"

fn is_visible(c: Char) -> Bool { not c.is_space() and not unicode.is_default_ignorable(c) }

// Unicode counts a few invisible fillers as letters, but `printed` drops them.
fn is_letter_or_digit(c: Char) -> Bool {
  (unicode.is_letter(c) or unicode.is_digit(c)) and is_visible(c)
}

// Looking for a hyphen first saves working out a second key for most names.
fn is_ditto(name: Str) -> Bool { name.has('-') and key(name) == "-do-" }

// Joiners have no shape of their own, but they can change that of the letters beside them.
const non_joiner = '\u{200c}'
const joiner = '\u{200d}'

fn is_either_joiner(c: Char) -> Bool { c == non_joiner or c == joiner }

// The sign that takes away a consonant's vowel. Unicode has it at the same place in each of the
// scripts from Devanagari to Malayalam.
fn is_virama(c: Char) -> Bool { c is '\u{900}'..='\u{d7f}' and Int(c) % 0x80 == 0x4d }

// The name as it's printed, with no spaces around it, and nothing invisible but its joiners.
pub fn printed(name: Str) -> Text {
  var kept = ""
  for c in name.chars {
    if is_either_joiner(c) or not unicode.is_default_ignorable(c) { kept.push_char(c) }
  }

  unicode.trim(kept)
}

// Two names are one farmer's if they have the same key. It takes a name as it was typed, and
// ignores its case, its spacing and whatever isn't part of a word's spelling.
pub fn key(name: Str) -> Text {
  words = unicode.words(name).filter_map(word => spelling(word))
  unicode.name_key(with_plain_apostrophes(words.join(" ")))
}

// A word's visible characters, and any joiner beside a virama, since only there does one spell a
// different word. This is none if the word has nothing to see.
fn spelling(word: Str) -> Text? {
  if word.chars.all(c => is_visible(c)) { return word }  // Most words need no more work.

  // A non-joiner keeps a letter from joining the next, so it shapes nothing after the last one.
  chars = word.char_list()
  last = try chars.find_last_where(c => is_visible(c))
  var shaping = List<Char>()
  for at, c in chars {
    if is_visible(c) or c == joiner or (c == non_joiner and at < last) { shaping.push(c) }
  }

  var spelled = ""
  for at, c in shaping {
    if not is_either_joiner(c) or is_beside_virama(shaping, at) { spelled.push_char(c) }
  }

  spelled
}

fn is_beside_virama(chars: [Char], at: Size) -> Bool {
  [at - 1, at + 1].any(side => chars.get(side) is some(c) and is_virama(c))
}

// Phones and spreadsheets turn ' into ’ as it's typed, so one clerk's D'Souza is another's D’Souza.
fn with_plain_apostrophes(name: Str) -> Text { name.replace("’", "'") }
