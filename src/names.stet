// Tells which names are one pilot's. A name that's typed in two ways mustn't split a roster, since
// each half might pass.
import unicode

// What's left of a name without the ways in which it can be typed. Accents still count.
pub type Key = distinct Text where not it.is_empty()

// `shown` is the name as it was typed, with one plain space for each run of spaces.
pub data Name { shown: Text, key: Key }

// Returns none if the text has no letter or digit.
pub fn Name.read(typed: Str) -> Name? {
  Name { shown: unicode.words(typed).join(" "), key: try key_of(typed) }
}

// Whether the text has nothing to see.
pub fn is_blank(typed: Str) -> Bool { typed.chars.all(is_unseen) }

// Whether the text may name several pilots. NFKC brings the marks of other widths to these.
pub fn is_shared(typed: Str) -> Bool {
  unicode.nfkc(typed).bytes.any(byte => byte is '/' | '&' | '+')
}

fn key_of(typed: Str) -> Key? {
  // Each mark becomes a hyphen first, or NFKC would turn ™ into letters and ´ into an accent.
  var seen = ""
  for char in typed.chars {
    if not is_unseen(char) {
      seen.push_char(if is_punctuation(char) { '-' } else { char })
    }
  }

  plain = without_punctuation(unicode.nfkc(seen))
  if not plain.chars.any(char => unicode.is_letter(char) or unicode.is_digit(char)) { return none }

  // Turkish pairs I with ı and İ with i, and other languages I with i, so all four are one letter.
  Key.of(unicode.name_key(plain).replace("i\u{307}", "i").replace("ı", "i"))
}

// Between two digits, each mark leaves a hyphen, so that 1-12 isn't 11-2.
fn without_punctuation(name: Str) -> Text {
  var kept = "", marks = 0, follows_digit = false
  for char in name.chars {
    // The stroke of ≠ and the frame of a keycap emoji are parts of the mark before them.
    if marks > 0 and char is '\u{338}' | '\u{20e3}' { continue }
    if is_punctuation(char) {
      marks += 1
      continue
    }

    is_digit = unicode.is_digit(char)
    if follows_digit and is_digit { kept.add("-".repeat(marks)) }
    kept.push_char(char)
    marks = 0
    follows_digit = is_digit
  }

  kept
}

fn is_unseen(char: Char) -> Bool {
  char.is_space() or unicode.is_default_ignorable(char) or unicode.category(char) is :control
}

// Symbols count as punctuation, and so do two apostrophes that Unicode files as letters.
fn is_punctuation(char: Char) -> Bool {
  char is 'ʻ' | 'ʼ' or (unicode.is_punctuation_or_symbol(char) and not is_letter_form(char))
}

// Unicode files some forms of a letter as symbols, such as Ⓐ, or the radical that a PDF gives for
// 山.
fn is_letter_form(char: Char) -> Bool {
  unicode.category(char) is :other_symbol
    and unicode.nfkc("{char}").char_list() is [plain]
    and unicode.is_letter(plain)
}
