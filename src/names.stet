// Tells which names are one pilot's. A name that's typed in two ways mustn't split a roster, since
// each half might pass.
import unicode

// What's left of a name without the ways in which it can be typed. Accents still count.
pub type Key = distinct Text where not it.is_empty()

// `shown` is the name as it was typed, with one plain space for each run of spaces.
pub data Name { shown: Text, key: Key }

// Returns none if the text has no letter or digit.
pub fn Name.read(typed: Str) -> Name? {
  if not typed.chars.any(is_letter_or_digit) { return none }
  Name { shown: unicode.words(typed).join(" "), key: try key_of(typed) }
}

// Whether the text has nothing to see.
pub fn is_blank(typed: Str) -> Bool { typed.chars.all(is_unseen) }

// Whether the text may name several pilots. NFKC brings the marks of other widths to these.
pub fn is_shared(typed: Str) -> Bool {
  unicode.nfkc(typed).bytes.any(byte => byte is '/' | '&' | '+')
}

fn key_of(typed: Str) -> Key? {
  var plain = ""
  for char in typed.chars {
    if not is_unseen(char) { plain.push_char(plain_form(char)) }
  }

  // Turkish pairs I with ı and İ with i, and other languages I with i, so all four are one letter.
  Key.of(unicode.name_key(unicode.nfkc(plain)).replace("i\u{307}", "i").replace("ı", "i"))
}

fn is_unseen(char: Char) -> Bool {
  char.is_space() or unicode.is_default_ignorable(char) or unicode.category(char) is :control
}

// In any form, such as ② for 2.
fn is_letter_or_digit(char: Char) -> Bool {
  if is_unseen(char) or is_punctuation(char) { return false }
  unicode.nfkc("{char}").chars.any(part => unicode.is_letter(part) or unicode.is_digit(part))
}

// Symbols count as punctuation, and so do two apostrophes that Unicode files as letters.
fn is_punctuation(char: Char) -> Bool {
  char is 'ʻ' | 'ʼ' or (unicode.is_punctuation_or_symbol(char) and not is_letter_form(char))
}

// Unicode files some forms of a letter as symbols, such as Ⓐ, or the radical that a PDF gives for
// 山.
fn is_letter_form(char: Char) -> Bool {
  unicode.category(char) is :other_symbol
    and unicode.nfkc("{char}").char_list() is [plain]
    and unicode.is_letter(plain)
}

// Keyboards and word processors have their own apostrophes and hyphens.
fn plain_form(char: Char) -> Char {
  match char {
    '’' | '‘' | 'ʼ' | '`' | '´' => '\''
    _ if unicode.category(char) is :dash_punctuation => '-'
    else => char
  }
}
