// Tells which names are one pilot's. A name that's typed in two ways mustn't split a roster, since
// each half might pass.
import unicode

// What's left of a name without the ways in which it can be typed. Accents still count.
pub type Key = distinct Text where not it.is_empty()

// `shown` is the name as it was typed, with one plain space for each run of spaces.
pub data Name { shown: Text, key: Key }

// Returns none if the text has nothing to see.
pub fn Name.read(typed: Str) -> Name? {
  Name { shown: unicode.words(typed).join(" "), key: try key_of(typed) }
}

fn key_of(typed: Str) -> Key? {
  var plain = ""
  for char in typed.chars {
    if not is_unseen(char) { plain.push_char(plain_form(char)) }
  }

  // Turkish pairs I with ı and İ with i, and other languages I with i, so all four are one letter.
  Key.of(unicode.name_key(unicode.nfkc(plain)).replace("i\u{307}", "i").replace("ı", "i"))
}

fn is_unseen(char: Char) -> Bool {
  char.is_space() or unicode.is_default_ignorable(char) or unicode.category(char) is :control
}

// Keyboards and word processors have their own apostrophes and hyphens.
fn plain_form(char: Char) -> Char {
  match char {
    '’' | '‘' | 'ʼ' | '`' | '´' => '\''
    _ if unicode.category(char) is :dash_punctuation => '-'
    else => char
  }
}
