// Each name goes through the CSV reader, since what matters is which roster a record ends up in.
import random
import ./records { header, read_rows, refusal }

test "no kind of space splits a roster" {
  space = each("  ", "\t", "\u{a0}", " \u{2003}", "\u{2009}", "\u{202f}", "\u{3000}")
  rosters = read_rows([
    "Ann{space}Lee,1970-01-01T00:00Z,1970-01-01T08:00Z,0",
    "Ann Lee,1970-01-01T08:00Z,1970-01-01T16:00Z,0",
  ])
  expect rosters.map(roster => roster.pilot) == ["Ann Lee"]
}

// Different pilots, some of whose names are close. Each has their name as usual and in capitals.
const pilots: [(Str, Str)] = [
  ("Åse de Vries", "ÅSE DE VRIES"),
  ("Ase de Vries", "ASE DE VRIES"),
  ("İlker Işık", "İLKER IŞIK"),
  ("Anne-Marie O'Neil", "ANNE-MARIE O'NEIL"),
  ("J. R. Strauß", "J. R. STRAUSS"),
  ("J. P. Strauß", "J. P. STRAUSS"),
  ("山田 太郎", "山田 太郎"),
  ("Pilot 1-12", "PILOT 1-12"),
  ("Pilot 11-2", "PILOT 11-2"),
]

// Draws a range of the property and then a character, so that a huge range can't crowd out the
// rest.
fn char_with(property: Str, edit rng: random.Rng) -> Text {
  bounds = unicode.property_ranges(property) else panic("no such property")
  at = 2 * rng.below(bounds.size / 2)
  char = Char.of(u32(rng.between(bounds[at], bounds[at + 1]))) else panic("a surrogate")
  "{char}"
}

// Up to two characters that leave no mark on the page.
fn filler(edit rng: random.Rng) -> Text {
  properties = ["White_Space", "Default_Ignorable_Code_Point", "Cc"]
  var text = ""
  for _ in 0..rng.below(3) { text.add(char_with(properties[rng.below(3)], edit rng)) }
  text
}

// Every punctuation mark and symbol that a name may hold.
const name_marks: List<Char> = all_punctuation().filter(char => not joins_pilots(char))

// Half are hyphens and apostrophes, which would be lost among the thousands of symbols.
fn any_mark(edit rng: random.Rng) -> Text {
  match rng.below(4) {
    0 => char_with("Pd", edit rng)
    1 => "{"'’‘ʼ`´＇".char_list()[rng.below(7)]}"
    else => "{name_marks[rng.below(name_marks.size)]}"
  }
}

// The same name, as another person or another keyboard might give it.
fn retyped(name: Str, edit rng: random.Rng) -> Text {
  composed = if rng.chance(0.5) { unicode.nfd(name) } else { unicode.nfc(name) }
  has_number = name.bytes.any(byte => byte.is_digit())
  var text = filler(edit rng)
  for char in composed.chars {
    if not has_number and rng.chance(0.2) { text.add(any_mark(edit rng)) }
    text.add(match char {
      ' ' => ""
      '-' if has_number => any_mark(edit rng)
      '-' | '\'' | '.' => if rng.chance(0.3) { "" } else { any_mark(edit rng) }
      'A'..='Z' if rng.chance(0.1) => "{Char.of(u32(Int(char) + 0xfee0)) else panic("full width")}"
      else => "{char}"
    })

    text.add(filler(edit rng))
  }

  text
}

// A cell that began with a line ending would be refused as a ditto mark, so that one gets a space.
fn quoted(name: Str) -> Text {
  cell = name.replace("\"", "\"\"")
  if cell.starts_with("\n") or cell.starts_with("\r\n") { "\" {cell}\"" } else { "\"{cell}\"" }
}

test "each pilot gets one roster, of all their records and nobody else's" (seed: u64) {
  var rng = random.new(seed), rows = List<Text>(), journeys_by_pilot = Map<Int, List<Int>>()
  for journey in 0..30 {  // The journey's length tells the records apart.
    pilot = rng.below(pilots.size)
    name = retyped(if rng.chance(0.5) { pilots[pilot].0 } else { pilots[pilot].1 }, edit rng)
    rows.push("{quoted(name)},1970-01-01T00:00Z,1970-01-01T01:00Z,{journey}")
    journeys_by_pilot.get_or_insert(pilot, []).push(journey)
  }

  rosters = read_rows(rows.map(row => row[..]))
  expect rosters.map(roster => roster.jobs.map(job => job.home - job.off_ship))
    == journeys_by_pilot.values()
}

test "a name that leaves no mark is blank" (seed: u64) {
  var rng = random.new(seed)
  expect refusal(header + row_of(filler(edit rng))) == "line 2: pilot can't be blank"
}

fn all_chars_with(properties: [Str]) -> List<Char> {
  var chars = List<Char>()
  for property in properties {
    bounds = unicode.property_ranges(property) else panic("no such property")
    for at in 0..bounds.size by 2 {
      for code in bounds[at]..=bounds[at + 1] {
        chars.push(Char.of(u32(code)) else panic("a surrogate"))
      }
    }
  }

  chars
}

// Unicode's punctuation and symbols, without those that are a letter in another form, such as Ⓐ.
fn all_punctuation() -> List<Char> {
  marks = all_chars_with(["P", "S"]).filter(char => {
    not (unicode.nfkc("{char}").char_list() is [plain] and unicode.is_letter(plain))
  })

  marks + ['ʻ', 'ʼ']
}

fn joins_pilots(char: Char) -> Bool {
  unicode.nfkc("{char}").chars.any(part => part is '/' | '&' | '+')
}

fn row_of(name: Str) -> Text { "{quoted(name)},1970-01-01T00:00Z,1970-01-01T01:00Z,0" }

test "nothing but a letter or a digit makes a name" {
  others = all_chars_with(["M", "Z", "Cc", "Cf", "Default_Ignorable_Code_Point"])
  accepted = (all_punctuation() + others + ['\u{e000}']).filter(char => {
    ["{char}", "({char} {char})"].any(
      name => not refusal(header + row_of(name)).starts_with("line 2: pilot ")
    )
  })

  expect accepted.first_items(9) == []
}

test "one letter or digit makes a name, in any script or form" (seed: u64) {
  var rng = random.new(seed)
  for name in [char_with("Lu", edit rng), char_with("Nd", edit rng), "李", "ע", "Ⓐ", "②", "Ⅳ"] {
    expect refusal(header + row_of(name)) == "accepted"
    expect refusal(header + row_of("\"{filler(edit rng)}{name}.")) == "accepted"
  }
}

test "a name is refused just if a mark in it is some form of /, & or +" {
  (before, after) = each(("Ann", "Bo"), ("", "Ann"), ("Ann ", ""), ("1", "2"))
  shared = "line 2: pilot can't hold /, & or +: each pilot needs a record of their own"
  misjudged = all_punctuation().filter(char => {
    expected = if joins_pilots(char) { shared } else { "accepted" }
    refusal(header + row_of("{before}{char}{after}")) != expected
  })

  expect misjudged == []
}

fn count_pilots(spellings: [Text]) -> Int {
  rows = spellings.map(name => row_of(name))
  read_rows(rows.map(row => row[..])).size
}

test "no mark makes a difference to a name, unless it's between digits" {
  (before, after) = each(
    ("O", "Neil"),
    ("", "Ann"),
    ("Ann", ""),
    ("A", "\u{30a}se"),
    ("山", "田"),
    ("", "7"),
    ("7", ""),
    ("A", "7"),
    ("7", "A"),
    ("1A", "2"),
  )
  spellings = name_marks.map(mark => "{before}{mark}{after}")
  expect count_pilots(spellings + ["{before}{after}"]) == 1
}

test "between digits, spaces aside, each mark counts as a hyphen" {
  (before, after) = each(("1", "12"), ("Pilot 1 ", " \u{200b}2"), ("١", "٢"), ("①", "２"))
  once = name_marks.map(mark => "{before}{mark}{after}")
  twice = name_marks.map(mark => "{before}{mark} .{after}")
  expect count_pilots(once) == 1
  expect count_pilots(twice) == 1
  expect count_pilots([once[0], twice[0], "{before}{after}"]) == 3
}

test "a letter or a symbol is the same in any of its forms" {
  (first, second) = each(
    ("Ann", "Ⓐnn"),
    ("山田", "\u{2f2d}\u{2f65}"),
    ("Gal·la", "Ga\u{140}la"),
    ("Ann≠", "Ann=\u{338}"),
    ("Ann #", "Ann #\u{fe0f}\u{20e3}"),
  )
  expect count_pilots([first, second]) == 1
}
