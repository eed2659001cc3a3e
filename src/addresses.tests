const home: Str = `{"recipient":"Zoë Ng","line1":"1 Elm St","line2":"Flat 2","city":"Leeds","region":"Yorks","postal_code":"LS1 4AP","country":"GB"}`

fn agrees_after(before: Str, after: Str) -> Bool {
  expect home.contains(before)
  json.decode<Address>(home).agrees_with(json.decode<Address>(home.replace(before, after)))
}

test "case, spacing and how an accent was typed don't matter" {
  expect agrees_after("1 Elm St", " 1  ELM st ")
  expect agrees_after("Zoë", "ZOE\u{308}")
}

test "a no-break space or a full-width one is a space too" {
  space = each("\u{a0}", "\u{202f}", "\u{3000}")
  expect agrees_after("1 Elm St", "1 {space}Elm St")
  expect agrees_after("LS1 4AP", "LS1{space}4AP")
  expect not agrees_after("1 Elm St", "1{space}1 Elm St")
}

test "every part matters" {
  expect not agrees_after(each("Ng", "Elm", "Flat", "Leeds", "Yorks", "4AP", "GB"), "XX")
  expect not agrees_after(`"line2":"Flat 2",`, "")
  expect not agrees_after(`St","line2":"Flat 2"`, `St Flat 2"`)
}

// Evening out a part's text is the one step of the comparison that isn't proved.
type Letter = a | upper_a | b | one | hyphen | space

fn typed(letters: [Letter]) -> Text {
  letters.map(letter => "aAb1- "[Int(letter)..Int(letter) + 1]).join("")
}

// Capitals become small letters, and a space only counts between two other characters.
fn plainly_folded(letters: [Letter]) -> Text {
  var kept = List<Letter>()
  for at, letter in letters {
    if letter == :space { continue }
    if not kept.is_empty() and letters[at - 1] == :space { kept.push(:space) }
    kept.push(if letter == :upper_a { :a } else { letter })
  }

  typed(kept)
}

test "only case and spare spaces are ignored" (letters: List<Letter>) {
  expect folded(typed(letters)) == plainly_folded(letters)
}

test "addresses that only look much alike don't agree" {
  expect not agrees_after("Zoë", "Zoe")
  expect not agrees_after(
    "1 Elm St",
    each("11 Elm St", "1Elm St", "1-Elm St", "1 Elm St.", "Elm St 1"),
  )
  expect not agrees_after(`"city":"Leeds","region":"Yorks"`, `"city":"Yorks","region":"Leeds"`)
}

// `sample` is that part of `home`.
table Part    | sample: Str {
  recipient   | "Zoë Ng"
  line1       | "1 Elm St"
  line2       | "Flat 2"
  city        | "Leeds"
  region      | "Yorks"
  postal_code | "LS1 4AP"
}

// Compares addresses that only differ in how one part ends.
fn endings_agree(part: Part, one: Str, other: Str) -> Bool {
  json.decode<Address>(home.replace(part.sample, "x{one}"))
    .agrees_with(json.decode<Address>(home.replace(part.sample, "x{other}")))
}

test "every letter agrees with its capital and its small form" {
  part = each(Part.all)
  for code in 0..0x20000 {
    letter = "{Char.of(u32(code)) else continue}"
    for other in [unicode.upper(letter), unicode.lower(letter)] {
      if other != letter { expect endings_agree(part, letter, other) }
    }
  }
}

// What a reader tells apart, and some ways of typing each.
table Symbol   | ways: Str {
  i            | "i,I,ı,İ,I\u{307},i\u{307},ı\u{307},İ\u{307}"
  i_circumflex | "î,Î,i\u{302},ı\u{302},İ\u{302}"
  i_dot_below  | "ị,Ị,ı\u{323},İ\u{323},ị\u{307}"
  z            | "z,Z"
  z_dot        | "ż,Ż,z\u{307}"
  s            | "s,S"
  s_cedilla    | "ş,Ş,S\u{327}"
  hyphen       | "-"
  space        | " ,\u{a0},\u{3000},  "
}

data Keystroke { symbol: Symbol, way: u8 }
type Keystrokes = List<Keystroke> where it.size <= 12

fn spelled(keystrokes: [Keystroke], shift: Int = 0) -> Text {
  keystrokes
    .map(keystroke => {
      ways = keystroke.symbol.ways.split(',').list()
      ways[(Int(keystroke.way) + shift) % ways.size]
    })
    .join("")
}

// A space counts once, if something follows it, and never in a postal code.
fn reading(part: Part, keystrokes: [Keystroke]) -> List<Symbol> {
  var symbols = List<Symbol>()
  for at, keystroke in keystrokes {
    if keystroke.symbol == :space { continue }
    if part != :postal_code and at > 0 and keystrokes[at - 1].symbol == :space {
      symbols.push(:space)
    }

    symbols.push(keystroke.symbol)
  }

  symbols
}

test "parts agree just when they read the same, however they were typed" (
  part: Part,
  one: Keystrokes,
  unrelated: Keystrokes,
  shift: u8,
) {
  for other in [one, one.filter(keystroke => keystroke.symbol != :space), unrelated] {
    expect endings_agree(part, spelled(one), spelled(other, shift))
      == (reading(part, one) == reading(part, other))
  }
}

test "two ways of typing agree just when they're of the same symbol" {
  part = each(Part.all)
  typings = Symbol.all.flat_map(symbol => symbol.ways.split(',').map(way => (symbol, way)))
  for (symbol, way) in typings {
    for (other_symbol, other_way) in typings {
      expect endings_agree(part, way, other_way) == (symbol == other_symbol)
    }
  }
}
