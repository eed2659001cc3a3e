const home: Str = `{"recipient":"Zoë Ng","line1":"1 Elm St","line2":"Flat 2","city":"Leeds","region":"Yorks","postal_code":"LS1 4AP","country":"GB"}`

fn agrees_after(before: Str, after: Str) -> Bool {
  expect home.contains(before)
  json.decode<Address>(home).agrees_with(json.decode<Address>(home.replace(before, after)))
}

test "case, spacing and how an accent was typed don't matter" {
  expect agrees_after("1 Elm St", " 1  ELM st ")
  expect agrees_after("Zoë", "ZOE\u{308}")
}

test "a no-break space or a full-width one is a space too" {
  space = each("\u{a0}", "\u{202f}", "\u{3000}")
  expect agrees_after("1 Elm St", "1 {space}Elm St")
  expect agrees_after("LS1 4AP", "LS1{space}4AP")
  expect not agrees_after("1 Elm St", "1{space}1 Elm St")
}

test "every part matters" {
  expect not agrees_after(each("Ng", "Elm", "Flat", "Leeds", "Yorks", "4AP", "GB"), "XX")
  expect not agrees_after(`"line2":"Flat 2",`, "")
  expect not agrees_after(`St","line2":"Flat 2"`, `St Flat 2"`)
}

// `folded` is the one part of the comparison that isn't proved.
type Letter = a | upper_a | b | one | hyphen | space

fn typed(letters: [Letter]) -> Text {
  letters.map(letter => "aAb1- "[Int(letter)..Int(letter) + 1]).join("")
}

// Capitals become small letters, and a space only counts between two other characters.
fn plainly_folded(letters: [Letter]) -> Text {
  var kept = List<Letter>()
  for at, letter in letters {
    if letter == :space { continue }
    if not kept.is_empty() and letters[at - 1] == :space { kept.push(:space) }
    kept.push(if letter == :upper_a { :a } else { letter })
  }

  typed(kept)
}

test "only case and spare spaces are ignored" (letters: List<Letter>) {
  expect folded(typed(letters)) == plainly_folded(letters)
}

test "addresses that only look much alike don't agree" {
  expect not agrees_after("Zoë", "Zoe")
  expect not agrees_after(
    "1 Elm St",
    each("11 Elm St", "1Elm St", "1-Elm St", "1 Elm St.", "Elm St 1"),
  )
  expect not agrees_after(`"city":"Leeds","region":"Yorks"`, `"city":"Yorks","region":"Leeds"`)
}
