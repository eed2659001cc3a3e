const home: Str = `{"recipient":"Zoë Ng","line1":"1 Elm St","line2":"Flat 2","city":"Leeds","region":"Yorks","postal_code":"LS1 4AP","country":"GB"}`

fn agrees_after(before: Str, after: Str) -> Bool {
  expect home.contains(before)
  json.decode<Address>(home).agrees_with(json.decode<Address>(home.replace(before, after)))
}

test "case, spacing and how an accent was typed don't matter" {
  expect agrees_after("1 Elm St", " 1  ELM st ")
  expect agrees_after("Zoë", "ZOE\u{308}")
}

test "every part matters" {
  expect not agrees_after(each("Ng", "Elm", "Flat", "Leeds", "Yorks", "4AP", "GB"), "XX")
  expect not agrees_after(`"line2":"Flat 2",`, "")
  expect not agrees_after(`St","line2":"Flat 2"`, `St Flat 2"`)
}
