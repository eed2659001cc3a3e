import ./samples

fn checked(changes: [(Str, Str)]) -> (List<Item>, Priced) {
  var text = samples.camera_order("1001")
  for (before, after) in changes {
    expect text.contains(before)
    text = text.replace(before, after)
  }

  new = json.decode<NewPurchase>(text)
  (new.checked_items(), new.priced())
}

fn refusal(before: Str, after: Str) -> Text {
  _ = checked([(before, after)]) catch error.Error(e) { return e.client_code() }
  "accepted"
}

test "a bundle's items know how many of them make one bundle" {
  (made, _) = checked([])
  expect made.map(item => item.bundle else "") == ["kit", "kit", "", "", ""]
  expect made.map(item => item.per_bundle) == [1, 2, 1, 1, 1]
}

test "bundles and gifts that make no sense are refused" {
  expect refusal(`"key":"strap"`, `"key":"film"`) == "duplicate"
  expect refusal(`"bundles":[`, `"bundles":[{"name":"kit","items":["film"]},`) == "duplicate"
  expect refusal(`"bundles":[`, `"bundles":[{"name":"b","items":["camera"]},`) == "bad_bundle"
  expect refusal(`"kit","quantity":2`, `"kit","quantity":4`) == "bad_bundle"
  expect refusal(`["camera","battery"]`, `["camera","lens"]`) == "unknown_item"
  expect refusal(`"bundles":[`, `"bundles":[{"name":"b","items":["album"]},`) == "bad_gift"
  expect refusal(`"unit_price":0`, `"unit_price":1`) == "bad_gift"
  expect refusal(`"gift_for":["film"]`, `"gift_for":["album"]`) == "bad_gift"
  expect refusal(`"gift_for":["film"]`, `"gift_for":["lens"]`) == "unknown_item"
}

test "money that doesn't add up is refused" {
  expect refusal(`"amount":5000`, `"amount":4999`) == "underpaid"
  expect refusal(`"amount":5000`, `"amount":5001`) == "overpaid"
  expect refusal(`"amount":300,`, `"amount":3001,`) == "discount_too_large"
  expect refusal(`"items":["film"]`, `"items":["lens"]`) == "unknown_item"
  expect refusal(`"unit_price":20000`, `"unit_price":1000000000000`) == "total_too_large"
}

test "a discount for one item is applied before one for everything, whichever is listed first" {
  (_, priced) = checked([(`"amount":300,`, `"amount":3000,`), (`"amount":5000`, `"amount":2300`)])
  expect priced.discounts.map(discount => discount.code) == ["FILM10", "WELCOME"]
  expect priced.portions[2].discounts == [3000, 0]
}
