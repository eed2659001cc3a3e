import ./samples

fn checked(changes: [(Str, Str)]) -> (List<Item>, Priced) {
  var text = samples.camera_order("1001")
  for (before, after) in changes {
    expect text.contains(before)
    text = text.replace(before, after)
  }

  new = json.decode<NewPurchase>(text)
  (new.checked_items(), new.priced())
}

fn refusal(before: Str, after: Str) -> Text {
  _ = checked([(before, after)]) catch error.Error(e) { return e.client_code() }
  "accepted"
}

test "a bundle's items know how many of them make one bundle" {
  (made, _) = checked([])
  expect made.map(item => item.bundle else "") == ["kit", "kit", "", "", ""]
  expect made.map(item => item.per_bundle) == [1, 2, 1, 1, 1]
}

test "bundles and gifts that make no sense are refused" {
  expect refusal(`"key":"strap"`, `"key":"film"`) == "duplicate"
  expect refusal(`"bundles":[`, `"bundles":[{"name":"kit","items":["film"]},`) == "duplicate"
  expect refusal(`"bundles":[`, `"bundles":[{"name":"b","items":["camera"]},`) == "bad_bundle"
  expect refusal(`"kit","quantity":2`, `"kit","quantity":4`) == "bad_bundle"
  expect refusal(`["camera","battery"]`, `["camera","lens"]`) == "unknown_item"
  expect refusal(`"bundles":[`, `"bundles":[{"name":"b","items":["album"]},`) == "bad_gift"
  expect refusal(`"unit_price":0`, `"unit_price":1`) == "bad_gift"
  expect refusal(`"gift_for":["film"]`, `"gift_for":["album"]`) == "bad_gift"
  expect refusal(`"gift_for":["film"]`, `"gift_for":["lens"]`) == "unknown_item"
}

test "money that doesn't add up is refused" {
  expect refusal(`"amount":5000`, `"amount":4999`) == "underpaid"
  expect refusal(`"amount":5000`, `"amount":5001`) == "overpaid"
  expect refusal(`"amount":300,`, `"amount":3001,`) == "discount_too_large"
  expect refusal(`"items":["film"]`, `"items":["lens"]`) == "unknown_item"
  expect refusal(`"unit_price":20000`, `"unit_price":1000000000000`) == "total_too_large"
}

test "a discount for one item is applied before one for everything, whichever is listed first" {
  (_, priced) = checked([(`"amount":300,`, `"amount":3000,`), (`"amount":5000`, `"amount":2300`)])
  expect priced.discounts.map(discount => discount.code) == ["FILM10", "WELCOME"]
  expect priced.portions[2].discounts == [3000, 0]
}

// Three items that cost 100, 300 and 100.
fn priced_with(credits: Str) -> Priced {
  goods = `"items":[{"key":"a","sku":"A","quantity":1,"unit_price":100},`
    + `{"key":"b","sku":"B","quantity":3,"unit_price":100},`
    + `{"key":"c","sku":"C","quantity":1,"unit_price":100}],`
  json.decode<NewPurchase>(samples.purchase("1001", "ann", goods + credits)).priced()
}

test "a discount or a payment for some items is spread over all of those, by what they owe" {
  priced = priced_with(
    `"discounts":[{"code":"AB","amount":40,"items":["b","a","b"]}],"payments":[`
      + `{"reference":"rest","amount":386},{"reference":"bc","amount":74,"items":["b","c"]}]`
  )
  expect priced.portions.map(each => each.discounts) == [[10], [30], [0]]
  expect priced.portions.map(each => each.payments) == [[0, 90], [54, 216], [20, 80]]
}

test "payments whose items partly overlap are accepted, as they are if they're sent item by item" {
  overlapping = priced_with(
    `"payments":[{"reference":"x","amount":100,"items":["a","b"]},`
      + `{"reference":"y","amount":400,"items":["b","c"]}]`
  )
  expect overlapping.portions.map(each => each.payments) == [[100, 0], [0, 300], [0, 100]]

  priced = priced_with(
    `"payments":[{"reference":"x","amount":100,"items":["a"]},`
      + `{"reference":"y","amount":300,"items":["b"]},{"reference":"y","amount":100,"items":["c"]}]`
  )
  expect priced.portions.map(each => each.payments) == [[100, 0, 0], [0, 300, 0], [0, 0, 100]]
}
