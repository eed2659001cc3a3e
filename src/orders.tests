import keys
import server/scenarios
import ./samples { camera_order }
import ./scenes { account, test_keys, with_cameras }

with scenarios, Keys, keys.KeyChecks = test_keys()

test "an order shows each line's share of the discounts and payments" {
  with_cameras(team => {
    order = team.agent.get("/orders/1001")
    expect order.text_at("status") == "open" and order.text_at("address.city") == "Leeds"
    expect order.json_at("totals") == `{"subtotal":46500,"discount":1300,"tax":3681,"paid":48881}`
    expect order.text_at("lines.1.bundle") == "kit"

    // The films are 2700 of the 46200 that WELCOME is spread over, and 2842 of the 48881 paid.
    expect order.json_at("lines.2.discounts")
      == `[{"code":"FILM10","amount":300},{"code":"WELCOME","amount":58}]`
    expect order.json_at("lines.2.payments")
      == `[{"reference":"gift-card","amount":291},{"reference":"visa","amount":2551}]`
    expect order.json_at("lines.3.payments") == "[]"
    expect order.json_at("lines.3.gift_for") == `["film"]`
  })
}

test "a shopper sees only their own orders, and staff see everyone's" {
  with_cameras(team => {
    team.record(camera_order("1002", "bo"))
    bo = account("shopper", "bo")
    expect bo.get("/orders/1002").int_at("lines.size") == 5
    expect bo.get("/orders/1001").status() == 404
    expect bo.get("/orders").int_at("items.size") == 1
    expect bo.get("/orders?customer=ann").int_at("items.size") == 0
    expect team.picker.get("/orders?status=open").int_at("items.size") == 2
    expect team.picker.get("/orders?status=shipped").int_at("items.size") == 0
    expect team.agent.get("/orders?customer=bo").text_at("items.0.number") == "1002"

    next = team.agent.get("/orders?limit=1").text_at("next")
    expect team.agent.get("/orders?after={next}").text_at("items.0.number") == "1002"
  })
}

test "pages have each order once, and a cursor doesn't count other customers' orders" {
  with_cameras(team => {
    for number in ["9", "3", "5"] { team.record(camera_order(number, "bo")) }
    bo = account("shopper", "bo")
    first = bo.get("/orders?limit=2")
    expect first.text_at("items.0.number") == "9" and first.text_at("next") == "3"
    last = bo.get("/orders?limit=1&after=3")
    expect last.text_at("items.0.number") == "5" and not last.contains("next")

    for after in ["1001", "1009", "%00"] { expect bo.get("/orders?after={after}").status() == 400 }
    expect bo.get("/orders?after=1001").body == bo.get("/orders?after=1009").body
  })
}
