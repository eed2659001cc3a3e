import keys
import server/scenarios
import ./samples { camera_order, elsewhere }
import ./scenes { account, admin, expect_conflict, test_keys, with_order }

with scenarios, Keys, keys.KeyChecks = test_keys()

const everything: Str = "2 camera, 4 battery, 3 film, 1 album, 1 strap"

test "one item is sent elsewhere, and the original number shows where it went" {
  with_order(team => {
    before = team.agent.get("/purchases/1001")
    reply = team.split("1001", "film", 1, elsewhere)
    expect reply.status() == 201 and reply.text_at("to.number") == "1001.2"
    expect reply.text_at("from.address.city") == "Leeds"
    expect reply.json_at("to.totals") == `{"subtotal":1000,"discount":119,"tax":67,"paid":948}`
    expect reply.json_at("to.lines.0.payments")
      == `[{"reference":"gift-card","amount":97},{"reference":"visa","amount":851}]`
    expect team.contents("1001") == "2 camera, 4 battery, 2 film, 1 album, 1 strap"

    after = account("shopper", "ann").get("/purchases/1001")
    expect after.text_at("items.2.lines.1.order") == "1001.2"
    expect after.int_at("items.2.lines.1.totals.paid") == 948
    expect after.json_at("orders.1.address") == elsewhere
    for field in ["totals", "discounts", "payments", "items.2.discounts", "items.2.payments"] {
      expect after.json_at(field) == before.json_at(field)
    }
  })
}

test "a split takes whole bundles and earned gifts along" {
  with_order(team => {
    _ = team.split("1001", "battery", 2)
    expect team.contents("1001.2") == "1 camera, 2 battery"
    _ = team.split("1001", "film", 2)
    expect team.contents("1001.3") == "2 film, 1 album"
    _ = team.split("1001.3", "film", 1)
    expect team.contents("1001.4") == "1 film" and team.contents("1001.3") == "1 film, 1 album"
  })
}

test "a line with no quantity goes whole, and an order that loses every line is emptied" {
  with_order(team => {
    strap = team.line("1001", "strap")
    body = "\{\"lines\":[\{\"line\":{strap}}]}"
    expect team.agent.post("/orders/1001/split", body).int_at("to.lines.0.id") == strap

    reply = team.agent.post("/orders/1001.2/split", body)
    expect reply.text_at("from.status") == "emptied" and reply.int_at("from.totals.paid") == 0
    expect_conflict(team.agent.post("/orders/1001.2/split", body), "order_emptied")
    expect team.agent.get("/orders/1001").text_at("status") == "open"
  })
}

test "a split that's refused changes nothing" {
  with_order(team => {
    team.record(camera_order("1002", "bo"))
    expect_conflict(team.split("1001", "battery", 3), "splits_bundle")
    expect_conflict(team.split("1001", "album", 1), "gift_stays_with_items")
    expect_conflict(team.split("1001", "film", 4), "too_many")
    expect team.split("1001", "film", 0).status() == 400

    body = "\{\"lines\":{team.picks("1001", "film", 1)}}"
    expect_conflict(team.agent.post("/orders/1002/split", body), "unknown_line")
    expect team.agent.post("/orders/1009/split", body).status() == 404
    expect team.agent.post("/orders/1001/split", `{"lines":[]}`).status() == 400
    expect team.agent.post("/orders/1001/split", `{"lines":[{"line":3},{"line":3}]}`).status()
      == 400
    for other in [team.shop, team.picker, admin(), account("shopper", "ann")] {
      expect other.post("/orders/1001/split", body).status() == 403
    }

    expect team.contents("1001") == everything
    expect team.agent.get("/orders").int_at("items.size") == 2
  })
}

test "a retry doesn't split twice, even if a reply is lost" {
  with_order(team => {
    agent = team.agent.with_header("idempotency-key", "k")
    body = "\{\"lines\":{team.picks("1001", "film", 1)}}"
    _ = simulate(only: [:lost_reply], () => agent.post("/orders/1001/split", body))
    expect agent.post("/orders/1001/split", body).text_at("to.number") == "1001.2"
    expect team.contents("1001") == "2 camera, 4 battery, 2 film, 1 album, 1 strap"
  })
}
