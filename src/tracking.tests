import keys
import server/scenarios
import ./bodies { cancel_everything }
import ./samples { camera_order }
import ./scenes { account, refunds_in, test_keys, with_cameras, with_mugs, with_two_orders }

with scenarios, Keys, keys.KeyChecks = test_keys()

test "a purchase shows what was paid, and which order has each item" {
  with_cameras(_ => {
    purchase = account("shopper", "ann").get("/purchases/1001")
    expect purchase.json_at("payments")
      == `[{"reference":"gift-card","amount":5000,"refund_due":0,"refunded":0},`
        + `{"reference":"visa","amount":43881,"refund_due":0,"refunded":0}]`
    expect purchase.json_at("discounts")
      == `[{"code":"FILM10","amount":300},{"code":"WELCOME","amount":1000}]`
    expect purchase.int_at("items.size") == 5 and purchase.text_at("items.2.key") == "film"
    expect purchase.int_at("items.2.totals.paid") == 2842
    expect purchase.text_at("items.2.lines.0.order") == "1001"
    expect purchase.text_at("orders.0.address.city") == "Leeds"
  })
}

test "another shopper's purchase looks like one that doesn't exist" {
  with_cameras(_ => {
    bo = account("shopper", "bo")
    expect bo.get("/purchases/1001").status() == 404
    expect bo.get("/purchases/1001").body == bo.get("/purchases/1009").body
  })
}

test "the shop is sent the purchase that it recorded, and again if it retries" {
  with_cameras(team => {
    shop = team.shop.with_header("idempotency-key", "k")
    for _ in 0..2 {
      reply = shop.post("/purchases", camera_order("1002"))
      expect reply.status() == 201 and reply.body == shop.get("/purchases/1002").body
    }
  })
}

test "a purchase lists each move of its own goods, and who made it" {
  with_cameras(team => {
    team.record(camera_order("1002"))
    _ = team.split("1001", "film", 2)
    _ = team.combine("1001.2", "1002")

    moves = account("shopper", "ann").get("/purchases/1001/moves")
    listed = List.filled_by(moves.int_at("items.size"), at => {
      fields = ["item", "from", "to"].map(field => moves.text_at("items.{at}.{field}"))
      "{moves.int_at("items.{at}.quantity")} {fields.join(" ")}"
    })

    expect listed
      == ["2 film 1001 1001.2", "1 album 1001 1001.2", "2 film 1001.2 1002", "1 album 1001.2 1002"]
    expect moves.int_at("items.0.agent_id") == 3
    expect team.agent.get("/purchases/1002/moves").int_at("items.size") == 0
    expect account("shopper", "bo").get("/purchases/1001/moves").status() == 404
  })
}

test "moves are numbered and paged within their own purchase" {
  with_cameras(team => {
    team.record(camera_order("1002", "bo"))
    for item in ["strap", "film", "camera"] {
      for number in ["1002", "1001"] { _ = team.split(number, item, 1) }
    }

    ann = account("shopper", "ann")
    first = ann.get("/purchases/1001/moves?limit=2")
    last = ann.get("/purchases/1001/moves?limit=2&after={first.text_at("next")}")
    listed = [first, last].flat_map(page => {
      [0, 1].map(at => "{page.int_at("items.{at}.id")} {page.text_at("items.{at}.item")}")
    })

    expect listed == ["1 strap", "2 film", "3 camera", "4 battery"] and not last.contains("next")
    for after in ["x", "-1", "9223372036854775807"] {
      expect ann.get("/purchases/1001/moves?after={after}").status() == 400
    }
  })
}

test "a purchase still shows what was bought and paid, and how much of each item is cancelled" {
  with_mugs(team => {
    before = team.agent.get("/purchases/A")
    for _ in 0..2 { _ = team.cancel("A", [("mug", 1)]) }
    _ = team.cancel("A", [("coaster", 1)])

    after = team.agent.get("/purchases/A")
    expect after.json_at("items.0.cancelled")
      == `{"quantity":2,"totals":{"subtotal":2000,"discount":66,"tax":133,"paid":2067},`
        + `"discounts":[{"code":"MUGS","amount":66}],`
        + `"payments":[{"reference":"V","amount":1000},{"reference":"C","amount":1067}]}`
    expect after.int_at("items.0.lines.0.totals.paid") == 1033
    expect after.int_at("items.1.cancelled.quantity") == 3
      and after.json_at("items.1.lines") == "[]"
    expect not after.json_at("items.2").contains("cancelled")

    _ = team.agent.post("/orders/A/cancel", cancel_everything)
    last = team.agent.get("/purchases/A")
    expect last.json_at("orders") == "[]"
    for shown in [after, last] {
      for field in ["totals", "discounts", "payments.0.amount", "payments.1.amount"] {
        expect shown.json_at(field) == before.json_at(field)
      }

      for at in 0..4 {
        for field in ["key", "quantity", "totals", "discounts", "payments"] {
          expect shown.json_at("items.{at}.{field}") == before.json_at("items.{at}.{field}")
        }
      }
    }
  })
}

test "a purchase's history has each cancelled item, with the reason and nowhere to go" {
  with_mugs(team => {
    _ = team.split("A", "mug", 2)
    _ = team.cancel("A.2", [("mug", 1)], "shopper_request")

    moves = account("shopper", "ann").get("/purchases/A/moves")
    expect moves.int_at("items.size") == 4 and not moves.json_at("items.0").contains("reason")
    for (at, item) in [(2, "mug"), (3, "coaster")] {
      expect moves.json_at("items.{at}").starts_with(
        "\{\"id\":{at + 1},\"item\":\"{item}\","
          + `"quantity":1,"from":"A.2","reason":"shopper_request","agent_id":3,"moved_at":`
      )
    }
  })
}

test "a discount or a payment of 0 is accepted, and isn't shown" {
  with_cameras(team => {
    zeros = `"discounts":[{"code":"ZERO","amount":0}],"payments":[{"reference":"ZERO","amount":0},`
    team.record(samples.plain_order("A").replace(`"payments":[`, zeros))
    for path in ["/purchases/A", "/orders/A"] {
      reply = team.agent.get(path)
      expect reply.int_at("totals.paid") == 5500 and not reply.contains("ZERO")
    }
  })
}

test "goods that are combined, split off and cancelled stay in their own purchase's history" {
  with_two_orders(team => {
    expect team.combine("B", "A").status() == 200
    split = team.split("A", "lamp", 1)
    expect split.text_at("to.number") == "A.2" and split.int_at("to.totals.paid") == 2500
    expect split.text_at("to.lines.0.purchase") == "B"
    expect refunds_in(team.agent.post("/orders/A.2/cancel", `{"reason":"out_of_stock"}`))
      == "2500 to B's C"

    moves = team.agent.get("/purchases/B/moves")
    expect moves.int_at("items.size") == 4
    for at, fields in [
      `"item":"mug","quantity":3,"from":"B","to":"A","agent_id"`,
      `"item":"lamp","quantity":1,"from":"B","to":"A","agent_id"`,
      `"item":"lamp","quantity":1,"from":"A","to":"A.2","agent_id"`,
      `"item":"lamp","quantity":1,"from":"A.2","reason":"out_of_stock","agent_id"`,
    ] {
      expect moves.json_at("items.{at}").contains(fields)
    }

    expect team.agent.get("/purchases/A/moves").int_at("items.size") == 0
  })
}
