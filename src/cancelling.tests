import keys
import server/scenarios
import ./bodies { cancel_everything }
import ./samples { elsewhere }
import ./scenes { expect_conflict, test_keys, with_mugs, with_two_orders }

with scenarios, Keys, keys.KeyChecks = test_keys()

const everything: Str = "3 mug, 3 coaster, 1 pot, 2 filter"

test "a cancellation takes the units and money that a split would" {
  with_mugs(team => {
    reply = team.cancel("A", [("mug", 1)])
    expect reply.status() == 200 and reply.json_at("order") == team.agent.get("/orders/A").body
    expect reply.json_at("cancelled")
      == `[{"purchase":"A","item":"mug","quantity":1,"unit_price":1000,`
        + `"totals":{"subtotal":1000,"discount":33,"tax":67,"paid":1034},`
        + `"discounts":[{"code":"MUGS","amount":33}],`
        + `"payments":[{"reference":"V","amount":500},{"reference":"C","amount":534}]},`
        + `{"purchase":"A","item":"coaster","quantity":1,"unit_price":0,`
        + `"totals":{"subtotal":0,"discount":0,"tax":0,"paid":0},"discounts":[],"payments":[]}]`
    expect team.contents("A") == "2 mug, 2 coaster, 1 pot, 2 filter"
    expect reply.int_at("order.totals.paid") == 5066 and reply.text_at("order.status") == "open"
  })
}

test "an order that loses its last line is cancelled, and refuses everything" {
  with_mugs(team => {
    team.record(samples.mug_order("B"))
    (lock, some_mugs) = (team.lock_path("A", "mug"), team.units("A", "mug", 1))
    for _ in 0..3 { expect team.cancel("A", [("mug", 1)]).status() == 200 }
    expect_conflict(team.cancel("A", [("filter", 1)]), "splits_bundle")
    reply = team.cancel("A", [("pot", 1)])
    expect reply.int_at("cancelled.1.quantity") == 2
      and reply.text_at("order.status") == "cancelled"

    listed = team.agent.get("/orders?status=cancelled")
    expect listed.int_at("items.size") == 1 and listed.text_at("items.0.number") == "A"
    for refused in [
      team.agent.post("/orders/A/cancel", cancel_everything),
      team.agent.post("/orders/A/split", bodies.split([some_mugs])),
      team.combine("B", "A"),
      team.combine("A", "B"),
      team.move("B", "pot", 1, "A"),
      team.picker.post(lock, ""),
      team.picker.delete(lock),
      team.picker.post("/orders/A/ship", ""),
    ] {
      expect_conflict(refused, "order_cancelled")
    }
  })
}

test "with no lines, the whole order is cancelled, and no other" {
  with_mugs(team => {
    _ = team.split("A", "mug", 1, elsewhere)
    reply = team.agent.post("/orders/A/cancel", cancel_everything)
    expect reply.int_at("cancelled.size") == 4 and reply.text_at("order.status") == "cancelled"
    expect team.contents("A.2") == "1 mug, 1 coaster"

    _ = team.split("A.2", "mug", 1)
    expect_conflict(team.agent.post("/orders/A.2/cancel", cancel_everything), "order_emptied")
  })
}

test "goods that are being picked or have shipped aren't cancelled, but their gift can be" {
  with_mugs(team => {
    _ = team.lock("A", "mug")
    expect_conflict(team.cancel("A", [("mug", 1)]), "line_locked")
    expect_conflict(team.agent.post("/orders/A/cancel", cancel_everything), "line_locked")
    expect team.contents("A") == everything

    reply = team.cancel("A", [("coaster", 3)], "out_of_stock")
    expect reply.int_at("cancelled.size") == 1 and reply.int_at("cancelled.0.quantity") == 3
    _ = team.lock("A", "filter")
    expect_conflict(team.cancel("A", [("pot", 1)]), "line_locked")
    _ = team.lock("A", "pot")
    expect team.picker.post("/orders/A/ship", "").status() == 200
    expect_conflict(team.agent.post("/orders/A/cancel", cancel_everything), "order_shipped")
  })
}

test "more gifts may be named than would go anyway, but not fewer" {
  with_mugs(team => {
    expect_conflict(team.cancel("A", [("mug", 2), ("coaster", 1)]), "gift_stays_with_items")
    expect team.cancel("A", [("mug", 1), ("coaster", 2)]).status() == 200
    expect team.contents("A") == "2 mug, 1 coaster, 1 pot, 2 filter"
    expect_conflict(team.split("A", "coaster", 1), "gift_stays_with_items")
  })
}

test "a cancellation that's refused changes nothing" {
  with_mugs(team => {
    for body in [
      `{}`,
      `{"reason":"whim"}`,
      `{"reason":"other","lines":[]}`,
      `{"reason":"other","lines":null}`,
      `{"reason":"other","line":[{"line":1}]}`,
    ] {
      expect team.agent.post("/orders/A/cancel", body).status() == 400
    }

    expect team.cancel("A", [("mug", 0)]).status() == 400
    expect team.cancel("A", [("mug", 1), ("mug", 1)]).text_at("code") == "duplicate"
    expect_conflict(team.cancel("A", [("mug", 4)]), "too_many")
    unknown = bodies.cancel([bodies.whole_line(1)])
    expect_conflict(team.agent.post("/orders/A/cancel", unknown), "unknown_line")
    expect team.agent.post("/orders/Z/cancel", cancel_everything).status() == 404
    expect team.contents("A") == everything
  })
}

test "a preview shows what would go and come back, and changes nothing" {
  with_mugs(team => {
    before = team.state_of_goods(["A"])

    // It doesn't use up a key.
    agent = team.agent.with_header("idempotency-key", "k")
    body = team.cancellation("A", [("mug", 1)])
    preview = agent.post("/orders/A/cancel/preview", body)
    expect preview.status() == 200
      and preview.json_at("refunds")
        == `[{"purchase":"A","payment":"V","currency":"GBP","amount":500,"status":"due"},`
          + `{"purchase":"A","payment":"C","currency":"GBP","amount":534,"status":"due"}]`
    expect team.state_of_goods(["A"]) == before
    expect agent.post("/orders/A/cancel", body).json_at("cancelled") == preview.json_at("cancelled")
  })
}

test "a preview gets the refusal that the cancellation would" {
  with_mugs(team => {
    _ = team.split("A", "mug", 1)
    _ = team.agent.post("/orders/A.2/cancel", cancel_everything)
    _ = team.lock("A", "filter")
    for (number, body) in [
      ("A", copy cancel_everything),
      ("A", team.cancellation("A", [("mug", 2), ("coaster", 1)])),
      ("A", team.cancellation("A", [("mug", 3)])),
      ("A", `{"lines":[{"line":1}]}`),
      ("A", `{"reason":"other","lines":[]}`),
      ("A.2", copy cancel_everything),
      ("Z", copy cancel_everything),
    ] {
      preview = team.agent.post("/orders/{number}/cancel/preview", body)
      reply = team.agent.post("/orders/{number}/cancel", body)
      expect preview.status() == reply.status() >= 400 and preview.body == reply.body
    }
  })
}

test "with no lines, a cancellation also takes goods that came after its preview" {
  with_two_orders(team => {
    expect team.agent.post("/orders/A/cancel/preview", cancel_everything).int_at("cancelled.size")
      == 2
    expect team.combine("B", "A").status() == 200
    expect team.agent.post("/orders/A/cancel", cancel_everything).int_at("cancelled.size") == 4
  })
}
