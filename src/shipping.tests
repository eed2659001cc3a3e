import keys
import tasks
import server/scenarios
import ./bodies { cancel_everything }
import ./samples
import ./scenes {
  account, expect_conflict, expect_conflict_saying, refunds_in, test_keys, with_cameras, with_lamp,
  with_mugs,
}

with scenarios, Keys, keys.KeyChecks = test_keys()

test "an order ships once every line is locked, and then never changes" {
  with_cameras(team => {
    _ = team.split("1001", "strap", 1)
    expect_conflict(team.picker.post("/orders/1001.2/ship", ""), "not_picked")
    _ = team.lock("1001.2", "strap")
    expect team.agent.post("/orders/1001.2/ship", "").status() == 403
    expect team.picker.post("/orders/1001.2/ship", "").text_at("status") == "shipped"
    expect team.agent.get("/purchases/1001").text_at("items.4.lines.0.status") == "shipped"

    expect_conflict(team.picker.post("/orders/1001.2/ship", ""), "order_shipped")
    expect_conflict(team.picker.delete(team.lock_path("1001.2", "strap")), "order_shipped")
    expect_conflict(team.split("1001.2", "strap", 1), "order_shipped")
    expect_conflict(team.combine("1001", "1001.2"), "order_shipped")
  })
}

test "if an order is shipped as another joins it, no unpicked line is shipped" {
  with_cameras(team => {
    _ = team.split("1001", "strap", 1)
    _ = team.lock("1001.2", "strap")
    statuses = simulate(only: [], () => tasks.map_index(2, i => {
      if i == 0 { return team.picker.post("/orders/1001.2/ship", "").status() }
      team.combine("1001", "1001.2").status()
    }))

    expect statuses.sorted() == [200, 409]
    expect (team.contents("1001.2") == "1 strap") == (statuses[0] == 200)
  })
}

// ## Shipping what's been picked

test "what's picked ships, whoever locked it, and the rest waits in a new order" {
  with_lamp(team => {
    before = team.agent.get("/orders/A")
    team.lock_all("A", ["mug"])
    expect account("warehouse", "kim").post(team.lock_path("A", "towel"), "").status() == 200
    expect_conflict(team.picker.post("/orders/A/ship", ""), "not_picked")

    reply = team.ship_picked("A")
    expect reply.status() == 200 and reply.json_at("shipped") == team.agent.get("/orders/A").body
    expect reply.text_at("shipped.status") == "shipped" and team.contents("A") == "3 mug, 2 towel"
    expect reply.int_at("shipped.totals.paid") == 4700

    expect reply.json_at("rest") == team.agent.get("/orders/A.2").body
    expect reply.text_at("rest.status") == "open" and reply.json_at("rest.address") == samples.home
    expect reply.json_at("rest.lines") == "[{before.json_at("lines.1")}]"
    expect reply.int_at("rest.totals.tax") == 500
    expect reply.json_at("rest.lines.0.payments") == `[{"reference":"C","amount":3000}]`

    moves = account("shopper", "ann").get("/purchases/A/moves")
    expect moves.int_at("items.size") == 1
      and moves.json_at("items.0").starts_with(
        `{"id":1,"item":"lamp","quantity":1,"from":"A","to":"A.2","agent_id":4,"moved_at":`
      )
  })
}

test "a retry ships nothing more, and the rest is an order like any other" {
  with_lamp(team => {
    team.lock_all("A", ["lamp"])
    pat = team.picker.with_header("idempotency-key", "k")
    first = pat.post("/orders/A/ship-picked", "")
    expect first.status() == 200 and team.contents("A.2") == "3 mug, 2 towel"
    expect pat.post("/orders/A/ship-picked", "").body == first.body
    expect team.agent.get("/orders/A.3").status() == 404
    expect_conflict(team.ship_picked("A"), "order_shipped")

    team.lock_all("A.2", ["towel"])
    expect team.ship_picked("A.2").text_at("rest.number") == "A.3"
    expect team.contents("A.3") == "3 mug"
    expect pat.post("/orders/A/ship-picked", "").json_at("rest")
      == team.agent.get("/orders/A.2").body

    reply = team.agent.post("/orders/A.3/cancel", `{"reason":"out_of_stock"}`)
    expect refunds_in(reply) == "1500 to A's V, 1600 to A's C"
  })
}

test "if every line is picked, the order just ships" {
  with_lamp(team => {
    team.lock_all("A", ["mug", "lamp", "towel"])
    pat = team.picker.with_header("idempotency-key", "k")
    for _ in 0..2 {
      reply = pat.post("/orders/A/ship-picked", "")
      expect reply.status() == 200 and not reply.contains(`"rest"`)
      expect reply.text_at("shipped.status") == "shipped"
      expect reply.int_at("shipped.totals.paid") == 7700
    }

    expect team.agent.get("/orders/A.2").status() == 404
    expect team.agent.get("/purchases/A/moves").int_at("items.size") == 0
  })
}

test "shipping what's picked takes a picker, an open order and a locked line" {
  with_lamp(team => {
    expect_conflict(team.ship_picked("A"), "not_picked")
    expect team.agent.get("/orders/A.2").status() == 404
    for other in [team.agent, team.shop, account("shopper", "ann")] {
      expect other.post("/orders/A/ship-picked", "").status() == 403
    }

    expect team.ship_picked("B").status() == 404
    team.record(samples.lamp_order("B"))
    expect team.combine("B", "A").status() == 200
    expect_conflict(team.ship_picked("B"), "order_emptied")
    expect team.agent.post("/orders/A/cancel", cancel_everything).status() == 200
    expect_conflict(team.ship_picked("A"), "order_cancelled")
  })
}

test "units that came while their item was being picked don't ship with it" {
  with_lamp(team => {
    _ = team.split("A", "mug", 1)
    team.lock_all("A", ["mug", "lamp", "towel"])
    expect team.combine("A.2", "A").status() == 200

    reply = team.ship_picked("A")
    expect team.contents("A") == "2 mug, 1 lamp, 2 towel" and team.contents("A.3") == "1 mug"
    expect reply.text_at("shipped.status") == "shipped"
    expect reply.int_at("shipped.totals.paid") == 6666
    expect reply.json_at("rest.totals") == `{"subtotal":1000,"discount":33,"tax":67,"paid":1034}`
    expect reply.json_at("rest.lines.0.payments")
      == `[{"reference":"V","amount":500},{"reference":"C","amount":534}]`
  })
}

test "if a line is locked as what's picked is shipped, it either ships or waits unlocked" {
  with_lamp(team => {
    team.lock_all("A", ["lamp"])
    (kim, path) = (account("warehouse", "kim"), team.lock_path("A", "towel"))
    statuses = simulate(only: [], () => tasks.map_index(2, i => {
      if i == 0 { team.ship_picked("A").status() } else { kim.post(path, "").status() }
    }))

    outcome = (statuses, team.contents("A"), team.contents("A.2"))
    expect outcome == ([200, 200], "1 lamp, 2 towel", "3 mug")
      or outcome == ([200, 404], "1 lamp", "3 mug, 2 towel")
    expect not team.agent.get("/orders/A.2").contains(`"is_locked":true`)
  })
}

test "what's picked doesn't ship if that would break up a bundle or strand a gift" {
  with_mugs(team => {
    for (items, code) in [
      (["pot"], "splits_bundle"),
      (["filter"], "splits_bundle"),
      (["mug"], "gift_stays_with_items"),
      (["coaster"], "gift_stays_with_items"),
    ] {
      team.lock_all("A", items)
      before = team.agent.get("/purchases/A")
      expect_conflict(team.ship_picked("A"), code)
      expect team.agent.get("/purchases/A").body == before.body
      expect team.picker.delete(team.lock_path("A", items[0])).status() == 204
    }

    // A gift that can't be found can be cancelled, and then its items can ship.
    team.lock_all("A", ["mug"])
    expect team.cancel("A", [("coaster", 3)]).status() == 200
    expect team.ship_picked("A").status() == 200
    expect team.contents("A") == "3 mug" and team.contents("A.2") == "1 pot, 2 filter"
  })
}

test "a split and a shipment each say in their own words that goods would be parted" {
  with_mugs(team => {
    expect_conflict_saying(
      team.split("A", "filter", 1),
      "splits_bundle",
      "those quantities aren't a whole number of bundles",
    )
    expect_conflict_saying(
      team.split("A", "coaster", 1),
      "gift_stays_with_items",
      "a gift only moves with its qualifying items",
    )

    team.lock_all("A", ["mug", "pot"])
    expect_conflict_saying(
      team.ship_picked("A"),
      "splits_bundle",
      "only part of a bundle has been picked",
    )

    team.lock_all("A", ["filter"])
    expect_conflict_saying(
      team.ship_picked("A"),
      "gift_stays_with_items",
      "a gift would be parted from its qualifying items",
    )
  })
}

test "a picked gift ships with any of its items, even where a split would take it along" {
  with_cameras(team => {
    _ = team.split("1001", "film", 2)
    _ = team.split("1001.2", "film", 1)
    team.lock_all("1001.2", ["film", "album"])
    for number in ["1001", "1001.3"] { expect team.combine(number, "1001.2").status() == 200 }
    expect_conflict(team.split("1001.2", "film", 2), "line_locked")

    expect team.ship_picked("1001.2").status() == 200
    expect team.contents("1001.2") == "1 film, 1 album"
    expect team.contents("1001.4") == "2 camera, 4 battery, 2 film, 1 strap"
  })
}

test "if two pickers ship what's picked at once, it ships once, and there's one new order" {
  with_lamp(team => {
    team.lock_all("A", ["lamp"])
    pickers = [copy team.picker, account("warehouse", "kim")]
    replies = simulate(only: [], () => {
      tasks.map_index(2, i => pickers[i].post("/orders/A/ship-picked", ""))
    })

    expect replies.count(reply => reply.status() == 200) == 1
    for reply in replies {
      if reply.status() != 200 { expect_conflict(reply, "order_shipped") }
    }

    expect team.contents("A.2") == "3 mug, 2 towel"
    expect team.agent.get("/orders/A.3").status() == 404
  })
}

test "if goods join an order as what's picked is shipped, they don't ship" {
  with_lamp(team => {
    _ = team.split("A", "towel", 2)
    team.lock_all("A", ["lamp"])
    statuses = simulate(only: [], () => tasks.map_index(2, i => {
      if i == 0 { team.ship_picked("A").status() } else { team.combine("A.2", "A").status() }
    }))

    outcome = (statuses, team.contents("A.2"), team.contents("A.3"))
    expect outcome == ([200, 200], "", "3 mug, 2 towel")
      or outcome == ([200, 409], "2 towel", "3 mug")
    expect team.contents("A") == "1 lamp"
  })
}

test "what's picked ships and the rest moves, or neither does, whatever fails" {
  set_time_limit(5m)
  with_lamp(team => {
    team.lock_all("A", ["lamp"])
    pat = team.picker.with_header("idempotency-key", "k")
    _ = simulate(() => pat.post("/orders/A/ship-picked", ""))
    order = team.agent.get("/orders/A")
    expect (order.text_at("status"), order.int_at("lines.size")) is ("open", 3) | ("shipped", 1)

    expect pat.post("/orders/A/ship-picked", "").text_at("rest.number") == "A.2"
    expect team.contents("A") == "1 lamp" and team.contents("A.2") == "3 mug, 2 towel"
    expect team.agent.get("/purchases/A/moves").int_at("items.size") == 2
  })
}
