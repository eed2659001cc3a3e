import keys
import tasks
import server/scenarios
import ./bodies { cancel_everything }
import ./samples { mug_order }
import ./scenes { account, admin, expect_conflict, refunds_in, test_keys, with_mugs }

with scenarios, Keys, keys.KeyChecks = test_keys()

test "a cancellation refunds each payment that paid for its units, and a retry adds none" {
  with_mugs(team => {
    agent = team.agent.with_header("idempotency-key", "k")
    body = team.cancellation("A", [("mug", 1)])
    first = agent.post("/orders/A/cancel", body)
    expect refunds_in(first) == "500 to A's V, 534 to A's C"
      and first.text_at("refunds.0.id").size == 15
    expect first.json_at("refunds.0")
      .ends_with(`"purchase":"A","payment":"V","currency":"GBP","amount":500,"status":"due"}`)
    expect agent.post("/orders/A/cancel", body).body == first.body

    purchase = team.agent.get("/purchases/A")
    expect purchase.int_at("totals.paid") == 6100
    expect purchase.int_at("refund_due") == 1034 and purchase.int_at("refunded") == 0

    // The retry has its own units and refunds, even after more have been cancelled.
    _ = team.agent.post("/orders/A/cancel", cancel_everything)
    again = agent.post("/orders/A/cancel", body)
    for field in ["cancelled", "refunds"] { expect again.json_at(field) == first.json_at(field) }
    expect again.text_at("order.status") == "cancelled"
  })
}

test "if everything is cancelled in steps, each payment comes back in full" {
  with_mugs(team => {
    for card in [534, 533, 533] {
      expect refunds_in(team.cancel("A", [("mug", 1)])) == "500 to A's V, {card} to A's C"
    }

    expect refunds_in(team.cancel("A", [("pot", 1)])) == "3000 to A's C"
    expect team.agent.get("/purchases/A").json_at("payments")
      == `[{"reference":"V","amount":1500,"refund_due":1500,"refunded":0},`
        + `{"reference":"C","amount":4600,"refund_due":4600,"refunded":0}]`
  })
}

test "a free gift has no refund, unless it was taxed" {
  with_mugs(team => {
    expect refunds_in(team.cancel("A", [("coaster", 3)], "out_of_stock")) == ""
    team.record(mug_order("B").replace(`"gift_for"`, `"tax":30,"gift_for"`).replace("4600", "4630"))
    expect refunds_in(team.cancel("B", [("coaster", 1)])) == "10 to B's C"
  })
}

test "in a combined order, money goes back to each purchase's own payments, even of one name" {
  with_mugs(team => {
    goods = `"items":[{"key":"towel","sku":"TWL","quantity":2,"unit_price":800}],`
      + `"payments":[{"reference":"C","amount":1000},{"reference":"C","amount":600}]`
    team.record(samples.purchase("B", "ann", goods))
    _ = team.combine("B", "A")
    expect refunds_in(team.cancel("A", [("towel", 1), ("pot", 1)]))
      == "3000 to A's C, 500 to B's C, 300 to B's C"

    purchase = team.agent.get("/purchases/B")
    expect purchase.text_at("items.0.lines.0.order") == "A"
    expect purchase.int_at("items.0.lines.0.quantity") == 1
    expect purchase.int_at("items.0.cancelled.quantity") == 1
    expect purchase.int_at("refund_due") == 800 and purchase.int_at("payments.1.refund_due") == 300
  })
}

test "a payment of nothing gets no refund, and doesn't displace the others'" {
  with_mugs(team => {
    team.record(
      mug_order("B").replace(`{"reference":"C"`, `{"reference":"Z","amount":0},{"reference":"C"`)
    )
    expect refunds_in(team.cancel("B", [("pot", 1)])) == "3000 to B's C"
    expect team.agent.get("/purchases/B").json_at("payments.1")
      == `{"reference":"C","amount":4600,"refund_due":3000,"refunded":0}`
  })
}

test "a cancellation and its refunds are saved whole or not at all, whatever fails" {
  set_time_limit(5m)
  with_mugs(team => {
    agent = team.agent.with_header("idempotency-key", "k")
    body = team.cancellation("A", [("mug", 1)])
    _ = simulate(() => agent.post("/orders/A/cancel", body))
    purchase = team.agent.get("/purchases/A")
    expect (purchase.int_at("items.0.lines.0.quantity"), purchase.int_at("refund_due")) is (3, 0)
      | (2, 1034)

    expect refunds_in(agent.post("/orders/A/cancel", body)) == "500 to A's V, 534 to A's C"
    expect team.agent.get("/purchases/A").int_at("refund_due") == 1034
  })
}

test "if an order is cancelled just as a picker locks a line, exactly one succeeds" {
  with_mugs(team => {
    lock = team.lock_path("A", "mug")
    replies = simulate(only: [], () => tasks.map_index(2, i => {
      if i == 0 {
        team.agent.post("/orders/A/cancel", cancel_everything)
      } else {
        team.picker.post(lock, "")
      }
    }))

    order = team.agent.get("/orders/A")
    if replies[0].status() == 200 {
      expect_conflict(replies[1], "order_cancelled")
      expect order.text_at("status") == "cancelled"
      expect refunds_in(replies[0]) == "1500 to A's V, 4600 to A's C"
    } else {
      expect_conflict(replies[0], "line_locked")
      expect replies[1].status() == 200 and order.json_at("lines.0.is_locked") == "true"
      expect team.agent.get("/purchases/A").int_at("refund_due") == 0
    }
  })
}

test "agents who cancel from one line at once never refund a unit twice" {
  with_mugs(team => {
    body = team.cancellation("A", [("mug", 1)])
    statuses = tasks.map_index(4, _ => team.agent.post("/orders/A/cancel", body).status())
    expect statuses.sorted() == [200, 200, 200, 409]
    expect team.agent.get("/purchases/A").int_at("refund_due") == 3100
  })
}

test "the shop marks a refund as paid, under one reference" {
  with_mugs(team => {
    agent = team.agent.with_header("idempotency-key", "k")
    body = team.cancellation("A", [("mug", 1)])
    id = agent.post("/orders/A/cancel", body).int_at("refunds.0.id")
    first = team.mark_paid(id, "re_1")
    expect first.status() == 200 and first.int_at("id") == id
    expect first.body.ends_with(`"amount":500,"status":"paid","reference":"re_1"}`)
    expect team.mark_paid(id, "re_1").body == first.body
    expect_conflict(team.mark_paid(id, "re_2"), "already_refunded")
    expect team.mark_paid(id, "").status() == 400 and team.mark_paid(1, "re_1").status() == 404

    purchase = team.agent.get("/purchases/A")
    expect purchase.int_at("refunded") == 500 and purchase.int_at("refund_due") == 534
    expect purchase.json_at("payments.0")
      == `{"reference":"V","amount":1500,"refund_due":0,"refunded":500}`
    expect refunds_in(team.shop.get("/refunds?purchase=A&status=due"), "items") == "534 to A's C"
    expect team.shop.get("/refunds?status=paid").json_at("items") == "[{first.body}]"

    // A retried cancellation mustn't tell anyone that it's still due.
    expect agent.post("/orders/A/cancel", body).json_at("refunds.0") == first.body
  })
}

test "marking a refund as paid takes an idempotency key" {
  with_mugs(team => {
    path = "/refunds/{team.cancel("A", [("pot", 1)]).int_at("refunds.0.id")}/paid"
    shop = team.shop.with_header("idempotency-key", "k")
    _ = simulate(only: [:lost_reply], () => shop.post(path, `{"reference":"re_1"}`))
    expect shop.post(path, `{"reference":"re_1"}`).text_at("reference") == "re_1"
    expect_conflict(shop.post(path, `{"reference":"re_2"}`), "key_reused")
  })
}

test "if a refund is marked as paid under two references at once, one is refused" {
  with_mugs(team => {
    id = team.cancel("A", [("pot", 1)]).int_at("refunds.0.id")
    statuses =
      simulate(only: [], () => tasks.map_index(2, i => team.mark_paid(id, "re_{i}").status()))
    expect statuses.sorted() == [200, 409]
    expect team.shop.get("/refunds").text_at("items.0.reference")
      == if statuses[0] == 200 { "re_0" } else { "re_1" }
  })
}

test "a shopper lists only their own refunds, and staff list everyone's" {
  with_mugs(team => {
    id = team.cancel("A", [("mug", 1)]).int_at("refunds.0.id")
    (ann, bob) = (account("shopper", "ann"), account("shopper", "bob"))
    for caller in [ann, team.shop, team.agent, team.picker, admin()] {
      expect refunds_in(caller.get("/refunds"), "items") == "500 to A's V, 534 to A's C"
    }

    for query in ["", "?purchase=A", "?purchase=Z"] {
      expect bob.get("/refunds{query}").body == `{"items":[]}`
    }

    for after in ["{id}", "1", "x", "%00"] {
      expect bob.get("/refunds?after={after}").status() == 400
    }

    expect bob.get("/refunds?after={id}").body == bob.get("/refunds?after=1").body
  })
}

test "refunds are paged oldest first, and paying one page doesn't lose the next" {
  with_mugs(team => {
    team.record(mug_order("B", "bob"))
    _ = team.cancel("B", [("pot", 1)])
    _ = team.cancel("A", [("mug", 1)])
    _ = team.cancel("B", [("mug", 3)])

    first = team.shop.get("/refunds?status=due&limit=2")
    expect refunds_in(first, "items") == "3000 to B's C, 500 to A's V"
    for at in 0..2 {
      expect team.mark_paid(first.int_at("items.{at}.id"), "re_1").status() == 200
    }

    last = team.shop.get("/refunds?status=due&limit=3&after={first.text_at("next")}")
    expect refunds_in(last, "items") == "534 to A's C, 1500 to B's V, 1600 to B's C"
    expect not last.contains("next")
    expect refunds_in(team.shop.get("/refunds?purchase=A"), "items") == "500 to A's V, 534 to A's C"
    expect team.shop.get("/refunds?status=lost").status() == 400
  })
}
