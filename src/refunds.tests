import keys
import tasks
import server/scenarios { Reply }
import ./samples { mug_order }
import ./scenes { expect_conflict, test_keys, with_mugs }

with scenarios, Keys, keys.KeyChecks = test_keys()

const whole_order: Str = `{"reason":"other"}`

// Lists a reply's refunds, as in "500 to A's V, 534 to A's C".
fn listed(reply: Reply, field: Str = "refunds") -> Text {
  List
    .filled_by(reply.int_at("{field}.size"), at => {
      (purchase, payment) =
        (reply.text_at("{field}.{at}.purchase"), reply.text_at("{field}.{at}.payment"))
      "{reply.int_at("{field}.{at}.amount")} to {purchase}'s {payment}"
    })
    .join(", ")
}

test "a cancellation refunds each payment that paid for its units, and a retry adds none" {
  with_mugs(team => {
    agent = team.agent.with_header("idempotency-key", "k")
    body = team.cancellation("A", [("mug", 1)])
    first = agent.post("/orders/A/cancel", body)
    expect listed(first) == "500 to A's V, 534 to A's C"
      and first.text_at("refunds.0.id").size == 15
    expect first.json_at("refunds.0")
      .ends_with(`"purchase":"A","payment":"V","currency":"GBP","amount":500,"status":"due"}`)
    expect agent.post("/orders/A/cancel", body).body == first.body

    purchase = team.agent.get("/purchases/A")
    expect purchase.int_at("totals.paid") == 6100
    expect purchase.int_at("refund_due") == 1034 and purchase.int_at("refunded") == 0

    // The retry has its own units and refunds, even after more have been cancelled.
    _ = team.agent.post("/orders/A/cancel", whole_order)
    again = agent.post("/orders/A/cancel", body)
    for field in ["cancelled", "refunds"] { expect again.json_at(field) == first.json_at(field) }
    expect again.text_at("order.status") == "cancelled"
  })
}

test "if everything is cancelled in steps, each payment comes back in full" {
  with_mugs(team => {
    for card in [534, 533, 533] {
      expect listed(team.cancel("A", [("mug", 1)])) == "500 to A's V, {card} to A's C"
    }

    expect listed(team.cancel("A", [("pot", 1)])) == "3000 to A's C"
    expect team.agent.get("/purchases/A").json_at("payments")
      == `[{"reference":"V","amount":1500,"refund_due":1500,"refunded":0},`
        + `{"reference":"C","amount":4600,"refund_due":4600,"refunded":0}]`
  })
}

test "a free gift has no refund, unless it was taxed" {
  with_mugs(team => {
    expect listed(team.cancel("A", [("coaster", 3)], "out_of_stock")) == ""
    team.record(mug_order("B").replace(`"gift_for"`, `"tax":30,"gift_for"`).replace("4600", "4630"))
    expect listed(team.cancel("B", [("coaster", 1)])) == "10 to B's C"
  })
}

test "in a combined order, money goes back to each purchase's own payments, even of one name" {
  with_mugs(team => {
    goods = `"items":[{"key":"towel","sku":"TWL","quantity":2,"unit_price":800}],`
      + `"payments":[{"reference":"C","amount":1000},{"reference":"C","amount":600}]`
    team.record(samples.purchase("B", "ann", goods))
    _ = team.combine("B", "A")
    expect listed(team.cancel("A", [("towel", 1), ("pot", 1)]))
      == "3000 to A's C, 500 to B's C, 300 to B's C"

    purchase = team.agent.get("/purchases/B")
    expect purchase.text_at("items.0.lines.0.order") == "A"
    expect purchase.int_at("items.0.lines.0.quantity") == 1
    expect purchase.int_at("items.0.cancelled.quantity") == 1
    expect purchase.int_at("refund_due") == 800 and purchase.int_at("payments.1.refund_due") == 300
  })
}

test "a payment of nothing gets no refund, and doesn't displace the others'" {
  with_mugs(team => {
    team.record(
      mug_order("B").replace(`{"reference":"C"`, `{"reference":"Z","amount":0},{"reference":"C"`)
    )
    expect listed(team.cancel("B", [("pot", 1)])) == "3000 to B's C"
    expect team.agent.get("/purchases/B").json_at("payments.1")
      == `{"reference":"C","amount":4600,"refund_due":3000,"refunded":0}`
  })
}

test "a cancellation and its refunds are saved whole or not at all, whatever fails" {
  set_time_limit(5m)
  with_mugs(team => {
    agent = team.agent.with_header("idempotency-key", "k")
    body = team.cancellation("A", [("mug", 1)])
    _ = simulate(() => agent.post("/orders/A/cancel", body))
    purchase = team.agent.get("/purchases/A")
    expect (purchase.int_at("items.0.lines.0.quantity"), purchase.int_at("refund_due")) is (3, 0)
      | (2, 1034)

    expect listed(agent.post("/orders/A/cancel", body)) == "500 to A's V, 534 to A's C"
    expect team.agent.get("/purchases/A").int_at("refund_due") == 1034
  })
}

test "if an order is cancelled just as a picker locks a line, exactly one succeeds" {
  with_mugs(team => {
    lock = team.lock_path("A", "mug")
    replies = simulate(only: [], () => tasks.map_index(2, i => {
      if i == 0 {
        team.agent.post("/orders/A/cancel", whole_order)
      } else {
        team.picker.post(lock, "")
      }
    }))

    order = team.agent.get("/orders/A")
    if replies[0].status() == 200 {
      expect_conflict(replies[1], "order_cancelled")
      expect order.text_at("status") == "cancelled"
      expect listed(replies[0]) == "1500 to A's V, 4600 to A's C"
    } else {
      expect_conflict(replies[0], "line_locked")
      expect replies[1].status() == 200 and order.json_at("lines.0.is_locked") == "true"
      expect team.agent.get("/purchases/A").int_at("refund_due") == 0
    }
  })
}

test "agents who cancel from one line at once never refund a unit twice" {
  with_mugs(team => {
    body = team.cancellation("A", [("mug", 1)])
    statuses = tasks.map_index(4, _ => team.agent.post("/orders/A/cancel", body).status())
    expect statuses.sorted() == [200, 200, 200, 409]
    expect team.agent.get("/purchases/A").int_at("refund_due") == 3100
  })
}
