import keys
import server/access_test { Customer }
import server/scenarios
import server/test_db
import server/two_worlds
import ./bodies { cancel_everything }
import ./samples { camera_order, elsewhere }
import ./scenes { Team, account, admin, test_keys, with_cameras, with_server }

with scenarios, Keys, keys.KeyChecks = test_keys()

// Sends each route a request that works.
fn set_up_shopper(name: Str) -> Customer {
  team = Team {
    shop: account("shop", "shop of {name}"),
    agent: account("agent", "agent of {name}"),
    picker: account("warehouse", "picker of {name}"),
  }

  number = "order-of-{name}"
  team.record(camera_order(number, name))
  _ = team.split(number, "strap", 1, elsewhere)
  _ = team.lock("{number}.2", "strap")
  _ = team.picker.post("/orders/{number}.2/ship", "")
  _ = team.split(number, "film", 1)
  _ = team.move(number, "film", 1, "{number}.3")
  _ = team.combine("{number}.3", number)
  _ = team.mark_paid(team.cancel(number, [("film", 1)]).int_at("refunds.0.id"), "to {name}")
  _ = team.agent.post("/orders/{number}/cancel/preview", cancel_everything)
  _ = team.lock(number, "camera")
  _ = team.picker.delete(team.lock_path(number, "camera"))
  team.record(camera_order("other-{number}", name))
  _ = team.lock("other-{number}", "strap")
  _ = team.ship_picked("other-{number}")

  shopper = account("shopper", name)
  for path in ["/orders", "/purchases/{number}/moves", "/refunds"] {
    _ = shopper.get("{path}?after={shopper.get("{path}?limit=1").text_at("next")}")
  }

  Customer {
    people: [shopper],
    staff: [team.agent, team.picker, team.shop],
    staff_only: ["POST /purchases", "POST DELETE /orders/*", "POST /refunds/*"],
    never_changes: [
      ([shopper], "select * from line"),
      ([shopper], "select * from orders"),
      ([shopper], "select * from refund"),
    ],
  }
}

// This finds each route by itself, including any that are added later.
test "each route keeps shoppers apart" {
  set_time_limit(5m)

  // Trying the admin's routes would replace everyone's tokens, so accounts.tests covers those.
  access_test.run(with_server, set_up_shopper, [:untested("/accounts/*")], read_rows: test_db.rows)
}

// The test above can't try a write that only works once.
test "each write is for one role, and refuses every other" {
  with_cameras(team => {
    callers = [
      ("shop", copy team.shop),
      ("agent", copy team.agent),
      ("warehouse", copy team.picker),
      ("admin", admin()),
      ("shopper", account("shopper", "ann")),
    ]
    for (role, caller) in callers {
      for (allowed, path) in [
        ("admin", "/accounts"),
        ("shop", "/purchases"),
        ("shop", "/refunds/9/paid"),
        ("agent", "/orders/9/split"),
        ("agent", "/orders/9/move"),
        ("agent", "/orders/9/combine"),
        ("agent", "/orders/9/cancel"),
        ("agent", "/orders/9/cancel/preview"),
        ("warehouse", "/orders/9/lines/1/lock"),
        ("warehouse", "/orders/9/ship"),
        ("warehouse", "/orders/9/ship-picked"),
      ] {
        expect (caller.post(path, "\{}").status() == 403) == (role != allowed)
      }

      expect (caller.delete("/orders/9/lines/1/lock").status() == 403) == (role != "warehouse")
    }
  })
}

// Bo's goods are bought, moved and cancelled both before and after Ann's, so any id, count or
// cursor that they shared would tell him about hers. The test tries each word in the scene in each
// input, so the purchases are small.
test "no reply to a shopper depends on another customer's orders" {
  set_time_limit(5m)
  two_worlds.run(with_server, worlds => {
    team = Team {
      shop: account("shop", "shop"),
      agent: account("agent", "agent"),
      picker: account("warehouse", "warehouse"),
    }

    (ann, bo) = (account("shopper", "ann"), account("shopper", "bo"))
    buy_split_and_cancel(team, "2001", "bo")
    _ = worlds.secretly(owner: ann, outsiders: [bo], () => {
      buy_split_and_cancel(team, "1001", "ann")
      expect team.lock("1001.2", "mug").status() == 200
      expect team.picker.post("/orders/1001.2/ship", "").status() == 200
      ann.get("/purchases/1001")
    })

    buy_split_and_cancel(team, "2002", "bo")
    expect team.combine("2001.2", "2002").status() == 200
    for path in ["/orders", "/purchases/2001/moves", "/refunds"] {
      var page = bo.get("{path}?limit=1")
      while page.contains(`"next":"`) {
        page = bo.get("{path}?limit=1&after={page.text_at("next")}")
      }
    }

    worlds.also_get(["/orders?customer=ann", "/orders?status=shipped", "/orders?after=1001"])
    worlds.also_get(["/refunds?purchase=1001", "/refunds?status=due"])
  })
}

fn buy_split_and_cancel(team: Team, number: Str, customer: Str) {
  goods = `"items":[{"key":"mug","sku":"mug","quantity":3,"unit_price":1}],`
    + `"payments":[{"reference":"mug","amount":3}]`
  team.record(samples.purchase(number, customer, goods))
  expect team.split(number, "mug", 1).status() == 201
  expect team.cancel(number, [("mug", 1)]).status() == 200
}
