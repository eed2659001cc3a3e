import keys
import server/scenarios { TestClient, anonymous }
import ./bodies { cancel_everything }
import ./samples
import ./scenes { Team, account, admin, test_keys, with_token, with_two_orders }

with scenarios, Keys, keys.KeyChecks = test_keys()

// Each route that takes `lines`, and a body for it that has these.
fn requests_for(lines: [Text]) -> List<(Text, Text)> {
  [
    ("/orders/A/cancel", bodies.cancel(lines)),
    ("/orders/A/cancel/preview", bodies.cancel(lines)),
    ("/orders/A/split", bodies.split(lines)),
    ("/orders/A/move", bodies.move(lines, "B")),
  ]
}

test "a null quantity is refused, and one that's left out takes the whole line" {
  with_two_orders(team => {
    before = team.state_of_goods(["A", "B"])
    (mugs, lamp) = (team.line("A", "mug"), team.line("A", "lamp"))
    null_mugs = json.object().int("line", mugs).raw("quantity", "null").finish()
    whole_lamp = bodies.whole_line(lamp)
    for (path, body) in requests_for([null_mugs]) + requests_for([whole_lamp, null_mugs]) {
      expect team.agent.post(path, body).status() == 400
    }

    expect team.state_of_goods(["A", "B"]) == before
    expect team.cancel("A", [("mug", 1)]).int_at("refunds.0.amount") == 1000
    the_rest = bodies.cancel([bodies.whole_line(mugs)])
    expect team.agent.post("/orders/A/cancel", the_rest).int_at("refunds.0.amount") == 2000

    split = team.split("B", "lamp", 1, address: "null")
    expect split.text_at("to.number") == "B.2" and split.json_at("to.address") == samples.home
  })
}

test "locking, unlocking and shipping refuse a body that asks for anything" {
  with_two_orders(team => {
    mugs = team.lock_path("A", "mug")
    unlocked = team.state_of_goods(["A", "B"])
    expect team.picker.post(mugs, `{"quantity": 2}`).status() == 400
    expect team.agent.post(mugs, `{"quantity": 2}`).status() == 403
    expect team.state_of_goods(["A", "B"]) == unlocked

    reply = team.picker.post(mugs, `{}`)
    expect reply.status() == 200 and reply.int_at("quantity") == 3
    locked = team.state_of_goods(["A", "B"])
    two_mugs = bodies.split([team.units("A", "mug", 2)])
    expect team.picker.call("DELETE", mugs, `{"quantity": 1}`).status() == 400
    expect team.picker.post("/orders/A/ship-picked", two_mugs).status() == 400
    expect team.state_of_goods(["A", "B"]) == locked

    expect team.lock("A", "lamp").status() == 200
    for body in [two_mugs, "[]", "oops", "null", "2", " ", `{"lines":null}`, `{}{}`, `"{}"`] {
      expect team.picker.post("/orders/A/ship", body).status() == 400
    }

    shipped = team.picker.post("/orders/A/ship", "")
    expect shipped.text_at("status") == "shipped" and shipped.int_at("totals.paid") == 5500
  })
}

test "locking, unlocking and shipping accept no body, or an empty object" {
  body = each("", `{}`, " \{\r\n\t}\n")
  with_two_orders(team => {
    for (number, item) in [("A", "mug"), ("A", "lamp"), ("B", "mug"), ("B", "lamp")] {
      expect team.picker.post(team.lock_path(number, item), body).status() == 200
    }

    expect team.picker.call("DELETE", team.lock_path("B", "lamp"), body).status() == 204
    expect team.picker.post("/orders/A/ship", body).text_at("status") == "shipped"
    expect team.picker.post("/orders/B/ship-picked", body).text_at("rest.number") == "B.2"
  })
}

test "a mistyped query or an empty filter is refused" {
  with_two_orders(team => {
    first = team.cancel("A", [("mug", 3)]).int_at("refunds.0.id")
    expect team.cancel("A", [("lamp", 1)]).status() == 200
    expect team.mark_paid(first, "re_1").status() == 200
    for query in ["status=due", "status=due&after=&limit=5", "%73tatus=due", "&status=due&"] {
      due = team.shop.get("/refunds?purchase=A&{query}")
      expect due.int_at("items.size") == 1 and due.int_at("items.0.amount") == 2500
    }

    for target in [
      "/refunds?stauts=due",
      "/refunds?Status=due",
      "/refunds?status=due&=paid",
      "/refunds?customer=ann",
      "/refunds?status=",
      "/refunds?purchase=",
      "/orders?purchase=A",
      "/orders?customer=",
      "/orders?customer",
      "/orders?status=",
      "/orders/A?limit=1",
      "/purchases/A/moves?limt=1",
    ] {
      expect team.agent.get(target).status() == 400
      expect anonymous().get(target).status() == 401
    }

    before = team.state_of_goods(["A", "B"])
    expect team.agent.post("/orders/B/cancel?preview=true", cancel_everything).status() == 400
    expect team.state_of_goods(["A", "B"]) == before
    expect team.agent.get("/orders/B?").status() == 200
    expect anonymous().get("/healthz?probe=1").status() == 200
  })
}

// The method and a path of each route, including any that's added later. The path names no row.
fn every_route() -> List<(Text, Text)> {
  routes = scenarios.served_routes().filter(((_, pattern)) => pattern != "/healthz")
  expect not routes.is_empty()
  routes.map(((method, pattern)) => (method, scenarios.fill_in_path(pattern, ["99"])[0]))
}

fn every_caller(team: Team) -> List<TestClient> {
  [anonymous(), account("shopper", "ann"), team.picker, team.agent, team.shop, admin()]
}

test "no write ignores its body, and a caller who may not send it is told that first" {
  with_two_orders(team => {
    callers = every_caller(team)
    var wrong = List<Text>()
    for (method, path) in every_route() {
      // These touch no goods, and ignore a body, as NOTES.md says.
      if method == "GET" or path == "/accounts/99/token" { continue }
      for caller in callers {
        usual = caller.call(method, path, "").status()
        for body in [`{"unheard_of":1}`, "[]", "oops"] {
          status = caller.call(method, path, body).status()
          if status != if usual is 401 | 403 { usual } else { 400 } {
            wrong.push_unique("{method} {path} as {caller.name}")
          }
        }
      }
    }

    expect wrong == []
  })
}

// The query names that README.md gives each route.
fn names_taken(method: Str, path: Str) -> List<Text> {
  match "{method} {path}" {
    "GET /orders" => ["customer", "status", "after", "limit"]
    "GET /refunds" => ["purchase", "status", "after", "limit"]
    "GET /accounts" | "GET /purchases/99/moves" => ["after", "limit"]
    else => []
  }
}

test "no route ignores a query name, and a caller who may not send it is told that first" {
  with_two_orders(team => {
    callers = every_caller(team)
    var wrong = List<Text>()
    for (method, path) in every_route() {
      for caller in callers {
        usual = caller.call(method, path, "").status()
        for name in [
          "preview", "quantity", "id", "customer", "purchase", "status", "after", "limit",
        ] {
          if names_taken(method, path).has(name) { continue }
          reply = caller.call(method, "{path}?{name}=1", "")

          // A missing body gets 400 too, so the refusal has to be about this name.
          is_right = if usual is 401 | 403 {
            reply.status() == usual
          } else {
            reply.status() == 400 and reply.body.contains("\"field\":\"{name}\"")
          }

          if not is_right { wrong.push_unique("{method} {path}") }
        }
      }
    }

    expect wrong == []
  })
}

test "a GET and a request for a token ignore a body" {
  with_two_orders(team => {
    reply = team.agent.call("GET", "/orders/A", "oops")
    expect reply.status() == 200 and reply.body == team.agent.get("/orders/A").body

    // Account 3 is the agent's.
    replaced = admin().post("/accounts/3/token", `{"role": "admin"}`)
    expect replaced.status() == 201 and team.agent.get("/orders/A").status() == 401
    expect with_token("sam", replaced.text_at("token")).get("/accounts").status() == 403
  })
}

test "a list refuses a bad value, then an unknown name, then a missing purchase, then a bad cursor" {
  with_two_orders(_ => {
    for (target, field) in [
      ("/orders?stauts=open&limit=0", "limit"),
      ("/refunds?status=due&status=paid", "status"),
      ("/refunds?stauts=due&after=x", "stauts"),
      ("/purchases/Z/moves?limt=1", "limt"),
    ] {
      reply = admin().get(target)
      expect reply.status() == 400 and reply.text_at("field") == field
    }

    expect admin().get("/purchases/Z/moves?after=x").status() == 404
    expect admin().get("/accounts?after=x").status() == 400
    past_the_end = admin().get("/purchases/A/moves?after=5")
    expect past_the_end.status() == 200 and past_the_end.body == `{"items":[]}`
  })
}
