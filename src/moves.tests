import keys
import tasks
import server/scenarios
import ./bodies
import ./samples { camera_order, elsewhere }
import ./scenes { Team, account, admin, expect_conflict, test_keys, with_cameras, with_two_orders }

with scenarios, Keys, keys.KeyChecks = test_keys()

const everything: Str = "2 camera, 4 battery, 3 film, 1 album, 1 strap"

test "one item is sent elsewhere, and the original number shows where it went" {
  with_cameras(team => {
    before = team.agent.get("/purchases/1001")
    reply = team.split("1001", "film", 1, elsewhere)
    expect reply.status() == 201 and reply.text_at("to.number") == "1001.2"
    expect reply.text_at("from.address.city") == "Leeds"
    expect reply.json_at("to.totals") == `{"subtotal":1000,"discount":119,"tax":67,"paid":948}`
    expect reply.json_at("to.lines.0.payments")
      == `[{"reference":"gift-card","amount":97},{"reference":"visa","amount":851}]`
    expect team.contents("1001") == "2 camera, 4 battery, 2 film, 1 album, 1 strap"

    after = account("shopper", "ann").get("/purchases/1001")
    expect after.text_at("items.2.lines.1.order") == "1001.2"
    expect after.int_at("items.2.lines.1.totals.paid") == 948
    expect after.json_at("orders.1.address") == elsewhere
    for field in ["totals", "discounts", "payments", "items.2.discounts", "items.2.payments"] {
      expect after.json_at(field) == before.json_at(field)
    }
  })
}

test "a split takes whole bundles and earned gifts along" {
  with_cameras(team => {
    _ = team.split("1001", "battery", 2)
    expect team.contents("1001.2") == "1 camera, 2 battery"
    _ = team.split("1001", "film", 2)
    expect team.contents("1001.3") == "2 film, 1 album"
    _ = team.split("1001.3", "film", 1)
    expect team.contents("1001.4") == "1 film" and team.contents("1001.3") == "1 film, 1 album"
  })
}

test "a line with no quantity goes whole, and an order that loses every line is emptied" {
  with_cameras(team => {
    strap = team.line("1001", "strap")
    body = bodies.split([bodies.whole_line(strap)])
    expect team.agent.post("/orders/1001/split", body).int_at("to.lines.0.id") == strap

    reply = team.agent.post("/orders/1001.2/split", body)
    expect reply.text_at("from.status") == "emptied" and reply.int_at("from.totals.paid") == 0
    expect_conflict(team.agent.post("/orders/1001.2/split", body), "order_emptied")
    expect team.agent.get("/orders/1001").text_at("status") == "open"
  })
}

test "a split that's refused changes nothing" {
  with_cameras(team => {
    team.record(camera_order("1002", "bo"))
    expect_conflict(team.split("1001", "battery", 3), "splits_bundle")
    expect_conflict(team.split("1001", "album", 1), "gift_stays_with_items")
    expect_conflict(team.split("1001", "film", 4), "too_many")
    expect team.split("1001", "film", 0).status() == 400

    body = bodies.split([team.units("1001", "film", 1)])
    expect_conflict(team.agent.post("/orders/1002/split", body), "unknown_line")
    expect team.agent.post("/orders/1009/split", body).status() == 404
    expect team.agent.post("/orders/1001/split", bodies.split([])).status() == 400
    film = bodies.whole_line(team.line("1001", "film"))
    expect team.agent.post("/orders/1001/split", bodies.split([film, film])).status() == 400
    for other in [team.shop, team.picker, admin(), account("shopper", "ann")] {
      expect other.post("/orders/1001/split", body).status() == 403
    }

    expect team.contents("1001") == everything
    expect team.agent.get("/orders").int_at("items.size") == 2
  })
}

test "a retry doesn't split twice, even if a reply is lost" {
  with_cameras(team => {
    agent = team.agent.with_header("idempotency-key", "k")
    body = bodies.split([team.units("1001", "film", 1)])
    _ = simulate(only: [:lost_reply], () => agent.post("/orders/1001/split", body))
    expect agent.post("/orders/1001/split", body).text_at("to.number") == "1001.2"
    expect team.contents("1001") == "2 camera, 4 battery, 2 film, 1 album, 1 strap"
  })
}

test "two orders are combined, and each line keeps its own purchase's payments" {
  with_cameras(team => {
    team.record(camera_order("1002").replace("visa", "amex").replace("1 Elm St", " 1  ELM st"))
    before = team.agent.get("/purchases/1002")
    reply = team.combine("1002", "1001")
    expect reply.text_at("from.status") == "emptied" and reply.int_at("to.totals.paid") == 2 * 48881
    expect team.contents("1001") == "{everything}, {everything}"
    expect reply.text_at("to.lines.0.payments.1.reference") == "visa"
    expect reply.text_at("to.lines.5.payments.1.reference") == "amex"

    after = team.agent.get("/purchases/1002")
    expect after.json_at("payments") == before.json_at("payments")
    expect after.int_at("orders.size") == 1 and after.text_at("items.0.lines.0.order") == "1001"

    expect_conflict(team.combine("1002", "1001"), "order_emptied")
    expect_conflict(team.combine("1001", "1002"), "order_emptied")
    expect team.combine("1001", "1001").text_at("code") == "same_order"
    expect team.combine("1001", "1009").status() == 404

    // The other purchase's kit and gift have the same names, and stay.
    _ = team.split("1001", "camera", 2)
    _ = team.split("1001", "film", 3)
    expect team.contents("1001") == "{everything}, 1 strap"
  })
}

test "goods don't join an order of another customer, currency or address" {
  with_cameras(team => {
    for at, (before, after, code) in [
      (`"ann"`, `"Ann"`, "customer_differs"),
      ("GBP", "EUR", "currency_differs"),
      ("1 Elm St", "2 Elm St", "address_differs"),
    ] {
      team.record(camera_order("200{at}").replace(before, after))
      expect_conflict(team.combine("200{at}", "1001"), code)
      expect_conflict(team.move("1001", "strap", 1, "200{at}"), code)
    }

    _ = team.split("1001", "strap", 1, elsewhere)
    expect_conflict(team.combine("1001.2", "1001"), "address_differs")
  })
}

test "a combination with several faults is refused for the first" {
  with_two_orders(team => {
    foreign = samples.plain_order("?").replace("GBP", "EUR").replace("Leeds", "York")
    team.record(foreign.replace("?", "X").replace(`"ann"`, `"bo"`))
    team.record(foreign.replace("?", "Y"))
    expect_conflict(team.combine("A", "X"), "customer_differs")
    expect_conflict(team.combine("A", "Y"), "currency_differs")

    reply = team.combine("A", "A")
    expect reply.status() == 400 and reply.text_at("code") == "same_order"
    expect team.combine("A", "B").status() == 200
    expect_conflict(team.combine("A", "A"), "order_emptied")
  })
}

test "each move is rounded by itself, and tax isn't worked out again for another country" {
  with_two_orders(team => {
    goods = `"items":[{"key":"film","sku":"FLM","quantity":6,"unit_price":100,"tax":3},`
      + `{"key":"album","sku":"ALB","quantity":2,"unit_price":0,"gift_for":["film"]}],`
      + `"payments":[{"reference":"C","amount":603}]`
    for number in ["F", "G"] { team.record(samples.purchase(number, "ann", goods)) }

    at_once = team.split("F", "film", 3, elsewhere.replace("GB", "FR"))
    expect team.contents("F.2") == "3 film, 1 album"
    expect at_once.int_at("to.totals.tax") == 1 and at_once.int_at("to.totals.paid") == 301

    for (tax, paid) in [(0, 100), (1, 101), (0, 100)] {
      singly = team.split("G", "film", 1)
      expect team.contents(singly.text_at("to.number")) == "1 film"
      expect singly.int_at("to.totals.tax") == tax and singly.int_at("to.totals.paid") == paid
    }
  })
}

test "units that come back rejoin their lines, with exactly the money that they had" {
  with_cameras(team => {
    before = team.agent.get("/orders/1001")
    _ = team.split("1001", "film", 1)
    expect team.move("1001", "film", 1, "1001.2").status() == 200
    expect team.move("1001", "camera", 1, "1001.2").status() == 200
    expect team.contents("1001.2") == "1 camera, 2 battery, 2 film"
    expect team.combine("1001.2", "1001").json_at("to") == before.body
  })
}

test "a move is saved whole or not at all, whatever fails" {
  set_time_limit(5m)
  with_cameras(team => {
    _ = team.split("1001", "strap", 1)
    agent = team.agent.with_header("idempotency-key", "k")
    body = bodies.move([team.units("1001", "camera", 1)], "1001.2")
    _ = simulate(() => agent.post("/orders/1001/move", body))
    moved = "1 camera, 2 battery, 1 strap"
    expect ["1 strap", moved].has(team.contents("1001.2"))
    expect agent.post("/orders/1001/move", body).status() == 200
    expect team.contents("1001.2") == moved
    expect team.contents("1001") == "1 camera, 2 battery, 3 film, 1 album"
  })
}

test "if two orders are combined into each other at once, one ends up with everything" {
  with_cameras(team => {
    team.record(camera_order("1002"))
    numbers = ["1001", "1002"]
    statuses = simulate(only: [], () => {
      tasks.map_index(2, i => team.combine(numbers[i], numbers[1 - i]).status())
    })

    expect statuses.sorted() == [200, 409]
    expect numbers.map(number => team.contents(number)).sorted()
      == ["", "{everything}, {everything}"]
  })
}

test "agents who split one line at once each get units of their own, while they last" {
  with_cameras(team => {
    body = bodies.split([team.units("1001", "film", 1)])
    statuses = tasks.map_index(4, _ => team.agent.post("/orders/1001/split", body).status())
    expect statuses.sorted() == [201, 201, 201, 409]
    expect [2, 3, 4].map(n => team.contents("1001.{n}")) == ["1 film", "1 film", "1 film, 1 album"]
  })
}

// Records a plain order to an address that has these fields.
fn record_to(team: Team, number: Str, fields: Str) {
  team.record(samples.plain_order(number).replace(samples.home, "\{{fields}}"))
}

fn in_turkey(city: Str) -> Text {
  `"recipient":"Can Kaya","line1":"1 Lale Sok.","city":"?","country":"TR"`.replace("?", city)
}

fn in_germany(recipient: Str) -> Text {
  `"recipient":"?","line1":"Ulmenweg 1","city":"Köln","country":"DE"`.replace("?", recipient)
}

fn in_leeds(postal_code: Str?, line1: Str = "1 Elm St") -> Text {
  code = postal_code.map(text => "\"postal_code\":\"{text}\",") else ""
  "\"recipient\":\"Ann Lee\",\"line1\":\"{line1}\",\"city\":\"Leeds\",{code}\"country\":\"GB\""
}

test "orders combine whichever i was typed, and however a postal code was spaced" {
  with_cameras(team => {
    for at, (one, other) in [
      (in_turkey("Aydın"), in_turkey("AYDIN")),
      (in_turkey("İzmir"), in_turkey("İZMİR")),
      (in_turkey("izmir"), in_turkey("İZMİR")),
      (in_turkey("Işık"), in_turkey("IŞIK")),
      (in_turkey("Aydın"), in_turkey("Aydin")),
      (in_turkey("izmir"), in_turkey("I\u{307}zmir")),
      (in_germany("Can Işık"), in_germany("CAN IŞIK")),
      (in_leeds("LS1 4AP"), in_leeds("ls14ap")),
      (in_leeds("LS1\u{a0}4AP"), in_leeds("ls14ap")),
    ] {
      record_to(team, "A{at}", one)
      record_to(team, "B{at}", other)
      expect team.move("A{at}", "mug", 1, "B{at}").status() == 200
      expect team.combine("A{at}", "B{at}").json_at("to.address") == "\{{other}}"
    }
  })
}

test "other accents, hyphens and the spaces between words still keep orders apart" {
  with_cameras(team => {
    for at, (one, other) in [
      (in_turkey("Şile"), in_turkey("Sile")),
      (in_turkey("Nîmes"), in_turkey("Nimes")),
      (in_leeds("LS1 4AP"), in_leeds("LS1-4AP")),
      (in_leeds("LS1 4AP"), in_leeds("LS1 4AQ")),
      (in_leeds("LS1 4AP"), in_leeds(none)),
      (in_leeds(none, "1 23 Elm St"), in_leeds(none, "12 3 Elm St")),
    ] {
      record_to(team, "A{at}", one)
      record_to(team, "B{at}", other)
      expect_conflict(team.combine("A{at}", "B{at}"), "address_differs")
    }
  })
}
