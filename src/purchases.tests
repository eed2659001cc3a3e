import json
import keys
import tasks
import server/scenarios { Reply, anonymous }
import server/test_db
import ./samples { camera_order }
import ./scenes { account, admin, test_keys, with_cameras, with_server }

with scenarios, Keys, keys.KeyChecks = test_keys()

test "only the shop records purchases" {
  with_server(() => {
    expect anonymous().post("/purchases", camera_order("1001")).status() == 401
    for caller in [admin(), account("agent", "sam"), account("shopper", "ann")] {
      expect caller.post("/purchases", camera_order("1001")).status() == 403
    }

    expect account("shop", "shop").post("/purchases", camera_order("1001")).status() == 201
    expect test_db.rows("select count(*) from line") == [[some("5")]]
  })
}

test "a number is recorded once, even if it's sent twice at the same time" {
  with_server(() => {
    shop = account("shop", "shop")
    statuses = tasks.map_index(2, _ => shop.post("/purchases", camera_order("1001")).status())
    expect statuses.sorted() == [201, 409]
    expect shop.post("/purchases", camera_order("1001")).text_at("code") == "number_taken"
  })
}

test "a purchase that's refused leaves its number free" {
  with_server(() => {
    shop = account("shop", "shop")
    for (before, after) in [
      ("43881", "43880"),
      ("1001", "1001.2"),
      ("GBP", "gbp"),
      (`"GB"`, `"GBR"`),
      ("Leeds", " "),
      (`"quantity":3`, `"quantity":0`),
      (`"tax":200`, `"tax":-200`),
      (`"tax":200`, `"tax":200.5`),
      (`["film"]`, "[]"),
    ] {
      expect shop.post("/purchases", camera_order("1001").replace(before, after)).status() == 400
    }

    expect shop.post("/purchases", camera_order("1001")).status() == 201
  })
}

// Purchase 1 has one unit each of a, b and c, at 1000. A discount or a payment is written as its
// name, its amount and the letters of its items, which are left out if it's for them all.
fn three_items(taxes: [Int], discounts: [(Str, Int, Str)], payments: [(Str, Int, Str)]) -> Text {
  items = List.filled_by(3, at => {
    "\{\"key\":\"{"abc"[at..at + 1]}\",\"sku\":\"S\",\"quantity\":1,\"unit_price\":1000,\"tax\":{taxes[at]}}"
  })

  samples.purchase(
    "1",
    "ann",
    "\"items\":[{items.join(",")}],\"discounts\":[{credits("code", discounts)}],"
      + "\"payments\":[{credits("reference", payments)}]",
  )
}

const no_tax: List<Int> = [0, 0, 0]

fn credits(label: Str, listed: [(Str, Int, Str)]) -> Text {
  objects = listed.map(((name, amount, letters)) => {
    credit = json.object().put(label, name).put("amount", amount)
    if letters.is_empty() { return credit.finish() }
    credit.put("items", letters.char_list().map(letter => "{letter}")).finish()
  })

  objects.join(",")
}

// Lists the discounts and payments of each of a reply's items or lines, as in "D 33, X 967".
fn shares(reply: Reply, list: Str = "items") -> List<Text> {
  List.filled_by(reply.int_at("{list}.size"), at => {
    var shown = List<Text>()
    for (kind, label) in [("discounts", "code"), ("payments", "reference")] {
      for i in 0..reply.int_at("{list}.{at}.{kind}.size") {
        share = "{list}.{at}.{kind}.{i}"
        shown.push("{reply.text_at("{share}.{label}")} {reply.int_at("{share}.amount")}")
      }
    }

    shown.join(", ")
  })
}

fn expect_shares(purchase: Str, expected: [Text]) {
  with_server(() => {
    reply = account("shop", "shop").post("/purchases", purchase)
    expect reply.status() == 201 and shares(reply) == expected
  })
}

test "a discount's odd cent goes where the payments need it" {
  expect_shares(
    three_items(no_tax, [("D", 100, "")], [("X", 967, "a"), ("Y", 967, "b"), ("Z", 966, "c")]),
    ["D 33, X 967", "D 33, Y 967", "D 34, Z 966"],
  )
}

test "payments whose items partly overlap are recorded, and stay with their goods" {
  with_cameras(team => {
    reply =
      team.shop.post("/purchases", three_items(no_tax, [], [("X", 1500, "ab"), ("Y", 1500, "bc")]))
    expect reply.status() == 201 and shares(reply) == ["X 1000", "X 500, Y 500", "Y 1000"]
    expect shares(team.split("1", "b", 1), "to.lines") == ["X 500, Y 500"]
    expect team.agent.get("/purchases/1").int_at("totals.paid") == 3000
  })
}

test "a discount leaves an item that's paid for in full, and goes evenly to the others" {
  expect_shares(
    three_items(no_tax, [("D", 300, "")], [("voucher", 1000, "a"), ("card", 1700, "bc")]),
    ["voucher 1000", "D 150, card 850", "D 150, card 850"],
  )
}

test "discounts whose items partly overlap are recorded, and leave the tax to be paid" {
  expect_shares(
    three_items([100, 100, 100], [("D", 1500, "ab"), ("E", 1500, "bc")], [("X", 300, "")]),
    ["D 1000, X 100", "D 500, E 500, X 100", "E 1000, X 100"],
  )
}

test "a discount's odd cent goes to the first item if nothing needs it elsewhere" {
  expect_shares(three_items(no_tax, [("D", 100, "")], [("X", 2900, "")]), [
    "D 34, X 966", "D 33, X 967", "D 33, X 967",
  ])
}

test "a purchase that no spreading fits is told why, and isn't recorded" {
  with_server(() => {
    shop = account("shop", "shop")
    for (purchase, code) in [
      (three_items(no_tax, [], [("X", 1001, "a"), ("Y", 1999, "")]), "overpaid"),
      (three_items([100, 0, 0], [("D", 1050, "a")], [("X", 2050, "")]), "discount_too_large"),
      (three_items(no_tax, [], [("X", 1500, "ab"), ("Y", 1499, "bc")]), "underpaid"),
    ] {
      reply = shop.post("/purchases", purchase)
      expect reply.status() == 400 and reply.text_at("code") == code
      expect test_db.rows("select count(*) from purchase") == [[some("0")]]
    }
  })
}
