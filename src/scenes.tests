// Helpers for tests that run the real server beside an empty database, on a simulated network.
import json
import keys { FakeKeys }
import server/db { Schema }
import server/scenarios { Reply, TestClient, as_user }
import server/test_db
import ./bodies
import ./database
import ./main
import ./samples

const admin_token: Str = "the admin's token for tests"

// The test database accepts any client, so its password is empty.
pub fn test_keys() -> FakeKeys {
  FakeKeys.with_keys([("DATABASE_URL", "".bytes), ("ADMIN_TOKEN", admin_token.bytes)])
}

pub fn with_server(scene: fn()) { test_db.run(main.main, database.Migrations.steps, scene) }

pub fn with_token(name: Str, token: Str) -> TestClient {
  as_user(name).with_header("authorization", "Bearer {token}")
}

pub fn admin() -> TestClient { with_token("admin", admin_token) }

// Adds an account and signs it in. A shopper is the customer of the same name.
pub fn account(role: Str, name: Str) -> TestClient {
  var body = json.object().text("name", name).text("role", role)
  if role == "shopper" { body = body.text("customer", name) }
  id = admin().post("/accounts", body.finish()).int_at("id")
  with_token(name, admin().post("/accounts/{id}/token", "").text_at("token"))
}

pub data Team { shop: TestClient, agent: TestClient, picker: TestClient }

// Runs a scene in which Ann has placed the camera order, as number 1001.
pub fn with_cameras(scene: fn(Team)) { with_purchase(samples.camera_order("1001"), scene) }

// Likewise with the mug order, as number A.
pub fn with_mugs(scene: fn(Team)) { with_purchase(samples.mug_order("A"), scene) }

// Likewise with the lamp order, as number A.
pub fn with_lamp(scene: fn(Team)) { with_purchase(samples.lamp_order("A"), scene) }

// Likewise with two plain orders, as numbers A and B.
pub fn with_two_orders(scene: fn(Team)) {
  with_purchase(samples.plain_order("A"), team => {
    team.record(samples.plain_order("B"))
    scene(team)
  })
}

fn with_purchase(purchase: Str, scene: fn(Team)) {
  with_server(() => {
    team = Team {
      shop: account("shop", "shop"),
      agent: account("agent", "sam"),
      picker: account("warehouse", "pat"),
    }

    team.record(purchase)
    scene(team)
  })
}

pub fn Team.record(self, purchase: Str) {
  expect @shop.post("/purchases", purchase).status() == 201
}

// Returns the id of the order's last line of this item.
pub fn Team.line(self, number: Str, item: Str) -> Int {
  order = @agent.get("/orders/{number}")
  for at in reverse 0..order.int_at("lines.size") {
    if order.text_at("lines.{at}.item") == item { return order.int_at("lines.{at}.id") }
  }

  panic("the order has no such item")
}

// Lists an order's lines, as in "2 camera, 4 battery".
pub fn Team.contents(self, number: Str) -> Text {
  order = @agent.get("/orders/{number}")
  List
    .filled_by(order.int_at("lines.size"), at => {
      "{order.int_at("lines.{at}.quantity")} {order.text_at("lines.{at}.item")}"
    })
    .join(", ")
}

// The entry in a body's `lines` that asks for this many of an item.
pub fn Team.units(self, number: Str, item: Str, quantity: Int) -> Text {
  bodies.units(@line(number, item), quantity)
}

pub fn Team.split(self, number: Str, item: Str, quantity: Int, address: Str = "null") -> Reply {
  @agent.post("/orders/{number}/split", bodies.split_to([@units(number, item, quantity)], address))
}

pub fn Team.move(self, number: Str, item: Str, quantity: Int, to: Str) -> Reply {
  @agent.post("/orders/{number}/move", bodies.move([@units(number, item, quantity)], to))
}

pub fn Team.combine(self, number: Str, into: Str) -> Reply {
  @agent.post("/orders/{number}/combine", json.object().text("into", into).finish())
}

// The body that cancels these quantities of these items.
pub fn Team.cancellation(self, number: Str, goods: [(Str, Int)], reason: Str = "other") -> Text {
  bodies.cancel(goods.map(((item, quantity)) => @units(number, item, quantity)), reason)
}

pub fn Team.cancel(self, number: Str, goods: [(Str, Int)], reason: Str = "other") -> Reply {
  @agent.post("/orders/{number}/cancel", @cancellation(number, goods, reason))
}

pub fn Team.mark_paid(self, refund: Int, reference: Str) -> Reply {
  @shop.post("/refunds/{refund}/paid", json.object().text("reference", reference).finish())
}

pub fn Team.lock_path(self, number: Str, item: Str) -> Text {
  "/orders/{number}/lines/{@line(number, item)}/lock"
}

pub fn Team.lock(self, number: Str, item: Str) -> Reply {
  @picker.post(@lock_path(number, item), "")
}

pub fn Team.lock_all(self, number: Str, items: [Str]) {
  for item in items { expect @lock(number, item).status() == 200 }
}

pub fn Team.ship_picked(self, number: Str) -> Reply {
  @picker.post("/orders/{number}/ship-picked", "")
}

// All that a request could change about these purchases' goods, as the replies that show it.
pub fn Team.state_of_goods(self, numbers: [Str]) -> List<Text> {
  var paths: List<Text> = ["/orders", "/refunds"]
  for number in numbers {
    paths += ["/orders/{number}", "/purchases/{number}", "/purchases/{number}/moves"]
  }

  paths.map(path => @agent.get(path).body)
}

// Lists a reply's refunds, as in "500 to A's V, 534 to A's C".
pub fn refunds_in(reply: Reply, field: Str = "refunds") -> Text {
  List
    .filled_by(reply.int_at("{field}.size"), at => {
      (purchase, payment) =
        (reply.text_at("{field}.{at}.purchase"), reply.text_at("{field}.{at}.payment"))
      "{reply.int_at("{field}.{at}.amount")} to {purchase}'s {payment}"
    })
    .join(", ")
}

pub fn expect_conflict(reply: Reply, code: Str) {
  expect reply.status() == 409 and reply.text_at("code") == code
}

pub fn expect_conflict_saying(reply: Reply, code: Str, message: Str) {
  expect_conflict(reply, code)
  expect reply.text_at("error") == message
}
