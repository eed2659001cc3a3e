import keys
import tasks
import server/scenarios { anonymous }
import server/test_db
import ./samples { camera_order }
import ./scenes { account, admin, test_keys, with_server }

with scenarios, Keys, keys.KeyChecks = test_keys()

test "only the shop records purchases" {
  with_server(() => {
    expect anonymous().post("/purchases", camera_order("1001")).status() == 401
    for caller in [admin(), account("agent", "sam"), account("shopper", "ann")] {
      expect caller.post("/purchases", camera_order("1001")).status() == 403
    }

    expect account("shop", "shop").post("/purchases", camera_order("1001")).status() == 201
    expect test_db.rows("select count(*) from line") == [[some("5")]]
  })
}

test "a number is recorded once, even if it's sent twice at the same time" {
  with_server(() => {
    shop = account("shop", "shop")
    statuses = tasks.map_index(2, _ => shop.post("/purchases", camera_order("1001")).status())
    expect statuses.sorted() == [201, 409]
    expect shop.post("/purchases", camera_order("1001")).text_at("code") == "number_taken"
  })
}

test "a purchase that's refused leaves its number free" {
  with_server(() => {
    shop = account("shop", "shop")
    for (before, after) in [
      ("43881", "43880"),
      ("1001", "1001.2"),
      ("GBP", "gbp"),
      (`"GB"`, `"GBR"`),
      ("Leeds", " "),
      (`"quantity":3`, `"quantity":0`),
      (`"tax":200`, `"tax":-200`),
      (`"tax":200`, `"tax":200.5`),
      (`["film"]`, "[]"),
    ] {
      expect shop.post("/purchases", camera_order("1001").replace(before, after)).status() == 400
    }

    expect shop.post("/purchases", camera_order("1001")).status() == 201
  })
}
