// No route should be able to break the database's rules, so these tests write to it directly.
import error
import keys
import sql
import server/scenarios
import server/test_db
import ./bodies { cancel_everything }
import ./main
import ./samples { camera_order }
import ./scenes { account, test_keys, with_cameras }

with scenarios, Keys, keys.KeyChecks = test_keys()

fn expect_refused(rule: Str, statement: Sql) {
  with db.Pool = db.new_pool(), db.Db = test_db.of_scene() {
    db.transaction(tx => tx.execute(db.unchecked(statement))) catch error.Error(e) {
      // The name has to match whole, since a rule's may begin with that of one that it replaced.
      expect e.operator_message().trim_suffix(")").ends_with(" {rule}")
      return
    }
  }

  panic("the write was saved")
}

test "the database refuses to gain or lose a unit or a cent" {
  with_cameras(_ => {
    expect_refused(
      "item_adds_up_or_cancelled",
      "update line set quantity = 2 where item_key = 'film'",
    )
    expect_refused(
      "item_adds_up_or_cancelled",
      "update line set tax = tax + 1 where item_key = 'film'",
    )
    expect_refused("item_adds_up_or_cancelled", "delete from line where item_key = 'album'")
    expect_refused(
      "discount_adds_up_or_cancelled",
      "update line set discounts[2] = 57 where item_key = 'film'",
    )
    expect_refused(
      "payment_adds_up_or_cancelled",
      "update line set payments[1] = 292 where item_key = 'film'",
    )
  })
}

test "the database counts cancelled units, and refuses to bring them back" {
  with_cameras(team => {
    expect_refused("status_fits_lines_or_cancelled", "update orders set status = 'cancelled'")
    expect team.cancel("1001", [("strap", 1)]).status() == 200
    expect_refused("item_adds_up_or_cancelled", "update cancelled_item set quantity = 2")
    expect_refused(
      "item_adds_up_or_cancelled",
      "update line set tax = tax + 1 where item_key = 'film'",
    )
    expect_refused(
      "discount_adds_up_or_cancelled",
      "update line set discounts[2] = 57 where item_key = 'film'",
    )
    expect_refused(
      "payment_adds_up_or_cancelled",
      "update line set payments[1] = 292 where item_key = 'film'",
    )
    expect_refused("cancelled_line_is_fixed", "update cancelled_line set tax = 0")
    expect_refused(
      "cancelled_item_stays",
      """
        with back as (delete from cancelled_item returning *)
        insert into line (order_id, purchase_id, item_key, quantity, tax, discounts, payments)
        select 1, purchase_id, item_key, quantity, tax, discounts, payments from back
        """,
    )

    expect team.cancel("1001", [("film", 2)]).status() == 200
    expect_refused(
      "cancelled_item_only_grows",
      """
        with back as (update cancelled_item set quantity = 1 where item_key = 'film')
        update line set quantity = 2 where item_key = 'film'
        """,
    )
  })
}

test "the database refuses to refund a payment more or less than it paid for cancelled units" {
  with_cameras(team => {
    expect team.cancel("1001", [("strap", 1)]).status() == 200
    expect_refused(
      "refund_stays",
      "with gone as (delete from refund returning *) insert into refund select * from gone",
    )
    expect_refused(
      "refunds_add_up",
      """
        with again as (insert into cancellation values (2, 1, now()) returning id)
        insert into refund (public_id, cancellation_id, purchase_id, position, amount)
        select 1, id, 1, 0, 1 from again
        """,
    )
    expect_refused(
      "refunds_add_up",
      """
        with gone as (delete from line where item_key in ('film', 'album') returning *)
        insert into cancelled_item
        select purchase_id, item_key, quantity, tax, discounts, payments from gone
        """,
    )
  })
}

test "the database refuses to change a refund, except to pay it once" {
  with_cameras(team => {
    id = team.cancel("1001", [("strap", 1)]).int_at("refunds.0.id")
    expect_refused("refund_is_paid_once", "update refund set public_id = id")
    expect team.mark_paid(id, "re_1").status() == 200
    expect_refused("refund_is_paid_once", "update refund set reference = 're_2' where id = 1")
    expect_refused("refund_is_paid_once", "update refund set status = 'due', reference = null")
  })
}

test "the database refuses to put goods in another customer's or currency's order" {
  with_cameras(team => {
    team.record(camera_order("1002", "bo"))
    team.record(camera_order("1003").replace("GBP", "EUR"))
    expect_refused("line_is_its_buyers", "update line set order_id = 2 where id = 5")
    expect_refused("line_is_its_buyers", "update line set order_id = 3 where id = 5")
  })
}

test "the database refuses to move a locked line, or to reopen a shipped order" {
  with_cameras(team => {
    _ = team.split("1001", "strap", 1)
    _ = team.lock("1001", "camera")
    expect_refused("locked_line_is_fixed", "update line set order_id = 2 where item_key = 'camera'")
    expect_refused(
      "locked_line_stays",
      """
        with gone as (delete from line where item_key = 'camera' returning *)
        insert into line (order_id, purchase_id, item_key, quantity, tax, discounts, payments)
        select 2, purchase_id, item_key, quantity, tax, discounts, payments from gone
        """,
    )
    expect_refused(
      "status_fits_lines_or_cancelled",
      "update orders set status = 'shipped' where id = 1",
    )
    expect_refused(
      "status_fits_lines_or_cancelled",
      "update orders set status = 'emptied' where id = 1",
    )

    _ = team.lock("1001.2", "strap")
    expect team.picker.post("/orders/1001.2/ship", "").status() == 200
    expect_refused(
      "status_fits_lines_or_cancelled",
      "update line set order_id = 2 where item_key in ('film', 'album')",
    )
    expect_refused("closed_order_is_fixed", "update orders set status = 'open' where id = 2")
  })
}

test "the database refuses to part the items of a bundle" {
  with_cameras(team => {
    _ = team.split("1001", "strap", 1)
    expect_refused("bundles_are_whole", "update line set order_id = 2 where item_key = 'battery'")

    // Each order now has a camera and two batteries. The totals stay right in both of these.
    _ = team.move("1001", "camera", 1, "1001.2")
    expect_refused(
      "bundles_are_whole",
      "update line set quantity = 2 * order_id - 1 where item_key = 'battery'",
    )
    expect_refused(
      "bundles_are_whole",
      """
        with gone as (delete from line where item_key = 'camera' and order_id = 2 returning *)
        update line set quantity = 2, tax = 3201,
          discounts = array[0, line.discounts[2] + gone.discounts[2]],
          payments = array[line.payments[1] + gone.payments[1], line.payments[2] + gone.payments[2]]
        from gone where line.item_key = 'camera' and line.order_id = 1
        """,
    )
  })
}

test "the database refuses unequal numbers of bundles, and halves that match" {
  with_cameras(team => {
    goods = `"items":[{"key":"left","sku":"L","quantity":6,"unit_price":0},`
      + `{"key":"right","sku":"R","quantity":6,"unit_price":0}],`
      + `"bundles":[{"name":"two pairs","quantity":3,"items":["left","right"]}]`
    team.record(samples.purchase("1002", "ann", goods))
    expect team.split("1002", "left", 2).status() == 201
    expect_refused(
      "bundles_are_whole",
      "update line set quantity = 6 - quantity where item_key = 'left'",
    )
    expect_refused("bundles_are_whole", "update line set quantity = 3 where purchase_id = 2")
  })
}

test "the database refuses to part a gift from its own purchase's qualifying items" {
  with_cameras(team => {
    team.record(camera_order("1002"))
    rule = "gifts_are_with_their_items"
    expect_refused(
      rule,
      "update line set order_id = 2 where item_key = 'album' and purchase_id = 1",
    )
    expect_refused(rule, "update line set order_id = 2 where item_key = 'film' and purchase_id = 1")
  })
}

test "the database refuses to change what was bought, or where an order goes" {
  with_cameras(_ => {
    expect_refused("purchase_is_fixed", "update purchase set number = '1009'")
    expect_refused("item_is_fixed", "update item set bundle = null")
    expect_refused("discount_is_fixed", "update discount set code = 'OTHER'")
    expect_refused("payment_is_fixed", "update payment set reference = 'other'")
    expect_refused("address_is_fixed", "update orders set city = 'York'")
    expect_refused("address_is_fixed", "update orders set line2 = 'Flat 2'")
  })
}

test "lines that were saved before they had random ids keep the ids that they had" {
  // The first six steps create the tables. The server runs the rest, on these rows.
  saved: Sql = """
    insert into purchase (number, customer, currency) values ('1001', 'ann', 'GBP');
    insert into item values (1, 'mug', 0, 'MUG', 2, 0, 0, null, 1, array[]::text[]);
    insert into orders (number, purchase_id, customer, currency, recipient, line1, city, country, status)
      values ('1001', 1, 'ann', 'GBP', 'Ann Lee', '1 Elm St', 'Leeds', 'GB', 'open');
    insert into line values (7, 1, 1, 'mug', 2, 0, array[]::bigint[], array[]::bigint[])
    """
  test_db.run(main.main, Migrations.steps[..6], inserts: [saved], () => {
    (agent, picker) = (account("agent", "sam"), account("warehouse", "pat"))
    reply = agent.post("/orders/1001/split", `{"lines":[{"line":7,"quantity":1}]}`)
    expect reply.int_at("from.lines.0.id") == 7 and reply.text_at("to.lines.0.id").size == 15
    expect picker.post("/orders/1001/lines/7/lock", "").int_at("quantity") == 1

    // The new line's row has the id 1, which callers can't use.
    expect picker.post("/orders/1001.2/lines/1/lock", "").status() == 404
  })
}

test "a purchase that was recorded before there were cancellations can be cancelled" {
  saved: Sql = """
    insert into purchase (number, customer, currency) values ('1001', 'ann', 'GBP');
    insert into item values (1, 'mug', 0, 'MUG', 2, 500, 0, null, 1, array[]::text[]);
    insert into payment values (1, 0, 'visa', 1000);
    insert into orders (number, purchase_id, customer, currency, recipient, line1, city, country, status)
      values ('1001', 1, 'ann', 'GBP', 'Ann Lee', '1 Elm St', 'Leeds', 'GB', 'emptied'),
        ('1001.2', 1, 'ann', 'GBP', 'Mo Lee', '9 Oak Rd', 'York', 'GB', 'open');
    insert into line values (7, 2, 1, 'mug', 2, 0, array[]::bigint[], array[1000]);
    insert into movement (purchase_id, item_key, quantity, from_order, to_order, agent_id)
      values (1, 'mug', 2, '1001', '1001.2', 1)
    """
  test_db.run(main.main, Migrations.steps[..6], inserts: [saved], () => {
    agent = account("agent", "sam")
    reply = agent.post("/orders/1001.2/cancel", cancel_everything)
    expect reply.text_at("order.status") == "cancelled" and reply.int_at("refunds.0.amount") == 1000
    moves = agent.get("/purchases/1001/moves")
    expect moves.text_at("items.0.to") == "1001.2" and moves.text_at("items.1.reason") == "other"
  })
}

test "the first admin has no stored token, even if an earlier build gave it one" {
  saved: Sql = "update account set token_hash = sha256('old')"
  test_db.run(main.main, Migrations.steps[..6], inserts: [saved], () => {
    _ = account("admin", "second admin")
    expect test_db.rows("select id from account where token_hash is not null") == [[some("2")]]
    expect_refused(
      "first_admin_has_no_stored_token",
      "update account set token_hash = sha256(name::bytea)",
    )
  })
}
