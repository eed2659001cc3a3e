// The tables.
import server/db
import server/db_rules
import server/idempotency_sql

pub type Migrations {}

// At startup the server runs any of these that it hasn't run before. To change a table, add a step
// at the end, and never edit one that has run.
pub Migrations is db.Schema {
  steps = [
    // Another app has another id, so neither starts on the other's database.
    db.app_id("fe50014bd8c7cea8"),
    idempotency_sql.create_table,
    db.step(
      "create_account",
      """
        create table account (
          id bigserial primary key,
          name text not null,
          role text not null,
          customer text,
          token_hash bytea unique,
          constraint shopper_has_customer check ((role = 'shopper') = (customer is not null)));
        insert into account (name, role) values ('admin', 'admin')
        """,
    ),
    // A purchase is an order as the shopper placed it. These four tables never change.
    db.step(
      "create_purchase",
      """
        create table purchase (
          id bigserial primary key,
          number text not null unique,
          customer text not null,
          currency text not null,
          recorded_at timestamptz not null default now());
        create table item (
          purchase_id bigint not null references purchase,
          key text not null,
          position integer not null,
          sku text not null,
          quantity bigint not null check (quantity > 0),
          unit_price bigint not null check (unit_price >= 0),
          tax bigint not null check (tax >= 0),
          bundle text,
          per_bundle bigint not null check (per_bundle > 0),
          gift_for text[] not null,
          primary key (purchase_id, key));
        create table discount (
          purchase_id bigint not null references purchase,
          position integer not null,
          code text not null,
          amount bigint not null check (amount >= 0),
          primary key (purchase_id, position));
        create table payment (
          purchase_id bigint not null references purchase,
          position integer not null,
          reference text not null,
          amount bigint not null check (amount >= 0),
          primary key (purchase_id, position))
        """,
    ),
    // An order is what will be delivered together, and a line is some units of one item in it. A
    // line's arrays have its share of each of its purchase's discounts and payments, by position.
    db.step(
      "create_orders",
      """
        create table orders (
          id bigserial primary key,
          number text not null unique,
          purchase_id bigint not null references purchase,
          customer text not null,
          currency text not null,
          recipient text not null,
          line1 text not null,
          line2 text,
          city text not null,
          region text,
          postal_code text,
          country text not null,
          status text not null check (status in ('open', 'shipped', 'emptied')));
        create index orders_by_purchase on orders (purchase_id);
        create index orders_by_customer on orders (customer, id);
        create index orders_by_status on orders (status, id);
        create table line (
          id bigserial primary key,
          order_id bigint not null references orders,
          purchase_id bigint not null,
          item_key text not null,
          quantity bigint not null check (quantity > 0),
          tax bigint not null check (tax >= 0),
          discounts bigint[] not null check (0 <= all (discounts)),
          payments bigint[] not null check (0 <= all (payments)),
          picker_id bigint references account,
          foreign key (purchase_id, item_key) references item);
        create index line_by_order on line (order_id);
        create index line_by_item on line (purchase_id, item_key);
        create unique index one_unlocked_line on line (order_id, purchase_id, item_key)
          where picker_id is null
        """,
    ),
    db.step(
      "create_movement",
      """
        create table movement (
          id bigserial primary key,
          purchase_id bigint not null,
          item_key text not null,
          quantity bigint not null check (quantity > 0),
          from_order text not null references orders (number),
          to_order text not null references orders (number),
          agent_id bigint not null references account,
          moved_at timestamptz not null default now(),
          foreign key (purchase_id, item_key) references item);
        create index movement_by_purchase on movement (purchase_id, id)
        """,
    ),

    // The database checks these rules at each commit. Only a bug can break one, so that's a 500.
    db_rules.always(
      "item_adds_up",
      "item",
      """
        quantity = (select sum(line.quantity) from line
          where line.purchase_id = item.purchase_id and line.item_key = item.key)
        and tax = (select sum(line.tax) from line
          where line.purchase_id = item.purchase_id and line.item_key = item.key)
        """,
    ),
    db_rules.always(
      "discount_adds_up",
      "discount",
      """
        amount = (select sum(line.discounts[discount.position + 1]) from line
          where line.purchase_id = discount.purchase_id)
        """,
    ),
    db_rules.always(
      "payment_adds_up",
      "payment",
      """
        amount = (select sum(line.payments[payment.position + 1]) from line
          where line.purchase_id = payment.purchase_id)
        """,
    ),
    db_rules.always(
      "line_is_its_buyers",
      "line",
      """
        (select orders.customer from orders where orders.id = line.order_id)
          = (select purchase.customer from purchase where purchase.id = line.purchase_id)
        and (select orders.currency from orders where orders.id = line.order_id)
          = (select purchase.currency from purchase where purchase.id = line.purchase_id)
        """,
    ),
    db_rules.on_update(
      "locked_line_is_fixed",
      "line",
      """
        old.picker_id is null
        or (new.order_id, new.item_key, new.quantity, new.tax, new.discounts, new.payments)
          = (old.order_id, old.item_key, old.quantity, old.tax, old.discounts, old.payments)
        """,
    ),
    db_rules.on_delete("locked_line_stays", "line", "old.picker_id is null"),
    db_rules.always(
      "status_fits_lines",
      "orders",
      """
        (status = 'emptied') = (not exists (select 1 from line where line.order_id = orders.id))
        and (status <> 'shipped' or not exists (
          select 1 from line where line.order_id = orders.id and line.picker_id is null))
        """,
    ),
    db_rules.on_update("closed_order_is_fixed", "orders", "old.status = 'open'"),

    // Every item of a bundle comes to the same whole number of bundles, in each order that has any.
    // This rule and the next avoid plain joins, which Postgres may plan as a test of every pair.
    db_rules.always(
      "bundles_are_whole",
      "purchase",
      """
        not exists (
          select 1 from (
            select item.key, item.bundle, item.per_bundle,
              count(*) over (partition by item.bundle) as items
            from item where item.purchase_id = purchase.id and item.bundle is not null) part,
          lateral (
            select line.order_id, sum(line.quantity) / part.per_bundle as bundles from line
            where line.purchase_id = purchase.id and line.item_key = part.key
            group by line.order_id) held
          group by part.bundle, part.items, held.order_id, held.bundles
          having count(*) <> part.items or held.bundles % 1 <> 0)
        """,
    ),
    db_rules.always(
      "gifts_are_with_their_items",
      "purchase",
      """
        not exists (
          select 1 from line where line.purchase_id = purchase.id
          group by line.order_id
          having exists (
            select 1 from item
            where item.purchase_id = purchase.id and cardinality(item.gift_for) > 0
              and item.key = any (array_agg(line.item_key))
              and not (item.gift_for && array_agg(line.item_key))))
        """,
    ),

    // The other rules compare lines with these, so they'd mean little if these could change.
    db_rules.on_update("purchase_is_fixed", "purchase", "false"),
    db_rules.on_update("item_is_fixed", "item", "false"),
    db_rules.on_update("discount_is_fixed", "discount", "false"),
    db_rules.on_update("payment_is_fixed", "payment", "false"),
    db_rules.on_update(
      "address_is_fixed",
      "orders",
      """
        (new.recipient, new.line1, new.line2, new.city, new.region, new.postal_code, new.country)
          is not distinct from
          (old.recipient, old.line1, old.line2, old.city, old.region, old.postal_code, old.country)
        """,
    ),

    // The id that callers see. A line that has none was saved before this, and keeps its row's id.
    db.step("add_line_public_id", "alter table line add column public_id bigint"),
    db.step(
      "index_line_by_public_id",
      """
        create unique index concurrently if not exists line_by_public_id
          on line (order_id, coalesce(public_id, id))
        """,
    ),

    // The first admin signs in by ADMIN_TOKEN alone, so changing that ends all of its access.
    db.step(
      "first_admin_has_no_stored_token",
      """
        update account set token_hash = null where id = 1;
        alter table account
          add constraint first_admin_has_no_stored_token check (id <> 1 or token_hash is null)
        """,
    ).ignorable(),

    // A cancelled line is what one cancellation took of an item, and a cancelled item is all that
    // has been taken of it. Their arrays are like a line's.
    db.step(
      "create_cancellation",
      """
        create table cancellation (
          id bigserial primary key,
          order_id bigint not null references orders,
          cancelled_at timestamptz not null);
        create table cancelled_line (
          cancellation_id bigint not null references cancellation,
          purchase_id bigint not null,
          item_key text not null,
          quantity bigint not null check (quantity > 0),
          tax bigint not null check (tax >= 0),
          discounts bigint[] not null check (0 <= all (discounts)),
          payments bigint[] not null check (0 <= all (payments)),
          primary key (cancellation_id, purchase_id, item_key),
          foreign key (purchase_id, item_key) references item);
        create table cancelled_item (
          purchase_id bigint not null,
          item_key text not null,
          quantity bigint not null check (quantity > 0),
          tax bigint not null check (tax >= 0),
          discounts bigint[] not null check (0 <= all (discounts)),
          payments bigint[] not null check (0 <= all (payments)),
          primary key (purchase_id, item_key),
          foreign key (purchase_id, item_key) references item)
        """,
    ),
    db.step(
      "allow_cancelled_orders",
      """
        alter table orders drop constraint orders_status_check,
          add constraint orders_status_check
            check (status in ('open', 'shipped', 'emptied', 'cancelled')) not valid
        """,
    ),
    db.step("validate_order_status", "alter table orders validate constraint orders_status_check"),

    // These four replace the rules of the same names without `_or_cancelled`.
    db_rules.always(
      "item_adds_up_or_cancelled",
      "item",
      """
        quantity = (select coalesce(sum(line.quantity), 0) from line
            where line.purchase_id = item.purchase_id and line.item_key = item.key)
          + (select coalesce(sum(gone.quantity), 0) from cancelled_item gone
            where gone.purchase_id = item.purchase_id and gone.item_key = item.key)
        and tax = (select coalesce(sum(line.tax), 0) from line
            where line.purchase_id = item.purchase_id and line.item_key = item.key)
          + (select coalesce(sum(gone.tax), 0) from cancelled_item gone
            where gone.purchase_id = item.purchase_id and gone.item_key = item.key)
        """,
    ),
    db_rules.always(
      "discount_adds_up_or_cancelled",
      "discount",
      """
        amount = (select coalesce(sum(line.discounts[discount.position + 1]), 0) from line
            where line.purchase_id = discount.purchase_id)
          + (select coalesce(sum(gone.discounts[discount.position + 1]), 0) from cancelled_item gone
            where gone.purchase_id = discount.purchase_id)
        """,
    ),
    db_rules.always(
      "payment_adds_up_or_cancelled",
      "payment",
      """
        amount = (select coalesce(sum(line.payments[payment.position + 1]), 0) from line
            where line.purchase_id = payment.purchase_id)
          + (select coalesce(sum(gone.payments[payment.position + 1]), 0) from cancelled_item gone
            where gone.purchase_id = payment.purchase_id)
        """,
    ),
    db_rules.always(
      "status_fits_lines_or_cancelled",
      "orders",
      """
        (status in ('emptied', 'cancelled'))
          = (not exists (select 1 from line where line.order_id = orders.id))
        and (status <> 'shipped' or not exists (
          select 1 from line where line.order_id = orders.id and line.picker_id is null))
        """,
    ),
    db_rules.drop("item_adds_up"),
    db_rules.drop("discount_adds_up"),
    db_rules.drop("payment_adds_up"),
    db_rules.drop("status_fits_lines"),

    // Cancelled units never come back.
    db_rules.on_update(
      "cancelled_item_only_grows",
      "cancelled_item",
      "new.quantity > old.quantity",
    ),
    db_rules.on_delete("cancelled_item_stays", "cancelled_item", "false"),
    db_rules.on_update("cancelled_line_is_fixed", "cancelled_line", "false"),

    // Cancelled units are in the history too, with a reason in place of an order to go to.
    db.step(
      "add_movement_reason",
      """
        alter table movement add column reason text, alter column to_order drop not null,
          add constraint moved_or_cancelled check ((to_order is null) <> (reason is null)) not valid
        """,
    ),
    db.step(
      "validate_movement_reason",
      "alter table movement validate constraint moved_or_cancelled",
    ),

    // A refund's `position` is its payment's. Callers know it by `public_id`, which is random.
    db.step(
      "create_refund",
      """
        create table refund (
          id bigserial primary key,
          public_id bigint not null unique,
          cancellation_id bigint not null references cancellation,
          purchase_id bigint not null,
          position integer not null,
          amount bigint not null check (amount > 0),
          status text not null default 'due' check (status in ('due', 'paid')),
          reference text,
          constraint paid_has_reference check ((status = 'paid') = (reference is not null)),
          unique (cancellation_id, purchase_id, position),
          foreign key (purchase_id, position) references payment);
        create index refund_by_payment on refund (purchase_id, position);
        create index refund_by_status on refund (status, id)
        """,
    ),
    db_rules.always(
      "refunds_add_up",
      "payment",
      """
        (select coalesce(sum(refund.amount), 0) from refund
          where refund.purchase_id = payment.purchase_id and refund.position = payment.position)
        = (select coalesce(sum(gone.payments[payment.position + 1]), 0) from cancelled_item gone
          where gone.purchase_id = payment.purchase_id)
        """,
    ),
    db_rules.on_delete("refund_stays", "refund", "false"),
    db_rules.on_update(
      "refund_is_paid_once",
      "refund",
      """
        old.status = 'due'
        and (new.public_id, new.cancellation_id, new.purchase_id, new.position, new.amount)
          = (old.public_id, old.cancellation_id, old.purchase_id, old.position, old.amount)
        """,
    ),

    // A shopper's refunds are found through their purchases.
    db.step(
      "index_purchase_by_customer",
      "create index concurrently if not exists purchase_by_customer on purchase (customer)",
    ),
  ]
}
