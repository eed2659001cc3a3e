# Splitting and Combining Orders

An HTTP service on Postgres that divides or combines unshipped orders. It keeps bundles whole, takes
free gifts along with their qualifying items, and divides discounts, tax and payments to the cent.

A *purchase* is an order as the shopper placed it, and never changes. Its goods start in one *order*
of the same number. Agents split that into 1001.2, 1001.3 and so on, or combine it with others, and
`GET /purchases/1001` always shows where each item is and what was paid for it.

## Running it
It needs Postgres 14 or later. `stet build` writes tmp/main, and `stet release` writes out/.

    export ADMIN_TOKEN=$(openssl rand -hex 16)
    stet build
    kit/bin/with-database tmp/main &

That serves http://127.0.0.1:8080 on a development database. In production, run the program itself
with DATABASE_URL and ADMIN_TOKEN, and optionally HOST, PORT and HOSTS (the names it answers to).
Several copies can share a database.

Once it's listening, add three accounts, record a purchase, and send one mug elsewhere:

    call() { curl -s "127.0.0.1:8080$2" -H "Authorization: Bearer $1" ${3:+--json "$3"}; echo; }
    account() {
      id=$(call "$ADMIN_TOKEN" /accounts "{\"name\": \"$1\", \"role\": \"$1\"}" | tr -dc 0-9)
      call "$ADMIN_TOKEN" "/accounts/$id/token" '{}' | cut -d '"' -f 4
    }
    shop=$(account shop) agent=$(account agent) warehouse=$(account warehouse)

    call "$shop" /purchases '{
      "number": "1001", "customer": "ann", "currency": "GBP",
      "address": {"recipient": "Ann Lee", "line1": "1 Elm St", "city": "Leeds", "country": "GB"},
      "items": [
        {"key": "mug", "sku": "MUG", "quantity": 3, "unit_price": 1000, "tax": 200},
        {"key": "coaster", "sku": "CST", "quantity": 3, "unit_price": 0, "gift_for": ["mug"]},
        {"key": "pot", "sku": "POT", "quantity": 1, "unit_price": 2500},
        {"key": "filter", "sku": "FLT", "quantity": 2, "unit_price": 250}],
      "bundles": [{"name": "tea set", "quantity": 1, "items": ["pot", "filter"]}],
      "discounts": [{"code": "MUGS", "amount": 100, "items": ["mug"]}],
      "payments": [{"reference": "ch_1", "amount": 6100}]}'

    call "$agent" /orders/1001/split '{"lines": [{"line": 1, "quantity": 1}],
      "address": {"recipient": "Mo Lee", "line1": "9 Oak Rd", "city": "York", "country": "GB"}}'
    call "$warehouse" /orders/1001/lines/3/lock '{}'
    call "$agent" /purchases/1001

Order 1001.2 now has one mug and one coaster, with 33 of the discount, 67 of the tax and 1034 of the
payment. The tea set is being picked, so it can't move.

## Routes
| Route | Role | Body or query |
|-|-|-|
| `POST /accounts` | admin | `name`, `role`, and for a shopper their `customer` |
| `POST /accounts/:id/token` | admin | None. It ends the account's last token |
| `POST /purchases` | shop | As above |
| `GET /purchases/:number` | any | Where each item is, and what was paid for it |
| `GET /purchases/:number/moves` | any | Who moved what, and when |
| `GET /orders` | any | Optionally `customer`, and `status`: open, shipped or emptied |
| `GET /orders/:number` | any | Its lines, with their ids and their money |
| `POST /orders/:number/split` | agent | `lines`, and optionally a new `address` |
| `POST /orders/:number/move` | agent | `lines`, and the number of the order that they go `to` |
| `POST /orders/:number/combine` | agent | The number of the order that everything goes `into` |
| `POST /orders/:number/lines/:id/lock` | warehouse | None. The reply has the quantity to pick |
| `DELETE /orders/:number/lines/:id/lock` | warehouse | None |
| `POST /orders/:number/ship` | warehouse | None. Every line has to be locked |
| `GET /healthz` | no token | |

- A `shopper` sees only their own customer's purchases and orders. The other roles see all.
- Money is in the currency's smallest unit, and an item's `tax` is for all of its units. A discount
  or a payment with no `items` is for all of them. An address may also have a `line2`, a `region`
  and a `postal_code`.
- Each of `lines` has a `line` id, and a `quantity` unless all of it goes. The rest of its bundles
  and its gifts go too. The reply has both orders, as `from` and `to`.
- A list has up to 100 `items`, or `limit`. Pass its `next` as `after` to get more.
- Send an `Idempotency-Key` header with a write, and a retry within a day isn't done twice.
- An error has a message in `error`, and most have a `code`. A move that's refused gets 409, with
  `line_locked`, `splits_bundle`, `gift_stays_with_items`, `customer_differs`, `currency_differs`,
  `address_differs`, `order_shipped`, `order_emptied`, `unknown_line`, `too_many`,
  `order_too_large` or `purchase_too_divided`.
- A purchase may have 200 items of a million units each, 50 discounts, 50 payments and a total of
  10^12, in a body of 1 MiB. It may be divided into 2,000 lines, and an order may have 1,000.

NOTES.md has the rules, and the questions that SPEC.md leaves open.

## What's proved, and what isn't
**Proved,** of the functions that work out the amounts and decide what moves:
- When a purchase is accepted, each discount and payment is shared out in full, and only among the
  items that it's for.
- Dividing a line, or joining two, keeps its units, its tax, and each discount and payment exactly.
  When it's divided, each part's tax and total discount are within half a cent of their proportion.
- A line's payments always equal its price, less its discounts, plus its tax, and its discounts are
  never more than its price.
- The plan for a move takes no locked unit, takes exactly the quantities that were asked for, and
  takes the same whole number of bundles from each item in a bundle. It neither takes a gift without
  a qualifying item nor leaves one without. If nothing in the order is locked, it never refuses
  items that are neither gifts nor in a bundle.
- The check on combining two orders passes just when their customer and currency are equal and their
  addresses agree. Comparing the addresses, and that each route makes the check, are only tested.

**Checked by the database at every commit:** a purchase's lines add up to each item's quantity and
tax, and to each discount and payment. Goods are only in orders of their own customer and currency.
A locked line isn't moved, changed or deleted, every line of a shipped order is locked, and a
shipped or emptied order isn't reopened.

**Only tested:** turning requests and rows into those functions' inputs and saving their results,
that fair purchases and moves of bundles are accepted, how many gifts go, how a line's share is
divided among several discounts or payments, what replies show, who may see and do what, and
retries, crashes and races. The scripts in test/ send the largest orders through the built program,
and race two copies of it.
