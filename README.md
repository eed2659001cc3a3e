# Splitting and Combining Orders

An HTTP service on Postgres that divides, combines or cancels unshipped orders. It keeps bundles
whole, takes free gifts along with their qualifying items, and divides discounts, tax, payments and
refunds to the cent.

A *purchase* is an order as the shopper placed it, and never changes. Its goods start in one *order*
of the same number. Agents split that into 1001.2, 1001.3 and so on, or combine it with others, and
`GET /purchases/1001` always shows where each item is and what was paid for it.

## Running it
It needs Postgres 14 or later. `stet build` writes tmp/main, and `stet release` writes out/.

    export ADMIN_TOKEN=$(openssl rand -hex 16)
    stet build
    kit/bin/with-database tmp/main &

That serves http://127.0.0.1:8080 on a development database. In production, run the program itself
with DATABASE_URL and ADMIN_TOKEN, and optionally HOST, PORT and HOSTS (the names it answers to).
Several copies can share a database. A build from before cancellations leaves cancelled units out of
a purchase, and fails on a cancelled order, so stop every such copy before anything is cancelled.

Once it's listening, add three accounts, record a purchase, and send one mug elsewhere:

    call() { curl -s "127.0.0.1:8080$2" -H "Authorization: Bearer $1" ${3:+--json "$3"}; echo; }
    account() {
      id=$(call "$ADMIN_TOKEN" /accounts "{\"name\": \"$1\", \"role\": \"$1\"}" | tr -dc 0-9)
      call "$ADMIN_TOKEN" "/accounts/$id/token" '{}' | cut -d '"' -f 4
    }
    shop=$(account shop) agent=$(account agent) warehouse=$(account warehouse)

    call "$shop" /purchases '{
      "number": "1001", "customer": "ann", "currency": "GBP",
      "address": {"recipient": "Ann Lee", "line1": "1 Elm St", "city": "Leeds", "country": "GB"},
      "items": [
        {"key": "mug", "sku": "MUG", "quantity": 3, "unit_price": 1000, "tax": 200},
        {"key": "coaster", "sku": "CST", "quantity": 3, "unit_price": 0, "gift_for": ["mug"]},
        {"key": "pot", "sku": "POT", "quantity": 1, "unit_price": 2500},
        {"key": "filter", "sku": "FLT", "quantity": 2, "unit_price": 250}],
      "bundles": [{"name": "tea set", "quantity": 1, "items": ["pot", "filter"]}],
      "discounts": [{"code": "MUGS", "amount": 100, "items": ["mug"]}],
      "payments": [{"reference": "ch_1", "amount": 6100}]}'

    line() { call "$agent" /orders/1001 | grep -o '"id":[0-9]*' | sed -n "$1s/.*://p"; }
    mugs=$(line 1) pot=$(line 3)
    call "$agent" /orders/1001/split '{"lines": [{"line": '$mugs', "quantity": 1}],
      "address": {"recipient": "Mo Lee", "line1": "9 Oak Rd", "city": "York", "country": "GB"}}'
    call "$warehouse" "/orders/1001/lines/$pot/lock" '{}'
    call "$agent" /purchases/1001

Order 1001.2 now has one mug and one coaster, with 33 of the discount, 67 of the tax and 1034 of the
payment. The tea set is being picked, so it can't move.

## Routes
| Route | Role | Body or query |
|-|-|-|
| `GET /accounts` | admin | Each account's `id`, `name`, `role` and any `customer`, by rising id |
| `POST /accounts` | admin | `name`, `role`, and for a shopper their `customer` |
| `POST /accounts/:id/token` | admin | None. It ends the account's last token |
| `POST /purchases` | shop | As above |
| `GET /purchases/:number` | any | Where each item is, and what was paid for it |
| `GET /purchases/:number/moves` | any | Who moved or cancelled what, and when |
| `GET /orders` | any | Optionally `customer`, and `status`: open, shipped, emptied or cancelled |
| `GET /orders/:number` | any | Its lines, with their ids and their money |
| `POST /orders/:number/split` | agent | `lines`, and optionally a new `address` |
| `POST /orders/:number/move` | agent | `lines`, and the number of the order that they go `to` |
| `POST /orders/:number/combine` | agent | The number of the order that everything goes `into` |
| `POST /orders/:number/cancel` | agent | A `reason`, and `lines` unless everything goes |
| `POST /orders/:number/cancel/preview` | agent | The same. It changes nothing |
| `GET /refunds` | any | Optionally `purchase`, and `status`: due or paid |
| `POST /refunds/:id/paid` | shop | The shop's own `reference` for the refund |
| `POST /orders/:number/lines/:id/lock` | warehouse | None. The reply has the quantity to pick |
| `DELETE /orders/:number/lines/:id/lock` | warehouse | None |
| `POST /orders/:number/ship` | warehouse | None. Every line has to be locked |
| `POST /orders/:number/ship-picked` | warehouse | None. The lines that aren't locked wait |
| `GET /healthz` | no token | |

- Account 1 is the admin who has ADMIN_TOKEN. To replace that token, change the setting and restart.
- A `shopper` sees only their own customer's purchases, orders and refunds. The other roles see all.
- Money is in the currency's smallest unit, and an item's `tax` is for all of its units. A discount
  or a payment with no `items` is for all of them. An address may also have a `line2`, a `region`
  and a `postal_code`.
- Each of `lines` has a `line` id, and a `quantity` unless all of it goes. The rest of its bundles
  and its gifts go too. The reply has both orders, as `from` and `to`. A null `quantity` gets 400.
- Locking, unlocking, `ship` and `ship-picked` accept no body or `{}`. Any other body gets 400.
- A list has up to 100 `items`, or `limit`. Pass its `next` as `after` to get more. An empty `after`
  asks for the first page.
- On every route but `/healthz`, a query name that it doesn't take gets 400. So does an empty
  `customer`, `purchase` or `status`.
- A caller with no token gets 401, and one with the wrong role 403, ahead of any of those 400s.
- Send an `Idempotency-Key` header with a write, and a retry within a day isn't done twice. The
  exception is a request for a token, which makes a new one each time.
- Such a retry of a lock never takes the line again. It gets 200 while that picker holds the line in
  that order, and otherwise 409 `lock_lost`.
- An error has a message in `error`, and most have a `code`. A move that's refused gets 409, with
  `line_locked`, `splits_bundle`, `gift_stays_with_items`, `customer_differs`, `currency_differs`,
  `address_differs`, `order_shipped`, `order_emptied`, `order_cancelled`, `unknown_line`,
  `too_many`, `order_too_large` or `purchase_too_divided`.
- A purchase may have 200 items of a million units each, 50 discounts, 50 payments and a total of
  10^12, in a body of 1 MiB. It may be divided into 2,000 lines, and an order may have 1,000. With
  the longest texts, a reply can then be 200 MB, so one request may use up to 1 GiB of memory.

NOTES.md has the rules.

## When addresses agree
Orders are only combined if their countries are equal and every other part agrees, including the
recipient. The order that receives the goods keeps its spelling.

- Case doesn't count, and for any country `i`, `I`, `ı` and `İ` are one letter, however the dot was
  typed. Other accents do count. So `Aydın` agrees with `AYDIN`, but `Şile` doesn't with `Sile`.
- In a postal code, spaces don't count at all, so `LS1 4AP` agrees with `ls14ap`. In the other parts
  a space between two words counts, but repeated or outer ones don't.
- Nothing else is guessed, such as abbreviations or hyphens. `St` isn't `Street`, and `LS1-4AP`
  isn't `LS1 4AP`.

## After a token leaks
If it isn't an admin's, replace it with `POST /accounts/:id/token`. An admin's token can add
accounts and take over others, and those outlast a change of ADMIN_TOKEN. So for any admin's token:

1. If it's ADMIN_TOKEN, change that, and restart every copy. If you can, let nobody else reach the
   service until you've done step 4.
2. As account 1, list the accounts with `GET /accounts`, following `next` to the last page.
3. Replace the token of every account but account 1, the admins first. That includes those that you
   know, since any of them may have been taken over. Keep the new tokens to yourself for now.
4. Check that each new token still works, and then list the accounts again. If a token has stopped
   working or an account has appeared, someone was still an admin, so go back to step 3.
5. Give each token to its account's rightful holder, and discard those of the accounts that you
   don't know. They stay listed, but nobody can use them. Go by ids, since names needn't differ.
6. Check what was done meanwhile. `GET /refunds?status=due` has the refunds still to be paid, and a
   purchase's moves have the id of the account that made each, as `agent_id`.

## Shipping what's been picked
`ship-picked` ships an order's locked lines under its own number, whoever locked them. Each other
line moves whole, with its id and its money, to one new open order at the same address, which is
numbered as a split's would be. The purchase's history lists those moves under the picker's account.

- The reply has the orders as `shipped` and `rest`. If every line was locked, there's no `rest`.
- With no line locked, it gets 409 `not_picked`. An order that isn't open is refused as for `ship`.
- Bundles still arrive whole, and gifts with an item that earned them. If the locked lines have only
  part of a bundle, it gets 409 `splits_bundle`. If a gift would ship or wait with none of its
  qualifying items, it gets 409 `gift_stays_with_items`. Either lock what's missing, or unlock the
  part that was found so that it waits too. An agent can also cancel a gift that can't be found.

## Cancelling and refunds
A cancellation takes the units and money that a split of its `lines` would, and is refused with the
same codes, but never for the limits on lines. It may also name a gift by itself, or more of one
than would go anyway. Its `reason` is `shopper_request`, `out_of_stock` or `other`.

- The reply has the `order` as it's left, what was `cancelled`, and the `refunds`. A preview has the
  last two, without ids. An order that loses its last line this way is `cancelled`.
- Each payment that paid anything for those units gets one refund, with an `id`, `purchase`,
  `payment`, `currency`, `amount` and `status`.
- The service moves no money. A refund is `due` until the shop marks it `paid`. Doing that again
  changes nothing, and with another `reference` it gets 409 `already_refunded`.
- A purchase still shows all that was bought and paid. An item's `cancelled` has the part that's in
  none of its `lines`, and the purchase and each of its `payments` have `refund_due` and `refunded`.
  In its moves, a cancelled item has a `reason` and no `to`.
- One cancellation can make 50,000 refunds, which takes about 8 s.

## How discounts and payments are spread
A purchase is recorded whenever some spreading *fits*: each discount and payment is shared out in
full, in whole cents, among the items that it names, no item's discounts exceed its price, and each
item is paid for exactly, tax included. The same purchase always gets the same shares:

1. Discounts go before payments. Of each, those that name the fewest items go first, and otherwise
   they keep the order that they were sent in.
2. Each is spread in proportion to what's still owed for its items, leaving out tax for a discount.
   Odd cents go to the shares that were rounded down the most, and to the first item on a tie.
3. **If that's too little, an earlier one gives way by just what's missing.** It gives up its shares
   of those items in proportion, and spreads that amount as in step 2. If that's too little in turn,
   another gives way to it. The shortest such chain is used first, and of two that tie, the one
   through the later discount or payment, as often as it takes.

So with 300 off three items of 1000, a voucher of 1000 for the first leaves 150 off each of the
others. If no spreading fits, the answer is 400: `discount_too_large` if the discounts alone can't
be placed, else `overpaid` if the discounts and payments together can't, else `underpaid`.

The slowest purchase that a search found takes about half a second alone, and test/tight.py allows
it two. It takes longer beside other writes, and if several come at once, some may get 500 or 503.

## What's proved, and what isn't
A proof can't see what a SQL statement reads or writes. So the proofs are about the functions that
decide, and the calls that routes make. Saving and showing their answers is only tested, apart from
the database's checks below.

Unless it says so, a proof doesn't rule out a panic, which would fail that request with 500. A write
is saved whole or not at all, but most replies are made afterward. So a write that gets 500 may have
been saved, and is only safe to retry under its idempotency key.

**Proved of pricing a purchase:**
- Each discount and payment is shared out in full, and only among the items that it names.
- If any spreading fits, pricing doesn't refuse the purchase. That assumes that no two items share a
  key, no unknown key is named, and the price and tax come to at most 10^12.
- If no discount or payment names items, it's enough that the totals are right and the discounts are
  within the price.
- If spreading in proportion (step 2 above) fits, those are the shares, and each is less than a cent
  from its exact proportion. If nothing fits, the reason is the first of the three that applies.
  These two are proved of the function that spreads. Passing its answer on is only tested.
- These are only tested: the order in step 1, which shares give way in step 3, the checks on keys,
  bundles and gifts, and that pricing ends without a panic.

**Proved of a line's money:**
- Dividing a line, or joining two, keeps its units, its tax, and each discount and payment exactly.
  When it's divided, each part's tax and total discount are within half a cent of their proportion
  of that line. Over several moves or cancellations, those halves can add up.
- A line's payments always equal its price, less its discounts, plus its tax, and its discounts are
  never more than its price.

**Proved of the plan for a move or a cancellation,** given each item's units, and how many are
locked and asked for:
- It takes no locked unit, and exactly the quantities that were asked for. It takes the same whole
  number of bundles from each item of a bundle that was named, and gifts in proportion to their
  qualifying units, to the nearest whole gift and staying on a tie. A cancellation that asks for
  more of a gift takes that many. Nothing else goes.
- Those rules allow only one plan, and it's only refused if they allow none.
- Whatever could be moved can be cancelled, and the same units go. Unlocked gifts can always be
  cancelled by themselves.
- A gift is never left without a qualifying item, or taken without one unless it's cancelled by
  name.
- If an order's bundles are whole and its gifts are with their items, planning never panics, and if
  none of it is locked, all of it can go at once.
- Counting those units from the request and the lines is only tested. A route may also refuse a plan
  that keeps these rules, as it does for the limits on lines.

**Proved of the check before shipping what's picked:** in an order whose bundles are whole, it
passes just when the locked units and the rest would each have whole bundles, and no gift without a
qualifying item. One such item is enough for any number of gifts. Counting the units and acting on
the answer are only tested, though the database checks both orders' bundles and gifts.

**Proved of working out refunds,** given the cancelled units and their money: each payment that paid
anything for them gets one refund, for exactly that, and no other gets any. They're in order of
purchase and then of payment. That they're worked out from the right units is only tested, though
the database checks their sums.

**Proved of a lock's reply,** first or retried: it's only a success if the caller has just been
found to hold the line. These are only tested: that it's the line that the request named, that a
retry changes nothing, and that the holder gets 200 and anyone else `lock_lost`.

**Proved of every route,** including any that's added later:
- Units are only moved or cancelled from an unlocked line of an open order.
- They move either to a new order that's split from that one, or to an open order with the same
  customer and currency and an address that agrees. That a new order gets the right address is only
  tested.
- An order only ships if each of its lines was locked, or has been moved whole.
- Units that move only join an unlocked line of the same item, in the order that they're going to.
  A line that's unlocked only takes in such a line from its own order.
- Addresses agree just when their countries are equal, and each other part is equal once it's
  evened out. So two addresses that agree with a third agree with each other. Evening out one part's
  case, spacing and dots is only tested.
- Goods are only moved, cancelled, locked, unlocked or shipped once the request has passed the check
  that it has no query, and for the last three, the check of its body. What those checks refuse is
  only tested, as is refusing a null quantity or an unknown field.
- Apart from migrations, only the functions that src/main.stet lists write to the service's tables.
  That their statements do what their names say is only tested.

These go by the orders and lines as the same transaction read them. They wouldn't catch a route that
read an order, unlocked a line and then shipped it, though the database would refuse that.

**Checked on every call:** each order, purchase and listed refund that's read for a shopper is their
customer's, or the request fails with 500. It's proved that today's routes make that check before
they show a shopper an order or a purchase, with its lines and cancelled units. For refunds and the
history of moves, that's only tested. So is finding the right customer and role for a token.

**Checked by the database at every commit:**
- A purchase's lines and cancelled units add up to each item's quantity and tax, and to each
  discount and payment.
- Each payment's refunds add up to what it paid for the cancelled units.
- An item's cancelled quantity never falls. A refund is never deleted, its payment and amount never
  change, and nor does anything else once it's paid.
- Each order has whole bundles, and each gift in it is with a qualifying item of the same purchase.
- Goods are only in orders of their own customer and currency.
- A locked line isn't moved, changed or deleted, every line of a shipped order is locked, and a
  shipped, emptied or cancelled order isn't reopened.
- A purchase, its items, discounts and payments, and an order's address are never edited.

**Only tested:**
- That no reply to a shopper depends on another customer's orders. That hangs on which rows the
  statements find, so it can't be proved here. One test plays a scene with and without another
  customer's orders, tries every route, and compares the replies byte for byte, including ids,
  cursors and refusals. It doesn't compare how long they take.
- That routes accept fair moves and cancellations, and save just what was planned, which random
  sequences of splits, moves, cancellations and locks compare with a plain model. Those also check
  that a preview agrees with its cancellation, and that cancelling everything returns every payment.
- That shipping what's picked is accepted when it should be, keeps each line's id and money, and is
  listed in the history. Random sequences compare that with a plain model too.
- That each route refuses the query names that it doesn't take, and a list an empty filter. The test
  of names asks the server for its routes, so it covers any that's added later.
- That admins find every account, that nobody else can list them, and that the list has no token.
- How a line's share is divided among several discounts or payments, what replies show, which role
  may do what, and retries, crashes and races. The scripts in test/ send the largest orders through
  the built program, and race two copies of it. The gate doesn't run slow/heaviest.py, which sends
  the orders that take the most memory, or slow/most_refunds.py, which makes the most refunds.
