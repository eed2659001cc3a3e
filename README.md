# Splitting and Combining Orders

This is an HTTP service that divides, combines and cancels a shop's unshipped orders, and keeps them
in Postgres. A shopper may want one item sent elsewhere, or two orders to arrive together. A support
agent moves the goods, and the service keeps bundles whole, takes free gifts along with the items
that earned them, and divides discounts, tax and payments to the cent. Warehouse staff lock goods as
they begin picking them, and locked goods never move.

A *purchase* is an order as the shopper placed it, and never changes. Its goods start in one *order*
of the same number, such as 1001, and a *line* is some units of one item in an order. Agents split
that order into 1001.2, 1001.3 and so on, or combine it with others. Whatever they do,
`GET /purchases/1001` shows where each item is and what was paid for it.

NOTES.md lists the rules that must always hold, and
[the last section here](#whats-proved-and-whats-only-tested) says what stands behind each.

## Splitting and combining an order
You need Stet, Postgres 14 or later, openssl, and curl 7.82 or later. Run these steps in one shell,
from the project's top. First build the service, and start it on a development database:

    export ADMIN_TOKEN=$(openssl rand -hex 16)
    stet build
    kit/bin/with-database tmp/main &
    curl -s --retry 60 --retry-delay 1 --retry-connrefused 127.0.0.1:8080/healthz

Add an account each for the shop, an agent and the warehouse:

    call() { curl -s "127.0.0.1:8080$2" -H "Authorization: Bearer $1" ${3:+--json "$3"}; echo; }
    account() {
      id=$(call "$ADMIN_TOKEN" /accounts "{\"name\": \"$1\", \"role\": \"$1\"}" | tr -dc 0-9)
      call "$ADMIN_TOKEN" "/accounts/$id/token" '{}' | cut -d '"' -f 4
    }
    shop=$(account shop) agent=$(account agent) warehouse=$(account warehouse)

As the shop, record two purchases by Ann. The first has three mugs, three coasters as their gifts,
and a tea set, which is a bundle of a pot and two filters. The second has a lamp.

    call "$shop" /purchases '{
      "number": "1001", "customer": "ann", "currency": "GBP",
      "address": {"recipient": "Ann Lee", "line1": "1 Elm St", "city": "Leeds", "country": "GB"},
      "items": [
        {"key": "mug", "sku": "MUG", "quantity": 3, "unit_price": 1000, "tax": 200},
        {"key": "coaster", "sku": "CST", "quantity": 3, "unit_price": 0, "gift_for": ["mug"]},
        {"key": "pot", "sku": "POT", "quantity": 1, "unit_price": 2500},
        {"key": "filter", "sku": "FLT", "quantity": 2, "unit_price": 250}],
      "bundles": [{"name": "tea set", "quantity": 1, "items": ["pot", "filter"]}],
      "discounts": [{"code": "MUGS", "amount": 100, "items": ["mug"]}],
      "payments": [{"reference": "ch_1", "amount": 6100}]}'
    call "$shop" /purchases '{
      "number": "1002", "customer": "ann", "currency": "GBP",
      "address": {"recipient": "Ann Lee", "line1": "1 Elm St", "city": "Leeds", "country": "GB"},
      "items": [{"key": "lamp", "sku": "LMP", "quantity": 1, "unit_price": 2500}],
      "payments": [{"reference": "ch_2", "amount": 2500}]}'

As the agent, look up the ids of the mugs' line and the pot's, and send one mug elsewhere:

    line() { call "$agent" /orders/1001 | grep -o '"id":[0-9]*' | sed -n "$1s/.*://p"; }
    mugs=$(line 1) pot=$(line 3)
    call "$agent" /orders/1001/split '{"lines": [{"line": '$mugs', "quantity": 1}],
      "address": {"recipient": "Mo Lee", "line1": "9 Oak Rd", "city": "York", "country": "GB"}}'

The new order, 1001.2, has one mug and one coaster, with 33 of the discount, 67 of the tax and 1034
of the payment. Now combine the lamp's order into what's left of the first:

    call "$agent" /orders/1002/combine '{"into": "1001"}'

Order 1002 is now `emptied`. Order 1001 has 7566 paid, and its lamp is still paid for by `ch_2`.
Once the warehouse locks the pot, the tea set can't move, so this split gets `line_locked`:

    call "$warehouse" "/orders/1001/lines/$pot/lock" '{}'
    call "$agent" /orders/1001/split '{"lines": [{"line": '$pot'}]}'

Finally, see where each purchase's goods went, and stop the service:

    call "$agent" /purchases/1001
    call "$agent" /purchases/1002
    kill $!

The development database keeps these purchases, so use other numbers if you run the example again.

## Running it in production
`stet release` writes the program to out/. Run it with DATABASE_URL and ADMIN_TOKEN, and optionally
HOST, PORT and HOSTS (the names it answers to). Several copies can share a database.

A build from before cancellations leaves cancelled units out of a purchase, and fails on a cancelled
order. Nothing keeps one from starting, so stop every such copy before anything is cancelled.

## Routes
| Route | Role | Body or query |
|-|-|-|
| `GET /accounts` | admin | Each account's `id`, `name`, `role` and any `customer`, by rising id |
| `POST /accounts` | admin | `name`, `role`, and for a shopper their `customer` |
| `POST /accounts/:id/token` | admin | None. It ends the account's last token |
| `POST /purchases` | shop | As above |
| `GET /purchases/:number` | any | Where each item is, and what was paid for it |
| `GET /purchases/:number/moves` | any | Who moved or cancelled what, and when |
| `GET /orders` | any | Optionally `customer`, and `status`: open, shipped, emptied or cancelled |
| `GET /orders/:number` | any | Its lines, with their ids and their money |
| `POST /orders/:number/split` | agent | `lines`, and optionally a new `address` |
| `POST /orders/:number/move` | agent | `lines`, and the number of the order that they go `to` |
| `POST /orders/:number/combine` | agent | The number of the order that everything goes `into` |
| `POST /orders/:number/cancel` | agent | A `reason`, and `lines` unless everything goes |
| `POST /orders/:number/cancel/preview` | agent | The same. It changes nothing |
| `GET /refunds` | any | Optionally `purchase`, and `status`: due or paid |
| `POST /refunds/:id/paid` | shop | The shop's own `reference` for the refund |
| `POST /orders/:number/lines/:id/lock` | warehouse | None. The reply has the quantity to pick |
| `DELETE /orders/:number/lines/:id/lock` | warehouse | None |
| `POST /orders/:number/ship` | warehouse | None. Every line has to be locked |
| `POST /orders/:number/ship-picked` | warehouse | None. The lines that aren't locked wait |
| `GET /healthz` | no token | |

- Account 1 is the admin who has ADMIN_TOKEN. To replace that token, change the setting and restart.
- A `shopper` sees only their own customer's purchases, orders and refunds. The other roles see all.
- Money is in the currency's smallest unit, and an item's `tax` is for all of its units. A discount
  or a payment with no `items` is for all of them. An address may also have a `line2`, a `region`
  and a `postal_code`.
- Locking, unlocking, `ship` and `ship-picked` accept no body or `{}`. Any other body gets 400.
- A list has up to 100 `items`, or `limit`. Pass its `next` as `after` to get more. An empty `after`
  asks for the first page.
- On every route but `/healthz`, a query name that it doesn't take gets 400. So does an empty
  `customer`, `purchase` or `status`.
- A caller with no token gets 401, and one with the wrong role 403, ahead of any of those 400s.
- Send an `Idempotency-Key` header with a write, and a retry within a day isn't done twice. A later
  one is a new request. The exception is a request for a token, which makes a new one each time.
- A lock that's retried within that day never takes the line again. It gets 200 while that picker
  holds the line in that order, even by a later request or after shipping, and otherwise 409
  `lock_lost`.
- An error has a message in `error`, and most have a `code`.
- A purchase may have 200 items of a million units each, 50 discounts, 50 payments and a total of
  10^12, in a body of 1 MiB. It may be divided into 2,000 lines, and an order may have 1,000. With
  the longest texts, a reply can then be 200 MB, so one request may use up to 1 GiB of memory.

## How goods move
A split moves goods into a new order, which may have any address. An order's own address never
changes, so to send all of it elsewhere, split it all off. `move` and `combine` put goods in an
existing order, which has to have the same customer and currency, and an address that agrees. Each
reply has both orders, as `from` and `to`.

- **Quantities.** Each of `lines` has a `line` id, and a `quantity` unless all of it goes. A null
  `quantity` gets 400. A quantity that's named moves exactly, or the request is refused.
- **Bundles.** One item of a bundle takes the rest of that bundle along. Half a bundle isn't rounded
  up, and gets `splits_bundle`.
- **Gifts.** A gift's `gift_for` names its *qualifying items*. It has a price of 0, isn't in a
  bundle and can't earn another gift, but it may be taxed. An order's gifts go in proportion to the
  qualifying units that leave it, to the nearest whole gift, and stay on a tie. Naming a gift in any
  other quantity gets `gift_stays_with_items`.
- **Locks.** A locked line never moves. A request that names it, or would take it along as a gift or
  as part of a bundle, gets `line_locked`. Its order can still gain and lose other lines, so if only
  one of two orders is being picked, combine the other into it.
- **Money.** Units take their share of their line's tax, discounts and payments, and half a cent of
  tax or discount stays behind. Nothing is priced or taxed again, even for another country.
- **Rounding.** Each request is rounded by itself, for both gifts and cents. Of 6 films with 2
  gifts, 3 moved at once take a gift, and 3 moved one by one take none.

An order whose last line moves away is `emptied`. Only an `open` order can gain or lose goods.

A move that's refused gets 409, with one of the codes above or with `customer_differs`,
`currency_differs`, `address_differs`, `order_shipped`, `order_emptied`, `order_cancelled`,
`unknown_line`, `too_many`, `order_too_large` or `purchase_too_divided`. Moving goods into their own
order gets 400 `same_order`, and naming a line twice gets 400 `duplicate`.

## Shipping what's been picked
`ship-picked` ships an order's locked lines under its own number, whoever locked them. Each other
line moves whole, with its id and its money, to one new open order at the same address, which is
numbered as a split's would be. The purchase's history lists those moves under the picker's account.

- The reply has the orders as `shipped` and `rest`. If every line was locked, there's no `rest`.
- With no line locked, it gets 409 `not_picked`. An order that isn't open is refused as for `ship`.
- Bundles still arrive whole, and gifts with an item that earned them. If the locked lines have only
  part of a bundle, it gets 409 `splits_bundle`. If a gift would ship or wait with none of its
  qualifying items, it gets 409 `gift_stays_with_items`. Either lock what's missing, or unlock the
  part that was found so that it waits too. An agent can also cancel a gift that can't be found.
- Otherwise the locks alone say where gifts go, so they needn't be in proportion.

## Cancelling and refunds
A cancellation takes the units and money that a split of its `lines` would, and is refused with the
same codes, but never for the limits on lines. It may also name a gift by itself, or more of one
than would go anyway, even while its qualifying item is locked. The gifts that are left then go in
proportion to what the order still has. The `reason` is `shopper_request`, `out_of_stock` or
`other`.

- The reply has the `order` as it's left, what was `cancelled`, and the `refunds`. A preview has the
  last two, without ids. An order that loses its last line this way is `cancelled`.
- Each payment that paid anything for those units gets one refund, with an `id`, `purchase`,
  `payment`, `currency`, `amount` and `status`.
- The service moves no money. A refund is `due` until the shop marks it `paid`. Doing that again
  changes nothing, and with another `reference` it gets 409 `already_refunded`.
- A purchase still shows all that was bought and paid. An item's `cancelled` has the part that's in
  none of its `lines`, and the purchase and each of its `payments` have `refund_due` and `refunded`.
  In its moves, a cancelled item has a `reason` and no `to`.
- One cancellation can make 50,000 refunds, which takes about 8 s.

## When addresses agree
Orders are only combined if their countries are equal and every other part agrees, including the
recipient. The order that receives the goods keeps its spelling.

- Case doesn't count, and for any country `i`, `I`, `ı` and `İ` are one letter, however the dot was
  typed. Other accents do count. So `Aydın` agrees with `AYDIN`, but `Şile` doesn't with `Sile`.
- In a postal code, spaces don't count at all, so `LS1 4AP` agrees with `ls14ap`. In the other parts
  a space between two words counts, but repeated or outer ones don't.
- Nothing else is guessed, such as abbreviations or hyphens. `St` isn't `Street`, and `LS1-4AP`
  isn't `LS1 4AP`.

## How discounts and payments are spread
A purchase is recorded whenever some spreading *fits*: each discount and payment is shared out in
full, in whole cents, among the items that it names, no item's discounts exceed its price, and each
item is paid for exactly, tax included. The same purchase always gets the same shares:

1. Discounts go before payments. Of each, those that name the fewest items go first, and otherwise
   they keep the order that they were sent in.
2. Each is spread in proportion to what's still owed for its items, leaving out tax for a discount.
   Odd cents go to the shares that were rounded down the most, and to the first item on a tie.
3. **If that's too little, an earlier one gives way by just what's missing.** It gives up its shares
   of those items in proportion, and spreads that amount as in step 2. If that's too little in turn,
   another gives way to it. The shortest such chain is used first, and of two that tie, the one
   through the later discount or payment, as often as it takes.

So with 300 off three items of 1000, a voucher of 1000 for the first leaves 150 off each of the
others. If no spreading fits, the answer is 400: `discount_too_large` if the discounts alone can't
be placed, else `overpaid` if the discounts and payments together can't, else `underpaid`.

The slowest purchase that a search found takes about half a second alone, and test/tight.py allows
it two. It takes longer beside other writes, and if several come at once, some may get 500 or 503.

## After a token leaks
If it isn't an admin's, replace it with `POST /accounts/:id/token`. An admin's token can add
accounts and take over others, and those outlast a change of ADMIN_TOKEN. So for any admin's token:

1. If it's ADMIN_TOKEN, change that, and restart every copy. If you can, let nobody else reach the
   service until you've done step 4.
2. As account 1, list the accounts with `GET /accounts`, following `next` to the last page.
3. Replace the token of every account but account 1, the admins first. That includes those that you
   know, since any of them may have been taken over. Keep the new tokens to yourself for now.
4. Check that each new token still works, and then list the accounts again. If a token has stopped
   working or an account has appeared, someone was still an admin, so go back to step 3.
5. Give each token to its account's rightful holder, and discard those of the accounts that you
   don't know. They stay listed, but nobody can use them. Go by ids, since names needn't differ.
6. Check what was done meanwhile. `GET /refunds?status=due` has the refunds still to be paid, and a
   purchase's moves have the id of the account that made each, as `agent_id`.

## What's proved, and what's only tested
`stet prove --thorough` checks the proofs, and `stet test --thorough --scripts` runs the tests. The
numbers below are those of the rules in NOTES.md.

- **Proved** holds for every input to the function that decides. Where it says "no route", that
  includes any that's added later, going by the orders and lines as its transaction read them.
- **Database** means that Postgres refuses to commit anything else.
- **Only tested** has neither behind it. A proof can't see what a SQL statement does. So for every
  rule, reading the right rows and saving and showing the answer are only tested, apart from what
  the database checks.

A proof doesn't rule out a panic unless it says so. A panic fails its request with 500, perhaps
after the write was saved, so such a write is only safe to retry under its idempotency key.

1. **Everything adds up.**
   - Proved: Dividing a line, or joining two, keeps its units, tax and each discount and payment
     exactly. Each division puts tax and total discount within half a cent of their proportion.
   - Database: A purchase's lines and cancelled units add up to its quantities, tax, discounts and
     payments, which are never edited.
   - Only tested: How a part's share is divided among several discounts or payments.
2. **Money stays with its goods.**
   - Proved: A line is paid for exactly, and its discounts never exceed its price. Pricing shares
     out each discount and payment in full, and only among the items that it names. If spreading in
     proportion fits, the function that spreads gives those shares.
   - Only tested: The order of spreading, and which shares give way.
3. **Bundles and gifts stay together.**
   - Proved: The plan for a move or a cancellation takes just what was asked for, the rest of its
     bundles and its share of gifts, and is only refused if no plan keeps those rules and the locks.
     It never parts a gift from all its qualifying items, unless the gift is cancelled by name. If
     an order keeps this rule, planning never panics, and the check before `ship-picked` passes just
     when both parts would keep it too.
   - Database: Each order has whole bundles, and a qualifying item for each gift.
   - Only tested: Counting the units for the plan or the check, and acting on its answer.
4. **Picked and shipped goods don't change.**
   - Proved: No route moves or cancels units from a locked line, or from an order that isn't open.
     Units that move only join an unlocked line of the same item.
   - Database: A locked line isn't moved, changed or deleted, and a closed order isn't reopened.
5. **Only orders that agree are combined.**
   - Proved: No route moves goods into an existing order unless it's open, and its customer,
     currency and address agree. Two addresses that agree with a third agree with each other.
   - Database: Goods are only in orders of their own customer and currency, and an order's address
     is never edited.
   - Only tested: Evening out an address's case, spacing and dots, and a new order's address.
6. **A shopper sees their own goods, and nobody else's.**
   - Checked on every call: An order, a purchase or a refund that's read for a shopper is theirs, or
     the request fails. It's proved that today's routes check orders and purchases before showing
     them, their lines or their cancelled units.
   - Only tested: Keeping refunds and the history private, finding a token's customer and role, what
     each role may do, and that no reply depends on another customer's orders. No test compares how
     long replies take.
7. **A refusal changes nothing, and a retry happens once.** This is only tested, with lost replies,
   crashes and races.
8. **A picker is only told that a line is theirs while it is.**
   - Proved: A lock's reply is only a success if the caller has just been found to hold the line.
   - Only tested: That it's the line that was named, and that its holder does get 200.
9. **A purchase is only refused over its money if no spreading fits.**
   - Proved: Pricing doesn't refuse a purchase that any spreading fits, if its keys are distinct and
     known and its total is within the limit. If no discount or payment names items, it's enough
     that the totals are right and within the limit, and the discounts are within the price. The
     function that spreads gives the first reason for a refusal that applies.
   - Only tested: Passing that reason on, and the checks on keys, bundles and gifts.
10. **Refunds are exact.**
    - Proved: Given some cancelled units, each payment that paid for them gets one refund, for
      exactly what it paid, and no other gets any.
    - Database: Each payment's refunds add up to what it paid for the cancelled units.
    - Only tested: That a preview agrees with its cancellation.
11. **Cancellations and paid refunds are final.** Nothing is proved.
    - Database: An item's cancelled quantity never falls. A refund is never deleted, and only
      changes by being paid, once.
12. **Only picked goods ship.**
    - Proved: No route ships an order unless each of its lines was locked, or has been moved whole.
    - Database: Every line of a shipped order is locked.
    - Only tested: That an order does ship when it should.
13. **Only admins list accounts, and they find them all, without tokens.** This is only tested.
14. **No part of a request that changes goods is ignored.**
    - Proved: No route moves, cancels, locks, unlocks or ships goods before its query has been
      checked, and for the last three, its body.
    - Only tested: What those checks refuse, and refusing a null quantity or an unknown field.

src/walks.tests and test/shapes.py compare random sequences of requests with plain models. The other
scripts in test/ send the largest orders through the built program, and race two copies of it. Run
those in slow/ by hand, as each one's heading says. They take the most memory and make the most
refunds.
