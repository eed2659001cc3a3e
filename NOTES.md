# Notes

## Rules that must always hold
1. However my order is split, combined or cancelled, its quantities, discounts, tax and payments add
   up to what I bought and paid. Every unit and cent is either in one order or cancelled.
2. Each line is paid for exactly, by my original order's payments, and a discount or a payment that
   was for certain goods stays with those goods, however it was spread.
3. A bundle arrives whole, and a free gift arrives with an item that earned it.
4. A line that's being picked never moves or changes, and a shipped order never changes. So goods
   that are being picked or have shipped are never cancelled.
5. Orders are only combined if their customer, currency and delivery address agree. Two addresses
   that agree with a third agree with each other.
6. My original order number shows where every item went and what was paid for it, and no other
   shopper can see it. No reply to another shopper depends on my orders, even in an id or a cursor.
7. A request that's refused changes nothing, and one that's retried under the same idempotency key
   within a day happens once.
8. A picker is only told that a line is theirs while it is.
9. A purchase is only refused over its money if no spreading fits.
10. Each payment's refunds come to exactly what it paid for my cancelled units. If I cancel
    everything, in however many steps, each payment comes back in full, and once.
11. Cancelled units never come back, and a refund that's been paid keeps its reference.
12. Only goods that were picked are shipped.
13. When what's picked is shipped, that and the rest add up to what the order held, to the unit and
    the cent.
14. An admin can find every account, nobody else can list them, and no list reveals a token.
15. Goods are never moved, locked, shipped or cancelled by a request with a quantity, a body or a
    query that was ignored.

## Other rules
- Discounts and payments are listed in the order that they're spread, which README.md gives.
- A discount or a payment of 0 is accepted, and isn't shown.
- A purchase that isn't fully paid is refused, and there are no delivery fees.
- Tax is divided, and never worked out again, even for a new address in another country.
- Moving lines into an existing order counts as combining, so rule 5 applies.
- In an agent's move, gifts go in proportion to their qualifying units, to the nearest whole gift,
  and stay on a tie.
- Each move or cancellation is rounded by itself, for both gifts and cents. Of 6 films with 2 gifts,
  3 moved at once take a gift, and 3 moved one by one take none.
- Shipping what's picked is refused if it would break up a bundle or strand a gift. Otherwise the
  locks alone say where gifts go, so they needn't be in proportion.
- A gift has a price of 0, isn't in a bundle, and can't earn another gift. It may be taxed.
- A quantity that an agent names moves exactly, or the request is refused. So half a bundle isn't
  rounded up, and a gift can only be named in the quantity that would go anyway. A cancellation may
  also name more of a gift than that, even while its qualifying item is locked.
- A cancellation takes the units and money that a split would, and what stays isn't priced again.
  Once some gifts are cancelled, the rest go in proportion to what the order still has.
- A locked line also holds back the rest of its bundle, and a locked gift refuses an agent's move
  that would take it along.
- An order that's being picked can still gain and lose other lines. So if only one of two orders is
  being picked, combine the other into it.
- Units that move join the order's unlocked line of the same item, which keeps its id. If that item
  is locked there, they get a line of their own, which joins it if it's unlocked again.
- A new line's id is a random number of 15 digits, and so is a refund's. A move's id is its place in
  its purchase's history, from 1.
- A lock covers a whole line. Locking it again does nothing for its picker, and is refused for any
  other. Any of the warehouse staff may unlock it, until the order ships.
- A retried lock gets 200 if its picker holds the line, even by a later request or after shipping.
  A first try also gets `lock_lost` if someone unlocks the line before the reply is made. A try that
  was refused, or was over a day ago, doesn't count, so sending it again is a new request.
- An order that loses its last line is cancelled if a cancellation took that, and otherwise emptied.
  It never takes lines again.
- Locking or unlocking in a cancelled order gets 409 `order_cancelled`, and in an emptied one 404.
- A cancellation with no `lines` takes whatever the order has by then. To take no more than a
  preview showed, name the lines and their quantities.
- `"lines": null` gets 400 and doesn't cancel the whole order, since some clients send an empty list
  as null.
- Cancelled units don't count toward the limits on lines.
- A cancellation's refunds are listed by purchase, oldest first, and then as the purchase lists its
  payments. Refunds' references are compared exactly, and several refunds may share one.
- In an address, a no-break or a full-width space counts as a space, and an accent is the same
  whether it was typed with its letter or after it. Customers are compared exactly.
- A part of an address that isn't needed is left out or null. An empty one is refused.
- When a line is divided, half a cent of tax or discount stays behind.
- A purchase's number has only letters, digits, hyphens and underscores, and is recorded once.
- An order's address never changes. To send its goods elsewhere, split them all off.
- An idempotency key lasts a day. After that, a retry is a new request, and is done again.
- Stopping old builds is the operator's job. Nothing keeps one from starting on today's database.
- A repeated request's reply shows the orders as they are then. A repeated cancellation has the same
  units and refunds, and shows a refund as paid if it has been since.
- A name or an address may have any character but those below the space.
- Accounts can't be closed. An admin shuts one out by replacing its token.
- A shopper sees who moved or cancelled their goods, as an `agent_id`, even if that was a picker.
- A request for a token and the GET routes ignore a body.
- `/healthz` gets 200 even while the database is down, when other routes get 503.
