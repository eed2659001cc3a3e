# Notes

## Rules that must always hold
1. However my order is split, combined, cancelled or shipped in part, its quantities, discounts, tax
   and payments add up to what I bought and paid. Every unit and cent is either in one order or
   cancelled, and what leaves an order and what stays add up to what it held.
2. Each line is paid for exactly, by my original order's payments, and a discount or a payment that
   was for certain goods stays with those goods, however it was spread.
3. A bundle arrives whole, and a free gift arrives with an item that earned it.
4. A line that's being picked never moves or changes, and a shipped order never changes. So goods
   that are being picked or have shipped are never cancelled.
5. Orders are only combined if their customer, currency and delivery address agree. Two addresses
   that agree with a third agree with each other.
6. My original order number shows where every item went and what was paid for it, and no other
   shopper can see it. No reply to another shopper depends on my orders, even in an id or a cursor.
7. A request that's refused changes nothing, and one that's retried under the same idempotency key
   within a day happens once.
8. A picker is only told that a line is theirs while it is.
9. A purchase is only refused over its money if no spreading fits.
10. Each payment's refunds come to exactly what it paid for my cancelled units. If I cancel
    everything, in however many steps, each payment comes back in full, and once.
11. Cancelled units never come back, and a refund that's been paid keeps its reference.
12. Only goods that were picked are shipped.
13. An admin can find every account, nobody else can list them, and no list reveals a token.
14. Goods are never moved, locked, shipped or cancelled by a request with a quantity, a body or a
    query that was ignored.

## Other rules
- A purchase's number has only letters, digits, hyphens and underscores, and is recorded once.
- There are no delivery fees.
- Discounts and payments are listed in the order that they're spread. One of 0 is accepted, and
  isn't shown.
- A name or an address may have any character but those below the space. A part of an address that
  isn't needed is left out or null, and an empty one is refused.
- In an address, a no-break or a full-width space counts as a space, and an accent is the same
  whether it was typed with its letter or after it. Customers are compared exactly.
- Units that move join the order's unlocked line of the same item, which keeps its id. If that item
  is locked there, they get a line of their own, which joins it if it's unlocked again.
- A new line's id is a random number of 15 digits, and so is a refund's. A move's id is its place in
  its purchase's history, from 1.
- A shopper sees who moved or cancelled their goods, as an `agent_id`, even if that was a picker.
- A lock covers a whole line. Locking it again does nothing for its picker, and is refused for any
  other. Any of the warehouse staff may unlock it, until the order ships. If that happens before the
  lock's reply is made, even a first try gets `lock_lost`.
- Locking or unlocking in a cancelled order gets 409 `order_cancelled`. In any other, a line that
  the order doesn't have gets 404.
- A cancellation with no `lines` takes whatever the order has by then, which may be more than a
  preview showed. `"lines": null` gets 400, since some clients send an empty list as null.
- Cancelled units don't count toward the limits on lines.
- A cancellation's refunds are listed by purchase, oldest first, and then as the purchase lists its
  payments. Refunds' references are compared exactly, and several refunds may share one.
- A retry's reply shows the orders as they are then. A retried cancellation has the same units and
  refunds, and shows a refund as paid if it has been since. A try that was refused doesn't count, so
  sending it again is a new request.
- A request for a token and the GET routes ignore a body.
- Accounts can't be closed. An admin shuts one out by replacing its token.
- `/healthz` gets 200 even while the database is down, when other routes get 503.
