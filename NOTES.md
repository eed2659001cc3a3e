# Notes

## Open questions
There are none.

## Rules that must always hold
1. However my order is split or combined, its quantities, discounts, tax and payments add up to
   what I bought and paid, to the unit and the cent.
2. Each line is paid for exactly, by my original order's payments, and a discount or a payment that
   was for certain goods stays with those goods, however it was spread.
3. A bundle arrives whole, and a free gift arrives with an item that earned it.
4. A line that's being picked never moves or changes, and a shipped order never changes.
5. Orders are only combined if their customer, currency and delivery address agree.
6. My original order number shows where every item went and what was paid for it, and no other
   shopper can see it. No reply to another shopper depends on my orders, even in an id or a cursor.
7. A request that's refused changes nothing, and one that's retried under the same idempotency key
   happens once.
8. A picker is only told that a line is theirs while it is.
9. A purchase is only refused over its money if no spreading fits.

## Other rules
- Discounts and payments are listed in the order that they're spread, which README.md gives.
- A purchase that isn't fully paid is refused, and there are no delivery fees.
- Tax is divided, and never worked out again, even for a new address in another country.
- Moving lines into an existing order counts as combining, so rule 5 applies.
- Gifts go in proportion to their qualifying units, to the nearest whole gift, and stay on a tie.
  Each move is rounded by itself: of 6 films with 2 gifts, 3 moved at once take a gift, and 3 moved
  one by one take none.
- A gift has a price of 0, isn't in a bundle, and can't earn another gift. It may be taxed.
- A quantity that an agent names moves exactly, or the request is refused. So half a bundle isn't
  rounded up, and a gift can only be named in the quantity that would go anyway.
- A locked line also holds back the rest of its bundle, and a locked gift refuses a move that would
  take it along.
- An order that's being picked can still gain and lose other lines. So if only one of two orders is
  being picked, combine the other into it.
- Units that move join the order's unlocked line of the same item, which keeps its id. If that item
  is locked there, they get a line of their own, which joins it if it's unlocked again.
- A new line's id is a random number of 15 digits. A move's id is its place in its purchase's
  history, from 1.
- A lock covers a whole line. Locking it again does nothing for its picker, and is refused for any
  other. Any of the warehouse staff may unlock it, until the order ships.
- A retried lock gets 200 if its picker holds the line, even by a later request or after shipping.
  A first try also gets `lock_lost` if someone unlocks the line before the reply is made. A try that
  was refused, or was over a day ago, doesn't count, so sending it again is a new request.
- An order that loses its last line is emptied, and never takes lines again.
- Addresses agree if every part does, including the recipient, apart from case and repeated or outer
  spaces. A no-break or a full-width space counts as a space. The order that receives the goods
  keeps its spelling. Customers are compared exactly.
- A part of an address that isn't needed is left out or null. An empty one is refused.
- When a line is divided, half a cent of tax or discount stays behind.
- A purchase's number has only letters, digits, hyphens and underscores, and is recorded once.
- An order's address never changes. To send its goods elsewhere, split them all off.
- A repeated request's reply shows the orders as they are then.
- A name or an address may have any character but those below the space.
- Accounts can't be listed or closed. The admin shuts one out by replacing its token, and those that
  an admin added outlast a change of ADMIN_TOKEN.
- A shopper sees who moved their goods, as an `agent_id`.
- `/healthz` gets 200 even while the database is down, when other routes get 503.
