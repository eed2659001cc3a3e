# Notes

## Open questions
SPEC.md doesn't settle these. Each has the answer that the service gives today.

- **Does moving some lines into an existing order count as combining?** Yes, so the customer,
  currency and address have to agree. To add an item to a parcel that's going elsewhere, split it
  off to that address, and then combine the two.
- **Where does a gift go when only some of its qualifying units move?** Gifts go in proportion to
  those units, to the nearest whole gift, and stay on a tie. So a gift is always with at least one
  qualifying unit, but the units that earned it together may be parted.
- **Does a new address change the tax?** No. The tax that was charged is divided, and never worked
  out again, even for another country.
- **What about delivery fees, and orders that aren't fully paid?** Neither is known here. Payments
  have to equal the goods, less discounts, plus tax.

## Rules that must always hold
1. However my order is split or combined, its quantities, discounts, tax and payments add up to
   what I bought and paid, to the unit and the cent.
2. Each line is paid for exactly, by my original order's payments, and a discount or a payment that
   was for certain goods stays with those goods.
3. A bundle arrives whole, and a free gift arrives with an item that earned it.
4. A line that's being picked never moves or changes, and a shipped order never changes.
5. Orders are only combined if their customer, currency and delivery address agree.
6. My original order number shows where every item went and what was paid for it, and no other
   shopper can see it. No reply to another shopper depends on my orders, even in an id or a cursor.
7. A request that's refused changes nothing, and one that's retried under the same idempotency key
   happens once.

## Other rules
- A discount or a payment is spread over its items in proportion to what's still owed for them.
  Those that name the fewest items go first, and they're listed in that order. If two name items
  that only partly overlap, the first can leave too little for the second, and the purchase is
  refused. The shop can then send its own amount for each item, under the same code or reference.
- A gift has a price of 0, isn't in a bundle, and can't earn another gift. It may be taxed.
- A quantity that an agent names moves exactly, or the request is refused. So half a bundle isn't
  rounded up, and a gift can only be named in the quantity that would go anyway.
- A locked line also holds back the rest of its bundle, and a locked gift refuses a move that would
  take it along.
- An order that's being picked can still gain and lose other lines. So if only one of two orders is
  being picked, combine the other into it.
- Units that move join the order's unlocked line of the same item, which keeps its id. If that item
  is locked there, they get a line of their own, which joins it if it's unlocked again.
- A new line's id is a random number of 15 digits. A move's id is its place in its purchase's
  history, from 1.
- A lock covers a whole line. Locking it again does nothing for its picker, and is refused for any
  other. Any of the warehouse staff may unlock it, until the order ships.
- An order that loses its last line is emptied, and never takes lines again.
- Addresses agree if every part does, including the recipient, apart from case and repeated or outer
  spaces. A no-break or a full-width space counts as a space. The order that receives the goods
  keeps its spelling. Customers are compared exactly.
- When a line is divided, half a cent of tax or discount stays behind.
- A purchase's number has only letters, digits, hyphens and underscores, and is recorded once.
- An order's address never changes. To send its goods elsewhere, split them all off.
- A repeated request's reply shows the orders as they are then.
