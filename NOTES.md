# Notes

## Open questions
SPEC.md doesn't settle these. Each has the answer that the service gives today.

- **Does moving some lines into an existing order count as combining?** Yes, so the customer,
  currency and address have to agree. To add an item to a parcel that's going elsewhere, split it
  off to that address, and then combine the two.
- **Where does a gift go when only some of its qualifying units move?** Gifts go in proportion to
  those units, to the nearest whole gift, and stay on a tie. So a gift is always with at least one
  qualifying unit, but the units that earned it together may be parted.
- **Does a new address change the tax?** No. The tax that was charged is divided, and never worked
  out again, even for another country.
- **What about delivery fees, and orders that aren't fully paid?** Neither is known here. Payments
  have to equal the goods, less discounts, plus tax.

## Rules that must always hold
1. However my order is split or combined, its quantities, discounts, tax and payments add up to
   what I bought and paid, to the unit and the cent.
2. Each line is paid for exactly, by my original order's payments, and a discount or a payment that
   was for certain goods stays with those goods.
3. A bundle arrives whole, and a free gift arrives with an item that earned it.
4. A line that's being picked never moves or changes, and a shipped order never changes.
5. Orders are only combined if their customer, currency and delivery address agree.
6. My original order number shows where every item went and what was paid for it, and no other
   shopper can see it.
7. A request that's refused changes nothing, and one that's retried under the same idempotency key
   happens once.

## Other rules
- A discount or a payment is spread over its items in proportion to what's still owed for them.
  Those that name the fewest items go first, and they're listed in that order. If two name items
  that only partly overlap, the first can leave too little for the second, and the purchase is
  refused. The shop can then send its own amount for each item, under the same code or reference.
- A gift has a price of 0, isn't in a bundle, and can't earn another gift. It may be taxed.
