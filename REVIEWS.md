# Reviews

## 2027-01-07, at 32ad8a8
One small bug. No unit or cent was lost, and no caller reached what isn't theirs.

### What was tried
- Callers with no token, the wrong role or another customer; odd text as keys, names and references;
  misspelled, null and repeated fields; odd paths and cursors; and a key used for two requests.
- About 4,500 random splits, moves, combinations, cancellations, locks and shipments, from six
  callers at once, each sent twice at once under one key. Totals, refunds and histories all agreed.
- 600 purchases split, cancelled and shipped while the server was killed 13 times. Each retried
  request happened once.
- 600 purchases built from a spreading that's known to fit. All were recorded, on the right items.
- A database of 300,000 purchases, where ordinary requests took about 10 ms or less; orders of 1,000
  lines and a cancellation with 50,000 refunds beside other traffic; and slow/heaviest.py.

### Bug
**Turkish addresses that differ only in case can't be combined.**
- Input: record purchases A and B for one customer and currency, to `{"recipient": "Can Kaya",
  "line1": "1 Lale Sok.", "country": "TR"}`, with the `city` as `Aydın` in A and `AYDIN` in B. Then
  send `POST /orders/A/combine` with `{"into": "B"}`.
- Right answer: 200. NOTES.md says that addresses agree apart from case, and `AYDIN` is `Aydın` in
  capitals. `Straße` and `STRASSE` do combine, as do `Москва` and `МОСКВА`.
- What it did: 409 `address_differs`. So did `İzmir` and `İZMİR`, and `Işık` and `IŞIK`.

### For the owner to decide
Each of these was seen, and could hurt a user, but may be what's wanted.
1. **`"quantity": null` cancels the whole line.** On a line of 3 units, it cancelled and refunded
   all 3, which can't be undone. JavaScript sends a number that it failed to parse as null.
   `"lines": null` gets 400. Should this too?
2. **Shipping what's picked can leave gifts with goods that didn't earn them.** Take 9 TVs and a
   cable, with 10 gifts for either. If only the TVs are picked and shipped, all 10 gifts wait with
   the cable, and cancelling the cable as out of stock cancels all 10. If the cable and the gifts
   ship, the TVs can be refunded in full, and the shopper keeps all 10.
3. **A missing gift, or part of a bundle, still holds up its goods.** With the mugs locked and their
   gift not, `ship-picked` gets 409, though the ticket has the mugs ship. NOTES.md asks about this.
4. **Rounding adds up when units are cancelled one at a time.** Of 100 units with 10 gifts, 80
   cancelled singly left all 10 gifts. Of 100 units at 10, with 140 of tax, 50 off and a voucher of
   40, cancelling 20 at once would refund 218, with 8 to the voucher. Singly it refunded 210, and
   nothing to the voucher. The difference stays on the line.
5. **Cancelling a whole order takes whatever it has by then.** An agent's preview showed a refund of
   100. Another order was then combined into that one, and the cancellation took both, for 1000.
6. **An empty or misspelled filter is ignored.** `GET /refunds?stauts=due` lists paid refunds too,
   and for staff `GET /orders?customer=` lists every customer's. A shopper still sees only theirs.
7. **The slowest purchases can fail if several come at once.** One of test/tight.py's staircases
   took 0.6 s alone, and about 3.5 s beside up to ten small purchases a second. Eight at once beside
   those took 25 s, and five got 500 or 503. It takes that contrived shape: 32 ordinary purchases of
   200 items at once each took under 2 s.

## 2027-01-07, at 9c6e75a
No new bug. The code hasn't changed since the review above, so its bug and questions still stand.

### What was tried
- The exact shares, against a separate model of the rules in README.md and NOTES.md: 9,500 purchases
  with overlapping discounts and payments, then 26,000 moves, cancellations, locks and shipments.
  Every cent, refusal, line id, refund and history agreed, as did a shopper's pages.
- Losing the database rather than the server: about 4,700 cut connections, some at the commit, and
  three outages, over 400 purchases. Each retried write happened once.
- Upgrading from four earlier builds while they served, then retrying their keys and shipping and
  cancelling their orders. Nothing was lost or repeated, nor after a dump and a restore. Under load,
  an upgrade took up to 25 s, and the old copy answered a few requests with 503.
- Up to 200 locks, unlocks or cancellations at once on one order, and orders of 1,000 lines beside
  eight busy callers. None failed.
- Following `next` through orders and refunds while they were being added, and a purchase's history
  while two copies wrote to it. No row was missed or renumbered.
- A shopper with 10,000 purchases, whose slowest read took about 1 s, and a purchase with 12,000
  moves and 4,000 emptied orders, which didn't slow down.
- Odd numbers and idempotency keys, a retry under a replaced token, and README.md's example.
- About 2,900 letters in an address, each against its other case. Only the Turkish `ı` differed.

### For the owner to decide
Each of these was seen, and could hurt a user, but may be what's wanted.
1. **Changing a leaked ADMIN_TOKEN doesn't shut out whoever had it.** An admin that was added with
   the old token still worked afterward. It replaced an agent's token and cancelled an order, and
   the history named that agent. NOTES.md says that such accounts last, but since accounts can't be
   listed, no route would show the owner this one.
2. **A body sent to `lock` or `ship-picked` is ignored.** On a line of 3, a lock with
   `{"quantity": 2}` locked all 3. Then `ship-picked`, with `lines` that asked for 2 as a split's
   would, got 200 and shipped all 3, which can't be undone. Should such a body get 400?
3. **A build from before cancellations still starts on today's database.** README.md says to stop
   such copies, but nothing prevents going back to one. With one unit cancelled, e61e49e answered
   200 and showed 5250 paid for a purchase that was paid 6300.
4. **A retry after a day cancels and refunds again.** With its key aged by 25 hours in the database,
   a cancellation of 1 unit took a second one. README.md gives that limit, but a client's queue that
   was stuck over a weekend would pass it, and gets no warning.
5. **A discount of 0 is accepted, and never shown.** `{"code": "FREESHIP", "amount": 0}` was missing
   from its purchase's `discounts`. Neither README.md nor NOTES.md says so.
