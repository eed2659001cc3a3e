#!/usr/bin/env python3
"""Sends purchases that only just fit, or only just don't, including the largest."""
import random
import time
from collections import Counter

from support.samples import ADDRESS
from support.service import running

KEYS = [str(at).rjust(40, "-") for at in range(200)]
SHARE = 10**10


def purchase(number, items, discounts, payments):
    """Each item is a key, a price and a tax, and each credit is an amount and its keys."""
    return {
        "number": number, "customer": "ann", "currency": "GBP", "address": ADDRESS,
        "items": [{"key": key, "sku": "S", "quantity": 1, "unit_price": price, "tax": tax}
                  for key, price, tax in items],
        "discounts": [{"code": f"d{at}", "amount": amount, "items": keys}
                      for at, (amount, keys) in enumerate(discounts)],
        "payments": [{"reference": f"p{at}", "amount": amount, "items": keys}
                     for at, (amount, keys) in enumerate(payments)],
    }


def check_fits(sent, shown):
    credits = {each.get("code") or each["reference"]: each
               for each in sent["discounts"] + sent["payments"]}
    placed = Counter()
    for item, line in zip(sent["items"], shown["items"], strict=True):
        discount, paid = (sum(share["amount"] for share in line[kind])
                          for kind in ["discounts", "payments"])
        assert discount <= item["unit_price"]
        assert discount + paid == item["unit_price"] + item["tax"]
        for share in line["discounts"] + line["payments"]:
            name = share.get("code") or share["reference"]
            assert item["key"] in credits[name]["items"]
            placed[name] += share["amount"]
    assert placed == Counter({name: each["amount"] for name, each in credits.items()})


def staircase(number, width, changes):
    """Each credit names `width` items, starting a little after the last one's, and has to end up on
    its first, so each pushes the earlier ones back. A search for slow purchases led to this."""
    starts = [at * (200 - width) // 99 for at in range(100)]
    items = [(key, SHARE * starts.count(at), 0) for at, key in enumerate(KEYS)]
    assert sum(price for _, price, _ in items) == 10**12
    credits = [(SHARE + changes.get(at, 0), KEYS[start:start + width])
               for at, start in enumerate(starts)]
    return purchase(number, items, credits[:50], credits[50:])


def basket(choose, number):
    """It has 10% off, a voucher for some goods as the shop priced them, and a card for the rest."""
    prices = [choose.randint(1, 9999) for _ in range(choose.randint(2, 8))]
    keys, count = KEYS[:len(prices)], choose.randint(1, len(prices) - 1)
    due = [price - price // 10 + price // 5 for price in prices]
    return purchase(number, [(key, price, price // 5) for key, price in zip(keys, prices)],
                    [(sum(price // 10 for price in prices), keys)],
                    [(sum(due[:count]), keys[:count]), (sum(due[count:]), keys)])


with running() as admin:
    shop = admin.account("shop")
    for seed in range(300):
        sent = basket(random.Random(seed), f"basket-{seed}")
        check_fits(sent, shop.ok("POST", "/purchases", sent))

    for width in [2, 40, 80, 120]:
        for code, changes in [("discount_too_large", {49: 50 * SHARE + 1}), ("overpaid", {99: 1}),
                              ("underpaid", {99: -1}), (None, {})]:
            sent = staircase(f"stairs-{width}", width, changes)
            started = time.monotonic()
            status, reply = shop.call("POST", "/purchases", sent)
            seconds = time.monotonic() - started
            print(f"{seconds:5.2f} s  {width} items each: {code or 'fits'}", flush=True)
            assert (status, reply.get("code")) == (400 if code else 201, code) and seconds < 2
        check_fits(sent, reply)
