#!/usr/bin/env python3
"""A purchase whose gifts each name many items can be shown, however far it's divided."""
from support.samples import ADDRESS, WIDE
from support.service import running

with running() as admin:
    shop, agent = admin.account("shop"), admin.account("agent")
    keys = [str(at).rjust(100, WIDE) for at in range(188)]
    goods = [{"key": key, "sku": "S", "quantity": 1000, "unit_price": 0} for key in keys]
    gifts = [{"key": f"gift-{at}", "sku": "S", "quantity": 10**6, "unit_price": 0, "gift_for": keys}
             for at in range(12)]
    recorded = shop.ok("POST", "/purchases", {
        "number": "1001", "customer": "ann", "currency": "GBP", "address": ADDRESS,
        "items": goods + gifts})

    # Each unit takes some of every gift along.
    one = {"lines": [{"line": recorded["items"][0]["lines"][0]["line"], "quantity": 1}]}
    for _ in range(138):
        agent.ok("POST", "/orders/1001/split", one)
    shown = agent.ok("GET", "/purchases/1001")
    assert sum(len(item["lines"]) for item in shown["items"]) == 200 + 138 * 13
