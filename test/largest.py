#!/usr/bin/env python3
"""Sends the largest purchases, and the largest order, through each route."""
import time

from support.samples import ADDRESS, WIDE
from support.service import running

OTHER = {"reason": "other"}


def largest_purchase(number):
    """200 items of a million units, with 50 discounts and 50 payments, for 10^12 cents in all."""
    keys = [f"item-{at}".ljust(16, "-") for at in range(200)]
    goods, gifts = keys[:150], keys[150:]
    items = [
        {"key": key, "sku": WIDE * 100, "quantity": 10**6, "unit_price": 6000, "tax": 600_000_001}
        for key in goods
    ] + [
        {"key": key, "sku": WIDE * 100, "quantity": 10**6, "unit_price": 0, "tax": 199_999_997,
         "gift_for": goods}
        for key in gifts
    ]
    assert sum(item["quantity"] * item["unit_price"] + item["tax"] for item in items) == 10**12
    return {
        "number": number, "customer": "ann", "currency": "GBP", "address": ADDRESS, "items": items,
        "bundles": [{"name": "all", "quantity": 10**6, "items": goods}],
        "discounts": [{"code": f"d{at}".ljust(100, WIDE), "amount": 10**9 + 7, "items": keys}
                      for at in range(50)],
        "payments": [{"reference": f"p{at}".ljust(100, WIDE), "amount": 19 * 10**9 - 7, "items": keys}
                     for at in range(50)],
    }


with running() as admin:
    shop, agent, picker = (admin.account(role) for role in ["shop", "agent", "warehouse"])
    recorded = [shop.timed("POST", "/purchases", largest_purchase(f"n{at}")) for at in range(6)]
    for at in range(1, 5):
        whole = agent.timed("POST", f"/orders/n{at}/combine", {"into": "n0"})["to"]
    assert len(whole["lines"]) == 1000 and whole["totals"]["paid"] == 5 * 950 * 10**9 - 1750

    status, reply = agent.call("POST", "/orders/n5/combine", {"into": "n0"})
    assert (status, reply["code"]) == (409, "order_too_large")

    # One line of each purchase takes a third of every other line along.
    asked = [{"line": line["id"], "quantity": 333_333} for line in whole["lines"][::200]]
    part = agent.timed("POST", "/orders/n0/split", {"lines": asked})["to"]
    assert [line["quantity"] for line in part["lines"]] == [333_333] * 1000
    agent.timed("POST", "/orders/n0/move", {"lines": asked, "to": "n0.2"})
    for before in recorded[:5]:
        after = agent.timed("GET", f"/purchases/{before['number']}")
        assert all(after[part] == before[part] for part in ["totals", "discounts", "payments"])

    assert agent.timed("POST", "/orders/n0.2/combine", {"into": "n0"})["to"] == whole
    assert picker.timed("GET", "/orders/n0") == whole
    agent.timed("GET", "/purchases/n0/moves")

    locks = [f"/orders/n0/lines/{line['id']}/lock" for line in whole["lines"]]
    picker.timed("POST", locks[0])
    picker.timed("DELETE", locks[0])
    started = time.monotonic()
    for lock in locks:
        picker.ok("POST", lock)
    print(f"{time.monotonic() - started:5.2f} s  locking every line")
    assert picker.timed("POST", "/orders/n0/ship")["status"] == "shipped"

    first = {"lines": [{"line": recorded[5]["items"][0]["lines"][0]["line"], "quantity": 90_001}]}
    for _ in range(9):
        agent.ok("POST", "/orders/n5/split", first)
    status, reply = agent.call("POST", "/orders/n5/split", first)
    assert (status, reply["code"]) == (409, "purchase_too_divided")
    divided = agent.timed("GET", "/purchases/n5")
    assert sum(len(item["lines"]) for item in divided["items"]) == 2000
    assert divided["payments"] == recorded[5]["payments"]

    # The limits on lines don't stop a cancellation, though a split of the same units is refused.
    assert len(agent.timed("POST", "/orders/n5/cancel", first | OTHER)["cancelled"]) == 200

    recorded = [shop.ok("POST", "/purchases", largest_purchase(f"c{at}")) for at in range(5)]
    for at in range(1, 5):
        whole = agent.ok("POST", f"/orders/c{at}/combine", {"into": "c0"})["to"]
    asked = [{"line": line["id"], "quantity": 333_333} for line in whole["lines"][::200]]
    for body in [{"lines": asked} | OTHER, OTHER]:
        preview = agent.timed("POST", "/orders/c0/cancel/preview", body)
        reply = agent.timed("POST", "/orders/c0/cancel", body)
        assert len(reply["cancelled"]) == 1000 and len(reply["refunds"]) == 250
        assert reply["cancelled"] == preview["cancelled"]
    assert reply["order"]["status"] == "cancelled"

    refund = shop.timed("GET", "/refunds?purchase=c0&status=due")["items"][0]
    shop.timed("POST", f"/refunds/{refund['id']}/paid", {"reference": WIDE * 100})
    for before in recorded:
        after = agent.timed("GET", f"/purchases/{before['number']}")
        assert after["totals"] == before["totals"] and len(after["payments"]) == 50
        assert all(each["refund_due"] + each["refunded"] == each["amount"]
                   for each in after["payments"])

    # The most lines that can wait are 999, when all but one of an order's 1,000 aren't picked.
    for at in range(4):
        shop.ok("POST", "/purchases", largest_purchase(f"s{at}"))
    shop.ok("POST", "/purchases", largest_purchase("s4") | {"bundles": []})
    for at in range(1, 5):
        whole = agent.ok("POST", f"/orders/s{at}/combine", {"into": "s0"})["to"]
    picked = whole["lines"].pop(800)
    picker.ok("POST", f"/orders/s0/lines/{picked['id']}/lock")
    reply = picker.timed("POST", "/orders/s0/ship-picked")
    assert reply["shipped"]["lines"] == [picked | {"is_locked": True}]
    assert reply["rest"]["lines"] == whole["lines"] and len(whole["lines"]) == 999
