#!/usr/bin/env python3
"""Whatever the limits let in can be shown, moved, cancelled and shipped.

test/largest.py has the most items and money. This has the most text on each line, and as many such
lines as an order and a purchase may have, so it takes the most memory. After `stet build`, run:

    DATA=$(mktemp -d) PROGRAM=tmp/main PORT=8090 kit/bin/with-database slow/heaviest.py
"""
import pathlib
import sys

sys.path.append(str(pathlib.Path(__file__).parent.parent / "test"))
from support.samples import WIDE
from support.service import running


def longest(start=""):
    return str(start).ljust(100, WIDE)


PARTS = ["recipient", "line1", "line2", "city", "region", "postal_code"]
ADDRESS = {part: longest() for part in PARTS} | {"country": "GB"}


def heaviest_purchase(number):
    """One item and as many gifts as fit in a body, each with a share of 50 payments."""
    item = {"key": longest(), "sku": longest(), "quantity": 10**6, "unit_price": 400_000}
    gifts = [{"key": longest(at), "sku": longest(), "quantity": 10**6, "unit_price": 0,
              "tax": 5 * 10**10, "gift_for": [item["key"]] * 200} for at in range(12)]
    return {
        "number": number, "customer": longest(), "currency": "GBP",
        "address": ADDRESS, "items": [item] + gifts,
        "discounts": [{"code": longest(at), "amount": 10**9} for at in range(50)],
        "payments": [{"reference": longest(at), "amount": 19 * 10**9} for at in range(50)],
    }


def heaviest_order(prefix):
    numbers = [f"{prefix}{at}" for at in range(1000 // 13)]
    for number in numbers:
        shop.ok("POST", "/purchases", heaviest_purchase(number))
    return agent.combine_all(numbers)


with running() as admin:
    shop, agent, picker = (admin.account(role) for role in ["shop", "agent", "warehouse"])
    whole = heaviest_order("n")
    assert len(whole["lines"]) == 988 and picker.timed("GET", "/orders/n0") == whole

    asked = [{"line": line["id"], "quantity": 333_333} for line in whole["lines"][::13]]
    assert len(agent.timed("POST", "/orders/n0/split", {"lines": asked})["to"]["lines"]) == 988
    agent.timed("POST", "/orders/n0/move", {"lines": asked, "to": "n0.2"})
    assert agent.timed("POST", "/orders/n0.2/combine", {"into": "n0"})["to"] == whole

    some = {"lines": asked, "reason": "other"}
    agent.timed("POST", "/orders/n0/cancel/preview", some)
    assert len(agent.timed("POST", "/orders/n0/cancel", some)["cancelled"]) == 988

    locks = [f"/orders/n0/lines/{line['id']}/lock" for line in whole["lines"]]
    picker.timed("POST", locks[0])
    picker.timed("DELETE", locks[0])
    for lock in locks:
        picker.ok("POST", lock)
    assert picker.timed("POST", "/orders/n0/ship")["status"] == "shipped"

    # One purchase's lines are picked, and all the others wait.
    whole = heaviest_order("s")
    for line in whole["lines"][:13]:
        picker.ok("POST", f"/orders/s0/lines/{line['id']}/lock")
    assert picker.timed("POST", "/orders/s0/ship-picked")["rest"]["lines"] == whole["lines"][13:]

    recorded = shop.ok("POST", "/purchases", heaviest_purchase("divided"))
    some = {"lines": [{"line": recorded["items"][0]["lines"][0]["line"], "quantity": 1000}]}
    for _ in range(2000 // 13 - 1):
        agent.ok("POST", "/orders/divided/split", some)
    divided = agent.timed("GET", "/purchases/divided")
    assert sum(len(item["lines"]) for item in divided["items"]) == 1989
    assert divided["payments"] == recorded["payments"]
