#!/usr/bin/env python3
"""Whatever the limits let in can be shown, moved, cancelled and shipped.

test/largest.py has the most items and money. This has the most text on each line, and as many such
lines as an order and a purchase may have, so it takes the most memory. After `stet build`, run:

    DATA=$(mktemp -d) PROGRAM=tmp/main PORT=8090 kit/bin/with-database slow/heaviest.py
"""
import pathlib
import sys
import time

sys.path.append(str(pathlib.Path(__file__).parent.parent / "test"))
from support.service import running

WIDE = "\U0001f381"  # It takes four bytes.


def longest(start=""):
    return str(start).ljust(100, WIDE)


PARTS = ["recipient", "line1", "line2", "city", "region", "postal_code"]
ADDRESS = {part: longest() for part in PARTS} | {"country": "GB"}


def heaviest_purchase(number):
    """One item and as many gifts as fit in a body, each with a share of 50 payments."""
    item = {"key": longest(), "sku": longest(), "quantity": 10**6, "unit_price": 400_000}
    gifts = [{"key": longest(at), "sku": longest(), "quantity": 10**6, "unit_price": 0,
              "tax": 5 * 10**10, "gift_for": [item["key"]] * 200} for at in range(12)]
    return {
        "number": number, "customer": longest(), "currency": "GBP",
        "address": ADDRESS, "items": [item] + gifts,
        "discounts": [{"code": longest(at), "amount": 10**9} for at in range(50)],
        "payments": [{"reference": longest(at), "amount": 19 * 10**9} for at in range(50)],
    }


def timed(client, method, path, body=None):
    started = time.monotonic()
    reply = client.ok(method, path, body)
    print(f"{time.monotonic() - started:5.2f} s  {method} {path}", flush=True)
    return reply


def heaviest_order(prefix):
    numbers = [f"{prefix}{at}" for at in range(1000 // 13)]
    for number in numbers:
        shop.ok("POST", "/purchases", heaviest_purchase(number))

    # They're combined in pairs, since each reply shows all that has been combined so far.
    while len(numbers) > 1:
        for into, number in zip(numbers[::2], numbers[1::2]):
            whole = agent.ok("POST", f"/orders/{number}/combine", {"into": into})["to"]
        numbers = numbers[::2]
    return whole


with running() as admin:
    shop, agent, picker = (admin.account(role) for role in ["shop", "agent", "warehouse"])
    whole = heaviest_order("n")
    assert len(whole["lines"]) == 988 and timed(picker, "GET", "/orders/n0") == whole

    picks = [{"line": line["id"], "quantity": 333_333} for line in whole["lines"][::13]]
    assert len(timed(agent, "POST", "/orders/n0/split", {"lines": picks})["to"]["lines"]) == 988
    timed(agent, "POST", "/orders/n0/move", {"lines": picks, "to": "n0.2"})
    assert timed(agent, "POST", "/orders/n0.2/combine", {"into": "n0"})["to"] == whole

    some = {"lines": picks, "reason": "other"}
    timed(agent, "POST", "/orders/n0/cancel/preview", some)
    assert len(timed(agent, "POST", "/orders/n0/cancel", some)["cancelled"]) == 988

    locks = [f"/orders/n0/lines/{line['id']}/lock" for line in whole["lines"]]
    timed(picker, "POST", locks[0])
    timed(picker, "DELETE", locks[0])
    for lock in locks:
        picker.ok("POST", lock)
    assert timed(picker, "POST", "/orders/n0/ship")["status"] == "shipped"

    # One purchase's lines are picked, and all the others wait.
    whole = heaviest_order("s")
    for line in whole["lines"][:13]:
        picker.ok("POST", f"/orders/s0/lines/{line['id']}/lock")
    assert timed(picker, "POST", "/orders/s0/ship-picked")["rest"]["lines"] == whole["lines"][13:]

    recorded = shop.ok("POST", "/purchases", heaviest_purchase("divided"))
    some = {"lines": [{"line": recorded["items"][0]["lines"][0]["line"], "quantity": 1000}]}
    for _ in range(2000 // 13 - 1):
        agent.ok("POST", "/orders/divided/split", some)
    divided = timed(agent, "GET", "/purchases/divided")
    assert sum(len(item["lines"]) for item in divided["items"]) == 1989
    assert divided["payments"] == recorded["payments"]
