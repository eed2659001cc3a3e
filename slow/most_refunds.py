#!/usr/bin/env python3
"""Makes the most refunds that one cancellation can, and cancels from one purchase very often.

After `stet build`, run:

    DATA=$(mktemp -d) PROGRAM=tmp/main PORT=8090 kit/bin/with-database slow/most_refunds.py
"""
import pathlib
import sys
import time

sys.path.append(str(pathlib.Path(__file__).parent.parent / "test"))
from support.service import running

ADDRESS = {"recipient": "Ann Lee", "line1": "1 Elm St", "city": "Leeds", "country": "GB"}
WIDE = "\U0001f381"  # It takes four bytes.


def purchase(number):
    """One item, each unit of which has a share of 50 discounts and 50 payments."""
    return {
        "number": number, "customer": "ann", "currency": "GBP", "address": ADDRESS,
        "items": [{"key": "mug", "sku": "MUG", "quantity": 10**6, "unit_price": 10**6}],
        "discounts": [{"code": str(at).ljust(100, WIDE), "amount": 10**9} for at in range(50)],
        "payments": [{"reference": str(at).ljust(100, WIDE), "amount": 19 * 10**9}
                     for at in range(50)],
    }


def timed(client, method, path, body=None):
    started = time.monotonic()
    reply = client.ok(method, path, body)
    print(f"{time.monotonic() - started:5.2f} s  {method} {path}", flush=True)
    return reply


with running() as admin:
    shop, agent = admin.account("shop"), admin.account("agent")
    numbers = [f"n{at}" for at in range(1000)]
    for number in numbers:
        shop.ok("POST", "/purchases", purchase(number))

    # They're combined in pairs, since each reply shows all that has been combined so far.
    while len(numbers) > 1:
        for into, number in zip(numbers[::2], numbers[1::2]):
            whole = agent.ok("POST", f"/orders/{number}/combine", {"into": into})["to"]
        numbers = numbers[::2]

    picks = [{"line": line["id"], "quantity": 333_333} for line in whole["lines"]]
    timed(agent, "POST", "/orders/n0/split", {"lines": picks})
    timed(agent, "POST", "/orders/n0.2/combine", {"into": "n0"})
    for body in [{"reason": "other", "lines": picks}, {"reason": "other"}]:
        assert len(timed(agent, "POST", "/orders/n0/cancel/preview", body)["refunds"]) == 50_000
        refunds = timed(agent, "POST", "/orders/n0/cancel", body)["refunds"]
        assert len(refunds) == 50_000
    page = timed(shop, "GET", f"/refunds?status=due&after={refunds[-101]['id']}")
    assert page == {"items": refunds[-100:]}
    assert timed(agent, "GET", "/purchases/n999")["refund_due"] == 950 * 10**9

    # That's more cancellations than a purchase may have lines.
    line = shop.ok("POST", "/purchases", purchase("often"))["items"][0]["lines"][0]["line"]
    one = {"reason": "other", "lines": [{"line": line, "quantity": 1}]}
    for _ in range(2000):
        agent.ok("POST", "/orders/often/cancel", one)
    refund = timed(agent, "POST", "/orders/often/cancel", one)["refunds"][0]
    timed(shop, "POST", f"/refunds/{refund['id']}/paid", {"reference": "re_1"})
    timed(shop, "GET", "/refunds?purchase=often")
    shown = timed(agent, "GET", "/purchases/often")
    assert shown["refund_due"] + shown["refunded"] == 2001 * 950_000
