#!/usr/bin/env python3
"""Makes the most refunds that one cancellation can, and cancels from one purchase very often.

After `stet build`, run:

    DATA=$(mktemp -d) PROGRAM=tmp/main PORT=8090 kit/bin/with-database slow/most_refunds.py
"""
import pathlib
import sys

sys.path.append(str(pathlib.Path(__file__).parent.parent / "test"))
from support.samples import ADDRESS, WIDE
from support.service import running


def purchase(number):
    """One item, each unit of which has a share of 50 discounts and 50 payments."""
    return {
        "number": number, "customer": "ann", "currency": "GBP", "address": ADDRESS,
        "items": [{"key": "mug", "sku": "MUG", "quantity": 10**6, "unit_price": 10**6}],
        "discounts": [{"code": str(at).ljust(100, WIDE), "amount": 10**9} for at in range(50)],
        "payments": [{"reference": str(at).ljust(100, WIDE), "amount": 19 * 10**9}
                     for at in range(50)],
    }


with running() as admin:
    shop, agent = admin.account("shop"), admin.account("agent")
    numbers = [f"n{at}" for at in range(1000)]
    for number in numbers:
        shop.ok("POST", "/purchases", purchase(number))
    whole = agent.combine_all(numbers)

    asked = [{"line": line["id"], "quantity": 333_333} for line in whole["lines"]]
    agent.timed("POST", "/orders/n0/split", {"lines": asked})
    agent.timed("POST", "/orders/n0.2/combine", {"into": "n0"})
    for body in [{"reason": "other", "lines": asked}, {"reason": "other"}]:
        assert len(agent.timed("POST", "/orders/n0/cancel/preview", body)["refunds"]) == 50_000
        refunds = agent.timed("POST", "/orders/n0/cancel", body)["refunds"]
        assert len(refunds) == 50_000
    page = shop.timed("GET", f"/refunds?status=due&after={refunds[-101]['id']}")
    assert page == {"items": refunds[-100:]}
    assert agent.timed("GET", "/purchases/n999")["refund_due"] == 950 * 10**9

    # That's more cancellations than a purchase may have lines.
    line = shop.ok("POST", "/purchases", purchase("often"))["items"][0]["lines"][0]["line"]
    one = {"reason": "other", "lines": [{"line": line, "quantity": 1}]}
    for _ in range(2000):
        agent.ok("POST", "/orders/often/cancel", one)
    refund = agent.timed("POST", "/orders/often/cancel", one)["refunds"][0]
    shop.timed("POST", f"/refunds/{refund['id']}/paid", {"reference": "re_1"})
    shop.timed("GET", "/refunds?purchase=often")
    shown = agent.timed("GET", "/purchases/often")
    assert shown["refund_due"] + shown["refunded"] == 2001 * 950_000
