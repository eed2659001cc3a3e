#!/usr/bin/env python3
"""Agents and pickers work on the same orders at once, through two copies of the server."""
import collections
import concurrent.futures
import random

from support.samples import ADDRESS
from support.service import Client, running

NUMBERS = ["1001", "1002", "1003"]


def purchase(number):
    return {
        "number": number, "customer": "ann", "currency": "GBP", "address": ADDRESS,
        "items": [
            {"key": "camera", "sku": "CAM", "quantity": 20, "unit_price": 1000, "tax": 1601},
            {"key": "battery", "sku": "BAT", "quantity": 40, "unit_price": 50, "tax": 163},
            {"key": "film", "sku": "FLM", "quantity": 30, "unit_price": 100, "tax": 241},
            {"key": "album", "sku": "ALB", "quantity": 7, "unit_price": 0, "gift_for": ["film"]},
        ],
        "bundles": [{"name": "kit", "quantity": 20, "items": ["camera", "battery"]}],
        "discounts": [{"code": "WELCOME", "amount": 1003}],
        "payments": [{"reference": "gift-card", "amount": 5000},
                     {"reference": "visa", "amount": 21002}],
    }


def work(agent, picker, seed):
    """Returns how many requests of each kind worked, the locked lines, and the refunds."""
    choose, done, locked, refunds = random.Random(seed), collections.Counter(), [], []
    for _ in range(60):
        numbers = [order["number"] for order in agent.ok("GET", "/orders?status=open")["items"]]
        if not numbers:
            break
        number, other = choose.choice(numbers), choose.choice(numbers)
        lines = agent.ok("GET", f"/orders/{number}")["lines"]
        if not lines:
            continue
        line = choose.choice(lines)
        asked = [{"line": line["id"], "quantity": choose.randint(1, line["quantity"])}]
        kind = choose.choices(["split", "move", "combine", "cancel", "lock"], [6, 6, 3, 2, 1])[0]
        if number == other and kind in ["move", "combine"]:
            kind = "split"
        if kind == "lock":
            status, reply = picker.call("POST", f"/orders/{number}/lines/{line['id']}/lock")
            locked += [(number, reply)] if status == 200 else []
        else:
            bodies = {"split": {"lines": asked}, "move": {"lines": asked, "to": other},
                      "combine": {"into": other}, "cancel": {"lines": asked, "reason": "other"}}
            status, reply = agent.call("POST", f"/orders/{number}/{kind}", bodies[kind])
            refunds += reply["refunds"] if kind == "cancel" and status == 200 else []
        if kind != "lock" or reply.get("code") != "order_cancelled":
            expected = [200, 404] if kind == "lock" else [200, 201, 409]
            assert status in expected, (kind, status, reply)
        assert status != 409 or "code" in reply, reply
        done[kind] += status < 300
    return done, locked, refunds


with running() as admin, running(1) as second:
    shop, agent, picker = (admin.account(role) for role in ["shop", "agent", "warehouse"])
    recorded = [shop.ok("POST", "/purchases", purchase(number)) for number in NUMBERS]
    ports = [admin.port, second.port] * 3
    with concurrent.futures.ThreadPoolExecutor(len(ports)) as pool:
        results = list(pool.map(
            lambda at: work(Client(ports[at], agent.token), Client(ports[at], picker.token), at),
            range(len(ports))))
    done = sum((counts for counts, _, _ in results), collections.Counter())
    print(dict(done))
    assert done["split"] and done["move"] and done["cancel"]

    for number, line in (each for _, locked, _ in results for each in locked):
        assert line in agent.ok("GET", f"/orders/{number}")["lines"], "a locked line changed"

    for before in recorded:
        after = agent.ok("GET", f"/purchases/{before['number']}")
        units = collections.Counter()
        for was, now in zip(before["items"], after["items"]):
            assert all(now[part] == was[part] for part in ["totals", "discounts", "payments"])
            parts = now["lines"] + ([now["cancelled"]] if "cancelled" in now else [])
            assert sum(part["quantity"] for part in parts) == was["quantity"]
            for line in now["lines"]:
                units[line["order"], now["key"]] += line["quantity"]
        for number in (order["number"] for order in after["orders"]):
            assert units[number, "battery"] == 2 * units[number, "camera"]
            assert units[number, "film"] or not units[number, "album"]

        # Agents were told of just the refunds that are due, which is what was cancelled.
        for payment in after["payments"]:
            told = sum(each["amount"] for _, _, refunds in results for each in refunds
                       if each["purchase"] == after["number"]
                       and each["payment"] == payment["reference"])
            paid = sum(share["amount"] for item in after["items"] if "cancelled" in item
                       for share in item["cancelled"]["payments"]
                       if share["reference"] == payment["reference"])
            assert told == paid == payment["refund_due"]

    # One copy ships what's picked while the other locks one more line.
    for number in (f"race-{at}" for at in range(30)):
        items = [{"key": key, "sku": key, "quantity": 1, "unit_price": 1} for key in "abc"]
        shop.ok("POST", "/purchases", purchase(number) | {
            "items": items, "bundles": [], "discounts": [],
            "payments": [{"reference": "visa", "amount": 3}]})
        path = f"/orders/{number}"
        locks = [f"{path}/lines/{line['id']}/lock" for line in agent.ok("GET", path)["lines"]]
        picker.ok("POST", locks[0])
        with concurrent.futures.ThreadPoolExecutor(2) as pool:
            shipping = pool.submit(picker.ok, "POST", f"{path}/ship-picked")
            locking = pool.submit(Client(second.port, picker.token).call, "POST", locks[1])
        status, reply = locking.result()[0], shipping.result()
        shipped, rest = ("".join(line["item"] for line in reply[part]["lines"])
                         for part in ["shipped", "rest"])
        assert (status, shipped, rest) in [(200, "ab", "c"), (404, "a", "bc")], (status, reply)
        assert not any(line["is_locked"] for line in reply["rest"]["lines"])
