#!/usr/bin/env python3
"""Moves several lines at a time between purchases of random shapes, ships what's picked of them,
and compares each reply with a plain model of README.md's rules. src/walks.tests has one shape, and
asks for one line at a time."""
import random
from collections import Counter
from fractions import Fraction

from support.samples import ADDRESS
from support.service import running


def random_purchase(choose, number):
    goods = [{"key": f"item-{at}", "sku": "S", "quantity": choose.randint(1, 9),
              "unit_price": choose.choice([0, 1, 7, 333]), "tax": choose.randint(0, 40)}
             for at in range(choose.randint(1, 6))]
    loose, bundles = choose.sample(goods, len(goods)), []
    while loose and choose.random() < 0.6:
        size, count = choose.randint(1, 3), choose.randint(1, 4)
        parts, loose = loose[:size], loose[size:]
        for part in parts:
            part["quantity"] = count * choose.randint(1, 3)
        bundles.append({"name": f"bundle-{len(bundles)}", "quantity": count,
                        "items": [part["key"] for part in parts]})

    keys = [item["key"] for item in goods]
    gifts = [{"key": f"gift-{at}", "sku": "S", "quantity": choose.randint(1, 7), "unit_price": 0,
              "tax": choose.choice([0, 3]), "gift_for": choose.choices(keys, k=choose.randint(1, 3))}
             for at in range(choose.randint(0, 3))]
    items = choose.sample(goods + gifts, len(goods + gifts))

    price = sum(item["quantity"] * item["unit_price"] for item in items)
    off_one = choose.randint(0, goods[0]["quantity"] * goods[0]["unit_price"])
    off_all = choose.randint(0, price - off_one)
    due = price - off_one - off_all + sum(item["tax"] for item in items)
    cash = choose.randint(0, due)
    return {
        "number": number, "customer": "ann", "currency": "GBP", "address": ADDRESS,
        "items": items, "bundles": bundles,
        "discounts": [{"code": "ALL", "amount": off_all},
                      {"code": "ONE", "amount": off_one, "items": keys[:1]}],
        "payments": [{"reference": "cash", "amount": cash},
                     {"reference": "card", "amount": due - cash}],
    }


def units(lines):
    counts = Counter()
    for line in lines:
        counts[line["purchase"], line["item"]] += line["quantity"]
    return counts


def ledger(orders):
    """Adds up the units, the tax, and each discount and payment, for each item."""
    sums = Counter()
    for line in (line for order in orders for line in order["lines"]):
        item = line["purchase"], line["item"]
        sums[item, "units"] += line["quantity"]
        sums[item, "tax"] += line["totals"]["tax"]
        for share in line["discounts"] + line["payments"]:
            sums[item, share.get("code") or share["reference"]] += share["amount"]
    return sums


def should_go(purchases, lines, named):
    """Returns the units that should leave these lines, or None if the move should be refused."""
    held, going = units(lines), Counter()
    asked = {(line["purchase"], line["item"]): count for line, count in named}
    for purchase in purchases:
        number, items = purchase["number"], {item["key"]: item for item in purchase["items"]}
        for key in items:
            going[number, key] = asked.get((number, key), 0)
        for bundle in purchase["bundles"]:
            each = {key: items[key]["quantity"] // bundle["quantity"] for key in bundle["items"]}
            count = max(going[number, key] // each[key] for key in each)
            for key in each:
                going[number, key] = count * each[key]
        for key, item in items.items():
            if "gift_for" in item and held[number, key]:
                earners = {(number, earner) for earner in item["gift_for"]}
                share = held[number, key] * Fraction(
                    sum(going[each] for each in earners), sum(held[each] for each in earners))
                going[number, key] = int(share) + (share % 1 > Fraction(1, 2))

    unlocked = units(line for line in lines if not line["is_locked"])
    is_fair = (not any(line["is_locked"] for line, _ in named)
               and all(going[item] == count for item, count in asked.items())
               and all(count <= unlocked[item] for item, count in going.items()))
    return going if is_fair else None


def broken_rule(purchases, parcels):
    """Returns the code for the first rule that these lists of lines would break as orders."""
    for purchase in purchases:
        bought = {item["key"]: item["quantity"] for item in purchase["items"]}
        for bundle in purchase["bundles"]:
            for held in map(units, parcels):
                counts = {Fraction(held[purchase["number"], key] * bundle["quantity"], bought[key])
                          for key in bundle["items"]}
                if len(counts) > 1 or counts.pop() % 1:
                    return "splits_bundle"
    for lines in parcels:
        held = units(lines)
        for gift in (line for line in lines if line["gift_for"]):
            if not any(held[gift["purchase"], key] for key in gift["gift_for"]):
                return "gift_stays_with_items"
    return None


def ship_some(choose, purchases, orders, number):
    """Locks some more of an order's lines, and ships what's picked. Returns what came of that."""
    path, share = f"/orders/{number}", choose.random()
    for line in orders[number]["lines"]:
        if choose.random() < share:
            picker.ok("POST", f"{path}/lines/{line['id']}/lock")
    before = orders[number] = agent.ok("GET", path)
    picked = [line for line in before["lines"] if line["is_locked"]]
    rest = [line for line in before["lines"] if not line["is_locked"]]

    status, reply = picker.call("POST", f"{path}/ship-picked")
    if code := broken_rule(purchases, [picked, rest]) if picked else "not_picked":
        assert (status, reply["code"]) == (409, code) and agent.ok("GET", path) == before, reply
        return code

    assert status == 200 and list(reply) == ["shipped", "rest"][:1 + bool(rest)], reply
    assert (reply["shipped"]["status"], reply["shipped"]["lines"]) == ("shipped", picked)
    assert not rest or (reply["rest"]["status"], reply["rest"]["lines"]) == ("open", rest)
    orders |= {order["number"]: order for order in reply.values()}
    return "some" if rest else "all"


def take_step(choose, purchases, orders):
    """Updates `orders` from the replies, and returns what came of the step."""
    open_orders = [order for order in orders.values() if order["lines"]]
    source, target = choose.choice(open_orders), choose.choice(open_orders)
    path, lines = f"/orders/{source['number']}", source["lines"]
    if choose.random() < 0.3:
        picker.ok(choose.choice(["POST", "DELETE"]), f"{path}/lines/{choose.choice(lines)['id']}/lock")
        orders[source["number"]] = agent.ok("GET", path)
        assert units(orders[source["number"]]["lines"]) == units(lines)
        return "picking"

    kind = "split" if target is source else choose.choice(["split", "move", "move", "combine"])
    if kind == "combine":
        named, body = [(line, line["quantity"]) for line in lines], {"into": target["number"]}
    else:
        named = [(line, choose.choice([line["quantity"], choose.randint(1, line["quantity"])]))
                 for line in choose.sample(lines, choose.randint(1, min(3, len(lines))))]
        body = {"lines": [{"line": line["id"], "quantity": count} for line, count in named]}
        body |= {"to": target["number"]} if kind == "move" else {}

    going = should_go(purchases, lines, named)
    status, reply = agent.call("POST", f"{path}/{kind}", body)
    assert status == (409 if going is None else 201 if kind == "split" else 200), (body, reply)
    if going is None:
        return reply["code"]

    there = [] if kind == "split" else target["lines"]
    assert units(reply["from"]["lines"]) == units(lines) - going
    assert units(reply["to"]["lines"]) == units(there) + going
    for before, after in [(lines, reply["from"]), (there, reply["to"])]:
        assert all(line in after["lines"] for line in before if line["is_locked"])
        orders[after["number"]] = after
    return kind


def check_tracking(number, orders):
    """The purchase shows where its goods are, and replaying its history puts them there too."""
    shown, replayed, after = Counter(), Counter(), ""
    for item in agent.ok("GET", f"/purchases/{number}")["items"]:
        replayed[number, item["key"]] = item["quantity"]
        for line in item["lines"]:
            shown[line["order"], item["key"]] += line["quantity"]
    while after is not None:
        page = agent.ok("GET", f"/purchases/{number}/moves?limit=7&after={after}")
        after = page.get("next")
        for move in page["items"]:
            replayed[move["from"], move["item"]] -= move["quantity"]
            replayed[move["to"], move["item"]] += move["quantity"]
    assert shown == replayed == Counter({
        (order["number"], key): count for order in orders
        for (purchase, key), count in units(order["lines"]).items() if purchase == number})


with running() as admin:
    shop, agent, picker = (admin.account(role) for role in ["shop", "agent", "warehouse"])
    outcomes, shipments = Counter(), Counter()
    for seed in range(60):
        print("seed", seed)
        choose, numbers = random.Random(seed), [f"{seed}-a", f"{seed}-b"]
        purchases = [random_purchase(choose, number) for number in numbers]
        for purchase in purchases:
            shop.ok("POST", "/purchases", purchase)
        orders = {number: agent.ok("GET", f"/orders/{number}") for number in numbers}
        bought = ledger(orders.values())
        for _ in range(30):
            outcomes[take_step(choose, purchases, orders)] += 1
            assert ledger(orders.values()) == bought
        for _ in range(3):
            for number in [each for each, order in orders.items() if order["status"] == "open"]:
                shipments[ship_some(choose, purchases, orders, number)] += 1
                assert ledger(orders.values()) == bought
        for number in numbers:
            check_tracking(number, orders.values())

    assert set(outcomes) == {"picking", "split", "move", "combine",
                             "line_locked", "splits_bundle", "gift_stays_with_items"}, outcomes
    print(dict(shipments))
    assert set(shipments) == {"some", "all", "not_picked", "splits_bundle", "gift_stays_with_items"}
