#!/usr/bin/env python3
"""Runs the built program on a large shop, and on items at the limits of every number."""
import datetime
import itertools
import os
import random
import subprocess

MOST_SOLD, MOST_STOCK = 10**6, 10**12
LAST_DATE = datetime.date(2026, 6, 30)
rng = random.Random(1)


def levels(shop, day_count, *options, order_days=None):
    """Returns the level for each item of `shop`, which has its terms and what it sells each day.

    Sales of None are a day out. With `order_days`, each two items share a supplier that has them.
    """
    dates = [str(LAST_DATE - datetime.timedelta(age)) for age in range(day_count)]
    with open("items.csv", "w") as items, open("sales.csv", "w") as rows:
        print("item,lead_days,pack_size,risk_percent,on_hand,on_order,supplier", file=items)
        print("item,date,sold,available", file=rows)
        for number, (terms, sold) in enumerate(shop):
            print(f"item{number}", *terms, f"supplier{number // 2}", sep=",", file=items)
            for age, date in enumerate(dates):
                units = sold(age)
                print(f"item{number},{date},{'0,no' if units is None else f'{units},yes'}", file=rows)

    if order_days:
        options = [*options, "--suppliers", "suppliers.csv"]
        with open("suppliers.csv", "w") as suppliers:
            print("supplier,order_days,minimum_packs", file=suppliers)
            for number in range(len(shop)):
                print(f"supplier{number},{order_days},1000000", file=suppliers)

    command = [os.environ["PROGRAM"], "items.csv", "sales.csv", *options]
    report = subprocess.check_output(command, text=True, timeout=120)
    advice_rows = report.split("\n\n")[0].splitlines()[2:]
    assert len(advice_rows) == len(shop)
    return [int(row.replace("bell curve", "bell").split()[5]) for row in advice_rows]


def steady(_age):
    return rng.randint(20, 40)


def bursts(_age):
    return rng.randint(1, 50) if rng.random() < 0.1 else 0


# A year of sales for 3,000 items.
assert min(levels([((7, 12, 5, 10, 0), sold) for sold in [steady, bursts] * 1500], 364)) > 0

# 100,000 items and as many suppliers, half of which have no items.
assert min(levels([((7, 12, 5, 10, 0), steady)] * 100_000, 4, order_days="Tue Fri")) > 0

# The longest history, replayed in full. The third pattern is barely wider than Poisson, and the
# last is nearly all days out.
patterns = [
    lambda age: MOST_SOLD,
    lambda age: MOST_SOLD * (age % 2),
    lambda age: 900_000 + round(random.Random(age).gammavariate(9, 320)),
    lambda age: MOST_SOLD if age == 0 else 0,
    lambda age: 1 if age == 0 else 0,
    lambda age: MOST_SOLD - age if age < 3 or age == 5200 * 7 - 1 else None,
]
terms = [
    (999, 1, "0.0001", 0, 0),
    (999, MOST_SOLD, "99.9999", MOST_STOCK, MOST_STOCK),
    (0, MOST_SOLD, "0.0001", MOST_STOCK, MOST_STOCK),
]
shop = [(term, sold) for sold, term in itertools.product(patterns, terms)]
options = "--history-weeks", "5200", "--replay-weeks", "5200"
for order_days in [None, "Mon"]:
    found = levels(shop, 5200 * 7, *options, order_days=order_days)
    for strict, loose, quick in zip(found[0::3], found[1::3], found[2::3]):
        assert strict > loose and strict >= quick > 0, found

# Rare huge sales leave the model's level too low. Only the longest lead time has to cover one.
shop = [((lead, 1, 10, 0, 0), lambda age: 2 if age % 5000 else MOST_SOLD) for lead in [1, 999] * 9]
assert levels(shop, 5200 * 7, *options) == [4, MOST_SOLD + 2 * 999] * 9

# A shop that's always closed, where each item's history is all filled in from one ancient row.
# Only the first item has a row within it.
with open("sales.csv", "w") as rows:
    print(f"item,date,sold,available\nitem0,{LAST_DATE},0,yes", file=rows)
    for number in range(len(shop)):
        print(f"item{number},0000-01-01,1,yes", file=rows)

closed = "--closed", "Mon Tue Wed Thu Fri Sat Sun", "--gaps", "unavailable"
command = [os.environ["PROGRAM"], "items.csv", "sales.csv", *options, *closed]
advice = subprocess.check_output(command, text=True, timeout=120).split("\n\n")[0].splitlines()[2:]
assert [row.split("  ")[-1] for row in advice] == ["not needed"] + ["no advice"] * (len(shop) - 1)
