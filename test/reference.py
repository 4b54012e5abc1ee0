#!/usr/bin/env python3
"""Compares the built program's models, levels and orders with a plain version, on a made-up shop.

The plain version adds up each model's chances a unit at a time. It has no continued fraction or
bisection, and its count models use no lgamma.
"""
import datetime
import math
import os
import random
import re
import statistics
import subprocess

DAY_COUNT = 120
rng = random.Random(1)


def chances(model, mean, variance):
    """Yields the chance of 0 units, 1 unit and so on."""
    units = 0
    if model == "bell curve":
        curve, below = statistics.NormalDist(mean, math.sqrt(variance)), 0
        while True:
            yield curve.cdf(units + 0.5) - below
            below = curve.cdf(units + 0.5)
            units += 1

    excess = variance / mean - 1 if model == "bursty" else 0
    log_chance = -mean / excess * math.log1p(excess) if excess else -mean
    while True:
        yield math.exp(log_chance)
        log_chance += math.log((mean + units * excess) / ((units + 1) * (1 + excess)))
        units += 1


def best_model(sales):
    mean, variance = statistics.fmean(sales), float(statistics.variance(sales))
    candidates = [("Poisson", mean, mean)]
    if mean >= 2 * math.sqrt(max(variance, 1 / 12)):
        candidates.append(("bell curve", mean, max(variance, 1 / 12)))
    if variance > 1.01 * mean:
        candidates.append(("bursty", mean, variance))

    def aicc(candidate):
        table = dict(zip(range(max(sales) + 1), chances(*candidate)))
        fit = sum(math.log(table[sold]) if table[sold] > 0 else -math.inf for sold in sales)
        k = 1 if candidate[0] == "Poisson" else 2
        return 2 * k - 2 * fit + 2 * k * (k + 1) / (len(sales) - k - 1)

    return min(candidates, key=aicc)


def expected_advice(sales, lead_days, pack_size, risk_percent, on_hand, on_order):
    model, mean, variance = best_model(sales)
    days, above = lead_days + 1, 1
    for level, chance in enumerate(chances(model, mean * days, variance * days)):
        above -= chance
        if above <= risk_percent / 100:
            break

    packs = 0
    while on_hand + on_order + packs * pack_size < level:
        packs += 1
    return model, level, packs


def day_of_sales(kind, size):
    if kind == 0:
        return max(0, round(rng.gauss(size, size / 8)))
    if kind == 1:
        return sum(rng.random() < size / 1000 for _ in range(200))
    return rng.randint(1, size) if rng.random() < 0.15 else 0


expected = {}
with open("items.csv", "w") as items, open("sales.csv", "w") as rows:
    print("item,lead_days,pack_size,risk_percent,on_hand,on_order", file=items)
    print("item,date,sold,available", file=rows)
    for number in range(300):
        name, size, sales = f"item{number}", rng.randint(2, 90), []
        for day in range(DAY_COUNT):
            date = datetime.date(2026, 1, 1) + datetime.timedelta(day)
            if rng.random() < 0.1:
                print(name, date, 0, "no", sep=",", file=rows)
            else:
                sales.append(day_of_sales(number % 3, size))
                print(name, date, sales[-1], "yes", sep=",", file=rows)

        risk_percent = rng.choice([0.0001, 0.1, 2.5, 10, 45, 90])
        stock = rng.randint(0, 40), rng.randint(0, 40)
        terms = rng.randint(0, 21), rng.randint(1, 24), risk_percent, *stock
        print(name, *terms, sep=",", file=items)
        expected[name] = expected_advice(sales, *terms)

report = subprocess.check_output([os.environ["PROGRAM"], "items.csv", "sales.csv"], text=True)
advice_rows = report.split("\n\n")[0].splitlines()[2:]
assert len(advice_rows) == len(expected)
for row in advice_rows:
    name, model, _, _, _, level, _, _, order = re.split(r"  +", row)
    packs = int(order.split()[2].replace(",", "")) if order.startswith("now") else 0
    assert (model, int(level), packs) == expected[name], f"expected {expected[name]}, but got {row}"

assert {model for model, _, _ in expected.values()} == {"Poisson", "bell curve", "bursty"}
