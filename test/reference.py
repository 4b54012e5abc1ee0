#!/usr/bin/env python3
"""Compares every cell of the built program's report with a plain version's, on made-up shops.

The plain version follows README.md and NOTES.md. It adds up each model's chances a unit at a time,
with no bisection, and its count models use no lgamma or continued fraction. Its averages are exact
fractions, and it moves stock a pack and a day at a time.
"""
import collections
import dataclasses
import datetime
import itertools
import math
import os
import random
import re
import statistics
import subprocess
from decimal import ROUND_HALF_UP, Decimal
from fractions import Fraction

END_OF_JUNE = datetime.date(2026, 6, 30)
WEEKDAYS = "Mon Tue Wed Thu Fri Sat Sun".split()
rng = random.Random(1)

Supplier = collections.namedtuple("Supplier", "name order_days minimum_packs")
ANY_EVENING = Supplier("", tuple(WEEKDAYS), 0)
Item = collections.namedtuple(
    "Item",
    "name lead_days pack_size risk_percent on_hand on_order supplier",
    defaults=[ANY_EVENING],
)
Day = collections.namedtuple("Day", "date sold available")
Levels = collections.namedtuple("Levels", "of_model advised stretches")
Replay = collections.namedtuple("Replay", "day_count averaged orders sold shortages")
Advice = collections.namedtuple("Advice", "counted model average levels order replay")


@dataclasses.dataclass(frozen=True)
class Options:
    """What a run is told. An option that's None or empty is left off the command line."""

    gaps: str = None
    history_weeks: int = None
    replay_weeks: int = None
    closed: list = ()
    suppliers: list = ()

    def arguments(self):
        values = {
            "--gaps": self.gaps,
            "--history-weeks": self.history_weeks,
            "--replay-weeks": self.replay_weeks,
            "--closed": " ".join(self.closed),
            "--suppliers": self.suppliers and "suppliers.csv",
        }
        return [str(word) for name, value in values.items() if value for word in (name, value)]

    def history_days(self):
        return 7 * (self.history_weeks or 52)

    def replay_days(self):
        return 7 * self.replay_weeks if self.replay_weeks else min(7 * 8, self.history_days())


def dates(count, last):
    """Returns this many dates, which end on `last`."""
    return [last - datetime.timedelta(age) for age in reversed(range(count))]


def weekday(date, days_later=0):
    return WEEKDAYS[(date + datetime.timedelta(days_later)).weekday()]


def days_until_order(supplier, tonight):
    return min(days for days in range(7) if weekday(tonight, days) in supplier.order_days)


def days_to_cover(item):
    """Returns the lead time and the most days from one order evening to the next."""
    evenings = [at for at, day in enumerate(WEEKDAYS * 2) if day in item.supplier.order_days]
    return item.lead_days + max(b - a for a, b in zip(evenings, evenings[1:]))


def last_date(shop):
    return max(row.date for rows in shop.values() for row in rows)


def chances(model, mean, variance):
    """Yields the chance of 0 units, 1 unit and so on."""
    units = 0
    if model == "bell curve":
        curve, below = statistics.NormalDist(mean, math.sqrt(variance)), 0
        while True:
            yield curve.cdf(units + 0.5) - below
            below = curve.cdf(units + 0.5)
            units += 1

    excess = variance / mean - 1 if model == "bursty" else 0
    log_chance = -mean / excess * math.log1p(excess) if excess else -mean
    while True:
        yield math.exp(log_chance)
        ratio = (mean + units * excess) / ((units + 1) * (1 + excess))
        log_chance += math.log(ratio) if ratio else -math.inf
        units += 1


def log_far_tail(score):
    """Returns the logarithm of the standard bell curve's tail, by Laplace's continued fraction."""
    fraction = score
    for depth in range(40, 0, -1):
        fraction = score + depth / fraction
    return -(score**2) / 2 - math.log(math.sqrt(math.tau) * fraction)


def log_likelihood(sales, model, mean, variance):
    table = dict(zip(range(max(sales) + 1), chances(model, mean, variance)))

    def log_chance(sold):
        distance, deviation = abs(sold - mean), math.sqrt(variance)
        if model == "bell curve" and distance - 0.5 > 5 * deviation:
            near = log_far_tail((distance - 0.5) / deviation)
            far = log_far_tail((distance + 0.5) / deviation) if sold else -math.inf
            return near + math.log1p(-math.exp(far - near))
        return math.log(table[sold])

    return sum(log_chance(sold) for sold in sales)


def best_model(sales):
    mean = Fraction(sum(sales), len(sales))
    candidates = [("Poisson", float(mean), float(mean))]
    if len(sales) < 4:
        return candidates[0]

    variance = sum((sold - mean) ** 2 for sold in sales) / (len(sales) - 1)
    curve_variance = max(variance, Fraction(1, 12))
    if mean**2 >= 4 * curve_variance:
        candidates.append(("bell curve", float(mean), float(curve_variance)))
    if variance > Fraction(101, 100) * mean:
        candidates.append(("bursty", float(mean), float(variance)))

    def aicc(candidate):
        fit = log_likelihood(sales, *candidate)
        k = 1 if candidate[0] == "Poisson" else 2
        return 2 * k - 2 * fit + 2 * k * (k + 1) / (len(sales) - k - 1)

    return min(candidates, key=aicc)


def model_level(item, model, mean, variance):
    days, above = days_to_cover(item), 1
    for level, chance in enumerate(chances(model, mean * days, variance * days)):
        above -= chance
        if above <= item.risk_percent / 100:
            return level


def history(rows, tonight, options):
    """Fills in every day since the item's first row, and then keeps the last weeks."""
    by_date, days = {row.date: row for row in rows}, []
    for date in dates((tonight - min(by_date, default=tonight)).days + 1, tonight):
        if date in by_date:
            days.append(by_date[date])
        elif days:
            had_no_sales = options.gaps == "zero" or weekday(date) in options.closed
            days.append(Day(date, 0, had_no_sales and days[-1].available))
    return days[-options.history_days() :]


def days_that_count(days):
    average = statistics.mean([Fraction(day.sold) for day in days if day.available] or [0])
    return [day for day in days if day.available or day.sold > average]


def with_noun(count, noun):
    return f"{count:,} {noun}{'' if count == 1 else 's'}"


def reorder(item, level, average, tonight, closed):
    stock, packs, wait = item.on_hand + item.on_order, 0, 0
    while stock + packs * item.pack_size < level:
        packs += 1
    amount = f"buy {with_noun(packs, 'pack')} ({with_noun(packs * item.pack_size, 'unit')})"
    if packs and weekday(tonight) not in item.supplier.order_days:
        to_come = [weekday(tonight, n + 1) for n in range(days_until_order(item.supplier, tonight))]
        return f"due on {to_come[-1]}" + (f": {amount}" if set(to_come) <= set(closed) else "")
    if packs:
        return f"now: {amount}"
    if level == 0:
        return "not needed"

    while stock >= level or weekday(tonight, wait) not in item.supplier.order_days:
        stock -= average
        wait += 1
    return f"in about {with_noun(wait, 'day')}"


def days_to_replay(days, counted, replay_from):
    """Returns the recent days, and how many of them are given average sales."""
    real = {day.date for day in counted if day.date >= replay_from}
    average = statistics.mean(Fraction(day.sold) for day in counted)
    recent, given = [], []
    for day in days:
        if day.date in real:
            recent.append(day)
        elif real and day.date >= replay_from:
            given.append(0)
            while sum(given) < len(given) * average:
                given[-1] += 1
            recent.append(day._replace(sold=given[-1]))
    return recent, len(given)


def replay(item, level, days, averaged):
    """The result has the packs ordered by date, and the units short by date."""
    shelf, due, orders, sold, shortages = level, [], collections.Counter(), 0, {}
    for today, day in enumerate(days):
        shelf += due.count(today) * item.pack_size
        due = [morning for morning in due if morning > today]
        if day.sold > shelf:
            shortages[day.date] = day.sold - shelf
        sold += min(day.sold, shelf)
        shelf = max(shelf - day.sold, 0)

        can_order = weekday(day.date) in item.supplier.order_days
        while can_order and shelf + len(due) * item.pack_size < level:
            orders[day.date] += 1
            due.append(today + item.lead_days + 1)
    return Replay(len(days), averaged, orders, sold, shortages)


def stretch_sales(item, counted):
    """Returns the units sold in each stretch."""
    by_date, totals = {day.date: day.sold for day in counted}, []
    length = days_to_cover(item)
    for first in by_date:
        stretch = [first + datetime.timedelta(n) for n in range(length)]
        if all(date in by_date for date in stretch):
            totals.append(sum(by_date[date] for date in stretch))
    return totals


def is_outrun(level, stretches, risk_percent):
    outran = sum(units > level for units in stretches)
    most_percent = Fraction(str(risk_percent)) + 5
    return len(stretches) >= 28 and Fraction(100 * outran, len(stretches)) > most_percent


def levels_for(item, fitted, counted):
    level = of_model = model_level(item, *fitted)
    stretches = stretch_sales(item, counted)
    while is_outrun(level, stretches, item.risk_percent):
        level += 1
    return Levels(of_model, level, stretches)


def advise(item, rows, days, tonight, options):
    """Returns None if the item gets no advice."""
    counted = days_that_count(days)
    if all(weekday(day.date) in options.closed and day not in rows for day in counted):
        return None

    sales = [day.sold for day in counted]
    fitted, average = best_model(sales), Fraction(sum(sales), len(sales))
    levels = levels_for(item, fitted, counted)
    order = reorder(item, levels.advised, average, tonight, options.closed)
    recent, averaged = days_to_replay(days, counted, dates(options.replay_days(), tonight)[0])
    replayed = replay(item, levels.advised, recent, averaged)
    return Advice(counted, fitted[0], average, levels, order, replayed)


def days_presumed_out(rows, days, options):
    out_with_no_row = [day.date for day in set(days) - set(rows) if not day.available]
    return sum(options.gaps == "zero" or weekday(d) in options.closed for d in out_with_no_row)


def advice_cells(item, days, advice):
    out, stock = sum(not day.available for day in days), (item.on_hand, item.on_order)
    if not advice:
        return ["-", 0, out, "-", "-", *stock, "no advice"]

    used, level = len(advice.counted), advice.levels.advised
    per_day = Decimal(float(advice.average)).quantize(Decimal("0.01"), ROUND_HALF_UP)
    return [advice.model, used, out, per_day, level, *stock, advice.order]


def replay_rows(replayed):
    """Yields an item's rows on the replay, each with the first word of its section."""
    day_count, _, orders, sold, shortages = replayed
    if day_count:
        yield "Replay", [day_count, len(orders), sold, len(shortages), sum(shortages.values())]
    for date, units in shortages.items():
        yield "Shortages", [date, units]


def warnings_for(item, advice, presumed_out, tonight):
    if not advice:
        return ["no day shows its demand, so there's no advice"]

    counted, _, average, (of_model, level, stretches), order, replayed = advice
    used, averaged = len(counted), replayed.averaged
    sold_out = sum(not day.available for day in counted)
    outran = sum(units > of_model for units in stretches)
    until_delivery = days_until_order(item.supplier, tonight) + item.lead_days
    warnings = [
        (used < 28, f"its level rests on only {with_noun(used, 'day')}"),
        (sold_out, f"demand may be higher, as it sold out on {sold_out} of the days used"),
        (
            level == 0 < average,
            "it sells, but so little that the accepted risk allows holding none",
        ),
        (not replayed.day_count, "no recent day could be replayed"),
        (averaged, f"the replay takes average sales for {with_noun(averaged, 'day')} out"),
        (
            presumed_out,
            f"taken as out on {with_noun(presumed_out, 'day')} with no row, "
            "so add a yes row if it was back sooner",
        ),
        (
            level > of_model,
            f"its level was raised from {of_model}, "
            f"which past sales outran in {outran} of {len(stretches)} stretches",
        ),
        (
            order.startswith("due") and item.on_hand + item.on_order < average * until_delivery,
            f"may run out before an order on {order[7:10]} could arrive",
        ),
    ]
    return [words for applies, words in warnings if applies]


def supplier_rows(supplier, shop, advice_rows, replayed_packs, tonight):
    """Yields each of the supplier's rows in the report, with the first word of its section."""
    bought, minimum = 0, supplier.minimum_packs
    for item, row in zip(shop, advice_rows):
        if item.supplier == supplier and row[-1].startswith("now"):
            packs, units = re.findall(r"\d+", row[-1].replace(",", ""))
            bought += int(packs)
            yield "Orders", [item.name, packs, units]

    days = days_until_order(supplier, tonight)
    next_order = weekday(tonight, days) if days else "tonight"
    under_by = minimum - bought if 0 < bought < minimum else 0
    under = sum(packs < minimum for packs in replayed_packs.values())
    yield "Suppliers", [next_order, bought, minimum, under_by, len(replayed_packs), under]


def expected_rows(shop, options):
    """Returns each section's rows as lists of cells, by the first word of its title."""
    sections, tonight = collections.defaultdict(list), last_date(shop)
    replayed_packs = collections.defaultdict(collections.Counter)  # by supplier, and then by date

    def add(name, rows):
        for section, cells in rows:
            sections[section].append([name, *map(str, cells)])

    for item, rows in shop.items():
        days = history(rows, tonight, options)
        advice = advise(item, rows, days, tonight, options)
        add(item.name, [("Advice", advice_cells(item, days, advice))])
        if advice:
            add(item.name, replay_rows(advice.replay))
            replayed_packs[item.supplier].update(advice.replay.orders)
        if warnings := warnings_for(item, advice, days_presumed_out(rows, days, options), tonight):
            add(item.name, [("Warnings", ["; ".join(warnings)])])

    for supplier in options.suppliers:
        packs = replayed_packs[supplier]
        add(supplier.name, supplier_rows(supplier, shop, sections["Advice"], packs, tonight))

    if "Shortages" not in sections:
        sections["The"] = []  # "The replay found no shortages." takes that section's place.
    return sections


def day_of_sales(kind, size):
    if kind == 0:
        return max(0, round(rng.gauss(size, size / 8)))
    if kind == 1:
        return sum(rng.random() < size / 1000 for _ in range(200))
    if kind == 2:
        return rng.randint(1, size) if rng.random() < 0.15 else 0
    return rng.choice([0, 1, 1, 1, 2])  # The spare stock is often a multiple of this one's average.


def made_up_rows(kind, tonight, has_gaps):
    size, rows = rng.randint(2, 90), []
    day_count = rng.choice([rng.randint(0, 6), rng.randint(7, 40), 120, 120, 400])
    out_chance = rng.choice([0, 0.1, 0.1, 0.1, 0.5, 1])
    gap_chance = rng.choice([0, 0.2, 0.9]) if has_gaps else 0
    for date in dates(day_count, tonight):
        sold, available = day_of_sales(kind, size), rng.random() >= out_chance
        if rng.random() >= gap_chance:
            rows.append(Day(date, sold if available or rng.random() < 0.3 else 0, available))
    return rows


def made_up_shop(item_count, tonight, has_gaps):
    """Returns each item with its rows in the sales file."""
    shop = {}
    for number in range(item_count):
        risk_percent = rng.choice([0.0001, 0.1, 2.5, 10, 45, 90])
        terms = rng.randint(0, 21), rng.randint(1, 24), risk_percent
        item = Item(f"item{number}", *terms, rng.randint(0, 40), rng.randint(0, 40))
        shop[item] = made_up_rows(number % 4, tonight, has_gaps)
    return shop


def standing_orders(item_count, days):
    """Returns a shop whose items sell the same every day but one."""
    shop = {}
    for number in range(item_count):
        usual, odd_date = rng.randint(1, 90), rng.choice(days)
        odd = rng.choice([0, rng.randint(0, 2 * usual)])
        item = Item(f"item{number}", rng.randint(0, 21), 1, rng.choice([1, 90]), 0, 0)
        shop[item] = [Day(d, odd if d == odd_date else usual, True) for d in days]
    return shop


def made_up_suppliers():
    """Returns a supplier for each choice of order days."""
    choices = [days for count in range(1, 8) for days in itertools.combinations(WEEKDAYS, count)]
    rng.shuffle(choices)
    return [
        Supplier(f"supplier{number}", days, rng.choice([0, 1, 2, 5, 20, 100, 10**6]))
        for number, days in enumerate(choices)
    ]


def supplied_by(suppliers, shop):
    return {item._replace(supplier=rng.choice(suppliers)): rows for item, rows in shop.items()}


def closed_on(closed, shop):
    """Drops most of the rows on closed weekdays, but none of tonight's."""
    tonight = last_date(shop)

    def is_open(date):
        return weekday(date) not in closed or date == tonight or rng.random() < 0.1

    return {item: [row for row in rows if is_open(row.date)] for item, rows in shop.items()}


def printed_rows(shop, options):
    """Runs the program, and returns each section's rows as lists of cells."""
    with open("items.csv", "w") as items:
        print(*Item._fields[1:], "item", sep=",", file=items)
        for item in shop:
            print(*item[1:-1], item.supplier.name, item.name, sep=",", file=items)

    if options.suppliers:
        with open("suppliers.csv", "w") as file:
            print("supplier,order_days,minimum_packs", file=file)
            for name, days, minimum in options.suppliers:
                print(name, " ".join(rng.sample(days, len(days))), minimum, sep=",", file=file)

    lines = [
        f"{item.name},{row.date},{row.sold},{'yes' if row.available else 'no'}\n"
        for item, rows in shop.items()
        for row in rows
    ]
    rng.shuffle(lines)
    with open("sales.csv", "w") as sales:
        sales.writelines(["item,date,sold,available\n", *lines])

    command = [os.environ["PROGRAM"], "items.csv", "sales.csv", *options.arguments()]
    sections = {}
    for section in subprocess.check_output(command, text=True).split("\n\n"):
        title, *rows = section.splitlines()
        body = [row for row in rows if not row.startswith(("Item  ", "Supplier  "))]
        sections[title.split()[0]] = [re.split(r"  +", row) for row in body]
    return sections


def compare(shop, options):
    """Checks one run of the program, and returns its report's rows as one text."""
    expected, printed = expected_rows(shop, options), printed_rows(shop, options)
    arguments = options.arguments()
    assert printed.keys() == expected.keys(), printed.keys()
    for section, rows in expected.items():
        for wanted, got in zip(rows, printed[section]):
            assert got == wanted, f"with {arguments}, expected {wanted}, but got {got}"
        assert len(rows) == len(printed[section]), f"with {arguments}, {section} has other rows"
    return str(printed)


def check_every_kind_of_answer():
    gappy_shop = made_up_shop(300, END_OF_JUNE, has_gaps=True)
    reports = [
        compare(made_up_shop(900, END_OF_JUNE, has_gaps=False), Options()),
        compare(gappy_shop, Options(gaps="zero")),
        compare(gappy_shop, Options(gaps="unavailable")),
        compare(gappy_shop, Options(gaps="zero", history_weeks=5, replay_weeks=2)),
    ]

    # The shops have to reach every kind of answer, or agreeing on them would show little.
    for words in [
        *["Poisson", "bell curve", "bursty", "now: buy", "in about", "not needed", "no advice"],
        *["only 3 days", "only 4 days", "sold out on", "holding none", "for 1 day out", "days out"],
    ]:
        assert all(words in report for report in reports), f"a report has no '{words}'"
    assert any("no recent day" in report for report in reports)
    assert any("was raised from" in report for report in reports)
    assert ["taken as out" in report for report in reports] == [False, True, False, True]


def check_one_odd_day_in_five_years():
    """In a long history, one day can be so far out that its chance is too small for a float."""
    options = Options(history_weeks=260)
    compare(standing_orders(40, dates(options.history_days(), END_OF_JUNE)), options)


def check_suppliers_on_each_evening(suppliers):
    """The last few suppliers have no items. Tonight is each weekday in turn."""
    for tonight in dates(7, datetime.date(2026, 7, 7)):
        options = Options(gaps=rng.choice(["zero", "unavailable"]), suppliers=suppliers)
        shop = supplied_by(suppliers[:-3], made_up_shop(300, tonight, has_gaps=True))
        report = compare(shop, options)
        for words in ["now: buy", "due on", "in about", "may run out", "was raised from"]:
            assert words in report, f"a report has no '{words}'"


def check_that_daily_suppliers_only_add_two_sections():
    """That holds whatever their minimums."""
    daily = [Supplier(f"daily{minimum}", tuple(WEEKDAYS), minimum) for minimum in [0, 50, 10**6]]
    shop = supplied_by(daily, made_up_shop(300, datetime.date(2026, 7, 7), has_gaps=False))
    with_them = printed_rows(shop, Options(suppliers=daily))
    del with_them["Orders"], with_them["Suppliers"]
    assert with_them == printed_rows(shop, Options())


def check_closed_days(suppliers):
    """The shop is closed on one to seven weekdays, and its history starts on each one in turn."""
    cases = list(itertools.product(range(1, 8), ["refuse", "zero", "unavailable"]))
    reports = []
    for (count, gaps), tonight in zip(cases, dates(len(cases), datetime.date(2026, 7, 28))):
        closed, weeks = rng.sample(WEEKDAYS, count), rng.choice([1, 5, 52])
        options = Options(gaps=gaps, history_weeks=weeks, closed=closed, suppliers=suppliers)
        shop = supplied_by(suppliers, made_up_shop(150, tonight, has_gaps=gaps != "refuse"))
        reports.append(compare(closed_on(closed, shop), options))

    assert all("taken as out" in report for report in reports)
    for words in [r"due on \w+'", r"due on \w+: buy"]:
        assert any(re.search(words, report) for report in reports), f"no report has '{words}'"


def main():
    check_every_kind_of_answer()
    check_one_odd_day_in_five_years()
    suppliers = made_up_suppliers()
    check_suppliers_on_each_evening(suppliers)
    check_that_daily_suppliers_only_add_two_sections()
    check_closed_days(suppliers)


if __name__ == "__main__":
    main()
