#!/usr/bin/env python3
"""Checks the built program's reports against arithmetic that shares no code with it.

The other tests run vector code a lane at a time, so this, on an optimized build, is what tries the
real instructions. It makes up formulas, works every combination in exact fractions, and compares
each count.
"""
import itertools
import math
import operator
import os
import random
import re
import subprocess
from collections import Counter
from fractions import Fraction

TYPES = {f"int{bits}": (-2 ** (bits - 1), 2 ** (bits - 1) - 1) for bits in (8, 16, 32)}
TYPES |= {f"uint{bits}": (0, 2 ** bits - 1) for bits in (8, 16, 32)}
STATS = ["attack", "defense", "level"]
COMPARISONS = {"<": operator.lt, "<=": operator.le, ">": operator.gt, ">=": operator.ge,
               "==": operator.eq, "!=": operator.ne}


def nearest(x):
    return math.floor(abs(x) + Fraction(1, 2)) * (1 if x > 0 else -1)


OPERATIONS = {
    "({} + {})": operator.add,
    "({} - {})": operator.sub,
    "({} * {})": operator.mul,
    "min({}, {})": min,
    "max({}, {})": max,
    "({} / {})": lambda a, b: math.trunc(Fraction(a, b)),
    "round_down({} / {})": lambda a, b: math.floor(Fraction(a, b)),
    "round_up({} / {})": lambda a, b: math.ceil(Fraction(a, b)),
    "round({} / {})": lambda a, b: nearest(Fraction(a, b)),
}


def any_number(low, high):
    choices = [low, high, high // 3, math.isqrt(high), 100, -3] + [random.randint(0, 9)] * 6
    return max(low, random.choice(choices))


def any_expression(names, low, high, depth):
    """Returns its text, and a function that takes the names' values and a way to store a number."""
    if depth == 0:
        if random.random() < 0.3:
            number = any_number(low, high)
            return str(number), lambda values, store: number
        name = random.choice(names)
        return name, lambda values, store: values[name]

    texts, (a, b, c, d) = zip(*(any_expression(names, low, high, random.randrange(depth))
                                for _ in range(4)))
    if random.random() < 0.15:
        symbol, holds = random.choice(list(COMPARISONS.items()))
        text = "(if {} {symbol} {} then {} else {})".format(*texts, symbol=symbol)
        return text, lambda *args: c(*args) if holds(a(*args), b(*args)) else d(*args)

    form, exact = random.choice(list(OPERATIONS.items()))
    return form.format(*texts), lambda values, store: store(exact(a(values, store), b(values, store)))


def work(steps, values, low, high):
    """Returns the damage, the first step to overflow and the step that divides by zero."""
    overflows = []

    def store(exact):
        if not low <= exact <= high:
            overflows.append(name)
        return (exact - low) % (high - low + 1) + low

    for name, (_, evaluate) in steps.items():
        try:
            values[name] = evaluate(values, store)
        except ZeroDivisionError:
            return None, next(iter(overflows), None), name
    return values["damage"], next(iter(overflows), None), None


def expected_counts(results, ranges):
    counts = Counter()
    for at, (damage, overflow, zero) in results.items():
        counts["overflow", overflow] += overflow is not None
        counts["zero", zero] += zero is not None
        if damage is None:
            continue
        for axis, stat in enumerate(STATS):
            lower = [results[at[:axis] + (value,) + at[axis + 1:]][0]
                     for value in range(ranges[axis].start, at[axis])]
            sign = -1 if stat == "defense" else 1
            losses = [sign * (other - damage) for other in lower if other is not None]
            counts["backward", stat] += bool(losses) and losses[-1] > 0
            counts["behind", stat] += any(loss > 0 for loss in losses)
            counts["useless", stat] += lower[-1:] == [damage]
    return +counts


PATTERNS = {
    "overflow": r"Step `(?P<name>\w+)` .* first to overflow in (?P<count>[\d,]+)",
    "zero": r"Step `(?P<name>\w+)` .* divides by zero in (?P<count>[\d,]+)",
    "backward": r"One more (?P<name>\w+) gives \w+ damage in (?P<count>[\d,]+)",
    "behind": r"(?P<count>[\d,]+) combinations? gives? \w+ damage than some lower (?P<name>\w+)",
    "useless": r"One more (?P<name>\w+) does nothing in (?P<count>[\d,]+)",
}


def reported_counts(report):
    return Counter({(kind, found["name"]): int(found["count"].replace(",", ""))
                    for kind, pattern in PATTERNS.items() for found in re.finditer(pattern, report)})


def check_one(seed, sizes):
    random.seed(seed)
    type_name, (low, high) = random.choice(list(TYPES.items()))
    ranges = []
    for size in random.sample(sizes, 3):
        start = min(any_number(low, high), high - size + 1)
        ranges.append(range(start, start + size))
    elements = [any_number(low, high) for _ in range(2)]
    steps = {}
    for name in ["first", "second", "damage"]:
        steps[name] = any_expression(STATS + ["element"] + list(steps) * 3, low, high, 3)

    lines = [f"numbers {type_name}"]
    lines += [f"{name} = {text}" for name, (text, _) in steps.items()]
    lines += [f"range {stat} {span[0]}..{span[-1]}" for stat, span in zip(STATS, ranges)]
    lines += [f"element e{index} {bonus}" for index, bonus in enumerate(elements)]
    text = "\n".join(lines)
    with open("formula", "w") as file:
        file.write(text)

    results = {at: work(steps, dict(zip(STATS, at), element=elements[at[3]]), low, high)
               for at in itertools.product(*ranges, range(len(elements)))}
    expected = expected_counts(results, ranges)
    run = subprocess.run([os.environ["PROGRAM"], "audit", "formula"], capture_output=True, text=True)
    context = f"seed {seed}:\n{text}\n{run.stdout}{run.stderr}\nexpected {expected}"
    assert reported_counts(run.stdout) == expected, context
    assert run.returncode == any(kind != "useless" for kind, _ in expected), context
    if damages := [damage for damage, _, _ in results.values() if damage is not None]:
        assert f"Damage runs from {min(damages)} to {max(damages)}." in run.stdout, context


for seed in range(int(os.environ.get("FORMULAS", 300))):
    check_one(seed, [5, 9, 17])

# These fill a block's words, and cross from one block to the next.
for seed, sizes in enumerate([[126, 3, 2], [64, 33, 2], [20, 19, 18]] * 6):
    check_one(seed, sizes)
