#!/usr/bin/env python3
"""Checks the built program's reports against arithmetic that shares no code with it.

The other tests run vector code a lane at a time, so this, on an optimized build, is what tries the
real instructions. It makes up formulas, works every combination in exact fractions, and compares
every finding: its count, its places and its example. It does the same for weapon upgrades, and for
the enemies that are outside the ranges.
"""
import difflib
import functools
import itertools
import math
import multiprocessing
import operator
import os
import random
import re
import subprocess
from collections import Counter, defaultdict, namedtuple
from fractions import Fraction

TYPES = {f"int{bits}": (-2 ** (bits - 1), 2 ** (bits - 1) - 1) for bits in (8, 16, 32)}
TYPES |= {f"uint{bits}": (0, 2 ** bits - 1) for bits in (8, 16, 32)}
STATS = ["attack", "defense", "level"]
COMPARISONS = {"<": operator.lt, "<=": operator.le, ">": operator.gt, ">=": operator.ge,
               "==": operator.eq, "!=": operator.ne}
CLASSES = ["better", "same", "resisted", "worse", "unknown"]
FAULTS = {"overflow_step": "is the first to overflow", "zero_step": "divides by zero"}

Weapon = namedtuple("Weapon", "name attack strikes kind old")
Enemy = namedtuple("Enemy", "name hp defense levels element against")

# What one combination comes to. `overflow_step` is the first step to overflow, and `zero_step` is the
# one that divides by zero, in which case there's no damage. Any of those three may be None.
Result = namedtuple("Result", "damage overflow_step zero_step heals")

# `at` is a combination: an attack, a defense, a level, and the position of an element.
Fall = namedtuple("Fall", "size at lower before after")
Stretch = namedtuple("Stretch", "size at damage")
Loss = namedtuple("Loss", "before after enemy strength places")


def nearest(x):
    return math.floor(abs(x) + Fraction(1, 2)) * (1 if x > 0 else -1)


OPERATIONS = {
    "({} + {})": operator.add,
    "({} - {})": operator.sub,
    "({} * {})": operator.mul,
    "min({}, {})": min,
    "max({}, {})": max,
    "({} / {})": lambda a, b: math.trunc(Fraction(a, b)),
    "round_down({} / {})": lambda a, b: math.floor(Fraction(a, b)),
    "round_up({} / {})": lambda a, b: math.ceil(Fraction(a, b)),
    "round({} / {})": lambda a, b: nearest(Fraction(a, b)),
}


def any_number(low, high):
    choices = [low, high, high // 3, math.isqrt(high), 100, -3] + [random.randint(0, 9)] * 6
    return max(low, random.choice(choices))


def term(value):
    """An expression is its text, and a function of the names' values and a way to store a number."""
    if isinstance(value, int):
        return str(value), lambda values, store: value
    return (value, lambda values, store: values[value]) if isinstance(value, str) else value


def operation(form, *operands):
    (texts, (a, b)), exact = zip(*map(term, operands)), OPERATIONS[form]
    return form.format(*texts), lambda values, store: store(exact(a(values, store), b(values, store)))


def choice(symbol, *operands):
    (texts, (a, b, c, d)), holds = zip(*map(term, operands)), COMPARISONS[symbol]
    text = "(if {} {symbol} {} then {} else {})".format(*texts, symbol=symbol)
    return text, lambda *args: c(*args) if holds(a(*args), b(*args)) else d(*args)


def any_expression(names, low, high, depth):
    if depth == 0:
        return term(any_number(low, high) if random.random() < 0.3 else random.choice(names))

    operands = [any_expression(names, low, high, random.randrange(depth)) for _ in range(4)]
    if random.random() < 0.15:
        return choice(random.choice(list(COMPARISONS)), *operands)
    return operation(random.choice(list(OPERATIONS)), *operands[:2])


def any_formula(sizes):
    """Returns the name of a type, the ranges, the elements and the steps."""
    type_name, (low, high) = random.choice(list(TYPES.items()))
    ranges = []
    for size in random.sample(sizes, 3):
        size = min(size, high - low + 1)
        start = min(any_number(low, high), high - size + 1)
        ranges.append(range(start, start + size))
    elements = [any_number(low, high) for _ in range(2)]
    steps = {}
    for name in ["first", "second", "damage"]:
        steps[name] = any_expression(STATS + ["element"] + list(steps) * 3, low, high, 3)
    return type_name, ranges, elements, steps


def game_formula(sizes):
    """Most of this one's blocks are sound. Its rare falls, holes and overflows are inside a range."""
    add, subtract, multiply, least, most, *divisions = (
        functools.partial(operation, form) for form in OPERATIONS)

    def share(value, times, over):
        return random.choice(divisions)(multiply(value, times), over)

    ranges = [range(1, size + 1) for size in random.sample(sizes, 3)]
    knee, steps = random.choice(ranges[0]), {}
    past_knee = add(share(subtract("attack", knee), 1, random.choice([1, 2, 40, 200])), knee)
    dip = random.choice([0, 0, 1, 9])
    steps["edge"] = choice("<=", "attack", knee, "attack", subtract(past_knee, dip))
    steps["power"] = share("edge", add("level", 30), random.choice([1, 7, 32, 1000]))
    steps["guarded"] = random.choice([
        subtract("power", share("defense", 3, random.choice([1, 4, 100]))),
        share("power", "attack", add("attack", "defense")),
        share("power", 100, add(100, "defense"))])
    spot = sum(map(random.choice, ranges))
    gap = subtract(add(add("attack", "defense"), "level"), spot)
    steps["spoiled"] = random.choice([
        term("guarded"),
        add("guarded", share(0, 0, gap)),
        choice("==", gap, 0, multiply("guarded", random.choice([0, 30000])), "guarded")])
    boosted = share("spoiled", "element", 100)
    steps["damage"] = least(most(boosted, random.choice([1, 20])), random.choice([99, 999, 32767]))
    if (type_name := random.choice(["int32", "int32", "uint32", "int16"])) != "int16":
        steps["damage"] = random.choice([steps["damage"], boosted])
    return type_name, ranges, random.sample([0, 50, 100, 133, 4000], 2), steps


def healing_formula(sizes):
    """The same, with an element below 0 and no floor. Its damage may start above 0."""
    _, ranges, _, steps = game_formula(sizes)
    boosted = operation("({} / {})", operation("({} * {})", "spoiled", "element"), 10)
    steps["damage"] = operation("({} + {})", boosted, random.choice([0, 0, 1, 40, -40]))
    elements = [random.choice([-1, -10]), random.choice([-3, 0, 10])]
    return random.choice(["int32", "int16"]), ranges, random.sample(elements, 2), steps


def work(type_name, elements, steps, at):
    """Returns the Result of one combination."""
    low, high = TYPES[type_name]
    *stats, element = at
    values, overflows = dict(zip(STATS, stats), element=elements[element]), []

    def store(exact):
        if not low <= exact <= high:
            overflows.append(name)
        return (exact - low) % (high - low + 1) + low

    zero_step = None
    for name, (_, evaluate) in steps.items():
        try:
            values[name] = evaluate(values, store)
        except ZeroDivisionError:
            zero_step = name
            break

    damage = None if zero_step else values["damage"]
    heals = not zero_step and values["element"] < 0 and damage <= 0 and not overflows
    return Result(damage, next(iter(overflows), None), zero_step, heals)


def counted(count, one, many=None):
    return f"{count:,} {one if count == 1 else many or one + 's'}"


def describe(at):
    return "attack {}, defense {}, level {}, element e{}".format(*at)


def replaced(at, axis, value):
    return at[:axis] + (value,) + at[axis + 1:]


def largest(examples, axis):
    """Takes Falls or Stretches. NOTES.md says how a tie is settled."""
    return min(examples, key=lambda example: (-example.size, example.at[axis], example.at))


def runs(values):
    """Returns the first and last of each run of consecutive numbers."""
    firsts = sorted(value for value in values if value - 1 not in values)
    return list(zip(firsts, sorted(value for value in values if value + 1 not in values)))


def longest_five(spans):
    longest = sorted(sorted(spans, key=lambda span: (span[0] - span[1], span[0]))[:5])
    listed = ", ".join(f"{low}..{high}" if low < high else str(low) for low, high in longest)
    return listed + (f", and {len(spans) - 5:,} more" if len(spans) > 5 else "")


def fault_opening(steps, name, what):
    return f"Step `{name}` (line {list(steps).index(name) + 2}) {what}"


def fault_lines(results, steps):
    for fault, what in FAULTS.items():
        for name in steps:
            if found := [at for at, result in results.items() if getattr(result, fault) == name]:
                yield f"{fault_opening(steps, name, what)} in {counted(len(found), 'combination')}."
                yield f"First at {describe(min(found))}:"


def sweeps(results, axis):
    """Splits the results into sets whose combinations differ only in one stat, keeping their order."""
    found = defaultdict(dict)
    for at, result in results.items():
        found[replaced(at, axis, None)][at] = result
    return found.values()


def backward_lines(all_sweeps, axis):
    stat = STATS[axis]
    sign, more = (-1, "more") if stat == "defense" else (1, "less")
    falls, healing, behind = {"no overflow": [], "an overflow": []}, 0, 0
    for sweep in all_sweeps:
        best = -math.inf
        with_damage = [(at, result) for at, result in sweep.items() if result.damage is not None]
        for (lower, below), (at, here) in itertools.pairwise(with_damage):
            before, after = below.damage, here.damage
            best = max(best, sign * before)
            behind += sign * after < best
            if below.heals and here.heals:
                healing += sign * after < sign * before
            elif sign * after < sign * before:
                cause = "an overflow" if below.overflow_step or here.overflow_step else "no overflow"
                falls[cause].append(Fall(abs(before - after), at, lower, before, after))

    if not (count := healing + sum(map(len, falls.values()))):
        yield f"More {stat} never gives {more} damage."
        return
    yield f"One more {stat} gives {more} damage in {counted(count, 'case')}."
    yield (f"{counted(behind, 'combination gives', 'combinations give')} {more} damage "
           f"than some lower {stat} does.")
    for cause, cases in falls.items():
        if cases:
            places = longest_five(runs({case.at[axis] for case in cases}))
            worst = largest(cases, axis)
            yield f"{counted(len(cases), 'case')} with {cause}, on reaching {stat} {places}."
            yield f"In the worst, damage goes from {worst.before} to {worst.after}:"
            yield from [describe(worst.lower), describe(worst.at)]
    if healing:
        yield f"{counted(healing, 'case')} of healing, left out of the verdict."


def stretch_lines(all_sweeps, axis, values):
    stat = STATS[axis]
    bottom, middle, top, unchanged = [], [], [], set(values[1:])
    for sweep in all_sweeps:
        for damage, group in itertools.groupby(sweep, key=lambda at: sweep[at].damage):
            points = list(group)
            first, last = points[0][axis], points[-1][axis]
            unchanged.discard(first)
            if damage is not None and first < last:
                place = top if last == values[-1] else bottom if first == values[0] else middle
                place.append(Stretch(last - first, points[-1], damage))

    if not (useless := sum(stretch.size for stretch in bottom + middle + top)):
        yield f"One more {stat} never leaves the damage the same."
        return
    cases = counted(len(all_sweeps) * (len(values) - 1), "case")
    yield f"One more {stat} does nothing in {useless:,} of {cases}."
    with_damage = {at[axis] for sweep in all_sweeps for at in sweep if sweep[at].damage is not None}
    if dead := [(low - 1, high) for low, high in runs(unchanged & with_damage)]:
        yield f"Whatever the other stats are, nothing changes along {stat} {longest_five(dead)}."
    for place, found in [("at the bottom", bottom), ("in the middle", middle), ("up to the top", top)]:
        if found:
            size, at, damage = largest(found, axis)
            yield (f"{counted(len(found), 'stretch', 'stretches')} {place} of the range. "
                   f"The longest stays at {damage} damage:")
            yield describe(replaced(at, axis, f"{at[axis] - size}..{at[axis]}"))


def expected_findings(results, steps, ranges):
    lines, stretches = [], []
    if damages := [result.damage for result in results.values() if result.damage is not None]:
        lines.append(f"Damage runs from {min(damages)} to {max(damages)}.")
    lines += fault_lines(results, steps)
    for axis, values in enumerate(ranges):
        all_sweeps = sweeps(results, axis)
        lines += backward_lines(all_sweeps, axis)
        stretches += stretch_lines(all_sweeps, axis, values)
    return lines + stretches


def reported_findings(report, steps):
    """Leaves out the headings, the verdict and the worked steps."""
    skipped = {"", "Tried", "None.", "OVERFLOWS", "DIVISIONS", "BACKWARD", "USELESS", "PASSED:",
               "FAILED:", "^", *steps}
    lines = [line.strip() for line in report.splitlines()]
    return [line for line in lines if line.split(" ")[0] not in skipped]


def run_audit(type_name, ranges, elements, steps, more_lines=()):
    """Returns the file's text, and how the program ended."""
    lines = [f"numbers {type_name}"]
    lines += [f"{name} = {text}" for name, (text, _) in steps.items()]
    lines += [f"range {stat} {span[0]}..{span[-1]}" for stat, span in zip(STATS, ranges)]
    lines += [f"element e{index} {bonus}" for index, bonus in enumerate(elements)]
    text = "\n".join([*lines, *more_lines])
    path = f"formula-{os.getpid()}"
    with open(path, "w") as file:
        file.write(text)
    return text, subprocess.run([os.environ["PROGRAM"], "audit", path], capture_output=True, text=True)


def compare(expected, reported, seed, text, run):
    """Fails unless the lines are the same. Returns what any later failure should show."""
    differences = "\n".join(difflib.unified_diff(expected, reported, "expected", "reported"))
    context = f"seed {seed}:\n{text}\n{run.stderr}\n{differences}"
    assert reported == expected, context
    return context


def check_one(draw, seed, sizes):
    random.seed(seed)
    type_name, ranges, elements, steps = draw(sizes)
    results = {at: work(type_name, elements, steps, at)
               for at in itertools.product(*ranges, range(len(elements)))}
    expected = expected_findings(results, steps, ranges)
    text, run = run_audit(type_name, ranges, elements, steps)
    context = compare(expected, reported_findings(run.stdout, steps), seed, text, run)
    has_problem = any(line.startswith(("Step", "In the worst")) for line in expected)
    assert run.returncode == has_problem, context


def any_levels(levels, low, high):
    """Returns levels that are within these, across either end of them, or far from them."""
    size = random.randint(1, len(levels) + 2)
    start = random.choice([random.choice(levels) - 1, any_number(low, high)])
    start = max(low, min(start, high - size + 1))
    return range(start, start + size)


def any_armory(type_name, ranges):
    """Returns the strengths, some weapons that stay in the attack range, and some enemies."""
    (low, high), attacks = TYPES[type_name], ranges[0]
    room = min(len(attacks) - 1, 4)
    below = random.randint(0, room) if low < 0 else 0
    weapons = []
    for index, kind in enumerate(random.sample([None, "fire", "fire", "ice"], 4)):
        attack, strikes = random.randint(0, room) - below, random.choice([1, 1, 1, 2, 99])
        weapons.append(Weapon(f"W{index}", attack, strikes, kind, random.choice(weapons or [None])))

    enemies = []
    for index in range(7):
        hp = random.choice([1, 50, 9999, 2 ** 32 - 1])
        defense = random.choice([random.choice(ranges[1]), any_number(low, high)])
        against = {kind: random.randrange(2) for kind in ["fire", "ice"] if random.random() < 0.7}
        levels = random.choice([None, any_levels(ranges[2], low, high)])
        enemies.append(Enemy(f"E{index}", hp, defense, levels, random.randrange(2), against))
    for kind in ["fire", "ice"]:
        if not any(kind in enemy.against for enemy in enemies):
            enemies[0].against[kind] = enemies[0].element
    return attacks[below:below + len(attacks) - room], weapons, enemies


def armory_lines(strengths, weapons, enemies):
    yield f"range strength {strengths[0]}..{strengths[-1]}"
    for name, attack, strikes, kind, old in weapons:
        yield (f'weapon "{name}" attack {attack} strikes {strikes}'
               + (f" kind {kind}" if kind else "") + (f' from "{old.name}"' if old else ""))
    for name, hp, defense, levels, element, against in enemies:
        yield (f'enemy "{name}" hp {hp} defense {defense}'
               + (f" levels {levels[0]}..{levels[-1]}" if levels else "") + f" element e{element}"
               + "".join(f" against {kind} e{met}" for kind, met in against.items()))


def upgrade_lines(new, fights, result_at):
    old, found, fewer, more, losses = new.old, {name: Counter() for name in CLASSES}, 0, 0, []
    for enemy, strength, level in fights:
        places = [(strength + weapon.attack, enemy.defense, level, enemy.against.get(kind, enemy.element))
                  for weapon, kind in [(old, old.kind), (new, new.kind), (new, old.kind)]]
        old_strike, new_strike, unresisted = results = [result_at(at) for at in places]
        if old_strike.zero_step or new_strike.zero_step:
            found["unknown"][enemy.name] += 1
            continue

        before, after = old_strike.damage * old.strikes, new_strike.damage * new.strikes
        goes_wrong = any(result.overflow_step or result.zero_step for result in results)
        if after >= before:
            found["better" if after > before else "same"][enemy.name] += 1
        elif not goes_wrong and unresisted.damage * new.strikes >= before:
            found["resisted"][enemy.name] += 1
        elif old_strike.heals and new_strike.heals:
            found["resisted"][enemy.name] += 1
        else:
            found["worse"][enemy.name] += 1
            losses.append(Loss(before, after, enemy, strength, places))

        old_turns, new_turns = (-(-enemy.hp // turn) if turn > 0 else math.inf for turn in (before, after))
        fewer += new_turns < old_turns
        more += new_turns > old_turns

    counts = ", ".join(f"{each.total():,} {name}" for name, each in found.items() if each)
    yield f"{old.name} to {new.name}, {counted(len(fights), 'case')}: {counts}."
    yield f"Fewer turns in {fewer:,}, more in {more:,}."
    for opening, each in [("Resisted by", found["resisted"]), ("Worse against", found["worse"])]:
        if each:
            listed = ", ".join(f"{name} ({count:,})" for name, count in each.most_common(5))
            yield f"{opening} {listed}" + (f", and {len(each) - 5} more." if len(each) > 5 else ".")
    if losses:
        worst = max(losses, key=lambda loss: loss.before - loss.after)
        yield (f"In the worst, against {worst.enemy.name} at strength {worst.strength}, "
               f"a turn's damage goes from {worst.before} to {worst.after}:")
        for weapon, at in zip([old, new], worst.places):
            yield f"{weapon.name}, {counted(weapon.strikes, 'strike')}: {describe(at)}"


def outsider_lines(enemy, ranges, steps, result_at):
    own = [ranges[0], [enemy.defense], enemy.levels or ranges[2]]
    elements = sorted({enemy.element, *enemy.against.values()})
    results = {at: result_at(at) for at in itertools.product(*own, elements)}
    lines = list(fault_lines(results, steps))
    for axis in (0, 2):
        found = list(backward_lines(sweeps(results, axis), axis))
        if any(line.startswith("In the worst") for line in found):
            lines += found

    if not lines and enemy.defense in ranges[1]:
        return []
    levels = f", levels {enemy.levels[0]}..{enemy.levels[-1]}" if enemy.levels else ""
    return [f"{enemy.name}, at defense {enemy.defense}{levels}", *lines]


def outsider_sections(enemies, ranges, steps, result_at):
    found = {"DEFENSE": [], "LEVEL": []}
    for enemy in enemies:
        if enemy.defense not in ranges[1]:
            found["DEFENSE"] += outsider_lines(enemy, ranges, steps, result_at)
        elif any(level not in ranges[2] for level in enemy.levels or []):
            found["LEVEL"] += outsider_lines(enemy, ranges, steps, result_at)
    for stat, lines in found.items():
        if lines:
            yield from [f"ENEMIES OUTSIDE THE {stat} RANGE", *lines]


def check_weapons(draw, seed, sizes):
    random.seed(seed)
    type_name, ranges, elements, steps = draw(sizes)
    strengths, weapons, enemies = any_armory(type_name, ranges)
    faults = set()

    @functools.cache
    def result_at(at):
        result = work(type_name, elements, steps, at)
        for fault, what in FAULTS.items():
            if name := getattr(result, fault):
                faults.add(fault_opening(steps, name, what))
        return result

    fights = [(enemy, strength, level)
              for enemy in enemies for strength in strengths for level in enemy.levels or ranges[2]]
    expected = [*outsider_sections(enemies, ranges, steps, result_at), "WEAPON UPGRADES"]
    expected += [line for new in weapons[1:] for line in upgrade_lines(new, fights, result_at)]
    text, run = run_audit(type_name, ranges, elements, steps, armory_lines(strengths, weapons, enemies))
    sections = [each for each in run.stdout.split("\n\n") if each.startswith(("ENEMIES", "WEAPON"))]
    without_totals = re.sub(r"(, at defense [^:]*):.*", r"\1", "\n".join(sections))
    context = compare(expected, reported_findings(without_totals, steps), seed, text, run)
    assert all(fault in run.stdout for fault in faults), context
    assert run.returncode == ("Step `" in run.stdout or "In the worst" in run.stdout), context
    if worse := sum(line.startswith("Worse against") for line in expected):
        assert run.stdout.endswith(f" {counted(worse, 'worse weapon upgrade')}.\n"), context


def weapon_cases():
    # The first few have several blocks along the strength, the level or both.
    for seed, sizes in enumerate([[70, 40, 34], [140, 35, 2]] * 8 + [[5, 9, 17], [1, 2, 8]] * 150):
        yield game_formula if seed % 4 < 2 else any_formula, seed, sizes
    for seed, sizes in enumerate([[140, 35, 2]] * 3 + [[5, 9, 17]] * 40):
        yield healing_formula, seed, sizes


def cases():
    # These have several blocks along each axis, or enough along one to be shared among the cores.
    for seed, sizes in enumerate([[70, 40, 34], [4100, 9, 2], [300, 70, 2], [1000, 4, 3]] * 3):
        yield game_formula if seed < 8 else any_formula, seed, sizes

    # These fill a block's words, and cross from one block to the next.
    for seed, sizes in enumerate([[126, 3, 2], [64, 33, 2], [20, 19, 18]] * 6):
        yield any_formula, seed, sizes
    for seed, sizes in enumerate([[400, 3, 2], [130, 35, 2]] * 10):
        yield game_formula, seed, sizes

    for seed, sizes in enumerate([[70, 40, 34], [4100, 9, 2]] + [[130, 35, 2], [5, 9, 17]] * 20):
        yield healing_formula, seed, sizes

    for seed in range(int(os.environ.get("FORMULAS", 300))):
        yield any_formula, seed, [5, 9, 17]


if __name__ == "__main__":
    with multiprocessing.Pool(4) as pool:
        pool.starmap(check_one, cases(), chunksize=1)
        pool.starmap(check_weapons, weapon_cases(), chunksize=1)
