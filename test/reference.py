#!/usr/bin/env python3
"""Compares the built program's report with textbook formulas, worked in exact fractions."""
import itertools, math, os, random, re, statistics, subprocess
from fractions import Fraction


def passing_bablok(points):
    slopes = sorted(
        (y2 - y1) / (x2 - x1) if x1 != x2 else math.copysign(math.inf, y2 - y1)
        for (x1, y1), (x2, y2) in itertools.combinations(points, 2)
        if y2 - y1 != x1 - x2
    )
    shift = sum(slope < -1 for slope in slopes)
    b = (slopes[(len(slopes) - 1) // 2 + shift] + slopes[len(slopes) // 2 + shift]) / 2
    return statistics.median(y - b * x for x, y in points), b


def deming(points, ratio, weighted):
    """Linnet's formulas, which have a square root, and so use floats."""
    points = [(float(x), float(y)) for x, y in points]
    weights = [1] * len(points)
    for _ in range(30 if weighted else 1):
        total = lambda f: sum(w * f(x, y) for w, (x, y) in zip(weights, points))
        mx, my = total(lambda x, y: x) / sum(weights), total(lambda x, y: y) / sum(weights)
        u, q = total(lambda x, y: (x - mx) ** 2), total(lambda x, y: (y - my) ** 2)
        p = total(lambda x, y: (x - mx) * (y - my))
        b = (ratio * q - u + math.sqrt((u - ratio * q) ** 2 + 4 * ratio * p * p)) / (2 * ratio * p)
        a = my - b * mx
        true_xs = [x + ratio * b * (y - a - b * x) / (1 + ratio * b * b) for x, y in points]
        weights = [((x + ratio * (a + b * x)) / (1 + ratio)) ** -2 for x in true_xs]
    return a, b


def deming_bias(points, ratio, weighted, level):
    def bias(some):
        a, b = deming(some, ratio, weighted)
        return a + (b - 1) * level

    n, whole = len(points), bias(points)
    pseudo = [n * whole - (n - 1) * bias(points[:i] + points[i + 1:]) for i in range(n)]
    margin = {10: 2.228139, 30: 2.042272}[n - 2] * statistics.stdev(pseudo) / math.sqrt(n)
    return whole, whole - margin, whole + margin


def student_tail(t, freedom):
    """Integrates the density from 0 to t."""
    scale = math.gamma((freedom + 1) / 2) / math.gamma(freedom / 2) / math.sqrt(freedom * math.pi)
    middles = (t * (i + 0.5) / 4000 for i in range(4000))
    return 0.5 - scale * t / 4000 * sum((1 + x * x / freedom) ** (-(freedom + 1) / 2) for x in middles)


def scatter_p(levels, residuals):
    ranks = lambda values: [sum((o < v) + (o <= v) for o in values) for v in values]
    r = statistics.correlation(ranks(levels), ranks([abs(each) for each in residuals]))
    return student_tail(r * math.sqrt((len(levels) - 2) / (1 - r * r)), len(levels) - 2)


def cusum_p(points, a, b, steps):
    off = [
        (x + b * y, y > a + b * x)
        for (x, y), step in zip(points, steps, strict=True)
        if abs(y - a - b * x) >= step * 3 / 2
    ]
    above = sum(is_above for _, is_above in off)
    below = len(off) - above
    if not above or not below:
        return 1
    sums = (sum(below if is_above else -above for at, is_above in off if at <= end) for end, _ in off)
    x = max(map(abs, sums)) / math.sqrt(above * below * len(off))
    return 2 * sum((-1) ** (k - 1) * math.exp(-2 * (k * x) ** 2) for k in range(1, 1000)) if x else 1


def quadratic_p(levels, residuals, weighted):
    """Solves the normal equations, and takes the HC3 standard error."""
    dot = lambda a, b: sum(x * y for x, y in zip(a, b))
    rows = [[x**k / (x if weighted else 1) for k in range(3)] for x in levels]
    ys = [r / (x if weighted else 1) for x, r in zip(levels, residuals)]
    m = [[sum(row[i] * row[j] for row in rows) for j in range(3)] for i in range(3)]
    cofactors = [
        [m[i - 2][j - 2] * m[i - 1][j - 1] - m[i - 2][j - 1] * m[i - 1][j - 2] for j in range(3)]
        for i in range(3)
    ]
    pulls = [[dot(line, row) / dot(m[0], cofactors[0]) for line in cofactors] for row in rows]
    beta = [sum(pull[k] * y for pull, y in zip(pulls, ys)) for k in range(3)]
    variance = sum(
        float(pull[2] * (y - dot(row, beta)) / (1 - dot(row, pull))) ** 2
        for row, pull, y in zip(rows, pulls, ys)
    )
    return 2 * student_tail(abs(beta[2]) / math.sqrt(variance), len(levels) - 3)


def expect(report, pattern, values, tolerance):
    shown = re.search(pattern, report)
    assert shown, f"{pattern}: expected {values}\n{report}"
    for text, value in zip(shown.groups(), values, strict=True):
        assert abs(float(text) - value) <= tolerance, f"{pattern}: expected {values}\n{report}"


def measure(rng, name, truth, deviation, slope, repeats, places, shift=0):
    """Returns one material's rows, its pair of exact means, and the step that they move by."""
    olds = [f"{rng.gauss(truth, deviation):.{places}f}" for _ in range(repeats)]
    news = [f"{rng.gauss(shift + slope * truth, deviation):.{places}f}" for _ in range(repeats)]
    rows = [f"{name},{old},{new}\n" for old, new in zip(olds, news)]
    shares = max(repeats // math.gcd(*map(side.count, side)) for side in (olds, news))
    means = tuple(statistics.mean(map(Fraction, side)) for side in (olds, news))
    return rows, means, Fraction(1, 10**places * shares)


def run(rows, *options):
    command = [os.environ["PROGRAM"], "-", *options]
    text = "material,old,new\n" + "".join(rows)
    return subprocess.run(command, input=text, text=True, capture_output=True).stdout


weightings_seen = set()
for seed in range(24):
    rng = random.Random(seed)
    ratio = rng.choice([0.25, 1, 3])
    rows, points, steps = [], [], []
    for name in range(rng.choice([12, 32])):
        truth = rng.uniform(2, 20)
        deviation = 0.04 * truth if seed % 2 else 0.2
        own_rows, point, step = measure(rng, name, truth, deviation, 1.05, rng.randint(1, 3), places=1)
        rows += own_rows
        points.append(point)
        steps.append(step)
    rows += ["0,<1,>30\n", "high,25,>30\n"]

    reports = set()
    for _ in range(2):
        rng.shuffle(rows)
        report = run(rows, "-l", "10:0.5", "--error-ratio", str(ratio))
        reports.add(re.sub(r"  Material .*\n", "", report))  # These follow the file's order.
    assert len(reports) == 1, f"the order of the rows changed the report: {reports}"

    a, b = passing_bablok(points)
    expect(report, r"Passing-Bablok +(\S+) +\S+ to \S+ +(\S+)", (a, b), 0.000051)
    expect(report, r"0\.5 +Passing-Bablok +(\S+)", (a + (b - 1) * 10,), 0.00051)

    levels, residuals = [(x + y) / 2 for x, y in points], [y - a - b * x for x, y in points]
    p = scatter_p(levels, residuals)
    weighted = p < 0.05
    weightings_seen.add(weighted)
    expect(report, r"Scatter.* p [=<] (\S+)", (p,), 0.001)
    expect(report, r"cusum.* p [=<] (\S+)", (cusum_p(points, a, b, steps),), 0.001)
    expect(report, r"quadratic.* p [=<] (\S+)", (quadratic_p(levels, residuals, weighted),), 0.001)
    expect(report, r"Deming +(\S+) +\S+ to \S+ +(\S+)", deming(points, ratio, weighted), 0.000051)
    bias = deming_bias(points, ratio, weighted, 10)
    expect(report, r"\n {9,}Deming +(\S+) +(\S+) to (\S+)", bias, 0.00101)

assert weightings_seen == {False, True}

# Narrow ranges are full of ties, which floats must not split, even where the means are thirds.
for seed in range(600):
    rng = random.Random(seed)
    low, high, deviation, places = rng.choice([(130, 150, 1, 0), (8, 12, 0.15, 1), (0.8, 1.3, 0.02, 2)])
    repeats = rng.choice([1, 2, 3, 3])
    rows, points, steps = [], [], []
    for name in range(rng.choice([12, 32])):
        own_rows, point, step = measure(rng, name, rng.uniform(low, high), deviation, 1, repeats, places)
        rows += own_rows
        points.append(point)
        steps.append(step)

    report = run(rows, "-l", "10:0.5")
    a, b = passing_bablok(points)
    p = scatter_p([(x + y) / 2 for x, y in points], [y - a - b * x for x, y in points])
    expect(report, r"Scatter.* p [=<] (\S+)", (p,), 0.001)
    expect(report, r"cusum.* p [=<] (\S+)", (cusum_p(points, a, b, steps),), 0.001)

# The cusum allows for the rounding, and for nothing else: not for how far apart the materials are,
# how far apart the analyzers are, or how many of the other materials were run again.
for seed in range(200):
    rng = random.Random(seed)
    places, spacing = rng.choice([0, 1, 2]), rng.choice([0.5, 5, 250])
    shift, bend, share_repeated = rng.choice([0, 100]), rng.choice([0, 5]), rng.choice([0, 0.1, 1])
    digit, rows, points, steps = 10**-places, [], [], []
    for name in range(40):
        repeats = rng.randint(2, 3) if rng.random() < share_repeated else 1
        truth, bias = (200 + spacing * name) * digit, (shift + bend * math.sin(name / 6)) * digit
        own_rows, point, step = measure(rng, name, truth, digit, 1, repeats, places, bias)
        rows += own_rows
        points.append(point)
        steps.append(step)

    p = cusum_p(points, *passing_bablok(points), steps)
    expect(run(rows, "-l", "10:0.5"), r"cusum.* p [=<] (\S+)", (p,), 0.001)


def outliers(points, rounding):
    """Returns the outliers' positions, and the limits on which a pair sat that met the other two."""
    a, b = passing_bablok(points)
    distances = [abs(y - a - b * x) for x, y in points]
    shares = [d / max(abs(x), abs(y)) if x or y else 0 for d, (x, y) in zip(distances, points)]
    limits = (6 * statistics.median(distances), 6 * statistics.median(shares), 3 * rounding)
    margins = [(d - limits[0], s - limits[1], d - limits[2]) for d, s in zip(distances, shares)]
    edges = {each.index(0) for each in margins if sorted(each)[0] == 0 < sorted(each)[1]}
    return [at for at, each in enumerate(margins) if min(each) > 0], edges


# Small errors in whole digits often put a pair exactly on a limit, which floats must not move.
edges_seen = set()
for seed in range(600):
    rng = random.Random(seed)
    places, start, slope = rng.choice([0, 1, 3]), rng.choice([-30, 0, 1000]), rng.choice([1, 1, 2])
    spread, repeats = rng.choice([0, 1, 1]), rng.choice([1, 1, 3])
    rows, points = [], []
    for name in range(rng.choice([9, 10, 15, 30])):
        old = start + (name if name < 2 else rng.randrange(60))  # So the rounding is one digit.
        error = rng.randint(-9, 9) if rng.random() < 0.25 else rng.randint(-spread, spread)
        news = [slope * old + error + (at > 0) * rng.randint(0, 1) for at in range(repeats)]
        rows += [f"{name},{old}e-{places},{new}e-{places}\n" for new in news]
        points.append((Fraction(old, 10**places), Fraction(sum(news), repeats * 10**places)))

    found, edges = outliers(points, Fraction(1, 10**places)) if len(points) >= 10 else ([], set())
    edges_seen |= edges
    report = run(rows, "-l", "10:0.5")
    expected = [f"{at}: old {float(points[at][0]):g}, new {float(points[at][1]):g}" for at in found]
    assert re.findall(r"  Material (.*)", report) == expected, f"{seed}: expected {expected}\n{report}"

assert edges_seen >= {0, 2}  # The limit on shares has its own test in src/outliers.tests.


def rounding_of(readings):
    values = sorted(set(readings))
    denominator = math.lcm(*(value.denominator for value in values))
    digit = Fraction(math.gcd(*(int(value * denominator) for value in values)), denominator)
    gaps = [high - low for low, high in zip(values, values[1:])]
    return min(gaps) if 2 * sum(gap <= min(gaps) + digit for gap in gaps) > len(gaps) else digit


# However large a stray reading is, the checks and the rounding are those of exact fractions. Evenly
# spaced materials often put the stray at the mean of the others, where Deming's line is steepest.
for seed in range(600):
    rng = random.Random(seed)
    count, places = rng.choice([21, 32]), rng.choice([0, 1, 2])
    spacing, jitter = rng.choice([(1, 0), (3.229, 0), (5, 0), (14, 6)])
    spread, bend = rng.choice([(0, 0), (1, 0), (5, 0), (2, 12)])
    cells = []
    for at in range(count):
        old = round(spacing * (20 + at)) + 2 * rng.randint(0, jitter)
        new = old + 3 + rng.randint(-spread, spread) - round(bend * (2 * at / count - 1) ** 2)
        cells.append([f"{old}e-{places}", f"{new}e-{places}"])
    level = cells[count // 2][0]
    stray = [rng.choice(cells + [[level]] * count)[0]] * 2
    stray[rng.randrange(2)] = f"{rng.choice([1, 1, -1]) * 4006381333931}e{rng.randint(-6, 17)}"
    cells.append(stray)

    points = [tuple(map(Fraction, each)) for each in cells]
    rounding = rounding_of(sum(points, ()))
    report = run([f"{at},{old},{new}\n" for at, (old, new) in enumerate(cells)], "-l", f"{level}:0.1")
    a, b = passing_bablok(points)
    p = scatter_p([(x + y) / 2 for x, y in points], [y - a - b * x for x, y in points])
    expect(report, r"Scatter.* p [=<] (\S+)", (p,), 0.001)
    expect(report, r"cusum.* p [=<] (\S+)", (cusum_p(points, a, b, [rounding] * len(points)),), 0.001)
    if max(map(abs, points[-1])) > 1e12:
        assert re.search(r"quadratic term +can't tell", report), report
    if not spread:
        expect(report, r"0\.1 +Passing-Bablok +\S+ +(\S+) to (\S+)", (a - rounding / 2, a + rounding / 2), 0.001)
