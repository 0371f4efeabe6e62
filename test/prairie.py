#!/usr/bin/env python3
"""Runs every command on a large study, and compares all that it writes with a plain version.

The study is copies of one random tile, with noise, clouds, divided fields and a missing year. The
plain version only has to judge the tile. TILES=ACROSSxDOWN sets the size: 93x70 is about the
Canadian prairies at 30 m, and needs 20 GB of disk.
"""
import os, random, struct, subprocess, time
from collections import Counter, defaultdict

ACROSS, DOWN = map(int, os.environ.get("TILES", "12x6").split("x"))
PITCH, PER_TILE = 27, 16  # A field is 26 cells square, and has a road on two sides.
TILE = PITCH * PER_TILE
YEARS, MISSING = range(2010, 2026), 2017
NAMES = ["?"] + [f"crop{code}" for code in range(1, 16)]
SHARE, PART, INTERVAL, MIN_CELLS = 80, 10, 3, 3
rng = random.Random(1)

corners = [(PITCH * (n // PER_TILE), PITCH * (n % PER_TILE)) for n in range(PER_TILE**2)]
def cells_at(top, left): return [(top + n // 26, left + n % 26) for n in range(26 * 26)]

# truth[row][column] lists a cell's code in each year.
truth = [[[0 if year == MISSING else 15 for year in YEARS] for _ in range(TILE)] for _ in range(TILE)]
for top, left in corners:
    noise = rng.choice([0, 0.002, 0.01, 0.02])
    split, split_from = rng.randrange(26), rng.randrange(16) if rng.random() < 0.2 else 16
    for y, year in enumerate(YEARS):
        west, east = rng.randrange(1, 9), rng.randrange(1, 9)
        cloud = 52 if year == MISSING else rng.randrange(60) if rng.random() < 0.15 else 0
        for row, column in cells_at(top, left):
            code = east if y >= split_from and column - left >= split else west
            if rng.random() < noise: code = rng.randrange(1, 16)
            truth[row][column][y] = 0 if row - top + column - left < cloud else code


def write_study():
    os.makedirs("study/maps")
    with open("study/grid.csv", "w") as out:
        out.write(f"columns,rows,left,top,cell_size\n{ACROSS * TILE},{DOWN * TILE},0,0,30\n")
    with open("study/crops.csv", "w") as out:
        out.write("code,crop\n" + "".join(f"{code},{NAMES[code]}\n" for code in range(1, 16)))
    with open("study/legends.csv", "w") as legends:
        legends.write("year,code,crop\n")
        for y, year in enumerate(YEARS):
            if year == MISSING: continue
            own = rng.sample(range(16), 16)
            legends.writelines(f"{year},{own[code]},{NAMES[code]}\n" for code in range(16))
            band = b"".join(
                bytes.fromhex("".join(f"{own[cell[y]]:x}" for cell in row)) * ACROSS for row in truth
            )
            with open(f"study/maps/{year}.map", "wb") as out: out.writelines([band] * DOWN)
    with open("study/fields.csv", "w") as out:
        out.write("field,boundary\n")
        for name, n, down, across in fields():
            x, y = 30 * (across + corners[n][1]), -30 * (down + corners[n][0])
            ring = f"{x} {y},{x + 780} {y},{x + 780} {y - 780},{x} {y - 780},{x} {y}"
            out.write(f'{name},"POLYGON (({ring}))"\n')


def fields():
    for tile in range(ACROSS * DOWN):
        for n in range(len(corners)):
            yield f"t{tile}f{n}", n, TILE * (tile // ACROSS), TILE * (tile % ACROSS)


def large_patches(cells, y):
    left, found = {cell for cell in cells if truth[cell[0]][cell[1]][y]}, []
    for start in cells:
        if start not in left: continue
        left.remove(start)
        crop, patch = truth[start[0]][start[1]][y], [start]
        for r, c in patch:
            for near in (r - 1, c), (r + 1, c), (r, c - 1), (r, c + 1):
                if near in left and truth[near[0]][near[1]][y] == crop:
                    left.remove(near)
                    patch.append(near)
        if len(patch) > 1 and 100 * len(patch) >= PART * len(cells): found.append((crop, patch))
    return found


def plain_parts(cells, y):
    parts = [(f"{YEARS[y]},{NAMES[crop]}", patch) for crop, patch in large_patches(cells, y)]
    seen = sum(truth[row][column][y] != 0 for row, column in cells)
    covered = sum(len(patch) for _, patch in parts)
    return parts if len(dict(parts)) > 1 and 100 * covered >= SHARE * seen else []


def plain_verdict(cells):
    """Returns the field's row in sequences, and its parts. No field here needs doubt.stet's search."""
    histories = [truth[row][column] for row, column in cells]
    counts = [Counter(history[y] for history in histories) for y in range(16)]
    usual = [max(range(1, 16), key=count.__getitem__) for count in counts]
    undisputed = [h for h in histories if all(h[y] in (0, usual[y]) for y in range(16))]
    if 100 * len(undisputed) < SHARE * len(cells):
        parts = [part for y in range(16) for part in plain_parts(cells, y)]
        return ("divided" if parts else "mixed") + "," * 17, parts
    named = sorted(range(16), key=lambda y: -counts[y][0])
    while named:
        agreeing = sum(all(h[y] for y in named) for h in undisputed)
        if 100 * agreeing >= SHARE * len(cells):
            crops = [NAMES[usual[y] if y in named else 0] for y in range(16)]
            return f"agreed,{agreeing}," + ",".join(crops), []
        named.pop(0)
    return "cloudy" + "," * 17, []


def plain_returns(cells):
    found = defaultdict(list)
    for row, column in cells:
        history = truth[row][column]
        for again, crop in enumerate(history):
            earlier = [y for y in range(again) if history[y] == crop]
            if crop and earlier and again - earlier[-1] < INTERVAL:
                found[again, earlier[-1], crop].append((row, column))
    return [
        (f"{NAMES[crop]},{YEARS[before]},{YEARS[again]}", place)
        for (again, before, crop), place in sorted(found.items()) if len(place) >= MIN_CELLS
    ]


def plain_plantings(boundary, ignored=()):
    """Yields each of the field's rows, without its name."""
    seen = defaultdict(set)  # By year and code.
    for row, column in boundary:
        for y, code in enumerate([0] * INTERVAL + truth[row][column], -INTERVAL):
            if code not in ignored: seen[y, code].add((row, column))

    planted = defaultdict(list)
    for y, year in enumerate(YEARS):
        cells = [(row, column) for row, column in boundary if truth[row][column][y] not in ignored]
        if 100 * len(cells) < PART * len(boundary):
            yield f"{year},empty,?,,{len(cells)},,,"
            continue
        def has(some, percent, gone=()): return 100 * len(some) >= percent * (len(cells) - len(gone))
        is_seen = 100 * (len(cells) - len(seen[y, 0])) >= PART * len(boundary)
        whole = [crop for crop in range(1, 16) if is_seen and has(seen[y, crop], SHARE)]
        patches = dict(large_patches(cells, y) if is_seen else [])
        planted[y] = sorted({*whole, *patches}, key=lambda crop: (-len(seen[y, crop]), crop))
        if whole: verdict = "patch"
        elif any(has(seen[y, crop] | seen[y, 0], SHARE) for crop in range(1, 16)): verdict = "cloudy"
        else: verdict = "divided" if is_seen and plain_parts(cells, y) else "mixed"
        if not planted[y]: yield f"{year},{verdict},?,,{len(cells)},,,"
        for crop in planted[y]:
            now, earlier = seen[y, crop], range(y - INTERVAL + 1, y)
            repeats = {b: now & seen[b, crop] for b in earlier if crop in planted[b] and has(now & seen[b, crop], PART)}
            possible = (now | seen[y, 0]) & set().union(*(seen[b, crop] | seen[b, 0] for b in earlier))
            could = 2 * len(possible) > len(now) or has(possible, PART, gone=seen[y, 0] - possible if ignored else ())
            if repeats: too_soon = f"yes,{YEARS[max(repeats)]},{len(set().union(*repeats.values()))}"
            else: too_soon = "?,," if could else "no,,"
            yield f"{year},{'whole' if crop in whole else verdict},{NAMES[crop]},{len(now)},{len(cells)},{too_soon}"


def place_rows(places):
    def box(cells):
        rows, columns = zip(*cells)
        return len(cells), min(rows), max(rows), min(columns), max(columns)
    boxes = [[(label, *box(cells)) for label, cells in field] for field in places]
    for name, n, down, across in fields():
        for label, size, top, bottom, left, right in boxes[n]:
            yield f"{name},{label},{size},{down + top},{down + bottom},{across + left},{across + right}\n"


def run(command):
    start = time.monotonic()
    with open("printed", "wb") as out:
        subprocess.run([os.environ["PROGRAM"], *command.split()], stdout=out, check=True)
    print(f"{command}: {time.monotonic() - start:.2f} s", flush=True)


def expect_report(command, rows):
    run(command)
    with open("printed") as printed:
        next(printed)
        for got, expected in zip(printed, rows, strict=True): assert got == expected, (got, expected)


write_study()
verdicts = [plain_verdict(cells_at(*corner)) for corner in corners]
assert {row.split(",")[0] for row, _ in verdicts} >= {"agreed", "divided", "mixed"}
expect_report("sequences study", (f"{name},676,{verdicts[n][0]}\n" for name, n, _, _ in fields()))
expect_report("divided study", place_rows([parts for _, parts in verdicts]))
expect_report(
    f"returns study --interval {INTERVAL} --min-cells {MIN_CELLS}",
    place_rows([plain_returns(cells_at(*corner)) for corner in corners]),
)

plantings = [list(plain_plantings(cells_at(*corner))) for corner in corners]
assert {row.split(",")[1] for rows in plantings for row in rows} >= {"whole", "patch", "cloudy", "divided"}
assert {row.split(",")[5] for rows in plantings for row in rows} == {"yes", "no", "?", ""}
expect_report(
    f"plantings study --interval {INTERVAL}",
    (f"{name},{row}\n" for name, n, _, _ in fields() for row in plantings[n]),
)

plantings = [list(plain_plantings(cells_at(*corner), ignored=(3, 7))) for corner in corners]
assert {row.split(",")[1] for rows in plantings for row in rows} >= {"empty", "whole", "cloudy", "divided"}
expect_report(
    f"plantings study --interval {INTERVAL} --ignore crop3 --ignore crop7",
    (f"{name},{row}\n" for name, n, _, _ in fields() for row in plantings[n]),
)

run("weave study --out histories")
words = [[sum(code << 4 * y for y, code in enumerate(cell)) for cell in row] for row in truth]
band = b"".join(struct.pack(f"<{TILE}Q", *row) * ACROSS for row in words)
with open("histories", "rb") as saved:
    assert all(saved.read(len(band)) == band for _ in range(DOWN)) and not saved.read(1)
