#!/usr/bin/env python3
"""Times every command on a province's study, with noisy maps and then with clean ones.

    PROGRAM=tmp/weaver slow/province.py FOLDER

The studies are kept in FOLDER, which needs 12 GB. Their maps are copies of one random tile, with
clouds of their own. If OTHER names a second build, it's timed too, and has to write the same bytes.
"""
import filecmp, math, os, random, subprocess, sys, time

PITCH, SIDE, PER_TILE, TILES = 27, 26, 40, 20  # 640,000 fields, with roads between them.
TILE = PITCH * PER_TILE
CELLS = TILE * TILES
YEARS = range(2010, 2026)
NAMES = "? wheat canola barley oats peas lentils flax soybeans corn durum mustard fallow road".split()
CROPS, ROAD = range(1, 13), 13
LEFT, TOP = 200_000, 6_100_000
COMMANDS = [
    "sequences", "divided", "returns --interval 3 --min-cells 30", "returns --interval 3", "weave",
    "plantings", "plantings --interval 3", "plantings --interval 16",
    "plantings --interval 16 --ignore fallow --ignore road",
]


def tile_rows(rng, plans, year, inner_error, edge_error):
    rows = [bytearray([ROAD] * TILE) for _ in range(TILE)]
    for n, (rotation, split_years, split_at) in enumerate(plans):
        crop = rotation[year % len(rotation)]
        east = rng.choice([other for other in CROPS if other != crop]) if year in split_years else crop
        for row in range(SIDE):
            for column in range(SIDE):
                code = east if column >= split_at else crop
                is_edge = row in (0, SIDE - 1) or column in (0, SIDE - 1)
                if rng.random() < (edge_error if is_edge else inner_error):
                    code = rng.choice([other for other in CROPS if other != code])
                rows[PITCH * (n // PER_TILE) + row][PITCH * (n % PER_TILE) + column] = code
    return rows


def write_map(path, rng, rows, own, is_cloudy):
    clouds = [[] for _ in range(CELLS)]
    for _ in range(1900 if is_cloudy else 0):
        x, y, radius = rng.randrange(CELLS), rng.randrange(CELLS), rng.randrange(10, 100)
        for row in range(max(y - radius, 0), min(y + radius, CELLS)):
            reach = math.isqrt(radius**2 - (row - y) ** 2)
            clouds[row].append((max(x - reach, 0), min(x + reach, CELLS)))
    digits = "".join(f"{code:x}" for code in own).encode().ljust(256)
    with open(path, "wb", buffering=1 << 24) as out:
        for row in range(CELLS):
            cells = rows[row % TILE] * TILES
            for start, end in clouds[row]: cells[start:end] = bytes(end - start)
            out.write(bytes.fromhex(cells.translate(digits).decode()))


def boundary(rng, top, left):
    steps = rng.randrange(5, 8)
    along = [SIDE * step / steps for step in range(steps)]
    ring = [(a, 0) for a in along] + [(SIDE, a) for a in along]
    ring += [(SIDE - x, SIDE - y) for x, y in ring]
    ring = [(left + x + rng.uniform(-0.6, 0.6), top + y + rng.uniform(-0.6, 0.6)) for x, y in ring]
    return ", ".join(f"{LEFT + 30 * max(x, 0):.2f} {TOP - 30 * max(y, 0):.2f}" for x, y in ring + ring[:1])


def write_study(study, inner_error, edge_error):
    rng = random.Random(1)
    os.makedirs(f"{study}/maps")
    with open(f"{study}/grid.csv", "w") as out:
        out.write(f"columns,rows,left,top,cell_size\n{CELLS},{CELLS},{LEFT},{TOP},30\n")
    with open(f"{study}/crops.csv", "w") as out:
        out.write("code,crop\n" + "".join(f"{code},{NAMES[code]}\n" for code in range(1, len(NAMES))))
    with open(f"{study}/fields.csv", "w") as out:
        out.write("field,boundary\n")
        for n in range((PER_TILE * TILES) ** 2):
            down, across = divmod(n, PER_TILE * TILES)
            out.write(f'F-{n:06},"POLYGON (({boundary(rng, PITCH * down, PITCH * across)}))"\n')
    plans = [
        (rng.sample(CROPS, rng.randrange(2, 5)), rng.sample(YEARS, 2 * (rng.random() < 0.1)), rng.randrange(6, 20))
        for _ in range(PER_TILE**2)
    ]
    with open(f"{study}/legends.csv", "w") as legends:
        legends.write("year,code,crop\n")
        for year in YEARS:
            own = rng.sample(range(16), len(NAMES))
            legends.writelines(f"{year},{code},{name}\n" for code, name in zip(own, NAMES))
            rows = tile_rows(rng, plans, year, inner_error, edge_error)
            write_map(f"{study}/maps/{year}.map", rng, rows, own, year % 2)


def timed(program, command, study, output):
    """Returns the best time of three, and the peak memory."""
    args = [program, *command.split(), study] + (["--out", output] if command == "weave" else [])
    times = []
    for _ in range(3):
        if os.path.exists(output): os.remove(output)
        with open(os.devnull if command == "weave" else output, "wb") as out:
            start = time.monotonic()
            ended = subprocess.run(["time", "-f", "%M", *args], stdout=out, stderr=subprocess.PIPE, check=True)
            times.append(time.monotonic() - start)
    return f"{min(times):6.2f} s {int(ended.stderr) // 1000:5} MB"


folder = sys.argv[1]
programs = [os.environ[name] for name in ("PROGRAM", "OTHER") if name in os.environ]
for name, errors in ("noisy", (0.03, 0.2)), ("clean", (0.005, 0.005)):
    if not os.path.exists(f"{folder}/{name}"): write_study(f"{folder}/{name}", *errors)
    for command in COMMANDS:
        outputs = [f"{folder}/output{n}" for n in range(len(programs))]
        results = [timed(program, command, f"{folder}/{name}", out) for program, out in zip(programs, outputs)]
        print(f"{name} {command:36}", *results, flush=True)
        assert all(filecmp.cmp(outputs[0], other, shallow=False) for other in outputs[1:]), "they differ"
        for output in outputs: os.remove(output)
