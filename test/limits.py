#!/usr/bin/env python3
"""Compares the vector code with the plain code, as they're built, on fields at each size limit.

The proofs say nothing of a call that panics, and these are the fields that fill every buffer. Each
is listed twice, since a name of over 255 bytes sends even a small field to the plain code.
"""
import os, random, subprocess

SIDE = 261  # It's odd, so each row of a map ends with padding.
LONG = "-" * 256
COMMANDS = [
    "sequences --share 90", "divided --part 1", "returns --interval 16", "returns --interval 3 --min-cells 99",
    "plantings --share 90 --part 1", "plantings --interval 16 --crop c2=2",
    "plantings --part 2 --interval 16 --ignore c2 --ignore c15",
]
rng = random.Random(1)


def even(row, column, year): return 1 + year % 3
def noisy(row, column, year): return rng.randrange(16)
def specked(row, column, year): return 1 if rng.random() < 0.99 else rng.randrange(16)
def halves(row, column, year): return 1 + (year == 15 and (row + column) % SIDE > 100)
def cloudy(row, column, year): return 0 if (row + 3 * year) % 50 < year else 1 + year % 2
def combs(row, column, year): return 1 + (row == SIDE - 1 or (row > 7 and column % 2))
def all_but_nine(row, column, year): return 2 if (row * SIDE + column) % 9 == 0 else 1


def boundaries():
    """Yields boxes and triangles that end at the map's last row and column."""
    for rows in 1, 254, 255, 256:
        for columns in 1, 32, 33, 63, 64, 65, 255, 256:
            left, right, top = SIDE - columns, SIDE, rows
            yield f"{left} {top},{right} {top},{right} 0,{left} 0,{left} {top}"
            yield f"{left} {top},{right} 0,{left} 0,{left} {top}"


def write_study(study, code_at):
    os.makedirs(f"{study}/maps")
    sheets = {
        "grid": ["columns,rows,left,top,cell_size", f"{SIDE},{SIDE},0,{SIDE},1"],
        "crops": ["code,crop"] + [f"{code},c{code}" for code in range(1, 16)],
        "legends": ["year,code,crop"]
        + [f"{2010 + y},{code},{f'c{code}' if code else '?'}" for y in range(16) for code in range(16)],
        "fields": ["field,boundary"]
        + [f'{mark}f{n},"POLYGON (({ring}))"' for mark in ("", LONG) for n, ring in enumerate(boundaries())],
    }
    for name, lines in sheets.items():
        with open(f"{study}/{name}.csv", "w") as out: out.writelines(f"{line}\n" for line in lines)
    for y in range(16):
        with open(f"{study}/maps/{2010 + y}.map", "wb") as out:
            for row in range(SIDE):
                out.write(bytes.fromhex("".join(f"{code_at(row, c, y):x}" for c in range(SIDE)) + "f"))


verdicts, has_rows = set(), set()
for code_at in even, noisy, specked, halves, cloudy, combs, all_but_nine:
    study = code_at.__name__
    write_study(study, code_at)
    for command in COMMANDS:
        printed = subprocess.run([os.environ["PROGRAM"], *command.split(), study], stdout=subprocess.PIPE, check=True)
        rows = printed.stdout.decode().splitlines()[1:]
        quick = [row for row in rows if not row.startswith(LONG)]
        plain = [row[len(LONG):] for row in rows if row.startswith(LONG)]
        assert quick == plain, (study, command, sorted(set(quick) ^ set(plain))[:4])
        if quick: has_rows.add(command)
        if command.startswith("sequences"): verdicts |= {row.split(",")[2] for row in quick}

assert len(has_rows) == len(COMMANDS) and verdicts >= {"agreed", "divided", "mixed"}, (has_rows, verdicts)
