#!/usr/bin/env python3
"""Writes three models of one building, and times the built program, $PROGRAM, as it joins them,
as they are and with each one moved onto a survey grid, and both ways again with one decimal.

An argument sets how many entities each model has. The default makes about 700 MB of each.
"""
import multiprocessing
import os
import random
import subprocess
import sys
import time
from decimal import Decimal

SCHEMA = """shared FLOOR(name, height: z)
shared MATERIAL(name, density)
shared PROFILE(name, material, width: length, depth: length)
POINT(x: x, y: y, z: z)
DIRECTION(x, y, z)
PLACEMENT(origin, axis, parent)
MESH(vertices: points, faces, is_closed)
WALL(id, name, floor, material, placement, shape, height: length, thickness: length)
PIPE(id, name, floor, profile, diameter: length, placement, run: length)
SOCKET(id, name, floor, placement, volts)
PROPERTY(name, value, unit)
PROPERTY_SET(id, name, properties)
CONNECTION(id, description, source, target, kind)
"""
FLOORS, MATERIALS, PROFILES = 40, 760, 1500
SHARED = FLOORS + MATERIALS + PROFILES
ID_LETTERS = "0123456789ABCDEFGHIJKLMNOPQRSTUVWXYZabcdefghijklmnopqrstuvwxyz_$"

# Each trade, with its unit, the size of a foot in that unit, and the size of the site.
TRADES = [("structure", "m", "0.3048", 120), ("plumbing", "ft", "1", 400), ("wiring", "mm", "304.8", 120_000)]


def shared_lines(trade, foot):
    for n in range(1, FLOORS + 1):
        yield f"FLOOR('Level {n}',{10 * n * foot})"
    for n in range(MATERIALS):
        yield f"MATERIAL('{'Common' if n % 3 == 0 else trade} #{n}',{900 + 7 * n})"
    for n in range(PROFILES):
        name, material = "Common" if n % 3 == 0 else trade, FLOORS + 1 + n % 250 * 3
        yield f"PROFILE('{name} {n}x2.5',#{material},{(n + 1) * foot / 8},{foot / 4})"


def entity_lines(count, site, rng):
    pick, last = rng.randint, SHARED + count

    def length():
        return f"{rng.uniform(-site / 4, site):.{pick(0, 12)}f}"

    def quoted_id():
        return f"'{''.join(rng.choices(ID_LETTERS, k=22))}'"

    def name():
        return rng.choice(["'Riser #{}'", "'Bay {}, 2.5 m (typ.)'", "'Cook''s #{}; see 3/4'"]).format(pick(1, last))

    def near():
        return f"#{min(max(number + pick(-200, 200), SHARED + 1), last)}"

    def floor():
        return f"#{pick(1, FLOORS)}"

    def mesh():
        size = pick(4, 24)
        vertices = ",".join(f"({length()},{length()},{length()})" for _ in range(size))
        faces = ",".join(f"({pick(1, size)},{pick(1, size)},{pick(1, size)})" for _ in range(size))
        return f"MESH(({vertices}),({faces}),{rng.choice(['TRUE', 'FALSE', '$'])})"

    kinds = {
        lambda: f"POINT({length()},{length()},{length()})": 22,
        lambda: f"DIRECTION({rng.uniform(-1, 1):.4f},{rng.uniform(-1, 1):.4f},0)": 7,
        lambda: f"PLACEMENT({near()},{near()},{rng.choice([near(), '$'])})": 15,
        mesh: 7,
        lambda: f"WALL({quoted_id()},{name()},{floor()},#{FLOORS + pick(1, MATERIALS)},{near()},{near()},{length()},{length()})": 7,
        lambda: f"PIPE({quoted_id()},{name()},{floor()},#{SHARED - pick(1, PROFILES) + 1},{length()},{near()},{length()})": 7,
        lambda: f"SOCKET({quoted_id()},{name()},{floor()},{near()},230)": 5,
        lambda: f"PROPERTY({name()},{rng.choice([name(), pick(0, 9999), 'TRUE'])},$)": 18,
        lambda: f"PROPERTY_SET({quoted_id()},{name()},({','.join(near() for _ in range(pick(1, 6)))}))": 7,
        lambda: f"CONNECTION({quoted_id()},$,{near()},#{pick(SHARED + 1, last)},WELDED)": 5,
    }
    weighted = [kind for kind, weight in kinds.items() for _ in range(weight)]
    for number in range(SHARED + 1, last + 1):
        if pick(1, 100) == 1:
            yield f"/* It's moved 2.5 from {near()}; don't renumber. */\n"
        yield f"#{number}={rng.choice(weighted)()};\n"


def write_model(trade, unit, foot, site, count):
    with open(trade, "w") as file:
        file.write(f"MODEL {unit};\n")
        for number, line in enumerate(shared_lines(trade, Decimal(foot)), 1):
            file.write(f"#{number}={line};\n")
        file.write("DATA;\n")
        file.writelines(entity_lines(count, site, random.Random(trade)))
        file.write("END;\n")
        file.flush()
        os.fsync(file.fileno())


def time_join(title, options):
    start = time.monotonic()
    trades = [trade[0] for trade in TRADES]
    subprocess.run([os.environ["PROGRAM"], "-s", "schema", "-o", "out", *options, *trades], check=True)
    print(f"{title} in {time.monotonic() - start:.2f} s, to {os.path.getsize('out') / 1e9:.2f} GB")
    os.remove("out")


if __name__ == "__main__":
    count = int(sys.argv[1]) if len(sys.argv) > 1 else 7_000_000
    with open("schema", "w") as file:
        file.write(SCHEMA)
    with multiprocessing.Pool() as pool:
        pool.starmap(write_model, [(*trade, count) for trade in TRADES])

    time_join("joined", [])
    moves = [f"--move={n + 1}=512000.25m,-4340000m,10ft" for n in range(len(TRADES))]
    time_join("moved and joined", moves)
    time_join("rounded and joined", ["--decimals=1"])
    time_join("moved, rounded and joined", [*moves, "--decimals=1"])
