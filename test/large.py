#!/usr/bin/env python3
"""Runs the built program, $PROGRAM, on large and extreme models, and checks every byte it writes.

An argument sets how many pipes each of the three large models has.
"""
import itertools
import os
import random
import subprocess
import sys
import time
from decimal import ROUND_HALF_UP, Decimal, getcontext

SCHEMA = """shared FLOOR(name, height: z)
POINT(x: x, y: y, z: z)
MESH(vertices: points, thickness: length, levels: z, count)
PIPE(name, floor, ends, diameter: length, fittings)
"""
MEGABYTE = 1 << 20
FLOORS = 50

# Each unit, with how it spells a storey of 3048 mm and a diameter of 38.1 mm.
UNITS = [("mm", 3048, "38.1"), ("ft", 10, "0.125"), ("inch", 120, "1.5")]


def save(name, pieces):
    with open(name, "w") as file:
        file.writelines(pieces)


def check(title, models, expected, max_megabytes=64, unit="mm", moves=(), warnings=(), decimals=None):
    """Joins the models, and compares the output with the pieces in `expected`."""
    start = time.monotonic()
    options = ["-s", "schema", "-u", unit, "-o", "out", *(f"--move={move}" for move in moves)]
    if decimals is not None:
        options.append(f"--decimals={decimals}")
        title += f", rounded to {decimals}"
    with open("messages", "w") as messages:
        process = subprocess.Popen([os.environ["PROGRAM"], *options, *models], stderr=messages)
    _, status, usage = os.wait4(process.pid, 0)
    size = sum(map(os.path.getsize, models)) // MEGABYTE
    print(f"{title}: {size} MB in {time.monotonic() - start:.2f} s")
    assert status == 0, title
    assert usage.ru_maxrss < max_megabytes * 1024, f"{title}: took {usage.ru_maxrss} KB"
    with open("out") as out:
        for piece in expected:
            assert out.read(len(piece)) == piece, f"{title}: expected {piece[:200]}"
        assert out.read(1) == "", title
    with open("messages") as messages:
        for warning in warnings:
            assert messages.readline() == f"joiner: {warning}\n", f"{title}: expected {warning}"
        assert messages.read().startswith("joiner: wrote "), title


def spelled(value, decimals):
    if decimals is not None:
        value = value.quantize(Decimal(10) ** -decimals, ROUND_HALF_UP)
    return f"{value.normalize():f}" if value else "0"


def floors(storey):
    return (f"#{n}=FLOOR('Level #{n}',{n * storey});\n" for n in range(1, FLOORS + 1))


def pipes(count, base, storey, diameter, east=0):
    for n in range(count):
        pipe, floor = base + 2 * n + 1, n % FLOORS + 1
        yield (
            f"#{pipe}=PIPE('Riser #{n}, it''s 2.5 m',#{floor},(#{pipe + 1},#{base + n + 1}),"
            f"{diameter},{n % 9}); /* was #{n} */\n"
            f"#{pipe + 1}=POINT({n % 997 * storey + east},-{diameter},{floor * storey});\n"
        )


def model(unit, shared, *sections):
    yield f"MODEL {unit};\n"
    yield from shared
    yield "DATA;\n"
    for section in sections:
        yield from section
    yield "END;\n"


def three_trades(count):
    for unit, storey, diameter in UNITS:
        save(unit, model(unit, floors(storey), pipes(count, FLOORS, storey, diameter)))
    sections = [pipes(count, FLOORS + 2 * count * n, 3048, "38.1") for n in range(len(UNITS))]
    check("three trades", [unit for unit, _, _ in UNITS], model("mm", floors(3048), *sections))

    sections = [pipes(count, FLOORS + 2 * count * n, 3048, "38.1", 10 ** (9 + n)) for n in range(len(UNITS))]
    moves = [f"{n + 1}={10 ** (6 + n)}m,0,0" for n in range(len(UNITS))]
    check("three trades, moved", [unit for unit, _, _ in UNITS], model("mm", floors(3048), *sections), moves=moves)

    sections = [pipes(count, FLOORS + 2 * count * n, 3048, "38") for n in range(len(UNITS))]
    check("three trades", [unit for unit, _, _ in UNITS], model("mm", floors(3048), *sections), decimals=0)


def varied_numbers(unit, to, factor, first, decimals=None):
    """Tries the vector code, which other tests run a lane at a time, on numbers of every size."""
    rng, last = random.Random(unit + to), first + 20_000
    getcontext().prec = 60

    def digits(most):
        return "".join(rng.choices("0001234567899", k=rng.randint(1, most)))

    def length():
        text = rng.choice(["", "-"]) + digits(rng.choice([3, 10]))
        text += rng.choice(["", "." + digits(18)])
        return text, spelled(Decimal(text) * Decimal(factor), decimals)

    # The model's numbers go down by FLOORS, since its floors are merged with the first model's.
    old, new = [], []
    for number in range(first, last):
        gap = rng.choice([""] * 9 + [" ", "\n\t", "/* it's #1 */"])
        floor, target, (before, after) = rng.randint(1, FLOORS), rng.randrange(first, last), length()
        line = f"#%d{gap}={gap}PIPE('{digits(70)}''',#%d,({gap}#%d,{before}),(%s{gap},%s),$);\n"
        old.append(line % (number, FLOORS + floor, target, before, before))
        new.append(line % (number - FLOORS, floor, target - FLOORS, after, after))

    shared = (f"#{FLOORS + n}=FLOOR('Level #{n}',0);\n" for n in range(1, FLOORS + 1))
    save("first", model(to, floors(0)))
    save("varied", model(unit, shared, old))
    check(f"{unit} to {to}", ["first", "varied"], model(to, floors(0), new), unit=to, decimals=decimals)


def varied_coordinates(unit, to, factor, offsets, decimals=None):
    """Tries the vector code for a move, and the plain way on the meshes that are too long for it."""
    rng = random.Random(unit + to + offsets[0])
    getcontext().prec = 90

    def digits(*sizes):
        return "".join(rng.choices("0001234567899", k=rng.randint(1, rng.choice(sizes))))

    def number(offset):
        text = rng.choice(["", "-"]) + digits(3, 8, 18) + rng.choice(["", "." + digits(3, 18)])
        if unit == to and rng.random() < 0.02:
            text = f"{Decimal(offset).copy_negate():f}"
        if unit == to and not Decimal(offset) and decimals is None:
            return text, text
        return text, spelled(Decimal(text) * Decimal(factor) + Decimal(offset), decimals)

    def listed(pairs):
        gap = rng.choice([""] * 9 + [" ", "/* (1, */"])
        return tuple(f"({f',{gap}'.join(pair[side] for pair in pairs)})" for side in (0, 1))

    def point():
        return listed([number(offset) if rng.random() < 0.9 else "$$" for offset in offsets[: rng.randint(2, 3)]])

    old, new = [], []
    for entity in range(1, 4000):
        vertices = listed([point() for _ in range(rng.randint(0, 9) if entity % 1000 else 9000)])
        for lines, *fields in zip((old, new), vertices, number("0"), listed([number(offsets[2])])):
            lines.append(f"#{entity}=MESH({','.join(fields)},(1.0,2));\n")

    save("varied", model(unit, [], old))
    move = "1=" + ",".join(offset + to for offset in offsets)
    check(f"{unit} to {to}, moved", ["varied"], model(to, [], new), unit=to, moves=[move], decimals=decimals)


def one_huge_mesh():
    def entity(point):
        yield "#1=MESH(" + "(" * MEGABYTE
        for _ in range(100):
            yield point * 100_000
        yield "$" + ")" * MEGABYTE + ",$,$,$);\n"

    save("huge", model("m", [], entity("(1,2.5,3),")))
    check("one huge mesh, moved", ["huge"], model("mm", [], entity("(0,2500,3001),")), moves=["1=-1m,0,1mm"])
    expected = model("m", [], entity("(0,3,3),"))
    check("one huge mesh, moved", ["huge"], expected, unit="m", moves=["1=-1.4m,0,1mm"], decimals=0)


def repeated(text, megabytes):
    return [text * (MEGABYTE // len(text))] * megabytes


def one_huge_entity():
    def entity(number):
        yield f"#{number}=PIPE('"
        yield from repeated("#7''", 70)
        yield "'/*"
        yield from repeated("#7 *", 70)
        yield "*/,$,"
        yield from repeated("(", 20)
        yield f"#{number}"
        yield from repeated(")", 20)
        yield ",$,$);\n"

    save("first", model("mm", floors(3048)))
    save("huge", model("mm", [], entity(1)))
    check("one huge entity", ["first", "huge"], model("mm", floors(3048), entity(FLOORS + 1)))


def full_table():
    def shared():
        room, number = 16 * MEGABYTE, 1
        while len(line := f"#{number}=FLOOR(A,{number});") <= room:
            yield line
            room, number = room - len(line), number + 1

    save("full", model("mm", shared()))
    check("a full table", ["full"], model("mm", shared()), max_megabytes=256)
    refused = subprocess.run(
        [os.environ["PROGRAM"], "-s", "schema", "-o", "out", "full", "full"], stderr=subprocess.PIPE
    )
    assert refused.returncode == 1 and b"--shared-bytes" in refused.stderr


def table_full_of_floors():
    """Every floor of the second model stays apart from its namesake in the first."""
    count = 330_000

    def shared(base, height):
        return (f"#{base + n}=FLOOR('{n}',{height});" for n in range(1, count + 1))

    save("full", model("mm", shared(0, 0)))
    expected = model("mm", itertools.chain(shared(0, 0), shared(count, 2)))
    warnings = (f"full: FLOOR '{n}' is 2 mm above the one in full" for n in range(1, count + 1))
    check("a table full of floors", ["full", "full"], expected, 256, moves=["2=0,0,2mm"], warnings=warnings)

    expected = model("mm", itertools.chain(shared(0, 0), shared(count, 0)))
    warnings = (f"full: FLOOR '{n}' is 0.4 mm above the one in full" for n in range(1, count + 1))
    moves = ["2=0,0,0.4mm"]
    check("a table full of floors", ["full", "full"], expected, 256, moves=moves, warnings=warnings, decimals=0)


save("schema", [SCHEMA])
three_trades(int(sys.argv[1]) if len(sys.argv) > 1 else 300_000)
varied_numbers("ft", "mm", "304.8", 990_000)
varied_numbers("m", "mm", "1000", 99_990_000)
varied_numbers("inch", "m", "0.0254", 200)
varied_numbers("mm", "cm", "0.1", 9_990_000)
varied_numbers("ft", "inch", "12", 10**15)
varied_coordinates("mm", "mm", "1", ["-5000000000.25", "0", "0.001"])
varied_coordinates("m", "m", "1", ["9999999999999999", "-0.0000000000000001", "-12"])
varied_coordinates("ft", "mm", "304.8", ["512000250", "-4340000000", "3048"])
varied_coordinates("mm", "m", "0.001", ["0", "99999999.999", "-0.5"])
for places in (0, 1, 7, 8, 15, 18):
    varied_numbers("mm", "mm", "1", 990_000, places)
    varied_numbers("ft", "mm", "304.8", 200, places)
varied_coordinates("mm", "mm", "1", ["-5000000000.25", "0", "0.001"], 1)
varied_coordinates("m", "m", "1", ["9999999999999999", "-0.0000000000000001", "-12"], 0)
varied_coordinates("ft", "mm", "304.8", ["512000250", "-4340000000", "3048"], 9)
one_huge_entity()
one_huge_mesh()
full_table()
table_full_of_floors()
