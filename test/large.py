#!/usr/bin/env python3
"""Runs the built program, $PROGRAM, on large and extreme models, and checks every byte it writes.

An argument sets how many pipes each of the three large models has.
"""
import os
import random
import subprocess
import sys
import time
from decimal import Decimal, getcontext

SCHEMA = """shared FLOOR(name, height: length)
POINT(x: length, y: length, z: length)
PIPE(name, floor, ends, diameter: length, fittings)
"""
MEGABYTE = 1 << 20
FLOORS = 50

# Each unit, with how it spells a storey of 3048 mm and a diameter of 38.1 mm.
UNITS = [("mm", 3048, "38.1"), ("ft", 10, "0.125"), ("inch", 120, "1.5")]


def save(name, pieces):
    with open(name, "w") as file:
        file.writelines(pieces)


def check(title, models, expected, max_megabytes=64, unit="mm"):
    """Joins the models, and compares the output with the pieces in `expected`."""
    start = time.monotonic()
    options = ["-s", "schema", "-u", unit, "-o", "out"]
    process = subprocess.Popen([os.environ["PROGRAM"], *options, *models])
    _, status, usage = os.wait4(process.pid, 0)
    size = sum(map(os.path.getsize, models)) // MEGABYTE
    print(f"{title}: {size} MB in {time.monotonic() - start:.2f} s")
    assert status == 0, title
    assert usage.ru_maxrss < max_megabytes * 1024, f"{title}: took {usage.ru_maxrss} KB"
    with open("out") as out:
        for piece in expected:
            assert out.read(len(piece)) == piece, f"{title}: expected {piece[:200]}"
        assert out.read(1) == "", title


def floors(storey):
    return (f"#{n}=FLOOR('Level #{n}',{n * storey});\n" for n in range(1, FLOORS + 1))


def pipes(count, base, storey, diameter):
    for n in range(count):
        pipe, floor = base + 2 * n + 1, n % FLOORS + 1
        yield (
            f"#{pipe}=PIPE('Riser #{n}, it''s 2.5 m',#{floor},(#{pipe + 1},#{base + n + 1}),"
            f"{diameter},{n % 9}); /* was #{n} */\n"
            f"#{pipe + 1}=POINT({n % 997 * storey},-{diameter},{floor * storey});\n"
        )


def model(unit, shared, *sections):
    yield f"MODEL {unit};\n"
    yield from shared
    yield "DATA;\n"
    for section in sections:
        yield from section
    yield "END;\n"


def three_trades(count):
    for unit, storey, diameter in UNITS:
        save(unit, model(unit, floors(storey), pipes(count, FLOORS, storey, diameter)))
    sections = [pipes(count, FLOORS + 2 * count * n, 3048, "38.1") for n in range(len(UNITS))]
    check("three trades", [unit for unit, _, _ in UNITS], model("mm", floors(3048), *sections))


def varied_numbers(unit, to, factor, first):
    """Tries the vector code, which other tests run a lane at a time, on numbers of every size."""
    rng, last = random.Random(unit + to), first + 20_000
    getcontext().prec = 60

    def digits(most):
        return "".join(rng.choices("0001234567899", k=rng.randint(1, most)))

    def length():
        text = rng.choice(["", "-"]) + digits(rng.choice([3, 10]))
        text += rng.choice(["", "." + digits(18)])
        value = Decimal(text) * Decimal(factor)
        return text, f"{value.normalize():f}" if value else "0"

    # The model's numbers go down by FLOORS, since its floors are merged with the first model's.
    old, new = [], []
    for number in range(first, last):
        gap = rng.choice([""] * 9 + [" ", "\n\t", "/* it's #1 */"])
        floor, target, (before, after) = rng.randint(1, FLOORS), rng.randrange(first, last), length()
        line = f"#%d{gap}={gap}PIPE('{digits(70)}''',#%d,({gap}#%d,{before}),(%s{gap},%s),$);\n"
        old.append(line % (number, FLOORS + floor, target, before, before))
        new.append(line % (number - FLOORS, floor, target - FLOORS, after, after))

    shared = (f"#{FLOORS + n}=FLOOR('Level #{n}',0);\n" for n in range(1, FLOORS + 1))
    save("first", model(to, floors(0)))
    save("varied", model(unit, shared, old))
    check(f"{unit} to {to}", ["first", "varied"], model(to, floors(0), new), unit=to)


def repeated(text, megabytes):
    return [text * (MEGABYTE // len(text))] * megabytes


def one_huge_entity():
    def entity(number):
        yield f"#{number}=PIPE('"
        yield from repeated("#7''", 70)
        yield "'/*"
        yield from repeated("#7 *", 70)
        yield "*/,$,"
        yield from repeated("(", 20)
        yield f"#{number}"
        yield from repeated(")", 20)
        yield ",$,$);\n"

    save("first", model("mm", floors(3048)))
    save("huge", model("mm", [], entity(1)))
    check("one huge entity", ["first", "huge"], model("mm", floors(3048), entity(FLOORS + 1)))


def full_table():
    def shared():
        room, number = 16 * MEGABYTE, 1
        while len(line := f"#{number}=FLOOR(A,{number});") <= room:
            yield line
            room, number = room - len(line), number + 1

    save("full", model("mm", shared()))
    check("a full table", ["full"], model("mm", shared()), max_megabytes=256)
    refused = subprocess.run(
        [os.environ["PROGRAM"], "-s", "schema", "-o", "out", "full", "full"], stderr=subprocess.PIPE
    )
    assert refused.returncode == 1 and b"--shared-bytes" in refused.stderr


save("schema", [SCHEMA])
three_trades(int(sys.argv[1]) if len(sys.argv) > 1 else 300_000)
varied_numbers("ft", "mm", "304.8", 990_000)
varied_numbers("m", "mm", "1000", 99_990_000)
varied_numbers("inch", "m", "0.0254", 200)
varied_numbers("mm", "cm", "0.1", 9_990_000)
varied_numbers("ft", "inch", "12", 10**15)
one_huge_entity()
full_table()
