#!/usr/bin/env python3
"""Runs the built program, $PROGRAM, while strace has the system refuse it threads.

Whichever are refused, a join does just what it would with all of them.
"""
import os
import shutil
import subprocess
import sys
from pathlib import Path

POINTS = 100_000  # enough to start the other cores


def join(refused, *arguments, stdin=b""):
    """Refuses the requests for a thread that `refused` counts, such as 2 or, for the rest too, 2+."""
    calls = "clone,clone3"
    strace = ["strace", "-f", "-o", "trace", "-e", f"trace={calls}"]
    strace += ["-e", f"inject={calls}:error=EAGAIN:when={refused}"]
    return subprocess.run(
        [*strace, os.environ["PROGRAM"], "-s", "schema", *arguments],
        env=os.environ | {"STET_CORES": "4"},
        input=stdin,
        capture_output=True,
        timeout=60,
    )


def points(count):
    return b"MODEL mm;\nDATA;\n%sEND;\n" % b"".join(b"#%d=POINT(2,0);\n" % (n + 1) for n in range(count))


def expect_success(result, count):
    summary = f"joiner: wrote {count:,} entities, and merged 0 shared definitions\n"
    assert (result.returncode, result.stderr.decode()) == (0, summary), (result.args, result.stderr)


if not shutil.which("strace") or subprocess.run(["strace", "-o", "trace", "true"]).returncode != 0:
    Path(os.environ["SKIP_FILE"]).write_text("strace can't be run here")
    sys.exit()

model, twelve = points(POINTS), points(12 * POINTS)
Path("schema").write_text("POINT(x: x, y: y)\n")
Path("short").write_bytes(points(2))
Path("long").write_bytes(model)
Path("cut").write_bytes(model[:-5])

# The first three threads are for the other cores. Later ones help with such things as syncs.
for refused in [f"{request}{rest}" for request in range(1, 6) for rest in ("+", "")]:
    for inputs, count in (["short"], 2), (["short", "long"], POINTS + 2), (["/dev/stdin"], POINTS):
        for options in [], ["-o", "/dev/stdout"]:
            result = join(refused, *inputs, *options, stdin=model)
            expect_success(result, count)
            assert result.stdout == points(count), result.args

    # This is long enough to be synced along the way.
    expect_success(join(refused, *["long"] * 12, "-o", "out"), 12 * POINTS)
    assert Path("out").read_bytes() == twelve, refused
    os.remove("out")

    result = join(refused, "long", "cut")
    assert result.returncode == 1 and result.stdout.endswith(b"\nJOIN FAILED\n"), refused
    assert join(refused, "long", "cut", "-o", "out").returncode == 1, refused
    assert not [name for name in os.listdir() if "out" in name], refused
