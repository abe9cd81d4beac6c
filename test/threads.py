#!/usr/bin/env python3
"""Runs the built program, $PROGRAM, while strace has the system refuse it threads."""
import os
import shutil
import subprocess
import sys
from pathlib import Path

POINTS = 100_000  # enough to start the other cores


def join(refused, *arguments):
    """Refuses the requests for a thread that `refused` counts, such as 2 or, for the rest too, 2+."""
    calls = "clone,clone3"
    strace = ["strace", "-f", "-o", "trace", "-e", f"trace={calls}"]
    strace += ["-e", f"inject={calls}:error=EAGAIN:when={refused}"]
    return subprocess.run(
        [*strace, os.environ["PROGRAM"], "-s", "schema", *arguments],
        env=os.environ | {"STET_CORES": "4"},
        capture_output=True,
        timeout=60,
    )


if not shutil.which("strace") or subprocess.run(["strace", "-o", "trace", "true"]).returncode != 0:
    Path(os.environ["SKIP_FILE"]).write_text("strace can't be run here")
    sys.exit()

model = b"MODEL mm;\nDATA;\n%sEND;\n" % b"".join(b"#%d=POINT(2,0);\n" % (n + 1) for n in range(POINTS))
Path("schema").write_text("POINT(x: x, y: y)\n")
Path("long").write_bytes(model)

result = join("1+", "long")
assert result.returncode == 0 and result.stdout == model, (result.returncode, result.stderr)
