#!/usr/bin/env python3
"""Kills joins by the built program, $PROGRAM, and gives what they leave to the next as an input.

It never spells a leftover's name, so it also notices if the library comes to choose others.
"""
import os
import shutil
import subprocess
import time
from pathlib import Path

PROGRAM = os.environ["PROGRAM"]
SCHEMA = b"POINT(x: length)\n"
MODEL = b"MODEL mm;\nDATA;\n#1=POINT(1);\nEND;\n"
FOLDER = Path("saved").absolute()

# Some are too long to be part of another name, with all sorts of bytes where they're cut.
NAMES = ["o", "Site 2.MODEL", ".hidden", "Étage", "x" * 222, "x" * 255]
NAMES += ["x" * start + "🏠" * 60 for start in range(4)]
NAMES += map(os.fsdecode, [b"Caf\xe9", b"\xe9" * 250, b"\x80" * 250])


def join(*arguments, stdin=None):
    return subprocess.run([PROGRAM, *arguments], stdin=stdin, capture_output=True, timeout=60)


def start_save(out):
    """Returns a join that waits for its input, and the hidden file that it saves to."""
    earlier = set(FOLDER.iterdir())
    process = subprocess.Popen([PROGRAM, "-s", "schema", "/dev/stdin", "-o", out], stdin=subprocess.PIPE)
    while not (made := set(FOLDER.iterdir()) - earlier):
        assert process.poll() is None
        time.sleep(0.005)
    return process, made.pop()


def kill(process):
    process.kill()
    process.communicate()


def link(name, target, make=os.symlink):
    Path(name).unlink(missing_ok=True)
    make(target, name)
    return name


def names_for(file):
    return [file, f"saved/../saved/{file.name}", link("near", file), link("far", "near"), "/dev/stdin"]


def files():
    return {file: file.read_bytes() for file in FOLDER.iterdir()}


def expect_refused(leftover, names, out):
    for name in names:
        for contents, inputs in (MODEL, ["schema", "model", name]), (SCHEMA, [name, "model"]):
            leftover.write_bytes(contents)
            earlier = files()
            with leftover.open() as stdin:
                result = join("-o", out, "-s", *inputs, stdin=stdin)
            assert files() == earlier, f"joining {inputs} to {out} changed the folder"
            assert result.returncode == 2, result
            assert result.stderr.startswith(b"joiner: saving the output would remove "), result


def expect_joined(model, out):
    result = join("-s", "schema", model, "-o", out)
    assert result.stderr == b"joiner: wrote 1 entity, and merged 0 shared definitions\n", result
    assert Path(model).read_bytes() == Path(out).read_bytes() == MODEL


def check(target, out):
    FOLDER.mkdir()
    running, first = start_save(out)
    killed, second = start_save(out)
    kill(killed)

    # A save passes over a file that another is still using, and on to the next.
    expect_refused(second, names_for(second), out)
    kill(running)
    expect_refused(first, [*names_for(first), link("hard", first, os.link)], out)

    # It's only refused for that output, and in that folder.
    for leftover in first, second:
        leftover.write_bytes(MODEL)
        for other in {FOLDER / "other", FOLDER / target.name.swapcase(), Path(target.name)} - {target}:
            expect_joined(leftover, other)
    expect_joined(shutil.copy(first, "."), out)
    assert not first.exists()

    # A save doesn't take a link for a leftover.
    expect_joined(link(first, "../model"), out)
    shutil.rmtree(FOLDER)


Path("schema").write_bytes(SCHEMA)
Path("model").write_bytes(MODEL)
for name in NAMES:
    check(FOLDER / name, f"saved/{name}")
    check(FOLDER / name, link("out", link("via", f"saved/{name}")))
