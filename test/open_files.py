#!/usr/bin/env python3
"""Runs the built program, $PROGRAM, close to its limit on open files.

However the files came to be open, a join does just what it would on one core.
"""
import os
import resource
import subprocess

LIMIT = 128
POINTS = 100_000  # enough to start the other cores


def filled_pipe():
    reader, writer = os.pipe()
    os.write(writer, b"MODEL m;DATA;#1=POINT(1);END;")
    os.close(writer)
    return reader


def join(pipe_count, idle_count, options, variables):
    """Names each pipe as a shell does for <(command), so the program has it open twice."""
    pipes = [filled_pipe() for _ in range(pipe_count)]
    idle = [os.open("schema", os.O_RDONLY) for _ in range(idle_count)]
    models = ["long", *(f"/dev/fd/{pipe}" for pipe in pipes)]
    result = subprocess.run(
        [os.environ["PROGRAM"], "-s", "schema", *options, *models],
        pass_fds=pipes + idle,
        preexec_fn=lambda: resource.setrlimit(resource.RLIMIT_NOFILE, (LIMIT, LIMIT)),
        env=os.environ | variables,
        stdout=subprocess.DEVNULL,
        stderr=subprocess.PIPE,
    )
    for file in pipes + idle:
        os.close(file)
    return result


def exit_code(pipe_count, idle_count, options):
    on_one = join(pipe_count, idle_count, options, {"STET_CORES": "1"})
    on_all = join(pipe_count, idle_count, options, {})
    assert on_all.returncode == on_one.returncode, (pipe_count, idle_count, on_all.stderr)
    assert on_all.returncode == 0 or b"too many files are open" in on_all.stderr, on_all.stderr
    return on_all.returncode


os.closerange(3, LIMIT)  # Any that this script inherited would be spare in the program.
with open("schema", "w") as schema:
    schema.write("POINT(x: length)\n")
with open("long", "w") as model:
    model.writelines(["MODEL m;DATA;", *(f"#{n + 1}=POINT(1);\n" for n in range(POINTS)), "END;"])

# Each range begins with room to spare, and ends past the limit.
for options in [], ["-o", "out"]:
    codes = [exit_code(count, 0, options) for count in range(55, 63)]
    assert codes[0] == 0 and codes[-1] != 0, codes
    codes = [exit_code(0, count, options) for count in range(110, 124)]
    assert codes[0] == 0 and codes[-1] != 0, codes
