#!/usr/bin/env python3
"""Runs the built program, $PROGRAM, close to its limit on open files."""
import os
import resource
import subprocess

LIMIT = 128
POINTS = 100_000  # enough to start the other cores


def join(pipe_count):
    """Names each pipe as a shell does for <(command), so the program has it open twice."""
    writers = [subprocess.Popen(["cat", "long"], stdout=subprocess.PIPE) for _ in range(pipe_count)]
    pipes = [writer.stdout.fileno() for writer in writers]
    result = subprocess.run(
        [os.environ["PROGRAM"], "-s", "schema", *(f"/dev/fd/{pipe}" for pipe in pipes)],
        pass_fds=pipes,
        preexec_fn=lambda: resource.setrlimit(resource.RLIMIT_NOFILE, (LIMIT, LIMIT)),
        capture_output=True,
    )
    for writer in writers:
        writer.stdout.close()
        writer.wait()
    return result


with open("schema", "w") as schema:
    schema.write("POINT(x: length)\n")
with open("long", "w") as model:
    model.writelines(["MODEL m;DATA;", *(f"#{n + 1}=POINT(1);\n" for n in range(POINTS)), "END;"])

result = join(60)
assert result.returncode == 0, result.stderr
