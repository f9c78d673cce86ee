#!/usr/bin/env python3
"""Kills the built program at random moments, and compares its record with a plain list."""
import os
import random
import subprocess
import time

PROGRAM = os.environ["PROGRAM"]
rng = random.Random(1)


def run(*arguments):
    command = [PROGRAM, "town", *map(str, arguments)]
    return subprocess.run(command, stdout=subprocess.PIPE, text=True, check=True).stdout


def run_and_kill(delay, *arguments):
    """Returns whether the command said that it had saved the change."""
    process = subprocess.Popen([PROGRAM, "town", *map(str, arguments)], stdout=subprocess.PIPE)
    time.sleep(delay)
    process.kill()
    output = process.communicate()[0]
    assert process.returncode in (0, -9), process.returncode
    return output.startswith(b"saved")


def write_minutes(words):
    with open("minutes.txt", "w") as file:
        file.write("aye " * words)


def summary(counts):
    return f"{sum(counts):,} words through meeting {len(counts)}\n"


counts = [rng.randrange(2, 2000) for _ in range(120)]
started = time.monotonic()
for meeting, words in enumerate(counts, 1):
    write_minutes(words)
    run("append", meeting, "minutes.txt")
usual_time = (time.monotonic() - started) / len(counts)

for _ in range(200):
    words = rng.randrange(2, 2000)
    write_minutes(words)
    if rng.random() < 0.4:
        command, meeting = "append", len(counts) + 1
    else:
        command, meeting = "correct", rng.randint(1, len(counts))
    changed = counts[: meeting - 1] + [words] + counts[meeting:]

    was_saved = run_and_kill(rng.uniform(0, usual_time), command, meeting, "minutes.txt")
    run_and_kill(rng.uniform(0, usual_time), "total")  # The recovery may be killed too.
    total = run("total")
    assert total == summary(changed) or (not was_saved and total == summary(counts)), total

    run(command, meeting, "minutes.txt")
    counts = changed
    through = rng.randint(1, len(counts))
    assert run("total", through) == summary(counts[:through])

assert run("check") == f"ok: {sum(counts):,} words in {len(counts)} meetings\n"
