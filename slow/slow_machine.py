#!/usr/bin/env python3
"""The teacher gets the results of the costliest round, even on a slow machine.

That round has 500 subscribers who each take nearly all of 100,000 households. Valgrind, with no
checks on, stands in for a machine that's about four times slower.

    stet build && PROGRAM=tmp/main PORT=7000 slow/slow_machine.py
"""
import os, sys, time

sys.path.insert(0, os.path.join(os.path.dirname(__file__), "..", "test"))
from helpers.broker import TOKEN, connect, end_round, publish, running, subscribe_and_leave

HOUSEHOLDS, STUDENTS = 100_000, 500

with running("--max-rate", "100%", under=["valgrind", "--quiet", "--tool=none"]):
    # The students leave, since sending their samples isn't what's being tested.
    for i in range(STUDENTS):
        subscribe_and_leave(f"s{i}", f"random 99.99% seed={i}")

    teacher = connect(f"teach {TOKEN}")
    publish(teacher, [("n" * 32, "low", 7)] * HOUSEHOLDS)

    started = time.monotonic()
    results = end_round(teacher, 1)
    print(f"ending took {time.monotonic() - started:.1f} s")

    assert results[0] == f"results round=1 households={HOUSEHOLDS} true_average=7.00"
    assert sum(line.endswith(" estimate=7.00 error=0.00") for line in results) == STUDENTS
