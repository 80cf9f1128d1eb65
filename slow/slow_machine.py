#!/usr/bin/env python3
"""The teacher gets the results of the costliest round, even on a slow machine.

That round has 500 subscribers who each take nearly all of 100,000 households. Valgrind, with no
checks on, stands in for a machine that's about four times slower.

    stet build && PROGRAM=tmp/main PORT=7000 slow/slow_machine.py
"""
import os, sys, time

sys.path.insert(0, os.path.join(os.path.dirname(__file__), "..", "test"))
from helpers.broker import TOKEN, connect, read_round, running

HOUSEHOLDS, STUDENTS = 100_000, 500

with running("--max-rate", "100%", under=["valgrind", "--quiet", "--tool=none"]):
    # The students leave, since sending their samples isn't what's being tested.
    for i in range(STUDENTS):
        for end in connect(f"join s{i}", f"subscribe random 99.99% seed={i}"):
            end.close()

    teacher, replies = connect(f"teach {TOKEN}")
    teacher.sendall(f"publish {'n' * 32} low 7\n".encode() * HOUSEHOLDS)
    for number in range(1, HOUSEHOLDS + 1):
        assert replies.readline() == f"ok published number={number}\n"

    started = time.monotonic()
    teacher.sendall(b"end\n")
    before, results = read_round(replies)
    print(f"ending took {time.monotonic() - started:.1f} s")

    assert before == ["ok ended round=1"]
    assert results[0] == f"results round=1 households={HOUSEHOLDS} true_average=7.00"
    assert sum(line.endswith(" estimate=7.00 error=0.00") for line in results) == STUDENTS
