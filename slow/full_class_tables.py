#!/usr/bin/env python3
"""The largest class asks for the largest tables all at once, of the open round and the ended one.

Each of 500 students has nearly all of 100,000 households. The teacher is never kept waiting.

    stet build && PROGRAM=tmp/main PORT=7000 slow/full_class_tables.py
"""
import os, sys, time, zlib
from concurrent.futures import ThreadPoolExecutor

sys.path.insert(0, os.path.join(os.path.dirname(__file__), "..", "test"))
from helpers.broker import TOKEN, as_bytes, connect, end_round, publish, read_from_all, running
from helpers.model import model_sample, model_table

METHOD, STUDENTS = "random 99.99%", 500
TOWN = [("n" * 32, "middle", 10**9)] * 100_000


def expect_from_all(students, expected, meanwhile=lambda: time.sleep(0.1)):
    with ThreadPoolExecutor(1) as pool:
        checksums = pool.submit(read_from_all, students, len(expected))
        while not checksums.done():
            meanwhile()
    assert set(checksums.result()) == {zlib.crc32(expected)}


def check_tables(teacher, students, expected):
    waits, started = [], time.monotonic()

    def ask_status():
        asked = time.monotonic()
        teacher[0].sendall(b"status\n")
        assert teacher[1].readline().startswith("ok status ")
        waits.append(time.monotonic() - asked)
        time.sleep(0.02)

    for connection, _ in students:
        connection.sendall(b"sample s0\n")
    expect_from_all(students, expected, ask_status)
    print(f"the tables took {time.monotonic() - started:.1f} s, "
          f"and the teacher waited at most {max(waits):.2f} s")
    assert max(waits) < 2


sample = model_sample(METHOD, 1, TOWN)
table = as_bytes(model_table(1, "s0", METHOD, 1, sample))

with running("--max-rate", "100%"):
    students = [connect(f"join s{i}", f"subscribe {METHOD} seed=1") for i in range(STUDENTS)]
    teacher = connect(f"teach {TOKEN}")
    publish(teacher, TOWN)
    expect_from_all(students, as_bytes(sample))
    check_tables(teacher, students, table)

    expect_from_all(students, as_bytes(end_round(teacher, 1)))
    check_tables(teacher, students, table)
